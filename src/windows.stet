// Pages that lie side by side, read and checked in one go. Work on a whole file is divided into
// windows, which the cores share out.
import masks
import ./depth_rules { depth_of }
import ./headers { Damage, Header, SearchLimit }
import ./models { Cell, has_key, holds, is_sound_shift, lacks_key, resident_of, residents }
import ./offsets { cell_start, order_at, parts_are_apart, parts_are_in_page }
import ./page_file { PageFile }
import ./pages { Direction, Record, Shape, cell_head_size, hash_in, is_empty_cell, key_in }
import ./parcels { slack }
import ./patches { Piece, patched }
import ./placement { ends_search, home_of, is_insertion, shifted, slides_back }

part window_tables, window_shifts, window_logs, window_depths, proofs/windows

// A core takes this many bytes of the file at a time. It reads them as several windows, which stay
// in its own cache and share their memory.
pub const usual_share = 2 << 20
const windows_per_share = 8

const lanes = 16

// The home of an empty slot. Like a later home, it ends a search.
pub const vacant = Int.max_value()

// The homes from `first` up to, but not including, `end`.
pub data Span { first: Size, end: Size }

pub spec fn Span.has(self, home: Size?) -> Bool { home is some(number) and @first <= number < @end }

// A record's hash, and its slot counted from a window's base.
pub data Placed { hash: u64, slot: Int }

// It has the pages that the records of a span's homes are in. `homes`, `tags` and `cells` have an
// item for each of their slots, starting with the slot `base`. Its lists may be longer than that.
pub type Window {
  pub readonly header: Header,
  pub readonly shape: Shape,
  pub readonly span: Span = Span { first: 0, end: 0 },
  pub readonly base: Size = 0,
  pub readonly page_count: Size = 0,
  pub readonly bytes: List<u8> = [],
  pub readonly homes: List<Int> = [],
  tags: List<u16> = [],  // The low bits of each slot's hash, which are searched a vector at a time.
  pub readonly cells: List<Int> = [],  // Where in `bytes` each slot's cell starts.
}

pub fn Window.new(file: PageFile) -> Window {
  claim result.is_indexed() and result.header == file.header and result.shape == file.shape

  Window { header: file.header, shape: file.shape }
}

// Divides the file into spans of whole pages, which take about `size` bytes. The spare slots count
// as homes that no record has, so that their pages are read too. The very last is always empty.
pub fn spans(header: Header, size: Size) -> List<Span> {
  shape = header.shape()
  whole = Span { first: 0, end: header.slot_count() - 1 }
  whole.split(max(size / shape.size, 1) * shape.slots)
}

fn Span.split(self, step: Size) -> List<Span> {
  List.filled_by((@end - @first).ceil_div(step), n => {
    Span { first: @first + n * step, end: min(@first + (n + 1) * step, @end) }
  })
}

// Visits the windows of a core's share, in order.
pub inline fn each<E>(file: PageFile, share: Span, visit: fn(Window) fails E) {
  slots = file.shape.slots
  var window = Window.new(file)
  for span in share.split((share.end - share.first).ceil_div(slots * windows_per_share) * slots) {
    window.read(file, span)
    visit(window)
  }
}

// Fails at a damaged page, and at a record that a search would miss or take too long to find.
pub fn Window.read(edit self, file: PageFile, span: Span) {
  claim if succeeds { @is_indexed() }
  claim @header == old @header and @shape == old @shape and @span == span

  slots = @shape.slots
  (@span, @base, @page_count) = (span, span.first / slots * slots, 0)
  @add_pages(file, span.end / slots + 1 - span.first / slots)

  // The last run may go further. It ends in the file, or its last record is too far from home.
  while @homes[@page_count * slots - 1] < span.end { @add_pages(file, 1) }
}

fn Window.add_pages(edit self, file: PageFile, count: Size) {
  proved require @is_indexed()
  claim if succeeds { @is_indexed() }
  claim @header == old @header and @shape == old @shape

  (slots, had, wanted) = (@shape.slots, @page_count, @page_count + count)
  @read_ahead(file, wanted)
  for _ in 0..count {
    number = @base / slots + @page_count
    page_at = @page_count * @shape.size
    if not (pages.is_sealed(@bytes[page_at..][..@shape.size], number) and @index_next_page()) {
      fail Damage.page(number)
    }

    if pages.commit_of(@bytes[page_at..][..@shape.size]) > file.tally.commits { fail Damage.log }
  }

  // What precedes the very first slot is checked by the window before, which has that slot too.
  max_search = @header.settings.max_search
  if is_misplaced(@base, @homes[0], 0, max_search) { fail Damage.misplaced(@base) }

  from = max(had * slots - 1, 0)
  if first_misplaced(@homes[from..@page_count * slots], @base + from, max_search) is some(slot) {
    fail Damage.misplaced(slot)
  }
}

// Reads the bytes of the pages that follow, to make `count` in all, and makes room in the tables.
fn Window.read_ahead(edit self, file: PageFile, count: Size) {
  proved require @is_indexed()
  claim if succeeds { @is_indexed() }
  claim @header == old @header and @shape == old @shape

  spec before = self
  if @homes.size < count * @shape.slots {
    @bytes.grow_to(count * @shape.size + slack, 0)
    @homes.grow_to(count * @shape.slots, 0)
    @tags.grow_to(count * @shape.slots + lanes, 0)
    @cells.grow_to(count * @shape.slots, 0)
  }

  file.read_pages(
    @base / @shape.slots + @page_count,
    edit @bytes[@page_count * @shape.size..count * @shape.size],
  )
  proof spare_room_is_ignored(before, self)
}

// Adds a page that has been read, unless `index_page` refuses it.
fn Window.index_next_page(edit self) -> Bool {
  proved require @is_indexed()
  claim if result { @is_indexed() }
  claim @header == old @header and @shape == old @shape

  spec before = self
  (at, first) = (@page_count * @shape.size, @page_count * @shape.slots)
  end = first + @shape.slots
  is_sound = index_page(
    @shape,
    @header.homes,
    @bytes[at..at + @shape.size],
    at,
    edit @homes[first..end],
    edit @tags[first..end],
    edit @cells[first..end],
  )

  if not is_sound { return false }

  @page_count += 1
  proof page_is_added(before, self)
  true
}

// Fills in the tables for a page that starts at `at`. Returns false if two slots share a cell, or
// a key or a value is longer than its cell.
fn index_page(
  shape: Shape,
  home_count: headers.Homes,
  page: [u8],
  at: Size,
  edit homes: [Int],
  edit tags: [u16],
  edit cells: [Int],
) -> Bool {
  require homes.size == shape.slots,
    tags.size == shape.slots,
    cells.size == shape.slots,
    page.size == shape.size

  claim if result {
    is_page_indexed(shape, home_count, page, at, homes, tags, cells, shape.slots)
  }

  var is_used = [false; 256]
  for slot, index in page[..shape.slots] {
    invariant every earlier in 0..slot { is_used[page[earlier]] }

    if index >= shape.slots or is_used[index] { return false }
    is_used[index] = true

    cell = shape.slots + Int(index) * shape.cell_size
    head = page[cell..][..cell_head_size]
    if not shape.fits_lengths(head) { return false }

    // Whether a slot is empty can't be predicted, so this has no branch.
    homes[slot] = max(home_of(hash_in(head), home_count), Int(is_empty_cell(head)) * vacant)
    tags[slot] = u16.wrap(hash_in(head))
    cells[slot] = at + cell
    proof head_describes_cell(shape, home_count, page, index)
  }

  true
}

// A record has to be at its home, or not too far past it and just after one with no later a home.
inline fn is_misplaced(slot: Size, home: Int, previous_home: Int, max_search: SearchLimit) -> Bool {
  is_early = (home > slot) & (home != vacant)
  is_astray = (home < slot) & (previous_home > home)
  is_early | is_astray | (home <= slot - max_search)
}

// Checks the slots after the first, which is `base`.
simd fn first_misplaced(homes: [Int], base: Size, max_search: SearchLimit) -> Size? {
  require base + homes.size <= 1 << 56

  var count: u64 = 0
  for at in 1..homes.size {
    count = count +% u64(is_misplaced(base + at, homes[at], homes[at - 1], max_search))
  }

  if count == 0 { return none }
  for at in 1..homes.size {
    if is_misplaced(base + at, homes[at], homes[at - 1], max_search) { return base + at }
  }

  none
}

// Where in the tables the records of these homes start.
fn Window.start_of(self, home: Size) -> Size {
  claim @base <= home <= @base + result and result < @slot_count() and @homes[result] >= home
  claim every at in home - @base..result { @homes[at] < home }

  var at = Size(home - @base)
  while @homes[at] < home { at += 1 }
  if at >= @page_count * @shape.slots { panic("a run goes past the window") }
  at
}

// The home of the slot's record, or none if it's empty.
inline fn Window.resident(self, at: Size) -> Size? {
  require at < @page_count * @shape.slots
  proved require @is_indexed()
  claim result == resident_of(@cell(at), @header.homes)

  Size.of(@homes[at])
}

// Returns the slot that has the key, counting from `base`. The key's home has to be in the span.
pub inline fn Window.find(self, hash: u64, key: [u8]) -> Size? {
  proved require @is_indexed()
  claim if result is some(at) { at < @slot_count() and has_key(@cell(at), hash, key) }

  // It gives up only if the key is nowhere in the file.
  claim every cells: List<Cell> {
    if result is none and @shows_in_order(cells) { lacks_key(cells, hash, key) }
  }

  home = home_of(hash, @header.homes)
  (start, end) = (Size(home - @base), @page_count * @shape.slots)
  if start >= end { panic("the key's home is past the window") }

  var first = start
  loop {
    invariant start <= first < end
      and every at in start..first { not has_key(@cell(at), hash, key) }

    if @find_in_block(first, hash, key) is some(at) { return at }

    last = min(first + lanes, end) - 1
    if ends_search(@resident(last), home) {
      prove every cells: List<Cell> {
        if @shows_in_order(cells) { lacks_key(cells, hash, key) }
      } by {
        models.search_is_complete(cells, @header.homes, hash, key, @base + last)
      }

      return none
    }

    first += lanes
    if first >= end { panic("a run goes past the window") }
  }
}

// Looks in the slots whose tags fit in one vector.
inline fn Window.find_in_block(self, first: Size, hash: u64, key: [u8]) -> Size? {
  proved require @is_indexed()
  claim if result is some(at) { at < @slot_count() and has_key(@cell(at), hash, key) }
  claim if result is none {
    every at in first..min(first + lanes, @slot_count()) { not has_key(@cell(at), hash, key) }
  }

  (tags, tag) = (@tags[first..][..lanes], u16.wrap(hash))
  var matches = u64(masks.bitmask_x16(k => tags[k] == tag))
  prove every at in first..min(first + lanes, @slot_count()) {
    if has_key(@cell(at), hash, key) { tags[at - first] == tag }
  } by {
    models.key_gives_home(@cell(at), hash, key, @header.homes)
  }

  while matches != 0 {
    invariant every at in first..min(first + lanes, @slot_count()) {
      if has_key(@cell(at), hash, key) { has_bit(matches, at - first) }
    }

    at = first + masks.first_set_bit(matches)
    matches = masks.clear_first_set_bit(matches)
    if at < @page_count * @shape.slots and @has_key_at(at, hash, key) { return at }
  }

  none
}

inline fn Window.has_key_at(self, at: Size, hash: u64, key: [u8]) -> Bool {
  proved require @is_indexed() and at < @slot_count()
  claim result == has_key(@cell(at), hash, key)

  cell = @from_cell(at)[..@shape.cell_size]

  // An empty key marks an empty cell.
  hash_in(cell) == hash and key_in(cell) == key and not key.is_empty()
}

// A slot's cell, and at least `slack` bytes that follow it.
pub inline fn Window.from_cell(self, at: Size) -> [u8] {
  claim if @is_indexed() and at < @slot_count() {
    result.size >= @shape.cell_size and result[..@shape.cell_size] == @cell(at)
  }

  @bytes[@cells[at]..]
}

pub inline fn Window.record(self, at: Size) -> Record {
  @shape.record_in(@from_cell(at)) else panic("the slot is in use")
}

// Adds to `counts[n]` the span's records that it takes n slots to find, or for 0 its empty slots.
pub fn Window.count_searches(self, edit counts: [Int]) {
  for at in @start_of(@span.first)..@start_of(@span.end) {
    counts[max(@base + at + 1 - @homes[at], 0)] += 1
  }
}

// The span's records, in order of slot.
pub fn Window.by_slot(self) -> List<Placed> {
  claim if @is_indexed() {
    every placed in result { 0 <= placed.slot < @slot_count() and @is_placed(placed) }
  }

  // It leaves none out.
  claim every cells: List<Cell> {
    if @is_indexed() and @shows_in_order(cells) {
      every slot in 0..cells.size {
        if @span.has(resident_of(cells[slot], @header.homes)) { lists(result, slot - @base) }
      }
    }
  }

  (start, end) = (@start_of(@span.first), @start_of(@span.end))
  var placed = List.filled(end - start, Placed { hash: 0, slot: 0 }), count = 0
  for at in start..end {
    invariant every done in start..at { @homes[done] == vacant or lists(placed[..count], done) }

    spec earlier = placed[..count]
    placed[count] = Placed { hash: hash_in(@bytes[@cells[at]..]), slot: at }
    prove if @is_indexed() and @homes[at] != vacant { @is_placed(placed[count]) }

    prove placed[..count] == earlier and placed[..count + 1] == earlier + [placed[count]]
    count += Int(@homes[at] != vacant)
  }

  placed.truncate(count)
  prove every cells: List<Cell> {
    if @is_indexed() and @shows_in_order(cells) {
      every slot in 0..cells.size {
        if @span.has(resident_of(cells[slot], @header.homes)) { lists(placed, slot - @base) }
      }
    }
  } by {
    span_lies_between(self, cells, start, end)
  }

  placed
}

// They're stored in order of home, so only those that share one have to move.
pub fn Window.by_hash(self) -> List<Placed> {
  var placed = @by_slot()
  sort_nearly_sorted(edit placed, (a, b) => {
    a.hash < b.hash or (a.hash == b.hash and @record(a.slot).key < @record(b.slot).key)
  })

  placed
}

// An insertion sort, which is the quickest if no item is far from its place.
inline fn sort_nearly_sorted<T: Plain>(edit items: [T], is_before: fn(T, T) -> Bool) {
  for next in 1..items.size {
    item = items[next]
    var at = next
    while at > 0 and is_before(item, items[at - 1]) {
      items[at] = items[at - 1]
      at -= 1
    }

    items[at] = item
  }
}
