// Pages that lie side by side, read and checked in one go. Work on a whole file is divided into
// windows, which the cores share out.
import ./headers { Damage, Header }
import ./page_file { PageFile }
import ./pages { Record, Shape }
import ./placement { home_of }

// With its tables, a window of this many bytes stays in a core's own cache.
pub const usual_size = 256 << 10

// The home of an empty slot. Like a later home, it ends a search.
pub const vacant = Int.max_value()

// The homes from `first` up to, but not including, `end`.
pub data Span { first: Size, end: Size }

// A record's hash, and where its cell is.
pub data Placed { hash: u64, cell: Int }

// It has the pages that the records of a span's homes are in. `homes` and `cells` have an item for
// each of their slots, starting with the slot `base`.
pub type Window {
  pub readonly header: Header,
  pub readonly shape: Shape,
  pub readonly span: Span,
  pub readonly base: Size,
  pub readonly bytes: List<u8> = [],
  pub readonly homes: List<Int> = [],
  pub readonly cells: List<Int> = [],  // Where in `bytes` each slot's cell starts.
}

// Divides the file into spans of whole pages, which take about `size` bytes. The spare slots count
// as homes that no record has, so that their pages are read too. The very last is always empty.
pub fn spans(header: Header, size: Size) -> List<Span> {
  shape = header.shape()
  (step, end) = (max(size / shape.size, 1) * shape.slots, header.page_count() * shape.slots - 1)
  List.filled_by(end.ceil_div(step), n => Span { first: n * step, end: min((n + 1) * step, end) })
}

// Fails at a damaged page, and at a record that a search would miss or take too long to find.
pub fn Window.read(file: PageFile, span: Span) -> Window {
  (header, shape) = (file.header, file.shape)
  first_page = span.first / shape.slots
  var window = Window { header, shape, span, base: first_page * shape.slots }
  window.add_pages(file, span.end / shape.slots + 1 - first_page)

  // The last run may go further. It ends in the file, or its last record is too far from home.
  while window.homes[window.homes.size - 1] < span.end { window.add_pages(file, 1) }
  window
}

fn Window.add_pages(edit self, file: PageFile, count: Size) {
  (slots, start, first_slot) = (@shape.slots, @bytes.size, @homes.size)
  first_page = (@base + first_slot) / slots
  more = file.read_pages(first_page, count)
  if start == 0 { @bytes = more } else { @bytes.append(more) }
  @homes.grow_by(count * slots, 0)
  @cells.grow_by(count * slots, 0)

  for done in 0..count {
    (number, at, slot) = (first_page + done, start + done * @shape.size, first_slot + done * slots)
    page = @bytes[at..][..@shape.size]
    is_sound = pages.is_sealed(page, number)
      and index_page(
        @shape,
        @header.homes,
        page,
        at,
        edit @homes[slot..][..slots],
        edit @cells[slot..][..slots],
      )

    if not is_sound { fail Damage.page(number) }
    if pages.commit_of(page) > file.tally.commits { fail Damage.log }

    // The window before this one has the very first slot too, and knows what precedes it.
    previous = if slot == 0 { 0 } else { @homes[slot - 1] }
    max_search = @header.settings.max_search
    if first_misplaced(@homes[slot..][..slots], @base + slot, previous, max_search) is some(bad) {
      fail Damage.misplaced(bad)
    }
  }
}

// Fills in the tables for a page that starts at `at`. Returns false if two slots share a cell, or
// a key or a value is longer than its cell.
fn index_page(
  shape: Shape,
  home_count: headers.Homes,
  page: [u8],
  at: Size,
  edit homes: [Int],
  edit cells: [Int],
) -> Bool {
  require homes.size == shape.slots, cells.size == shape.slots, page.size == shape.size

  var is_used = [false; 256]
  for slot, index in page[..shape.slots] {
    if index >= shape.slots or is_used[index] { return false }
    is_used[index] = true

    cell = shape.slots + Int(index) * shape.cell_size
    head = page[cell..][..pages.cell_head_size]
    key_size = head.load_le16(8)
    if key_size > shape.key_size or head.load_le16(10) > shape.value_size { return false }

    // Whether a slot is empty can't be predicted, so this has no branch.
    homes[slot] = max(home_of(head.load_le64(0), home_count), Int(key_size == 0) * vacant)
    cells[slot] = at + cell
  }

  true
}

// A record has to be at its home, or not too far past it and just after one with no later a home.
fn first_misplaced(homes: [Int], first_slot: Size, home_before: Int, max_search: Int) -> Size? {
  var previous = home_before
  for at, home in homes {
    slot = first_slot + at
    is_early = (home > slot) & (home != vacant)
    is_astray = (home < slot) & (previous > home)
    if is_early | is_astray | (home <= slot - max_search) { return slot }
    previous = home
  }

  none
}

// Where in the tables the records of these homes start.
fn Window.start_of(self, home: Size) -> Size {
  var at = home - @base
  while @homes[at] < home { at += 1 }
  at
}

pub fn Window.record(self, cell: Int) -> Record {
  @shape.record_in(@bytes[cell..][..@shape.cell_size]) else panic("the cell is in use")
}

// How many of the span's records lie at each distance from home.
pub fn Window.by_distance(self) -> List<Int> {
  max_search = @header.settings.max_search
  var counts = List.filled(max_search + 1, 0)  // The first counts the empty slots.
  for at in @start_of(@span.first)..@start_of(@span.end) {
    counts[max(@base + at + 1 - @homes[at], 0)] += 1
  }

  _ = counts.remove(0)
  while counts.last() == 0 { counts.pop() }
  counts
}

// The span's records in order of hash, which is the order of their homes in a file of any size.
pub fn Window.by_hash(self) -> List<Placed> {
  (start, end) = (@start_of(@span.first), @start_of(@span.end))
  var placed = List.filled(end - start, Placed { hash: 0, cell: 0 }), count = 0
  for at in start..end {
    placed[count] = Placed { hash: @bytes.load_le64(@cells[at]), cell: @cells[at] }
    count += Int(@homes[at] != vacant)
  }

  // They're stored in order of home, so only those that share one have to move.
  placed.truncate(count)
  sort_nearly_sorted(edit placed, (a, b) => {
    a.hash < b.hash or (a.hash == b.hash and @record(a.cell).key < @record(b.cell).key)
  })

  placed
}

// An insertion sort, which is the quickest if no item is far from its place.
pub inline fn sort_nearly_sorted<T: Plain>(edit items: [T], is_before: fn(T, T) -> Bool) {
  for next in 1..items.size {
    item = items[next]
    var at = next
    while at > 0 and is_before(item, items[at - 1]) {
      items[at] = items[at - 1]
      at -= 1
    }

    items[at] = item
  }
}
