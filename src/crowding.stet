// Where Robin Hood placement puts a file's runs, worked out from the records' homes alone.
import cores
import masks
import ./depth_rules { depth_of }
import ./headers { Damage, Header }
import ./page_file { PageFile }
import ./placement { home_of, inserted, is_within, rebuilt_slot, removed }
import ./windows { Span }

const lanes = 16
const ones_then_zeros = List.filled_by(2 * lanes, at => u16(at <= lanes))

// A home's depth is the number of slots from it to the last record whose home is no later, or 0 if
// that record lies before it. If any record has the home, that's the longest search for one.
pub type Crowding { pub readonly header: Header, depths: List<u16> }

// Whether these are the depths of a file whose records have these homes.
pub spec fn Crowding.describes(self, slots: [Size?]) -> Bool {
  depth_rules.suits(slots, @header)
    and slots.size <= @depths.size
    and every home in 0..@depths.size { @depths[home] == depth_of(slots, home) }
}

pub fn Crowding.empty(header: Header) -> Crowding {
  Crowding { header, depths: List.filled(header.slot_count() + 2 * lanes, u16(0)) }
}

// How the file's records would lie under a header with the same homes or more.
pub fn Crowding.of(file: PageFile, header: Header, share: Size = windows.usual_share) -> Crowding {
  (crowding, records) = cores.fold(
    windows.spans(file.header, share),
    :in_order,
    (Crowding.empty(header), 0),
    span => {
      var homes = List<Int>()
      windows.each(file, span, window => {
        for placed in window.by_slot() { homes.push(home_of(placed.hash, header.homes)) }
      })

      homes
    },
    (edit total, take homes) => {
      total.0.add_all(homes)
      total.1 += homes.size
    },
  )

  if records != file.tally.records { fail Damage.count }
  crowding
}

// Sets the depths of the homes from `first` on, which has to be done in order of home.
pub fn Crowding.set_depths(edit self, first: Size, depths: [u16]) {
  end = first + depths.size
  @depths[first..end].copy_from(depths)

  // The last run may go on into the spare slots.
  if end == @header.homes {
    for past in 1..Int(@depths[end - 1]) { @depths[end - 1 + past] = @depths[end - 1] - u16(past) }
  }
}

simd fn Crowding.add_all(edit self, homes: [Int]) {
  for home in homes {
    if not @add(home) { panic("growth has lengthened a search") }
  }
}

// Returns false if that makes some search longer than the header's limit. Nothing more may be added
// after that.
pub inline fn Crowding.add(edit self, home: Size) -> Bool {
  claim @header == old @header
  claim every slots: List<Size?> {
    if (old self).describes(slots) and home < @header.homes {
      result == is_within(inserted(slots, home), @header.settings.max_search)
        and if result { @describes(inserted(slots, home)) }
    }
  }

  spec before = self
  is_short = deepen_run(edit @depths, home, u16(@header.settings.max_search))
  prove every slots: List<Size?> {
    if before.describes(slots) and home < @header.homes {
      is_short == is_within(inserted(slots, home), @header.settings.max_search)
        and if is_short { @describes(inserted(slots, home)) }
    }
  } by {
    addition_is_insertion(before, self, slots, home, is_short)
  }

  is_short
}

// Where a run from `home` ends, at the first empty slot, which is the first with no depth.
spec fn run_end(depths: [u16], home: Int) -> Int {
  require home >= 0
  decreases depths.size - home

  claim home <= result and every at in home..result { at < depths.size and depths[at] > 0 }
  claim result >= depths.size or depths[result] == 0

  if home >= depths.size or depths[home] == 0 { home } else { run_end(depths, home + 1) }
}

spec fn is_deepened(before: [u16], after: [u16], home: Size, limit: Int, is_short: Bool) -> Bool {
  end = run_end(before, home)
  after.size == before.size
    and if every depth in before { depth <= limit } {
      is_short == (every at in home..min(end + 1, before.size) { before[at] < limit })
        and if is_short {
          end < before.size
            and every at in 0..after.size { after[at] == before[at] + Int(home <= at <= end) }
        }
    }
}

// Moves the run on by one. Returns false, and stops, if that takes a depth over the limit.
inline fn deepen_run(edit depths: [u16], home: Size, limit: u16) -> Bool {
  proved require limit < 65_535
  claim is_deepened(old depths, depths, home, limit, result)

  spec before = copy depths
  spec is_sound = every depth in before { depth <= limit }
  var at = home
  loop {
    invariant every done in 0..depths.size {
      depths[done] == before[done] +% u16(home <= done < at)
    }

    invariant if is_sound {
      every done in home..at { before[done] < limit }
    }

    (gap, is_over) = deepen_block(edit depths[at..][..lanes], limit)
    if is_over { return false }
    if gap < lanes { return true }
    at += lanes
  }
}

// Deepens the block as far as its first gap. Returns where that is, and whether a depth is too
// great.
inline fn deepen_block(edit block: [u16], limit: u16) -> (Int, Bool) {
  proved require block.size == lanes
  claim 0 <= result.0 <= lanes and (result.0 == lanes or (old block)[result.0] == 0)
  claim every k in 0..result.0 { (old block)[k] > 0 }
  claim every k in 0..lanes { block[k] == (old block)[k] +% u16(k <= result.0) }
  claim result.1 == any k in 0..lanes { block[k] > limit }

  gap = masks.bitmask_x16(k => block[k] == 0).trailing_zeros()
  step = ones_then_zeros[lanes - gap..][..lanes]
  var deeper = [u16(0); lanes]
  for k in 0..lanes { deeper[k] = block[k] +% step[k] }
  for k in 0..lanes { block[k] = deeper[k] }
  (gap, masks.bitmask_x16(k => deeper[k] > limit) != 0)
}

proof fn addition_is_insertion(
  before: Crowding,
  after: Crowding,
  slots: [Size?],
  home: Size,
  is_short: Bool,
) {
  spec limit = before.header.settings.max_search

  require before.describes(slots), home < before.header.homes, after.header == before.header
  require is_deepened(before.depths, after.depths, home, limit, is_short)

  claim is_short == is_within(inserted(slots, home), limit)
  claim if is_short { after.describes(inserted(slots, home)) }

  depth_rules.insertion_deepens(slots, before.header, home)
  depth_rules.depths_bound_searches(slots, limit)
}

// There has to be a record with this home.
pub inline fn Crowding.remove(edit self, home: Size) {
  claim @header == old @header
  claim every slots: List<Size?> {
    every slot in 0..slots.size {
      if (old self).describes(slots) and slots[slot] == home { @describes(removed(slots, slot)) }
    }
  }

  // The run slides back as far as a home whose records don't reach past it.
  spec before = self
  var at = home
  loop {
    invariant home <= at and every done in home..at { before.depths[done] > 1 }

    @depths[at] -= 1
    if @depths[at] == 0 { break }
    at += 1
  }

  prove every slots: List<Size?> {
    every slot in 0..slots.size {
      if before.describes(slots) and slots[slot] == home { @describes(removed(slots, slot)) }
    }
  } by {
    depth_rules.deletion_shallows(slots, @header, home, slot)
  }
}

pub inline fn Crowding.prefetch(self, home: Size) {
  @depths.prefetch(home)
  @depths.prefetch(home + lanes - 1)
}

// The slots that the records with this home take.
pub inline fn Crowding.slots_of(self, home: Size) -> Span {
  claim every slots: List<Size?> {
    if @describes(slots) {
      every at in result.first..result.end { at < slots.size and slots[at] == home }
    }
  }

  // It leaves out none of them, so a rebuild leaves no gap for a search to stop at.
  claim every slots: List<Size?> {
    if @describes(slots) {
      every at in 0..slots.size {
        if slots[at] == home { result.first <= at < result.end }
      }
    }
  }

  first_free = if home == 0 { 0 } else { home - 1 + Int(@depths[home - 1]) }
  Span { first: rebuilt_slot(home, first_free), end: home + Int(@depths[home]) }
}

// For each page, whether it's a break, which means that no record has strayed into it.
pub fn Crowding.breaks(self) -> List<Bool> {
  slots = @header.shape().slots
  List.filled_by(@header.page_count(), page => page == 0 or @depths[page * slots - 1] <= 1)
}

// A span between breaks is held whole, so it's best a fraction of a core's share.
pub const spans_per_share = 4

// Divides a file at the first break after every `step` pages. Each span's records then lie in its
// own pages.
pub fn spans_between(header: Header, breaks: [Bool], step: Size) -> List<Span> {
  // They follow each other with no gap or overlap, so each home is in just one.
  claim if breaks.size == header.page_count() {
    result.size > 0
      and result[0].first == 0
      and result[result.size - 1].end >= header.homes
      and every n in 1..result.size { result[n].first == result[n - 1].end }
  }

  slots = header.shape().slots
  var spans = List<Span>(), first = 0
  while first < breaks.size {
    invariant 0 <= first <= breaks.size and spans.is_empty() == (first == 0)
    invariant first == 0
      or (spans[0].first == 0
        and spans[spans.size - 1].end == min(first * slots, header.slot_count() - 1))
    invariant if breaks.size == header.page_count() {
      every n in 1..spans.size { spans[n].first == spans[n - 1].end }
    }

    var end = min((first / step + 1) * step, breaks.size)
    while end < breaks.size and not breaks[end] { end += 1 }
    spans.push(Span { first: first * slots, end: min(end * slots, header.slot_count() - 1) })
    first = end
  }

  spans
}
