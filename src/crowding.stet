// Where Robin Hood placement puts a file's runs, worked out from the records' homes alone.
import cores
import masks
import ./headers { Damage, Header }
import ./page_file { PageFile }
import ./placement { home_of, rebuilt_slot }
import ./windows { Span }

const lanes = 16
const ones_then_zeros = List.filled_by(2 * lanes, at => u16(at <= lanes))

// A home's depth is the number of slots from it to the last record whose home is no later, or 0 if
// that record lies before it. If any record has the home, that's the longest search for one.
pub type Crowding { pub readonly header: Header, depths: List<u16> }

pub fn Crowding.empty(header: Header) -> Crowding {
  Crowding { header, depths: List.filled(header.slot_count() + 2 * lanes, u16(0)) }
}

// How the file's records would lie under a header with the same homes or more.
pub fn Crowding.of(file: PageFile, header: Header, share: Size = windows.usual_share) -> Crowding {
  (crowding, records) = cores.fold(
    windows.spans(file.header, share),
    :in_order,
    (Crowding.empty(header), 0),
    span => {
      var homes = List<Int>()
      windows.each(file, span, window => {
        for placed in window.by_slot() { homes.push(home_of(placed.hash, header.homes)) }
      })

      homes
    },
    (edit total, take homes) => {
      total.0.add_all(homes)
      total.1 += homes.size
    },
  )

  if records != file.tally.records { fail Damage.count }
  crowding
}

// Sets the depths of the homes from `first` on, which has to be done in order of home.
pub fn Crowding.set_depths(edit self, first: Size, depths: [u16]) {
  end = first + depths.size
  @depths[first..end].copy_from(depths)

  // The last run may go on into the spare slots.
  if end == @header.homes {
    for past in 1..Int(@depths[end - 1]) { @depths[end - 1 + past] = @depths[end - 1] - u16(past) }
  }
}

simd fn Crowding.add_all(edit self, homes: [Int]) {
  for home in homes { _ = @add(home) }
}

// Returns false if that makes some search longer than the header's limit. Nothing more may be added
// after that.
pub inline fn Crowding.add(edit self, home: Size) -> Bool {
  // The run moves on as far as the first empty slot, which is the first with no depth.
  limit = u16(@header.settings.max_search)
  var at = home
  loop {
    edit block = @depths[at..][..lanes]
    gap = masks.bitmask_x16(k => block[k] == 0).trailing_zeros()
    step = ones_then_zeros[lanes - gap..][..lanes]
    var deeper = [u16(0); lanes]
    for k in 0..lanes { deeper[k] = block[k] +% step[k] }
    for k in 0..lanes { block[k] = deeper[k] }
    if masks.bitmask_x16(k => deeper[k] > limit) != 0 { return false }
    if gap < lanes { return true }
    at += lanes
  }
}

// There has to be a record with this home.
pub inline fn Crowding.remove(edit self, home: Size) {
  // The run slides back as far as a home whose records don't reach past it.
  var at = home
  loop {
    @depths[at] -= 1
    if @depths[at] == 0 { return }
    at += 1
  }
}

pub inline fn Crowding.prefetch(self, home: Size) {
  @depths.prefetch(home)
  @depths.prefetch(home + lanes - 1)
}

// The slots that the records with this home take.
pub inline fn Crowding.slots_of(self, home: Size) -> Span {
  first_free = if home == 0 { 0 } else { home - 1 + Int(@depths[home - 1]) }
  Span { first: rebuilt_slot(home, first_free), end: home + Int(@depths[home]) }
}

// For each page, whether it's a break, which means that no record has strayed into it.
pub fn Crowding.breaks(self) -> List<Bool> {
  slots = @header.shape().slots
  List.filled_by(@header.page_count(), page => page == 0 or @depths[page * slots - 1] <= 1)
}

// A span between breaks is held whole, so it's best a fraction of a core's share.
pub const spans_per_share = 4

// Divides a file at the first break after every `step` pages. Each span's records then lie in its
// own pages.
pub fn spans_between(header: Header, breaks: [Bool], step: Size) -> List<Span> {
  slots = header.shape().slots
  var spans = List<Span>(), first = 0
  while first < breaks.size {
    var end = min((first / step + 1) * step, breaks.size)
    while end < breaks.size and not breaks[end] { end += 1 }
    spans.push(Span { first: first * slots, end: min(end * slots, header.slot_count() - 1) })
    first = end
  }

  spans
}
