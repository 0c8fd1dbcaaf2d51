// The rules of Robin Hood placement, and the proofs that they're enough.
//
// Slots are numbered from 0 and don't wrap around: spare slots follow the last home. All that these
// rules need to know of a slot is its resident's home, which is none if the slot is empty.
import ./pages { Direction }

// No file has more, and no list can.
pub const max_slots = 1 << 48

// Scales the hash down to a home slot. Homes rise with hashes, so that a larger file can be written
// in one pass over a smaller one.
pub fn home_of(hash: u64, homes: Size) -> Size {
  require homes > 0
  claim result < homes

  Size(hash.mul_high(u64(homes)))
}

// When a file grows, each home splits into the ones that take its place.
pub proof fn growth_splits_homes(hash: u64, homes: Size, factor: Size) {
  require homes > 0, factor > 0, homes * factor <= max_slots

  claim home_of(hash, homes) * factor
    <= home_of(hash, homes * factor)
    < (home_of(hash, homes) + 1) * factor

  spec home = Int(hash) * homes / (1 << 64)
  prove home * (1 << 64) * factor <= Int(hash) * homes * factor < (home + 1) * (1 << 64) * factor
}

// A search stops at an empty slot, or at a record that's closer to its home than the key would be
// to its own. That's also the slot that the key takes if it's inserted.
pub fn ends_search(resident: Size?, home: Size) -> Bool {
  if resident is some(other) { other > home } else { true }
}

// After a deletion, the records that follow slide back, up to an empty slot or one that's at home.
pub fn slides_back(resident: Size?, slot: Size) -> Bool { resident is some(home) and home < slot }

// The number of slots that a search reads to find a record.
pub fn search_length(home: Size, slot: Size) -> Size {
  require home <= slot

  slot - home + 1
}

// The first slot of a home's records, if those with earlier homes end before `first_free`.
pub fn rebuilt_slot(home: Size, first_free: Size) -> Size { max(home, first_free) }

// No record is before its home, and the slots from its home up to it are filled by records whose
// homes are no later.
pub spec fn is_ordered(slots: [Size?]) -> Bool {
  every at in 0..slots.size {
    if slots[at] is some(home) {
      home <= at and every between in home..at { slots[between] is some(other) and other <= home }
    }
  }
}

// No record takes more than `limit` slots to find.
pub spec fn is_within(slots: [Size?], limit: Int) -> Bool {
  every at in 0..slots.size {
    if slots[at] is some(home) { at - home < limit }
  }
}

// The items in `first..=last` move along by one. The one at the leading end drops out, and
// `arrival` fills the place that's freed at the other.
pub spec fn shifted<T: Exact>(
  items: [T],
  direction: Direction,
  first: Int,
  last: Int,
  arrival: T,
) -> [T] {
  opaque

  require 0 <= first <= last < items.size

  claim result.size == items.size
  claim every at in 0..items.size {
    result[at] == match direction {
      :forward if at == first => arrival
      :forward if first < at <= last => items[at - 1]
      :back if at == last => arrival
      :back if first <= at < last => items[at + 1]
      else => items[at]
    }
  }

  match direction {
    :forward => items[..first] + [arrival] + items[first..last] + items[last + 1..]
    :back => items[..first] + items[first + 1..last + 1] + [arrival] + items[last + 1..]
  }
}

// A search from `home` ends at `stop`, and the first empty slot from there on is `gap`.
pub spec fn is_insertion(slots: [Size?], home: Size, stop: Int, gap: Int) -> Bool {
  home <= stop <= gap < slots.size
    and (every at in home..stop { not ends_search(slots[at], home) })
    and ends_search(slots[stop], home)
    and (every at in stop..gap { slots[at] is not none })
    and slots[gap] is none
}

// The records after the one in `deleted` slide back, as far as the one in `last`.
pub spec fn is_deletion(slots: [Size?], deleted: Int, last: Int) -> Bool {
  0 <= deleted <= last < slots.size - 1 < max_slots
    and slots[deleted] is not none
    and (every at in deleted + 1..last + 1 { slides_back(slots[at], at) })
    and not slides_back(slots[last + 1], last + 1)
}

// The first slot from `from` on that ends a search from `home`.
pub spec fn stop_of(slots: [Size?], home: Size, from: Int) -> Int {
  require from >= 0
  decreases slots.size - from

  claim from <= result
    and every at in from..result { at < slots.size and not ends_search(slots[at], home) }
  claim result >= slots.size or ends_search(slots[result], home)

  if from >= slots.size or ends_search(slots[from], home) {
    from
  } else {
    stop_of(slots, home, from + 1)
  }
}

// The first empty slot from `from` on.
pub spec fn gap_of(slots: [Size?], from: Int) -> Int {
  require from >= 0
  decreases slots.size - from

  claim from <= result and every at in from..result { at < slots.size and slots[at] is not none }
  claim result >= slots.size or slots[result] is none

  if from >= slots.size or slots[from] is none { from } else { gap_of(slots, from + 1) }
}

// The slots once a new record with this home has been inserted, if there's room for it.
pub spec fn inserted(slots: [Size?], home: Size) -> [Size?] {
  opaque
  stop = stop_of(slots, home, home)
  gap = gap_of(slots, stop)
  if gap < slots.size { shifted(slots, :forward, stop, gap, some(home)) } else { slots }
}

// The last of the records that slide back if the one in `slot` is deleted, or else that slot.
pub spec fn slide_end(slots: [Size?], slot: Int) -> Int {
  require 0 <= slot < slots.size <= max_slots
  decreases slots.size - slot

  claim slot <= result < slots.size
    and every at in slot + 1..result + 1 { slides_back(slots[at], at) }
  claim result + 1 == slots.size or not slides_back(slots[result + 1], result + 1)

  if slot + 1 < slots.size and slides_back(slots[slot + 1], slot + 1) {
    slide_end(slots, slot + 1)
  } else {
    slot
  }
}

// The slots once the record in `slot` has been deleted.
pub spec fn removed(slots: [Size?], slot: Int) -> [Size?] {
  require 0 <= slot < slots.size <= max_slots

  shifted(slots, :back, slot, slide_end(slots, slot), none)
}

pub proof fn insertion_is_unique(slots: [Size?], home: Size, stop: Size, gap: Size) {
  require is_insertion(slots, home, stop, gap)

  claim inserted(slots, home) == shifted(slots, :forward, stop, gap, some(home))
}

// An insertion only lengthens the searches for the newcomer and for the records that it displaces.
pub proof fn insertion_lengthens(slots: [Size?], home: Size, stop: Size, gap: Size, limit: Int) {
  require is_insertion(slots, home, stop, gap), is_within(slots, limit)

  claim is_within(inserted(slots, home), limit)
    == (stop - home < limit
      and every at in stop..gap { slots[at] is some(other) and at + 1 - other < limit })
}

// A search gives up only when no record with the key's home lies there or further on.
pub proof fn search_misses_nothing(slots: [Size?], home: Size, stop: Size) {
  require is_ordered(slots), home <= stop < slots.size, ends_search(slots[stop], home)

  claim every at in stop..slots.size { slots[at] != home }
}

// The newcomer takes the slot where its search ended, and the run moves on as far as the first gap.
pub proof fn insertion_keeps_order(
  before: [Size?],
  after: [Size?],
  home: Size,
  stop: Size,
  gap: Size,
) {
  require is_ordered(before), home <= stop <= gap < before.size, after.size == before.size
  require every at in home..stop { not ends_search(before[at], home) }
  require ends_search(before[stop], home)
  require before[gap] is none, every at in stop..gap { before[at] is not none }
  require every at in 0..after.size {
    after[at]
      == if at == stop {
        some(home)
      } else if stop < at <= gap {
        before[at - 1]
      } else {
        before[at]
      }
  }

  claim is_ordered(after)
}

// The records after the deleted one slide back, and the last slot of that run is left empty.
pub proof fn deletion_keeps_order(before: [Size?], after: [Size?], deleted: Size, last: Size) {
  require is_ordered(before), deleted <= last < before.size, after.size == before.size
  require before[deleted] is not none
  require every at in deleted + 1..last + 1 { slides_back(before[at], at) }
  require last + 1 == before.size or not slides_back(before[last + 1], last + 1)
  require every at in 0..after.size {
    after[at]
      == if at == last { none } else if deleted <= at < last { before[at + 1] } else { before[at] }
  }

  claim is_ordered(after)
}

test home_of {
  0, 10                     => 0
  0x8000_0000_0000_0000, 10 => 5
  0xffff_ffff_ffff_ffff, 10 => 9
}

// A tie goes to the resident, so nobody is displaced by a record that's no further from home.
test ends_search {
  none, 5 => true
  4, 5    => false
  5, 5    => false
  6, 5    => true
}

test slides_back {
  none, 5 => false
  4, 5    => true
  5, 5    => false
}
