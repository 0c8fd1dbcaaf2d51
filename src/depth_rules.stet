// What a Crowding's depths mean, and how the rules of placement change them.
import ./headers { Header }
import ./placement {
  ends_search, gap_of, inserted, is_deletion, is_insertion, is_ordered, is_within, shifted, stop_of,
}

// How many slots a search from this home passes before it ends.
pub spec fn depth_of(slots: [Size?], home: Size) -> Int {
  opaque

  claim result >= 0

  stop_of(slots, home, home) - home
}

// Whether a file with this header could have records with these homes in these slots.
pub spec fn suits(slots: [Size?], header: Header) -> Bool {
  header.homes + header.settings.max_search <= slots.size <= placement.max_slots
    and is_ordered(slots)
    and is_within(slots, header.settings.max_search)
    and every at in 0..slots.size {
      if slots[at] is some(home) { home < header.homes }
    }
}

// The records whose homes are no later than this one are those that its search passes, or earlier.
pub proof fn depth_covers(slots: [Size?], home: Size) {
  require is_ordered(slots)

  claim depth_of(slots, home) == 0 or home + depth_of(slots, home) <= slots.size
  claim every at in home..slots.size {
    ends_search(slots[at], home) == (at >= home + depth_of(slots, home))
  }
}

pub proof fn depths_bound_searches(slots: [Size?], limit: Size) {
  require is_ordered(slots), slots.size <= placement.max_slots

  claim is_within(slots, limit) == every home in 0..slots.size { depth_of(slots, home) <= limit }
}

// An insertion deepens each home from its own to the first that has no depth, and no other.
pub proof fn insertion_deepens(slots: [Size?], header: Header, home: Size) {
  require suits(slots, header), home < header.homes

  spec gap = gap_of(slots, stop_of(slots, home, home))
  spec after = inserted(slots, home)
  claim home <= gap < slots.size and depth_of(slots, gap) == 0
  claim every other in home..gap { depth_of(slots, other) > 0 }
  claim after.size == slots.size and is_ordered(after)
  claim suits(after, header) == is_within(after, header.settings.max_search)
  claim every other: Size {
    depth_of(after, other) == depth_of(slots, other) + Int(home <= other <= gap)
  }

  spec stop = stop_of(slots, home, home)
  prove slots[slots.size - 1] is none
  placement.insertion_is_unique(slots, home, stop, gap)
  placement.insertion_keeps_order(slots, after, home, stop, gap)
  prove every other: Size {
    depth_of(after, other) == depth_of(slots, other) + Int(home <= other <= gap)
  } by {
    insertion_deepens_one(slots, after, home, stop, gap, other)
  }
}

proof fn insertion_deepens_one(
  slots: [Size?],
  after: [Size?],
  home: Size,
  stop: Size,
  gap: Size,
  other: Size,
) {
  require is_ordered(slots), is_insertion(slots, home, stop, gap)
  require after == shifted(slots, :forward, stop, gap, some(home))

  claim depth_of(after, other) == depth_of(slots, other) + Int(home <= other <= gap)
}

// A deletion takes one from the depth of each home from its own to the first that's left with none.
pub proof fn deletion_shallows(slots: [Size?], header: Header, home: Size, deleted: Size) {
  require suits(slots, header), deleted < slots.size, slots[deleted] == home

  spec last = placement.slide_end(slots, deleted)
  spec after = placement.removed(slots, deleted)
  claim after.size == slots.size
  claim home <= last < slots.size and depth_of(slots, last) == 1
  claim every other in home..last { depth_of(slots, other) > 1 }
  claim suits(after, header)
  claim every other: Size {
    depth_of(after, other) == depth_of(slots, other) - Int(home <= other <= last)
  }
}

// A search passes the `left` records of earlier homes, and then any of its own, which end at
// `reach`.
pub proof fn depth_is_greater(slots: [Size?], home: Size, left: Int, reach: Size) {
  require is_ordered(slots), home + max(left, 0) < slots.size
  require every at in home..home + left { slots[at] is some(other) and other < home }
  require not (slots[home + max(left, 0)] is some(next) and next < home)
  require reach == 0 or slots.get(home + reach - 1) == some(some(home))
  require every at in home + reach..slots.size { slots[at] != home }

  claim depth_of(slots, home) == max(left, reach)
}
