// The lemma behind the claims about shifts.
part of page_file

// A shift of one page's slots is a shift of the file's.
proof fn shift_of_page(
  before: PageFile,
  after: PageFile,
  direction: Direction,
  first: Size,
  last: Size,
  arrival: [u8],
) {
  spec slots = before.shape.slots
  spec number = first / slots
  spec low = first % slots

  require before.has(first), after.has(first), first <= last, low + last - first < slots
  require after.header == before.header
  require every other: Size {
    other == number or identical(after.cache.get(other), before.cache.get(other))
  }

  require after.cache[number].is_shifted(
    before.cache[number],
    direction,
    low,
    low + last - first,
    arrival,
  )

  claim after.is_shifted(before, direction, first, last, arrival)
  claim before.cell(last) == before.cache[number].cell_at(low + last - first)

  prove every slot in first..last + 1 {
    slot / slots == number and slot % slots == low + slot - first
  } by {
    index_splits(number, low + slot - first, slots)
  }

  prove every slot in first..last + 1 {
    before.cell(slot) == before.cache[number].cell_at(low + slot - first)
  }

  prove every slot in first..last + 1 {
    after.cell(slot) == after.cache[number].cell_at(low + slot - first)
  }

  prove every slot: Size {
    if not (first <= slot <= last) { after.cell(slot) == before.cell(slot) }
  } by {
    cases slot / slots == number
  }
}
