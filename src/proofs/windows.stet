// The lemmas behind a window's claims.
part of windows

// The window's slots depend only on its pages, and on its tables' items for them.
proof fn spare_room_is_ignored(before: Window, after: Window) {
  spec count = before.slot_count()
  spec size = before.page_count * before.shape.size

  require before.is_indexed(), after.shape == before.shape, after.header == before.header
  require count <= min(min(after.homes.size, after.tags.size), after.cells.size),
    after.bytes.size >= before.bytes.size
  require every at in 0..count {
    after.homes[at] == before.homes[at]
      and after.tags[at] == before.tags[at]
      and after.cells[at] == before.cells.get(at)
  }

  require every at in 0..min(size, before.bytes.size) { after.bytes[at] == before.bytes[at] }

  claim every at in 0..count {
    after.is_located(at) and after.cell(at) == before.cell(at) and after.cells[at] < size
  }

  claim if after.page_count == before.page_count { after.is_indexed() }
}

proof fn page_is_added(before: Window, after: Window) {
  spec shape = before.shape
  spec count = before.slot_count()
  spec start = before.page_count * shape.size

  require before.is_indexed(), after.shape == shape, after.header == before.header
  require after.page_count == before.page_count + 1,
    after.bytes == before.bytes,
    start + shape.size <= after.bytes.size
  require count + shape.slots <= min(min(after.homes.size, after.tags.size), after.cells.size)
  require every at in 0..count {
    after.homes[at] == before.homes[at]
      and after.tags[at] == before.tags[at]
      and after.cells[at] == before.cells.get(at)
  }

  spec page = after.bytes[start..start + shape.size]

  require is_page_indexed(
    shape,
    after.header.homes,
    page,
    start,
    after.homes[count..count + shape.slots],
    after.tags[count..count + shape.slots],
    after.cells[count..count + shape.slots],
    shape.slots,
  )

  claim after.is_indexed()

  spare_room_is_ignored(before, after)
}

proof fn head_describes_cell(shape: Shape, homes: headers.Homes, page: [u8], index: Size) {
  spec start = shape.slots + index * shape.cell_size

  require index < shape.slots, page.size == shape.size, 0 <= start <= page.size - cell_head_size

  spec head = page[start..][..cell_head_size]
  claim is_described(
    cell_in(shape, page, index),
    homes,
    if head.load_le16(8) == 0 { vacant } else { home_of(head.load_le64(0), homes) },
    u16.wrap(head.load_le64(0)),
  )
}

proof fn cell_is_replaced(before: Window, after: Window, slot: Size) {
  spec shape = before.shape

  require before.is_indexed(), slot < before.slot_count(), before.is_located(slot)
  require after.header == before.header,
    after.shape == shape,
    after.base == before.base,
    after.page_count == before.page_count
  require after.cells == before.cells,
    after.bytes.size == before.bytes.size,
    after.homes.size == before.homes.size,
    after.tags.size == before.tags.size

  spec start = before.cells[slot]

  require every at in 0..after.bytes.size {
    start <= at < start + shape.cell_size or after.bytes[at] == before.bytes[at]
  }

  require every at in 0..before.slot_count() {
    at == slot or (after.homes[at] == before.homes[at] and after.tags[at] == before.tags[at])
  }

  require is_described(after.cell(slot), after.header.homes, after.homes[slot], after.tags[slot])

  claim after.differs_only_in(before, slot, slot)

  prove every at in 0..before.slot_count() {
    after.is_located(at) and (at == slot or after.cell(at) == before.cell(at))
  } by {
    parts_are_apart(
      shape,
      slot,
      before.bytes[order_at(shape, slot)],
      at,
      before.bytes[order_at(shape, at)],
    )
  }
}

proof fn slots_are_swapped(before: Window, after: Window, a: Size, b: Size) {
  spec shape = before.shape

  require before.is_indexed(),
    a < b < before.slot_count(),
    a / shape.slots == b / shape.slots,
    before.is_located(a),
    before.is_located(b)
  require after.header == before.header,
    after.shape == shape,
    after.base == before.base,
    after.page_count == before.page_count
  require after.homes == swapped(before.homes, a, b),
    after.tags == swapped(before.tags, a, b),
    after.cells == swapped(before.cells, a, b)
  require after.bytes == swapped(before.bytes, order_at(shape, a), order_at(shape, b))

  claim after.differs_only_in(before, a, b)
    and after.cell(a) == before.cell(b)
    and after.cell(b) == before.cell(a)

  prove every at in 0..before.slot_count() {
    after.is_located(at)
      and after.cell(at) == before.cell(if at == a { b } else if at == b { a } else { at })
  } by {
    spec from = if at == a { b } else if at == b { a } else { at }
    prove before.is_located(from)
    spec index = before.bytes[order_at(shape, from)]
    parts_are_apart(shape, from, index, a, index)
  }
}

// The records of the span's homes lie from where its first home's start, up to where its end's do.
proof fn span_lies_between(window: Window, cells: [Cell], start: Size, end: Size) {
  spec base = window.base
  spec span = window.span

  require window.is_indexed(),
    window.shows_in_order(cells),
    start < window.slot_count(),
    end < window.slot_count()
  require base <= span.first, every at in span.first - base..start { window.homes[at] < span.first }
  require span.end <= base + end, window.homes[end] >= span.end

  claim every slot in 0..cells.size {
    if span.has(resident_of(cells[slot], window.header.homes)) {
      start <= slot - base < end and window.homes[slot - base] != vacant
    }
  }
}

proof fn shift_keeps_order(
  before: Window,
  after: Window,
  cells: [Cell],
  direction: Direction,
  first: Size,
  last: Size,
  arrival: Record?,
  arrived: Cell,
) {
  spec base = before.base

  require before.shows_in_order(cells),
    first <= last < before.slot_count(),
    after.is_shifted(before, direction, first, last)
  require base + last < placement.max_slots
    and is_sound_shift(cells, before.header, direction, base + first, base + last, arrival)
  require arrived == after.cell(if direction is :forward { first } else { last }),
    holds(before.shape, arrived, arrival)

  claim after.shows_in_order(shifted(cells, direction, base + first, base + last, arrived))

  models.sound_shift_keeps_order(
    cells,
    before.header,
    before.shape,
    direction,
    base + first,
    base + last,
    arrival,
    arrived,
  )
}

proof fn cell_has_bytes(shape: Shape, index: Size) {
  spec start = shape.slots + index * shape.cell_size
  claim every offset: Int {
    (cell_index(shape, offset) == index) == (start <= offset < start + shape.cell_size)
  }
}

proof fn reaches_give_depths(
  window: Window,
  cells: [Cell],
  start: Size,
  stop: Size,
  reaches: [u16],
  depths: [u16],
) {
  spec base = window.base
  spec first = window.span.first
  spec end = first + reaches.size
  spec slots = residents(cells, window.header.homes)

  require window.is_indexed(),
    window.shows_in_order(cells),
    start < window.slot_count(),
    stop < window.slot_count()
  require base <= first <= base + start,
    window.homes[start] >= first,
    every at in first - base..start { window.homes[at] < first }
  require end <= base + stop, window.homes[stop] >= end
  require window.are_reaches(first, start, stop, reaches), depths.size == reaches.size
  require every n in 0..depths.size {
    depths[n] == max(Int(reaches[n]), if n == 0 { base + start - first } else { depths[n - 1] - 1 })
  }

  claim every home in first..end { depths[home - first] == depth_of(slots, home) }

  prove every at in 0..window.slot_count() { window.homes[at] == (slots[base + at] else vacant) }

  prove every home in first..end { depths[home - first] == depth_of(slots, home) } by {
    spec left = if home == first { base + start - first } else { depths[home - first - 1] - 1 }
    if home > first { prove depths[home - 1 - first] == depth_of(slots, home - 1) }

    depth_rules.depth_is_greater(slots, home, left, reaches[home - first])
  }
}
