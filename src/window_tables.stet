// What a window's tables say about its bytes, for the proofs of its searches and shifts.
part of windows

pub spec fn Window.slot_count(self) -> Int { @page_count * @shape.slots }

pub spec fn Window.cell(self, at: Int) -> [u8] {
  opaque
  start = @cells.get(at) else return []
  if 0 <= start <= @bytes.size - @shape.cell_size {
    @bytes[start..start + @shape.cell_size]
  } else {
    []
  }
}

// Whether `cells` has the cell that the page's order names for this slot.
spec fn Window.is_located(self, at: Int) -> Bool {
  0 <= at < @cells.size
    and 0 <= order_at(@shape, at) < @bytes.size
    and @bytes[order_at(@shape, at)] < @shape.slots
    and @cells[at] == cell_start(@shape, at, @bytes[order_at(@shape, at)])
    and 0 <= @cells[at] <= @bytes.size - @shape.cell_size
}

// Whether `home` and `tag` are those of the cell's record.
spec fn is_described(cell: [u8], homes: headers.Homes, home: Int, tag: u16) -> Bool {
  opaque
  cell.size >= cell_head_size and match resident_of(cell, homes) {
    some(resident) => home == resident and tag == u16.wrap(cell.load_le64(0))
    none => home == vacant
  }
}

// Whether no two slots share a cell, and `cells` says which each has.
spec fn Window.is_laid_out(self) -> Bool {
  opaque
  every at in 0..@slot_count() {
    @is_located(at) and every earlier in 0..at { @cells[earlier] != @cells[at] }
  }
}

// Whether the tables agree with the bytes.
pub spec fn Window.is_indexed(self) -> Bool {
  @is_laid_out()
    and @slot_count() <= min(@homes.size, @tags.size)
    and every at in 0..@slot_count() {
      is_described(@cell(at), @header.homes, @homes[at], @tags[at])
    }
}

// Whether its pages are those of a file with these cells, whose records are in Robin Hood order.
pub spec fn Window.shows_in_order(self, cells: [Cell]) -> Bool {
  models.is_in_order(cells, @header.homes)
    and @base + @slot_count() <= cells.size
    and every at in 0..@slot_count() { cells[@base + at] == @cell(at) }
}

// The window's slots depend only on its pages, and on its tables' items for them.
proof fn spare_room_is_ignored(before: Window, after: Window) {
  spec count = before.slot_count()
  spec size = before.page_count * before.shape.size

  require before.is_indexed(), after.shape == before.shape, after.header == before.header
  require count <= min(min(after.homes.size, after.tags.size), after.cells.size),
    after.bytes.size >= before.bytes.size
  require every at in 0..count {
    after.homes[at] == before.homes[at]
      and after.tags[at] == before.tags[at]
      and after.cells[at] == before.cells.get(at)
  }

  require every at in 0..min(size, before.bytes.size) { after.bytes[at] == before.bytes[at] }

  claim every at in 0..count {
    after.is_located(at) and after.cell(at) == before.cell(at) and after.cells[at] < size
  }

  claim if after.page_count == before.page_count { after.is_indexed() }
}

// Whether these are the tables of one page, which starts at `at`.
spec fn is_page_indexed(
  shape: Shape,
  home_count: headers.Homes,
  page: [u8],
  at: Int,
  homes: [Int],
  tags: [u16],
  cells: [Int],
  count: Int,
) -> Bool {
  page.size == shape.size
    and count <= shape.slots
    and count <= homes.size
    and count <= tags.size
    and count <= cells.size
    and every slot in 0..count {
      page[slot] < shape.slots
        and (every earlier in 0..slot { page[earlier] != page[slot] })
        and cells[slot] == at + shape.slots + page[slot] * shape.cell_size
        and is_described(cell_in(shape, page, page[slot]), home_count, homes[slot], tags[slot])
    }
}

spec fn cell_in(shape: Shape, page: [u8], index: Int) -> [u8] {
  opaque
  start = shape.slots + index * shape.cell_size
  if 0 <= start <= page.size - shape.cell_size { page[start..start + shape.cell_size] } else { [] }
}

proof fn page_is_added(before: Window, after: Window) {
  spec shape = before.shape
  spec count = before.slot_count()
  spec start = before.page_count * shape.size

  require before.is_indexed(), after.shape == shape, after.header == before.header
  require after.page_count == before.page_count + 1,
    after.bytes == before.bytes,
    start + shape.size <= after.bytes.size
  require count + shape.slots <= min(min(after.homes.size, after.tags.size), after.cells.size)
  require every at in 0..count {
    after.homes[at] == before.homes[at]
      and after.tags[at] == before.tags[at]
      and after.cells[at] == before.cells.get(at)
  }

  spec page = after.bytes[start..start + shape.size]

  require is_page_indexed(
    shape,
    after.header.homes,
    page,
    start,
    after.homes[count..count + shape.slots],
    after.tags[count..count + shape.slots],
    after.cells[count..count + shape.slots],
    shape.slots,
  )

  claim after.is_indexed()

  spare_room_is_ignored(before, after)
}

proof fn head_describes_cell(shape: Shape, homes: headers.Homes, page: [u8], index: Size) {
  spec start = shape.slots + index * shape.cell_size

  require index < shape.slots, page.size == shape.size, 0 <= start <= page.size - cell_head_size

  spec head = page[start..][..cell_head_size]
  claim is_described(
    cell_in(shape, page, index),
    homes,
    if head.load_le16(8) == 0 { vacant } else { home_of(head.load_le64(0), homes) },
    head.load_le16(0),
  )
}

spec fn Window.is_vacant(self, at: Int) -> Bool { resident_of(@cell(at), @header.homes) is none }

// Whether this has the same pages of the same file as `before`, and tables that agree with them.
spec fn Window.is_like(self, before: Window) -> Bool {
  @is_indexed()
    and @header == before.header
    and @shape == before.shape
    and @base == before.base
    and @page_count == before.page_count
}

spec fn Window.differs_only_in(self, before: Window, a: Int, b: Int) -> Bool {
  @is_like(before)
    and every at in 0..@slot_count() { at == a or at == b or @cell(at) == before.cell(at) }
}

proof fn cell_is_replaced(before: Window, after: Window, slot: Size) {
  spec shape = before.shape

  require before.is_indexed(), slot < before.slot_count(), before.is_located(slot)
  require after.header == before.header,
    after.shape == shape,
    after.base == before.base,
    after.page_count == before.page_count
  require after.cells == before.cells,
    after.bytes.size == before.bytes.size,
    after.homes.size == before.homes.size,
    after.tags.size == before.tags.size

  spec start = before.cells[slot]

  require every at in 0..after.bytes.size {
    start <= at < start + shape.cell_size or after.bytes[at] == before.bytes[at]
  }

  require every at in 0..before.slot_count() {
    at == slot or (after.homes[at] == before.homes[at] and after.tags[at] == before.tags[at])
  }

  require is_described(after.cell(slot), after.header.homes, after.homes[slot], after.tags[slot])

  claim after.differs_only_in(before, slot, slot)

  prove every at in 0..before.slot_count() {
    after.is_located(at) and (at == slot or after.cell(at) == before.cell(at))
  } by {
    parts_are_apart(
      shape,
      slot,
      before.bytes[order_at(shape, slot)],
      at,
      before.bytes[order_at(shape, at)],
    )
  }
}

proof fn slots_are_swapped(before: Window, after: Window, a: Size, b: Size) {
  spec shape = before.shape

  require before.is_indexed(),
    a < b < before.slot_count(),
    a / shape.slots == b / shape.slots,
    before.is_located(a),
    before.is_located(b)
  require after.header == before.header,
    after.shape == shape,
    after.base == before.base,
    after.page_count == before.page_count
  require after.homes == swapped(before.homes, a, b),
    after.tags == swapped(before.tags, a, b),
    after.cells == swapped(before.cells, a, b)
  require after.bytes == swapped(before.bytes, order_at(shape, a), order_at(shape, b))

  claim after.differs_only_in(before, a, b)
    and after.cell(a) == before.cell(b)
    and after.cell(b) == before.cell(a)

  prove every at in 0..before.slot_count() {
    after.is_located(at)
      and after.cell(at) == before.cell(if at == a { b } else if at == b { a } else { at })
  } by {
    spec from = if at == a { b } else if at == b { a } else { at }
    prove before.is_located(from)
    spec index = before.bytes[order_at(shape, from)]
    parts_are_apart(shape, from, index, a, index)
  }
}

spec fn swapped<T: Exact>(items: [T], a: Int, b: Int) -> [T] {
  require 0 <= a < items.size, 0 <= b < items.size

  items.with_item_at(a, items[b]).with_item_at(b, items[a])
}

pub spec fn lists(placed: [Placed], at: Int) -> Bool { placed.map(one => one.slot).has(at) }

// Whether the slot has a record, with that hash.
pub spec fn Window.is_placed(self, placed: Placed) -> Bool {
  opaque
  cell = @cell(placed.slot)
  cell.size == @shape.cell_size and cell.load_le16(8) != 0 and cell.load_le64(0) == placed.hash
}

// The records of the span's homes lie from where its first home's start, up to where its end's do.
proof fn span_lies_between(window: Window, cells: [Cell], start: Size, end: Size) {
  spec base = window.base
  spec span = window.span

  require window.is_indexed(),
    window.shows_in_order(cells),
    start < window.slot_count(),
    end < window.slot_count()
  require base <= span.first, every at in span.first - base..start { window.homes[at] < span.first }
  require span.end <= base + end, window.homes[end] >= span.end

  claim every slot in 0..cells.size {
    if span.has(resident_of(cells[slot], window.header.homes)) {
      start <= slot - base < end and window.homes[slot - base] != vacant
    }
  }
}
