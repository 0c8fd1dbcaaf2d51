// What a window's tables say about its bytes, for the proofs of its searches and shifts.
part of windows

pub spec fn Window.slot_count(self) -> Int { @page_count * @shape.slots }

pub spec fn Window.cell(self, at: Int) -> [u8] {
  opaque
  start = @cells.get(at) else return []
  if 0 <= start <= @bytes.size - @shape.cell_size {
    @bytes[start..start + @shape.cell_size]
  } else {
    []
  }
}

// Whether `cells` has the cell that the page's order names for this slot.
spec fn Window.is_located(self, at: Int) -> Bool {
  0 <= at < @cells.size
    and 0 <= order_at(@shape, at) < @bytes.size
    and @bytes[order_at(@shape, at)] < @shape.slots
    and @cells[at] == cell_start(@shape, at, @bytes[order_at(@shape, at)])
    and 0 <= @cells[at] <= @bytes.size - @shape.cell_size
}

// Whether `home` and `tag` are those of the cell's record.
spec fn is_described(cell: [u8], homes: headers.Homes, home: Int, tag: u16) -> Bool {
  opaque
  cell.size >= cell_head_size and match resident_of(cell, homes) {
    some(resident) => home == resident and tag == u16.wrap(cell.load_le64(0))
    none => home == vacant
  }
}

// Whether no two slots share a cell, and `cells` says which each has.
spec fn Window.is_laid_out(self) -> Bool {
  opaque
  every at in 0..@slot_count() {
    @is_located(at) and every earlier in 0..at { @cells[earlier] != @cells[at] }
  }
}

// Whether the tables agree with the bytes.
pub spec fn Window.is_indexed(self) -> Bool {
  @is_laid_out()
    and @slot_count() <= min(@homes.size, @tags.size)
    and every at in 0..@slot_count() {
      is_described(@cell(at), @header.homes, @homes[at], @tags[at])
    }
}

// Whether its pages are those of a file with these cells, whose records are in Robin Hood order.
pub spec fn Window.shows_in_order(self, cells: [Cell]) -> Bool {
  models.is_in_order(cells, @header.homes)
    and @base + @slot_count() <= cells.size
    and every at in 0..@slot_count() { cells[@base + at] == @cell(at) }
}

// Whether these are the tables of one page, which starts at `at`.
spec fn is_page_indexed(
  shape: Shape,
  home_count: headers.Homes,
  page: [u8],
  at: Int,
  homes: [Int],
  tags: [u16],
  cells: [Int],
  count: Int,
) -> Bool {
  page.size == shape.size
    and count <= shape.slots
    and count <= homes.size
    and count <= tags.size
    and count <= cells.size
    and every slot in 0..count {
      page[slot] < shape.slots
        and (every earlier in 0..slot { page[earlier] != page[slot] })
        and cells[slot] == at + shape.slots + page[slot] * shape.cell_size
        and is_described(cell_in(shape, page, page[slot]), home_count, homes[slot], tags[slot])
    }
}

spec fn cell_in(shape: Shape, page: [u8], index: Int) -> [u8] {
  opaque
  start = shape.slots + index * shape.cell_size
  if 0 <= start <= page.size - shape.cell_size { page[start..start + shape.cell_size] } else { [] }
}

spec fn Window.is_vacant(self, at: Int) -> Bool { resident_of(@cell(at), @header.homes) is none }

// Whether this has the same pages of the same file as `before`, and tables that agree with them.
spec fn Window.is_like(self, before: Window) -> Bool {
  @is_indexed()
    and @header == before.header
    and @shape == before.shape
    and @base == before.base
    and @page_count == before.page_count
}

spec fn Window.differs_only_in(self, before: Window, a: Int, b: Int) -> Bool {
  @is_like(before)
    and every at in 0..@slot_count() { at == a or at == b or @cell(at) == before.cell(at) }
}

spec fn swapped<T: Exact>(items: [T], a: Int, b: Int) -> [T] {
  require 0 <= a < items.size, 0 <= b < items.size

  items.with_item_at(a, items[b]).with_item_at(b, items[a])
}

pub spec fn lists(placed: [Placed], at: Int) -> Bool { placed.map(one => one.slot).has(at) }

// Whether the slot has a record, with that hash.
pub spec fn Window.is_placed(self, placed: Placed) -> Bool {
  opaque
  cell = @cell(placed.slot)
  cell.size == @shape.cell_size and cell.load_le16(8) != 0 and cell.load_le64(0) == placed.hash
}
