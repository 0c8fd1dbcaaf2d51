// The pages of one span of a rebuilt file, as they're filled.
import ./crowding { Crowding }
import ./models { holds, resident_of }
import ./offsets { cell_start, order_at }
import ./pages { Page, Record, Shape }
import ./placement { home_of }
import ./windows { Span }

part proofs/sheets

pub type Sheet {
  pub readonly shape: Shape,
  pub readonly span: Span,
  pub readonly page_count: Size,
  pub readonly bytes: List<u8>,
  by_home: List<u16>,  // How many records of each home have been placed.
  pub readonly records: Size = 0,
}

spec fn Sheet.slot_count(self) -> Int { @page_count * @shape.slots }

// Each page keeps its cells in the order of its slots.
spec fn Sheet.cell(self, at: Int) -> [u8] {
  opaque
  start = cell_start(@shape, at, at % @shape.slots)
  if 0 <= start <= @bytes.size - @shape.cell_size {
    @bytes[start..start + @shape.cell_size]
  } else {
    []
  }
}

spec fn is_used(cell: [u8]) -> Bool { cell.size >= pages.cell_head_size and cell.load_le16(8) != 0 }

// Whether its pages' orders say that too.
spec fn Sheet.is_laid_out(self) -> Bool {
  opaque
  @bytes.size == @page_count * @shape.size and every at in 0..@slot_count() {
    @bytes.get(order_at(@shape, at)) is some(index) and index == at % @shape.slots
  }
}

// Whether each of its records is where the layout has one with the same home.
pub spec fn Sheet.follows(self, layout: Crowding) -> Bool {
  opaque
  @is_laid_out() and every slots: List<Size?> {
    if layout.describes(slots) {
      every at in 0..@slot_count() {
        if is_used(@cell(at)) {
          @span.first + at < slots.size
            and slots[@span.first + at] == resident_of(@cell(at), layout.header.homes)
        }
      }
    }
  }
}

// Whether some slot has this very cell, and it has a record.
pub spec fn Sheet.has(self, cell: [u8]) -> Bool {
  opaque
  is_used(cell) and any at in 0..@slot_count() { @cell(at) == cell }
}

pub spec fn Sheet.has_record(self, record: Record) -> Bool {
  opaque
  any at in 0..@slot_count() { is_used(@cell(at)) and holds(@shape, @cell(at), record) }
}

// Whether it still has every record that `before` had, in the same slot.
pub spec fn Sheet.keeps(self, before: Sheet) -> Bool {
  @shape == before.shape
    and @span == before.span
    and @page_count == before.page_count
    and every at in 0..@slot_count() {
      if is_used(before.cell(at)) { @cell(at) == before.cell(at) }
    }
}

pub fn Sheet.new(shape: Shape, span: Span, layout: Crowding) -> Sheet {
  claim result.shape == shape and result.span == span and result.follows(layout)

  size = span.end - span.first
  page_count = size.ceil_div(shape.slots)
  sheet = Sheet {
    shape,
    span,
    page_count,
    bytes: repeated(Page.empty(shape).bytes, page_count),
    by_home: List.filled(size, u16(0)),
  }

  proof starts_empty(sheet)
  sheet
}

fn repeated(page: [u8], count: Size) -> List<u8> {
  require page.size > 0

  claim result.size == count * page.size
    and every at in 0..result.size { result[at] == page[at % page.size] }

  var bytes = List<u8>()
  bytes.reserve_exact(count * page.size)
  for done in 0..count {
    invariant bytes.size == done * page.size
      and every at in 0..bytes.size { bytes[at] == page[at % page.size] }

    bytes.extend(page)
  }

  bytes
}

// Copies a stored cell, whose record has this hash.
pub inline fn Sheet.add_cell(edit self, layout: Crowding, hash: u64, cell: [u8]) {
  proved require @follows(layout)
    and cell.size == @shape.cell_size
    and cell.load_le16(8) != 0
    and cell.load_le64(0) == hash
  claim @follows(layout) and @keeps(old self) and @has(cell) and @records == old @records + 1

  spec before = self
  home = home_of(hash, layout.header.homes)
  (at, start) = @place(layout, home)
  @bytes[start..start + @shape.cell_size].copy_from(cell)
  proof cell_is_added(before, self, layout, at)
}

pub inline fn Sheet.add_record(edit self, layout: Crowding, record: Record) {
  proved require @follows(layout)
  claim @follows(layout)
    and @keeps(old self)
    and @has_record(record)
    and @records == old @records + 1

  spec before = self
  home = home_of(record.hash, layout.header.homes)
  (at, start) = @place(layout, home)
  @shape.write_cell(edit @bytes[start..start + @shape.cell_size], record)
  proof cell_is_added(before, self, layout, at)
}

// Gives a record the next of its home's slots. Returns that, and where its cell starts.
inline fn Sheet.place(edit self, layout: Crowding, home: Size) -> (Size, Size) {
  proved require @is_laid_out()
  claim identical(self, Sheet { ..old self, by_home: @by_home, records: @records })
    and @records == old @records + 1
  claim result.0 < @slot_count()
    and result.1 == cell_start(@shape, result.0, result.0 % @shape.slots)
  claim not is_used((old self).cell(result.0))
  claim every slots: List<Size?> {
    if layout.describes(slots) {
      @span.first + result.0 < slots.size and slots[@span.first + result.0] == home
    }
  }

  slots = layout.slots_of(home)
  edit placed = @by_home[home - @span.first]
  slot = slots.first + Int(placed)
  placed += 1
  @records += 1

  at = Size(slot - @span.first)
  (page, index) = (at / @shape.slots, at % @shape.slots)
  start = page * @shape.size + @shape.slots + index * @shape.cell_size
  if slot >= slots.end or page >= @page_count or not pages.is_empty_cell(@bytes[start..]) {
    panic("a record is out of place")
  }

  (at, start)
}

// Fills in each page's trailer, which changes none of its slots.
pub fn Sheet.seal(edit self, layout: Crowding) {
  proved require @follows(layout)
  claim @follows(layout) and @keeps(old self) and @records == old @records

  size = @shape.size
  for page in 0..@page_count {
    spec before = self
    pages.seal(edit @bytes[page * size..(page + 1) * size], @span.first / @shape.slots + page, 0)
    proof trailer_is_ignored(before, self, layout, page)
  }
}
