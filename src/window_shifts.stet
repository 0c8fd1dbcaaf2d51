// Insertions and deletions in a window, and the log that repeats them.
part of windows

// What has changed in a page: some of its cells, and its order from `low` up to `end`.
data Touched { cells: [u64; 4] = [0; 4], low: Int = 256, end: Int = 0 }

// The changes to a window since it was read. Its span has to end at a break, both before the
// changes and after them, and the deletions have to come first. Then no shift leaves the span.
pub type Shifts { pages: List<Touched> }

pub fn Shifts.new(window: Window) -> Shifts {
  Shifts { pages: List.filled(window.page_count, Touched {}) }
}

// Adds the record, or replaces the value that its key has.
pub inline fn Window.put(edit self, record: Record, edit shifts: Shifts) {
  slot =
    @find(record.hash, record.key) else @make_room(home_of(record.hash, @header.homes), edit shifts)
  @tags[slot] = u16.wrap(record.hash)
  cell = @cells[slot]
  @bytes[cell..][..@shape.cell_size].fill(0)
  @shape.write_cell(edit @bytes[cell..][..@shape.cell_size], record)
  @touch_cell(slot, edit shifts)
}

// Moves a run on by one, and returns the slot that this frees for a record with this home.
fn Window.make_room(edit self, home: Size, edit shifts: Shifts) -> Size {
  var start = home - @base
  while @homes[start] <= home { start += 1 }
  var gap = start
  while @homes[gap] != vacant { gap += 1 }
  if @base + gap >= @span.end { panic("a run has crossed a break") }

  for slot in reverse start..gap { @move(slot, slot + 1, edit shifts) }
  @homes[start] = home
  start
}

pub inline fn Window.delete(edit self, hash: u64, key: [u8], edit shifts: Shifts) {
  var slot = @find(hash, key) else return
  while @homes[slot + 1] < @base + slot + 1 {
    @move(slot + 1, slot, edit shifts)
    slot += 1
  }

  @homes[slot] = vacant
  @bytes[@cells[slot]..][..@shape.cell_size].fill(0)
  @touch_cell(slot, edit shifts)
}

// Moves a record to the slot beside it, whose cell is free. That leaves a free cell in its own.
// Within a page only the order changes, but between pages the cell is copied.
inline fn Window.move(edit self, from: Size, to: Size, edit shifts: Shifts) {
  @homes[to] = @homes[from]
  @tags[to] = @tags[from]
  later = max(from, to)
  (page, index) = (later / @shape.slots, later % @shape.slots)
  if index == 0 {
    @bytes.copy_items(@cells[from], @cells[to], @shape.cell_size)
    @touch_cell(to, edit shifts)
  } else {
    @cells.swap(from, to)
    @bytes.swap(page * @shape.size + index - 1, page * @shape.size + index)
    edit touched = shifts.pages[page]
    (touched.low, touched.end) = (min(touched.low, index - 1), max(touched.end, index + 1))
  }
}

inline fn Window.touch_cell(self, slot: Size, edit shifts: Shifts) {
  page = slot / @shape.slots
  index = Int(@bytes[page * @shape.size + slot % @shape.slots])
  shifts.pages[page].cells[index / 64] |= u64(1) << (index % 64)
}

// Logs each page that has changed, with a byte for each slot that moved and each cell that's new.
pub fn Window.log(edit self, shifts: Shifts, commit: u64, edit piece: patches.Piece) {
  shape = @shape
  for index, touched in shifts.pages {
    if touched == Touched {} { continue }

    number = @base / shape.slots + index
    edit page = @bytes[index * shape.size..][..shape.size]
    pages.seal(edit page, number, commit)
    piece.begin_page(number, pages.stored_checksum(page))
    if touched.low < touched.end { piece.add_bytes(touched.low, page[touched.low..touched.end]) }
    for word, bits in touched.cells {
      var left = bits
      while left != 0 {
        at = shape.slots + (64 * word + masks.first_set_bit(left)) * shape.cell_size
        left = masks.clear_first_set_bit(left)
        if page.load_le16(at + 8) == 0 {
          piece.add_zeros(at, shape.cell_size)
        } else {
          piece.add_bytes(at, page[at..][..shape.cell_size])
        }
      }
    }

    piece.end_page()
  }
}
