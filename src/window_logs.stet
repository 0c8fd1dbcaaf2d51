// What a window's shifts have changed, and the log that repeats that.
part of windows

// What has changed in a page: some of its cells, and its order from `low` up to `end`.
data Touched { cells: [u64; 4] = [0; 4], low: Int = 256, end: Int = 0 }

// The changes to a window since it was read.
pub type Shifts { pages: List<Touched>, as_read: ProofOnly<List<u8>> }

pub fn Shifts.new(window: Window) -> Shifts {
  claim result.as_read == window.bytes and result.tracks(window)

  Shifts { pages: List.filled(window.page_count, Touched {}), as_read: proof_only(window.bytes) }
}

spec fn Touched.has_cell(self, index: Int) -> Bool {
  opaque
  0 <= index < 256 and has_bit(@cells[index / 64], index % 64)
}

// Which cell has the byte at this offset in a page. It's negative for the order.
spec fn cell_index(shape: Shape, offset: Int) -> Int {
  opaque
  if offset < shape.slots { -1 } else { (offset - shape.slots) / shape.cell_size }
}

spec fn Touched.covers(self, shape: Shape, offset: Int) -> Bool {
  @low <= offset < @end or @has_cell(cell_index(shape, offset))
}

spec fn Shifts.covers(self, shape: Shape, at: Int) -> Bool {
  opaque
  @pages.get(at / shape.size) is some(touched) and touched.covers(shape, at % shape.size)
}

// Whether this has a note of every byte of the window that isn't as it was read.
pub spec fn Shifts.tracks(self, window: Window) -> Bool {
  opaque
  @as_read.size == window.bytes.size and every at in 0..window.bytes.size {
    window.bytes[at] == @as_read[at] or @covers(window.shape, at)
  }
}

inline fn Touched.add_cell(edit self, index: u8) {
  claim @low == old @low and @end == old @end
  claim every other: Int {
    @has_cell(other) == (other == index or (old self).has_cell(other))
  }

  @cells[index / 64] |= u64(1) << (index % 64)
}

// Notes a change to the cell that starts at `start` in the window, and is this slot's.
inline fn Shifts.touch_cell(edit self, shape: Shape, slot: Size, index: u8) {
  proved require index < shape.slots
  claim @as_read == old @as_read
  spec start = cell_start(shape, slot, index)
  claim every at: Size {
    if (old self).covers(shape, at) or start <= at < start + shape.cell_size { @covers(shape, at) }
  }

  page = slot / shape.slots
  @pages[page].add_cell(index)
  prove every at in start..start + shape.cell_size { @covers(shape, at) } by {
    cell_has_bytes(shape, index)
  }
}

// Notes a change to the order of the slots `index - 1` and `index` of a page.
inline fn Shifts.touch_order(edit self, shape: Shape, page: Size, index: Size) {
  proved require 1 <= index < shape.slots
  claim @as_read == old @as_read
  claim every at: Size {
    if (old self).covers(shape, at) { @covers(shape, at) }
  }

  claim @covers(shape, page * shape.size + index - 1) and @covers(shape, page * shape.size + index)

  edit touched = @pages[page]
  (touched.low, touched.end) = (min(touched.low, index - 1), max(touched.end, index + 1))
}

// Logs each page that has changed, with a byte for each slot that moved and each cell that's new.
pub fn Window.log(edit self, shifts: Shifts, commit: u64, edit piece: Piece) {
  proved require shifts.tracks(self)
  claim add_patches.calls.size == shifts.pages.count(touched => touched != Touched {})

  spec changed = self
  shape = @shape
  for index, touched in shifts.pages {
    invariant add_patches.calls.size
      == shifts.pages[..index].count(earlier => earlier != Touched {})
    invariant @bytes.size == changed.bytes.size
      and every at in index * shape.size..@bytes.size { @bytes[at] == changed.bytes[at] }

    start = index * shape.size
    edit page = @bytes[start..start + shape.size]
    spec as_read = shifts.as_read[start..start + shape.size]

    if touched == Touched {} {
      // A page that isn't logged hasn't changed.
      prove page == as_read
      continue
    }

    number = @base / shape.slots + index
    pages.seal(edit page, number, commit)
    piece.begin_page(number, pages.stored_checksum(page))
    add_patches(shape, page, touched, proof_only(as_read), edit piece)
    piece.end_page()
  }
}

fn add_patches(
  shape: Shape,
  page: [u8],
  touched: Touched,
  as_read: ProofOnly<List<u8>>,
  edit piece: Piece,
) {
  spec size = shape.size - pages.trailer_size
  proved require piece.is_open()
    and piece.patches().size == 0
    and page.size == shape.size
    and as_read.size == shape.size
  proved require every at in 0..size { page[at] == as_read[at] or touched.covers(shape, at) }

  // Replaying them over the page as it was read does just what the shifts did.
  claim every at in 0..size { patched(piece.patches(), at, as_read[at]) == page[at] }

  if touched.low < touched.end { piece.add_bytes(touched.low, page[touched.low..touched.end]) }
  for word, bits in touched.cells {
    invariant every at in 0..size {
      patched(piece.patches(), at, as_read[at]) == page[at]
        or (touched.has_cell(cell_index(shape, at)) and cell_index(shape, at) >= 64 * word)
    }

    var left = bits
    while left != 0 {
      invariant every at in 0..size {
        patched(piece.patches(), at, as_read[at]) == page[at]
          or (touched.has_cell(cell_index(shape, at))
            and cell_index(shape, at) >= 64 * word
            and (cell_index(shape, at) >= 64 * word + 64
              or has_bit(left, cell_index(shape, at) - 64 * word)))
      }

      add_cell_patch(shape, page, 64 * word + masks.first_set_bit(left), edit piece)
      left = masks.clear_first_set_bit(left)
    }
  }
}

inline fn add_cell_patch(shape: Shape, page: [u8], index: Size, edit piece: Piece) {
  proved require piece.is_open()
  claim piece.is_open()
  claim every at in 0..page.size {
    every byte: u8 {
      patched(piece.patches(), at, byte)
        == if cell_index(shape, at) == index {
          page[at]
        } else {
          patched((old piece).patches(), at, byte)
        }
    }
  }

  proof cell_has_bytes(shape, index)
  start = shape.slots + index * shape.cell_size
  cell = page[start..start + shape.cell_size]
  if cell.all(byte => byte == 0) {
    piece.add_zeros(start, cell.size)
  } else {
    piece.add_bytes(start, cell)
  }
}
