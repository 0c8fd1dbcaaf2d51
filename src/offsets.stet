// Where a slot's bytes are in pages that lie side by side, and the proof that no two share any.
import ./pages { Shape }

// Where the byte is that names a slot's cell.
pub spec fn order_at(shape: Shape, at: Int) -> Int {
  opaque
  at / shape.slots * shape.size + at % shape.slots
}

// Where the cell with this index starts, in the page that has the slot `at`.
pub spec fn cell_start(shape: Shape, at: Int, index: Int) -> Int {
  opaque
  at / shape.slots * shape.size + shape.slots + index * shape.cell_size
}

pub proof fn parts_are_in_page(shape: Shape, at: Size, index: Size) {
  require index < shape.slots

  spec page = at / shape.slots
  claim 0
    <= page * shape.size
    <= order_at(shape, at)
    < page * shape.size + shape.slots
    <= cell_start(shape, at, index)
  claim cell_start(shape, at, index) + shape.cell_size + pages.trailer_size
    <= (page + 1) * shape.size
}

// No cell overlaps another, or any page's order.
pub proof fn parts_are_apart(shape: Shape, a: Size, i: Size, b: Size, j: Size) {
  require i < shape.slots, j < shape.slots

  spec first = cell_start(shape, a, i)
  spec second = cell_start(shape, b, j)
  claim a == b or order_at(shape, a) != order_at(shape, b)
  claim not (first <= order_at(shape, b) < first + shape.cell_size)
  claim if a / shape.slots == b / shape.slots and i == j {
    first == second
  } else {
    first + shape.cell_size <= second or second + shape.cell_size <= first
  }
}
