// How a shift is logged: as one step for each page that it touches.
//
// A step says which bytes to put where, and never depends on what the page holds. That's what lets
// recovery finish a page that was written wholly, partly or not at all.

pub data Patch { at: u32, bytes: List<u8> }

// One page's part of a shift: the new order of the slots that moved, at a byte for each, and the
// one cell whose contents changed.
pub data Step { order: Patch, cell: Patch }

pub fn Step.fits(self, size: Size) -> Bool {
  @order.at + @order.bytes.size <= size and @cell.at + @cell.bytes.size <= size
}

// What the byte at `at` is after the patch, if it was `byte` before.
pub spec fn Patch.over(self, at: Int, byte: u8) -> u8 {
  if @at <= at < @at + @bytes.size { @bytes[at - @at] } else { byte }
}

pub spec fn replayed(steps: [Step], at: Int, byte: u8) -> u8 {
  last = steps.last() else return byte
  last.cell.over(at, last.order.over(at, replayed(steps[..steps.size - 1], at, byte)))
}

fn Patch.apply(self, edit page: [u8]) {
  claim every at in 0..page.size { page[at] == @over(at, (old page)[at]) }

  page[@at..@at + @bytes.size].copy_from(@bytes)
}

pub fn Step.apply(self, edit page: [u8]) {
  claim every at in 0..page.size { page[at] == @cell.over(at, @order.over(at, (old page)[at])) }

  @order.apply(edit page)
  @cell.apply(edit page)
}

pub fn replay(steps: [Step], edit page: [u8]) {
  claim every at in 0..page.size { page[at] == replayed(steps, at, (old page)[at]) }

  for step in steps { step.apply(edit page) }
}

// A write that's cut off leaves each byte old or new. Replaying the steps makes it new either way:
// a byte that some step covers is set, and any other was the same before and after.
pub proof fn replay_finishes_a_torn_page(steps: [Step], at: Int, before: u8, torn: u8) {
  require torn == before or torn == replayed(steps, at, before)

  claim replayed(steps, at, torn) == replayed(steps, at, before)
}

test "a later step wins where two overlap" {
  first = Step { order: Patch { at: 0, bytes: [1, 0] }, cell: Patch { at: 2, bytes: [7, 7] } }
  second = Step { order: Patch { at: 1, bytes: [2] }, cell: Patch { at: 2, bytes: [8, 8] } }
  var page: List<u8> = [0, 1, 0, 0, 9]
  replay([first, second], edit page)
  expect page == [1, 2, 8, 8, 9]
  expect first.fits(4) and not first.fits(3)
}
