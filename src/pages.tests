type Slot = Int where 0 <= it < 4
data Move { direction: Direction, a: Slot, b: Slot, key: u8? }

fn four_slots() -> Shape { Shape.new(1, 1000) }

fn cell_for(key: u8?) -> List<u8> {
  byte = key else return four_slots().empty_cell()
  four_slots().cell_of(Record { hash: u64(byte), key: [byte], value: [byte, 0] })
}

fn Page.make(edit self, move: Move) -> Step {
  @shift(move.direction, min(move.a, move.b), max(move.a, move.b), cell_for(move.key))
}

test "a page is whole blocks, with room for its slots" (key_size: KeySize, value_size: ValueSize) {
  shape = Shape.new(key_size, value_size)
  expect shape.size % 4096 == 0 and 4 <= shape.slots <= 256
  expect shape.slots * (1 + 12 + key_size + value_size) + 12 <= shape.size
}

test "a record reads back exactly" (hash: u64, first: u8, rest: List<u8>, value: List<u8>) {
  key = concat([[first], rest])
  shape = Shape.new(key.size + 2, value.size + 3)
  cell = shape.cell_of(Record { hash, key, value })
  expect shape.record_in(cell) == Record { hash, key, value }
}

test "shifts agree with a plain list" (moves: List<Move>) {
  var page = Page.empty(four_slots()), model: List<u8?> = [none, none, none, none]
  for move in moves {
    _ = page.make(move)
    (low, high) = (min(move.a, move.b), max(move.a, move.b))
    (leaves, arrives) = if move.direction is :forward { (high, low) } else { (low, high) }
    _ = model.remove(leaves)
    model.insert(arrives, move.key)
    for slot, key in model { expect page.cell(slot) == cell_for(key) }
  }
}

test "the steps finish a page that's torn anywhere" (
  moves: List<Move>,
  cut: u16,
  is_new_first: Bool,
) {
  var before = Page.empty(four_slots())
  before.seal(7, 1)
  var after = copy before
  logged = moves.map(move => after.make(move))
  after.seal(7, 2)

  at = Int(cut) % 4096
  (head, tail) = if is_new_first { (after, before) } else { (before, after) }
  var torn = concat([head.bytes[..at], tail.bytes[at..]])
  steps.replay(logged, edit torn)
  seal(edit torn, 7, 2)
  expect torn == after.bytes
}

test "a damaged or misplaced page is refused" (at: u16, flip: u8) {
  var page = Page.empty(four_slots())
  _ = page.shift(:forward, 1, 3, cell_for(9))
  page.seal(7, 1)
  expect Page.parse(page.shape, 7, page.bytes) == page
  expect Page.parse(page.shape, 8, page.bytes) is none

  var damaged = copy page.bytes
  damaged[Int(at) % 4096] ^= flip
  expect (Page.parse(page.shape, 7, damaged) is none) == (flip != 0)
}

test "a good checksum doesn't excuse a bad order or length" {
  (at, byte) = each((0, u8(4)), (0, u8(1)), (4 + 8, u8(2)), (4 + 11, u8(4)))
  var bytes = copy Page.empty(four_slots()).bytes
  bytes[at] = byte
  seal(edit bytes, 0, 0)
  expect Page.parse(four_slots(), 0, bytes) is none
}
