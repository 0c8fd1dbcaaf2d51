// A page of slots, as it's stored:
//
//     order     one byte for each slot, which names the cell that holds its record
//     cells     a hash (8 bytes), a key's length (2), a value's length (2), the key and the value
//     zeros     up to the trailer
//     trailer   the number of the commit that last wrote the page (8), and a CRC-32C (4)
//
// A shift only rotates part of the order, and replaces the cell of the record that leaves the page
// with the one that arrives. So it can be logged in a byte for each record that moves, plus one
// record for each page.
import crc
import ./models { holds }
import ./steps { Patch, Step }

pub const block_size = 4096
pub const cell_head_size = 12
pub const trailer_size = 12
const hash_at = 0
const key_size_at = 8
const value_size_at = 10
const min_slots = 4
const max_slots = 256  // The order names a cell in one byte.

// A cell stores each length in two bytes. A key of length 0 marks it as empty.
pub type KeySize = Int where 1 <= it <= 65_535
pub type ValueSize = Int where 0 <= it <= 65_535

// The sizes that all the pages of a file share.
pub type Shape {
  pub readonly key_size: KeySize,
  pub readonly value_size: ValueSize,
  pub readonly cell_size: Size,
  pub readonly slots: Size,
  pub readonly size: Size,
}
  where cell_size == cell_head_size + key_size + value_size,
    1 <= slots <= max_slots,
    slots + slots * cell_size + trailer_size <= size

// A page is the fewest blocks that hold `min_slots` records.
pub fn Shape.new(key_size: KeySize, value_size: ValueSize) -> Shape {
  cell_size = cell_head_size + key_size + value_size
  size = (min_slots * (1 + cell_size) + trailer_size).round_up(block_size)
  slots = min((size - trailer_size) / (1 + cell_size), max_slots)
  Shape { key_size, value_size, cell_size, slots, size }
}

pub data Record { hash: u64, key: [u8], value: [u8] }

// These read a cell's fields. The bytes that they're given may run on past its end.
pub inline fn hash_in(cell: [u8]) -> u64 { cell.load_le64(hash_at) }

pub inline fn key_size_in(cell: [u8]) -> u16 { cell.load_le16(key_size_at) }

pub inline fn value_size_in(cell: [u8]) -> u16 { cell.load_le16(value_size_at) }

pub inline fn is_empty_cell(cell: [u8]) -> Bool { key_size_in(cell) == 0 }

pub inline fn key_in(cell: [u8]) -> [u8] { from_key(cell)[..key_size_in(cell)] }

// The key, and whatever follows it.
pub inline fn from_key(cell: [u8]) -> [u8] { cell[key_at..] }

// The value, and whatever follows it.
pub inline fn Shape.from_value(self, cell: [u8]) -> [u8] { cell[@value_at()..] }

// Where in a cell its key starts, and its value.
pub const key_at = cell_head_size

fn Shape.value_at(self) -> Size { key_at + @key_size }

// Whether the cell's lengths leave its key and its value within it.
pub inline fn Shape.fits_lengths(self, cell: [u8]) -> Bool {
  key_size_in(cell) <= @key_size and value_size_in(cell) <= @value_size
}

pub fn Shape.empty_cell(self) -> List<u8> { List.filled(@cell_size, u8(0)) }

pub fn Shape.cell_of(self, record: Record) -> List<u8> {
  claim holds(self, result, record)

  var cell = @empty_cell()
  @write_cell(edit cell, record)
  cell
}

pub fn Shape.cell_or_empty(self, record: Record?) -> List<u8> {
  claim holds(self, result, record)

  if record is some(stored) { @cell_of(stored) } else { @empty_cell() }
}

// The cell has to be empty.
pub inline fn Shape.write_cell(self, edit cell: [u8], record: Record) {
  require 1 <= record.key.size <= @key_size, record.value.size <= @value_size
  proved require cell.size == @cell_size
  claim holds(self, cell, record)

  cell.store_le64(hash_at, record.hash)
  cell.store_le16(key_size_at, u16(record.key.size))
  cell.store_le16(value_size_at, u16(record.value.size))
  cell[key_at..][..record.key.size].copy_from(record.key)
  cell[@value_at()..][..record.value.size].copy_from(record.value)
}

pub fn Shape.record_in(self, cell: [u8]) -> Record? {
  claim if cell.size == @cell_size { holds(self, cell, result) }

  if is_empty_cell(cell) { return none }
  Record { hash: hash_in(cell), key: key_in(cell), value: @from_value(cell)[..value_size_in(cell)] }
}

pub type Page { pub readonly shape: Shape, pub readonly bytes: List<u8> }
  claim @bytes.size == @shape.size

  // No two slots share a cell.
  claim is_order(@bytes, @shape.slots)

spec fn is_order(bytes: [u8], slots: Int) -> Bool {
  slots <= bytes.size and every slot in 0..slots {
    bytes[slot] < slots and every earlier in 0..slot { bytes[earlier] != bytes[slot] }
  }
}

pub fn Page.empty(shape: Shape) -> Page {
  claim result.shape == shape and every at in 0..shape.size {
    result.bytes[at] == if at < shape.slots { at } else { 0 }
  }

  var bytes = List.filled(shape.size, u8(0))
  for slot in 0..shape.slots { bytes[slot] = u8(slot) }
  Page { shape, bytes }
}

// Returns none if the bytes are torn or damaged, or were written for another page number.
pub fn Page.parse(shape: Shape, number: Size, take bytes: List<u8>) -> Page? {
  require bytes.size == shape.size

  if not is_sealed(bytes, number) { return none }
  if not names_each_cell_once(bytes[..shape.slots]) { return none }

  page = Page { shape, bytes }
  for slot in 0..shape.slots {
    if not shape.fits_lengths(page.cell(slot)) { return none }
  }

  page
}

fn names_each_cell_once(order: [u8]) -> Bool {
  claim if result { is_order(order, order.size) }

  var is_used = [false; max_slots]
  for cell in order {
    if cell >= order.size or is_used[cell] { return false }
    is_used[cell] = true
  }

  true
}

// The sum starts from the page's number, so that a page in the wrong place fails it.
fn checksum_of(page: [u8], number: Size) -> u32 {
  crc.crc32c(u32.wrap(number), page[..page.size - 4])
}

pub fn is_sealed(page: [u8], number: Size) -> Bool {
  stored_checksum(page) == checksum_of(page, number)
}

pub fn stored_checksum(page: [u8]) -> u32 { page.load_le32(page.size - 4) }

pub fn commit_of(page: [u8]) -> u64 { page.load_le64(page.size - trailer_size) }

// Fills in the trailer of a page that's about to be written.
pub fn seal(edit page: [u8], number: Size, commit: u64) {
  claim every at in 0..page.size - trailer_size { page[at] == (old page)[at] }

  page.store_le64(page.size - trailer_size, commit)
  page.store_le32(page.size - 4, checksum_of(page, number))
}

pub fn Page.seal(edit self, number: Size, commit: u64) { seal(edit @bytes, number, commit) }

pub fn Page.commit(self) -> u64 { commit_of(@bytes) }

pub fn Page.checksum(self) -> u32 { stored_checksum(@bytes) }

fn Page.cell_start(self, slot: Size) -> Int { @shape.slots + Int(@bytes[slot]) * @shape.cell_size }

pub fn Page.cell(self, slot: Size) -> [u8] {
  require slot < @shape.slots

  claim never panics

  @bytes[@cell_start(slot)..][..@shape.cell_size]
}

pub fn Page.record(self, slot: Size) -> Record? { @shape.record_in(@cell(slot)) }

pub type Direction = forward | back

// A slot's cell, for proofs that needn't know where in the page that is.
pub spec fn Page.cell_at(self, slot: Int) -> [u8] {
  opaque
  if 0 <= slot < @shape.slots { @cell(slot) } else { [] }
}

pub spec fn Page.is_shifted(
  self,
  before: Page,
  direction: Direction,
  first: Int,
  last: Int,
  arrival: [u8],
) -> Bool {
  @shape == before.shape and every slot in 0..@shape.slots {
    @cell_at(slot) == match direction {
      :forward if slot == first => arrival
      :forward if first < slot <= last => before.cell_at(slot - 1)
      :back if slot == last => arrival
      :back if first <= slot < last => before.cell_at(slot + 1)
      else => before.cell_at(slot)
    }
  }
}

// Moves the records in `first..=last` along by one slot. The one at the leading end drops out, and
// `arrival` fills the slot that's freed at the other. Returns the step that repeats this.
pub fn Page.shift(
  edit self,
  direction: Direction,
  first: Size,
  last: Size,
  take arrival: List<u8>,
) -> Step {
  require first <= last < @shape.slots, arrival.size == @shape.cell_size

  // No record is lost, doubled or altered, other than the one that drops out.
  claim @is_shifted(old self, direction, first, last, old arrival)

  // The step that's logged does just what was done here.
  claim every at in 0..@bytes.size { @bytes[at] == steps.replayed([result], at, (old @bytes)[at]) }

  (leaver, order) = match direction {
    :forward => (last, concat([@bytes[last..last + 1], @bytes[first..last]]))
    :back => (first, concat([@bytes[first + 1..last + 1], @bytes[first..first + 1]]))
  }

  step = Step {
    order: Patch { at: u32(first), bytes: order },
    cell: Patch { at: u32(@cell_start(leaver)), bytes: arrival },
  }

  step.apply(edit @bytes)
  step
}
