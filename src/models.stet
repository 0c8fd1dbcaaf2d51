// What the claims mean by a whole file: a list that has each slot's cell. The engine only ever
// holds part of a file, so its claims are about every such list that agrees with that part.
import ./headers { Header, Homes }
import ./pages { Direction, Record, Shape, cell_head_size }
import ./placement { ends_search, home_of, is_deletion, is_insertion, is_ordered, shifted }

pub type Cell = List<u8>

// The home of the cell's record, or none if it has none.
pub spec fn resident_of(cell: [u8], homes: Homes) -> Size? {
  opaque
  if cell.size < cell_head_size or cell.load_le16(8) == 0 { return none }
  home_of(cell.load_le64(0), homes)
}

pub spec fn has_key(cell: [u8], hash: u64, key: [u8]) -> Bool {
  opaque
  key.size > 0
    and cell.size >= cell_head_size + key.size
    and cell.load_le64(0) == hash
    and cell.load_le16(8) == key.size
    and cell[cell_head_size..][..key.size] == key
}

pub spec fn residents(cells: [Cell], homes: Homes) -> [Size?] {
  opaque

  claim result.size == cells.size
  claim every at in 0..cells.size { result[at] == resident_of(cells[at], homes) }

  cells.map(cell => resident_of(cell, homes))
}

pub spec fn is_in_order(cells: [Cell], homes: Homes) -> Bool {
  opaque
  cells.size <= placement.max_slots and is_ordered(residents(cells, homes))
}

pub spec fn lacks_key(cells: [Cell], hash: u64, key: [u8]) -> Bool {
  every at in 0..cells.size { not has_key(cells[at], hash, key) }
}

pub proof fn key_gives_home(cell: [u8], hash: u64, key: [u8], homes: Homes) {
  claim if has_key(cell, hash, key) { resident_of(cell, homes) == home_of(hash, homes) }
}

// A key that isn't between its home and where its search ends isn't anywhere.
pub proof fn search_is_complete(cells: [Cell], homes: Homes, hash: u64, key: [u8], stop: Size) {
  spec home = home_of(hash, homes)

  require is_in_order(cells, homes), home <= stop < cells.size
  require ends_search(resident_of(cells[stop], homes), home)
  require every at in home..stop { not has_key(cells[at], hash, key) }

  claim lacks_key(cells, hash, key)

  // A record with the key has its home, and none of those lies at the stop or beyond.
  placement.search_misses_nothing(residents(cells, homes), home, stop)
}

pub proof fn shift_moves_residents(
  cells: [Cell],
  homes: Homes,
  direction: Direction,
  first: Size,
  last: Size,
  arrival: Cell,
) {
  require first <= last < cells.size

  claim residents(shifted(cells, direction, first, last, arrival), homes)
    == shifted(residents(cells, homes), direction, first, last, resident_of(arrival, homes))
}

// Whether a shift is one that the rules ask for, and leaves no key in two slots. A record replaces
// the one with its key, a new key takes the slot where its search ends, or a run slides back over a
// deleted record.
pub spec fn is_sound_shift(
  cells: [Cell],
  header: Header,
  direction: Direction,
  first: Size,
  last: Size,
  arrival: Record?,
) -> Bool {
  slots = residents(cells, header.homes)
  record = arrival else return direction is :back and is_deletion(slots, first, last)
  direction is :forward
    and first <= last < cells.size
    and if lacks_key(cells, record.hash, record.key) {
      is_insertion(slots, home_of(record.hash, header.homes), first, last)
    } else {
      first == last and has_key(cells[first], record.hash, record.key)
    }
}

pub proof fn sound_shift_keeps_order(
  cells: [Cell],
  header: Header,
  shape: Shape,
  direction: Direction,
  first: Size,
  last: Size,
  arrival: Record?,
  arrived: Cell,
) {
  spec homes = header.homes

  require is_in_order(cells, homes), is_sound_shift(cells, header, direction, first, last, arrival)
  require holds(shape, arrived, arrival)

  claim is_in_order(shifted(cells, direction, first, last, arrived), homes)

  shift_moves_residents(cells, homes, direction, first, last, arrived)
  if arrival is some(record) { key_gives_home(arrived, record.hash, record.key, homes) }
}

// Whether the cell has just this record, or none.
pub spec fn holds(shape: Shape, cell: [u8], record: Record?) -> Bool {
  cell.size == shape.cell_size and match record {
    some(stored) => has_key(cell, stored.hash, stored.key) and has_value(shape, cell, stored.value)
    none => cell.size >= cell_head_size and cell.load_le16(8) == 0
  }
}

pub spec fn has_value(shape: Shape, cell: [u8], value: [u8]) -> Bool {
  opaque
  cell.size >= cell_head_size + shape.key_size + value.size
    and cell.load_le16(10) == value.size
    and cell[cell_head_size + shape.key_size..][..value.size] == value
}
