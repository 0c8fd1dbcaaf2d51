// Insertions and deletions in a window. Its span has to end at a break, both before the changes and
// after them, and the deletions have to come first. Then no shift leaves the span.
part of windows

// Adds the record, or replaces the value that its key has.
pub inline fn Window.put(edit self, record: Record, edit shifts: Shifts) {
  proved require shifts.tracks(self)
  proved require @is_indexed()
  claim shifts.tracks(self) and shifts.as_read == old shifts.as_read
  claim @is_indexed()

  // It stores the record with one shift, which drops an empty cell or the key's earlier record.
  claim before Window.shift_forward(_, _, _, arrival, _) { arrival == record }
  claim Window.shift_forward.calls.size == 1

  (first, last) = if @find(record.hash, record.key) is some(slot) {
    (slot, slot)
  } else {
    @displaced_by(home_of(record.hash, @header.homes))
  }

  @shift_forward(first, last, record, edit shifts)
}

// Returns the slot that a new record with this home takes, and the first empty one from there on.
fn Window.displaced_by(self, home: Size) -> (Size, Size) {
  proved require @is_indexed()
  claim result.0 <= result.1 < @slot_count() and @is_vacant(result.1)
  claim every cells: List<Cell> {
    if @shows_in_order(cells) {
      is_insertion(residents(cells, @header.homes), home, @base + result.0, @base + result.1)
    }
  }

  var start = Size(home - @base)
  while not ends_search(@resident(start), home) {
    invariant home - @base <= start and every at in home - @base..start {
      not ends_search(resident_of(@cell(at), @header.homes), home)
    }

    start += 1
  }

  var gap = start
  while @resident(gap) is not none { gap += 1 }
  if @base + gap >= @span.end { panic("a run has crossed a break") }

  (start, gap)
}

pub inline fn Window.delete(edit self, hash: u64, key: [u8], edit shifts: Shifts) {
  proved require shifts.tracks(self)
  proved require @is_indexed()
  claim shifts.tracks(self) and shifts.as_read == old shifts.as_read
  claim @is_indexed()

  // It drops the key's record with one shift, and misses no key that's there.
  claim before Window.shift_back(window, first, _, _) { has_key(window.cell(first), hash, key) }
  claim Window.shift_back.calls.size <= 1
  claim every cells: List<Cell> {
    if (old self).shows_in_order(cells) and not lacks_key(cells, hash, key) {
      Window.shift_back called
    }
  }

  slot = @find(hash, key) else return
  var last = slot
  while slides_back(@resident(last + 1), @base + last + 1) { last += 1 }

  prove every cells: List<Cell> {
    if @shows_in_order(cells) {
      is_sound_shift(cells, @header, :back, @base + slot, @base + last, none)
    }
  } by {
    models.key_gives_home(@cell(slot), hash, key, @header.homes)
    prove every at in @base + slot..@base + last + 2 {
      residents(cells, @header.homes)[at] == resident_of(@cell(at - @base), @header.homes)
    }
  }

  @shift_back(slot, last, edit shifts)
}

// Whether this is `before` with the records in `first..=last` moved along by one slot, and every
// other slot as it was. It doesn't say what's in the slot that this frees.
spec fn Window.is_shifted(
  self,
  before: Window,
  direction: Direction,
  first: Int,
  last: Int,
) -> Bool {
  @is_like(before) and every at in 0..@slot_count() {
    match direction {
      :forward if first <= at <= last => at == first or @cell(at) == before.cell(at - 1)
      :back if first <= at <= last => at == last or @cell(at) == before.cell(at + 1)
      else => @cell(at) == before.cell(at)
    }
  }
}

// Moves the records in `first..last` on by one slot, and stores `arrival` in `first`.
inline fn Window.shift_forward(
  edit self,
  first: Size,
  last: Size,
  arrival: Record,
  edit shifts: Shifts,
) {
  proved require shifts.tracks(self)
  proved require @is_indexed()
    and first <= last < @slot_count()
    and (first == last or @is_vacant(last))
  proved require every cells: List<Cell> {
    if @shows_in_order(cells) {
      is_sound_shift(cells, @header, :forward, @base + first, @base + last, arrival)
    }
  }

  claim shifts.tracks(self) and shifts.as_read == old shifts.as_read

  // No record is lost, doubled or altered, however many pages the run crosses.
  claim @is_shifted(old self, :forward, first, last) and holds(@shape, @cell(first), arrival)

  // The file stays in order.
  claim every cells: List<Cell> {
    if (old self).shows_in_order(cells) {
      @shows_in_order(shifted(cells, :forward, @base + first, @base + last, @cell(first)))
    }
  }

  spec before = self
  for slot in reverse first..last {
    invariant @is_shifted(before, :forward, slot, last) and (first == last or @is_vacant(slot))

    @move(slot, slot + 1, edit shifts)
  }

  @store(first, arrival, edit shifts)
  prove every cells: List<Cell> {
    if before.shows_in_order(cells) {
      @shows_in_order(shifted(cells, :forward, @base + first, @base + last, @cell(first)))
    }
  } by {
    shift_keeps_order(before, self, cells, :forward, first, last, arrival, @cell(first))
  }
}

// Drops the record in `first`, and moves those after it back by one slot, as far as `last`.
inline fn Window.shift_back(edit self, first: Size, last: Size, edit shifts: Shifts) {
  proved require shifts.tracks(self)
  proved require @is_indexed() and first <= last < @slot_count()
  proved require every cells: List<Cell> {
    if @shows_in_order(cells) {
      is_sound_shift(cells, @header, :back, @base + first, @base + last, none)
    }
  }

  claim shifts.tracks(self) and shifts.as_read == old shifts.as_read

  // No other record is lost, doubled or altered, however many pages the run crosses.
  claim @is_shifted(old self, :back, first, last) and @is_vacant(last)

  // The file stays in order.
  claim every cells: List<Cell> {
    if (old self).shows_in_order(cells) {
      @shows_in_order(shifted(cells, :back, @base + first, @base + last, @cell(last)))
    }
  }

  spec before = self
  @erase(first, edit shifts)
  for slot in first..last {
    invariant @is_shifted(before, :back, first, slot) and @is_vacant(slot)

    @move(slot + 1, slot, edit shifts)
  }

  prove holds(@shape, @cell(last), none) by { prove @is_located(last) }
  prove every cells: List<Cell> {
    if before.shows_in_order(cells) {
      @shows_in_order(shifted(cells, :back, @base + first, @base + last, @cell(last)))
    }
  } by {
    shift_keeps_order(before, self, cells, :back, first, last, none, @cell(last))
  }
}

inline fn Window.store(edit self, slot: Size, record: Record, edit shifts: Shifts) {
  proved require shifts.tracks(self)
  proved require @is_indexed() and slot < @slot_count()
  claim shifts.tracks(self) and shifts.as_read == old shifts.as_read
  claim @differs_only_in(old self, slot, slot) and holds(@shape, @cell(slot), record)

  spec before = self
  @homes[slot] = home_of(record.hash, @header.homes)
  @tags[slot] = u16.wrap(record.hash)
  (shape, start) = (@shape, @cells[slot])
  edit cell = @bytes[start..start + shape.cell_size]
  cell.fill(0)
  shape.write_cell(edit cell, record)
  proof cell_is_replaced(before, self, slot)
  @touch_cell(slot, proof_only(before), edit shifts)
}

inline fn Window.erase(edit self, slot: Size, edit shifts: Shifts) {
  proved require shifts.tracks(self)
  proved require @is_indexed() and slot < @slot_count()
  claim shifts.tracks(self) and shifts.as_read == old shifts.as_read
  claim @differs_only_in(old self, slot, slot) and @is_vacant(slot)

  spec before = self
  @homes[slot] = vacant
  start = @cells[slot]
  @bytes[start..start + @shape.cell_size].fill(0)
  proof cell_is_replaced(before, self, slot)
  @touch_cell(slot, proof_only(before), edit shifts)
}

// Moves a record to the empty slot beside it. Within a page only the order changes, but between
// pages the cell is copied.
inline fn Window.move(edit self, from: Size, to: Size, edit shifts: Shifts) {
  proved require shifts.tracks(self)
  proved require @is_indexed()
    and max(from, to) < @slot_count()
    and (from - to).abs() == 1
    and @is_vacant(to)
  claim shifts.tracks(self) and shifts.as_read == old shifts.as_read
  claim @differs_only_in(old self, from, to)
    and @cell(to) == (old self).cell(from)
    and @is_vacant(from)

  later = max(from, to)
  if later % @shape.slots == 0 {
    @copy_record(from, to, edit shifts)
    @erase(from, edit shifts)
  } else {
    @swap_with_previous(later, edit shifts)
  }
}

inline fn Window.copy_record(edit self, from: Size, to: Size, edit shifts: Shifts) {
  proved require shifts.tracks(self)
  proved require @is_indexed() and max(from, to) < @slot_count()
  claim shifts.tracks(self) and shifts.as_read == old shifts.as_read
  claim @differs_only_in(old self, to, to) and @cell(to) == (old self).cell(from)

  spec before = self
  @homes[to] = @homes[from]
  @tags[to] = @tags[from]
  @bytes.copy_items(@cells[from], @cells[to], @shape.cell_size)
  proof cell_is_replaced(before, self, to)
  @touch_cell(to, proof_only(before), edit shifts)
}

inline fn Window.swap_with_previous(edit self, slot: Size, edit shifts: Shifts) {
  proved require shifts.tracks(self)
  proved require @is_indexed() and slot < @slot_count() and slot % @shape.slots != 0
  claim shifts.tracks(self) and shifts.as_read == old shifts.as_read
  claim @differs_only_in(old self, slot - 1, slot)
  claim @cell(slot) == (old self).cell(slot - 1) and @cell(slot - 1) == (old self).cell(slot)

  spec before = self
  (page, index) = (slot / @shape.slots, slot % @shape.slots)
  @homes.swap(slot - 1, slot)
  @tags.swap(slot - 1, slot)
  @cells.swap(slot - 1, slot)
  @bytes.swap(page * @shape.size + index - 1, page * @shape.size + index)
  proof slots_are_swapped(before, self, slot - 1, slot)
  shifts.touch_order(@shape, page, index)
}

// Notes that the slot's cell has changed since `before`.
inline fn Window.touch_cell(self, slot: Size, before: ProofOnly<Window>, edit shifts: Shifts) {
  proved require shifts.tracks(before)
    and @is_located(slot)
    and @shape == before.shape
    and @bytes.size == before.bytes.size
  proved require every at in 0..@bytes.size {
    @cells[slot] <= at < @cells[slot] + @shape.cell_size or @bytes[at] == before.bytes[at]
  }

  claim shifts.tracks(self) and shifts.as_read == old shifts.as_read

  shifts.touch_cell(@shape, slot, @bytes[slot / @shape.slots * @shape.size + slot % @shape.slots])
}
