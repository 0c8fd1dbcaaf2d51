// Shifts that are made one at a time, in memory, and the steps that a commit will log for them.
part of page_file

// Whether this is `before` with the records in `first..=last` moved along by one slot, `arrival` in
// the slot that this frees, and every other slot as it was.
pub spec fn PageFile.is_shifted(
  self,
  before: PageFile,
  direction: Direction,
  first: Int,
  last: Int,
  arrival: [u8],
) -> Bool {
  @header == before.header and @shape == before.shape and every slot: Size {
    @has(slot) == before.has(slot)
      and @cell(slot) == match direction {
        :forward if slot == first => arrival
        :forward if first < slot <= last => before.cell(slot - 1)
        :back if slot == last => arrival
        :back if first <= slot < last => before.cell(slot + 1)
        else => before.cell(slot)
      }
  }
}

// Moves the records in the slots `first..=last` along by one. The one at the leading end drops out,
// and `arrival` fills the slot that's freed at the other. The slots have to have been read, so that
// a shift is never left half made.
pub fn PageFile.shift(edit self, direction: Direction, first: Size, last: Size, arrival: Record?) {
  require @access is :writer, first <= last
  proved require every slot in first..last + 1 { @has(slot) }
  proved require every cells: List<Cell> {
    if @shows_in_order(cells) {
      models.is_sound_shift(cells, @header, direction, first, last, arrival)
    }
  }

  // No record is lost, doubled or altered, however many pages the run crosses.
  claim @is_shifted(old self, direction, first, last, @shape.cell_or_empty(arrival))

  // The file stays in order.
  claim every cells: List<Cell> {
    if (old self).shows_in_order(cells) {
      @shows_in_order(shifted(cells, direction, first, last, @shape.cell_or_empty(arrival)))
    }
  }

  spec before = self
  cell = @shape.cell_or_empty(arrival)
  leaver = match direction {
    :forward => @carry_forward(first, last, cell)
    :back => @carry_back(first, last, cell)
  }

  prove every cells: List<Cell> {
    if before.shows_in_order(cells) {
      @shows_in_order(shifted(cells, direction, first, last, cell))
    }
  } by {
    models.sound_shift_keeps_order(cells, @header, @shape, direction, first, last, arrival, cell)
  }

  gain = Int(arrival is not none) - Int(@shape.record_in(leaver) is not none)
  @tally.records = Size.of(@tally.records + gain) else fail Damage.count
}

// The record that drops out of each page arrives in the next. Returns the last to drop out.
fn PageFile.carry_forward(edit self, first: Size, last: Size, arrival: [u8]) -> List<u8> {
  proved require first <= last and every slot in first..last + 1 { @has(slot) }
  claim @is_shifted(old self, :forward, first, last, arrival) and @tally == old @tally
  claim result == (old self).cell(last)

  var carried = copy arrival, low = first
  while low <= last {
    invariant if low == first {
      identical(self, old self) and carried == arrival
    } else {
      @is_shifted(old self, :forward, first, low - 1, arrival)
        and carried == (old self).cell(low - 1)
    }

    high = min(low - low % @shape.slots + @shape.slots - 1, last)
    carried = @shift_in_page(:forward, low, high, carried)
    low = high + 1
  }

  carried
}

fn PageFile.carry_back(edit self, first: Size, last: Size, arrival: [u8]) -> List<u8> {
  proved require first <= last and every slot in first..last + 1 { @has(slot) }
  claim @is_shifted(old self, :back, first, last, arrival) and @tally == old @tally
  claim result == (old self).cell(first)

  var carried = copy arrival, high: Int = last
  while high >= first {
    invariant if high == last {
      identical(self, old self) and carried == arrival
    } else {
      @is_shifted(old self, :back, high + 1, last, arrival) and carried == (old self).cell(high + 1)
    }

    low = max(high - high % @shape.slots, first)
    carried = @shift_in_page(:back, low, high, carried)
    high = low - 1
  }

  carried
}

// Returns the cell of the record that drops out.
fn PageFile.shift_in_page(
  edit self,
  direction: Direction,
  first: Size,
  last: Size,
  take arrival: List<u8>,
) -> List<u8> {
  proved require @has(first)
    and first <= last
    and last - first < @shape.slots - first % @shape.slots
  claim @is_shifted(old self, direction, first, last, old arrival) and @tally == old @tally
  claim result == (old self).cell(if direction is :forward { last } else { first })

  (number, low) = (first / @shape.slots, first % @shape.slots)
  high = low + last - first
  spec before = self
  spec arrived = arrival
  edit page = @cache[number]
  leaver = copy page.cell(if direction is :forward { high } else { low })

  // Without this step, the proof takes a long search.
  prove leaver == page.cell_at(if direction is :forward { high } else { low })
  step = page.shift(direction, low, high, arrival)
  @unsaved.get_or_insert(number, []).push(step)
  @unsaved_steps += 1
  proof shift_of_page(before, self, direction, first, last, arrived)
  leaver
}
