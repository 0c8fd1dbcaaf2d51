const max_search = 36

// Four slots to a page.
fn roomy_header() -> Header {
  settings = headers.Settings { key_size: 1, value_size: 1000, max_fill: 100, max_search }
  Header { settings, seed: [0; 16], homes: 40 }
}

// The slot of each record, for homes in order.
fn plain_slots(homes: [Int]) -> List<Int> {
  var slots = List<Int>()
  for home in homes { slots.push(max(home, (slots.last() else -1) + 1)) }
  slots
}

test "it agrees with placing every record" (changes: List<(u8, u8)>, spread: u8, step: u8) {
  var crowding = Crowding.empty(roomy_header()), homes = List<Int>()
  for (draw, kind) in changes.first_items(60) {
    if kind % 4 == 3 and not homes.is_empty() {
      crowding.remove(homes.remove(Int(draw) % homes.size))
      continue
    }

    home = 39 - Int(draw) % (1 + Int(spread) % 40)
    homes.push(home)
    homes.sort()
    slots = plain_slots(homes)
    longest = List.filled_by(homes.size, n => slots[n] - homes[n] + 1).max() else 0
    expect crowding.add(home) == (longest <= max_search)
    if longest > max_search { return }
  }

  slots = plain_slots(homes)
  for home in 0..40 {
    taken = crowding.slots_of(home)
    expect List.filled_by(taken.end - taken.first, n => taken.first + n)
      == List.filled_by(homes.size, n => n).filter(n => homes[n] == home).map(n => slots[n])
  }

  var end = 0
  for span in spans_between(roomy_header(), crowding.breaks(), 1 + Int(step) % 3) {
    expect span.first == end
    end = span.end
    for n, home in homes { expect (home < end) == (slots[n] < end) }
  }

  expect end == roomy_header().slot_count() - 1
}
