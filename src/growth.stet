// When a file grows, and what it grows into.
import ./headers { Header, Homes }
import ./placement { inserted, is_within }

pub type Reason = fullness | long_search

// Why a file whose records have these homes has to grow before it takes one with `home`, which
// would bring it to `records`.
pub spec fn true_reason(header: Header, records: Int, slots: [Size?], home: Size) -> Reason? {
  if 100 * records > header.settings.max_fill * header.homes { return :fullness }
  if not is_within(inserted(slots, home), header.settings.max_search) { return :long_search }
  none
}

// Judges the file as it would be after an insertion. `longest_search` is the most slots that it
// would take to find the newcomer or any record that it displaced.
pub fn reason_to_grow(header: Header, records: Size, longest_search: Size) -> Reason? {
  claim (result is none)
    == (100 * records <= header.settings.max_fill * header.homes
      and longest_search <= header.settings.max_search)

  claim (result == :fullness) == (100 * records > header.settings.max_fill * header.homes)

  // The file never takes more records than it has homes.
  claim if result is none { records <= header.homes }

  if records > header.homes * header.settings.max_fill / 100 { return :fullness }
  if longest_search > header.settings.max_search { return :long_search }
  none
}

// Doubling splits each home in two, which never lengthens the longest search. Returns none if the
// file is as large as one can be.
pub fn grown(header: Header, reason: Reason) -> Header? {
  var larger = Header { ..header, homes: try Homes.of(2 * header.homes) }
  match reason {
    :fullness => larger.growths_for_fullness += 1
    :long_search => larger.growths_for_searches += 1
  }

  larger
}

test "each limit may be reached, but not passed" {
  settings = headers.Settings { key_size: 1, value_size: 1, max_fill: 90, max_search: 8 }
  header = Header { settings, seed: [0; 16], homes: 200 }
  expect reason_to_grow(header, 180, 8) is none
  expect reason_to_grow(header, 181, 8) == :fullness
  expect reason_to_grow(header, 9, 9) == :long_search
  expect reason_to_grow(header, 181, 9) == :fullness

  expect grown(header, :long_search) == Header { ..header, homes: 400, growths_for_searches: 1 }
  expect grown(Header { ..header, homes: 1 << 44 }, :fullness) is none
}
