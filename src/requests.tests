fn put_line(key: [u8], value: [u8]) -> Text { "put {escape(key)} {escape(value)}\n" }

test "escaping a block at a time agrees with the plain way" (odd: List<(u8, u8)>, size: u8) {
  var source = List.filled(256, u8('a')), out = copy "x".bytes
  for (at, byte) in odd.first_items(3) { source[at] = byte }
  add_escaped(edit out, source, size)
  expect out == concat(["x", escape(source[..size])])
}

test "each byte is escaped as the plain way does" {
  for byte in 0..256 {
    var out = List<u8>()
    add_escaped(edit out, List.filled(32, u8(byte)), 1)
    expect out == escape([u8(byte)]).bytes
  }
}

test "a dumped record reads back exactly" (key: List<u8>, value: List<u8>) {
  (line, rest) = put_line(key, value).cut('\n')
  expect parse_plain(line) == :put(key, value) and rest == ""
}

expect put_line("a b", [0, '%', 255, '+']) == "put a%20b %00%25%FF+\n"
expect parse_plain("put k two words\r") == :put(copy "k".bytes, copy "two words".bytes)
expect parse_plain("get %6b") == :get(copy "k".bytes)
expect parse_plain("delete k") == :delete(copy "k".bytes)
expect parse_plain("put k 50%") fails :bad_escape
expect parse_line("add %6b -%37\r") == :item(:request(:add(copy "k".bytes, -7)))
expect parse_line("add k") fails :unknown_request

test "an add's amount is all the rest of its line" {
  expect parse_line(
    each("add k ", "add k  1", "add k 1 ", "add k 1 2", "add k 1%00")
  ) fails :bad_amount
}

test "a line with a part too few or too many is refused" {
  expect parse_plain(
    each("", "get", "put k", "get k v", "delete k v", "PUT k v")
  ) fails :unknown_request
}

expect parse_line("begin") == :begin and parse_line("commit\r") == :commit
expect parse_line("absent %6b") == :item(:condition(copy "k".bytes, none))
expect parse_line("expect k ") == :item(:condition(copy "k".bytes, List<u8>()))
expect parse_line("expect k 50%") fails :bad_escape

test "a group's line with a part too few or too many is refused" {
  expect parse_line(
    each("begin ", "commit k", "absent", "absent k v", "expect", "expect k")
  ) fails :unknown_request
}

test "an expect is written like a put" (key: List<u8>, value: List<u8>) {
  expect parse_line("expect {escape(key)} {escape(value)} x\r")
    == :item(:condition(key, concat([value, " x"])))
}

test "an expect can name the longest record, and no line can be any longer" {
  (field, zeros) = ("%00".repeat(65_535), List.filled(65_535, u8(0)))
  expect parse_line("expect {field} {field}\r") == :item(:condition(zeros, zeros))
  expect parse_line("{each("put", "expect")} {field} {field}x\r") fails :too_long
}
