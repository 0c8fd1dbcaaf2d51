// The lines that `batch` reads and `dump` writes. Any byte of a key or a value can be written as
// %XX, and one that isn't printable ASCII comes back that way.

pub type Request = put(key: List<u8>, value: List<u8>) | get(key: List<u8>) | delete(key: List<u8>)

pub table Mistake | message: LogLine {
  unknown_request | "expected put KEY VALUE, get KEY or delete KEY"
  bad_escape      | "a % has to be followed by two hex digits"
  too_long        | "it's longer than any request"
  unfinished      | "it has no newline, so it may have been cut short"
}

// The longest key and value, with every byte escaped.
pub const max_line_size = "put  \r\n".size + 3 * 2 * 65_535

const unescaped = ascii_set_where(c => c is '!'..='~' and c != '%')

pub fn escape(field: [u8]) -> Text { field.percent_encode(unescaped) }

fn unescape(field: [u8]) -> List<u8> { field.percent_decode() else fail Mistake.bad_escape }

pub fn put_line(key: [u8], value: [u8]) -> Text { "put {escape(key)} {escape(value)}\n" }

// The line has no LF, but may end with a CR. A value is all the rest of it, spaces included.
pub fn parse(line: [u8]) -> Request {
  (verb, some(operands)) =
    (line.strip_suffix("\r") else line).cut(' ') else fail Mistake.unknown_request

  (key, rest) = operands.cut(' ')
  if verb == "put".bytes and rest is some(value) { return :put(unescape(key), unescape(value)) }
  if verb == "get".bytes and rest is none { return :get(unescape(key)) }
  if verb == "delete".bytes and rest is none { return :delete(unescape(key)) }
  fail Mistake.unknown_request
}

test "a dumped record reads back exactly" (key: List<u8>, value: List<u8>) {
  (line, rest) = put_line(key, value).cut('\n')
  expect parse(line) == :put(key, value) and rest == ""
}

expect put_line("a b", [0, '%', 255, '+']) == "put a%20b %00%25%FF+\n"
expect parse("put k two words\r") == :put(copy "k".bytes, copy "two words".bytes)
expect parse("get %6b") == :get(copy "k".bytes)
expect parse("delete k") == :delete(copy "k".bytes)
expect parse("put k 50%") fails :bad_escape

test "a line with a part too few or too many is refused" {
  expect parse(each("", "get", "put k", "get k v", "delete k v", "PUT k v")) fails :unknown_request
}
