// The lines that `batch` reads and `dump` writes. Any byte of a key or a value can be written as
// %XX, and one that isn't printable ASCII comes back that way.
import masks

pub type Request = put(key: List<u8>, value: List<u8>) | get(key: List<u8>) | delete(key: List<u8>)

pub table Mistake | message: LogLine {
  unknown_request | "expected put KEY VALUE, get KEY or delete KEY"
  bad_escape      | "a % has to be followed by two hex digits"
  too_long        | "it's longer than any request"
  unfinished      | "it has no newline, so it may have been cut short"
}

// The longest key and value, with every byte escaped.
pub const max_line_size = "put  \r\n".size + 3 * 2 * 65_535

const unescaped = ascii_set_where(c => c is '!'..='~' and c != '%')

pub fn escape(field: [u8]) -> Text { field.percent_encode(unescaped) }

fn unescape(field: [u8]) -> List<u8> { field.percent_decode() else fail Mistake.bad_escape }

// Adds the first `size` bytes of `source`, escaped. It's quickest if the source goes on past them.
pub inline fn add_escaped(edit out: List<u8>, source: [u8], size: Size) {
  start = out.size
  var done = 0
  while done < size and done + 32 <= source.size {
    block = source[done..][..32]
    special = masks.bitmask_x32(k => (block[k] -% '!' > '~' - '!') | (block[k] == '%'))
    if special != 0 and done + special.trailing_zeros() < size { break }
    out.extend(block)
    done += 32
  }

  if done >= size { out.truncate(start + size) } else { out.extend(escape(source[done..size])) }
}

// The line has no LF, but may end with a CR. A value is all the rest of it, spaces included.
pub fn parse(line: [u8]) -> Request {
  if line.size >= max_line_size { fail Mistake.too_long }

  (verb, some(operands)) =
    (line.strip_suffix("\r") else line).cut(' ') else fail Mistake.unknown_request

  (key, rest) = operands.cut(' ')
  if verb == "put".bytes and rest is some(value) { return :put(unescape(key), unescape(value)) }
  if verb == "get".bytes and rest is none { return :get(unescape(key)) }
  if verb == "delete".bytes and rest is none { return :delete(unescape(key)) }
  fail Mistake.unknown_request
}
