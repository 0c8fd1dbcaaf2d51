// The lines that `batch` reads and `dump` writes. Any byte of a key or a value can be written as
// %XX, and one that isn't printable ASCII comes back that way.
import masks
import ./counts { BadAdd }
import ./hash_file { Misfit }

pub type Request =
  | put(key: List<u8>, value: List<u8>)
  | add(key: List<u8>, amount: Int)
  | get(key: List<u8>)
  | delete(key: List<u8>)

// Any request but an add. Whether one of these is bad doesn't depend on what's stored.
pub type PlainRequest =
  | put(key: List<u8>, value: List<u8>)
  | get(key: List<u8>)
  | delete(key: List<u8>)

// What a group is made of. A condition's value is none if the key has to be absent.
pub type Item = request(Request) | condition(key: List<u8>, value: List<u8>?)

pub type Line = begin | item(Item) | commit

pub table Mistake | message: LogLine {
  unknown_request | "expected put KEY VALUE, add KEY AMOUNT, get KEY or delete KEY"
  bad_escape      | "a % has to be followed by two hex digits"
  bad_amount      | "the amount isn't a 64-bit whole number"
  too_long        | "it's longer than any request"
  unfinished      | "it has no newline, so it may have been cut short"
  unknown_item    | "expected put or expect KEY VALUE, add KEY AMOUNT, get, delete or absent KEY, or commit"
  inner_begin     | "a group can't begin inside another"
  open_group      | "its group has no commit, so it may have been cut short"
  outside_group   | "it belongs in a group, and none has begun"
}

// Why a line is bad.
pub type Problem = mistake(Mistake) | misfit(Misfit) | bad_add(BadAdd) | long_group(limit: Size)

// The longest key and value, with every byte escaped.
const max_fields_size = 3 * 2 * 65_535

// The most bytes that a line which starts like this may have, with its ending.
pub fn max_line_size(start: [u8]) -> Size {
  max_fields_size
    + if start.starts_with("expect ") { "expect  \r\n".size } else { "put  \r\n".size }
}

const backlog_words = ["begin", "commit", "expect", "absent", "add"]

const unescaped = ascii_set_where(c => c is '!'..='~' and c != '%')

pub fn escape(field: [u8]) -> Text { field.percent_encode(unescaped) }

fn unescape(field: [u8]) -> List<u8> { field.percent_decode() else fail Mistake.bad_escape }

pub fn parse_amount(field: [u8]) -> Int { field.to_int() else fail Mistake.bad_amount }

// Adds the first `size` bytes of `source`, escaped. It's quickest if the source goes on past them.
pub inline fn add_escaped(edit out: List<u8>, source: [u8], size: Size) {
  start = out.size
  var done = 0
  while done < size and done + 32 <= source.size {
    block = source[done..][..32]
    special = masks.bitmask_x32(k => (block[k] -% '!' > '~' - '!') | (block[k] == '%'))
    if special != 0 and done + special.trailing_zeros() < size { break }
    out.extend(block)
    done += 32
  }

  if done >= size { out.truncate(start + size) } else { out.extend(escape(source[done..size])) }
}

// The line has no LF, but may end with a CR. A value is all the rest of it, spaces included.
pub fn parse_line(line: [u8]) -> Line {
  if line.size >= max_line_size(line) { fail Mistake.too_long }

  (verb, after_verb) = (line.strip_suffix("\r") else line).cut(' ')
  operands = after_verb else {
    if verb == "begin".bytes { return :begin }
    if verb == "commit".bytes { return :commit }
    fail Mistake.unknown_request
  }

  :item(parse_item(verb, operands))
}

fn parse_item(verb: [u8], operands: [u8]) -> Item {
  (key, rest) = operands.cut(' ')
  if rest is some(value) {
    if verb == "put".bytes { return :request(:put(unescape(key), unescape(value))) }
    if verb == "add".bytes {
      return :request(:add(unescape(key), parse_amount(unescape(value))))
    }

    if verb == "expect".bytes { return :condition(unescape(key), unescape(value)) }
  } else {
    if verb == "get".bytes { return :request(:get(unescape(key))) }
    if verb == "delete".bytes { return :request(:delete(unescape(key))) }
    if verb == "absent".bytes { return :condition(unescape(key), none) }
  }

  fail Mistake.unknown_request
}

// Whether any line starts with `add`, or a word that only groups use. It may still be malformed.
pub fn needs_backlog(text: [u8]) -> Bool {
  text.split('\n').any(line => backlog_words.any(word => line.starts_with(word)))
}

// Reads a line where no group or add is expected.
pub fn parse_plain(line: [u8]) -> PlainRequest {
  match take parse_line(line) {
    :item(:request(:put(key, value))) => :put(key, value)
    :item(:request(:get(key))) => :get(key)
    :item(:request(:delete(key))) => :delete(key)
    else => fail Mistake.unknown_request
  }
}
