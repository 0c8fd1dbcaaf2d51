// A run of a batch's lines, parsed and sorted into buckets by the top bits of their keys' hashes.
// A bucket's requests all concern one stretch of the file, however large that is.
import masks
import ./hash_file { misfit_of }
import ./hashing
import ./headers { Header, Settings }
import ./pages { Record }
import ./requests

// Fields are read in blocks, which may run this far past the end of one.
pub const slack = 64

// An entry is a hash (8 bytes), a verb (1), a key's length (2), a value's (2), the key and the
// value.
pub const entry_head_size = 13

// A get's reply is kept with a code and a length.
const reply_head_size = 3

// Roughly how many bytes it takes to work out what a put or a delete does to the file's size.
const change_overhead = 6

pub table Verb | word: Str {
  get          | "get "
  put          | "put "
  delete       | "delete "
}

// How many bits of a hash choose its bucket.
pub type BucketBits = Int where 1 <= it <= 16

pub fn bucket_of(hash: u64, bits: BucketBits) -> Int { Int(hash >> (64 - bits)) }

pub type Parcel {
  pub readonly bits: BucketBits,
  pub readonly hashes: List<u64>,  // One for each line, in their order.
  pub readonly entries: List<u8>,  // By bucket, and then in the order of their lines.
  pub readonly starts: List<u32>,  // Where each bucket's entries start, and where the last's end.
  pub readonly changes: Size,      // How many are puts or deletes.
  pub readonly puts: Size,
  pub readonly memory: Int,  // The most bytes that this and its replies take.

  // The lines that follow these, from one that's malformed, doesn't fit the file or is an add.
  pub readonly rest: List<u8> = [],
}

// A request, as a parcel keeps it. The bytes run on past its end.
pub data Entry { bytes: [u8] }

pub inline fn Entry.hash(self) -> u64 { @bytes.load_le64(0) }

pub inline fn Entry.is_a(self, verb: Verb) -> Bool { @bytes[8] == Int(verb) }

pub inline fn Entry.key_size(self) -> u16 { @bytes.load_le16(9) }

pub inline fn Entry.value_size(self) -> u16 { @bytes.load_le16(11) }

pub inline fn Entry.size(self) -> Int { entry_head_size + Int(@key_size()) + Int(@value_size()) }

pub inline fn Entry.key(self) -> [u8] { @bytes[entry_head_size..][..@key_size()] }

// The value, and whatever follows it.
pub inline fn Entry.from_value(self) -> [u8] { @bytes[entry_head_size + Int(@key_size())..] }

pub inline fn Entry.record(self) -> Record {
  Record { hash: @hash(), key: @key(), value: @from_value()[..@value_size()] }
}

pub inline fn Parcel.entry(self, at: Int) -> Entry { Entry { bytes: @entries[at..] } }

// Adds the first `size` bytes of `source`, which has to go on for `slack` more.
pub inline fn add_field(edit out: List<u8>, source: [u8], size: Size) {
  end = out.size + size
  for done in 0..size by 32 { out.extend(source[done..][..32]) }
  out.truncate(end)
}

// Where a line's fields are in the text.
data Fields { verb: Verb, key_at: u32, key_size: u16, value_at: u32 = 0, value_size: u16 = 0 }

// The most lines whose replies are sure to fit in this many bytes, or else one.
pub fn lines_per_parcel(settings: Settings, max_replies: Size) -> Size {
  max(max_replies / (reply_head_size + settings.value_size), 1)
}

// The text is whole lines. They make several parcels if their replies could take over `max_replies`
// bytes.
pub fn parse(
  take text: List<u8>,
  header: Header,
  bits: BucketBits,
  max_replies: Size,
) -> List<Parcel> {
  size = text.size
  text.grow_by(2 * slack, 0)
  (lines, parsed) = scan(edit text, size, header.settings)

  max_lines = lines_per_parcel(header.settings, max_replies)
  var parcels = lines.chunks(max_lines).map(some_lines => pack(text, some_lines, header, bits))
  if parsed < size {
    parcels.push(Parcel { ..pack(text, [], header, bits), rest: copy text[parsed..size] })
  }

  parcels
}

// Makes parcels of requests that didn't come as text. Each has those whose entries first come to
// `size` bytes.
pub type Packer {
  header: Header,
  bits: BucketBits,
  size: Size,
  text: List<u8> = [],
  lines: List<Fields> = [],
  parcels: List<Parcel> = [],
}

pub fn Packer.new(header: Header, bits: BucketBits, size: Size) -> Packer {
  Packer { header, bits, size }
}

// The key and the value have to fit the file.
pub fn Packer.add(edit self, verb: Verb, key: [u8], value: [u8]) {
  @lines.push(Fields {
    verb,
    key_at: u32(@text.size),
    key_size: u16(key.size),
    value_at: u32(@text.size + key.size),
    value_size: u16(value.size),
  })

  @text.extend(key)
  @text.extend(value)
  if @text.size + @lines.size * entry_head_size >= @size { @end_parcel() }
}

fn Packer.end_parcel(edit self) {
  @text.grow_by(slack, 0)
  parcel = pack(@text, @lines, @header, @bits)
  @parcels.push(parcel)
  @text.clear()
  @lines.clear()
}

pub fn Packer.into_parcels(take self) -> List<Parcel> {
  if not @lines.is_empty() { @end_parcel() }
  take @parcels
}

// Returns the lines before any bad one, and where they end. Escapes are decoded where they lie.
simd fn scan(edit text: [u8], size: Size, settings: Settings) -> (List<Fields>, Size) {
  var lines = List<Fields>(), start = 0, has_escape = false
  for block_at in 0..size by 64 {
    block = text[block_at..][..64]
    var marks = masks.bitmask_x64(k => (block[k] == '\n') | (block[k] == '%'))
    while marks != 0 {
      at = block_at + masks.first_set_bit(marks)
      marks = masks.clear_first_set_bit(marks)
      if text[at] == '%' {
        has_escape = true
        continue
      }

      if not has_escape and scan_usual(text, start, at, settings) is some(line) {
        lines.push(line)
      } else {
        lines.push(scan_any(edit text, start, at, settings) else return (lines, start))
      }

      (start, has_escape) = (at + 1, false)
    }
  }

  (lines, start)
}

// A verb's word and the space after it, as they lie in a line's first 8 bytes.
data LineStart { bytes: u64, mask: u64, size: Size }

fn LineStart.new(verb: Verb) -> LineStart {
  word = verb.word.bytes
  LineStart {
    bytes: word.load_le64_padded(),
    mask: (u64(1) << (8 * word.size)) - 1,
    size: word.size,
  }
}

inline fn LineStart.begins(self, head: u64) -> Bool { head & @mask == @bytes }

const put_start = LineStart.new(:put)
const get_start = LineStart.new(:get)
const delete_start = LineStart.new(:delete)

// Reads a line that has no escapes. Returns none if anything about it is unusual.
inline fn scan_usual(text: [u8], start: Size, newline: Size, settings: Settings) -> Fields? {
  if newline - start < 5 { return none }

  end = newline - Int(text[newline - 1] == '\r')
  head = text.load_le64(start)
  is_put = put_start.begins(head)
  is_get = get_start.begins(head)
  is_delete = delete_start.begins(head)
  if not (is_put | is_get | is_delete) { return none }

  // "get " is as long as "put ".
  key_at = start + put_start.size + (delete_start.size - put_start.size) * Int(is_delete)
  key_end = space_or_end(text, key_at, end)
  value_at = min(key_end + 1, end)
  (key_size, value_size) = (key_end - key_at, end - value_at)

  // This is `misfit_of` with no branches. Whatever it turns down goes to `scan_any`.
  fits = (1 <= key_size) & (key_size <= settings.key_size) & (value_size <= settings.value_size)
  if not (fits & (is_put == (key_end < end))) { return none }

  Fields {
    verb: Verb.all[Int(is_put) + 2 * Int(is_delete)],
    key_at: u32(key_at),
    key_size: u16(key_size),
    value_at: u32(value_at),
    value_size: u16(value_size),
  }
}

inline fn space_or_end(text: [u8], from: Size, end: Size) -> Int {
  var at = from
  loop {
    block = text[at..][..32]
    found = at + masks.bitmask_x32(k => block[k] == ' ').trailing_zeros()
    if found < at + 32 or found >= end { return min(found, end) }
    at += 32
  }
}

// Returns none, and changes nothing, for a malformed line, a put that doesn't fit or an add.
fn scan_any(edit text: [u8], start: Size, newline: Size, settings: Settings) -> Fields? {
  request = requests.parse_plain(text[start..newline]) catch _ { return none }
  (verb, key, value) = match take request {
    :put(key, value) => (Verb.put, key, value)
    :get(key) => (Verb.get, key, List<u8>())
    :delete(key) => (Verb.delete, key, List<u8>())
  }

  if verb is :put and misfit_of(settings, key, value) is not none { return none }

  // No file has a key that's any longer, or an empty one.
  key_size = u16.of(key.size) else 0
  text[start..][..key.size].copy_from(key)
  text[start + key.size..][..value.size].copy_from(value)
  Fields {
    verb,
    key_at: u32(start),
    key_size,
    value_at: u32(start + key.size),
    value_size: u16(value.size),
  }
}

// A counting sort.
simd fn pack(text: [u8], lines: [Fields], header: Header, bits: BucketBits) -> Parcel {
  claim result.changes == lines.count(line => line.verb is not :get)

  hashes = hashing.hash_all(header.seed, text, lines.size, n => {
    (Int(lines[n].key_at), Int(lines[n].key_size))
  })

  var starts = List.filled((1 << bits) + 1, u32(0)), places = copy starts, gets = 0, puts = 0
  for n, line in lines {
    after = bucket_of(hashes[n], bits) + 1
    starts[after] += entry_head_size + u32(line.key_size) + u32(line.value_size)
    places[after] += 1
    gets += Int(line.verb is :get)
    puts += Int(line.verb is :put)
  }

  for bucket in 1..starts.size {
    starts[bucket] += starts[bucket - 1]
    places[bucket] += places[bucket - 1]
  }

  var order = List.filled(lines.size, u32(0))
  for n, hash in hashes {
    edit place = places[bucket_of(hash, bits)]
    order[place] = u32(n)
    place += 1
  }

  var entries = List<u8>()
  entries.reserve_exact(starts[starts.size - 1] + slack)
  for done, n in order {
    if order.get(done + 16) is some(later) {
      lines.prefetch(later)
      hashes.prefetch(later)
    }

    if order.get(done + 8) is some(later) {
      text.prefetch(lines[later].key_at)
      text.prefetch(Int(lines[later].value_at) + Int(lines[later].value_size))
    }

    line = lines[n]
    end = entries.size + entry_head_size
    entries.put_le64(hashes[n])
    entries.put_le64(u64(Int(line.verb)) | (u64(line.key_size) << 8) | (u64(line.value_size) << 24))
    entries.truncate(end)
    add_field(edit entries, text[line.key_at..], line.key_size)
    add_field(edit entries, text[line.value_at..], line.value_size)
  }

  entries.grow_by(slack, 0)
  replies = gets * (reply_head_size + header.settings.value_size) + lines.size
  changes = lines.size - gets
  memory = entries.size + 8 * hashes.size + 8 * starts.size + replies + changes * change_overhead
  Parcel { bits, hashes, entries, starts, changes, puts, memory }
}

// Adds lines that ask for the same as those that it was made from.
pub fn Parcel.add_lines(self, edit text: List<u8>) {
  var next = copy @starts
  for hash in @hashes {
    edit at = next[bucket_of(hash, @bits)]
    entry = @entry(at)
    at += u32(entry.size())
    text.extend(Verb.all[entry.bytes[8]].word)
    requests.add_escaped(edit text, entry.bytes[entry_head_size..], entry.key_size())
    if entry.is_a(:put) {
      text.push(' ')
      requests.add_escaped(edit text, entry.from_value(), entry.value_size())
    }

    text.push('\n')
  }

  text.extend(@rest)
}
