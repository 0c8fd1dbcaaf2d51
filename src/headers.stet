// What a file says about itself, and where its parts are:
//
//     block 0    the header, which never changes
//     block 1    the tally, which each commit rewrites
//     pages      the slots
//     the rest   the log of a commit that's under way, a block that's kept for one, or nothing
import bytes { Bytes }
import ./frames
import ./pages { Shape, block_size }

const magic = "flathash 1\n"
pub const tally_at = block_size
const pages_at = 2 * block_size

pub type Percent = Int where 1 <= it <= 100

// Below 4, a few chance collisions would make a file grow out of all proportion to its records.
pub type SearchLimit = Int where 4 <= it <= 1024

// With more, the largest records would be past the end of any file.
pub type Homes = Int where 1 <= it <= 1 << 44

// What the file's owner chose.
pub data Settings {
  key_size: pages.KeySize,
  value_size: pages.ValueSize,
  max_fill: Percent,
  max_search: SearchLimit,
}

pub data Header {
  settings: Settings,
  seed: [u8; 16],  // The hash's secret key, so that outsiders can't choose keys that collide.
  homes: Homes,
  growths_for_fullness: Size = 0,
  growths_for_searches: Size = 0,
}

pub data Tally { commits: u64 = 0, records: Size = 0 }

Header is Bytes { is_saved = true }
pub Tally is Bytes { is_saved = true }

// The ways that a file can be unfit to use.
pub type Damage =
  | not_a_hash_file
  | header
  | cut_short
  | log
  | count
  | page(Size)
  | misplaced(slot: Size)
  | doubled
  | wrong_hash

pub Damage is Shown {
  fn text(self) -> LogLine {
    match self {
      :not_a_hash_file => "it isn't a flat hash file"
      :header => "its header is damaged"
      :cut_short => "its end is missing"
      :log => "its log is damaged"
      :count => "its count of records is wrong"
      :page(number) => "page {number} is damaged"
      :misplaced(slot) => "the record in slot {slot} doesn't belong there"
      :doubled => "a key is stored twice"
      :wrong_hash => "a key is stored under the wrong hash"
    }
  }
}

pub fn Header.shape(self) -> Shape { Shape.new(@settings.key_size, @settings.value_size) }

// The spare slots after the last home hold the longest search from there, and one that stays empty.
pub fn Header.page_count(self) -> Size { (@homes + @settings.max_search).ceil_div(@shape().slots) }

pub fn Header.slot_count(self) -> Size { @page_count() * @shape().slots }

pub fn Header.page_at(self, number: Size) -> Int { pages_at + number * @shape().size }

pub fn Header.log_at(self) -> Int { @page_at(@page_count()) }

pub fn padded(take block: List<u8>) -> List<u8> {
  require block.size <= block_size

  block.grow_to(block_size, 0)
  block
}

pub fn Header.block(self) -> List<u8> { padded(concat([magic, frames.wrap(bytes.encode(self))])) }

pub fn Tally.block(self) -> List<u8> { padded(frames.wrap(bytes.encode(self))) }

pub fn Header.parse(block: [u8]) -> Header {
  frame = block.strip_prefix(magic) else fail Damage.not_a_hash_file
  contents = frames.unwrap(frame) else fail Damage.header
  bytes.try_decode<Header>(contents) else fail Damage.header
}

pub fn Tally.parse(block: [u8]) -> Tally? { bytes.try_decode<Tally>(try frames.unwrap(block)) }

test "a header and a tally read back" (header: Header, tally: Tally) {
  expect Header.parse(header.block()) == header
  expect Tally.parse(tally.block()) == tally
}

test "the largest file fits, and has its spare slots" (header: Header) {
  expect header.log_at() < 1 << 62
  expect header.page_count() * header.shape().slots >= header.homes + header.settings.max_search
}

expect Header.parse("hello") fails :not_a_hash_file
expect Header.parse("flathash 1\nhello") fails :header
