// The engine: keys and values in a file, placed by the rules in placement.stet.
import siphash
import ./headers { Header, Settings }
import ./page_file { Access, PageFile }
import ./pages { Record }
import ./placement { ends_search, home_of, slides_back }

// Why a record can't be stored.
pub type Misfit = empty_key | long_key(limit: Int) | long_value(limit: Int)

pub Misfit is Shown {
  fn text(self) -> LogLine {
    match self {
      :empty_key => "a key can't be empty"
      :long_key(limit) => "the key is longer than this file's {limit} bytes"
      :long_value(limit) => "the value is longer than this file's {limit} bytes"
    }
  }
}

// Changes are seen at once through this value, and by others once they're committed.
pub type HashFile { file: PageFile }

// The seed should be random, and different for each file.
pub fn create(path: Path, settings: Settings, seed: [u8; 16]) {
  homes = pages.Shape.new(settings.key_size, settings.value_size).slots
  page_file.create(path, Header { settings, seed, homes })
}

pub fn HashFile.open(path: Path, access: Access) -> HashFile {
  HashFile { file: PageFile.open(path, access) }
}

pub fn HashFile.commit(edit self) { @file.commit() }

fn HashFile.hash(self, key: [u8]) -> u64 { siphash.siphash(@file.header.seed, key) }

fn HashFile.home(self, hash: u64) -> Size { home_of(hash, @file.header.homes) }

// The home of the slot's record, or none if it's empty.
fn HashFile.resident(edit self, slot: Size) -> Size? {
  @file.inspect(slot, record => record.map(found => found.hash)).map(hash => @home(hash))
}

// Where the key is, or else where it belongs.
type Search = found(Size) | absent(Size)

fn HashFile.search(edit self, hash: u64, key: [u8]) -> Search {
  homes = @file.header.homes
  home = @home(hash)
  var slot = home
  loop {
    outcome = @file.inspect(slot, record => {
      if ends_search(record.map(other => home_of(other.hash, homes)), home) {
        return some(Search.absent(slot))
      }

      if record is some(other) and other.hash == hash and other.key == key {
        :found(slot)
      } else {
        none
      }
    })

    if outcome is some(end) { return end }
    slot += 1
  }
}

pub fn HashFile.get(edit self, key: [u8]) -> List<u8>? {
  :found(slot) = @search(@hash(key), key) else return none
  @file.inspect(slot, record => record.map(found => copy found.value))
}

// Adds the record, or replaces the value that its key has.
pub fn HashFile.put(edit self, key: [u8], value: [u8]) {
  if key.is_empty() { fail Misfit.empty_key }
  if key.size > @file.shape.key_size { fail Misfit.long_key(@file.shape.key_size) }
  if value.size > @file.shape.value_size { fail Misfit.long_value(@file.shape.value_size) }

  record = Record { hash: @hash(key), key, value }
  match @search(record.hash, key) {
    :found(slot) => @file.shift(:forward, slot, slot, record)
    :absent(slot) => {
      var gap = slot
      while @resident(gap) is not none { gap += 1 }
      @file.shift(:forward, slot, gap, record)
    }
  }
}

// Returns false if the key wasn't there.
pub fn HashFile.delete(edit self, key: [u8]) -> Bool {
  :found(slot) = @search(@hash(key), key) else return false
  var last = slot
  while slides_back(@resident(last + 1), last + 1) { last += 1 }
  @file.shift(:back, slot, last, none)
  true
}
