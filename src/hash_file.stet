// The engine: keys and values in a file, placed by the rules in placement.stet.
import siphash
import ./crowding { Crowding }
import ./forecasts { Forecast }
import ./growth
import ./headers { Damage, Header, Settings }
import ./models { Cell, has_key, has_value, lacks_key, residents }
import ./page_file { Access, PageFile }
import ./pages { Record }
import ./placement {
  ends_search, home_of, inserted, is_insertion, is_within, search_length, slides_back,
}
import ./rebuilds
import ./stats { Stats }
import ./surveys

// Why a record can't be stored.
pub type Misfit = empty_key | long_key(limit: Int) | long_value(limit: Int)

pub Misfit is Shown {
  fn text(self) -> LogLine {
    match self {
      :empty_key => "a key can't be empty"
      :long_key(limit) => "the key is longer than this file's {limit} bytes"
      :long_value(limit) => "the value is longer than this file's {limit} bytes"
    }
  }
}

// Changes are seen at once through this value, and by others once they're committed.
pub type HashFile { pub readonly file: PageFile }

// The seed should be random, and different for each file.
pub fn create(path: Path, settings: Settings, seed: [u8; 16]) {
  homes = pages.Shape.new(settings.key_size, settings.value_size).slots
  page_file.create(path, Header { settings, seed, homes })
}

pub fn HashFile.open(path: Path, access: Access) -> HashFile {
  HashFile { file: PageFile.open(path, access) }
}

pub fn HashFile.commit(edit self) {
  claim if succeeds { PageFile.commit returned _ }

  @file.commit()
}

// Drops the changes since the last commit, and frees the pages that were read. The turn goes on.
pub fn HashFile.forget(edit self) { @file.forget() }

pub fn HashFile.into_file(take self) -> PageFile { take @file }

pub fn HashFile.memory_used(self) -> Int { @file.memory_used() }

fn HashFile.hash(self, key: [u8]) -> u64 { siphash.siphash(@file.header.seed, key) }

fn HashFile.home(self, hash: u64) -> Size { home_of(hash, @file.header.homes) }

// The home of the slot's record, or none if it's empty.
fn HashFile.resident(edit self, slot: Size) -> Size? {
  claim @file.extends(old @file)
  claim if succeeds { @file.has(slot) and result == @file.resident(slot) }

  @file.load(slot)
  @file.record(slot).map(record => @home(record.hash))
}

// Where the key is, or else where it belongs.
type Search = found(Size) | absent(Size)

fn HashFile.search(edit self, hash: u64, key: [u8]) -> Search {
  claim @file.extends(old @file)
  claim if succeeds and result is :found(slot) {
    @file.has(slot) and has_key(@file.cell(slot), hash, key)
  }

  claim if succeeds and result is :absent(slot) { @file.ends_search_at(@home(hash), slot) }

  // It gives up only if the key is nowhere in the file.
  claim every cells: List<Cell> {
    if succeeds and result is :absent(_) and @file.shows_in_order(cells) {
      lacks_key(cells, hash, key)
    }
  }

  home = @home(hash)
  var slot = home
  loop {
    invariant @file.extends(old @file) and home <= slot
    invariant every at in home..slot {
      @file.has(at)
        and not ends_search(@file.resident(at), home)
        and not has_key(@file.cell(at), hash, key)
    }

    if ends_search(@resident(slot), home) {
      prove every cells: List<Cell> {
        if @file.shows_in_order(cells) { lacks_key(cells, hash, key) }
      } by {
        models.search_is_complete(cells, @file.header.homes, hash, key, slot)
      }

      return :absent(slot)
    }

    if @file.record(slot) is some(other) and other.hash == hash and other.key == key {
      return :found(slot)
    }

    slot += 1
  }
}

pub fn HashFile.get(edit self, key: [u8]) -> List<u8>? {
  // It returns the value that's stored with the key, and misses no key that's there.
  claim every cells: List<Cell> {
    if succeeds and @file.shows_in_order(cells) {
      match result {
        some(value) => any cell in cells {
          has_key(cell, @hash(key), key) and has_value(@file.shape, cell, value)
        }
        none => lacks_key(cells, @hash(key), key)
      }
    }
  }

  :found(slot) = @search(@hash(key), key) else return none
  @file.record(slot).map(found => copy found.value)
}

// Why a file with these settings can't store the record, if it can't.
pub fn misfit_of(settings: Settings, key: [u8], value: [u8]) -> Misfit? {
  if key.is_empty() { return :empty_key }
  if key.size > settings.key_size { return :long_key(settings.key_size) }
  if value.size > settings.value_size { return :long_value(settings.value_size) }
  none
}

// Adds the record, or replaces the value that its key has. If the file has to grow first, that
// commits the earlier changes, and another writer may get a turn.
pub fn HashFile.put(edit self, key: [u8], value: [u8]) {
  claim before HashFile.try_put(table, record) {
    record == Record { hash: table.hash(key), key, value }
  }

  claim if succeeds { last HashFile.try_put returned none }

  // After growth, the name may lead to a file with another seed or other sizes.
  loop {
    if misfit_of(@file.header.settings, key, value) is some(misfit) { fail misfit }

    reason = @try_put(Record { hash: @hash(key), key, value }) else return
    @grow(reason)
  }
}

// The record has to fit. Returns false, and changes nothing, if the file would have to grow first.
pub fn HashFile.put_without_growth(edit self, key: [u8], value: [u8]) -> Bool {
  @try_put(Record { hash: @hash(key), key, value }) is none
}

spec fn true_reason(file: PageFile, cells: [Cell], record: Record) -> growth.Reason? {
  if not lacks_key(cells, record.hash, record.key) { return none }
  homes = file.header.homes
  growth.true_reason(
    file.header,
    file.tally.records + 1,
    residents(cells, homes),
    home_of(record.hash, homes),
  )
}

// Returns why the file has to grow first, if it does, and then changes nothing.
fn HashFile.try_put(edit self, record: Record) -> growth.Reason? {
  // It stores the record with one shift, which drops an empty cell or the key's earlier record.
  claim before PageFile.shift(_, _, _, _, arrival) { arrival == record }
  claim if succeeds { PageFile.shift.calls.size == Int(result is none) }
  claim if succeeds and result is not none { @file.extends(old @file) }

  // It asks for growth exactly when the key is new, and would make the file too full or some search
  // too long.
  claim every cells: List<Cell> {
    if succeeds and result is not none and @file.shows_within_limit(cells) {
      result == true_reason(@file, cells, record)
    }
  }

  claim before PageFile.shift(file, _, _, _, _) {
    every cells: List<Cell> {
      if file.shows_within_limit(cells) { true_reason(file, cells, record) is none }
    }
  }

  start = match @search(record.hash, record.key) {
    :found(slot) => {
      @file.shift(:forward, slot, slot, record)
      return none
    }
    :absent(slot) => slot
  }

  (gap, longest) = @measure_insertion(@home(record.hash), start)
  reason = growth.reason_to_grow(@file.header, @file.tally.records + 1, longest)
  if reason is none { @file.shift(:forward, start, gap, record) }
  reason
}

// Returns the first empty slot from `start` on, and the longest search that there would be for a
// newcomer there or a record that it displaced.
fn HashFile.measure_insertion(edit self, home: Size, start: Size) -> (Size, Size) {
  proved require @file.ends_search_at(home, start)
  claim @file.extends(old @file)
  claim if succeeds {
    start <= result.0 and every slot in start..result.0 + 1 { @file.has(slot) }
  }

  claim every cells: List<Cell> {
    if succeeds and @file.shows(cells) {
      is_insertion(residents(cells, @file.header.homes), home, start, result.0)
    }
  }

  // The length is over the file's limit exactly when some search would be.
  spec limit = (old @file).header.settings.max_search
  claim every cells: List<Cell> {
    if succeeds and @file.shows_within_limit(cells) {
      (result.1 <= limit) == is_within(inserted(residents(cells, @file.header.homes), home), limit)
    }
  }

  var gap = start, longest = search_length(home, start)
  while @resident(gap) is some(displaced) {
    invariant @file.extends(old @file) and start <= gap
    invariant every slot in start..gap { @file.has(slot) and @file.resident(slot) is not none }
    invariant (longest <= limit)
      == (start - home < limit and every slot in start..gap {
        @file.resident(slot) is some(other) and slot + 1 - other < limit
      })

    if displaced > gap { fail Damage.misplaced(gap) }
    gap += 1
    longest = max(longest, search_length(displaced, gap))
  }

  prove every cells: List<Cell> {
    if @file.shows_within_limit(cells) {
      (longest <= limit) == is_within(inserted(residents(cells, @file.header.homes), home), limit)
    }
  } by {
    spec slots = residents(cells, @file.header.homes)
    prove every slot in start..gap { slots[slot] == @file.resident(slot) }
    placement.insertion_lengthens(slots, home, start, gap, limit)
  }

  (gap, longest)
}

fn HashFile.grow(edit self, reason: growth.Reason) {
  header = growth.grown(@file.header, reason) else fail @file.error(:too_large)
  @commit()
  after = Forecast { header, layout: Crowding.of(@file, header), records: @file.tally.records }
  rebuilds.rebuild(@file, after, none)
  @file = @file.reopen()
}

// Returns false if the key wasn't there.
pub fn HashFile.delete(edit self, key: [u8]) -> Bool {
  // It drops the key's record with one shift, and misses no key that's there.
  claim before PageFile.shift(file, _, first, _, arrival) {
    arrival is none and has_key(file.cell(first), (old self).hash(key), key)
  }

  claim if succeeds { PageFile.shift.calls.size == Int(result) }
  claim every cells: List<Cell> {
    if succeeds and not result and @file.shows_in_order(cells) { lacks_key(cells, @hash(key), key) }
  }

  hash = @hash(key)
  :found(slot) = @search(hash, key) else return false
  spec found = @file
  var last = slot
  while slides_back(@resident(last + 1), last + 1) {
    invariant @file.extends(found) and slot <= last
    invariant every at in slot + 1..last + 1 {
      @file.has(at) and slides_back(@file.resident(at), at)
    }

    last += 1
  }

  proof models.key_gives_home(@file.cell(slot), hash, key, @file.header.homes)
  @file.shift(:back, slot, last, none)
  true
}

pub fn HashFile.stats(self) -> Stats { surveys.measure(@file) }

// Reads the whole file, and fails if anything in it is wrong. Returns the number of records.
pub fn HashFile.check(self) -> Size { surveys.check(@file) }
