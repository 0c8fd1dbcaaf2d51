import io
import sim
import system { FakeDisk }

with Fs, Disk, FileInfo, FileControl = FakeDisk.new()

// Pages have four slots, so that most runs cross one's end.
fn small_file(seed: u8, max_fill: headers.Percent, max_search: headers.SearchLimit) -> HashFile {
  create("f", Settings { key_size: 2, value_size: 990, max_fill, max_search }, [seed; 16])
  HashFile.open("f", :writer)
}

// The first keys, in a fixed order, that have this home.
fn HashFile.keys_at(self, home: Size, count: Size) -> List<List<u8>> {
  keys = List.filled_by(2000, n => copy u16(n).le_bytes()[..])
  copy keys.filter(key => @home(@hash(key)) == home)[..count]
}

fn HashFile.keys_by_slot(edit self, count: Size) -> List<List<u8>> {
  List.filled_by(count, slot => {
    @file.load(slot)
    copy (@file.record(slot)?.key else [])
  })
}

// Stores the record in the slot, whether or not it belongs there.
fn HashFile.force(edit self, slot: Size, record: Record) {
  @file.load(slot)
  @file.shift(:forward, slot, slot, record)
}

test "a newcomer displaces only a record that's closer to home, and a deletion undoes that" {
  var table = small_file(1, 100, 8)
  (early, late) = (table.keys_at(2, 2), table.keys_at(3, 2))
  for key in [late[0], late[1], early[0]] { table.put(key, "v") }
  expect table.keys_by_slot(7) == [[], [], early[0], late[0], late[1], [], []]

  table.put(early[1], "v")
  expect table.keys_by_slot(7) == [[], [], early[0], early[1], late[0], late[1], []]

  expect table.delete(early[0])
  expect table.keys_by_slot(7) == [[], [], early[1], late[0], late[1], [], []]

  // The next record is at home, so it stays.
  expect table.delete(early[1])
  expect table.keys_by_slot(7) == [[], [], [], late[0], late[1], [], []]
}

test "a search stops at the first record with a later home" {
  var table = small_file(1, 100, 8)
  for key in table.keys_at(2, 3) { table.put(key, "v") }
  missing = table.keys_at(1, 2)
  table.put(missing[0], "v")
  expect table.search(table.hash(missing[1]), missing[1]) == :absent(2)
}

test "a record that doesn't fit is refused" {
  var table = small_file(1, 100, 8)
  expect table.put("", "v") fails Misfit.empty_key
  expect table.put("abc", "v") fails Misfit.long_key(2)
  expect table.put("ab", List.filled(991, u8(0))) fails Misfit.long_value(990)
  table.put("ab", List.filled(990, u8(0)))
  expect table.get("ab") == List.filled(990, u8(0))
  expect table.get("abc") is none and table.get("") is none
}

test "keys that differ only by a trailing zero are different keys" {
  var table = small_file(1, 100, 8)
  table.put([7], [0])
  table.put([7, 0], [])
  expect table.get([7]) is some([0]) and table.get([7, 0]) is some([])
}

type Key = u8 where it < 24
type Value = List<u8> where it.size <= 990
type Action = put(Key, Value) | delete(Key) | commit

test "it agrees with a Map" (seed: u8, is_strict: Bool, actions: List<Action>) {
  var table = small_file(seed, 100, if is_strict { 4 } else { 32 }), model = Map<u8, List<u8>>()
  for action in actions {
    match action {
      :put(key, value) => {
        table.put([key], value)
        model[key] = value
      }
      :delete(key) => expect table.delete([key]) == (model.swap_remove(key) is not none)
      :commit => {
        table.commit()
        _ = take table
        table = HashFile.open("f", :writer)
      }
    }

    for key in 0..24 { expect table.get([u8(key)]) == model.get(u8(key)) }
  }

  table.commit()
  expect table.check() == model.size
}

test "the file grows when it would be too full, and not before" {
  var table = small_file(1, 75, 32)
  for key in 0..3 { table.put([u8(key)], "v") }
  table.put([0], "a new value takes no more room")
  expect table.file.header.homes == 4

  table.put([3], "v")
  expect table.file.header.homes == 8 and table.file.header.growths_for_fullness == 1
}

// Returns an empty file with 16 homes, in which a search may read four slots.
fn roomy_file() -> HashFile {
  var table = small_file(1, 100, 4)
  for _ in 0..2 { table.grow(:fullness) }
  table
}

test "the file grows when the newcomer's search would be too long, and not before" {
  var table = roomy_file()
  keys = table.keys_at(each(0, 5, 15), 5)
  for key in keys[..4] { table.put(key, key) }
  expect table.file.header.homes == 16

  table.put(keys[4], keys[4])
  expect table.file.header.homes > 16 and table.file.header.growths_for_searches > 0
  for key in keys { expect table.get(key) == key }
}

test "the file grows when a displaced record's search would be too long" {
  var table = roomy_file()
  early = table.keys_at(4, 2)
  for key in table.keys_at(5, 4) { table.put(key, "v") }
  table.put(early[0], "v")
  expect table.file.header.homes == 16

  table.put(early[1], "v")
  expect table.file.header.growths_for_searches > 0
}

fn value_for(n: Size) -> List<u8> { List.filled_by(n * 37 % 991, at => u8(at * n % 256)) }

test "growth keeps every value, and every search within the limit" {
  max_search = each(4, 32)
  var table = small_file(each(1, 2), 100, max_search)
  for n in 0..150 { table.put(u16(n).le_bytes(), value_for(n)) }
  table.commit()
  for n in 0..150 { expect table.get(u16(n).le_bytes()) == value_for(n) }

  var count = 0
  for slot in 0..table.file.header.slot_count() {
    home = table.resident(slot) else continue
    expect 0 <= slot - home < max_search
    count += 1
  }

  expect count == 150
}

test "a rebuild in shares of any size keeps every value" (
  keys: List<u8>,
  pages: u8,
  doublings: u8,
) {
  var table = small_file(1, 100, 32)
  for key in keys.first_items(30) { table.put([key], [key, key]) }
  table.commit()

  share = 4096 * (1 + Int(pages) % 12)
  header = Header { ..table.file.header, homes: table.file.header.homes << (doublings % 3) }
  layout = Crowding.of(table.file, header, share)
  after = Forecast { header, layout, records: table.file.tally.records }
  rebuilds.rebuild(table.file, after, none, share)
  table.file = table.file.reopen()
  for key in keys.first_items(30) { expect table.get([key]) == List.filled(2, key) }
  expect table.check() == Set.of(keys.first_items(30)).size
}

test "a damaged file isn't rebuilt" {
  var table = roomy_file()
  table.force(9, Record { hash: 0, key: "k", value: "v" })
  table.commit()
  before = copy Fs.files["f"]
  expect table.grow(:fullness) fails Damage.misplaced(9)
  expect Fs.files["f"] == before
}

test "growth doesn't replace another file that has taken the name" {
  var table = small_file(1, 100, 8)
  for key in 0..4 { table.put([u8(key)], "v") }
  table.commit()

  create("g", table.file.header.settings, [2; 16])
  var other = HashFile.open("g", :writer)
  other.put("k", "mine")
  other.commit()
  _ = take other
  io.rename("g", "f")

  table.put([4], "v") catch io.Error(_) {}
  _ = take table
  other = HashFile.open("f", :reader)
  expect other.get("k") == copy "mine".bytes
}

test "the report counts each record at its distance from home" {
  var table = roomy_file()
  for key in table.keys_at(2, 3) + table.keys_at(4, 1) + table.keys_at(9, 1) { table.put(key, "v") }
  table.commit()
  expect table.stats().report() == """
    key size: 2
    value size: 990
    records: 5
    home slots: 16
    fill: 31.3% (limit 100%)
    longest search: 3 (limit 4)
    growths for fullness: 2
    growths for long searches: 0
    mean distance: 0.80
    distance 0: 2
    distance 1: 2
    distance 2: 1

    """
}

// A key with the home 5, and perhaps another key's hash, is forced into a slot after one at home.
table Fault    | slot: Size | is_same_key: Bool | is_same_hash: Bool | damage: Damage {
  before_home  | 4          | false             | false              | :misplaced(4)
  beyond_a_gap | 7          | false             | false              | :misplaced(7)
  doubled      | 6          | true              | true               | :doubled
  wrong_hash   | 6          | false             | true               | :wrong_hash
}

test "check finds a record that shouldn't be there" {
  fault = each(Fault.all)
  var table = roomy_file()
  keys = table.keys_at(5, 2)
  table.put(keys[0], "v")

  key = keys[if fault.is_same_key { 0 } else { 1 }]
  hash = table.hash(keys[if fault.is_same_hash { 0 } else { 1 }])
  table.force(fault.slot, Record { hash, key, value: "v" })
  table.commit()
  _ = table.check() catch Damage(found) {
    expect found == fault.damage
    return
  }

  panic("the fault wasn't found")
}

test "check finds a record that's missing" {
  var table = roomy_file()
  table.put("k", "v")
  table.commit()
  Fs.files["f"][4096..8192].copy_from(headers.Tally { commits: 1, records: 2 }.block())
  _ = take table
  expect HashFile.open("f", :reader).check() fails Damage.count

  // Growth doesn't cover that up.
  table = HashFile.open("f", :writer)
  expect table.grow(:fullness) fails Damage.count
}

test "check finds a search that's one slot too long" {
  var table = roomy_file()
  keys = table.keys_at(5, 5)
  for key in keys[..4] { table.put(key, "v") }
  table.force(9, Record { hash: table.hash(keys[4]), key: keys[4], value: "v" })
  table.commit()
  expect table.check() fails Damage.misplaced(9)
}

test "a page from a commit that the tally doesn't know is reported" {
  var table = roomy_file()
  table.put("k", "old")
  table.commit()
  tally = copy Fs.files["f"][4096..8192]
  table.put("k", "new")
  table.commit()
  _ = take table
  Fs.files["f"][4096..8192].copy_from(tally)

  table = HashFile.open("f", :reader)
  expect table.check() fails Damage.log
  expect table.get("k") fails Damage.log
}

// The plain way to read a whole file, one record at a time.
fn HashFile.plain_stats(edit self) -> Stats {
  var by_distance = List<Int>(), first_free = 0, latest_home = 0
  for slot in 0..@file.header.slot_count() {
    home = @resident(slot) else continue
    if home < latest_home or slot != placement.rebuilt_slot(home, first_free) {
      fail Damage.misplaced(slot)
    }

    if search_length(home, slot) > @file.header.settings.max_search { fail Damage.misplaced(slot) }
    by_distance.grow_to(max(by_distance.size, slot - home + 1), 0)
    by_distance[slot - home] += 1
    (first_free, latest_home) = (slot + 1, home)
  }

  var measured = Stats.new(@file.header)
  measured.add(by_distance)
  measured
}

fn outcome(report: fn() -> Text fails Damage | io.Error) -> Text {
  report() catch Damage(damage) { "{damage}" }
}

type Slot = Int where 0 <= it < 20

test "windows of any size see what a plain reading does, even if a record is astray" (
  keys: List<u8>,
  stray: (Slot, u64)?,
  pages: u8,
) {
  var table = roomy_file()
  for key in keys.first_items(40) { table.put([key], "v") }
  if stray is some((slot, hash)) { table.force(slot, Record { hash, key: "xx", value: "" }) }

  table.commit()
  share = 4096 * (1 + Int(pages) % 20)
  expect outcome(() => surveys.measure(table.file, share).report())
    == outcome(() => table.plain_stats().report())
  if stray is none {
    expect surveys.check(table.file, share) == table.file.tally.records
  }
}

test "what a reader sees of a rebuilt file stays, even if the rebuild never synced its name" {
  var table = small_file(1, 100, 8)
  table.put("k", "v")
  table.commit()
  sim.set_max_delay(0ms)  // So the new file is synced just once, before its name is.
  Disk.syncs_before_failure = 1
  expect table.grow(:fullness) fails io.Error { .. }
  Disk.syncs_before_failure = none
  _ = take table

  expect HashFile.open("f", :reader).file.header.homes == 8
  Disk.restart(each(0..4))
  expect HashFile.open("f", :reader).file.header.homes == 8
}
