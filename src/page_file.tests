import sim
import system { FakeDisk }

with Fs, Disk, FileInfo, FileControl = FakeDisk.new()

// Four pages of four slots.
fn create_small() {
  settings = headers.Settings { key_size: 1, value_size: 1000, max_fill: 100, max_search: 4 }
  create("f", Header { settings, seed: [0; 16], homes: 12 })
}

fn PageFile.key_at(edit self, slot: Size) -> u8? {
  @load(slot)
  @record(slot).map(found => found.key[0])
}

// Visits every record in order of slot.
fn PageFile.each_record<E>(self, visit: fn(Size, Record) fails E) {
  var records = 0
  for number in 0..@header.page_count() {
    page = @read_page(number)
    for slot in 0..@shape.slots {
      record = page.record(slot) else continue
      visit(number * @shape.slots + slot, record)
      records += 1
    }
  }

  if records != @tally.records { fail Damage.count }
}

test "a new file has only empty slots" {
  create_small()
  var file = PageFile.open("f", :reader)
  expect file.tally == Tally { commits: 0, records: 0 }
  for slot in 0..16 { expect file.key_at(slot) is none }
  expect file.key_at(16) fails Damage.page(3)
}

test "a file is never made over another" {
  Fs.files["f"] = [1]
  expect create_small() fails io.Error { reason: :exists, .. }
  expect PageFile.open("f", :writer) fails Damage.not_a_hash_file
  expect Fs.files["f"] == [1]
}

test "damage is reported where it's met" {
  create_small()
  Fs.files["f"][3 * 4096 + 100] ^= 1
  var file = PageFile.open("f", :reader)
  expect file.key_at(3) is none
  expect file.key_at(4) fails Damage.page(1)
  expect file.each_record((_, _) => {}) fails Damage.page(1)

  Fs.files["f"][4096 + 13] ^= 1
  expect PageFile.open("f", :reader) fails Damage.header
  Fs.files["f"].truncate(5 * 4096)
  expect PageFile.open("f", :reader) fails Damage.cut_short
}

fn PageFile.arrive(edit self, direction: Direction, first: Size, last: Size, key: u8?) {
  for slot in first..=last { @load(slot) }
  byte = key else return @shift(direction, first, last, none)
  @shift(direction, first, last, Record { hash: 0, key: [byte], value: List.filled(1000, byte) })
}

// The slots as a reader finds them, with a dot for each empty one.
fn saved_slots() -> Text {
  file = PageFile.open("f", :reader)
  var slots = List.filled(16, u8('.'))
  file.each_record((slot, record) => {
    expect record.value == List.filled(1000, record.key[0])
    slots[slot] = record.key[0]
  })

  expect file.tally.records == slots.count(key => key != '.')
  slots.utf8_lossy()
}

type Slot = Int where 0 <= it < 16
type Action = shift(Direction, Slot, Slot, key: u8?) | commit | reopen

test "shifts across pages agree with a plain list" (actions: List<Action>) {
  create_small()
  var model = List<u8?>.filled(16, none), saved = copy model
  var file = PageFile.open("f", :writer)
  for action in actions {
    match action {
      :shift(direction, a, b, key) => {
        (low, high) = (min(a, b), max(a, b))
        file.arrive(direction, low, high, key)
        (leaves, arrives) = if direction is :forward { (high, low) } else { (low, high) }
        _ = model.remove(leaves)
        model.insert(arrives, key)
      }
      :commit => {
        file.commit()
        saved = model
      }
      :reopen => {
        _ = take file
        file = PageFile.open("f", :writer)
        model = saved
      }
    }

    for slot, key in model { expect file.key_at(slot) == key }
    expect file.tally.records == model.count(key => key is not none)
  }
}

const before_shift = "..abcdefghijk..."

fn create_with_run() {
  create_small()
  var file = PageFile.open("f", :writer)
  for slot, key in before_shift.bytes {
    if key != '.' { file.arrive(:forward, slot, slot, key) }
  }

  file.commit()
}

// Rewrites a record as it is, which leaves a block for the next log.
fn keep_block() {
  var file = PageFile.open("f", :writer)
  file.arrive(:forward, 2, 2, 'a')
  file.commit()
}

// The first two cross all four pages. The last crosses three, so its log fits in the kept block.
table Change | direction: Direction | first: Size | last: Size | key: u8? | after: Str {
  insert     | :forward             | 3           | 13         | 'X'      | "..aXbcdefghijk.."
  delete     | :back                | 3           | 12         | none     | "..acdefghijk...."
  short      | :forward             | 6           | 13         | 'X'      | "..abcdXefghijk.."
}

// Commits the shifts as a long log, with a piece for every two pages.
fn commit_as_long(take changed: PageFile) {
  var pieces = List<List<u8>>()
  for numbers in changed.unsaved.keys().sorted().chunks(2) {
    var piece = patches.Piece.new()
    for number in numbers {
      var page = copy changed.cache[number]
      page.seal(number, changed.tally.commits + 1)
      piece.begin_page(number, page.checksum())
      for step in changed.unsaved[number] {
        for patch in [step.order, step.cell] { piece.add_bytes(patch.at, patch.bytes) }
      }

      piece.end_page()
    }

    pieces.push(piece.into_bytes())
  }

  records = changed.tally.records
  _ = take changed
  PageFile.open("f", :writer).commit_long(records, pieces, (_, piece, _) => copy piece)
}

type LogKind = steps | long

// Returns whether the change was acknowledged.
fn make(change: Change, kind: LogKind = :steps) -> Bool {
  {
    var file = PageFile.open("f", :writer)
    file.arrive(change.direction, change.first, change.last, change.key)
    if kind is :long { commit_as_long(file) } else { file.commit() }
  } catch _ {
    return false
  }

  true
}

fn expect_whole(change: Change, is_acknowledged: Bool) {
  slots = saved_slots()
  expect slots == change.after or (slots == before_shift and not is_acknowledged)

  // What a reader has seen stays.
  Disk.restart(0)
  expect saved_slots() == slots
}

test "a power cut in a shift, and one in its recovery, lose and double nothing" {
  change = each(Change.all)
  create_with_run()
  if each(false, true) { keep_block() }
  Disk.power_loss_after = each(0..9)
  is_acknowledged = make(change)
  Disk.restart(each(0..6))

  Disk.power_loss_after = each(1..6)
  _ = PageFile.open("f", :writer) catch io.Error(_) {}
  Disk.restart(each(0..4))
  expect_whole(change, is_acknowledged)
}

test "a write or a sync that fails, and then a power cut in recovery, lose and double nothing" {
  change = each(Change.all)
  create_with_run()
  if each(false, true) { keep_block() }
  Fs.failing_changes = [each(0..8)]
  is_acknowledged = make(change)
  Fs.failing_changes = []

  Disk.power_loss_after = each(1..7)
  _ = PageFile.open("f", :writer) catch io.Error(_) {}
  Disk.restart(each(0..6))
  expect_whole(change, is_acknowledged)
}

// Leaves the file as a kill would, with the whole log and only the first pages written.
fn kill_in_shift(pages_written: Size, kind: LogKind) {
  create_with_run()
  old_file = copy Fs.files["f"]
  Disk.resize.answer_next(:failed(:denied))
  expect not make(:insert, kind)

  (unwritten, log_at) = ((2 + pages_written) * 4096, old_file.size)
  Fs.files["f"][unwritten..log_at].copy_from(old_file[unwritten..])
  Fs.files["f"][4096..8192].copy_from(old_file[4096..8192])
}

test "recovery finishes a shift that has reached any page" {
  pages_written = each(0..=4)
  kill_in_shift(pages_written, each(LogKind.all))
  expect saved_slots() == if pages_written == 0 { before_shift } else { Change.insert.after }
  expect Fs.files["f"].size == 6 * 4096
}

test "recovery finishes a shift that has only reached the tally" {
  kill_in_shift(0, each(LogKind.all))
  is_torn = each(false, true)
  Fs.files["f"][4096..8192].copy_from(Tally { commits: 2, records: 12 }.block())
  if is_torn { Fs.files["f"][4096] ^= 1 }
  expect saved_slots() == Change.insert.after
}

test "the log holds one record for each page, and not each record that moved" {
  kill_in_shift(0, :steps)
  expect 4 * 1013 < Fs.files["f"].size - 6 * 4096 < 4 * 1013 + 300
}

test "a log that's torn in the middle is forgotten, if no page has been touched" {
  kill_in_shift(0, each(LogKind.all))
  offset = each(50, 3000)
  Fs.files["f"][6 * 4096 + offset] ^= 1
  expect saved_slots() == before_shift
}

test "half a shift whose log is damaged is reported" {
  kill_in_shift(2, each(LogKind.all))
  Fs.files["f"][6 * 4096 + 50] ^= 1
  expect saved_slots() fails Damage.log
}

test "recovery doesn't hide damage to a page that it rewrites" {
  kill_in_shift(2, each(LogKind.all))
  Fs.files["f"][4 * 4096 + 100] ^= 1
  expect saved_slots() fails Damage.page(2)
}

// What a crash, and any damage after it, may leave of a page that a commit changes.
type PageFate = unwritten | written | torn | unwritten_and_flipped | written_and_flipped | zeroed

// A stale log is that of the commit before.
type LogFate = whole | flipped | zeroed | cut | stale

// Leaves the file with what these say of a shift that crosses all four pages.
fn wreck(fates: [PageFate], has_new_tally: Bool, log: LogFate, kind: LogKind) {
  kill_in_shift(0, kind)
  var contents = copy Fs.files["f"]
  _ = Fs.files.swap_remove("f")
  kill_in_shift(4, kind)
  for number, fate in fates {
    edit page = contents[(2 + number) * 4096..][..4096]
    written = Fs.files["f"][(2 + number) * 4096..][..4096]
    match fate {
      :unwritten | :unwritten_and_flipped => {}
      :written | :written_and_flipped => page.copy_from(written)
      :torn => page[..4070].copy_from(written[..4070])
      :zeroed => page.fill(0)
    }

    // No step covers this byte.
    if fate is :unwritten_and_flipped | :written_and_flipped { page[4070] ^= 1 }
  }

  if has_new_tally {
    contents[4096..8192].copy_from(Tally { commits: 2, records: 12 }.block())
  }

  match log {
    :whole => {}
    :flipped => contents[6 * 4096 + 50] ^= 1
    :zeroed => contents[6 * 4096..].fill(0)
    :cut => contents.truncate(7 * 4096)
    :stale => {
      contents.truncate(6 * 4096)
      contents.extend(frames.wrap(bytes.encode(CommitLog { tally: Tally {}, pages: [] })))
    }
  }

  Fs.files["f"] = contents
}

// A page's slots as a reader finds them, or none if it's told that this page is damaged.
fn saved_page(number: Size) -> Text? {
  var file = PageFile.open("f", :reader)
  keys = List.filled_by(4, at => file.key_at(4 * number + at) else '.') catch Damage(damage) {
    expect damage == :page(number)
    return none
  }

  keys.utf8_lossy()
}

test "whatever is left of a commit, the healthy pages show all of it or none, and can be changed" (
  fates: [PageFate; 4],
  has_new_tally: Bool,
  log: LogFate,
  kind: LogKind,
  is_read_only: Bool,
) {
  wreck(fates, has_new_tally, log, kind)
  if log is not :whole {
    // This is half a change that can't be finished.
    if fates.has(:written) and not has_new_tally {
      expect PageFile.open("f", each(Access.all)) fails Damage.log
      return
    }

    // So is this, but nothing shows it. NOTES.md has it as a limit.
    if fates.has(:unwritten) and has_new_tally { return }

    // There's nothing to finish, so reading needs no permission to write.
    if is_read_only { file_details.chmod("f", 0o444) }
  }

  is_made = has_new_tally or (log is :whole and (fates.has(:written) or fates.has(:torn)))
  slots = if is_made { Change.insert.after } else { before_shift }
  for number, fate in fates {
    if fate is :unwritten | :written or (fate is :torn and log is :whole) {
      expect saved_page(number) == slots[4 * number..][..4]
    } else {
      expect saved_page(number) is none
    }
  }

  file_details.chmod("f", 0o644)
  for number, fate in fates {
    if fate is not (:unwritten | :written) { continue }
    var file = PageFile.open("f", :writer)
    file.arrive(:forward, 4 * number, 4 * number, 'Y')
    file.commit()
    _ = take file
    expect saved_page(number) == "Y" + slots[4 * number + 1..][..3]
  }
}

test "recovery doesn't pass over a page that it can't finish, if that would then be believed" {
  create_small()
  empty = copy Fs.files["f"]
  _ = Fs.files.swap_remove("f")
  kill_in_shift(2, each(LogKind.all))
  Fs.files["f"][4 * 4096..5 * 4096].copy_from(empty[4 * 4096..5 * 4096])
  expect PageFile.open("f", :reader) fails Damage.page(2)
}

test "a short log's block is kept, and a long log's are cut off" {
  create_with_run()
  expect make(:short)
  expect saved_slots() == Change.short.after
  expect Fs.files["f"][6 * 4096..] == headers.padded(copy idle_mark.bytes)
  expect make(:delete)
  expect Fs.files["f"].size == 6 * 4096
}

test "a block whose first sync failed isn't kept" {
  create_with_run()
  Disk.syncs_before_failure = 1  // The folder's comes first.
  expect not make(:short)
  Disk.syncs_before_failure = none
  if each(false, true) { Disk.drop_cache() }
  expect saved_slots() == before_shift
  expect Fs.files["f"].size == 6 * 4096
}

// A long commit has more operations, which are tried with fewer ways to tear each.
test "a power cut or a failure in a long commit, and a cut in its recovery, lose and double nothing" {
  create_with_run()
  if each(false, true) { keep_block() }
  (step, is_failure) = (each(0..14), each(false, true))
  if is_failure { Fs.failing_changes = [step] } else { Disk.power_loss_after = step }
  is_acknowledged = make(:insert, :long)
  Fs.failing_changes = []
  if not is_failure { Disk.restart(each(0..4)) }

  Disk.power_loss_after = each(1..7)
  _ = PageFile.open("f", :writer) catch io.Error(_) {}
  Disk.restart(each(0..3))
  expect_whole(:insert, is_acknowledged)
}

// What someone else may do to the name f, which no lock prevents.
type Meddling = move_over | move_away | remove | link_elsewhere

fn meddle(meddling: Meddling) {
  match meddling {
    :move_over => io.rename("other", "f")
    :move_away => io.rename("f", "away")
    :remove => io.remove("f")
    :link_elsewhere => {
      io.rename("f", "away")
      file_details.make_symlink("other", "f")
    }
  }
}

fn visible_files() -> List<(Text, List<u8>)> {
  io.list_names(".")
    .filter(name => not name.starts_with("."))
    .map(name => { (copy name, io.read("./{name}")) })
}

test "a file that loses its name, before or as it's rebuilt, leaves every name as it finds it" {
  (meddling, is_during) = (each(Meddling.all), each(false, true))
  create_with_run()
  io.save("other", "someone else's")
  file = PageFile.open("f", :writer)
  if not is_during { meddle(meddling) }

  var found = visible_files()
  expect file.replace(file.header, 0, _ => {
    if is_during { meddle(meddling) }
    found = visible_files()
  }) fails io.Error { reason: :changed, .. }

  expect visible_files() == found and io.list_names(".").size == found.size
}

// Someone who comes a while after the last, and stays a while. One with patience is killed once it
// has waited that long.
type Millis = Int where 2 <= it <= 60
data Visitor { access: Access, after: Millis, stays: Millis, patience: Millis? }
type Visitors = List<Visitor> where it.size <= 12

data Stay { start: MonotonicTime, end: MonotonicTime }

// Returns none if the visitor was killed.
fn visit(visitor: Visitor, delay: Duration) -> Stay? {
  _ = tasks.sleep(delay)
  patience = if visitor.patience is some(millis) { millis * 1ms } else { 5s }
  _file = tasks.limit_waits(patience, () => PageFile.open("f", visitor.access)) catch io.Error(_) {
    expect visitor.patience is not none
    return none
  }

  start = Clock.monotonic()
  _ = tasks.sleep(visitor.stays * 1ms)
  Stay { start, end: Clock.monotonic() }
}

test "readers and writers go in the order that they came, and wait only while the file is in use" (
  visitors: Visitors,
) {
  sim.set_max_delay(0ms)
  create_small()
  start = Clock.monotonic()
  delays = List.filled_by(visitors.size, n => visitors[..n + 1].sum(visitor => visitor.after) * 1ms)
  stays = tasks.map(List.filled_by(visitors.size, n => n), n => visit(visitors[n], delays[n]))
  for later, visitor in visitors {
    stay = stays[later] else continue
    var is_due = start + delays[later]
    for other, rival in visitors {
      if other == later or (visitor.access is :reader and rival.access is :reader) { continue }
      if stays[other] is some(theirs) {
        expect theirs.end <= stay.start or stay.end <= theirs.start
        if other < later and rival.access != visitor.access { expect theirs.end <= stay.start }
        if theirs.end <= stay.start { is_due = max(is_due, theirs.end) }
      } else if other < later {
        is_due = max(is_due, start + delays[other] + (rival.patience else 0) * 1ms)
      }
    }

    expect stay.start <= is_due + 5ms
  }
}

test "another program's lock on all the file's bytes holds nobody up" {
  create_small()
  other = io.open_to_write("f")
  expect Disk.lock(other.handle, 1 << 60, 1 << 61, each(:shared, :exclusive)) is :done
  visitors = [Access.reader, :writer, :reader].map(access => {
    Visitor { access, after: 2, stays: 9, patience: none }
  })

  expect tasks.map(visitors, visitor => visit(visitor, 0s)).all(stay => stay is not none)
}

test "where the file's lock shows as one on its bytes, a waiter keeps no place" {
  sim.set_max_delay(0ms)
  create_small()
  reader = PageFile.open("f", :reader)
  expect Disk.lock(reader.file.handle, 0, 1, :shared) is :done
  _ = tasks.all(
    () => {
      _ = tasks.sleep(9ms)
      expect not is_any_taken(reader.file, Access.writer.queue_at(), places)
      reader.let_go()
    },
    () => PageFile.open("f", :writer).access,
  )
}
