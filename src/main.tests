// These tests run the real main on a simulated machine.
import cli
import server/scenarios {
  CommandResult, HostProcess, becomes_true, set_disk_fault, check_all_or_nothing, check_concurrent,
  main_host, read_file_bytes, run_command, start_command, write_file,
}
import shlex
import sim
import system { Stdout }
import tasks
import ./intake

fn prints(stdout: Str) -> CommandResult { CommandResult { stdout } }

fn refuses(exit_code: Int, message: Str) -> CommandResult {
  CommandResult { exit_code, stderr: "flathash: {message}\n" }
}

// Commas stand for newlines.
fn lines_of(list: Str) -> Text { list.replace(",", "\n") + "\n" }

fn batch_of(list: Str) -> CommandResult { run_command("batch f", input: lines_of(list)) }

fn stops(answers: Str, exit_code: Int, message: Str) -> CommandResult {
  CommandResult { ..refuses(exit_code, message), stdout: lines_of(answers) }
}

fn contents_of(path: Str) -> List<u8> { read_file_bytes(path) else panic("the file was made") }

fn copy_file(from: Str, to: Str) { write_file(to, contents_of(from)) }

// Damages the file f.
fn flip_byte(at: Size, bits: u8 = 1) {
  var contents = contents_of("f")
  contents[at] ^= bits
  write_file("f", contents)
}

fn flip_stored_value(value: Str) {
  flip_byte(contents_of("f").find_bytes(value) else panic("the value was put"))
}

// The file "plain" starts as a copy of f, and is then changed in the plain way.
fn expect_same_reports() {
  for report in ["dump", "stats", "check"] {
    expect run_command("{report} f") == run_command("{report} plain")
  }
}

// Starts with an empty file f, which `create` makes with these options.
fn with_file(options: Str, scene: fn()) {
  scenarios.run(main, autostart: false, other_programs: name => other_program(name), () => {
    expect run_command("create f {options}") == prints("")
    scene()
  })
}

// Starts with a file f that holds k0=v0, k1=v1 and so on. Its pages have four slots, and it's full
// when it has 4, 8 or 16 records.
fn with_records(count: Size, scene: fn()) {
  with_file("--key-size 4 --value-size 990 --max-fill 100", () => {
    for n in 0..count { expect run_command("put f k{n} v{n}") == prints("") }
    scene()
  })
}

// The programs that a scene has beside main. Each takes its settings as arguments.
fn other_program(name: Str) -> u8 {
  match name {
    "small_batch" => small_batch()
    "small_dump" => small_dump()
    "slowly_read_main" => with Stdout = SlowOutput {} { main() }
    "slowly_read_small_dump" => with Stdout = SlowOutput {} { small_dump() }
    else => panic("there's no such program")
  }
}

data SmallBatch { memory: Size, parcel_input: Size = 30 }
data SmallDump { max_held: Size, share: Size = 8192 }

SmallBatch is cli.Cli
SmallDump is cli.Cli

// A batch on f whose parcels have a few lines each, so that even a short input is swept.
fn small_batch() -> u8 {
  SmallBatch { memory, parcel_input } = cli.read<SmallBatch>("small_batch") catch e {
    return cli.report(e)
  }

  sizes = intake.Sizes { min_lines: 1, parcel_input, bucket_bits: 3, share: 8 * 4096, memory }
  exit_code_of(() => batch.run("f", sizes))
}

// A dump of f that's made in many parts, and holds few of them in memory.
fn small_dump() -> u8 {
  options = cli.read<SmallDump>("small_dump") catch e { return cli.report(e) }
  exit_code_of(() => dumps.print("f", options.max_held, options.share))
}

// Output whose reader takes a minute over each write.
type SlowOutput {}

SlowOutput is Stdout {
  fn write(self, data: [u8]) { Stdout.write(data) }

  fn flush(self) -> Stdout.flush { Stdout.flush() }

  fn write_unbuffered(self, data: [u8], more_ms: Int) -> Stdout.write_unbuffered {
    _ = tasks.sleep(60s)
    Stdout.write_unbuffered(data, more_ms)
  }
}

// The ways to run a batch on f. With less memory, it takes more turns.
table Batcher  | program: Str  | arguments: Str {
  usual        | "main"        | "batch f"
  sweeps       | "small_batch" | "--memory 1048576"
  short_sweeps | "small_batch" | "--memory 20000"
}

fn Batcher.run(self, input: Str) -> CommandResult {
  run_command(@arguments, input: input, program: @program)
}

// Starts with an empty file f, whose pages have four slots.
fn with_sweeps(options: Str, scene: fn()) {
  sim.set_max_delay(0ms)  // A slow read would end each turn after its first parcel.
  with_file("--key-size 4 --value-size 990 {options}", scene)
}

test "put, get and delete" with scenarios {
  with_records(2, () => {
    expect run_command("get f k1") == prints("v1\n")
    expect run_command("put f k1 -50%") == prints("")
    expect run_command("get f k1") == prints("-50%\n")
    expect run_command("delete f k1") == prints("")
    expect run_command("get f k1") == refuses(1, "no such key")
    expect run_command("delete f k1") == refuses(1, "no such key")
    expect run_command("get f k0") == prints("v0\n")
  })
}

test "a key or a value may look like a request for help" with scenarios {
  with_records(1, () => {
    expect run_command("put f k0 --help") == prints("")
    expect run_command("get f k0") == prints("--help\n")
    expect run_command("get f -h") == refuses(1, "no such key")
    expect run_command("delete f -h") == refuses(1, "no such key")
    expect run_command("put --help").stdout.starts_with("usage: flathash put FILE")
  })
}

// A word of the kind that a command line may give a meaning of its own.
fn any_word() -> Text {
  dashes = sim.one_of(["-", "--", "+", "@"])
  dashes + sim.one_of(["", "h", "help", "help=x", "hh", "version", "key-size", "3", " x"])
}

test "whatever they look like, a key and a value are taken as they are" (has_separator: Bool)
    with scenarios {
  with_file("--key-size 16 --value-size 16", () => {
    file = if has_separator { "f --" } else { "f" }
    for _ in 0..4 {
      (key, value) = (any_word(), any_word())
      expect run_command("put {file} {shlex.join([key, value])}") == prints("")
      expect run_command("get {file} {shlex.join([key])}") == prints("{value}\n")
      expect run_command("delete {file} {shlex.join([key])}") == prints("")
      expect run_command("dump f") == prints("")
    }
  })
}

test "mistakes, and their exit codes" with scenarios {
  with_records(1, () => {
    expect run_command("put f toolong v")
      == refuses(2, "the key is longer than this file's 4 bytes")
    for operands in ["", "k0", "k0 a b", "-- k0 a b"] {
      expect run_command("put f {operands}") == refuses(2, "expected FILE KEY VALUE (see --help)")
    }

    for command in ["get f", "get f k0 k0", "delete f", "delete f k0 -h"] {
      expect run_command(command) == refuses(2, "expected FILE KEY (see --help)")
    }

    expect run_command("create g --key-size 0 --value-size 1").exit_code == 2
    expect run_command("put g k v") == refuses(3, "\"g\": no such file or folder")
    expect run_command("create f --key-size 1 --value-size 1").exit_code == 3
    expect run_command("get f k0") == prints("v0\n")

    write_file("notes", "hello")
    expect run_command("put notes k v")
      == refuses(4, "the file can't be used: it isn't a flat hash file")
    expect read_file_bytes("notes") == copy "hello".bytes
  })
}

test "add stores and prints the sum, and takes its arguments as put does" with scenarios {
  with_records(0, () => {
    expect run_command("add f n -5") == prints("-5\n")
    expect run_command("add f -- n +012") == prints("7\n")
    expect run_command("get f n") == prints("7\n")
    expect run_command("add f -h -0") == prints("0\n")
    expect run_command("get f -h") == prints("0\n")
    expect run_command("add f -- 3") == prints("3\n")
    expect run_command("add --help").stdout.starts_with("usage: flathash add FILE")
  })
}

test "a bad add says why, and changes nothing" with scenarios {
  (operands, message) = each(
    ("n", "expected FILE KEY AMOUNT (see --help)"),
    ("n 1 2", "expected FILE KEY AMOUNT (see --help)"),
    ("n 1.5", "the amount isn't a 64-bit whole number"),
    ("n ''", "the amount isn't a 64-bit whole number"),
    ("n -9223372036854775809", "the amount isn't a 64-bit whole number"),
    ("'' 1", "a key can't be empty"),
    ("long 1", "the key is longer than this file's 1 bytes"),
    ("e 1", "the stored value isn't a 64-bit whole number"),
    ("n 9223372036854775807", "the sum doesn't fit in 64 bits"),
    ("n 1", "the sum is longer than this file's 2 bytes"),
    ("x -10", "the sum is longer than this file's 2 bytes"),
  )

  with_file("--key-size 1 --value-size 2", () => {
    expect batch_of("put n 99,put e ") == prints("ok\nok\n")
    before = read_file_bytes("f")
    expect run_command("add f {operands}") == refuses(2, message)
    expect read_file_bytes("f") == before
  })
}

test "an add doesn't take a damaged page's key for one that isn't there" with scenarios {
  with_records(1, () => {
    flip_stored_value("v0")
    result = run_command("add f k0 1")
    expect result.exit_code == 4 and result == run_command("get f k0")
  })
}

test "stats and check" with scenarios {
  with_records(0, () => {
    expect run_command("stats f").stdout.ends_with("mean distance: 0.00\n")
    expect run_command("put f k v") == prints("")
    expect run_command("stats f").stdout.ends_with("mean distance: 0.00\ndistance 0: 1\n")
    expect run_command("check f") == prints("ok: 1 record\n")
  })
}

// The nine pages of a new file end here. The block that's kept for a log follows, and has no data.
const kept_block_at = (2 + 9) * 4096

test "a changed byte in the kept block does no harm" with scenarios {
  with_records(3, () => {
    expect contents_of("f").size == kept_block_at + 4096
    flip_byte(kept_block_at + each(0, 4095))
    expect run_command("check f") == prints("ok: 3 records\n")
    expect run_command("put f k1 other") == prints("")
    expect run_command("get f k1") == prints("other\n")
  })
}

test "a changed byte is reported, or else changes no answer" (position: u16, flip: u8)
    with scenarios {
  with_records(3, () => {
    at = Int(position) % contents_of("f").size
    flip_byte(at, flip)

    is_reported = run_command("check f").exit_code == 4
    if at < kept_block_at {
      expect is_reported or flip == 0 or at < 2 * 4096
    } else {
      expect not is_reported
    }

    for n in 0..3 {
      answer = run_command("get f k{n}")
      expect answer == prints("v{n}\n") or (is_reported and answer.exit_code == 4)
    }
  })
}

// Starts with a file f that holds k1=1 to k1000=1000 in 33 pages, and a block that's kept for a
// log.
fn with_thousand_records(scene: fn()) {
  with_file("--key-size 16 --value-size 32", () => {
    puts = List.filled_by(1000, n => "put k{n + 1} {n + 1}\n").join("")
    expect run_command("batch f", input: puts).exit_code == 0
    expect run_command("put f k1 1") == prints("")
    scene()
  })
}

test "zeroing a file's last page and its kept block leaves the other pages usable" with scenarios {
  with_thousand_records(() => {
    var contents = contents_of("f")
    expect contents.size == (2 + 33 + 1) * 4096
    contents[34 * 4096..].fill(0)
    write_file("f", contents)
    expect run_command("get f k1") == prints("1\n")
    expect run_command("add f k1 1") == prints("2\n")
    expect run_command("check f") == refuses(4, "the file can't be used: page 32 is damaged")
  })
}

test "a damaged page and then a log that can't be written leave the other pages usable"
    with scenarios {
  with_thousand_records(() => {
    flip_byte((2 + 5) * 4096 + 100)
    sound =
      List.filled_by(100, n => n + 1).filter(n => run_command("get f k{n}") == prints("{n}\n"))
    expect sound.size > 80

    main_host().edit_disk(disk => { disk.free_bytes = 4096 })
    puts = sound.map(n => "put k{n} new\nput k{n} newer\n").join("")
    expect run_command("batch f", input: puts).exit_code == 3
    expect run_command("batch f", input: sound.map(n => "get k{n}\n").join(""))
      == prints(sound.map(n => "value {n}\n").join(""))
    expect run_command("put f k{sound[0]} new") == prints("")
    expect run_command("check f") == refuses(4, "the file can't be used: page 5 is damaged")
  })
}

fn reads(count: Size) -> List<Text> {
  List.filled_by(count, n => "get f k{n}") + ["get f new", "check f", "dump f"]
}

// With eight records in eight homes, runs are long, and the next record makes the file grow.
table Change | records: Size | command: Str {
  insert     | 7             | "put f new v"
  replace    | 8             | "put f k3 other"
  delete     | 8             | "delete f k1"
  grow       | 8             | "put f new v"
}

test "whatever fails, a change happens wholly or not at all" with scenarios {
  change = each(Change.all)
  with_records(change.records, () => {
    check_all_or_nothing(change.command, reads: reads(change.records))
  })
}

test "whatever fails, a new file is whole or missing" with scenarios {
  with_records(0, () => {
    check_all_or_nothing("create g --key-size 1 --value-size 1", reads: ["get g k"])
  })
}

// The file is full, so a new key makes it grow while the other command waits.
table Concurrent | command: Str {
  grow           | "put f new v"
  grow_too       | "put f k4 v"
  replace        | "put f k1 other"
  delete         | "delete f k1"
  get            | "get f k1"
}

test "two commands at once act as if one ran after the other" with scenarios {
  (first, second) = (each(Concurrent.all), each(Concurrent.all))
  with_records(4, () => check_concurrent(first.command, second.command, reads: reads(5)))
}

// The first to come makes the file grow, and the other mustn't get in before its sum is stored.
test "an add and another change to its key act as if one ran after the other" with scenarios {
  set_time_limit(120s)
  other = each("add f new 20", "put f new 300")
  with_records(4, () => check_concurrent("add f new 1", other, reads: reads(4)))
}

test "a batch answers each line, and a dump can be loaded again" with scenarios {
  with_records(1, () => {
    input = "put a%20b %00 %ff\nget a%20b\nget x\ndelete k0\ndelete k0\n"
    expect run_command("batch f", input: input)
      == prints("ok\nvalue %00%20%FF\nmissing\nok\nmissing\n")

    dumped = run_command("dump f")
    expect dumped == prints("put a%20b %00%20%FF\n")
    expect run_command("create g --key-size 3 --value-size 3") == prints("")
    expect run_command("batch g", input: dumped.stdout) == prints("ok\n")
    expect run_command("dump g") == dumped
    expect run_command("batch missing").exit_code == 3
  })
}

test "a batch stops at a bad line, and keeps what came before" with scenarios {
  (rest, message) = each(
    ("put b\nput c 3\n", "expected put KEY VALUE, add KEY AMOUNT, get KEY or delete KEY"),
    ("put toolong 2\nput c 3\n", "the key is longer than this file's 4 bytes"),
    ("put b 2", "it has no newline, so it may have been cut short"),
  )
  with_records(0, () => {
    expect run_command("batch f", input: "put a 1\n{rest}")
      == CommandResult { ..refuses(2, "line 2: {message}"), stdout: "ok\n" }
    expect run_command("dump f") == prints("put a 1\n")
  })
}

test "a line that's too long is refused, even if it comes all at once" with scenarios {
  with_records(0, () => {
    expect run_command("batch f", input: "get {"x".repeat(400_000)}\nput k v\n")
      == refuses(2, "line 1: it's longer than any request")
  })
}

test "how its input is divided makes no difference to a batch, even at the longest line"
    with scenarios {
  longest = "put  \r\n".size + 2 * "%FF".size * 65_535
  (excess, earlier, held_back) = (each(0, 1, 2), each(0, 1000), each(0, 1, 2))
  with_records(0, () => {
    input = "get k\n".repeat(earlier) + "get {"x".repeat(longest + excess - 5)}\n"
    process = start_command("batch f")
    process.type_text(input[..input.size - held_back])
    _ = tasks.sleep(5s)
    if held_back > 0 { process.type_text(input[input.size - held_back..]) }
    process.close_input()
    expect process.wait_for_exit(9s) == if excess == 0 { 0 } else { 2 }
    expect process.stdout() == "missing\n".repeat(earlier + Int(excess == 0))
  })
}

test "a batch answers as lines arrive, and lets others in while it waits" with scenarios {
  with_records(0, () => {
    process = start_command("batch f")
    process.type_text("put a 1\nget")
    expect becomes_true(1s, () => process.stdout() == "ok\n")

    for n in 0..6 { expect run_command("put f k{n} v{n}") == prints("") }
    process.type_text(" k5\n")
    expect becomes_true(1s, () => process.stdout() == "ok\nvalue v5\n")
    process.close_input()
    expect process.wait_for_exit(1s) == 0
    expect run_command("check f") == prints("ok: 7 records\n")
  })
}

test "a batch doesn't wait for more after a lone request" with scenarios {
  sim.set_max_delay(0ms)
  with_records(1, () => {
    process = start_command("batch f")
    for _ in 0..50 {
      printed = process.stdout().size
      process.type_text("get k0\n")
      _ = tasks.sleep(900us)
      expect process.stdout()[printed..] == "value v0\n"
    }

    process.close_input()
    expect process.wait_for_exit(1s) == 0
  })
}

// Starts a batch on a disk whose syncs take this long. A turn with a change has three of them.
fn with_slow_batch(sync_time: Duration, scene: fn(HostProcess)) {
  sim.set_max_delay(0ms)
  with_records(1, () => {
    set_disk_fault(:slow(sync_time))
    process = start_command("batch f")
    scene(process)
    process.close_input()
    expect process.wait_for_exit(60s) == 0
  })
}

type BurstKind = puts | adds | groups

// It's about 5 KB.
fn burst_of(kind: BurstKind) -> Text {
  match kind {
    :puts => "put k0 {"v".repeat(990)}\n".repeat(5)
    :adds => "add n {"0".repeat(990)}\n".repeat(5)
    :groups => "begin\nput k0 {"v".repeat(990)}\ncommit\n".repeat(5)
  }
}

fn commits_of_f() -> u64 {
  (headers.Tally.parse(contents_of("f")[headers.tally_at..]) else panic("f is healthy")).commits
}

// Sends the input, and returns how long all its answers take to come.
fn time_to_answer(process: HostProcess, input: Str) -> Duration {
  (start, wanted) = (Clock.monotonic(), process.stdout().count("\n") + input.count("\n"))
  process.type_text(input)
  while process.stdout().count("\n") < wanted { _ = tasks.sleep(1ms) }
  Clock.monotonic() - start
}

test "a sender whose pauses are short beside a turn is answered in a few long turns"
    with scenarios {
  (kind, sync_time) = (each(BurstKind.all), each(30ms, 300ms))
  with_slow_batch(sync_time, process => {
    // This takes as long as about 40 turns.
    for _ in 0..150 {
      process.type_text(burst_of(kind))
      _ = tasks.sleep(sync_time * (1 + Sim.below(15)) / 10)
    }

    // It doesn't have to stop to get answers.
    expect process.stdout().count("\n") > 50 * 5
    process.close_input()
    expect process.wait_for_exit(60s) == 0
    expect process.stdout().count("\n") == 150 * burst_of(kind).count("\n")
    expect commits_of_f() <= 8
  })
}

test "a caller who awaits its answers takes at most twice its turns' time, and a lone one no more"
    with scenarios {
  (kind, sync_time) = (each(BurstKind.all), each(30ms, 300ms))
  with_slow_batch(sync_time, process => {
    turn_time = time_to_answer(process, "put k0 v\n")
    for _ in 0..4 {
      expect time_to_answer(process, burst_of(kind)) <= turn_time * 2
    }

    lone = each("get k0\n", "get {"k".repeat(9000)}\n", "begin\nget k0\ncommit\n")
    expect time_to_answer(process, lone) <= 3ms
  })
}

test "whatever fails, shifts that share a commit happen together or not at all" with scenarios {
  with_records(8, () => {
    input = "delete k1\ndelete k2\nput new v\nput k3 other\nput k1 back\n"
    check_all_or_nothing("batch f", input: input, reads: ["dump f", "check f"])
  })
}

test "a dump that's too long to hold back is printed whole" with scenarios {
  with_file("--key-size 1 --value-size 1", () => {
    expect run_command("batch f", input: "put a 1\nput b 2\nput c 3\n") == prints("ok\nok\nok\n")
    pieces = run_command("--max-held 10 --share 4096", program: "small_dump")
    expect pieces == run_command("dump f") and pieces.stdout.lines().size == 3
  })
}

// Starts with a file f of twelve records, which take 900 bytes each.
fn with_slow_reader(scene: fn()) {
  sim.set_max_delay(1ms)
  with_file("--key-size 4 --value-size 990", () => {
    expect run_command("batch f", input: twelve_puts("o")).exit_code == 0
    scene()
  })
}

fn start_slowly_read_dump(max_held: Size) -> HostProcess {
  start_command("--max-held {max_held}", program: "slowly_read_small_dump")
}

fn twelve_puts(letter: Str) -> Text {
  List.filled_by(12, n => "put k{n} {letter.repeat(900)}\n").join("")
}

test "no command keeps a writer waiting for its slow reader, or shows what the writer did"
    with scenarios {
  (command, max_held) = each<(Str, Size?)>(
    ("get f k0", none),
    ("add f n 0", none),
    ("batch f", none),
    ("stats f", none),
    ("check f", none),
    ("dump f", none),
    ("dump f", 0),
    ("dump f", 3000),
    ("dump f", 1_000_000),
  )

  with_slow_reader(() => {
    expected = run_command(command, input: "get k1\n")
    process = if max_held is some(size) {
      start_slowly_read_dump(size)
    } else {
      start_command(command, program: "slowly_read_main", piped_input: "get k1\n".bytes)
    }

    _ = tasks.sleep(1s)
    writer = start_command("batch f", piped_input: twelve_puts("n").bytes)
    expect writer.wait_for_exit(1s) == 0
    expect process.wait_for_exit(1h) == 0
    expect process.stdout() == expected.stdout and process.stderr() == ""
  })
}

test "a dump that runs out of temporary space says so once, and still shows one moment"
    with scenarios {
  room = each(0, 2000, 5000)
  with_slow_reader(() => {
    expected = run_command("dump f")
    main_host().edit_disk(disk => { disk.free_bytes = room })
    process = start_slowly_read_dump(max_held: 0)
    _ = tasks.sleep(1s)
    main_host().edit_disk(disk => { disk.free_bytes = 1 << 30 })
    writer = start_command("batch f", piped_input: twelve_puts("n").bytes)
    expect process.wait_for_exit(1h) == 0 and writer.wait_for_exit(1s) == 0
    expect process.stdout() == expected.stdout
    expect process.stderr().count("flathash: holding the file") == 1
  })
}

// The plain way is to do the lines one by one, on a copy of the file.
fn expect_same_as_plain(input: Str, batcher: Batcher) {
  copy_file("f", "plain")
  expect batcher.run(input) == run_command("batch plain", input: input)
  expect_same_reports()
}

// Of every ten lines, about `puts` are puts and `deletes` are deletes.
fn any_lines(count: Size, keys: Size, puts: Size, deletes: Size) -> Text {
  var lines = ""
  for n in 0..count {
    key = sim.one_of(["k", "k", "k", "%0A"]) + "{Sim.below(keys)}"
    draw = Sim.below(10)
    lines.add(
      if draw < puts {
        "put {key} {sim.one_of(["", "v{n}", "a b%FF{n}\r", "{n}".repeat(30)])}\n"
      } else if draw < puts + deletes {
        "delete {key}\n"
      } else {
        sim.one_of(["get {key}\n", "get {key}\n", "get {key}\r\n", "get \n", "get toolong\n"])
      }
    )
  }

  lines
}

test "a sweep of gets answers as the plain way does" (keys: u8, is_short: Bool) with scenarios {
  with_sweeps("--max-fill 100", () => {
    count = 1 + Int(keys) % 30
    expect run_command("batch f", input: any_lines(count, count, 10, 0)).exit_code == 0
    ending = sim.one_of(["", "get %\nget k0\n", "get k0"])
    expect_same_as_plain(
      any_lines(30, count, 0, 0) + ending,
      if is_short { Batcher.short_sweeps } else { Batcher.sweeps },
    )
  })
}

test "a sweep isn't stopped by damage that its requests don't meet" with scenarios {
  with_sweeps("", () => {
    expect run_command("put f k v") == prints("")
    flip_byte(3 * 4096)
    expect Batcher.sweeps.run("get k\n".repeat(20)) == prints("value v\n".repeat(20))
  })
}

test "a sweep notices that another file has taken the name" with scenarios {
  with_sweeps("", () => {
    process = start_command(Batcher.sweeps.arguments, program: Batcher.sweeps.program)
    process.type_text("get k\n")
    expect becomes_true(1s, () => process.stdout() == "missing\n")

    expect run_command("create g --key-size 9 --value-size 1") == prints("")
    expect run_command("put g longer k") == prints("")
    copy_file("g", "f")
    process.type_text("get longer\n".repeat(9) + "put longest v\n" + "get longest\n".repeat(9))
    process.close_input()
    expect process.wait_for_exit(9s) == 0
    expect process.stdout() == "missing\n" + "value k\n".repeat(9) + "ok\n" + "value v\n".repeat(9)
  })
}

// The file is grown and crowded by a first batch, before the one that has every kind of line.
test "a sweep of changes leaves what the plain way does" (shape: u8, keys: u8, is_short: Bool)
    with scenarios {
  options = ["--max-fill 100", "--max-fill 100 --max-search 4", "--max-fill 30", ""][shape % 4]
  with_sweeps(options, () => {
    (count, batcher) =
      (1 + Int(keys) % 40, if is_short { Batcher.short_sweeps } else { Batcher.sweeps })
    expect_same_as_plain(any_lines(count, count, 9, 0), batcher)
    (puts, deletes) = sim.one_of([(4, 2), (5, 5), (1, 6), (8, 1)])
    ending = sim.one_of(["", "", "put toolong v\nput k0 late\n", "put k0 cut"])
    expect_same_as_plain(any_lines(50, count + Sim.below(20), puts, deletes) + ending, batcher)
  })
}

test "a sweep grows the file for records that it then deletes" with scenarios {
  with_sweeps(each("--max-fill 100", "--max-fill 100 --max-search 4"), () => {
    puts = List.filled_by(20, n => "put k{n} v\n").join("")
    deletes = List.filled_by(20, n => "delete k{n}\n").join("")
    expect_same_as_plain(puts + deletes, :sweeps)
    expect not run_command("stats f").stdout.contains("home slots: 4\n")
  })
}

test "whatever fails, a sweep's changes happen together or not at all" with scenarios {
  input = each(
    "delete k1\ndelete k2\nput new v\nput k3 other\nput k1 back\nget k1\n",
    "delete k1\nput new v\nput more v\nput k3 other\nput k1 back\nget k1\n",  // The file grows.
  )

  scenarios.run(main_or_small_batch, autostart: false, () => {
    expect run_command("create f --key-size 4 --value-size 990 --max-fill 100") == prints("")
    for n in 0..8 { expect run_command("put f k{n} v{n}") == prints("") }
    check_all_or_nothing("--memory 1048576 --parcel-input 4096", input: input, reads: [
      "dump f", "check f",
    ])
  })
}

// `check_all_or_nothing` can only run a scene's main, so this is both programs in one.
fn main_or_small_batch() -> u8 {
  if Env.args()[0].starts_with("--memory") { small_batch() } else { main() }
}

test "a group is made if its conditions are met, and not if it's refused, bad or cut short"
    with scenarios {
  with_file("--key-size 8 --value-size 65535", () => {
    expect batch_of("begin,put a 1,put b 1,put c 1,put d 1,put e 1,absent a,commit,get a")
      == stops("ok,{"skipped,".repeat(5)}unmet,refused,missing", 1, "refused 1 of the groups")
    expect run_command("stats f") == prints("""
      key size: 8
      value size: 65535
      records: 0
      home slots: 4
      fill: 0.0% (limit 90%)
      longest search: 0 (limit 32)
      growths for fullness: 0
      growths for long searches: 0
      mean distance: 0.00

      """)

    made = "put bin1 40,begin,expect bin1 40,absent bin2,put bin1 25,put bin2 15,get bin1,"
      + "expect bin2 15,delete bin9,put note two words,put blank ,put gone x,delete gone,"
      + "absent gone,commit,begin,commit,get bin2"
    expect batch_of(made)
      == prints(lines_of("{"ok,".repeat(6)}value 25,ok,missing,{"ok,".repeat(8)}value 15"))

    refused = "begin,get bin1,delete bin2,expect bin1 40,absent bin1,put bin1 0,commit,"
      + "begin,expect nothing ,commit,begin,expect longer-than-8 1,commit,"
      + "begin,expect blank ,expect %6Eote two%20words,absent longer-than-8,"
      + "get bin1,get bin2,commit"
    answers = "ok,skipped,skipped,unmet,skipped,skipped,refused,ok,unmet,refused,ok,unmet,refused,"
      + "ok,ok,ok,ok,value 25,value 15,ok"
    expect batch_of(refused) == stops(answers, 1, "refused 3 of the groups")

    expect batch_of("put bin3 7,begin,put bin1 0,absent bin2,put longer-than-8 1,commit,put bin3 8")
      == stops("ok", 2, "line 5: the key is longer than this file's 8 bytes")

    (longest, too_long) = ("absent z,".repeat(1023), "delete bin2,".repeat(1024))
    expect batch_of("begin,{longest}commit,begin,{too_long}commit") == stops(
      "ok,".repeat(1024) + "ok",
      2,
      "line 2050: a group is longer than this file's 1023 lines",
    )

    expect batch_of("get bin1,get bin2,get bin3,begin,put bin1 20,put bin2 20") == stops(
      "value 25,value 15,value 7",
      2,
      "line 4: its group has no commit, so it may have been cut short",
    )
  })
}

test "a bad line outranks a refusal, and leaves its group unmade" with scenarios {
  (rest, message) = each(
    ("commit\n", "line 5: it belongs in a group, and none has begun"),
    ("expect a 1\n", "line 5: it belongs in a group, and none has begun"),
    ("begin\nput a 2\nbegin\n", "line 7: a group can't begin inside another"),
    ("begin\nput a 2\ncommit", "line 7: it has no newline, so it may have been cut short"),
    ("begin\n", "line 5: its group has no commit, so it may have been cut short"),
  )

  with_records(0, () => {
    expect run_command("batch f", input: "put a 1\nbegin\nabsent a\ncommit\n{rest}")
      == stops("ok,ok,unmet,refused", 2, message)
    expect run_command("dump f") == prints("put a 1\n")
  })
}

test "a group waits for its commit, lets others in, and is judged by what they did" with scenarios {
  with_records(1, () => {
    process = start_command("batch f")
    process.type_text("put a 1\nbegin\nexpect k0 later\nput a 2\n")
    _ = tasks.sleep(5s)
    expect process.stdout() == "ok\n" and run_command("get f a") == prints("1\n")
    expect run_command("put f k0 later") == prints("")

    process.type_text("get a\n")
    _ = tasks.sleep(5s)
    expect process.stdout() == "ok\n"
    process.type_text("commit\n")
    expect becomes_true(1s, () => process.stdout() == lines_of("ok,ok,ok,ok,value 2,ok"))

    // A bad line doesn't wait for the rest of its group.
    process.type_text("begin\nput toolong 1\n")
    expect process.wait_for_exit(1s) == 2
  })
}

test "a group that meets a damaged page changes nothing, and what came before it is kept"
    with scenarios {
  verb = each("get", "delete", "absent", "put", "expect")
  with_records(12, () => {
    flip_stored_value("v0")
    keys = List.filled_by(12, n => "k{n}")
    sound = keys.first_where(key => run_command("get f {key}").exit_code == 0)
      else panic("some keys are in other pages")

    line = if verb == "put" or verb == "expect" { "{verb} k0 v" } else { "{verb} k0" }
    result = batch_of("begin,put {sound} 1,commit,begin,put {sound} 2,{line},commit,put {sound} 3")
    expect result.exit_code == 4 and result.stdout == "ok\nok\nok\n"
    expect run_command("get f {sound}") == prints("1\n")
  })
}

// The rules of groups and adds, done the slow way. `made` has the requests that weren't refused,
// with a put for each add.
type Model { records: Map<Text, Text> = Map(), answers: Text = "", made: Text = "" }

type BadSum { line_number: Int }

// It's given no number that's out of range.
fn model_number(text: Str) -> i128? {
  digits = text.strip_prefix("-") else text.trim_prefix("+")
  magnitude = i128(try digits.to_u64())
  if text.starts_with("-") { -magnitude } else { magnitude }
}

// Returns none if the add is bad. The file has room for any sum.
fn model_sum(stored: Str, amount: Str) -> Text? {
  sum = (try model_number(stored)) + (try model_number(amount))
  if -9_223_372_036_854_775_808 <= sum <= 9_223_372_036_854_775_807 { "{sum}" } else { none }
}

// Returns false for a condition that's unmet.
fn Model.add_line(edit self, line: Str) -> Bool {
  words = line.split(' ').list()
  (verb, key) = (words[0], words[1])
  var answer = "ok", request: Text = line
  match verb {
    "put" => @records[key] = words[2]
    "add" => {
      sum = model_sum(@records.get(key) else "0", words[2])
        else fail BadSum { line_number: @answers.lines().size + 1 }
      (answer, request) = ("value {sum}", "put {key} {sum}")
      @records[key] = sum
    }
    "get" => answer = if @records.get(key) is some(value) { "value {value}" } else { "missing" }
    "delete" => if @records.swap_remove(key) is none { answer = "missing" }
    "expect" => if @records.get(key) != words[2] { return false }
    else => if @records.has(key) { return false }
  }

  @answers.add("{answer}\n")
  if verb != "expect" and verb != "absent" { @made.add("{request}\n") }
  true
}

fn Model.add_group(edit self, lines: [Text]) {
  var tried = copy self
  tried.answers.add("ok\n")
  for at, line in lines {
    if not tried.add_line(line) {
      (earlier, later) = ("skipped\n".repeat(at), "skipped\n".repeat(lines.size - at - 1))
      @answers.add("ok\n{earlier}unmet\n{later}refused\n")
      return
    }
  }

  self = tried
  @answers.add("ok\n")
}

// Runs the input on an empty f, and expects the model's answers. `bad_line` is where the batch has
// to stop, if anywhere. The file has to end up as it would from the model's plain requests.
fn Model.expect_same(self, batcher: Batcher, input: Str, bad_line: Int?) {
  copy_file("f", "plain")
  result = batcher.run(input)
  expect result.stdout == @answers
  if bad_line is some(number) {
    expect result.exit_code == 2 and result.stderr.contains("line {number}:")
  } else {
    expect result.exit_code == Int(@answers.contains("refused"))
  }

  expect run_command("batch plain", input: @made).exit_code == 0
  expect_same_reports()
}

fn any_line(verbs: [Str], keys: Size) -> Text {
  verb = sim.one_of(verbs)
  key = if verb != "put" and Sim.below(10) == 0 { "toolong" } else { "k{Sim.below(keys)}" }
  if verb == "put" or verb == "expect" {
    "{verb} {key} {sim.one_of(["", "v"])}"
  } else {
    "{verb} {key}"
  }
}

// With the small sizes, groups begin among parcels, span turns of gathering, and are saved by
// sweeps.
test "groups get a model's answers, and leave what their lines would without them" (
  shape: u8,
  keys: u8,
  batcher: Batcher,
) with scenarios {
  options = ["--max-fill 100", "--max-fill 100 --max-search 4", "--max-fill 30"][shape % 3]
  with_sweeps(options, () => {
    var model = Model {}, input = ""
    (requests, count) = (["put", "put", "put", "get", "delete"], 1 + Int(keys) % 30)
    for _ in 0..8 {
      for _ in 0..sim.one_of([0, 1, 12]) {
        line = any_line(requests, count)
        input.add("{line}\n")
        _ = model.add_line(line)
      }

      lines = List.filled_by(sim.one_of([0, 2, 5, 20]), _ => {
        any_line(if Sim.below(6) == 0 { ["expect", "absent"] } else { requests[..] }, count)
      })

      input.add("begin\n{lines.map(line => "{line}\n").join("")}commit\n")
      model.add_group(lines)
    }

    ending = sim.one_of(["", "", "begin\n" + "put late v\n".repeat(9)])
    bad_line = if ending != "" { some(input.lines().size + 1) } else { none }
    model.expect_same(batcher, input + ending, bad_line)
  })
}

// Running one again gives the same records, whether or not it's refused.
test "whatever fails, a group happens wholly or not at all" with scenarios {
  lines = each(
    "delete k1,put new v,put k3 other",
    "put k3 other,put new v,delete k1",  // The file grows partway.
    "delete k1,delete k3,add k3 5,add k3 -7",
  )

  with_records(8, () => {
    input = lines_of("begin,expect k2 v2,{lines},commit")
    check_all_or_nothing("batch f", input: input, reads: ["dump f", "check f", "stats f"])
  })
}

// The file is full, so the first of these makes it grow.
table Rival | lines: Str {
  grow      | "begin,expect k0 v0,put k1 a,put new a,put k0 a,commit"
  replace   | "begin,expect k0 v0,put k0 b,put k1 b,commit"
  read      | "begin,get k0,get k1,absent new,commit"
}

test "two groups at once act as if one ran after the other" with scenarios {
  set_time_limit(120s)
  (first, second) = (lines_of(each(Rival.all).lines), lines_of(each(Rival.all).lines))
  with_records(4, () => {
    check_concurrent(
      "batch f",
      "batch f",
      reads: reads(2),
      first_input: first,
      second_input: second,
    )
  })
}

test "a group is made in the file that has the name when its commit comes" with scenarios {
  (key, answers, exit_code) = each(("k", "ok,ok,ok,ok", 0), ("kk", "", 2))
  with_records(0, () => {
    process = start_command("batch f")
    process.type_text("begin\nexpect a {"v".repeat(1000)}\nput {key} 1\n")
    _ = tasks.sleep(1s)
    expect run_command("create g --key-size 1 --value-size 1000") == prints("")
    expect run_command("put g a {"v".repeat(1000)}") == prints("")
    copy_file("g", "f")

    process.type_text("commit\n")
    process.close_input()
    expect process.wait_for_exit(9s) == exit_code
    expect process.stdout().lines().join(",") == answers
  })
}

test "an expect can name the longest record, however its line is divided" with scenarios {
  (field, held_back) = ("%FF".repeat(65_535), each(0, 1, 2))
  with_file("--key-size 65535 --value-size 65535 --max-search 4", () => {
    input = "put {field} {field}\r\nbegin\nexpect {field} {field}\r\n"
    process = start_command("batch f")
    process.type_text(input[..input.size - held_back])
    _ = tasks.sleep(5s)
    process.type_text(input[input.size - held_back..] + "commit\n")
    process.close_input()
    expect process.wait_for_exit(9s) == 0 and process.stdout() == "ok\n".repeat(4)
  })
}

test "a batch answers each add with its sum, in a group or not, and stops at a bad one"
    with scenarios {
  with_file("--key-size 8 --value-size 19", () => {
    expect run_command("add f nuts -5") == prints("-5\n")

    made = "add nuts 12,put bolts 007,add bolts +00000000000000000000003,add %6Euts -%37,get nuts,"
      + "delete bolts,add bolts -0,get bolts,put big 9223372036854775806,add big 1"
    answers = "value 7,ok,value 10,value 0,value 0,ok,value 0,value 0,ok,value 9223372036854775807"
    expect batch_of(made) == prints(lines_of(answers))
    expect run_command("add f big 1") == refuses(2, "the sum doesn't fit in 64 bits")

    grouped = "put note ,begin,add nuts 40,add nuts -15,expect nuts 25,add bin2 15,commit,"
      + "begin,expect note 2,add note 1,commit,get bin2"
    expect batch_of(grouped) == stops(
      "ok,ok,value 40,value 25,ok,value 15,ok,ok,unmet,skipped,refused,value 15",
      1,
      "refused 1 of the groups",
    )

    falling = "add big -9223372036854775808,add big -999999999999999998,add big -1,add nuts 1"
    expect batch_of(falling) == stops(
      "value -1,value -999999999999999999",
      2,
      "line 3: the sum is longer than this file's 19 bytes",
    )

    expect batch_of("add nuts 1,add note 1,add nuts 1")
      == stops("value 26", 2, "line 2: the stored value isn't a 64-bit whole number")
    expect batch_of("get nuts,get note,get big,add nuts 1.5") == stops(
      "value 26,value ,value -999999999999999999",
      2,
      "line 4: the amount isn't a 64-bit whole number",
    )
  })
}

test "a bad add leaves its group unmade, and is reported by its own line" with scenarios {
  (lines, message) = each(
    ("put a x,add a 1,commit", "the stored value isn't a 64-bit whole number"),
    ("add a 1,add k0 1,absent a,commit", "the stored value isn't a 64-bit whole number"),
    ("add a 1,add a 9223372036854775806,delete a,commit", "the sum doesn't fit in 64 bits"),

    // These don't wait for a commit, and a refusal doesn't hide them.
    ("absent a,add a x", "the amount isn't a 64-bit whole number"),
    ("absent a,add toolong 1", "the key is longer than this file's 4 bytes"),
  )

  with_records(1, () => {
    expect batch_of("add a 1,begin,put b 1,{lines},put c 1,nonsense")
      == stops("value 1", 2, "line 5: {message}")
    expect batch_of("get a,get b,get c,get k0")
      == prints(lines_of("value 1,missing,missing,value v0"))
  })
}

// Most adds are good, so that what follows them is reached.
fn any_count_line(verbs: [Str], keys: Size) -> Text {
  (verb, key) = (sim.one_of(verbs), "k{Sim.below(keys)}")
  number: Str = if Sim.below(8) == 0 {
    sim.one_of(["9223372036854775807", "-9223372036854775808"])
  } else {
    sim.one_of(["1", "-1", "+02", "-0"])
  }

  match verb {
    "put" if Sim.below(20) == 0 => "put {key} {sim.one_of(["", "v"])}"
    "put" | "add" | "expect" => "{verb} {key} {number}"
    else => "{verb} {key}"
  }
}

// With the small sizes, an add is met among parcels, and its sum is saved by a sweep.
test "adds get a model's answers, and leave what puts of their sums would" (
  keys: u8,
  batcher: Batcher,
) with scenarios {
  with_sweeps("--max-fill 100 --max-search 4", () => {
    var model = Model {}, input = "", bad_line: Int? = none
    count = 1 + Int(keys) % 20
    for _ in 0..8 {
      others = List.filled_by(sim.one_of([0, 1, 12]), _ => {
        any_count_line(["put", "get", "delete"], count)
      })

      lines = others + List.filled_by(Sim.below(3), _ => any_count_line(["add"], count))
      group = List.filled_by(sim.one_of([0, 3, 9]), _ => {
        any_count_line(["add", "add", "add", "put", "get", "delete", "expect", "absent"], count)
      })

      for line in lines { input.add("{line}\n") }
      if not group.is_empty() { input.add("begin\n{group.join("\n")}\ncommit\n") }
      if bad_line is not none { continue }
      {
        for line in lines { _ = model.add_line(line) }
        if not group.is_empty() { model.add_group(group) }
      } catch BadSum(bad) {
        bad_line = bad.line_number
      }
    }

    model.expect_same(batcher, input, bad_line)
  })
}

// Unlike other amounts, 0 can be added again after a failure. The new key makes the file grow.
test "whatever fails, an add happens wholly or not at all" with scenarios {
  with_records(each(3, 4), () => check_all_or_nothing("add f new 0", reads: reads(4)))
}

test "two batches of adds at once lose none of them, though the file grows" with scenarios {
  set_time_limit(120s)
  with_records(4, () => {
    check_concurrent(
      "batch f",
      "batch f",
      reads: reads(2),
      first_input: "add new 1\n",
      second_input: each("add new 20\n", lines_of("begin,add new 20,expect new 21,commit")),
    )
  })
}

test "a batch takes escapes, and stops at a title or an add that's cut short" with scenarios {
  with_file("--key-size 16 --value-size 32", () => {
    expect run_command("dump f") == prints("")
    lines = "put key000000001 394382,put bin%207 40%25%0Afull,add key000000001 18,"
      + "delete key000000001"
    expect batch_of(lines) == prints(lines_of("ok,ok,value 394400,ok"))
    expect run_command("dump f") == prints("put bin%207 40%25%0Afull\n")

    expect batch_of("# Monday,add a 1")
      == refuses(2, "line 1: expected put KEY VALUE, add KEY AMOUNT, get KEY or delete KEY")
    expect run_command("batch f", input: "add a 1\nadd a 1\nget b\nadd b 10") == stops(
      "value 1,value 2,missing",
      2,
      "line 4: it has no newline, so it may have been cut short",
    )
    expect run_command("check f") == prints("ok: 2 records\n")

    write_file("notes.txt", "put k1 1\n")
    expect run_command("get notes.txt k1")
      == refuses(4, "the file can't be used: it isn't a flat hash file")
  })
}
