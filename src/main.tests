// What the tests in scenes/ share. They run the real main on a simulated machine.
import cli
import sim
import system { Stdout }
import tasks
import server/scenarios { CommandResult, read_file_bytes, run_command, write_file }

pub fn prints(stdout: Str) -> CommandResult { CommandResult { stdout } }

pub fn refuses(exit_code: Int, message: Str) -> CommandResult {
  CommandResult { exit_code, stderr: "flathash: {message}\n" }
}

// Commas stand for newlines.
pub fn lines_of(list: Str) -> Text { list.replace(",", "\n") + "\n" }

pub fn batch_of(list: Str) -> CommandResult { run_command("batch f", input: lines_of(list)) }

pub fn stops(answers: Str, exit_code: Int, message: Str) -> CommandResult {
  CommandResult { ..refuses(exit_code, message), stdout: lines_of(answers) }
}

pub fn contents_of(path: Str) -> List<u8> { read_file_bytes(path) else panic("the file was made") }

pub fn copy_file(from: Str, to: Str) { write_file(to, contents_of(from)) }

// Damages the file f.
pub fn flip_byte(at: Size, bits: u8 = 1) {
  var contents = contents_of("f")
  contents[at] ^= bits
  write_file("f", contents)
}

pub fn flip_stored_value(value: Str) {
  flip_byte(contents_of("f").find_bytes(value) else panic("the value was put"))
}

// The file "plain" starts as a copy of f, and is then changed in the plain way.
pub fn expect_same_reports() {
  for report in ["dump", "stats", "check"] {
    expect run_command("{report} f") == run_command("{report} plain")
  }
}

// Starts with an empty file f, which `create` makes with these options.
pub fn with_file(options: Str, scene: fn()) {
  scenarios.run(main, autostart: false, other_programs: name => other_program(name), () => {
    expect run_command("create f {options}") == prints("")
    scene()
  })
}

// Starts with a file f that holds k0=v0, k1=v1 and so on. Its pages have four slots, and it's full
// when it has 4, 8 or 16 records.
pub fn with_records(count: Size, scene: fn()) {
  with_file("--key-size 4 --value-size 990 --max-fill 100", () => {
    for n in 0..count { expect run_command("put f k{n} v{n}") == prints("") }
    scene()
  })
}

// Commands that show all that `with_records` put in f, and the key "new".
pub fn reads(count: Size) -> List<Text> {
  List.filled_by(count, n => "get f k{n}") + ["get f new", "check f", "dump f"]
}

// The programs that a scene has beside main. Each takes its settings as arguments.
fn other_program(name: Str) -> u8 {
  match name {
    "small_batch" => small_batch()
    "small_dump" => small_dump()
    "slowly_read_main" => with Stdout = SlowOutput {} { main() }
    "slowly_read_small_dump" => with Stdout = SlowOutput {} { small_dump() }
    else => panic("there's no such program")
  }
}

data SmallBatch { memory: Size, parcel_input: Size = 30 }

data SmallDump { max_held: Size, share: Size = 8192 }

SmallBatch is cli.Cli
SmallDump is cli.Cli

// A batch on f whose parcels have a few lines each, so that even a short input is swept.
fn small_batch() -> u8 {
  SmallBatch { memory, parcel_input } = cli.read<SmallBatch>("small_batch") catch e {
    return cli.report(e)
  }

  sizes = Sizes { min_lines: 1, parcel_input, bucket_bits: 3, share: 8 * 4096, memory }
  exit_code_of(() => batch.run("f", sizes))
}

// A dump of f that's made in many parts, and holds few of them in memory.
fn small_dump() -> u8 {
  options = cli.read<SmallDump>("small_dump") catch e { return cli.report(e) }
  exit_code_of(() => dumps.print("f", options.max_held, options.share))
}

// Output whose reader takes a minute over each write.
type SlowOutput {}

SlowOutput is Stdout {
  fn write(self, data: [u8]) { Stdout.write(data) }

  fn flush(self) -> Stdout.flush { Stdout.flush() }

  fn write_unbuffered(self, data: [u8], more_ms: Int) -> Stdout.write_unbuffered {
    _ = tasks.sleep(60s)
    Stdout.write_unbuffered(data, more_ms)
  }
}

// The ways to run a batch on f. With less memory, it takes more turns.
pub table Batcher | program: Str  | arguments: Str {
  usual           | "main"        | "batch f"
  sweeps          | "small_batch" | "--memory 1048576"
  short_sweeps    | "small_batch" | "--memory 20000"
}

pub fn Batcher.run(self, input: Str) -> CommandResult {
  run_command(@arguments, input: input, program: @program)
}

// Starts with an empty file f, whose pages have four slots.
pub fn with_sweeps(options: Str, scene: fn()) {
  sim.set_max_delay(0ms)  // A slow read would end each turn after its first parcel.
  with_file("--key-size 4 --value-size 990 {options}", scene)
}

// For `check_all_or_nothing`, which can only run a scene's main. The disk starts empty.
pub fn with_small_batch_as_main(scene: fn()) {
  scenarios.run(main_or_small_batch, autostart: false, scene)
}

// Only a small batch's arguments start with --memory.
fn main_or_small_batch() -> u8 {
  if Env.args()[0].starts_with("--memory") { small_batch() } else { main() }
}
