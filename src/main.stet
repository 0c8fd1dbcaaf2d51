// The command that drives the engine. Each run opens one file, takes its turn and exits.
import cli
import io
import system
import ./batch { BadLine, Refusals }
import ./budget { Sizes }
import ./counts { BadAdd }
import ./dumps
import ./hash_file { HashFile, Misfit, misfit_of }
import ./headers { Damage }
import ./overlays { EarlyDamage, Overlay }
import ./page_file { Draft, PageFile }
import ./pages
import ./requests { Mistake }
import ./spills

// Keeps fixed-size records in one flat hash file.
type Command =
  | create(file: cli.File, Create)         // make an empty file
  | put(Put)                               // add one record, or replace its value
  | add(Add)                               // add to one key's number, and print the sum
  | get(file: cli.File, key: cli.Rest)     // print one key's value
  | delete(file: cli.File, key: cli.Rest)  // remove one record
  | batch(file: cli.File)                  // answer lines, and groups of them, from standard input
  | dump(file: cli.File)                   // print every record, as put lines
  | stats(file: cli.File)                  // report how far records have strayed
  | check(file: cli.File)                  // read the whole file, and report any damage

data Create {
  key_size: pages.KeySize,               // the most bytes in a key
  value_size: pages.ValueSize,           // the most bytes in a value
  max_fill: headers.Percent = 90,        // grow before the file is fuller than this
  max_search: headers.SearchLimit = 32,  // grow before finding a record takes more slots than this
}

// Nothing in a `Rest` is read as an option, not even -h.
data Put { file: cli.File, record: cli.Rest }
data Add { file: cli.File, movement: cli.Rest }

Command is cli.Cli
Put is cli.Cli { file as "FILE", record as "KEY VALUE" }
Add is cli.Cli { file as "FILE", movement as "KEY AMOUNT" }

Create is cli.Cli {
  key_size as "--key-size BYTES"
  value_size as "--value-size BYTES"
  max_fill as "--max-fill PERCENT"
  max_search as "--max-search SLOTS"
}

// A file is only ever changed by being created, recovered as it's opened, committed or replaced.
// A dump may write a temporary file of its own.
claim never uses files except [
  files.read,
  page_file.create,
  PageFile.open,
  PageFile.let_go,
  PageFile.commit,
  PageFile.commit_long,
  PageFile.replace,
  Draft.write_pages,
  spills.Spill.add,
]

const max_held_dump = 256 << 20

type NoSuchKey {}

type WrongOperands { expected: Literal }

// The bytes of the arguments after the file. If there's one too many, a `--` is just a separator.
fn operands(rest: cli.Rest, count: Size) -> List<List<u8>> {
  var words = rest.texts()
  if words.size > count and words.find("--") is some(at) { _ = words.remove(at) }
  words.map(word => system.raw_name_bytes(word))
}

fn key_in(rest: cli.Rest) -> List<u8> {
  [key] = operands(rest, 1) else fail WrongOperands { expected: "FILE KEY" }
  key
}

fn create(path: Path, options: Create) {
  Create { key_size, value_size, max_fill, max_search } = options
  var seed = [u8(0); 16]
  seed[..].copy_from(Random.bytes(16))
  hash_file.create(path, headers.Settings { key_size, value_size, max_fill, max_search }, seed)
}

fn put(path: Path, key: [u8], value: [u8]) {
  claim if succeeds { HashFile.put(_, key, value) returned _ }
  claim if succeeds {
    after HashFile.put(_, _, _) returned _ { HashFile.commit returned _ }
  }

  var table = HashFile.open(path, :writer)
  table.put(key, value)
  table.commit()
}

// Returns the sum. `HashFile.put` wouldn't do, since it lets other writers in as the file grows.
fn add(path: Path, key: [u8], amount: Int) -> Text {
  claim PageFile.open.calls.size <= 1 and PageFile.let_go never called
  claim Overlay.add.calls.size <= 1
  claim if succeeds { Overlay.add(_, key, amount) returned result }
  claim if succeeds {
    after Overlay.add(_, _, _) returned _ { Overlay.save returned _ }
  }

  // A bad add saves nothing.
  claim before Overlay.save(_) { Overlay.add returned _ }

  var overlay = Overlay.open(path, :writer, Sizes {})
  if misfit_of(overlay.settings(), key, []) is some(misfit) { fail misfit }
  sum = overlay.add(key, amount)
  overlay.save()
  sum
}

fn get(path: Path, key: [u8]) -> List<u8> {
  var table = HashFile.open(path, :reader)
  table.get(key) else fail NoSuchKey {}
}

fn delete(path: Path, key: [u8]) {
  claim if succeeds { HashFile.delete(_, key) returned true }
  claim if succeeds {
    after HashFile.delete(_, _) returned _ { HashFile.commit returned _ }
  }

  var table = HashFile.open(path, :writer)
  if not table.delete(key) { fail NoSuchKey {} }
  table.commit()
}

fn run(command: Command) {
  match command {
    :create(file, options) => create(file.path(), options)
    :put(Put { file, record }) => {
      [key, value] = operands(record, 2) else fail WrongOperands { expected: "FILE KEY VALUE" }
      put(file.path(), key, value)
    }
    :add(Add { file, movement }) => {
      [key, amount] = operands(movement, 2) else fail WrongOperands { expected: "FILE KEY AMOUNT" }
      sum = add(file.path(), key, requests.parse_amount(amount)) catch EarlyDamage(early) {
        fail early.damage
      }

      io.write_stdout("{sum}\n")
    }
    :get(file, key) => io.write_stdout(concat([get(file.path(), key_in(key)), "\n"]))
    :delete(file, key) => delete(file.path(), key_in(key))
    :batch(file) => batch.run(file.path())
    :dump(file) => dumps.print(file.path(), max_held_dump)
    :stats(file) => {
      // This ends the turn before anything is printed.
      stats = HashFile.open(file.path(), :reader).stats()
      io.write_stdout(stats.report())
    }
    :check(file) => {
      records = HashFile.open(file.path(), :reader).check()
      io.write_stdout("ok: {records.with_noun("record", "records")}\n")
    }
  }
}

fn exit_code_of(
  work: fn() fails NoSuchKey | Refusals | WrongOperands | Mistake | Misfit | BadAdd | BadLine | io.Error | Damage,
) -> u8 {
  work() catch failure {
    return match failure {
      NoSuchKey(_) => io.report(1, "flathash: no such key")
      Refusals(refusals) => io.report(1, "flathash: refused {refusals.groups} of the groups")
      WrongOperands(wrong) => io.report(2, "flathash: expected {wrong.expected} (see --help)")
      Mistake(mistake) => io.report(2, "flathash: {mistake.message}")
      Misfit(misfit) => io.report(2, "flathash: {misfit}")
      BadAdd(bad) => io.report(2, "flathash: {bad}")
      BadLine(line) => io.report(2, "flathash: {line}")
      io.Error(error) => io.report(3, "flathash: {error}")
      Damage(damage) => io.report(4, "flathash: the file can't be used: {damage}")
    }
  }

  0
}

fn main() -> u8 {
  command = cli.read<Command>("flathash") catch e { return cli.report(e) }
  exit_code_of(() => run(command))
}
