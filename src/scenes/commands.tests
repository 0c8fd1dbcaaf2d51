// The commands that take one key, and the reports: their arguments, answers and exit codes.
import shlex
import sim
import server/scenarios { read_file_bytes, run_command, write_file }
import /src/main { prints, refuses, with_file, with_records }

test "put, get and delete" with scenarios {
  with_records(2, () => {
    expect run_command("get f k1") == prints("v1\n")
    expect run_command("put f k1 -50%") == prints("")
    expect run_command("get f k1") == prints("-50%\n")
    expect run_command("delete f k1") == prints("")
    expect run_command("get f k1") == refuses(1, "no such key")
    expect run_command("delete f k1") == refuses(1, "no such key")
    expect run_command("get f k0") == prints("v0\n")
  })
}

test "a key or a value may look like a request for help" with scenarios {
  with_records(1, () => {
    expect run_command("put f k0 --help") == prints("")
    expect run_command("get f k0") == prints("--help\n")
    expect run_command("get f -h") == refuses(1, "no such key")
    expect run_command("delete f -h") == refuses(1, "no such key")
    expect run_command("put --help").stdout.starts_with("usage: flathash put FILE")
  })
}

// A word of the kind that a command line may give a meaning of its own.
fn any_word() -> Text {
  dashes = sim.one_of(["-", "--", "+", "@"])
  dashes + sim.one_of(["", "h", "help", "help=x", "hh", "version", "key-size", "3", " x"])
}

test "whatever they look like, a key and a value are taken as they are" (has_separator: Bool)
    with scenarios {
  with_file("--key-size 16 --value-size 16", () => {
    file = if has_separator { "f --" } else { "f" }
    for _ in 0..4 {
      (key, value) = (any_word(), any_word())
      expect run_command("put {file} {shlex.join([key, value])}") == prints("")
      expect run_command("get {file} {shlex.join([key])}") == prints("{value}\n")
      expect run_command("delete {file} {shlex.join([key])}") == prints("")
      expect run_command("dump f") == prints("")
    }
  })
}

test "mistakes, and their exit codes" with scenarios {
  with_records(1, () => {
    expect run_command("put f toolong v")
      == refuses(2, "the key is longer than this file's 4 bytes")
    for operands in ["", "k0", "k0 a b", "-- k0 a b"] {
      expect run_command("put f {operands}") == refuses(2, "expected FILE KEY VALUE (see --help)")
    }

    for command in ["get f", "get f k0 k0", "delete f", "delete f k0 -h"] {
      expect run_command(command) == refuses(2, "expected FILE KEY (see --help)")
    }

    expect run_command("create g --key-size 0 --value-size 1").exit_code == 2
    expect run_command("put g k v") == refuses(3, "\"g\": no such file or folder")
    expect run_command("create f --key-size 1 --value-size 1").exit_code == 3
    expect run_command("get f k0") == prints("v0\n")

    write_file("notes", "hello")
    expect run_command("put notes k v")
      == refuses(4, "the file can't be used: it isn't a flat hash file")
    expect read_file_bytes("notes") == copy "hello".bytes
  })
}

test "stats and check" with scenarios {
  with_records(0, () => {
    expect run_command("stats f").stdout.ends_with("mean distance: 0.00\n")
    expect run_command("put f k v") == prints("")
    expect run_command("stats f").stdout.ends_with("mean distance: 0.00\ndistance 0: 1\n")
    expect run_command("check f") == prints("ok: 1 record\n")
  })
}

// The batch has over a thousand lines, so it's swept.
test "a file keeps the size that it grew to, and a command's arguments aren't unescaped"
    with scenarios {
  with_file("--key-size 4 --value-size 990 --max-fill 50 --max-search 64", () => {
    puts = List.filled_by(400, n => "put k{n} v {n}\r\n").join("")
    gets = List.filled_by(400, n => "get k{n}\n").join("")
    deletes = List.filled_by(399, n => "delete k{n}\n").join("")
    values = List.filled_by(400, n => "value v%20{n}\n").join("")
    input = "{puts}{gets}{deletes}get k0\ndelete k0\nget toolong\nget %6B399\r\n"
    expect run_command("batch f", input: input) == prints(
      "ok\n".repeat(400) + values + "ok\n".repeat(399) + "missing\n".repeat(3) + "value v%20399\n"
    )

    expect run_command("stats f") == prints("""
      key size: 4
      value size: 990
      records: 1
      home slots: 1024
      fill: 0.1% (limit 50%)
      longest search: 1 (limit 64)
      growths for fullness: 8
      growths for long searches: 0
      mean distance: 0.00
      distance 0: 1

      """)

    expect run_command("put f -h '50% off %41'") == prints("")
    again = run_command("create f --key-size 8 --value-size 8")
    expect again.exit_code == 3 and again.stdout == ""
    expect run_command("get f -- -h") == prints("50% off %41\n")
    expect run_command("delete f k399") == prints("")
    expect run_command("delete f k399") == refuses(1, "no such key")
  })
}
