// A sweep has the same outcome as doing its lines one by one.
import sim
import server/scenarios { becomes_true, run_command, start_command }
import /src/main { Batcher, copy_file, expect_same_reports, prints, with_sweeps }

// The plain way is to do the lines one by one, on a copy of the file.
fn expect_same_as_plain(input: Str, batcher: Batcher) {
  copy_file("f", "plain")
  expect batcher.run(input) == run_command("batch plain", input: input)
  expect_same_reports()
}

// Of every ten lines, about `puts` are puts and `deletes` are deletes.
fn any_lines(count: Size, keys: Size, puts: Size, deletes: Size) -> Text {
  var lines = ""
  for n in 0..count {
    key = sim.one_of(["k", "k", "k", "%0A"]) + "{Sim.below(keys)}"
    draw = Sim.below(10)
    lines.add(
      if draw < puts {
        "put {key} {sim.one_of(["", "v{n}", "a b%FF{n}\r", "{n}".repeat(30)])}\n"
      } else if draw < puts + deletes {
        "delete {key}\n"
      } else {
        sim.one_of(["get {key}\n", "get {key}\n", "get {key}\r\n", "get \n", "get toolong\n"])
      }
    )
  }

  lines
}

test "a sweep of gets answers as the plain way does" (keys: u8, is_short: Bool) with scenarios {
  with_sweeps("--max-fill 100", () => {
    count = 1 + Int(keys) % 30
    expect run_command("batch f", input: any_lines(count, count, 10, 0)).exit_code == 0
    ending = sim.one_of(["", "get %\nget k0\n", "get k0"])
    expect_same_as_plain(
      any_lines(30, count, 0, 0) + ending,
      if is_short { Batcher.short_sweeps } else { Batcher.sweeps },
    )
  })
}

// The file is grown and crowded by a first batch, before the one that has every kind of line.
test "a sweep of changes leaves what the plain way does" (shape: u8, keys: u8, is_short: Bool)
    with scenarios {
  options = ["--max-fill 100", "--max-fill 100 --max-search 4", "--max-fill 30", ""][shape % 4]
  with_sweeps(options, () => {
    (count, batcher) =
      (1 + Int(keys) % 40, if is_short { Batcher.short_sweeps } else { Batcher.sweeps })
    expect_same_as_plain(any_lines(count, count, 9, 0), batcher)
    (puts, deletes) = sim.one_of([(4, 2), (5, 5), (1, 6), (8, 1)])
    ending = sim.one_of(["", "", "put toolong v\nput k0 late\n", "put k0 cut"])
    expect_same_as_plain(any_lines(50, count + Sim.below(20), puts, deletes) + ending, batcher)
  })
}

test "a sweep grows the file for records that it then deletes" with scenarios {
  with_sweeps(each("--max-fill 100", "--max-fill 100 --max-search 4"), () => {
    puts = List.filled_by(20, n => "put k{n} v\n").join("")
    deletes = List.filled_by(20, n => "delete k{n}\n").join("")
    expect_same_as_plain(puts + deletes, :sweeps)
    expect not run_command("stats f").stdout.contains("home slots: 4\n")
  })
}

test "a sweep notices that another file has taken the name" with scenarios {
  with_sweeps("", () => {
    process = start_command(Batcher.sweeps.arguments, program: Batcher.sweeps.program)
    process.type_text("get k\n")
    expect becomes_true(1s, () => process.stdout() == "missing\n")

    expect run_command("create g --key-size 9 --value-size 1") == prints("")
    expect run_command("put g longer k") == prints("")
    copy_file("g", "f")
    process.type_text("get longer\n".repeat(9) + "put longest v\n" + "get longest\n".repeat(9))
    process.close_input()
    expect process.wait_for_exit(9s) == 0
    expect process.stdout() == "missing\n" + "value k\n".repeat(9) + "ok\n" + "value v\n".repeat(9)
  })
}
