// Series of groups and adds, against a slow model of their rules.
import sim
import server/scenarios { run_command }
import /src/main { Batcher, copy_file, expect_same_reports, with_sweeps }

// The rules of groups and adds, done the slow way. `made` has the requests that weren't refused,
// with a put for each add.
type Model { records: Map<Text, Text> = Map(), answers: Text = "", made: Text = "" }

type BadSum { line_number: Int }

// It's given no number that's out of range.
fn model_number(text: Str) -> i128? {
  digits = text.strip_prefix("-") else text.trim_prefix("+")
  magnitude = i128(try digits.to_u64())
  if text.starts_with("-") { -magnitude } else { magnitude }
}

// Returns none if the add is bad. The file has room for any sum.
fn model_sum(stored: Str, amount: Str) -> Text? {
  sum = (try model_number(stored)) + (try model_number(amount))
  if -9_223_372_036_854_775_808 <= sum <= 9_223_372_036_854_775_807 { "{sum}" } else { none }
}

// Returns false for a condition that's unmet.
fn Model.add_line(edit self, line: Str) -> Bool {
  words = line.split(' ').list()
  (verb, key) = (words[0], words[1])
  var answer = "ok", request: Text = line
  match verb {
    "put" => @records[key] = words[2]
    "add" => {
      sum = model_sum(@records.get(key) else "0", words[2])
        else fail BadSum { line_number: @answers.lines().size + 1 }
      (answer, request) = ("value {sum}", "put {key} {sum}")
      @records[key] = sum
    }
    "get" => answer = if @records.get(key) is some(value) { "value {value}" } else { "missing" }
    "delete" => if @records.swap_remove(key) is none { answer = "missing" }
    "expect" => if @records.get(key) != words[2] { return false }
    else => if @records.has(key) { return false }
  }

  @answers.add("{answer}\n")
  if verb != "expect" and verb != "absent" { @made.add("{request}\n") }
  true
}

fn Model.add_group(edit self, lines: [Text]) {
  var tried = copy self
  tried.answers.add("ok\n")
  for at, line in lines {
    if not tried.add_line(line) {
      (earlier, later) = ("skipped\n".repeat(at), "skipped\n".repeat(lines.size - at - 1))
      @answers.add("ok\n{earlier}unmet\n{later}refused\n")
      return
    }
  }

  self = tried
  @answers.add("ok\n")
}

// Runs the input on an empty f, and expects the model's answers. `bad_line` is where the batch has
// to stop, if anywhere. The file has to end up as it would from the model's plain requests.
fn Model.expect_same(self, batcher: Batcher, input: Str, bad_line: Int?) {
  copy_file("f", "plain")
  result = batcher.run(input)
  expect result.stdout == @answers
  if bad_line is some(number) {
    expect result.exit_code == 2 and result.stderr.contains("line {number}:")
  } else {
    expect result.exit_code == Int(@answers.contains("refused"))
  }

  expect run_command("batch plain", input: @made).exit_code == 0
  expect_same_reports()
}

fn any_line(verbs: [Str], keys: Size) -> Text {
  verb = sim.one_of(verbs)
  key = if verb != "put" and Sim.below(10) == 0 { "toolong" } else { "k{Sim.below(keys)}" }
  if verb == "put" or verb == "expect" {
    "{verb} {key} {sim.one_of(["", "v"])}"
  } else {
    "{verb} {key}"
  }
}

// With the small sizes, groups begin among parcels, span turns of gathering, and are saved by
// sweeps.
test "groups get a model's answers, and leave what their lines would without them" (
  shape: u8,
  keys: u8,
  batcher: Batcher,
) with scenarios {
  options = ["--max-fill 100", "--max-fill 100 --max-search 4", "--max-fill 30"][shape % 3]
  with_sweeps(options, () => {
    var model = Model {}, input = ""
    (requests, count) = (["put", "put", "put", "get", "delete"], 1 + Int(keys) % 30)
    for _ in 0..8 {
      for _ in 0..sim.one_of([0, 1, 12]) {
        line = any_line(requests, count)
        input.add("{line}\n")
        _ = model.add_line(line)
      }

      lines = List.filled_by(sim.one_of([0, 2, 5, 20]), _ => {
        any_line(if Sim.below(6) == 0 { ["expect", "absent"] } else { requests[..] }, count)
      })

      input.add("begin\n{lines.map(line => "{line}\n").join("")}commit\n")
      model.add_group(lines)
    }

    ending = sim.one_of(["", "", "begin\n" + "put late v\n".repeat(9)])
    bad_line = if ending != "" { some(input.lines().size + 1) } else { none }
    model.expect_same(batcher, input + ending, bad_line)
  })
}

// Most adds are good, so that what follows them is reached.
fn any_count_line(verbs: [Str], keys: Size) -> Text {
  (verb, key) = (sim.one_of(verbs), "k{Sim.below(keys)}")
  number: Str = if Sim.below(8) == 0 {
    sim.one_of(["9223372036854775807", "-9223372036854775808"])
  } else {
    sim.one_of(["1", "-1", "+02", "-0"])
  }

  match verb {
    "put" if Sim.below(20) == 0 => "put {key} {sim.one_of(["", "v"])}"
    "put" | "add" | "expect" => "{verb} {key} {number}"
    else => "{verb} {key}"
  }
}

// With the small sizes, an add is met among parcels, and its sum is saved by a sweep.
test "adds get a model's answers, and leave what puts of their sums would" (
  keys: u8,
  batcher: Batcher,
) with scenarios {
  with_sweeps("--max-fill 100 --max-search 4", () => {
    var model = Model {}, input = "", bad_line: Int? = none
    count = 1 + Int(keys) % 20
    for _ in 0..8 {
      others = List.filled_by(sim.one_of([0, 1, 12]), _ => {
        any_count_line(["put", "get", "delete"], count)
      })

      lines = others + List.filled_by(Sim.below(3), _ => any_count_line(["add"], count))
      group = List.filled_by(sim.one_of([0, 3, 9]), _ => {
        any_count_line(["add", "add", "add", "put", "get", "delete", "expect", "absent"], count)
      })

      for line in lines { input.add("{line}\n") }
      if not group.is_empty() { input.add("begin\n{group.join("\n")}\ncommit\n") }
      if bad_line is not none { continue }
      {
        for line in lines { _ = model.add_line(line) }
        if not group.is_empty() { model.add_group(group) }
      } catch BadSum(bad) {
        bad_line = bad.line_number
      }
    }

    model.expect_same(batcher, input, bad_line)
  })
}
