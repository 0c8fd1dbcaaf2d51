import system { FakeDisk }

with Fs, Disk, FileInfo, FileControl = FakeDisk.new()

const small = Settings { key_size: 2, value_size: 990, max_fill: 100, max_search: 16 }

// Commas stand for newlines.
fn parts_of(lines: Str, settings: Settings = small, max_memory: Size = 1 << 20) -> List<Part> {
  var backlog = Backlog.new(max_memory)
  for line in lines.split(',') { expect backlog.add(line, settings) is none }
  backlog.take_ready()
}

fn OverlayTurn.text(self) -> Text {
  @replies.map(reply => reply.line()).join("").trim().replace("\n", ",")
}

fn answers(lines: Str) -> Text { take_overlay_turn("f", parts_of(lines), Sizes {}).text() }

table Condition    | lines: Str                    | is_met: Bool {
  same             | "expect a 1"                  | true
  other            | "expect a 2"                  | false
  longer           | "expect a 1%00"               | false
  empty            | "expect e "                   | true
  empty_if_absent  | "expect b "                   | false
  absent           | "absent b"                    | true
  there            | "absent a"                    | false
  there_but_empty  | "absent e"                    | false
  long_key         | "absent abc"                  | true
  empty_key        | "expect  "                    | false
  just_put         | "put b 2,expect b 2"          | true
  just_replaced    | "put a 2,expect a 1"          | false
  just_deleted     | "delete a,absent a"           | true
  put_back         | "delete a,put a 1,absent a"   | false
  just_added       | "add a 2,expect a 3"          | true
  added_zero       | "add b 0,absent b"            | false
  added_to_deleted | "delete a,add a 2,expect a 2" | true
  added_to_put     | "put e 07,add e 0,expect e 7" | true
}

test "a condition is judged by the file and the group's earlier changes" {
  hash_file.create("f", small, [0; 16])
  (condition, is_same_turn) = (each(Condition.all), each(false, true))
  (puts, group) = ("put a 1,put e ", "begin,{condition.lines},commit")
  replies = if is_same_turn { answers("{puts},{group}") } else { answers(puts) + answers(group) }
  expect replies.ends_with(if condition.is_met { "ok,ok" } else { "unmet,refused" })
}

test "a refused group leaves no trace, even for the lines after it" {
  hash_file.create("f", small, [0; 16])
  before = copy Fs.files["f"]
  expect answers("begin,put a 1,put b 1,put c 1,put d 1,put e 1,absent a,absent b,commit,get a")
    == "ok,skipped,skipped,skipped,skipped,skipped,unmet,skipped,refused,missing"
  expect Fs.files["f"] == before
}

test "a turn ends between parts, once the values that it found have used its memory" {
  hash_file.create("f", small, [0; 16])
  parts = parts_of("put a 12345,get a,begin,get a,get a,put b 1,commit,put c 1")
  turn = take_overlay_turn("f", parts, Sizes { memory: 16 * 6 })
  expect turn.parts == 3 and turn.replies.size == 7
  expect answers("get b,get c") == "value 1,missing"
}

test "lines that were gathered for another file are checked again" {
  hash_file.create("f", small, [0; 16])
  wider = Settings { ..small, key_size: 3 }
  turn = take_overlay_turn("f", parts_of("put a 1,begin,put b 1,put abc 1,commit", wider), Sizes {})
  expect turn == OverlayTurn { replies: [:ok], parts: 1, problem: (2, :misfit(:long_key(2))) }
  expect take_overlay_turn("f", parts_of("put abc 1", wider), Sizes {})
    == OverlayTurn { problem: (0, :misfit(:long_key(2))) }
  expect answers("get a,get b") == "value 1,missing"
}

test "what was trimmed from a group still isn't there, but says nothing of another file" {
  hash_file.create("f", small, [0; 16])
  lines = "begin,get abc,delete abc,absent abc,commit,begin,expect abc 1,commit"
  expect take_overlay_turn("f", parts_of(lines, small, 0), Sizes {}).text()
    == "ok,missing,missing,ok,ok,ok,unmet,refused"

  narrower = Settings { ..small, key_size: 1 }
  expect take_overlay_turn(
    "f",
    parts_of("begin,absent ab,commit", narrower, 0),
    Sizes {},
  ) fails io.Error { reason: :changed, .. }
}

test "a group without a put, an add or a delete shares the file with other readers" {
  hash_file.create("f", small, [0; 16])
  _reader = hash_file.HashFile.open("f", :reader)
  expect answers("get a,begin,absent a,get a,commit,begin,expect a 1,commit")
    == "missing,ok,ok,missing,ok,ok,unmet,refused"
}
