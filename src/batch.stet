// Answers requests from standard input, in order, with one line for each.
//
// Requests that arrive together share a turn at the file, and one commit. The file isn't held while
// this waits for input or prints, so a batch can be left running beside other commands.
import io
import tasks
import ./hash_file { HashFile, Misfit }
import ./page_file { Access }
import ./requests { Mistake, Request, max_line_size }

// A turn ends when its input, or its pages and replies, take this many bytes.
const max_turn_input = 16 << 20
const max_turn_memory = 256 << 20

// A turn begins when the input pauses for this long, or after that many of these intervals.
const pause = 1ms
const max_intervals = 100

// With less input than this, its sender is likely to be waiting, so the turn begins at once.
const min_stream_input = 4096

pub type Problem = mistake(Mistake) | misfit(Misfit)

// The requests before this line have been done and answered, and those after it haven't.
pub data BadLine { number: Size, problem: Problem }

pub BadLine is Shown {
  fn text(self) -> LogLine {
    match @problem {
      :mistake(mistake) => "line {@number}: {mistake.message}"
      :misfit(misfit) => "line {@number}: {misfit}"
    }
  }
}

// What a turn got through, and why it stopped early, if a line was at fault.
data Turn { replies: Text = "", lines: Size = 0, input_size: Size = 0, problem: Problem? = none }

pub fn run(path: Path) {
  // Even with no requests, a file that can't be used is reported.
  _ = HashFile.open(path, :reader)

  var input = io.stdin(), lines = 0
  while wait_for_line(edit input) {
    if input.buffered().size >= min_stream_input { gather_more(edit input) }
    turn = take_turn(path, input.buffered(), max_turn_memory)
    io.write_stdout(turn.replies)
    input.skip(turn.input_size)
    lines += turn.lines
    if turn.problem is some(problem) { fail BadLine { number: lines + 1, problem } }
  }

  rest = input.buffered().size
  if rest > 0 {
    mistake: Mistake = if rest > max_line_size { :too_long } else { :unfinished }
    fail BadLine { number: lines + 1, problem: :mistake(mistake) }
  }
}

// Returns false if the input ends first, or the line is too long to be a request.
fn wait_for_line(edit input: io.Reader) -> Bool {
  var searched = 0
  while not input.buffered()[searched..].has('\n') {
    searched = input.buffered().size
    if searched > max_line_size or input.fill(searched + 1) == searched { return false }
  }

  true
}

fn gather_more(edit input: io.Reader) {
  for _ in 0..max_intervals {
    before = input.buffered().size
    _ = tasks.limit_waits(pause, () => input.fill(max_turn_input)) catch io.Error {
      reason: :busy | :canceled,
      ..,
    } {}

    if input.buffered().size == before { return }
  }
}

// Answers as many whole lines as fit in the memory, which is at least one.
fn take_turn(path: Path, input: [u8], max_memory: Size) -> Turn {
  // No reply leaves here until the changes are saved.
  claim if succeeds {
    after answer_line(_, _, _) returned _ { HashFile.commit returned _ }
  }

  lines = input[..input.find_last('\n') else panic("a turn needs a whole line")]
  access: Access = if lines.split('\n').all(line => line.starts_with("get ")) {
    :reader
  } else {
    :writer
  }

  var table = HashFile.open(path, access), turn = Turn {}
  for line in lines.split('\n') {
    turn.problem = answer_line(edit table, line, edit turn.replies)
    if turn.problem is not none { break }

    turn.lines += 1
    turn.input_size += line.size + 1
    if table.memory_used() + turn.replies.size >= max_memory { break }
  }

  table.commit()
  turn
}

// Returns what's wrong with the line, if anything, and then changes nothing.
fn answer_line(edit table: HashFile, line: [u8], edit replies: Text) -> Problem? {
  request = requests.parse(line) catch mistake { return :mistake(mistake) }
  answer(edit table, request, edit replies) catch Misfit(misfit) { return :misfit(misfit) }
  none
}

fn answer(edit table: HashFile, request: Request, edit replies: Text) {
  match request {
    :put(key, value) => {
      table.put(key, value)
      replies.add("ok\n")
    }
    :get(key) => match table.get(key) {
      some(value) => replies.add("value {requests.escape(value)}\n")
      none => replies.add("missing\n")
    }
    :delete(key) => replies.add(if table.delete(key) { "ok\n" } else { "missing\n" })
  }
}
