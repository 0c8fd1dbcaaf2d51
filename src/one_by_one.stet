// The route for a few lines, which does each as its command would, and commits them together.
part of batch

// What a turn got through, and why it stopped early, if a line was at fault.
data LineTurn {
  replies: Text = "",
  lines: Size = 0,
  input_size: Size = 0,
  problem: Problem? = none,
}

// Answers all the whole lines. Returns how many bytes they took.
fn Batch.answer_one_by_one(edit self, text: [u8], max_memory: Size) -> Size {
  var done = 0
  while text[done..].has('\n') {
    turn = take_line_turn(@path, text[done..], max_memory)
    io.write_stdout(turn.replies)
    done += turn.input_size
    @lines_answered += turn.lines
    if turn.problem is some(problem) { fail @bad_line(0, problem) }
  }

  done
}

// Answers as many whole lines as fit in the memory, which is at least one.
fn take_line_turn(path: Path, input: [u8], max_memory: Size) -> LineTurn {
  // No reply leaves here until the changes are saved.
  claim if succeeds {
    after answer_line(_, _, _) returned _ { HashFile.commit returned _ }
  }

  claim never uses Stdout

  lines = input[..input.find_last('\n') else panic("a turn needs a whole line")]
  access: Access = if lines.split('\n').all(line => line.starts_with("get ")) {
    :reader
  } else {
    :writer
  }

  var table = HashFile.open(path, access), turn = LineTurn {}
  for line in lines.split('\n') {
    turn.problem = answer_line(edit table, line, edit turn.replies)
    if turn.problem is not none { break }

    turn.lines += 1
    turn.input_size += line.size + 1
    if table.memory_used() + turn.replies.size >= max_memory { break }
  }

  table.commit()
  turn
}

// Returns what's wrong with the line, if anything, and then changes nothing.
fn answer_line(edit table: HashFile, line: [u8], edit replies: Text) -> Problem? {
  request = requests.parse_plain(line) catch mistake { return :mistake(mistake) }
  match request {
    :put(key, value) => {
      table.put(key, value) catch Misfit(misfit) { return :misfit(misfit) }
      replies.add("ok\n")
    }
    :get(key) => match table.get(key) {
      some(value) => replies.add("value {requests.escape(value)}\n")
      none => replies.add("missing\n")
    }
    :delete(key) => replies.add(if table.delete(key) { "ok\n" } else { "missing\n" })
  }

  none
}
