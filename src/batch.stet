// Answers requests from standard input, in order, with one line for each.
//
// Requests that arrive together share a turn at the file, and one commit. The file isn't held while
// this waits for input or prints, so a batch can be left running beside other commands.
//
// A turn with few lines does them one by one. One with many answers them in a sweep over the file.
// Groups and adds, and the lines that come with them, go by way of a backlog. An add can't be
// swept, since a bad one has to stop all the lines after it, whichever core has them.
import cores
import io
import ./backlogs { Backlog, Part }
import ./budget { Sizes }
import ./groups
import ./hash_file { HashFile, Misfit }
import ./headers { Damage, Header }
import ./inputs { Input }
import ./intake { Pace }
import ./overlays { EarlyDamage }
import ./page_file { Access, PageFile }
import ./parcels { Parcel }
import ./requests { Mistake, Problem, max_line_size }
import ./sweeps { Sweep }
import ./updates { Update }

// A sweep reads every page, so it needs a line for every few of them.
const max_pages_per_line = 6

// The requests before this line, or before its group, have been done and answered. The rest
// haven't.
pub data BadLine { number: Size, problem: Problem }

pub BadLine is Shown {
  fn text(self) -> LogLine {
    match @problem {
      :mistake(mistake) => "line {@number}: {mistake.message}"
      :misfit(misfit) => "line {@number}: {misfit}"
      :bad_add(bad) => "line {@number}: {bad}"
      :long_group(limit) => "line {@number}: a group is longer than this file's {limit} lines"
    }
  }
}

// Every line was answered, but this many groups were refused.
pub data Refusals { groups: Size }

// What a turn got through, and why it stopped early, if a line was at fault.
data Turn { replies: Text = "", lines: Size = 0, input_size: Size = 0, problem: Problem? = none }

pub fn run(path: Path, sizes: Sizes = Sizes {}) {
  // This comes before any wait, in which lines could be added to the input.
  var input = Input.new()

  // Even with no requests, a file that can't be used is reported.
  var header = PageFile.open(path, :reader).header

  var backlog = Backlog.new(sizes.backlog_memory()), lines = 0, refused = 0
  while intake.wait_for_lines(edit input, sizes) is some(pace) {
    if backlog.open_lines() > 0 or requests.needs_backlog(input.buffered()) {
      (problem, rest) = fill_backlog(path, input, edit backlog, sizes, pace)
      input = rest
      refused += answer_parts(path, backlog.take_ready(), sizes, edit lines)
      if problem is some(found) {
        fail BadLine { number: lines + backlog.open_lines() + 1, problem: found }
      }
    } else if not intake.is_long_run(input, sizes) {
      input.skip(answer_one_by_one(path, input.buffered(), sizes.line_memory(), edit lines))
    } else {
      cores.use_huge_pages()
      (gathered, rest) = intake.gather(input, header, sizes, pace)
      input = rest
      header = answer_parcels(path, gathered, header, sizes, edit lines)
    }
  }

  rest = input.buffered()
  if not rest.is_empty() {
    mistake: Mistake = if rest.size > max_line_size(rest) { :too_long } else { :unfinished }
    fail BadLine { number: lines + backlog.open_lines() + 1, problem: :mistake(mistake) }
  }

  if backlog.open_lines() > 0 {
    fail BadLine { number: lines + 1, problem: :mistake(:open_group) }
  }

  if refused > 0 { fail Refusals { groups: refused } }
}

// Adds the lines that come together, as far as any that's bad. Returns what's wrong with that one,
// and what's left of the input.
fn fill_backlog(
  path: Path,
  take input: Input,
  edit backlog: Backlog,
  sizes: Sizes,
  pace: Pace,
) -> (Problem?, Input) {
  settings = PageFile.open(path, :reader).header.settings
  var problem: Problem? = none
  rest = intake.gather_text(input, sizes, pace, text => {
    for line in text[..text.size - 1].split('\n') {
      problem = backlog.add(line, settings)
      if problem is not none { return false }
    }

    not backlog.is_full()
  })

  (problem, rest)
}

// Adds to the count of lines, and returns how many groups were refused.
fn answer_parts(path: Path, parts: [Part], sizes: Sizes, edit lines: Int) -> Size {
  var unanswered = parts, max_parts = parts.size, refused = 0
  while not unanswered.is_empty() {
    turn = groups.take_turn(
      path,
      unanswered.first_items(max_parts),
      sizes,
    ) catch EarlyDamage(early) {
      // Shorter turns answer the parts before the one that meets it.
      if max_parts == 1 { fail early.damage }
      max_parts /= 2
      continue
    }

    turn.print()
    unanswered = unanswered[turn.parts..]
    lines += turn.replies.size
    refused += turn.replies.count(reply => reply is :refused)
    if turn.problem is some((earlier, problem)) {
      fail BadLine { number: lines + earlier + 1, problem }
    }
  }

  refused
}

// Answers all the whole lines, and adds to the count of them. Returns how many bytes they took.
fn answer_one_by_one(path: Path, text: [u8], max_memory: Size, edit lines: Int) -> Size {
  var done = 0
  while text[done..].has('\n') {
    turn = take_turn(path, text[done..], max_memory)
    io.write_stdout(turn.replies)
    done += turn.input_size
    lines += turn.lines
    if turn.problem is some(problem) { fail BadLine { number: lines + 1, problem } }
  }

  done
}

// The parcels were made for a file with this header. Returns the one that the file has now.
fn answer_parcels(
  path: Path,
  all: [Parcel],
  header: Header,
  sizes: Sizes,
  edit lines: Int,
) -> Header {
  max_memory = sizes.line_memory_beside(all.sum(parcel => parcel.entries.size))
  var unanswered = all, latest = header
  while not unanswered.is_empty() {
    turn = unanswered[..parcels_in_turn(unanswered, sizes.swept_memory())]
    unanswered = unanswered[turn.size..]

    var text = List<u8>()
    if sweep(path, turn, header, sizes, edit latest) is some(answered) {
      answered.print()
      lines += turn.sum(parcel => parcel.hashes.size)
      text.extend(turn[turn.size - 1].rest)
    } else {
      for parcel in turn {
        parcel.add_lines(edit text)
        if text.size >= sizes.unpacked_memory() {
          _ = answer_one_by_one(path, text.take(), max_memory, edit lines)
        }
      }
    }

    _ = answer_one_by_one(path, text, max_memory, edit lines)
  }

  latest
}

// A turn has at least one parcel, and ends at any that has lines left over.
fn parcels_in_turn(parcels: [Parcel], max_memory: Int) -> Size {
  var memory = 0
  for count, parcel in parcels {
    memory += parcel.memory
    if count > 0 and memory > max_memory { return count }
    if not parcel.rest.is_empty() { return count + 1 }
  }

  parcels.size
}

// Returns none, and changes nothing, if these lines are better done one by one.
fn sweep(
  path: Path,
  turn: [Parcel],
  made_for: Header,
  sizes: Sizes,
  edit latest: Header,
) -> Sweep? {
  from turn

  // No reply leaves here until the changes are saved.
  claim if succeeds and result is not none and turn.any(parcel => parcel.changes > 0) {
    Update.save returned _
  }

  claim if succeeds {
    after updates.plan(_, _, _) returned _ { Update.save returned _ }
  }

  // Lines that are left to be done one by one haven't been done here too.
  claim if succeeds and result is none { Update.save never called }
  claim never uses files except [files.read, PageFile.open, Update.save]
  claim never uses Stdout

  access: Access = if turn.any(parcel => parcel.changes > 0) { :writer } else { :reader }
  file = PageFile.open(path, access)
  latest = file.header

  // Another file may have been given the name.
  if latest.seed != made_for.seed or latest.settings != made_for.settings { return none }
  if latest.page_count() > max_pages_per_line * turn.sum(parcel => parcel.hashes.size) {
    return none
  }

  // Damage only stops a request that needs the damaged page.
  if access is :reader {
    (answered, _) = Sweep.run(file, turn, sizes.bucket_bits) catch Damage(_) { return none }
    return answered
  }

  (answered, update) = updates.plan(file, turn, sizes) catch Damage(_) { return none }
  update.save(file, answered)
  answered
}

// Answers as many whole lines as fit in the memory, which is at least one.
fn take_turn(path: Path, input: [u8], max_memory: Size) -> Turn {
  // No reply leaves here until the changes are saved.
  claim if succeeds {
    after answer_line(_, _, _) returned _ { HashFile.commit returned _ }
  }

  claim never uses Stdout

  lines = input[..input.find_last('\n') else panic("a turn needs a whole line")]
  access: Access = if lines.split('\n').all(line => line.starts_with("get ")) {
    :reader
  } else {
    :writer
  }

  var table = HashFile.open(path, access), turn = Turn {}
  for line in lines.split('\n') {
    turn.problem = answer_line(edit table, line, edit turn.replies)
    if turn.problem is not none { break }

    turn.lines += 1
    turn.input_size += line.size + 1
    if table.memory_used() + turn.replies.size >= max_memory { break }
  }

  table.commit()
  turn
}

// Returns what's wrong with the line, if anything, and then changes nothing.
fn answer_line(edit table: HashFile, line: [u8], edit replies: Text) -> Problem? {
  request = requests.parse_plain(line) catch mistake { return :mistake(mistake) }
  match request {
    :put(key, value) => {
      table.put(key, value) catch Misfit(misfit) { return :misfit(misfit) }
      replies.add("ok\n")
    }
    :get(key) => match table.get(key) {
      some(value) => replies.add("value {requests.escape(value)}\n")
      none => replies.add("missing\n")
    }
    :delete(key) => replies.add(if table.delete(key) { "ok\n" } else { "missing\n" })
  }

  none
}
