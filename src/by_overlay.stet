// The route for groups and adds, and any other lines among them. They wait in a backlog until
// they're whole, and are then answered against an overlay, whose changes are saved as one.
part of batch

// What a turn got through. If a line was at fault, `problem` says how many after those replies
// precede it.
data OverlayTurn { replies: List<Reply> = [], parts: Size = 0, problem: (Size, Problem)? = none }

// Gathers the lines that come together, as far as any that's bad, and answers all but those of an
// unfinished group. Returns what's left of the input.
fn Batch.answer_by_overlay(edit self, take input: Input, pace: Pace) -> Input {
  (problem, rest) = @fill_backlog(input, pace)
  parts = @backlog.take_ready()
  @answer_parts(parts)
  if problem is some(found) { fail @bad_line(@backlog.open_lines(), found) }
  rest
}

// Returns what's wrong with the line that it stopped at, if anything, and what's left of the input.
fn Batch.fill_backlog(edit self, take input: Input, pace: Pace) -> (Problem?, Input) {
  settings = PageFile.open(@path, :reader).header.settings
  var problem: Problem? = none
  rest = intake.gather_text(input, @sizes, pace, text => {
    for line in text[..text.size - 1].split('\n') {
      problem = @backlog.add(line, settings)
      if problem is not none { return false }
    }

    not @backlog.is_full()
  })

  (problem, rest)
}

fn Batch.answer_parts(edit self, parts: [Part]) {
  var unanswered = parts, max_parts = parts.size
  while not unanswered.is_empty() {
    offered = unanswered.first_items(max_parts)
    turn = take_overlay_turn(@path, offered, @sizes) catch EarlyDamage(early) {
      // Shorter turns answer the parts before the one that meets it.
      if max_parts == 1 { fail early.damage }
      max_parts /= 2
      continue
    }

    print_replies(turn.replies)
    unanswered = unanswered[turn.parts..]
    @lines_answered += turn.replies.size
    @groups_refused += turn.replies.count(reply => reply is :refused)
    if turn.problem is some((earlier, problem)) { fail @bad_line(earlier, problem) }
  }
}

// Answers as many parts as fit in the memory, which is at least one unless that has a problem.
fn take_overlay_turn(path: Path, parts: [Part], sizes: Sizes) -> OverlayTurn {
  // The file is locked once, from before the first condition until after the save.
  claim PageFile.open.calls.size <= 1 and PageFile.let_go never called
  claim never uses files except [files.read, Overlay.open, Overlay.save]

  // No reply leaves here until the changes are saved, and no group is saved before it's whole.
  claim if succeeds { Overlay.save returned _ }
  claim before answer_group(_, _, _) { Overlay.save never called }
  claim never uses Stdout

  access: Access = if parts.any(part => has_change(part)) { :writer } else { :reader }
  var overlay = Overlay.open(path, access, sizes), turn = OverlayTurn {}, found = 0
  settings = overlay.settings()
  for part in parts {
    // Another file may have been given the name since these lines came.
    turn.problem = first_problem(part, settings)
    if turn.problem is not none { break }

    start = turn.replies.size
    match part {
      :request(request) => {
        reply = reply_to(edit overlay, request) catch BadAdd(bad) {
          turn.problem = (0, :bad_add(bad))
          break
        }

        turn.replies.push(reply)
      }
      :group(group) => {
        if (group.trimmed_for else settings) != settings { fail io.error(path, :changed) }
        answer_group(edit overlay, group.items, edit turn.replies) catch BadItem(item) {
          turn.problem = (item.earlier + 1, :bad_add(item.bad))
          break
        }
      }
    }

    turn.parts += 1
    found += turn.replies[start..].sum(reply => if reply is :value(value) { value.size } else { 0 })
    if found >= sizes.found_memory() { break }
  }

  overlay.save()
  turn
}

fn has_change(part: Part) -> Bool {
  match part {
    :request(request) => request is not :get(_)
    :group(group) => group.items.any(item => item is :request(:put(_, _) | :add(_, _) | :delete(_)))
  }
}

// Also returns how many of the part's lines precede the bad one.
fn first_problem(part: Part, settings: Settings) -> (Size, Problem)? {
  match part {
    :request(request) => (0, try request_problem(request, settings))
    :group(group) => {
      for earlier, item in group.items {
        if item_problem(item, earlier, settings) is some(problem) { return (earlier + 1, problem) }
      }

      none
    }
  }
}
