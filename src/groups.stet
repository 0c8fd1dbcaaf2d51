// A turn at the file for some whole groups or adds, and any other lines among them.
import io
import ./backlogs { Group, Part, item_problem, request_problem }
import ./budget { Sizes }
import ./counts { BadAdd }
import ./headers { Settings }
import ./overlays { Overlay }
import ./page_file { Access, PageFile }
import ./parcels { Value }
import ./requests { Item, Problem, Request }

const print_size = 1 << 20

// A value is only escaped as it's printed, since that can make it three times as long.
pub type Reply = ok | value(List<u8>) | missing | skipped | unmet | refused

// What a turn got through. If a line was at fault, `problem` says how many after those replies
// precede it.
pub data Turn { replies: List<Reply> = [], parts: Size = 0, problem: (Size, Problem)? = none }

// A group's bad add, which has `earlier` other items before it.
data BadItem { earlier: Size, bad: BadAdd }

// Answers as many parts as fit in the memory, which is at least one unless that has a problem.
pub fn take_turn(path: Path, parts: [Part], sizes: Sizes) -> Turn {
  // The file is locked once, from before the first condition until after the save.
  claim PageFile.open.calls.size <= 1 and PageFile.let_go never called
  claim never uses files except [files.read, Overlay.open, Overlay.save]

  // No reply leaves here until the changes are saved, and no group is saved before it's whole.
  claim if succeeds { Overlay.save returned _ }
  claim before answer_group(_, _, _) { Overlay.save never called }
  claim never uses Stdout

  access: Access = if parts.any(part => has_change(part)) { :writer } else { :reader }
  var overlay = Overlay.open(path, access, sizes), turn = Turn {}, found = 0
  settings = overlay.settings()
  for part in parts {
    // Another file may have been given the name since these lines came.
    turn.problem = first_problem(part, settings)
    if turn.problem is not none { break }

    start = turn.replies.size
    match part {
      :request(request) => {
        reply = answer(edit overlay, request) catch BadAdd(bad) {
          turn.problem = (0, :bad_add(bad))
          break
        }

        turn.replies.push(reply)
      }
      :group(group) => {
        if (group.trimmed_for else settings) != settings { fail io.error(path, :changed) }
        answer_group(edit overlay, group.items, edit turn.replies) catch BadItem(item) {
          turn.problem = (item.earlier + 1, :bad_add(item.bad))
          break
        }
      }
    }

    turn.parts += 1
    found += turn.replies[start..].sum(reply => if reply is :value(value) { value.size } else { 0 })
    if found >= sizes.found_memory() { break }
  }

  overlay.save()
  turn
}

fn has_change(part: Part) -> Bool {
  match part {
    :request(request) => request is not :get(_)
    :group(group) => group.items.any(item => item is :request(:put(_, _) | :add(_, _) | :delete(_)))
  }
}

// Also returns how many of the part's lines precede the bad one.
fn first_problem(part: Part, settings: Settings) -> (Size, Problem)? {
  match part {
    :request(request) => (0, try request_problem(request, settings))
    :group(group) => {
      for earlier, item in group.items {
        if item_problem(item, earlier, settings) is some(problem) { return (earlier + 1, problem) }
      }

      none
    }
  }
}

// Adds a reply for `begin`, one for each item, and one for `commit`.
fn answer_group(edit overlay: Overlay, items: [Item], edit replies: List<Reply>) {
  from items

  claim if succeeds { replies.size == (old replies).size + items.size + 2 }

  // It's refused exactly when a condition is unmet, and then adds nothing to what will be saved.
  claim if succeeds {
    (replies.last() == :refused) == not (first_unmet returned none)
  }

  claim if succeeds and replies.last() == :refused { overlay.changes == old overlay.changes }

  // A group with a bad add gets no reply, and adds nothing either.
  claim if fails BadItem(_) {
    overlay.changes == old overlay.changes and replies == old replies
  }

  verdict = first_unmet(edit overlay, items)
  replies.push(:ok)
  if verdict is some(unmet) {
    for at in 0..items.size {
      replies.push(if at == unmet { :unmet } else { :skipped })
    }

    replies.push(:refused)
    return
  }

  for item in items {
    reply = if item is :request(request) {
      answer(edit overlay, request) catch BadAdd(_) { panic("first_unmet has tried each add") }
    } else {
      :ok
    }

    replies.push(reply)
  }

  replies.push(:ok)
}

// Each condition or add sees the group's earlier changes, though none is made. Fails if a bad add
// comes before any unmet condition.
fn first_unmet(edit overlay: Overlay, items: [Item]) -> Size? {
  claim overlay.changes == old overlay.changes

  var changed = Map<[u8], Value?>()
  for at, item in items {
    match item {
      :request(:put(key, value)) => changed[key] = :given(value)
      :request(:add(key, amount)) => {
        stored = value_after(edit overlay, changed, key)
        sum = counts.sum(stored, amount, overlay.settings().value_size) catch bad {
          fail BadItem { earlier: at, bad }
        }

        changed[key] = :sum(sum)
      }
      :request(:delete(key)) => changed[key] = none
      :request(:get(_)) => {}
      :condition(key, wanted) => if value_after(edit overlay, changed, key) != wanted { return at }
    }
  }

  none
}

fn value_after(edit overlay: Overlay, changed: Map<[u8], Value?>, key: [u8]) -> List<u8>? {
  if changed.get(key) is some(latest) { return latest.map(value => copy value.bytes()) }
  overlay.get(key)
}

fn answer(edit overlay: Overlay, request: Request) -> Reply {
  from request

  claim if succeeds and request is :add(key, amount) {
    any Overlay.add(_, added_to, added) returned sum {
      added_to == key and added == amount and result is :value(value) and value == sum.bytes
    }
  }

  claim if fails BadAdd(_) { overlay.changes == old overlay.changes }

  match request {
    :put(key, value) => {
      overlay.put(key, value)
      :ok
    }
    :add(key, amount) => :value(overlay.add(key, amount).into_bytes())
    :get(key) => :value(overlay.get(key) else return :missing)
    :delete(key) => if overlay.delete(key) { :ok } else { :missing }
  }
}

fn Reply.line(self) -> Text {
  match self {
    :ok => "ok\n"
    :value(value) => "value {requests.escape(value)}\n"
    :missing => "missing\n"
    :skipped => "skipped\n"
    :unmet => "unmet\n"
    :refused => "refused\n"
  }
}

pub fn Turn.print(self) {
  var lines = ""
  for done, reply in @replies {
    lines.add(reply.line())
    if lines.size >= print_size or done + 1 == @replies.size {
      io.write_stdout(lines)
      lines.clear()
    }
  }
}
