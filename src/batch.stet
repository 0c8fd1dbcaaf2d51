// Answers requests from standard input, in order, with one line for each.
//
// Requests that arrive together share a turn at the file, and one commit. The file isn't held while
// this waits for input or prints, so a batch can be left running beside other commands.
//
// This file chooses a route for the lines that have come, and each of its parts carries one out.
import cores
import io
import ./backlogs { Backlog, Part, item_problem, request_problem }
import ./budget { Sizes }
import ./counts { BadAdd }
import ./groups { BadItem, answer_group }
import ./hash_file { HashFile, Misfit }
import ./headers { Damage, Header, Settings }
import ./inputs { Input }
import ./intake { Pace }
import ./overlays { EarlyDamage, Overlay }
import ./page_file { Access, PageFile }
import ./parcels { Parcel }
import ./replies { Reply, print_replies, reply_to }
import ./requests { Mistake, Problem, max_line_size }
import ./sweeps { Sweep }
import ./updates { Update }

part one_by_one, by_sweep, by_overlay

// A sweep reads every page, so it needs a line for every few of them.
const max_pages_per_line = 6

// The requests before this line, or before its group, have been done and answered. The rest
// haven't.
pub data BadLine { number: Size, problem: Problem }

pub BadLine is Shown {
  fn text(self) -> LogLine {
    match @problem {
      :mistake(mistake) => "line {@number}: {mistake.message}"
      :misfit(misfit) => "line {@number}: {misfit}"
      :bad_add(bad) => "line {@number}: {bad}"
      :long_group(limit) => "line {@number}: a group is longer than this file's {limit} lines"
    }
  }
}

// Every line was answered, but this many groups were refused.
pub data Refusals { groups: Size }

type Batch {
  path: Path,
  sizes: Sizes,
  header: Header,  // The latest that a sweep has seen, which the next parcels are made for.
  backlog: Backlog,
  lines_answered: Size = 0,
  groups_refused: Size = 0,
}

// Even with no requests, a file that can't be used is reported.
fn Batch.new(path: Path, sizes: Sizes) -> Batch {
  file = PageFile.open(path, :reader)
  Batch { path, sizes, header: file.header, backlog: Backlog.new(sizes.backlog_memory()) }
}

// A few lines are quickest one by one, since that only reads the pages that they need. Many are
// quickest in a sweep, which is one pass over the file on all cores.
//
// Groups and adds can't be swept, since an unmet condition or a bad sum affects other lines,
// whichever core has them. Nor can they go one by one, which commits and lets other writers in if
// the file grows. So they go by an overlay, and so do the lines that come with them.
type Route = one_by_one | by_sweep | by_overlay

// `text` is what has come so far. A sweep gathers more, but puts back any group or add in that, to
// be routed afresh.
fn Batch.route_for(self, text: [u8]) -> Route {
  if @backlog.open_lines() > 0 or requests.needs_backlog(text) { return :by_overlay }

  is_long = text.size >= @sizes.parcel_input or text.count(byte => byte == '\n') >= @sizes.min_lines
  if is_long { :by_sweep } else { :one_by_one }
}

// Whether parcels can still be swept, now that the file is open and has this header. If not, they
// go one by one after all. So do those whose sweep meets damage, which only stops a request that
// needs the damaged page, and the lines from a bad one on, which no parcel packs.
fn suits_sweep(header: Header, turn: [Parcel], made_for: Header) -> Bool {
  // Another file may have been given the name.
  header.seed == made_for.seed
    and header.settings == made_for.settings
    and header.page_count() <= max_pages_per_line * turn.sum(parcel => parcel.hashes.size)
}

pub fn run(path: Path, sizes: Sizes = Sizes {}) {
  // This comes before any wait, in which lines could be added to the input.
  var input = Input.new()

  var batch = Batch.new(path, sizes)
  while intake.wait_for_lines(edit input, sizes) is some(pace) {
    match batch.route_for(input.buffered()) {
      :one_by_one => input.skip(batch.answer_one_by_one(input.buffered(), sizes.line_memory()))
      :by_sweep => input = batch.answer_by_sweep(input, pace)
      :by_overlay => input = batch.answer_by_overlay(input, pace)
    }
  }

  batch.finish(input.buffered())
}

// `rest` is what the input has after its last whole line.
fn Batch.finish(self, rest: [u8]) {
  if not rest.is_empty() {
    mistake: Mistake = if rest.size > max_line_size(rest) { :too_long } else { :unfinished }
    fail @bad_line(@backlog.open_lines(), :mistake(mistake))
  }

  if @backlog.open_lines() > 0 { fail @bad_line(0, :mistake(:open_group)) }
  if @groups_refused > 0 { fail Refusals { groups: @groups_refused } }
}

// The line has `earlier` others before it that haven't been answered.
fn Batch.bad_line(self, earlier: Size, problem: Problem) -> BadLine {
  BadLine { number: @lines_answered + earlier + 1, problem }
}
