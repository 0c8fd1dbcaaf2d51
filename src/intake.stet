// Decides how much of standard input goes into a turn, and makes a long one's lines into parcels.
import cores
import masks
import ./budget { Sizes }
import ./headers { Header }
import ./inputs { Input }
import ./parcels { Parcel }
import ./requests

// A core makes about this many parcels at most before the memory is checked again. Where values are
// wide, a parcel has few lines, and takes far more room than they do.
const max_parcels_per_run = 16

// A backlog is given about this many lines at most before its memory is checked again.
const max_backlog_run = 10_000

// A turn begins when the input pauses, or after a time. The more has come, the more a turn costs,
// and so the longer both are.
const first_pause = 1ms
const pause_per_megabyte = 1ms
const max_pause = 100ms
const usual_wait = 2s

// A longer turn has probably been waiting for the file, or for the reader of its answers.
const longest_turn = 2s

// Gathering lasts through any pause that's shorter than `pause`, until `end`.
pub data Pace { pause: Duration, end: MonotonicTime }

// A turn can cost as much for a few lines as for millions, and the last one is the best guide to
// that. The pause is shorter, so a sender who awaits its answers loses less time than they take.
// The whole wait is far longer, so one who doesn't is seldom held up, however large the file gets.
fn pace_after(last_turn: Duration, start: MonotonicTime) -> Pace {
  cost = min(last_turn, longest_turn)
  Pace { pause: max(first_pause, cost * 3 / 4), end: start + max(usual_wait, cost * 8) }
}

// With less input than this, its sender is likely to be waiting, so the turn begins at once.
const min_stream_input = 4096

// Waits for a whole line, and for any more that closely follow it, up to a parcel's worth. Returns
// how long to wait for the rest of their turn, or none if there's no line.
pub fn wait_for_lines(edit input: Input, sizes: Sizes) -> Pace? {
  last_turn = input.time_away()
  least_read = min(min_stream_input, sizes.parcel_input)
  if not input.wait_for_line(least_read) { return none }

  pace = pace_after(last_turn, Clock.monotonic())
  if input.buffered().size >= least_read {
    input.fill(sizes.parcel_input, first_pause, pace.end)

    // A lone request isn't kept waiting, however long it is.
    if pace.pause > first_pause and input.buffered().cut('\n').1 is some([_, ..]) {
      input.fill(sizes.parcel_input, pace.pause - first_pause, pace.end)
    }
  }

  pace
}

// What the parcels so far come to. The core that reads the input asks, and the others add to it.
type Total { memory: Int = 0, has_bad_line: Bool = false }

locked port Gathered = Total { add, is_enough }

fn Total.add(edit self, memory: Int, has_bad_line: Bool) {
  @memory += memory
  @has_bad_line = @has_bad_line or has_bad_line
}

fn Total.is_enough(self, limit: Size) -> Bool { @has_bad_line or @memory >= limit }

type Source {
  input: Input,
  sizes: Sizes,
  max_lines: Size,
  pace: Pace,
  taken: Size = 0,
  is_over: Bool = false,  // No more is read, but the lines that have come are still taken.
}

fn Source.next_for_parcels(edit self) -> List<u8>? {
  if Gathered.is_enough(@sizes.gathered_memory()) { none } else { @next() }
}

// Returns the next run of whole lines.
fn Source.next(edit self) -> List<u8>? {
  if @taken > 0 and not @is_over {
    pause = min(first_pause + pause_per_megabyte * (@taken >> 20), max_pause)
    @input.fill(@sizes.parcel_input, max(pause, @pace.pause), @pace.end)
  }

  buffered = @input.buffered()
  @is_over = buffered.size < @sizes.parcel_input or Clock.monotonic() >= @pace.end
  size = try size_of_lines(buffered, @max_lines)
  @taken += size
  @input.take_start(size)
}

// How many bytes the whole lines take, as far as the block that brings them to `max_lines`. Returns
// none if there's no whole line.
simd fn size_of_lines(text: [u8], max_lines: Size) -> Size? {
  var end = 0, lines = 0
  while lines < max_lines and end + 64 <= text.size {
    block = text[end..][..64]
    lines += masks.bitmask_x64(k => block[k] == '\n').count_ones()
    end += 64
  }

  if lines < max_lines { end = text.size }
  try text[..end].find_last('\n') + 1
}

// Passes on the lines that come together, a run at a time, until `add` returns false. Returns
// what's left of the input.
pub fn gather_text(take input: Input, sizes: Sizes, pace: Pace, add: fn([u8]) -> Bool) -> Input {
  var source = Source { input, sizes, max_lines: max_backlog_run, pace }
  while source.next() is some(text) and add(text) {}
  take source.input
}

// Returns the input too, with whatever is left of it. No parcel has an add, or part of a group.
pub fn gather(
  take input: Input,
  header: Header,
  sizes: Sizes,
  pace: Pace,
) -> (List<Parcel>, Input) {
  max_replies = sizes.parcel_replies()
  max_lines = max_parcels_per_run * parcels.lines_per_parcel(header.settings, max_replies)
  with Gathered = Total {} {
    (gathered, source) = cores.fold_stream(
      Source { input, sizes, max_lines, pace },
      Source.next_for_parcels,
      :in_order,
      List<Parcel>(),
      text => {
        made = parcels.parse(text, header, sizes.bucket_bits, max_replies)
        for parcel in made { Gathered.add(parcel.memory, not parcel.rest.is_empty()) }
        made
      },
      (edit all, take made) => all.append(made),
    )

    stop_before_backlog(gathered, take source.input)
  }
}

// Parcels are made on several cores, so those after a `begin` can't know that they're in a group.
// An add is put back too, with all that follows it.
fn stop_before_backlog(take gathered: List<Parcel>, take input: Input) -> (List<Parcel>, Input) {
  if gathered.find_where(parcel => requests.needs_backlog(parcel.rest)) is some(first) {
    var text = List<u8>()
    for parcel in gathered.split_off(first) { parcel.add_lines(edit text) }
    input.put_back(text)
  }

  (gathered, input)
}
