// Decides how much of standard input goes into a turn, and makes a long one's lines into parcels.
import cores
import io
import tasks
import ./headers { Header }
import ./parcels { BucketBits, Parcel }
import ./requests { max_line_size }
import ./windows

// Tests make these small.
pub data Sizes {
  parcel_input: Size = 512 << 10,
  bucket_bits: BucketBits = 10,
  share: Size = windows.usual_share,

  // Gathering ends when the parcels and their replies could take this many bytes. A turn that
  // changes most pages has to write the whole file, however few lines it has, so it pays to be
  // long.
  memory: Size = 512 << 20,
}

// A turn begins when the input pauses, or after a time. The more has come, the more a turn costs,
// and so the longer both are.
const first_pause = 1ms
const pause_per_megabyte = 1ms
const max_pause = 100ms
const max_wait_for_parcel = 100ms
const max_wait = 2s

// Returns false if the input ends first, or the line is too long to be a request.
pub fn wait_for_line(edit input: io.Reader) -> Bool {
  var searched = 0
  while not input.buffered()[searched..].has('\n') {
    searched = input.buffered().size
    if searched > max_line_size or input.fill(searched + 1) == searched { return false }
  }

  true
}

// Reads on until there's a parcel's worth. It stops early at a pause, or if that takes too long.
pub fn fill_parcel(edit input: io.Reader, sizes: Sizes, pause: Duration = first_pause) {
  if input.size() is not none {
    _ = input.fill(sizes.parcel_input)
    return
  }

  end = Clock.monotonic() + max_wait_for_parcel
  loop {
    before = input.buffered().size
    _ = tasks.limit_waits(pause, () => input.fill(sizes.parcel_input)) catch io.Error {
      reason: :busy | :canceled,
      ..,
    } {}

    size = input.buffered().size
    if size == before or size >= sizes.parcel_input or Clock.monotonic() >= end { return }
  }
}

// What the parcels so far come to. The core that reads the input asks, and the others add to it.
type Total { memory: Int = 0, has_bad_line: Bool = false }

locked port Gathered = Total { add, is_enough }

fn Total.add(edit self, memory: Int, has_bad_line: Bool) {
  @memory = @memory.saturating_add(memory)
  @has_bad_line = @has_bad_line or has_bad_line
}

fn Total.is_enough(self, limit: Size) -> Bool { @has_bad_line or @memory >= limit }

type Source {
  input: io.Reader,
  sizes: Sizes,
  end: MonotonicTime,
  taken: Size = 0,
  is_over: Bool = false,
}

// Returns the next run of whole lines.
fn Source.next(edit self) -> List<u8>? {
  if @is_over or Gathered.is_enough(@sizes.memory) { return none }
  if @taken > 0 {
    fill_parcel(
      edit @input,
      @sizes,
      min(first_pause + pause_per_megabyte * (@taken >> 20), max_pause),
    )
  }

  buffered = @input.buffered()
  @is_over = buffered.size < @sizes.parcel_input or Clock.monotonic() >= @end
  size = try buffered.find_last('\n') + 1
  var text = List<u8>()
  text.reserve_exact(size + 2 * parcels.slack)
  text.extend(buffered[..size])
  @input.skip(size)
  @taken += size
  text
}

// Returns the input too, with whatever is left of it.
pub fn gather(take input: io.Reader, header: Header, sizes: Sizes) -> (List<Parcel>, io.Reader) {
  with Gathered = Total {} {
    (gathered, source) = cores.fold_stream(
      Source { input, sizes, end: Clock.monotonic() + max_wait },
      Source.next,
      :in_order,
      List<Parcel>(),
      text => {
        made = parcels.parse(text, header, sizes.bucket_bits, sizes.memory / 16)
        for parcel in made { Gathered.add(parcel.memory, not parcel.rest.is_empty()) }
        made
      },
      (edit all, take made) => all.append(made),
    )

    (gathered, take source.input)
  }
}
