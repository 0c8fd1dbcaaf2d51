// Standard input, read straight into a buffer that can then be handed on.
import io
import tasks
import ./parcels
import ./requests { max_line_size }

pub type Input {
  buffer: List<u8> = [],
  size: Size = 0,
  file_left: Size?,  // A file is only read as far as it went at the start, so that the input ends.
  is_closed: Bool = false,
  last_read: MonotonicTime? = none,
} where size <= buffer.size

pub fn Input.new() -> Input {
  (size, position) = file_extent() else return Input { file_left: none }
  if size > 0 { return Input { file_left: Size(max(size - position, 0)) } }

  // Only a read can tell an empty file from one that doesn't give its size, as in /proc.
  var input = Input { file_left: none }
  _ = input.read(1)
  input
}

// The size of the file that's standard input, and how much of it others have read. Returns none for
// a pipe or a terminal, or if the system won't say.
fn file_extent() -> (Int, Int)? {
  if Stdin.stat_file() is :ok(stat) { return (stat.size, 0) }

  // That takes a file for a pipe if it's partly read, or open for writing too.
  stat = try (io.stat("/dev/stdin") catch _ { none })
  if stat.kind is not :file { return none }

  details = io.read_text("/proc/self/fdinfo/0") catch _ { return none }
  position = try details.cut('\n').0.strip_prefix("pos:")
  (stat.size, try position.trim().to_int())
}

pub fn Input.buffered(self) -> [u8] { @buffer[..@size] }

// How long it has been since this last read, or waited to.
pub fn Input.time_away(self) -> Duration { Clock.monotonic() - (@last_read else return 0s) }

pub fn Input.skip(edit self, count: Size) {
  require count <= @size

  @buffer.copy_items(count, 0, @size - count)
  @size -= count
}

// Removes the first `count` bytes and returns them. A full buffer has room for parsing's slack.
pub fn Input.take_start(edit self, count: Size) -> List<u8> {
  require count <= @size

  // Only the shorter part is copied to a new buffer.
  if count < @size - count {
    start = copy @buffer[..count]
    @skip(count)
    return start
  }

  rest = copy @buffer[count..@size]
  @size = rest.size
  var start = replace(edit @buffer, rest)
  start.truncate(count)
  start
}

// Puts the text before what's buffered.
pub fn Input.put_back(edit self, take text: List<u8>) {
  text.extend(@buffered())
  @buffer = text
  @size = @buffer.size
}

// Reads once, up to a total of `limit` bytes. Returns false at the end, or if a time limit passes.
fn Input.read(edit self, limit: Size) -> Bool {
  require @size < limit

  if @is_closed or @file_left == 0 { return false }

  end = min(limit, @size + (@file_left else limit))
  if @buffer.size < end {
    @buffer.reserve_exact(end + 2 * parcels.slack - @buffer.size)
    @buffer.grow_to(end, 0)
  }

  outcome = Stdin.read_into(edit @buffer[@size..end])
  @last_read = Clock.monotonic()
  match outcome {
    :ok(count) => {
      @size += count
      @file_left = @file_left.map(left => left - count)
      return true
    }
    :closed => @is_closed = true
    :failed(reason) => fail io.Error { path: "standard input", reason }
    :malformed => fail io.Error { path: "standard input", reason: :other }
    :timed_out | :canceled => {}
  }

  false
}

// Returns false if the input ends first, or the line is too long to be a request.
pub fn Input.wait_for_line(edit self, least_read: Size) -> Bool {
  var searched = 0
  while not @buffered()[searched..].has('\n') {
    searched = @size
    if searched > max_line_size(@buffered()) { return false }
    if not @read(max(2 * searched, least_read)) { return false }
  }

  true
}

// Reads on until there are `size` bytes. It stops early at a pause, or once `end` has come.
pub fn Input.fill(edit self, size: Size, pause: Duration, end: MonotonicTime) {
  if @file_left is not none {
    while @size < size and @read(size) {}
    return
  }

  while @size < size and Clock.monotonic() < end and tasks.limit_waits(pause, () => @read(size)) {}
}
