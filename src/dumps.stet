// Prints every record as a put line.
//
// The lines are printed as they're made, for as long as their reader keeps up. If it doesn't, they
// are held in memory and then in a temporary file, and the file is let go once all are made. So a
// slow reader doesn't keep writers waiting, and a dump can be piped to a batch on the same file.
import cores
import io
import tasks
import ./page_file { PageFile }
import ./pages { from_key, key_size_in, value_size_in }
import ./requests
import ./spills { Spill }
import ./surveys
import ./windows { Span, Window }

// A reader keeps up if it takes no longer than this to start, and then this long for a megabyte.
const time_to_start = 20ms
const time_per_megabyte = 3ms

// While it keeps up, this many bytes wait for it.
const usual_waiting = 3 << 20

// More cores than this would only wait for the one that prints.
const max_makers = 8

// The output comes in numbered chunks, one for each span of the file.
type Chunk = held(List<u8>) | spilled(at: Size, size: Size)

locked port Spilled = Spill { add, read }

type Outbox {
  count: Size,
  changed: tasks.Notify,
  begun: Size = 0,
  made: Size = 0,
  waiting: Map<Size, Chunk> = Map(),
  bytes_held: Size = 0,
  bytes_printed: Size = 0,
  has_warned: Bool = false,
}

locked port Chunks = Outbox { begin, add, remove, has, holds_at_most, should_warn }

// Returns the next chunk to make, and how long the reader may take over those that it's been given.
fn Outbox.begin(edit self) -> (Size, Duration)? {
  if @begun == @count { return none }
  @begun += 1
  (@begun - 1, time_to_start + time_per_megabyte * (@bytes_printed >> 20))
}

// Returns whether all are now made.
fn Outbox.add(edit self, number: Size, take chunk: Chunk) -> Bool {
  @made += 1
  if chunk is :held(lines) { @bytes_held += lines.size }
  @waiting[number] = chunk
  @changed.wake_all()
  @made == @count
}

fn Outbox.remove(edit self, number: Size) -> Chunk {
  chunk = @waiting.swap_remove(number) else panic("the chunk has been made")
  match chunk {
    :held(lines) => {
      @bytes_held -= lines.size
      @bytes_printed += lines.size
    }
    :spilled(_, size) => @bytes_printed += size
  }

  @changed.wake_all()
  chunk
}

fn Outbox.has(self, number: Size) -> Bool { @waiting.has(number) }

fn Outbox.holds_at_most(self, size: Int) -> Bool { @bytes_held <= size }

// Returns true just once.
fn Outbox.should_warn(edit self) -> Bool { not replace(edit @has_warned, true) }

// About `max_held` bytes may wait in memory. If there's no temporary space for the rest, it keeps
// the file and waits for the reader.
pub fn print(path: Path, max_held: Size, share: Size = windows.usual_share) {
  file = PageFile.open(path, :reader)

  // Nothing is printed from a damaged file.
  _ = surveys.measure(file, share)

  spans = windows.spans(file.header, share / 2)
  if spans is [whole] {
    lines = lines_of(file, whole)
    file.let_go()
    return io.write_stdout(lines)
  }

  (start, changed) = (Clock.monotonic(), tasks.Notify.new())
  with Chunks = Outbox { count: spans.size, changed }, Spilled = Spill.new(io.temp_folder()) {
    cores.each(1 + min(cores.count(), max_makers), core => {
      if core == 0 {
        print_chunks(spans.size, changed)
      } else {
        make_chunks(file, spans, start, max_held, changed)
      }
    })
  }
}

fn print_chunks(count: Size, changed: tasks.Notify) {
  for number in 0..count {
    if not changed.wait_until(forever, () => Chunks.has(number)) { return }
    match Chunks.remove(number) {
      :held(lines) => io.write_stdout(lines)
      :spilled(at, size) => io.write_stdout(Spilled.read(at, size))
    }
  }
}

// A failure on one core cancels the others, which then just return.
fn make_chunks(
  file: PageFile,
  spans: [Span],
  start: MonotonicTime,
  max_held: Size,
  changed: tasks.Notify,
) {
  while not tasks.is_canceled() and Chunks.begin() is some((number, time_allowed)) {
    (chunk, lack) = hold_or_spill(lines_of(file, spans[number]), max_held)
    if Chunks.add(number, chunk) { return file.let_go() }

    if lack is some(error) { wait_for_room(error, max_held, changed) }
    keep_pace(start + time_allowed, changed)
  }
}

// If the lines should be spilled but can't be, they're held all the same, and this also returns
// why.
fn hold_or_spill(take lines: List<u8>, max_held: Size) -> (Chunk, io.Error?) {
  if Chunks.holds_at_most(max_held - lines.size) { return (:held(lines), none) }

  at = Spilled.add(lines) catch error { return (:held(lines), error) }
  (:spilled(at, lines.size), none)
}

// With no temporary space, only the reader can make room, however long that takes.
fn wait_for_room(lack: io.Error, max_held: Size, changed: tasks.Notify) {
  if Chunks.should_warn() {
    Log.line("flathash: holding the file for a slow reader, with no temporary space: {lack}")
  }

  _ = changed.wait_until(forever, () => Chunks.holds_at_most(max_held))
}

// Gives the reader until the deadline to catch up, so that few lines wait for one that's quick.
fn keep_pace(deadline: MonotonicTime, changed: tasks.Notify) {
  patience = deadline - Clock.monotonic()
  if patience > 0s {
    _ = changed.wait_until(patience, () => Chunks.holds_at_most(usual_waiting))
  }
}

fn lines_of(file: PageFile, span: Span) -> List<u8> {
  fill = 100 * file.tally.records / file.header.homes + 1
  room = (span.end - span.first) * file.shape.cell_size * fill / 100
  var lines = List<u8>()
  lines.reserve(room)
  windows.each(file, span, window => add_lines(window, edit lines))
  if lines.size < room / 2 { lines.shrink_to_fit() }
  lines
}

simd fn add_lines(window: Window, edit lines: List<u8>) {
  for placed in window.by_hash() {
    cell = window.from_cell(placed.slot)
    lines.extend("put ")
    requests.add_escaped(edit lines, from_key(cell), key_size_in(cell))
    lines.push(' ')
    requests.add_escaped(edit lines, window.shape.from_value(cell), value_size_in(cell))
    lines.push('\n')
  }
}
