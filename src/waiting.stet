// Taking the file's lock in a fair order. By itself, the lock goes to whoever asks at a lucky
// moment, and readers who overlap never leave one for a writer.
//
// So whoever has to wait takes a place in a queue, of which readers have one and writers another.
// Its number is past all those in the other queue, and its holder asks for the lock only once the
// lower ones there have gone. Two who come at the same instant may get the same number, and then
// neither waits for the other.
//
// A place is a shared lock on one byte, far past the file's end. That needs no permission to write,
// and goes when its holder dies. It only decides who asks first, and keeps nobody out of the file.
part of page_file

const places = 1 << 40

// Most turns are brief, and the file lies idle until the next in the queue looks. So the pause
// between looks starts short, and grows.
const first_pause = 50us
const last_pause = 1ms

table Access.queue_at(self) -> Int {
  :reader => 1 << 60
  :writer => 1 << 61
}

table Access.rival(self) -> Access {
  :reader => :writer
  :writer => :reader
}

fn lock_in_order(file: io.File, path: Path, access: Access) {
  claim if succeeds { io.File.lock(file, _, access is :reader) returned _ }

  place = first_place_after_all(file, access.rival().queue_at())
  if place == 0 and try_lock(file, shared: access is :reader) { return }

  at = access.queue_at() + place
  if place < places and Disk.lock(file.handle, at, 1, :shared) is :done {
    if are_locks_separate(file, path) {
      wait_in_queue(file, access, place)
    } else {
      leave_queue(file, at)
    }
  }

  file.lock(shared: access is :reader)
  leave_queue(file, at)
}

// Returns once no rival is ahead. By then it has the lock too, unless that's slow to come.
fn wait_in_queue(file: io.File, access: Access, place: Int) {
  var pause = first_pause
  while is_any_taken(file, access.rival().queue_at(), place)
      or (pause < last_pause and not try_lock(file, shared: access is :reader)) {
    if tasks.sleep(pause) is not :woke { fail file.error(:busy) }
    pause = min(pause * 5 / 4, last_pause)
  }
}

// Returns false if it would have to wait.
fn try_lock(file: io.File, shared: Bool) -> Bool {
  file.lock(0s, shared) catch io.Error { reason: :busy, .. } { return false }
  true
}

fn is_any_taken(file: io.File, at: Int, count: Int) -> Bool {
  count > 0 and Disk.is_locked(file.handle, at, count) is :locked
}

// Returns `places` if there's none, as when another program has locked every byte.
fn first_place_after_all(file: io.File, queue_at: Int) -> Int {
  if not is_any_taken(file, queue_at, places) { return 0 }

  var low = 1, high = places
  while low < high {
    middle = (low + high) / 2
    if is_any_taken(file, queue_at + middle, places - middle) {
      low = middle + 1
    } else {
      high = middle
    }
  }

  low
}

// On a Mac or a network disk, the file's lock is just one on all its bytes, so a place would keep a
// writer out for good. The caller has a place, which there means that no writer has the file.
fn are_locks_separate(file: io.File, path: Path) -> Bool {
  other = io.open(path) catch _ { return false }
  other.stat().is_same_file(file.stat())
    and not (try_lock(other, shared: true) and is_any_taken(file, 0, 1))
}

// Closing the file would do this too, but a dump keeps it open after its turn.
fn leave_queue(file: io.File, at: Int) { _ = Disk.lock(file.handle, at, 1, :unlock) }
