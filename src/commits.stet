// Saving shifts so that a crash can't leave one half made. A commit:
//
// 1. adds a log of its steps to the end of the file, and waits for the disk;
// 2. writes the pages and the tally in place, and waits for the disk;
// 3. cuts the log off again, or overwrites it with a mark if it's within one block. The next commit
//    can then use that block, which is much quicker than having the disk find and free another.
part of page_file

const max_write_size = 1 << 20

// It isn't zeros, since a new block can read as those after a failed sync, and may stay unfit to
// hold a log until it's cut off.
const idle_mark = "flathash: no log here\n"

// The checksum is the one that the page has once the steps are done.
data PageLog { number: Size, steps: List<Step>, checksum: u32 }
data CommitLog { tally: Tally, pages: List<PageLog> }

CommitLog is Bytes { is_saved = true }

// Saves all the shifts since the last commit, or after a crash none of them. If it fails, drop the
// PageFile: the next to open the file finds out whether they were saved.
pub fn PageFile.commit(edit self) {
  // No page is touched until the log is on the disk, and the log stays until the pages are.
  claim before write_pages(_, _, _, _) { write_log returned _ }
  claim before drop_log(_, _, _) { write_pages returned _ }
  claim never uses files except [write_log, write_pages, drop_log]

  // It doesn't report success with a shift unsaved.
  claim if succeeds and not (old @unsaved).is_empty() { write_pages returned _ }

  if @unsaved.is_empty() { return }

  @tally.commits += 1
  var log = CommitLog { tally: @tally, pages: [] }
  for number in @unsaved.keys().sorted() {
    edit page = @cache[number]
    page.seal(number, @tally.commits)
    log.pages.push(PageLog {
      number,
      steps: replace(edit @unsaved[number], []),
      checksum: page.checksum(),
    })
  }

  @unsaved.clear()
  @unsaved_steps = 0
  frame = frames.wrap(bytes.encode(log))
  write_log(@file, @header, frame)
  write_pages(@file, @header, log, @cache)
  drop_log(@file, @header, keeps_block: frame.size <= block_size)
}

fn write_log(file: io.File, header: Header, frame: [u8]) {
  claim before io.File.write_at(_, at, _) { at == header.log_at() }
  claim if succeeds { io.File.write_at called }
  claim if succeeds {
    after io.File.write_at(_, _, _) returned _ { io.File.sync returned _ }
  }

  file.write_at(header.log_at(), frame)
  file.sync()
}

// Pages that lie side by side go in one write.
fn write_pages(file: io.File, header: Header, log: CommitLog, changed: Map<Size, Page>) {
  claim if succeeds {
    after io.File.write_at(_, _, _) returned _ { io.File.sync returned _ }
  }

  var start = 0, run = List<u8>()
  for entry in log.pages {
    at = header.page_at(entry.number)
    if at != start + run.size or run.size >= max_write_size {
      if not run.is_empty() { file.write_at(start, run) }
      start = at
      run.clear()
    }

    run.extend(changed[entry.number].bytes)
  }

  file.write_at(start, run)
  write_tally(file, log.tally)
}

// This syncs the pages too, so it comes after them.
fn write_tally(file: io.File, tally: Tally) {
  claim if succeeds { io.File.write_at called }
  claim if succeeds {
    after io.File.write_at(_, _, _) returned _ { io.File.sync returned _ }
  }

  file.write_at(headers.tally_at, tally.block())
  file.sync()
}

// This needs no sync. If a power cut brings the log back, replaying it changes nothing.
fn drop_log(file: io.File, header: Header, keeps_block: Bool) {
  if keeps_block {
    file.write_at(header.log_at(), headers.padded(copy idle_mark.bytes))
  } else {
    file.resize(header.log_at())
  }
}

// Whether a file of this size has what may be a log, or part of one.
fn needs_recovery(file: io.File, header: Header, size: Size) -> Bool {
  if size != header.log_at() + block_size { return size > header.log_at() }
  read_part(file, header.log_at(), idle_mark.size) != idle_mark.bytes
}

// Finishes the logged commit if any of it has been written in place, and otherwise forgets it.
// Damaged pages are left as they are, for whoever needs them to report.
//
// Finishing every log that can be read wouldn't be safe. One whose sync failed still reads back,
// but may not be on the disk, so a power cut in the recovery could leave half a shift and no log. A
// commit that has begun to write in place is known to have synced its log.
fn recover(file: io.File, header: Header) {
  // The log stays until its pages are on the disk.
  claim before write_pages(_, _, _, _) { drop_log never called }
  claim before replay_long_log(_, _, _, _) { drop_log never called }
  claim before drop_log(_, _, _) { write_pages never failed and replay_long_log never failed }
  claim never uses files except [files.read, write_pages, replay_long_log, drop_log]

  if read_long_log(file, header) is some(log) {
    if has_long_log_begun(file, header, log) {
      replay_long_log(file, header, log, passes_damage: true)
    }
  } else if read_log(file, header) is some(log) {
    if has_begun(file, header, log) {
      // Pages that look finished are written too, since their sync may have failed.
      finished = replayed_pages(file, header, log)
      written = log.pages.filter(entry => finished.has(entry.number))
      write_pages(file, header, CommitLog { tally: log.tally, pages: written }, finished)
    }
  } else {
    check_no_commit_has_begun(file, header)
  }

  drop_log(file, header, keeps_block: false)
}

fn has_log(file: io.File, header: Header) -> Bool {
  read_long_log(file, header) is not none or read_log(file, header) is not none
}

// Returns none if the log is torn, damaged or stale.
fn read_log(file: io.File, header: Header) -> CommitLog? {
  frame = read_part(file, header.log_at(), file.size() - header.log_at())
  log = bytes.try_decode<CommitLog>(try frames.unwrap(frame)) else fail Damage.log
  if is_stale(file, log.tally) { return none }

  size = header.shape().size
  for entry in log.pages {
    if entry.number >= header.page_count() { fail Damage.log }
    if not entry.steps.all(step => step.fits(size)) { fail Damage.log }
  }

  log
}

// Such a log was finished long ago, and only damage can have brought it back.
fn is_stale(file: io.File, logged: Tally) -> Bool {
  read_tally(file) is some(tally) and tally.commits > logged.commits
}

fn has_begun(file: io.File, header: Header, log: CommitLog) -> Bool {
  has_tally_begun(file, log.tally) or log.pages.any(entry => {
    has_page_begun(file, header, entry.number, log.tally, (edit page) => {
      entry.finish(edit page, log.tally.commits)
    })
  })
}

fn has_tally_begun(file: io.File, logged: Tally) -> Bool {
  tally = read_tally(file) else return true
  tally.commits == logged.commits
}

// A page that fails its checksum was torn by this commit if the log can finish it. Otherwise it's
// damaged, which shows nothing.
fn has_page_begun(
  file: io.File,
  header: Header,
  number: Size,
  logged: Tally,
  finish: fn(edit [u8]) -> Bool fails Damage,
) -> Bool {
  var stored = read_stored_bytes(file, header, number)
  if pages.is_sealed(stored, number) { return pages.commit_of(stored) == logged.commits }
  finish(edit stored)
}

// Returns false if that doesn't give the page that was logged.
fn PageLog.finish(self, edit page: [u8], commit: u64) -> Bool {
  steps.replay(@steps, edit page)

  // Sealing would hide damage to the bytes that no step covers, but the logged sum shows it.
  pages.seal(edit page, @number, commit)
  pages.stored_checksum(page) == @checksum
}

// Leaves out those that are damaged.
fn replayed_pages(file: io.File, header: Header, log: CommitLog) -> Map<Size, Page> {
  var finished = Map<Size, Page>()
  for entry in log.pages {
    var stored = read_stored_bytes(file, header, entry.number)
    if entry.finish(edit stored, log.tally.commits) {
      finished[entry.number] =
        Page.parse(header.shape(), entry.number, stored) else fail Damage.page(entry.number)
    } else {
      _ = read_damaged_page(file, header, entry.number)
    }
  }

  finished
}

// A commit can be finished without a page that the log can't mend, so long as nobody will believe
// what that holds. So this fails if the page passes for a healthy one.
fn read_damaged_page(file: io.File, header: Header, number: Size) -> List<u8> {
  claim if succeeds { not pages.is_sealed(result, number) }

  stored = read_stored_bytes(file, header, number)
  if pages.is_sealed(stored, number) { fail Damage.page(number) }
  stored
}

// A log that can't be read was nearly always torn as it was written, before any page was touched.
// But if it was damaged later, dropping it would hide half a shift. A damaged page can't be half of
// anything, since it's never believed.
fn check_no_commit_has_begun(file: io.File, header: Header) {
  tally = read_tally(file) else fail Damage.header
  for number in 0..header.page_count() {
    _ = read_saved_page(file, header, tally, number) catch Damage.page(_) { continue }
  }
}
