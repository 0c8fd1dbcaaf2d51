// What becomes of a file that a crash has left. That depends on what follows its last page:
//
//     nothing, or an idle block         There's nothing to do.
//     a whole log
//         none of it is in place        The commit is forgotten.
//         some or all of it is          The commit is finished, and each of its pages is:
//             old, torn or new              written as the log says;
//             damaged                       left as it is, for whoever needs it to report;
//             wrong, with a good sum        grounds to refuse the file, since it would be believed.
//     a torn, damaged or stale log
//         no page is past the tally     The log is forgotten.
//         some page is                  The file is refused, since that's half a change.
//
// The file is also refused if a whole log makes no sense, or if neither the log nor the tally can
// be read. A refused file keeps its log, and any other has it cut off.
//
// A crash in growth leaves either the old file, or the new one with a whole log of no pages.
part of page_file

type WholeLog = short(CommitLog) | long(LongLog)

// Makes a file of this size fit to use. Returns false if that has to be left to a writer.
fn settle(file: io.File, path: Path, header: Header, size: Size, access: Access) -> Bool {
  if not needs_recovery(file, header, size) { return true }

  if access is :writer {
    recover(file, header)
    return true
  }

  if may_write(path) or read_whole_log(file, header) is not none { return false }

  // All that's left to do is to cut off some rubbish, which can wait for a writer.
  check_no_commit_has_begun(file, header)
  true
}

// Whether a file of this size has what may be a log, or part of one.
fn needs_recovery(file: io.File, header: Header, size: Size) -> Bool {
  if size != header.log_at() + block_size { return size > header.log_at() }
  read_part(file, header.log_at(), idle_mark.size) != idle_mark.bytes
}

fn may_write(path: Path) -> Bool {
  FileInfo.check_access(path, :write) is not :failed(:denied | :read_only)
}

// Finishes the logged commit if any of it has been written in place, and otherwise forgets it.
//
// Finishing every log that can be read wouldn't be safe. One whose sync failed still reads back,
// but may not be on the disk, so a power cut in the recovery could leave half a shift and no log. A
// commit that has begun to write in place is known to have synced its log.
fn recover(file: io.File, header: Header) {
  // The log stays until its pages are on the disk.
  claim before write_pages(_, _, _, _) { drop_log never called }
  claim before replay_long_log(_, _, _, _) { drop_log never called }
  claim before drop_log(_, _, _) { write_pages never failed and replay_long_log never failed }
  claim never uses files except [files.read, write_pages, replay_long_log, drop_log]

  if read_whole_log(file, header) is some(log) {
    if has_begun(file, header, log) { finish_commit(file, header, log) }
  } else {
    check_no_commit_has_begun(file, header)
  }

  drop_log(file, header, keeps_block: false)
}

fn read_whole_log(file: io.File, header: Header) -> WholeLog? {
  if read_long_log(file, header) is some(log) { return :long(log) }
  :short(try read_short_log(file, header))
}

// Returns none if the log is torn, damaged or stale.
fn read_short_log(file: io.File, header: Header) -> CommitLog? {
  frame = read_part(file, header.log_at(), file.size() - header.log_at())
  log = bytes.try_decode<CommitLog>(try frames.unwrap(frame)) else fail Damage.log
  if is_stale(file, log.tally) { return none }

  size = header.shape().size
  for entry in log.pages {
    if entry.number >= header.page_count() { fail Damage.log }
    if not entry.steps.all(step => step.fits(size)) { fail Damage.log }
  }

  log
}

// Returns none if there's no long log, it's stale, or any part of it is torn or damaged.
fn read_long_log(file: io.File, header: Header) -> LongLog? {
  head = try file.read_exact(header.log_at(), long_head_size)
  index_at = try Size.of((try head.strip_prefix(long_mark)).load_le64(0))
  size = file.size()
  if not (header.log_at() <= index_at <= size) { return none }

  frame = read_part(file, index_at, size - index_at)
  log = bytes.try_decode<LongLog>(try frames.unwrap(frame)) else fail Damage.log
  if is_stale(file, log.tally) { return none }

  for piece in log.pieces {
    if piece.at + piece.size > index_at { fail Damage.log }
    _ = try read_piece(file, piece)
  }

  log
}

// Such a log was finished long ago, and only damage can have brought it back.
fn is_stale(file: io.File, logged: Tally) -> Bool {
  read_tally(file) is some(tally) and tally.commits > logged.commits
}

fn CommitLog.logged_pages(self) -> List<LoggedPage> {
  @pages.map(page => LoggedPage {
    number: page.number,
    commit: @tally.commits,
    checksum: page.checksum,
    edits: :steps(page.steps),
  })
}

fn has_begun(file: io.File, header: Header, log: WholeLog) -> Bool {
  match log {
    :short(short) => has_tally_begun(file, short.tally)
      or short.logged_pages().any(logged => has_page_begun(file, header, logged))
    :long(long) => has_tally_begun(file, long.tally) or long.pieces.any(piece => {
      contents = read_piece(file, piece) else fail Damage.log
      all = pages_in_piece(contents, header, long.tally.commits)
      all.any(logged => has_page_begun(file, header, logged))
    })
  }
}

fn has_tally_begun(file: io.File, logged: Tally) -> Bool {
  tally = read_tally(file) else return true
  tally.commits == logged.commits
}

// A page that fails its checksum was torn by this commit if the log can finish it. Otherwise it's
// damaged, which shows nothing.
fn has_page_begun(file: io.File, header: Header, logged: LoggedPage) -> Bool {
  var stored = read_stored_bytes(file, header, logged.number)
  if pages.is_sealed(stored, logged.number) { return pages.commit_of(stored) == logged.commit }
  logged.finish(edit stored)
}

// Pages that look finished are written too, since their sync may have failed.
fn finish_commit(file: io.File, header: Header, log: WholeLog) {
  match log {
    :short(short) => {
      finished = recovered_pages(file, header, short)
      written = short.pages.filter(page => finished.has(page.number))
      write_pages(file, header, CommitLog { tally: short.tally, pages: written }, finished)
    }
    :long(long) => replay_long_log(file, header, long, (logged, edit page) => {
      recover_page(file, header, logged, edit page)
    })
  }
}

// Leaves out those that are damaged.
fn recovered_pages(file: io.File, header: Header, log: CommitLog) -> Map<Size, Page> {
  var finished = Map<Size, Page>()
  for logged in log.logged_pages() {
    number = logged.number
    var page = read_stored_bytes(file, header, number)
    recover_page(file, header, logged, edit page)
    if pages.is_sealed(page, number) {
      finished[number] = Page.parse(header.shape(), number, page) else fail Damage.page(number)
    }
  }

  finished
}

// Finishes the page, or leaves it as it's stored if the log can't mend it. A commit can do without
// such a page so long as nobody will believe it, so this fails if it passes for a healthy one.
fn recover_page(file: io.File, header: Header, logged: LoggedPage, edit page: [u8]) {
  claim if succeeds {
    LoggedPage.finish returned true or not pages.is_sealed(page, logged.number)
  }

  if logged.finish(edit page) { return }

  page.copy_from(read_stored_bytes(file, header, logged.number))
  if pages.is_sealed(page, logged.number) { fail Damage.page(logged.number) }
}

// A log that can't be read was nearly always torn as it was written, before any page was touched.
// But if it was damaged later, dropping it would hide half a shift. A damaged page can't be half of
// anything, since it's never believed.
fn check_no_commit_has_begun(file: io.File, header: Header) {
  tally = read_tally(file) else fail Damage.header
  for number in 0..header.page_count() {
    _ = read_saved_page(file, header, tally, number) catch Damage.page(_) { continue }
  }
}
