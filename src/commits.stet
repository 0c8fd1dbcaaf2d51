// Saving shifts so that a crash can't leave one half made. A commit:
//
// 1. adds a log of its steps to the end of the file, and waits for the disk;
// 2. writes the pages and the tally in place, and waits for the disk;
// 3. cuts the log off again, or overwrites it with a mark if it's within one block. The next commit
//    can then use that block, which is much quicker than having the disk find and free another.
//
// recovery.stet says what becomes of a commit that's cut off.
part of page_file

const max_write_size = 1 << 20

// It isn't zeros, since a new block can read as those after a failed sync, and may stay unfit to
// hold a log until it's cut off.
const idle_mark = "flathash: no log here\n"

// The checksum is the one that the page has once the steps are done.
data PageLog { number: Size, steps: List<Step>, checksum: u32 }
data CommitLog { tally: Tally, pages: List<PageLog> }

CommitLog is Bytes { is_saved = true }

// Saves all the shifts since the last commit, or after a crash none of them. If it fails, drop the
// PageFile: the next to open the file finds out whether they were saved.
pub fn PageFile.commit(edit self) {
  // No page is touched until the log is on the disk, and the log stays until the pages are.
  claim before write_pages(_, _, _, _) { write_log returned _ }
  claim before drop_log(_, _, _) { write_pages returned _ }
  claim never uses files except [write_log, write_pages, drop_log]

  // It doesn't report success with a shift unsaved.
  claim if succeeds and not (old @unsaved).is_empty() { write_pages returned _ }

  if @unsaved.is_empty() { return }

  @tally.commits += 1
  var log = CommitLog { tally: @tally, pages: [] }
  for number in @unsaved.keys().sorted() {
    edit page = @cache[number]
    page.seal(number, @tally.commits)
    log.pages.push(PageLog {
      number,
      steps: replace(edit @unsaved[number], []),
      checksum: page.checksum(),
    })
  }

  @unsaved.clear()
  @unsaved_steps = 0
  frame = frames.wrap(bytes.encode(log))
  write_log(@file, @header, frame)
  write_pages(@file, @header, log, @cache)
  drop_log(@file, @header, keeps_block: frame.size <= block_size)
}

fn write_log(file: io.File, header: Header, frame: [u8]) {
  claim before io.File.write_at(_, at, _) { at == header.log_at() }
  claim if succeeds { io.File.write_at called }
  claim if succeeds {
    after io.File.write_at(_, _, _) returned _ { io.File.sync returned _ }
  }

  file.write_at(header.log_at(), frame)
  file.sync()
}

// Pages that lie side by side go in one write.
fn write_pages(file: io.File, header: Header, log: CommitLog, changed: Map<Size, Page>) {
  claim if succeeds {
    after io.File.write_at(_, _, _) returned _ { io.File.sync returned _ }
  }

  var start = 0, run = List<u8>()
  for entry in log.pages {
    at = header.page_at(entry.number)
    if at != start + run.size or run.size >= max_write_size {
      if not run.is_empty() { file.write_at(start, run) }
      start = at
      run.clear()
    }

    run.extend(changed[entry.number].bytes)
  }

  file.write_at(start, run)
  write_tally(file, log.tally)
}

// This syncs the pages too, so it comes after them.
fn write_tally(file: io.File, tally: Tally) {
  claim if succeeds { io.File.write_at called }
  claim if succeeds {
    after io.File.write_at(_, _, _) returned _ { io.File.sync returned _ }
  }

  file.write_at(headers.tally_at, tally.block())
  file.sync()
}

// This needs no sync. If a power cut brings the log back, replaying it changes nothing.
fn drop_log(file: io.File, header: Header, keeps_block: Bool) {
  if keeps_block {
    file.write_at(header.log_at(), headers.padded(copy idle_mark.bytes))
  } else {
    file.resize(header.log_at())
  }
}
