// Commits that change too many pages to hold in memory. The steps are those in commits.stet, but
// the log is written in pieces, and the pages are written by replaying it. It has:
//
//     a head    a mark, and where the index is (8 bytes)
//     pieces    each of which covers some pages (see patches.stet)
//     an index  in a frame
part of page_file

const long_mark = "flathash: a long log\n"
const long_head_size = long_mark.size + 8

data Piece { at: Size, size: Size, checksum: u32 }
data LongLog { tally: Tally, pieces: List<Piece> }

LongLog is Bytes { is_saved = true }

// Saves a change that leaves the file with this many records. `plan` returns the piece of the log
// for each share of the work, given the commit's number. No two may have the same page.
pub fn PageFile.commit_long<T: Any>(
  take self,
  records: Size,
  shares: [T],
  plan: concurrent fn(PageFile, T, u64) -> List<u8> fails Damage | io.Error,
) {
  // No page is touched until the log is on the disk, and the log stays until the pages are.
  claim before replay_long_log(_, _, _, _) { write_long_log returned _ }
  claim before drop_log(_, _, _) { replay_long_log returned _ }
  claim never uses files except [files.read, write_long_log, replay_long_log, drop_log]
  claim if succeeds { replay_long_log returned _ }
  require @access is :writer, @unsaved.is_empty()

  log = write_long_log(self, Tally { commits: @tally.commits + 1, records }, shares, plan)
  replay_long_log(@file, @header, log, passes_damage: false)
  drop_log(@file, @header, keeps_block: false)
}

fn write_long_log<T: Any>(
  source: PageFile,
  tally: Tally,
  shares: [T],
  plan: concurrent fn(PageFile, T, u64) -> List<u8> fails Damage | io.Error,
) -> LongLog {
  // Neither this nor `plan` writes anywhere but past the last page.
  claim never uses files except [files.read, write_in_log, write_log, io.File.sync]

  // The head is written last, and then all of it is synced.
  claim before write_in_log(_, _, _, _) { write_log never called }
  claim if succeeds { write_log returned _ }
  claim if succeeds {
    after syncing_meanwhile(_, _) returned _ { write_log returned _ }
  }

  (log, index_at) = syncing_meanwhile(source.file, () => write_pieces(source, tally, shares, plan))
  write_log(source.file, source.header, concat([long_mark, u64(index_at).le_bytes()]))
  log
}

// Writes their index too, and returns where that is.
fn write_pieces<T: Any>(
  source: PageFile,
  tally: Tally,
  shares: [T],
  plan: concurrent fn(PageFile, T, u64) -> List<u8> fails Damage | io.Error,
) -> (LongLog, Int) {
  (pieces, end) = cores.fold(
    shares,
    :in_order,
    (List<Piece>(), source.header.log_at() + long_head_size),
    share => plan(source, share, tally.commits),
    (edit written, take piece) => {
      write_in_log(source.file, source.header, written.1, piece)
      written.0.push(Piece { at: written.1, size: piece.size, checksum: crc.crc32c(0, piece) })
      written.1 += piece.size
    },
  )

  log = LongLog { tally, pieces }
  write_in_log(source.file, source.header, end, frames.wrap(bytes.encode(log)))
  (log, end)
}

fn write_in_log(file: io.File, header: Header, at: Int, contents: [u8]) {
  require at >= header.log_at()

  claim before io.File.write_at(_, start, _) { start >= header.log_at() }

  file.write_at(at, contents)
}

// A damaged page stops it, unless it's told to pass over those.
fn replay_long_log(file: io.File, header: Header, log: LongLog, passes_damage: Bool) {
  // Every page is written before the sync.
  claim never uses files except [files.read, replay_piece, write_tally, io.File.sync]
  claim before replay_piece(_, _, _, _, _) { write_tally never called }
  claim if succeeds { write_tally returned _ }
  claim if succeeds {
    after syncing_meanwhile(_, _) returned _ { write_tally returned _ }
  }

  _ = syncing_meanwhile(file, () => cores.map(log.pieces, piece => {
    contents = read_piece(file, piece) else fail Damage.log
    replay_piece(file, header, contents, log.tally.commits, passes_damage)
  }))

  write_tally(file, log.tally)
}

// Returns none if it's torn or damaged.
fn read_piece(file: io.File, piece: Piece) -> List<u8>? {
  contents = try file.read_exact(piece.at, piece.size)
  if crc.crc32c(0, contents) != piece.checksum { return none }
  contents
}

// Pages that lie side by side are read and written together.
fn replay_piece(file: io.File, header: Header, piece: [u8], commit: u64, passes_damage: Bool) {
  size = header.shape().size
  entries = patches.parse(piece, header.page_count()) else fail Damage.log
  var buffer = List<u8>(), done = 0
  while done < entries.size {
    first = entries[done].number
    var count = 1
    while count * size < max_write_size and entries.get(done + count)?.number == first + count {
      count += 1
    }

    if buffer.size < count * size { buffer.grow_to(count * size, 0) }
    edit run = buffer[..count * size]
    read_into(file, header.page_at(first), edit run)
    for offset, entry in entries[done..][..count] {
      edit page = run[offset * size..][..size]
      if not finish_page(entry, edit page, commit) {
        if not passes_damage { fail Damage.page(entry.number) }
        page.copy_from(read_damaged_page(file, header, entry.number))
      }
    }

    file.write_at(header.page_at(first), run)
    done += count
  }
}

// Returns false if that doesn't give the page that was logged.
fn finish_page(entry: patches.Entry, edit page: [u8], commit: u64) -> Bool {
  if not entry.replay(edit page) { fail Damage.log }

  // Sealing would hide damage to the bytes that no patch covers, but the logged sum shows it.
  pages.seal(edit page, entry.number, commit)
  pages.stored_checksum(page) == entry.checksum
}

// Returns none if there's no long log, it's stale, or any part of it is torn or damaged.
fn read_long_log(file: io.File, header: Header) -> LongLog? {
  head = try file.read_exact(header.log_at(), long_head_size)
  index_at = try Size.of((try head.strip_prefix(long_mark)).load_le64(0))
  size = file.size()
  if not (header.log_at() <= index_at <= size) { return none }

  frame = read_part(file, index_at, size - index_at)
  log = bytes.try_decode<LongLog>(try frames.unwrap(frame)) else fail Damage.log
  if is_stale(file, log.tally) { return none }

  for piece in log.pieces {
    if piece.at + piece.size > index_at { fail Damage.log }
    _ = try read_piece(file, piece)
  }

  log
}

fn has_long_log_begun(file: io.File, header: Header, log: LongLog) -> Bool {
  has_tally_begun(file, log.tally) or log.pieces.any(piece => {
    contents = read_piece(file, piece) else fail Damage.log
    entries = patches.parse(contents, header.page_count()) else fail Damage.log
    entries.any(entry => has_page_begun(file, header, entry.number, log.tally, (edit page) => {
      finish_page(entry, edit page, log.tally.commits)
    }))
  })
}
