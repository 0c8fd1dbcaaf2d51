// Commits that change too many pages to hold in memory. The steps are those in commits.stet, but
// the log is written in pieces, and the pages are written by replaying it. It has:
//
//     a head    a mark, and where the index is (8 bytes)
//     pieces    each of which covers some pages (see patches.stet)
//     an index  in a frame
part of page_file

const long_mark = "flathash: a long log\n"
const long_head_size = long_mark.size + 8

// Where a piece is in the file.
data PieceExtent { at: Size, size: Size, checksum: u32 }
data LongLog { tally: Tally, pieces: List<PieceExtent> }

LongLog is Bytes { is_saved = true }

// Saves a change that leaves the file with this many records. `plan` returns the piece of the log
// for each share of the work, given the commit's number. No two may have the same page.
pub fn PageFile.commit_long<T: Any>(
  take self,
  records: Size,
  shares: [T],
  plan: concurrent fn(PageFile, T, u64) -> List<u8> fails Damage | io.Error,
) {
  // No page is touched until the log is on the disk, and the log stays until the pages are.
  claim before replay_long_log(_, _, _, _) { write_long_log returned _ }
  claim before drop_log(_, _, _) { replay_long_log returned _ }
  claim never uses files except [files.read, write_long_log, replay_long_log, drop_log]
  claim if succeeds { replay_long_log returned _ }
  require @access is :writer, @unsaved.is_empty()

  log = write_long_log(self, Tally { commits: @tally.commits + 1, records }, shares, plan)
  replay_long_log(@file, @header, log, (logged, edit page) => {
    if not logged.finish(edit page) { fail Damage.page(logged.number) }
  })

  drop_log(@file, @header, keeps_block: false)
}

fn write_long_log<T: Any>(
  source: PageFile,
  tally: Tally,
  shares: [T],
  plan: concurrent fn(PageFile, T, u64) -> List<u8> fails Damage | io.Error,
) -> LongLog {
  // Neither this nor `plan` writes anywhere but past the last page.
  claim never uses files except [files.read, write_in_log, write_log, io.File.sync]

  // The head is written last, and then all of it is synced.
  claim before write_in_log(_, _, _, _) { write_log never called }
  claim if succeeds { write_log returned _ }
  claim if succeeds {
    after syncing_meanwhile(_, _) returned _ { write_log returned _ }
  }

  (log, index_at) = syncing_meanwhile(source.file, () => write_pieces(source, tally, shares, plan))
  write_log(source.file, source.header, concat([long_mark, u64(index_at).le_bytes()]))
  log
}

// Writes their index too, and returns where that is.
fn write_pieces<T: Any>(
  source: PageFile,
  tally: Tally,
  shares: [T],
  plan: concurrent fn(PageFile, T, u64) -> List<u8> fails Damage | io.Error,
) -> (LongLog, Int) {
  (pieces, end) = cores.fold(
    shares,
    :in_order,
    (List<PieceExtent>(), source.header.log_at() + long_head_size),
    share => plan(source, share, tally.commits),
    (edit written, take piece) => {
      write_in_log(source.file, source.header, written.1, piece)
      written.0.push(PieceExtent {
        at: written.1,
        size: piece.size,
        checksum: crc.crc32c(0, piece),
      })

      written.1 += piece.size
    },
  )

  log = LongLog { tally, pieces }
  write_in_log(source.file, source.header, end, frames.wrap(bytes.encode(log)))
  (log, end)
}

fn write_in_log(file: io.File, header: Header, at: Int, contents: [u8]) {
  require at >= header.log_at()

  claim before io.File.write_at(_, start, _) { start >= header.log_at() }

  file.write_at(at, contents)
}

// Each page is read, given to `finish`, and written as that leaves it.
fn replay_long_log(
  file: io.File,
  header: Header,
  log: LongLog,
  finish: concurrent fn(LoggedPage, edit [u8]) fails Damage | io.Error,
) {
  // Every page is written before the sync.
  claim never uses files except [files.read, replay_piece, write_tally, io.File.sync]
  claim before replay_piece(_, _, _, _, _) { write_tally never called }
  claim if succeeds { write_tally returned _ }
  claim if succeeds {
    after syncing_meanwhile(_, _) returned _ { write_tally returned _ }
  }

  _ = syncing_meanwhile(file, () => cores.map(log.pieces, piece => {
    contents = read_piece(file, piece) else fail Damage.log
    replay_piece(file, header, contents, log.tally.commits, finish)
  }))

  write_tally(file, log.tally)
}

// Returns none if it's torn or damaged.
fn read_piece(file: io.File, piece: PieceExtent) -> List<u8>? {
  contents = try file.read_exact(piece.at, piece.size)
  if crc.crc32c(0, contents) != piece.checksum { return none }
  contents
}

fn pages_in_piece(piece: [u8], header: Header, commit: u64) -> List<LoggedPage> {
  from piece

  entries = patches.parse(piece, header.page_count()) else fail Damage.log
  entries.map(entry => {
    LoggedPage { number: entry.number, commit, checksum: entry.checksum, edits: :patches(entry) }
  })
}

// Pages that lie side by side are read and written together.
fn replay_piece(
  file: io.File,
  header: Header,
  piece: [u8],
  commit: u64,
  finish: fn(LoggedPage, edit [u8]) fails Damage | io.Error,
) {
  size = header.shape().size
  logged = pages_in_piece(piece, header, commit)
  var buffer = List<u8>(), done = 0
  while done < logged.size {
    first = logged[done].number
    var count = 1
    while count * size < max_write_size and logged.get(done + count)?.number == first + count {
      count += 1
    }

    if buffer.size < count * size { buffer.grow_to(count * size, 0) }
    edit run = buffer[..count * size]
    read_into(file, header.page_at(first), edit run)
    for offset in 0..count {
      finish(logged[done + offset], edit run[offset * size..][..size])
    }

    file.write_at(header.page_at(first), run)
    done += count
  }
}
