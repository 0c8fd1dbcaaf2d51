// Replacing the whole file with a new one, which is written beside it.
part of page_file

const time_between_syncs = 2ms

// The file that's being written.
pub type Draft { file: io.File, header: Header }

fn Draft.write_head(self, tally: Tally) {
  @file.write_at(0, concat([@header.block(), tally.block()]))
}

// The pages lie side by side, and have been sealed.
pub fn Draft.write_pages(self, first: Size, pages: [u8]) {
  @file.write_at(@header.page_at(first), pages)
}

// Has `fill` write every page of a file with this header and this many records, and gives that this
// one's name. After a crash, the name has the whole of either file. Fails with `changed` if this
// one has lost its name.
pub fn PageFile.replace<E>(
  self,
  header: Header,
  records: Size,
  fill: fn(Draft) fails E | io.Error,
) {
  // It makes a draft, publishes or removes that, and touches nothing else.
  claim never uses files except [
    files.read,
    Disk.open_to_change,
    Disk.draft,
    publish,
    fill,
    Disk.unlink,
    io.sync_parent,
    drop_log,
  ]

  claim before Disk.unlink(_) { publish failed _ }
  claim before drop_log(_, _, _) { io.sync_parent returned _ }
  claim if succeeds { publish returned _ }
  claim if succeeds {
    after publish(_, _, _, _, _) returned _ { io.sync_parent returned _ }
  }

  require @access is :writer, @unsaved.is_empty()

  target = file_details.resolve_link(@path)
  name = target.name() else fail @error(:not_file)
  folder = match Disk.open_to_change(:path(target)) {
    :ok(opened) => opened
    :failed(reason) => fail @error(reason)
  }

  draft = match Disk.draft(folder, name.bytes, :writable, none) {
    :ok(opened) => Draft { file: io.File.of(opened, @file.name), header }
    :failed(reason) => fail @error(reason)
  }

  publish(@file, target, draft, Tally { ..@tally, records }, fill) catch failure {
    _ = Disk.unlink(draft.file.handle)
    fail failure
  }

  io.sync_parent(target)
  drop_log(draft.file, header, keeps_block: false)
}

// Waits for a turn at the file that now has this one's name.
pub fn PageFile.reopen(self) -> PageFile { PageFile.open(@path, @access) }

fn publish<E>(
  source: io.File,
  target: Path,
  draft: Draft,
  tally: Tally,
  fill: fn(Draft) fails E | io.Error,
) {
  // The name is given only to a file that's whole, and on the disk.
  claim before Disk.publish(_, _, _) { write_draft returned _ }

  // It takes the name only from the file that it was made from.
  claim before Disk.publish(_, _, _) { last has_name(source, target) returned true }

  // Nobody else gets a turn at it before its name is synced.
  claim before Disk.publish(_, _, _) { io.File.lock returned _ }
  claim never uses files except [files.read, write_draft, fill, io.File.lock, Disk.publish]
  claim if succeeds { Disk.publish returned :done }

  write_draft(draft, tally, fill)
  draft.file.lock()

  // No lock keeps out a rename, so this comes as late as it can.
  if not has_name(source, target) { fail source.error(:changed) }
  match Disk.publish(draft.file.handle, even_if_canceled: false, stays_open: true) {
    :done => {}
    :failed(reason) => fail draft.file.error(reason)
    else => fail draft.file.error(:busy)
  }
}

fn write_draft<E>(draft: Draft, tally: Tally, fill: fn(Draft) fails E | io.Error) {
  // All that `fill` can write is a draft's pages.
  claim never uses files except [
    files.read,
    Draft.write_head,
    Draft.write_pages,
    write_log,
    io.File.sync,
  ]
  claim if succeeds { write_log returned _ }
  claim if succeeds {
    after syncing_meanwhile(_, _) returned _ { write_log returned _ }
  }

  draft.write_head(tally)
  syncing_meanwhile(draft.file, () => fill(draft))

  // If this is killed before the file's name is synced, an empty log makes even a reader sync it,
  // as a writer does. So nobody sees a record that a power cut could still take back.
  write_log(draft.file, draft.header, frames.wrap(bytes.encode(CommitLog { tally, pages: [] })))
}

// Keeps the disk busy with what `write` has written so far, so that the sync which has to follow
// has little left to do. If one of these syncs fails, so does that one.
fn syncing_meanwhile<R: Owned, E>(file: io.File, write: fn() -> R fails E) -> R {
  tasks.cancel_when(write, () => {
    while tasks.sleep(time_between_syncs) is :woke {
      // It's never left running, or the later sync could mistake its end for its own.
      tasks.uncanceled(forever, () => file.sync()) catch _ { _ = tasks.sleep(forever) }
    }
  })
}
