// The file, as a locked array of slots that's read a page at a time. Shifts change pages in memory,
// and a commit saves them together.
import bytes { Bytes }
import cores
import crc
import file_details
import io
import system
import tasks
import unix { FileInfo }
import ./frames
import ./headers { Damage, Header, Tally }
import ./logged_pages { LoggedPage }
import ./models { Cell }
import ./pages { Direction, Page, Record, Shape, block_size }
import ./patches
import ./placement { shifted }
import ./steps { Step }

part waiting, page_shifts, commits, long_commits, recovery, replacing, proofs/page_file

const step_overhead = 128

// Readers share the file, and a writer has it alone.
pub type Access = reader | writer

pub type PageFile {
  path: Path,
  file: io.File,
  pub readonly access: Access,
  pub readonly header: Header,
  pub readonly shape: Shape,
  pub readonly tally: Tally,
  cache: Map<Size, Page> = Map(),
  unsaved: Map<Size, List<Step>> = Map(),  // What has been done to each page since the last commit.
  unsaved_steps: Size = 0,
}
  claim @shape == @header.shape()
  claim every _, page in @cache { page.shape == @shape }

// Fails with `exists` if anything has that name.
pub fn create(path: Path, header: Header) {
  var contents = concat([header.block(), Tally {}.block()])
  var page = Page.empty(header.shape())
  for number in 0..header.page_count() {
    page.seal(number, 0)
    contents.extend(page.bytes)
  }

  io.save_new(path, contents)
}

// Waits for its turn, which lasts until the result is dropped. If a commit was cut off, it settles
// that first, for which even a reader has to write.
pub fn PageFile.open(path: Path, access: Access) -> PageFile {
  try_open(path, access) else try_open(path, :writer) else panic("a writer can always recover")
}

// Returns none if a reader finds that the file needs recovery.
fn try_open(path: Path, access: Access) -> PageFile? {
  file = open_locked(path, access)
  header = Header.parse(file.read_exact(0, block_size) else fail Damage.not_a_hash_file)
  size = file.size()
  if size < header.log_at() { fail Damage.cut_short }

  // Whoever gave this file its name may have been killed before the name was safe on the disk.
  if access is :writer { io.sync_parent(file_details.resolve_link(path)) }

  if not settle(file, path, header, size, access) { return none }

  tally = read_tally(file) else fail Damage.header
  PageFile { path, file, access, header, shape: header.shape(), tally }
}

fn open_locked(path: Path, access: Access) -> io.File {
  loop {
    file = match access {
      :reader => io.open(path)
      :writer => io.open_to_write(path, create: false)
    }

    if file.stat().kind is not :file { fail file.error(:not_file) }
    lock_in_order(file, path, access)

    // A rebuild may have given the name to a new file while this waited.
    if has_name(file, path) { return file }
  }
}

fn has_name(file: io.File, path: Path) -> Bool {
  io.stat(path) is some(named) and named.is_same_file(file.stat())
}

fn read_part(file: io.File, at: Int, size: Int) -> List<u8> {
  file.read_exact(at, size) else fail Damage.cut_short
}

fn read_tally(file: io.File) -> Tally? {
  Tally.parse(read_part(file, headers.tally_at, block_size))
}

fn PageFile.read_page(self, number: Size) -> Page {
  claim if succeeds { result.shape == @shape and number < @header.page_count() }

  // The last slot is always empty, so only a run in a damaged page can lead past it.
  last = @header.page_count() - 1
  if number > last { fail Damage.page(last) }

  read_saved_page(@file, @header, @tally, number)
}

// Reads pages as they're stored, which nothing has checked yet.
pub fn PageFile.read_pages(self, first: Size, edit into: [u8]) {
  require @unsaved.is_empty(), @header.page_at(first) + into.size <= @header.log_at()

  read_into(@file, @header.page_at(first), edit into)
}

fn read_into(file: io.File, at: Int, edit into: [u8]) {
  match Disk.read_at(file.handle, at, edit into) {
    :ok(size) => if size < into.size { fail Damage.cut_short }
    :failed(reason) => fail file.error(reason)
  }
}

fn read_stored_bytes(file: io.File, header: Header, number: Size) -> List<u8> {
  read_part(file, header.page_at(number), header.shape().size)
}

fn read_saved_page(file: io.File, header: Header, tally: Tally, number: Size) -> Page {
  claim if succeeds { result.shape == header.shape() }

  page = Page.parse(header.shape(), number, read_stored_bytes(file, header, number))
    else fail Damage.page(number)

  // Such a page is part of a commit whose log was lost before it could be finished.
  if page.commit() > tally.commits { fail Damage.log }
  page
}

// Whether the slot's page is in memory.
pub spec fn PageFile.has(self, slot: Int) -> Bool { slot >= 0 and @cache.has(slot / @shape.slots) }

pub spec fn PageFile.cell(self, slot: Int) -> [u8] {
  opaque
  if @has(slot) { @cache[slot / @shape.slots].cell_at(slot % @shape.slots) } else { [] }
}

pub spec fn PageFile.resident(self, slot: Int) -> Size? {
  models.resident_of(@cell(slot), @header.homes)
}

// Whether a search from `home` ends at `stop`, and the slots that show that are in memory.
pub spec fn PageFile.ends_search_at(self, home: Size, stop: Int) -> Bool {
  home <= stop and every at in home..stop + 1 {
    @has(at) and placement.ends_search(@resident(at), home) == (at == stop)
  }
}

// Whether the pages in memory are those of a file with these cells.
pub spec fn PageFile.shows(self, cells: [Cell]) -> Bool {
  every slot: Size {
    if @has(slot) { slot < cells.size and cells[slot] == @cell(slot) }
  }
}

// The same, of a file whose records are in Robin Hood order.
pub spec fn PageFile.shows_in_order(self, cells: [Cell]) -> Bool {
  @shows(cells) and models.is_in_order(cells, @header.homes)
}

// The same, if none of its searches is over the file's limit either.
pub spec fn PageFile.shows_within_limit(self, cells: [Cell]) -> Bool {
  @shows_in_order(cells)
    and placement.is_within(models.residents(cells, @header.homes), @header.settings.max_search)
}

// Whether this has all that `earlier` had in memory, unchanged.
pub spec fn PageFile.extends(self, earlier: PageFile) -> Bool {
  @header == earlier.header
    and @shape == earlier.shape
    and @tally == earlier.tally
    and every slot: Size {
      if earlier.has(slot) { @has(slot) and @cell(slot) == earlier.cell(slot) }
    }
}

// Reads the slot's page, unless it's in memory.
pub fn PageFile.load(edit self, slot: Size) {
  claim @extends(old self)
  claim if succeeds { @has(slot) }

  number = slot / @shape.slots
  if not @cache.has(number) { @cache[number] = @read_page(number) }
}

// Returns none if the slot is empty.
pub fn PageFile.record(self, slot: Size) -> Record? {
  proved require @has(slot)
  claim models.holds(@shape, @cell(slot), result)

  @cache[slot / @shape.slots].record(slot % @shape.slots)
}

// Roughly how many bytes the pages that were read and the unsaved steps take, by the time that a
// commit has encoded the steps and framed them.
pub fn PageFile.memory_used(self) -> Int {
  @cache.size * @shape.size + @unsaved_steps * (3 * @shape.cell_size + step_overhead)
}

// Drops the pages in memory, and with them the shifts since the last commit.
pub fn PageFile.forget(edit self) {
  (@cache, @unsaved, @unsaved_steps) = (Map(), Map(), 0)
  @tally = read_tally(@file) else fail Damage.header
}

// Ends a reader's turn early. Nothing may be read after this.
pub fn PageFile.let_go(self) { @file.unlock() }

pub fn PageFile.error(self, reason: system.FsError) -> io.Error { @file.error(reason) }
