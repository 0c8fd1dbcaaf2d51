// The file, as a locked array of slots that's read a page at a time.
import io
import ./headers { Damage, Header, Tally }
import ./pages { Page, Record, Shape, block_size }

// Readers share the file, and a writer has it alone.
pub type Access = reader | writer

pub type PageFile {
  path: Path,
  file: io.File,
  pub readonly access: Access,
  pub readonly header: Header,
  pub readonly shape: Shape,
  pub readonly tally: Tally,
  cache: Map<Size, Page> = Map(),
}

// Fails with `exists` if anything has that name.
pub fn create(path: Path, header: Header) {
  var contents = concat([header.block(), Tally {}.block()])
  var page = Page.empty(header.shape())
  for number in 0..header.page_count() {
    page.seal(number, 0)
    contents.extend(page.bytes)
  }

  io.save_new(path, contents)
}

// Waits for its turn, which lasts until the result is dropped.
pub fn PageFile.open(path: Path, access: Access) -> PageFile {
  file = open_locked(path, access)
  header = Header.parse(file.read_exact(0, block_size) else fail Damage.not_a_hash_file)
  if file.size() < header.log_at() { fail Damage.cut_short }

  tally = Tally.parse(read_part(file, headers.tally_at, block_size)) else fail Damage.header
  PageFile { path, file, access, header, shape: header.shape(), tally }
}

fn open_locked(path: Path, access: Access) -> io.File {
  file = match access {
    :reader => io.open(path)
    :writer => io.open_to_write(path, create: false)
  }

  if file.stat().kind is not :file { fail file.error(:not_file) }
  file.lock(shared: access is :reader)
  file
}

fn read_part(file: io.File, at: Int, size: Int) -> List<u8> {
  file.read_exact(at, size) else fail Damage.cut_short
}

fn PageFile.read_page(self, number: Size) -> Page {
  // The last slot is always empty, so only a run in a damaged page can lead past it.
  last = @header.page_count() - 1
  if number > last { fail Damage.page(last) }

  bytes = read_part(@file, @header.page_at(number), @shape.size)
  Page.parse(@shape, number, bytes) else fail Damage.page(number)
}

fn PageFile.load(edit self, number: Size) {
  if not @cache.has(number) { @cache[number] = @read_page(number) }
}

// Returns what `look` makes of the slot's record, which is none if the slot is empty.
pub fn PageFile.inspect<T: Owned>(edit self, slot: Size, look: fn(Record?) -> T) -> T {
  number = slot / @shape.slots
  @load(number)
  look(@cache[number].record(slot % @shape.slots))
}

// Visits every record in order of slot. It holds only one page in memory.
pub fn PageFile.each_record<E>(self, visit: fn(Size, Record) fails E) {
  for number in 0..@header.page_count() {
    page = @read_page(number)
    for slot in 0..@shape.slots {
      if page.record(slot) is some(record) { visit(number * @shape.slots + slot, record) }
    }
  }
}
