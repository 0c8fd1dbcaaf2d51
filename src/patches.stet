// A piece of a long log, which has an entry for each page that changes:
//
//     entry   the page's number (8 bytes), its checksum afterward (4), a size (4) and the patches
//     patch   where it goes in the page (4), a size (4) and that many bytes
//
// As with a step, a patch never depends on what the page holds. One that writes zeros has the top
// bit of its size set, and no bytes.

const entry_head_size = 16
const patch_head_size = 8
const zeros_bit: u32 = 1 << 31

pub type Piece { bytes: List<u8> = [], entry_at: Size = 0 }

pub fn Piece.new() -> Piece { Piece {} }

// The page's patches follow, and then `end_page`.
pub fn Piece.begin_page(edit self, number: Size, checksum: u32) {
  @entry_at = @bytes.size
  @bytes.put_le64(u64(number))
  @bytes.put_le32(checksum)
  @bytes.put_le32(0)
}

pub fn Piece.add_bytes(edit self, at: Size, bytes: [u8]) {
  @bytes.put_le32(u32(at))
  @bytes.put_le32(u32(bytes.size))
  @bytes.extend(bytes)
}

pub fn Piece.add_zeros(edit self, at: Size, size: Size) {
  @bytes.put_le32(u32(at))
  @bytes.put_le32(u32(size) | zeros_bit)
}

pub fn Piece.end_page(edit self) {
  @bytes.store_le32(@entry_at + 12, u32(@bytes.size - @entry_at - entry_head_size))
}

pub fn Piece.into_bytes(take self) -> List<u8> { take @bytes }

pub data Entry { number: Size, checksum: u32, patches: [u8] }

// Returns none if the piece is malformed, or names a page that the file doesn't have.
pub fn parse(piece: [u8], page_count: Size) -> List<Entry>? {
  var entries = List<Entry>(), rest = piece
  while not rest.is_empty() {
    end = entry_head_size + Int(try rest.le32(12))
    number = rest.load_le64(0)
    if number >= u64(page_count) or end > rest.size { return none }
    entries.push(Entry {
      number: Size(number),
      checksum: rest.load_le32(8),
      patches: rest[entry_head_size..end],
    })

    rest = rest[end..]
  }

  entries
}

// Returns false if a patch is malformed, or doesn't fit in the page.
pub fn Entry.replay(self, edit page: [u8]) -> Bool {
  var rest = @patches
  while not rest.is_empty() {
    flagged_size = rest.le32(4) else return false
    (at, size) = (Int(rest.load_le32(0)), Int(flagged_size & ~zeros_bit))
    rest = rest[patch_head_size..]
    if at + size > page.size { return false }

    if flagged_size >= zeros_bit {
      page[at..at + size].fill(0)
    } else {
      if size > rest.size { return false }
      page[at..at + size].copy_from(rest[..size])
      rest = rest[size..]
    }
  }

  true
}

test "a piece reads back, and finishes a page whatever its patches find there" (torn: [u8; 4]) {
  var piece = Piece.new()
  piece.begin_page(3, 77)
  piece.add_bytes(0, "ab")
  piece.add_zeros(3, 2)
  piece.end_page()
  piece.begin_page(4, 78)
  piece.end_page()
  contents = piece.into_bytes()

  entries = parse(contents, 5) else panic("it's well formed")
  expect entries.map(entry => (entry.number, entry.checksum)) == [(3, 77), (4, 78)]
  var page: List<u8> = [torn[0], torn[1], 9, torn[2], torn[3]]
  expect entries[0].replay(edit page)
  expect page == ['a', 'b', 9, 0, 0]

  expect not entries[0].replay(edit page[..4])
  expect parse(contents, 4) is none and parse(contents[..contents.size - 1], 5) is none
}

test "no bytes make it panic" (piece: List<u8>) {
  var page = List.filled(300, u8(0))
  _ = parse(piece, 1 << 40)
  _ = Entry { number: 0, checksum: 0, patches: piece }.replay(edit page)
}
