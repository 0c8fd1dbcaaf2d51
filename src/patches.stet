// A piece of a long log, which has an entry for each page that changes:
//
//     entry   the page's number (8 bytes), its checksum afterward (4), a size (4) and the patches
//     patch   where it goes in the page (4), a size (4) and that many bytes
//
// As with a step, a patch never depends on what the page holds. One that writes zeros has the top
// bit of its size set, and no bytes.

const entry_head_size = 16
const patch_head_size = 8
const zeros_bit: u32 = 1 << 31

// How many bytes the first of these patches takes in the log.
spec fn size_of_first(patches: [u8]) -> Int {
  require patches.size >= patch_head_size
  claim result >= patch_head_size

  patch_head_size + if patches.load_le32(4) >= zeros_bit { 0 } else { Int(patches.load_le32(4)) }
}

// Whether these bytes are a whole number of patches.
pub spec fn are_whole(patches: [u8]) -> Bool {
  decreases patches.size

  patches.size == 0
    or (patches.size >= patch_head_size
      and size_of_first(patches) <= patches.size
      and are_whole(patches[size_of_first(patches)..]))
}

// What a page's byte at `at` is after the first patch, if it was `byte` before.
spec fn after_first(patches: [u8], at: Int, byte: u8) -> u8 {
  require patches.size >= patch_head_size and size_of_first(patches) <= patches.size

  (start, size) = (Int(patches.load_le32(0)), Int(patches.load_le32(4)))
  if size >= zeros_bit {
    return if start <= at < start + size - zeros_bit { 0 } else { byte }
  }

  if start <= at < start + size { patches[patch_head_size + at - start] } else { byte }
}

// What it is after all of them.
pub spec fn patched(patches: [u8], at: Int, byte: u8) -> u8 {
  decreases patches.size

  if patches.size < patch_head_size or size_of_first(patches) > patches.size { return byte }
  patched(patches[size_of_first(patches)..], at, after_first(patches, at, byte))
}

// A write that's cut off leaves each byte old or new. Replaying the patches makes it new either
// way.
pub proof fn replay_finishes_a_torn_page(patches: [u8], at: Int, before: u8, torn: u8) {
  require torn == before or torn == patched(patches, at, before)

  claim patched(patches, at, torn) == patched(patches, at, before)
}

pub type Piece { bytes: List<u8> = [], entry_at: Size = 0 }

pub fn Piece.new() -> Piece { Piece {} }

// The patches so far of the page that was begun last.
pub spec fn Piece.patches(self) -> [u8] { @bytes[min(@entry_at + entry_head_size, @bytes.size)..] }

// Whether a page has been begun, and can take more patches.
pub spec fn Piece.is_open(self) -> Bool {
  @entry_at + entry_head_size <= @bytes.size and are_whole(@patches())
}

// The page's patches follow, and then `end_page`.
pub fn Piece.begin_page(edit self, number: Size, checksum: u32) {
  claim @is_open() and @patches().size == 0

  @entry_at = @bytes.size
  @bytes.put_le64(u64(number))
  @bytes.put_le32(checksum)
  @bytes.put_le32(0)
}

pub fn Piece.add_bytes(edit self, start: Size, bytes: [u8]) {
  require bytes.size < zeros_bit
  proved require @is_open()
  claim @is_open()
  claim every at: Size {
    every byte: u8 {
      patched(@patches(), at, byte)
        == if start <= at < start + bytes.size {
          bytes[at - start]
        } else {
          patched((old self).patches(), at, byte)
        }
    }
  }

  spec before = @patches()
  @bytes.put_le32(u32(start))
  @bytes.put_le32(u32(bytes.size))
  @bytes.extend(bytes)
  spec added = @patches()[before.size..]
  proof patch_is_added(before, added)
}

pub fn Piece.add_zeros(edit self, start: Size, size: Size) {
  require size < zeros_bit
  proved require @is_open()
  claim @is_open()
  claim every at: Size {
    every byte: u8 {
      patched(@patches(), at, byte)
        == if start <= at < start + size { 0 } else { patched((old self).patches(), at, byte) }
    }
  }

  spec before = @patches()
  @bytes.put_le32(u32(start))
  @bytes.put_le32(u32(size) + zeros_bit)
  spec added = @patches()[before.size..]
  proof patch_is_added(before, added)
}

proof fn patch_is_added(patches: [u8], added: [u8]) {
  require are_whole(patches), added.size >= patch_head_size, size_of_first(added) == added.size
  decreases patches.size

  claim are_whole(patches + added)
  claim every at: Size {
    every byte: u8 {
      patched(patches + added, at, byte) == after_first(added, at, patched(patches, at, byte))
    }
  }

  if patches.size > 0 { patch_is_added(patches[size_of_first(patches)..], added) }
}

pub fn Piece.end_page(edit self) {
  @bytes.store_le32(@entry_at + 12, u32(@bytes.size - @entry_at - entry_head_size))
}

pub fn Piece.into_bytes(take self) -> List<u8> { take @bytes }

// An entry, as it's read back.
pub data PagePatches { number: Size, checksum: u32, patches: [u8] }

// Returns none if the piece is malformed, or names a page that the file doesn't have.
pub fn parse(piece: [u8], page_count: Size) -> List<PagePatches>? {
  var entries = List<PagePatches>(), rest = piece
  while not rest.is_empty() {
    end = entry_head_size + Int(try rest.le32(12))
    number = rest.load_le64(0)
    if number >= u64(page_count) or end > rest.size { return none }
    entries.push(PagePatches {
      number: Size(number),
      checksum: rest.load_le32(8),
      patches: rest[entry_head_size..end],
    })

    rest = rest[end..]
  }

  entries
}

// Returns false if a patch is malformed, or doesn't fit in the page.
pub fn PagePatches.replay(self, edit page: [u8]) -> Bool {
  claim if result {
    every at in 0..page.size { page[at] == patched(@patches, at, (old page)[at]) }
  }

  var rest = @patches
  while not rest.is_empty() {
    invariant every at in 0..page.size {
      patched(rest, at, page[at]) == patched(@patches, at, (old page)[at])
    }

    flagged_size = rest.le32(4) else return false
    (at, size) = (Int(rest.load_le32(0)), Int(flagged_size & ~zeros_bit))
    rest = rest[patch_head_size..]
    if at + size > page.size { return false }

    if flagged_size >= zeros_bit {
      page[at..at + size].fill(0)
    } else {
      if size > rest.size { return false }
      page[at..at + size].copy_from(rest[..size])
      rest = rest[size..]
    }
  }

  true
}

test "a piece reads back, and finishes a page whatever its patches find there" (torn: [u8; 4]) {
  var piece = Piece.new()
  piece.begin_page(3, 77)
  piece.add_bytes(0, "ab")
  piece.add_zeros(3, 2)
  piece.end_page()
  piece.begin_page(4, 78)
  piece.end_page()
  contents = piece.into_bytes()

  entries = parse(contents, 5) else panic("it's well formed")
  expect entries.map(entry => (entry.number, entry.checksum)) == [(3, 77), (4, 78)]
  var page: List<u8> = [torn[0], torn[1], 9, torn[2], torn[3]]
  expect entries[0].replay(edit page)
  expect page == ['a', 'b', 9, 0, 0]

  expect not entries[0].replay(edit page[..4])
  expect parse(contents, 4) is none and parse(contents[..contents.size - 1], 5) is none
}

test "no bytes make it panic" (piece: List<u8>) {
  var page = List.filled(300, u8(0))
  _ = parse(piece, 1 << 40)
  _ = PagePatches { number: 0, checksum: 0, patches: piece }.replay(edit page)
}
