// SipHash-2-4 of many keys at once, with one in each lane of a vector.
import siphash

const lanes = 16

type Row = [u64; lanes]

// Returns the hashes of `count` keys. `key_at` gives each one's start in `text`, and its size.
pub simd fn hash_all(
  seed: [u8; 16],
  text: [u8],
  count: Size,
  key_at: fn(Int) -> (Int, Int),
) -> List<u64> {
  var hashes = List<u64>(), starts = [0; lanes], sizes = [0; lanes]
  hashes.reserve_exact(count)
  for first in 0..count by lanes {
    used = min(count - first, lanes)
    var differences = 0
    for lane in 0..used {
      (start, size) = key_at(first + lane)
      (starts[lane], sizes[lane]) = (start, size)
      differences |= size ^ sizes[0]
    }

    // The lanes go in step, so their keys need the same number of whole words.
    if used == lanes and differences < 8 {
      hashes.extend(hash_lanes(seed, text, starts, sizes))
    } else {
      for lane in 0..used {
        hashes.push(siphash.siphash(seed, text[starts[lane]..][..sizes[lane]]))
      }
    }
  }

  hashes
}

inline fn hash_lanes(seed: [u8; 16], text: [u8], starts: [Int; lanes], sizes: [Int; lanes]) -> Row {
  (low, high) = (seed[..].load_le64(0), seed[..].load_le64(8))
  var state: [Row; 4] = [
    [low ^ 0x736f_6d65_7073_6575; lanes],
    [high ^ 0x646f_7261_6e64_6f6d; lanes],
    [low ^ 0x6c79_6765_6e65_7261; lanes],
    [high ^ 0x7465_6462_7974_6573; lanes],
  ]

  var words = [u64(0); lanes]
  whole = sizes[0] & ~7
  for at in 0..whole by 8 {
    for lane in 0..lanes { words[lane] = text.load_le64(starts[lane] + at) }
    absorb(edit state, words)
  }

  for lane in 0..lanes {
    rest = text[starts[lane] + whole..][..sizes[lane] & 7]
    words[lane] = rest.load_le64_padded() | (u64.wrap(sizes[lane]) <<% 56)
  }

  absorb(edit state, words)
  for lane in 0..lanes { state[2][lane] ^= 0xff }
  for _ in 0..4 { mix(edit state) }
  for lane in 0..lanes {
    words[lane] = state[0][lane] ^ state[1][lane] ^ state[2][lane] ^ state[3][lane]
  }

  words
}

inline fn absorb(edit state: [Row; 4], words: Row) {
  for lane in 0..lanes { state[3][lane] ^= words[lane] }
  mix(edit state)
  mix(edit state)
  for lane in 0..lanes { state[0][lane] ^= words[lane] }
}

// One round of SipHash.
inline fn mix(edit v: [Row; 4]) {
  for k in 0..lanes {
    v[0][k] = v[0][k] +% v[1][k]
    v[2][k] = v[2][k] +% v[3][k]
    v[1][k] = v[1][k].rotate_left(13) ^ v[0][k]
    v[3][k] = v[3][k].rotate_left(16) ^ v[2][k]
    v[0][k] = v[0][k].rotate_left(32) +% v[3][k]
    v[2][k] = v[2][k] +% v[1][k]
    v[1][k] = v[1][k].rotate_left(17) ^ v[2][k]
    v[3][k] = v[3][k].rotate_left(21) ^ v[0][k]
    v[2][k] = v[2][k].rotate_left(32)
  }
}

test "each hash is the library's" (seed: [u8; 16], base: u8, extra: [u8; 40], spread: u8) {
  text = List.filled_by(600, at => u8.wrap(at * at + Int(base)))
  sizes = extra.map(more => (Int(base) & ~7) + Int(more) % (8 + Int(spread) % 2))
  expect hash_all(seed, text, sizes.size, n => (n, sizes[n]))
    == List.filled_by(sizes.size, n => siphash.siphash(seed, text[n..][..sizes[n]]))
}
