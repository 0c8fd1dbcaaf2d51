// A get of a key of one byte. No test could find two keys that really share a hash.
fn get_of(key: u8) -> List<u8> { concat([u64(7).le_bytes(), [0, 1, 0, 0, 0, key]]) }

test "keys that share a hash aren't taken for each other" {
  (a, b, c) = (get_of('a'), get_of('b'), get_of('c'))
  first = Latest { hash: 7, entry: Entry { bytes: a }, code_at: 0, next: 0, was_stored: false }
  second = Latest { ..first, entry: Entry { bytes: b }, next: 1 }
  changed = Changed { chains: [2], keys: [first, first, second] }
  expect changed.find(Entry { bytes: a }) == 1
  expect changed.find(Entry { bytes: b }) == 2
  expect changed.find(Entry { bytes: c }) == 0
}
