// A frame is a CRC-32C (4 bytes), a length (8) and that many bytes. The sum covers all the rest.
import crc

const head_size = 12

pub fn wrap(contents: [u8]) -> List<u8> {
  var frame = concat([[u8(0); 4], u64(contents.size).le_bytes(), contents])
  frame.store_le32(0, crc.crc32c(0, frame[4..]))
  frame
}

// Returns none if the frame is torn or damaged. Any bytes after it are ignored.
pub fn unwrap(frame: [u8]) -> [u8]? {
  size = try frame.le64(4)
  if size > u64(frame.size - head_size) { return none }

  end = head_size + Int(size)
  if frame.load_le32(0) != crc.crc32c(0, frame[4..end]) { return none }
  frame[head_size..end]
}

test "a frame reads back only if it's whole" (contents: List<u8>, at: u16, flip: u8) {
  var frame = wrap(contents)
  expect unwrap(concat([frame, [flip]])) == contents[..]
  expect unwrap(frame[..Int(at) % frame.size]) is none

  position = Int(at) % frame.size
  frame[position] ^= flip
  expect (unwrap(frame) is none) == (flip != 0)
}

expect unwrap([u8(0); 64]) is none
