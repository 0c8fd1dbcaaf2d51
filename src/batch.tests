import system { FakeDisk }
import ./headers

with Fs, Disk, FileInfo, FileControl = FakeDisk.new()

test "a turn stops at a partial line, or once it has used its memory" {
  settings = headers.Settings { key_size: 4, value_size: 4, max_fill: 90, max_search: 32 }
  hash_file.create("f", settings, [0; 16])
  input = "put a 1\nget a\nput b 2"
  expect take_turn("f", input, 1) == Turn { replies: "ok\n", lines: 1, input_size: 8 }
  expect take_turn("f", input, 1 << 20)
    == Turn { replies: "ok\nvalue 1\n", lines: 2, input_size: 14 }

  // Each change is logged, so changes to one page use memory too.
  expect take_turn("f", "put a 1\n".repeat(1000), 10_000).lines < 1000
}
