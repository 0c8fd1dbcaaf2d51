import sim
import system { FakeDisk }
import ./headers
import ./pairs { create_pair }

with Fs, Disk, FileInfo, FileControl = FakeDisk.new()

test "a turn stops at a partial line, or once it has used its memory" {
  settings = headers.Settings { key_size: 4, value_size: 4, max_fill: 90, max_search: 32 }
  hash_file.create("f", settings, [0; 16])
  input = "put a 1\nget a\nput b 2"
  expect take_line_turn("f", input, 1) == LineTurn { replies: "ok\n", lines: 1, input_size: 8 }
  expect take_line_turn("f", input, 1 << 20)
    == LineTurn { replies: "ok\nvalue 1\n", lines: 2, input_size: 14 }

  // Each change is logged, so changes to one page use memory too.
  expect take_line_turn("f", "put a 1\n".repeat(1000), 10_000).lines < 1000
}

// Returns false if the sweep leaves the lines to be done one by one.
fn sweep_lines(lines: Str, sizes: Sizes) -> Bool {
  var batch = Batch.new("quick", sizes)
  header = batch.header
  turn = parcels.parse(copy lines.bytes, header, sizes.bucket_bits, 1 << 20)
  batch.take_sweep_turn(turn, header) is not none
}

// The shares are as small as a page, so the file is divided wherever it can be, and not only where
// buckets end.
test "a sweep that's divided at any break leaves what a Map and the plain way do" (
  seed: u8,
  is_strict: Bool,
) {
  create_pair(seed, if is_strict { 4 } else { 16 })
  sizes = Sizes { bucket_bits: 1 + Sim.below(5), share: 4096 * (1 + Sim.below(9)) }
  var model = Map<Text, Text>()
  for deletes in [0, 5, 2, 8] {
    var lines = ""
    for n in 0..24 {
      key = "{Sim.below(20)}"
      if Sim.below(10) < deletes {
        lines.add("delete {key}\n")
        _ = model.swap_remove(key)
      } else {
        lines.add("put {key} {deletes}-{n}\n")
        model[key] = "{deletes}-{n}"
      }
    }

    expect sweep_lines(lines, sizes)
    expect take_line_turn("plain", lines, 1 << 30).lines == 24
    var table = HashFile.open("quick", :reader)
    expect table.check() == model.size
    for key, value in model { expect table.get(key) == copy value.bytes }
    expect table.stats().report() == HashFile.open("plain", :reader).stats().report()
  }
}

test "a sweep with a change leaves its lines undone if a spare page is damaged" {
  create_pair(1, 16)
  page = each(2..5)
  Fs.files["quick"][(2 + page) * 4096] ^= 1
  before = copy Fs.files["quick"]
  expect not sweep_lines("put a 1\n", Sizes { bucket_bits: 1 })
  expect Fs.files["quick"] == before
  expect take_line_turn("quick", "put a 1\n", 1 << 20).replies == "ok\n"
}
