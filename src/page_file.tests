import system { FakeDisk }

with Fs, Disk, FileInfo, FileControl = FakeDisk.new()

// Four pages of four slots.
fn create_small() {
  settings = headers.Settings { key_size: 1, value_size: 1000, max_fill: 100, max_search: 4 }
  create("f", Header { settings, seed: [0; 16], homes: 12 })
}

fn PageFile.key_at(edit self, slot: Size) -> u8? {
  @inspect(slot, record => record.map(found => found.key[0]))
}

test "a new file has only empty slots" {
  create_small()
  var file = PageFile.open("f", :reader)
  expect file.tally == Tally { commits: 0, records: 0 }
  for slot in 0..16 { expect file.key_at(slot) is none }
  expect file.key_at(16) fails Damage.page(3)
}

test "a file is never made over another" {
  Fs.files["f"] = [1]
  expect create_small() fails io.Error { reason: :exists, .. }
  expect PageFile.open("f", :writer) fails Damage.not_a_hash_file
  expect Fs.files["f"] == [1]
}

test "damage is reported where it's met" {
  create_small()
  Fs.files["f"][3 * 4096 + 100] ^= 1
  var file = PageFile.open("f", :reader)
  expect file.key_at(3) is none
  expect file.key_at(4) fails Damage.page(1)
  expect file.each_record((_, _) => {}) fails Damage.page(1)

  Fs.files["f"][4096 + 13] ^= 1
  expect PageFile.open("f", :reader) fails Damage.header
  Fs.files["f"].truncate(5 * 4096)
  expect PageFile.open("f", :reader) fails Damage.cut_short
}
