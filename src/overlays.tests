import sim
import system { FakeDisk }
import ./pairs { create_pair }

with Fs, Disk, FileInfo, FileControl = FakeDisk.new()

// With little memory, pages are read again and even a few changes take a sweep.
fn small_sizes(memory: Size) -> Sizes {
  Sizes { parcel_input: 30, bucket_bits: 2, share: 8 * 4096, memory }
}

test "changes that are held back act as they would one by one, growth included" (
  seed: u8,
  is_strict: Bool,
  has_room: Bool,
) {
  create_pair(seed, if is_strict { 4 } else { 16 })
  words = List.filled_by(20, n => "{n}")
  for deletes in [0, 4, 2, 8] {
    var plain = HashFile.open("plain", :writer)
    var overlay =
      Overlay.open("quick", :writer, small_sizes(if has_room { 1 << 30 } else { 20_000 }))
    for _ in 0..Sim.below(30) {
      (key, value) = (words[Sim.below(20)], words[Sim.below(20)])
      expect overlay.get(key) == plain.get(key)
      if Sim.below(10) < deletes {
        expect overlay.delete(key) == plain.delete(key)
      } else {
        overlay.put(key, value)
        plain.put(key, value)
      }
    }

    overlay.save()
    plain.commit()
    var held = HashFile.open("quick", :reader)
    for key in words { expect held.get(key) == plain.get(key) }
    expect held.check() == plain.check() and held.stats().report() == plain.stats().report()
  }
}

test "an add sees the changes that are held back, and a bad one holds nothing back" {
  create_pair(1, 16)
  var overlay = Overlay.open("quick", :writer, small_sizes(each(1 << 30, 20_000)))
  expect overlay.add("a", 5) == "5" and overlay.add("a", -7) == "-2"
  overlay.put("b", "+040")
  expect overlay.add("b", 2) == "42" and overlay.delete("b") and overlay.add("b", 0) == "0"
  overlay.put("c", "")
  expect overlay.add("c", 1) fails counts.BadAdd.not_a_number
  expect overlay.add("a", Int.min_value()) fails counts.BadAdd.out_of_range
  overlay.save()

  var held = HashFile.open("quick", :reader)
  for (key, value) in [("a", "-2"), ("b", "0"), ("c", "")] {
    expect held.get(key) == copy value.bytes
  }
}

test "the file grows for records that are then deleted, but only once they're saved" {
  create_pair(1, 16)
  before = copy Fs.files["quick"]
  words = List.filled_by(9, n => "{n}")
  var overlay = Overlay.open("quick", :writer, small_sizes(1 << 30))
  for key in words { overlay.put(key, "v") }
  for key in words { expect overlay.delete(key) }
  expect Fs.files["quick"] == before

  overlay.save()
  held = HashFile.open("quick", :reader)
  expect held.check() == 0 and held.file.header.growths_for_fullness == 2
}

test "growth that meets a damaged page saves none of the changes" {
  create_pair(1, 16)
  Fs.files["quick"][(2 + 4) * 4096] ^= 1
  before = copy Fs.files["quick"]
  words = List.filled_by(5, n => "{n}")
  var overlay = Overlay.open("quick", :writer, small_sizes(1 << 30))
  for key in words { overlay.put(key, "v") }
  expect overlay.save() fails EarlyDamage { damage: :page(4) }
  expect Fs.files["quick"] == before
}

test "changes that are too many for the usual memory aren't stopped by damage elsewhere" {
  create_pair(1, 16)
  Fs.files["quick"][(2 + 4) * 4096] ^= 1
  var overlay = Overlay.open("quick", :writer, small_sizes(30_000))
  for key in ["a", "b", "c", "d"] { overlay.put(key, key) }
  overlay.save()

  var held = HashFile.open("quick", :reader)
  for key in ["a", "b", "c", "d"] { expect held.get(key) == copy key.bytes }
}
