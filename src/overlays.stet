// A file as it will be once some changes are made. They're held back, and then saved as one, even
// if the file has to grow for them. All of that takes one turn at the file.
import ./budget { Sizes }
import ./counts
import ./hash_file { HashFile }
import ./headers { Damage, Header, Settings }
import ./page_file { Access }
import ./parcels { Packer, Parcel }
import ./updates { Update }

// Damage that was met before anything was written, so it's safe to try some of the changes again.
pub data EarlyDamage { damage: Damage }

// A put's value stays in its request, but no request has an add's.
pub type Value = given([u8]) | sum(Text)

pub fn Value.bytes(self) -> [u8] {
  match self {
    :given(value) => value
    :sum(sum) => sum.bytes
  }
}

// A put of a record that fits the file, or with no value a delete of one that's there.
pub data Change { key: [u8], value: Value? }

pub type Overlay {
  table: HashFile,
  sizes: Sizes,
  pub readonly changes: List<Change> = [],  // In order, since the file's growth depends on that.
  latest: Map<[u8], Size> = Map(),          // Where each key's last change is.
}
  // `latest` leads to a change of that very key, and to none that a later one overrides.
  claim every key, at in @latest { at < @changes.size and @changes[at].key == key }
  claim every at, change in @changes { @latest.get(change.key) is some(last) and at <= last }

// Whether the key's last change stores this value.
spec fn Overlay.will_store(self, key: [u8], value: [u8]) -> Bool {
  @latest.get(key) is some(at)
    and at < @changes.size
    and @changes[at].value is some(held)
    and held.bytes() == value
}

pub fn Overlay.open(path: Path, access: Access, sizes: Sizes) -> Overlay {
  Overlay { table: HashFile.open(path, access), sizes }
}

pub fn Overlay.settings(self) -> Settings { @table.file.header.settings }

pub fn Overlay.get(edit self, key: [u8]) -> List<u8>? {
  claim @changes == old @changes and identical(@latest, old @latest)
  claim every value: List<u8> {
    if @will_store(key, value) { succeeds and result == value }
  }

  if @latest.get(key) is some(at) { return @changes[at].value.map(value => copy value.bytes()) }

  // The other half is kept for the changes.
  if @table.memory_used() >= @sizes.page_memory() / 2 { @table.forget() }
  @table.get(key) catch Damage(damage) { fail EarlyDamage { damage } }
}

// The record has to fit the file.
pub fn Overlay.put(edit self, key: [u8], value: [u8]) {
  from key, value

  @store(key, :given(value))
}

// The key has to fit the file. Returns the sum, or fails and changes nothing.
pub fn Overlay.add(edit self, key: [u8], amount: Int) -> Text {
  from key

  // It answers the exact sum, and that's what will be saved. A bad add changes nothing.
  claim if succeeds {
    any Overlay.get(_, asked) returned stored {
      asked == key
        and counts.true_sum(stored, amount) is some(exact)
        and result.bytes == signed_decimal(exact)
    }
  }

  claim if succeeds {
    @will_store(key, result.bytes) and result.size <= (old self).settings().value_size
  }

  claim if fails { @changes == old @changes and identical(@latest, old @latest) }

  sum = counts.sum(@get(key), amount, @settings().value_size)
  @store(key, :sum(sum))
  sum
}

fn Overlay.store(edit self, key: [u8], take value: Value) {
  from key, value

  // A new value never makes the file grow, so it may as well have come with the earlier put.
  if @latest.get(key) is some(at) and @changes[at].value is not none {
    @changes[at].value = value
  } else {
    @hold(Change { key, value })
  }
}

// Returns false if the key wasn't there.
pub fn Overlay.delete(edit self, key: [u8]) -> Bool {
  from key

  if @get(key) is none { return false }
  @hold(Change { key, value: none })
  true
}

fn Overlay.hold(edit self, take change: Change) {
  from change

  @latest[change.key] = @changes.size
  @changes.push(change)
}

// The changes are all on the disk when this returns. After a crash, all or none have been made.
pub fn Overlay.save(take self) {
  // It writes with one commit or one sweep, so the changes are never saved in parts.
  claim HashFile.commit.calls.size + Update.save.calls.size <= 1
  claim if succeeds { HashFile.commit returned _ or Update.save returned _ }
  claim never uses files except [files.read, HashFile.commit, Update.save]
  claim if fails EarlyDamage { HashFile.commit never called and Update.save never called }

  Overlay { table: opened, sizes, changes, .. } = take self
  var table = opened
  if shift_in_memory(edit table, changes, sizes.page_memory()) { return table.commit() }

  all = parcels_of(changes, table.file.header, sizes)
  (sweep, update) = updates.plan(table.file, all, sizes) catch Damage(damage) {
    // A sweep reads every page, and the changes may not need the damaged one.
    _ = take all
    if shift_in_memory(edit table, changes, sizes.most_page_memory()) { return table.commit() }
    fail EarlyDamage { damage }
  }

  update.save(table.into_file(), sweep)
}

// Returns false, and makes none of the changes, if the file would have to grow or the pages take
// too much memory.
fn shift_in_memory(edit table: HashFile, changes: [Change], max_memory: Size) -> Bool {
  for change in changes {
    is_made = table.memory_used() < max_memory
      and (shift(edit table, change) catch Damage(damage) { fail EarlyDamage { damage } })
    if not is_made {
      table.forget()
      return false
    }
  }

  true
}

fn shift(edit table: HashFile, change: Change) -> Bool {
  if change.value is some(value) { return table.put_without_growth(change.key, value.bytes()) }
  _ = table.delete(change.key)
  true
}

fn parcels_of(changes: [Change], header: Header, sizes: Sizes) -> List<Parcel> {
  var packer = Packer.new(header, sizes.bucket_bits, sizes.parcel_input)
  for change in changes {
    match change.value {
      some(value) => packer.add(:put, change.key, value.bytes())
      none => packer.add(:delete, change.key, [])
    }
  }

  packer.into_parcels()
}
