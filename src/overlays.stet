// A file as it will be once some changes are made. They're held back, and then saved as one, even
// if the file has to grow for them. All of that takes one turn at the file.
import ./hash_file { HashFile }
import ./headers { Damage, Settings }
import ./intake { Sizes }
import ./page_file { Access, PageFile }
import ./parcels { Write }
import ./sweeps { Sweep }
import ./updates { Update }

// Damage that was met before anything was written, so it's safe to try some of the changes again.
pub data EarlyDamage { damage: Damage }

pub type Overlay {
  table: HashFile,
  sizes: Sizes,
  pub readonly changes: List<Write> = [],  // In order, since the file's growth depends on that.
  latest: Map<[u8], Size> = Map(),         // Where each key's last change is.
}

pub fn Overlay.open(path: Path, access: Access, sizes: Sizes) -> Overlay {
  Overlay { table: HashFile.open(path, access), sizes }
}

pub fn Overlay.settings(self) -> Settings { @table.file.header.settings }

pub fn Overlay.get(edit self, key: [u8]) -> List<u8>? {
  if @latest.get(key) is some(at) { return @changes[at].value.map(value => copy value) }

  // The other half is kept for the changes.
  if @table.memory_used() >= @sizes.page_memory() / 2 { @table.forget() }
  @table.get(key) catch Damage(damage) { fail EarlyDamage { damage } }
}

// The record has to fit the file.
pub fn Overlay.put(edit self, key: [u8], value: [u8]) {
  from key, value

  // A new value never makes the file grow, so it may as well have come with the earlier put.
  if @latest.get(key) is some(at) and @changes[at].value is not none {
    @changes[at].value = value
  } else {
    @add(Write { key, value })
  }
}

// Returns false if the key wasn't there.
pub fn Overlay.delete(edit self, key: [u8]) -> Bool {
  from key

  if @get(key) is none { return false }
  @add(Write { key, value: none })
  true
}

fn Overlay.add(edit self, change: Write) {
  from change

  @latest[change.key] = @changes.size
  @changes.push(change)
}

// The changes are all on the disk when this returns. After a crash, all or none have been made.
pub fn Overlay.save(take self) {
  Overlay { table, sizes, changes, .. } = take self
  var shifted = table
  fits = shift_in_memory(edit shifted, changes, sizes.page_memory()) catch Damage(damage) {
    fail EarlyDamage { damage }
  }

  if fits { return shifted.commit() }

  shifted.forget()
  save_in_sweep(shifted.into_file(), changes, sizes)
}

// Returns false, partway, if the file would have to grow or the pages take too much memory.
fn shift_in_memory(edit table: HashFile, changes: [Write], max_memory: Size) -> Bool {
  for change in changes {
    if table.memory_used() >= max_memory { return false }
    if change.value is some(value) {
      if not table.put_without_growth(change.key, value) { return false }
    } else {
      _ = table.delete(change.key)
    }
  }

  true
}

fn save_in_sweep(take file: PageFile, changes: [Write], sizes: Sizes) {
  all = parcels.of_changes(changes, file.header, sizes.bucket_bits, sizes.parcel_input)
  (sweep, layout) = Sweep.run(file, all, sizes.bucket_bits) catch Damage(damage) {
    fail EarlyDamage { damage }
  }

  now = layout else panic("a sweep with changes maps the file")
  update = Update.plan(file, sweep, now, sizes.share) catch Damage(damage) {
    fail EarlyDamage { damage }
  }

  update.save(file, sweep)
}
