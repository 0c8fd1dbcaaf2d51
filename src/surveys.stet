// The reports that read a whole file. Each fails if a page is damaged, a record is out of place or
// the count of records is wrong.
import cores
import siphash
import ./headers { Damage }
import ./page_file { PageFile }
import ./stats { Stats }
import ./windows { Window }

pub fn measure(file: PageFile, window_size: Size = windows.usual_size) -> Stats {
  measured = cores.fold(
    windows.spans(file.header, window_size),
    :in_order,
    Stats.new(file.header),
    span => Window.read(file, span).by_distance(),
    (edit total, take by_distance) => total.add(by_distance),
  )

  if measured.records() != file.tally.records { fail Damage.count }
  measured
}

// Also fails if a key is stored twice, or under the wrong hash. Returns the number of records.
pub fn check(file: PageFile, window_size: Size = windows.usual_size) -> Size {
  spans = windows.spans(file.header, window_size)
  records = cores.map(spans, span => check_keys(Window.read(file, span))).sum()
  if records != file.tally.records { fail Damage.count }
  records
}

fn check_keys(window: Window) -> Size {
  placed = window.by_hash()
  for at, record in placed {
    key = window.record(record.cell).key
    if record.hash != siphash.siphash(window.header.seed, key) { fail Damage.wrong_hash }
    if at > 0 and placed[at - 1].hash == record.hash {
      if window.record(placed[at - 1].cell).key == key { fail Damage.doubled }
    }
  }

  placed.size
}
