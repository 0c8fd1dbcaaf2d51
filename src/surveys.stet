// The reports that read a whole file. Each fails if a page is damaged, a record is out of place or
// the count of records is wrong.
import cores
import ./hashing
import ./headers { Damage }
import ./page_file { PageFile }
import ./pages
import ./stats { Stats }
import ./windows { Span, Window }

pub fn measure(file: PageFile, share: Size = windows.usual_share) -> Stats {
  measured = cores.fold(
    windows.spans(file.header, share),
    :in_order,
    Stats.new(file.header),
    span => by_distance(file, span),
    (edit total, take counts) => total.add(counts),
  )

  if measured.records() != file.tally.records { fail Damage.count }
  measured
}

// How many of the span's records lie at each distance from home, up to the greatest.
fn by_distance(file: PageFile, span: Span) -> List<Int> {
  var counts = List.filled(file.header.settings.max_search + 1, 0)
  windows.each(file, span, window => window.count_searches(edit counts))
  _ = counts.remove(0)
  while counts.last() == 0 { counts.pop() }
  counts
}

// Also fails if a key is stored twice, or under the wrong hash. Returns the number of records.
pub fn check(file: PageFile, share: Size = windows.usual_share) -> Size {
  spans = windows.spans(file.header, share)
  records = cores
    .map(spans, span => {
      var count = 0
      windows.each(file, span, window => { count += check_keys(window) })
      count
    })
    .sum()

  if records != file.tally.records { fail Damage.count }
  records
}

fn check_keys(window: Window) -> Size {
  placed = window.by_hash()
  hashes = hashing.hash_all(window.header.seed, window.bytes, placed.size, at => {
    start = window.cells[placed[at].slot]
    (start + pages.key_at, Int(pages.key_size_in(window.bytes[start..])))
  })

  for at, record in placed {
    if record.hash != hashes[at] { fail Damage.wrong_hash }
    if at > 0 and placed[at - 1].hash == record.hash {
      if window.record(placed[at - 1].slot).key == window.record(record.slot).key {
        fail Damage.doubled
      }
    }
  }

  placed.size
}
