// The report on how far records have strayed from their homes.
import ./headers { Header }

pub type Stats { header: Header, by_distance: List<Int> = [] }

pub fn Stats.new(header: Header) -> Stats { Stats { header } }

// Counts more records, given how many lie at each number of slots past their homes.
pub fn Stats.add(edit self, by_distance: [Int]) {
  if by_distance.size > @by_distance.size { @by_distance.grow_to(by_distance.size, 0) }
  for distance, count in by_distance { @by_distance[distance] += count }
}

pub fn Stats.records(self) -> Int { @by_distance.sum() }

pub fn Stats.report(self) -> Text {
  settings = @header.settings
  records = @records()
  var total_distance = 0, histogram = ""
  for distance, count in @by_distance {
    total_distance += distance * count
    histogram.add("distance {distance}: {count}\n")
  }

  fill = 100.0 * F64(records) / F64(@header.homes)
  mean = if records == 0 { 0.0 } else { F64(total_distance) / F64(records) }
  summary = """
    key size: {settings.key_size}
    value size: {settings.value_size}
    records: {records}
    home slots: {@header.homes}
    fill: {fill.to_fixed(1)}% (limit {settings.max_fill}%)
    longest search: {@by_distance.size} (limit {settings.max_search})
    growths for fullness: {@header.growths_for_fullness}
    growths for long searches: {@header.growths_for_searches}
    mean distance: {mean.to_fixed(2)}
    """

  "{summary}\n{histogram}"
}
