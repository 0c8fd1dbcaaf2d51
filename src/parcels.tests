import sim

const words = ["put ", "put ", "get ", "delete ", "put", "delete", "PUT ", ""]
const pieces = ["a", "b", "cd", " ", "%41", "%0A", "%", "\r", "0123456789012345678901234567890"]

fn any_line() -> Text {
  // Most are well formed, so that what follows them is reached.
  if Sim.below(4) > 0 {
    key = sim.one_of(["k", "%20", "k".repeat(31), "k".repeat(32), "k".repeat(40)])
    return sim.one_of(["get {key}", "delete {key}", "put {key} ", "put {key} {key} v\r"])
  }

  var line: Text = sim.one_of(words)
  for _ in 0..Sim.below(6) { line.add(sim.one_of(pieces)) }
  line
}

// The requests before the first line that's refused, and the text from there on.
fn read_plainly(text: [u8], settings: Settings) -> (List<requests.PlainRequest>, List<u8>) {
  var read = List<requests.PlainRequest>(), rest = text
  while rest.cut('\n') is (line, some(after)) {
    request = requests.parse_plain(line) catch _ { break }
    if request is :put(key, value) {
      if key.is_empty() or key.size > settings.key_size or value.size > settings.value_size {
        break
      }
    }

    read.push(request)
    rest = after
  }

  (read, copy rest)
}

test "parcels hold what a plain reading finds" (count: u8, max_replies: u16) {
  settings = Settings { key_size: 40, value_size: 42, max_fill: 90, max_search: 32 }
  var text = List<u8>()
  for _ in 0..count % 40 { text.extend("{any_line()}\n") }
  (expected, rest) = read_plainly(text, settings)

  parcels = parse(text, Header { settings, seed: [7; 16], homes: 1 }, 2, max_replies)
  expect parcels.sum(parcel => parcel.hashes.size) == expected.size
  var again = List<u8>()
  for parcel in parcels { parcel.add_lines(edit again) }
  expect read_plainly(again, settings) == (expected, rest)
}
