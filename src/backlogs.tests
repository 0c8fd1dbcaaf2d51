fn sized(key_size: Int, value_size: Int) -> Settings {
  Settings { key_size, value_size, max_fill: 90, max_search: 32 }
}

// Returns the first problem, and the number of its line.
fn Backlog.add_all(edit self, text: Str, settings: Settings = sized(4, 4)) -> (Int, Problem)? {
  for earlier, line in text.lines() {
    if @add(line, settings) is some(problem) { return (earlier + 1, problem) }
  }

  none
}

test "a group isn't ready until its commit has come" {
  var backlog = Backlog.new(1 << 20)
  expect backlog.add_all("get a\nbegin\ncommit\nbegin\nabsent a\nput a 1\n") is none
  expect backlog.take_ready() == [:request(:get(['a'])), :group(Group {})]
  expect backlog.open_lines() == 3

  expect backlog.add_all("commit\n") is none
  items: List<Item> = [:condition(['a'], none), :request(:put(['a'], ['1']))]
  expect backlog.take_ready() == [:group(Group { items })]
  expect backlog.open_lines() == 0
}

table Bad        | text: Str                 | problem: Problem {
  inner_begin    | "begin\nbegin"            | :mistake(:inner_begin)
  second_commit  | "begin\ncommit\ncommit"   | :mistake(:outside_group)
  lone_expect    | "expect a 1"              | :mistake(:outside_group)
  lone_absent    | "absent a"                | :mistake(:outside_group)
  unknown        | "begin now"               | :mistake(:unknown_request)
  unknown_inside | "begin\nexpect a"         | :mistake(:unknown_item)
  bad_escape     | "begin\nabsent %"         | :mistake(:bad_escape)
  misfit         | "put a 12345"             | :misfit(:long_value(4))
  misfit_inside  | "begin\nabsent a\nput  1" | :misfit(:empty_key)
}

test "a bad line is found as it comes" {
  bad = each(Bad.all)
  var backlog = Backlog.new(1 << 20)
  expect backlog.add_all(bad.text) == (bad.text.lines().size, bad.problem)
}

test "a group may reach its limit, but not pass it" {
  (settings, limit) = each(
    (sized(1, 0), 100_000),
    (sized(1, 670), 100_000),
    (sized(2, 670), 99_864),
    (sized(1, 65_535), 1024),
    (sized(65_535, 65_535), 512),
  )

  var backlog = Backlog.new(1 << 20)
  group = "begin\n" + "get a\n".repeat(limit)
  expect backlog.add_all(group + "commit\n", settings) is none
  expect backlog.add_all(group + "absent a\n", settings) == (limit + 2, :long_group(limit))
}

test "a long group doesn't keep what couldn't fit the file" {
  long = "x".repeat(1000)
  line = each("get {long}", "delete {long}", "absent {long}", "expect a {long}", "expect {long} 1")
  var backlog = Backlog.new(5000)
  expect backlog.add_all("begin\n" + "{line}\n".repeat(100) + "commit\n") is none
  expect backlog.is_full()

  [:group(group)] = backlog.take_ready() else panic("the group is whole")

  // The fifth line is the one that takes it past its memory.
  expect group.items.map(item => memory_of(item) > line_overhead) == List.filled_by(100, n => n < 5)
  expect group.items.size == 100 and group.trimmed_for == sized(4, 4)
  expect not backlog.is_full()
}
