// Commands that run at once act as if they took turns.
import server/scenarios { check_concurrent }
import /src/main { lines_of, reads, with_records }

// The file is full, so a new key makes it grow while the other command waits.
table Concurrent | command: Str {
  grow           | "put f new v"
  grow_too       | "put f k4 v"
  replace        | "put f k1 other"
  delete         | "delete f k1"
  get            | "get f k1"
}

test "two commands at once act as if one ran after the other" with scenarios {
  (first, second) = (each(Concurrent.all), each(Concurrent.all))
  with_records(4, () => check_concurrent(first.command, second.command, reads: reads(5)))
}

// The first to come makes the file grow, and the other mustn't get in before its sum is stored.
test "an add and another change to its key act as if one ran after the other" with scenarios {
  set_time_limit(120s)
  other = each("add f new 20", "put f new 300")
  with_records(4, () => check_concurrent("add f new 1", other, reads: reads(4)))
}

// The file is full, so the first of these makes it grow.
table Rival | lines: Str {
  grow      | "begin,expect k0 v0,put k1 a,put new a,put k0 a,commit"
  replace   | "begin,expect k0 v0,put k0 b,put k1 b,commit"
  read      | "begin,get k0,get k1,absent new,commit"
}

test "two groups at once act as if one ran after the other" with scenarios {
  set_time_limit(120s)
  (first, second) = (lines_of(each(Rival.all).lines), lines_of(each(Rival.all).lines))
  with_records(4, () => {
    check_concurrent(
      "batch f",
      "batch f",
      reads: reads(2),
      first_input: first,
      second_input: second,
    )
  })
}

test "two batches of adds at once lose none of them, though the file grows" with scenarios {
  set_time_limit(120s)
  with_records(4, () => {
    check_concurrent(
      "batch f",
      "batch f",
      reads: reads(2),
      first_input: "add new 1\n",
      second_input: each("add new 20\n", lines_of("begin,add new 20,expect new 21,commit")),
    )
  })
}
