// Through a kill, a power cut or a failing disk, a change happens wholly or not at all.
import server/scenarios { check_all_or_nothing, run_command }
import /src/main { lines_of, prints, reads, with_records, with_small_batch_as_main }

// With eight records in eight homes, runs are long, and the next record makes the file grow.
table Change | records: Size | command: Str {
  insert     | 7             | "put f new v"
  replace    | 8             | "put f k3 other"
  delete     | 8             | "delete f k1"
  grow       | 8             | "put f new v"
}

test "whatever fails, a change happens wholly or not at all" with scenarios {
  change = each(Change.all)
  with_records(change.records, () => {
    check_all_or_nothing(change.command, reads: reads(change.records))
  })
}

test "whatever fails, a new file is whole or missing" with scenarios {
  with_records(0, () => {
    check_all_or_nothing("create g --key-size 1 --value-size 1", reads: ["get g k"])
  })
}

test "whatever fails, shifts that share a commit happen together or not at all" with scenarios {
  with_records(8, () => {
    input = "delete k1\ndelete k2\nput new v\nput k3 other\nput k1 back\n"
    check_all_or_nothing("batch f", input: input, reads: ["dump f", "check f"])
  })
}

test "whatever fails, a sweep's changes happen together or not at all" with scenarios {
  input = each(
    "delete k1\ndelete k2\nput new v\nput k3 other\nput k1 back\nget k1\n",
    "delete k1\nput new v\nput more v\nput k3 other\nput k1 back\nget k1\n",  // The file grows.
  )

  with_small_batch_as_main(() => {
    expect run_command("create f --key-size 4 --value-size 990 --max-fill 100") == prints("")
    for n in 0..8 { expect run_command("put f k{n} v{n}") == prints("") }
    check_all_or_nothing("--memory 1048576 --parcel-input 4096", input: input, reads: [
      "dump f", "check f",
    ])
  })
}

// Running one again gives the same records, whether or not it's refused.
test "whatever fails, a group happens wholly or not at all" with scenarios {
  lines = each(
    "delete k1,put new v,put k3 other",
    "put k3 other,put new v,delete k1",  // The file grows partway.
    "delete k1,delete k3,add k3 5,add k3 -7",
  )

  with_records(8, () => {
    input = lines_of("begin,expect k2 v2,{lines},commit")
    check_all_or_nothing("batch f", input: input, reads: ["dump f", "check f", "stats f"])
  })
}

// Unlike other amounts, 0 can be added again after a failure. The new key makes the file grow.
test "whatever fails, an add happens wholly or not at all" with scenarios {
  with_records(each(3, 4), () => check_all_or_nothing("add f new 0", reads: reads(4)))
}
