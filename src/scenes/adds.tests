// What an add stores and answers, as a command and in a batch, and when it's bad.
import server/scenarios { read_file_bytes, run_command }
import /src/main { batch_of, lines_of, prints, refuses, stops, with_file, with_records }

test "add stores and prints the sum, and takes its arguments as put does" with scenarios {
  with_records(0, () => {
    expect run_command("add f n -5") == prints("-5\n")
    expect run_command("add f -- n +012") == prints("7\n")
    expect run_command("get f n") == prints("7\n")
    expect run_command("add f -h -0") == prints("0\n")
    expect run_command("get f -h") == prints("0\n")
    expect run_command("add f -- 3") == prints("3\n")
    expect run_command("add --help").stdout.starts_with("usage: flathash add FILE")
  })
}

test "a bad add says why, and changes nothing" with scenarios {
  (operands, message) = each(
    ("n", "expected FILE KEY AMOUNT (see --help)"),
    ("n 1 2", "expected FILE KEY AMOUNT (see --help)"),
    ("n 1.5", "the amount isn't a 64-bit whole number"),
    ("n ''", "the amount isn't a 64-bit whole number"),
    ("n -9223372036854775809", "the amount isn't a 64-bit whole number"),
    ("'' 1", "a key can't be empty"),
    ("long 1", "the key is longer than this file's 1 bytes"),
    ("e 1", "the stored value isn't a 64-bit whole number"),
    ("n 9223372036854775807", "the sum doesn't fit in 64 bits"),
    ("n 1", "the sum is longer than this file's 2 bytes"),
    ("x -10", "the sum is longer than this file's 2 bytes"),
  )

  with_file("--key-size 1 --value-size 2", () => {
    expect batch_of("put n 99,put e ") == prints("ok\nok\n")
    before = read_file_bytes("f")
    expect run_command("add f {operands}") == refuses(2, message)
    expect read_file_bytes("f") == before
  })
}

test "a batch answers each add with its sum, in a group or not, and stops at a bad one"
    with scenarios {
  with_file("--key-size 8 --value-size 19", () => {
    expect run_command("add f nuts -5") == prints("-5\n")

    made = "add nuts 12,put bolts 007,add bolts +00000000000000000000003,add %6Euts -%37,get nuts,"
      + "delete bolts,add bolts -0,get bolts,put big 9223372036854775806,add big 1"
    answers = "value 7,ok,value 10,value 0,value 0,ok,value 0,value 0,ok,value 9223372036854775807"
    expect batch_of(made) == prints(lines_of(answers))
    expect run_command("add f big 1") == refuses(2, "the sum doesn't fit in 64 bits")

    grouped = "put note ,begin,add nuts 40,add nuts -15,expect nuts 25,add bin2 15,commit,"
      + "begin,expect note 2,add note 1,commit,get bin2"
    expect batch_of(grouped) == stops(
      "ok,ok,value 40,value 25,ok,value 15,ok,ok,unmet,skipped,refused,value 15",
      1,
      "refused 1 of the groups",
    )

    falling = "add big -9223372036854775808,add big -999999999999999998,add big -1,add nuts 1"
    expect batch_of(falling) == stops(
      "value -1,value -999999999999999999",
      2,
      "line 3: the sum is longer than this file's 19 bytes",
    )

    expect batch_of("add nuts 1,add note 1,add nuts 1")
      == stops("value 26", 2, "line 2: the stored value isn't a 64-bit whole number")
    expect batch_of("get nuts,get note,get big,add nuts 1.5") == stops(
      "value 26,value ,value -999999999999999999",
      2,
      "line 4: the amount isn't a 64-bit whole number",
    )
  })
}

test "a bad add leaves its group unmade, and is reported by its own line" with scenarios {
  (lines, message) = each(
    ("put a x,add a 1,commit", "the stored value isn't a 64-bit whole number"),
    ("add a 1,add k0 1,absent a,commit", "the stored value isn't a 64-bit whole number"),
    ("add a 1,add a 9223372036854775806,delete a,commit", "the sum doesn't fit in 64 bits"),

    // These don't wait for a commit, and a refusal doesn't hide them.
    ("absent a,add a x", "the amount isn't a 64-bit whole number"),
    ("absent a,add toolong 1", "the key is longer than this file's 4 bytes"),
  )

  with_records(1, () => {
    expect batch_of("add a 1,begin,put b 1,{lines},put c 1,nonsense")
      == stops("value 1", 2, "line 5: {message}")
    expect batch_of("get a,get b,get c,get k0")
      == prints(lines_of("value 1,missing,missing,value v0"))
  })
}
