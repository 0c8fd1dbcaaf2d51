// When a group is made, refused or left unanswered.
import tasks
import server/scenarios { becomes_true, run_command, start_command }
import /src/main { batch_of, copy_file, lines_of, prints, stops, with_file, with_records }

test "a group is made if its conditions are met, and not if it's refused, bad or cut short"
    with scenarios {
  with_file("--key-size 8 --value-size 65535", () => {
    expect batch_of("begin,put a 1,put b 1,put c 1,put d 1,put e 1,absent a,commit,get a")
      == stops("ok,{"skipped,".repeat(5)}unmet,refused,missing", 1, "refused 1 of the groups")
    expect run_command("stats f") == prints("""
      key size: 8
      value size: 65535
      records: 0
      home slots: 4
      fill: 0.0% (limit 90%)
      longest search: 0 (limit 32)
      growths for fullness: 0
      growths for long searches: 0
      mean distance: 0.00

      """)

    made = "put bin1 40,begin,expect bin1 40,absent bin2,put bin1 25,put bin2 15,get bin1,"
      + "expect bin2 15,delete bin9,put note two words,put blank ,put gone x,delete gone,"
      + "absent gone,commit,begin,commit,get bin2"
    expect batch_of(made)
      == prints(lines_of("{"ok,".repeat(6)}value 25,ok,missing,{"ok,".repeat(8)}value 15"))

    refused = "begin,get bin1,delete bin2,expect bin1 40,absent bin1,put bin1 0,commit,"
      + "begin,expect nothing ,commit,begin,expect longer-than-8 1,commit,"
      + "begin,expect blank ,expect %6Eote two%20words,absent longer-than-8,"
      + "get bin1,get bin2,commit"
    answers = "ok,skipped,skipped,unmet,skipped,skipped,refused,ok,unmet,refused,ok,unmet,refused,"
      + "ok,ok,ok,ok,value 25,value 15,ok"
    expect batch_of(refused) == stops(answers, 1, "refused 3 of the groups")

    expect batch_of("put bin3 7,begin,put bin1 0,absent bin2,put longer-than-8 1,commit,put bin3 8")
      == stops("ok", 2, "line 5: the key is longer than this file's 8 bytes")

    (longest, too_long) = ("absent z,".repeat(1023), "delete bin2,".repeat(1024))
    expect batch_of("begin,{longest}commit,begin,{too_long}commit") == stops(
      "ok,".repeat(1024) + "ok",
      2,
      "line 2050: a group is longer than this file's 1023 lines",
    )

    expect batch_of("get bin1,get bin2,get bin3,begin,put bin1 20,put bin2 20") == stops(
      "value 25,value 15,value 7",
      2,
      "line 4: its group has no commit, so it may have been cut short",
    )
  })
}

test "a bad line outranks a refusal, and leaves its group unmade" with scenarios {
  (rest, message) = each(
    ("commit\n", "line 5: it belongs in a group, and none has begun"),
    ("expect a 1\n", "line 5: it belongs in a group, and none has begun"),
    ("begin\nput a 2\nbegin\n", "line 7: a group can't begin inside another"),
    ("begin\nput a 2\ncommit", "line 7: it has no newline, so it may have been cut short"),
    ("begin\n", "line 5: its group has no commit, so it may have been cut short"),
  )

  with_records(0, () => {
    expect run_command("batch f", input: "put a 1\nbegin\nabsent a\ncommit\n{rest}")
      == stops("ok,ok,unmet,refused", 2, message)
    expect run_command("dump f") == prints("put a 1\n")
  })
}

test "a group waits for its commit, lets others in, and is judged by what they did" with scenarios {
  with_records(1, () => {
    process = start_command("batch f")
    process.type_text("put a 1\nbegin\nexpect k0 later\nput a 2\n")
    _ = tasks.sleep(5s)
    expect process.stdout() == "ok\n" and run_command("get f a") == prints("1\n")
    expect run_command("put f k0 later") == prints("")

    process.type_text("get a\n")
    _ = tasks.sleep(5s)
    expect process.stdout() == "ok\n"
    process.type_text("commit\n")
    expect becomes_true(1s, () => process.stdout() == lines_of("ok,ok,ok,ok,value 2,ok"))

    // A bad line doesn't wait for the rest of its group.
    process.type_text("begin\nput toolong 1\n")
    expect process.wait_for_exit(1s) == 2
  })
}

test "a group is made in the file that has the name when its commit comes" with scenarios {
  (key, answers, exit_code) = each(("k", "ok,ok,ok,ok", 0), ("kk", "", 2))
  with_records(0, () => {
    process = start_command("batch f")
    process.type_text("begin\nexpect a {"v".repeat(1000)}\nput {key} 1\n")
    _ = tasks.sleep(1s)
    expect run_command("create g --key-size 1 --value-size 1000") == prints("")
    expect run_command("put g a {"v".repeat(1000)}") == prints("")
    copy_file("g", "f")

    process.type_text("commit\n")
    process.close_input()
    expect process.wait_for_exit(9s) == exit_code
    expect process.stdout().lines().join(",") == answers
  })
}

test "an expect can name the longest record, however its line is divided" with scenarios {
  (field, held_back) = ("%FF".repeat(65_535), each(0, 1, 2))
  with_file("--key-size 65535 --value-size 65535 --max-search 4", () => {
    input = "put {field} {field}\r\nbegin\nexpect {field} {field}\r\n"
    process = start_command("batch f")
    process.type_text(input[..input.size - held_back])
    _ = tasks.sleep(5s)
    process.type_text(input[input.size - held_back..] + "commit\n")
    process.close_input()
    expect process.wait_for_exit(9s) == 0 and process.stdout() == "ok\n".repeat(4)
  })
}
