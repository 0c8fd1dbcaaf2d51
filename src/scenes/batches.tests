// A batch's plain lines: their answers, and where a bad one stops it.
import tasks
import server/scenarios { CommandResult, becomes_true, run_command, start_command, write_file }
import /src/main { batch_of, lines_of, prints, refuses, stops, with_file, with_records }

test "a batch answers each line, and a dump can be loaded again" with scenarios {
  with_records(1, () => {
    input = "put a%20b %00 %ff\nget a%20b\nget x\ndelete k0\ndelete k0\n"
    expect run_command("batch f", input: input)
      == prints("ok\nvalue %00%20%FF\nmissing\nok\nmissing\n")

    dumped = run_command("dump f")
    expect dumped == prints("put a%20b %00%20%FF\n")
    expect run_command("create g --key-size 3 --value-size 3") == prints("")
    expect run_command("batch g", input: dumped.stdout) == prints("ok\n")
    expect run_command("dump g") == dumped
    expect run_command("batch missing").exit_code == 3
  })
}

test "a batch stops at a bad line, and keeps what came before" with scenarios {
  (rest, message) = each(
    ("put b\nput c 3\n", "expected put KEY VALUE, add KEY AMOUNT, get KEY or delete KEY"),
    ("put toolong 2\nput c 3\n", "the key is longer than this file's 4 bytes"),
    ("put b 2", "it has no newline, so it may have been cut short"),
  )
  with_records(0, () => {
    expect run_command("batch f", input: "put a 1\n{rest}")
      == CommandResult { ..refuses(2, "line 2: {message}"), stdout: "ok\n" }
    expect run_command("dump f") == prints("put a 1\n")
  })
}

test "a batch takes escapes, and stops at a title or an add that's cut short" with scenarios {
  with_file("--key-size 16 --value-size 32", () => {
    expect run_command("dump f") == prints("")
    lines = "put key000000001 394382,put bin%207 40%25%0Afull,add key000000001 18,"
      + "delete key000000001"
    expect batch_of(lines) == prints(lines_of("ok,ok,value 394400,ok"))
    expect run_command("dump f") == prints("put bin%207 40%25%0Afull\n")

    expect batch_of("# Monday,add a 1")
      == refuses(2, "line 1: expected put KEY VALUE, add KEY AMOUNT, get KEY or delete KEY")
    expect run_command("batch f", input: "add a 1\nadd a 1\nget b\nadd b 10") == stops(
      "value 1,value 2,missing",
      2,
      "line 4: it has no newline, so it may have been cut short",
    )
    expect run_command("check f") == prints("ok: 2 records\n")

    write_file("notes.txt", "put k1 1\n")
    expect run_command("get notes.txt k1")
      == refuses(4, "the file can't be used: it isn't a flat hash file")
  })
}

test "a line that's too long is refused, even if it comes all at once" with scenarios {
  with_records(0, () => {
    expect run_command("batch f", input: "get {"x".repeat(400_000)}\nput k v\n")
      == refuses(2, "line 1: it's longer than any request")
  })
}

test "how its input is divided makes no difference to a batch, even at the longest line"
    with scenarios {
  longest = "put  \r\n".size + 2 * "%FF".size * 65_535
  (excess, earlier, held_back) = (each(0, 1, 2), each(0, 1000), each(0, 1, 2))
  with_records(0, () => {
    input = "get k\n".repeat(earlier) + "get {"x".repeat(longest + excess - 5)}\n"
    process = start_command("batch f")
    process.type_text(input[..input.size - held_back])
    _ = tasks.sleep(5s)
    if held_back > 0 { process.type_text(input[input.size - held_back..]) }
    process.close_input()
    expect process.wait_for_exit(9s) == if excess == 0 { 0 } else { 2 }
    expect process.stdout() == "missing\n".repeat(earlier + Int(excess == 0))
  })
}

test "a batch answers as lines arrive, and lets others in while it waits" with scenarios {
  with_records(0, () => {
    process = start_command("batch f")
    process.type_text("put a 1\nget")
    expect becomes_true(1s, () => process.stdout() == "ok\n")

    for n in 0..6 { expect run_command("put f k{n} v{n}") == prints("") }
    process.type_text(" k5\n")
    expect becomes_true(1s, () => process.stdout() == "ok\nvalue v5\n")
    process.close_input()
    expect process.wait_for_exit(1s) == 0
    expect run_command("check f") == prints("ok: 7 records\n")
  })
}
