// Damage is reported and never taken for an answer, and leaves the healthy pages usable.
import server/scenarios { main_host, run_command, write_file }
import /src/main {
  Batcher, batch_of, contents_of, flip_byte, flip_stored_value, prints, refuses, with_file,
  with_records, with_sweeps,
}

// The nine pages of a new file end here. The block that's kept for a log follows, and has no data.
const kept_block_at = (2 + 9) * 4096

test "a changed byte in the kept block does no harm" with scenarios {
  with_records(3, () => {
    expect contents_of("f").size == kept_block_at + 4096
    flip_byte(kept_block_at + each(0, 4095))
    expect run_command("check f") == prints("ok: 3 records\n")
    expect run_command("put f k1 other") == prints("")
    expect run_command("get f k1") == prints("other\n")
  })
}

test "a changed byte is reported, or else changes no answer" (position: u16, flip: u8)
    with scenarios {
  with_records(3, () => {
    at = Int(position) % contents_of("f").size
    flip_byte(at, flip)

    is_reported = run_command("check f").exit_code == 4
    if at < kept_block_at {
      expect is_reported or flip == 0 or at < 2 * 4096
    } else {
      expect not is_reported
    }

    for n in 0..3 {
      answer = run_command("get f k{n}")
      expect answer == prints("v{n}\n") or (is_reported and answer.exit_code == 4)
    }
  })
}

// Starts with a file f that holds k1=1 to k1000=1000 in 33 pages, and a block that's kept for a
// log.
fn with_thousand_records(scene: fn()) {
  with_file("--key-size 16 --value-size 32", () => {
    puts = List.filled_by(1000, n => "put k{n + 1} {n + 1}\n").join("")
    expect run_command("batch f", input: puts).exit_code == 0
    expect run_command("put f k1 1") == prints("")
    scene()
  })
}

test "zeroing a file's last page and its kept block leaves the other pages usable" with scenarios {
  with_thousand_records(() => {
    var contents = contents_of("f")
    expect contents.size == (2 + 33 + 1) * 4096
    contents[34 * 4096..].fill(0)
    write_file("f", contents)
    expect run_command("get f k1") == prints("1\n")
    expect run_command("add f k1 1") == prints("2\n")
    expect run_command("check f") == refuses(4, "the file can't be used: page 32 is damaged")
  })
}

test "a damaged page and then a log that can't be written leave the other pages usable"
    with scenarios {
  with_thousand_records(() => {
    flip_byte((2 + 5) * 4096 + 100)
    sound =
      List.filled_by(100, n => n + 1).filter(n => run_command("get f k{n}") == prints("{n}\n"))
    expect sound.size > 80

    main_host().edit_disk(disk => { disk.free_bytes = 4096 })
    puts = sound.map(n => "put k{n} new\nput k{n} newer\n").join("")
    expect run_command("batch f", input: puts).exit_code == 3
    expect run_command("batch f", input: sound.map(n => "get k{n}\n").join(""))
      == prints(sound.map(n => "value {n}\n").join(""))
    expect run_command("put f k{sound[0]} new") == prints("")
    expect run_command("check f") == refuses(4, "the file can't be used: page 5 is damaged")
  })
}

test "an add doesn't take a damaged page's key for one that isn't there" with scenarios {
  with_records(1, () => {
    flip_stored_value("v0")
    result = run_command("add f k0 1")
    expect result.exit_code == 4 and result == run_command("get f k0")
  })
}

test "a sweep isn't stopped by damage that its requests don't meet" with scenarios {
  with_sweeps("", () => {
    expect run_command("put f k v") == prints("")
    flip_byte(3 * 4096)
    expect Batcher.sweeps.run("get k\n".repeat(20)) == prints("value v\n".repeat(20))
  })
}

test "a group that meets a damaged page changes nothing, and what came before it is kept"
    with scenarios {
  verb = each("get", "delete", "absent", "put", "expect")
  with_records(12, () => {
    flip_stored_value("v0")
    keys = List.filled_by(12, n => "k{n}")
    sound = keys.first_where(key => run_command("get f {key}").exit_code == 0)
      else panic("some keys are in other pages")

    line = if verb == "put" or verb == "expect" { "{verb} k0 v" } else { "{verb} k0" }
    result = batch_of("begin,put {sound} 1,commit,begin,put {sound} 2,{line},commit,put {sound} 3")
    expect result.exit_code == 4 and result.stdout == "ok\nok\nok\n"
    expect run_command("get f {sound}") == prints("1\n")
  })
}
