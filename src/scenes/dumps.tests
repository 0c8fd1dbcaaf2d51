// A dump shows one moment, and no slow reader keeps a writer waiting.
import sim
import tasks
import server/scenarios { HostProcess, main_host, run_command, start_command }
import /src/main { prints, with_file }

test "a dump that's too long to hold back is printed whole" with scenarios {
  with_file("--key-size 1 --value-size 1", () => {
    expect run_command("batch f", input: "put a 1\nput b 2\nput c 3\n") == prints("ok\nok\nok\n")
    pieces = run_command("--max-held 10 --share 4096", program: "small_dump")
    expect pieces == run_command("dump f") and pieces.stdout.lines().size == 3
  })
}

// Starts with a file f of twelve records, which take 900 bytes each.
fn with_slow_reader(scene: fn()) {
  sim.set_max_delay(1ms)
  with_file("--key-size 4 --value-size 990", () => {
    expect run_command("batch f", input: twelve_puts("o")).exit_code == 0
    scene()
  })
}

fn start_slowly_read_dump(max_held: Size) -> HostProcess {
  start_command("--max-held {max_held}", program: "slowly_read_small_dump")
}

fn twelve_puts(letter: Str) -> Text {
  List.filled_by(12, n => "put k{n} {letter.repeat(900)}\n").join("")
}

test "no command keeps a writer waiting for its slow reader, or shows what the writer did"
    with scenarios {
  (command, max_held) = each<(Str, Size?)>(
    ("get f k0", none),
    ("add f n 0", none),
    ("batch f", none),
    ("stats f", none),
    ("check f", none),
    ("dump f", none),
    ("dump f", 0),
    ("dump f", 3000),
    ("dump f", 1_000_000),
  )

  with_slow_reader(() => {
    expected = run_command(command, input: "get k1\n")
    process = if max_held is some(size) {
      start_slowly_read_dump(size)
    } else {
      start_command(command, program: "slowly_read_main", piped_input: "get k1\n".bytes)
    }

    _ = tasks.sleep(1s)
    writer = start_command("batch f", piped_input: twelve_puts("n").bytes)
    expect writer.wait_for_exit(1s) == 0
    expect process.wait_for_exit(1h) == 0
    expect process.stdout() == expected.stdout and process.stderr() == ""
  })
}

test "a dump that runs out of temporary space says so once, and still shows one moment"
    with scenarios {
  room = each(0, 2000, 5000)
  with_slow_reader(() => {
    expected = run_command("dump f")
    main_host().edit_disk(disk => { disk.free_bytes = room })
    process = start_slowly_read_dump(max_held: 0)
    _ = tasks.sleep(1s)
    main_host().edit_disk(disk => { disk.free_bytes = 1 << 30 })
    writer = start_command("batch f", piped_input: twelve_puts("n").bytes)
    expect process.wait_for_exit(1h) == 0 and writer.wait_for_exit(1s) == 0
    expect process.stdout() == expected.stdout
    expect process.stderr().count("flathash: holding the file") == 1
  })
}
