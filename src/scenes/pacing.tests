// How long a batch gathers lines before it answers them.
import sim
import tasks
import server/scenarios { HostProcess, set_disk_fault, start_command }
import /src/headers
import /src/main { contents_of, with_records }

test "a batch doesn't wait for more after a lone request" with scenarios {
  sim.set_max_delay(0ms)
  with_records(1, () => {
    process = start_command("batch f")
    for _ in 0..50 {
      printed = process.stdout().size
      process.type_text("get k0\n")
      _ = tasks.sleep(900us)
      expect process.stdout()[printed..] == "value v0\n"
    }

    process.close_input()
    expect process.wait_for_exit(1s) == 0
  })
}

// Starts a batch on a disk whose syncs take this long. A turn with a change has three of them.
fn with_slow_batch(sync_time: Duration, scene: fn(HostProcess)) {
  sim.set_max_delay(0ms)
  with_records(1, () => {
    set_disk_fault(:slow(sync_time))
    process = start_command("batch f")
    scene(process)
    process.close_input()
    expect process.wait_for_exit(60s) == 0
  })
}

type BurstKind = puts | adds | groups

// It's about 5 KB.
fn burst_of(kind: BurstKind) -> Text {
  match kind {
    :puts => "put k0 {"v".repeat(990)}\n".repeat(5)
    :adds => "add n {"0".repeat(990)}\n".repeat(5)
    :groups => "begin\nput k0 {"v".repeat(990)}\ncommit\n".repeat(5)
  }
}

fn commits_of_f() -> u64 {
  (headers.Tally.parse(contents_of("f")[headers.tally_at..]) else panic("f is healthy")).commits
}

// Sends the input, and returns how long all its answers take to come.
fn time_to_answer(process: HostProcess, input: Str) -> Duration {
  (start, wanted) = (Clock.monotonic(), process.stdout().count("\n") + input.count("\n"))
  process.type_text(input)
  while process.stdout().count("\n") < wanted { _ = tasks.sleep(1ms) }
  Clock.monotonic() - start
}

test "a sender whose pauses are short beside a turn is answered in a few long turns"
    with scenarios {
  (kind, sync_time) = (each(BurstKind.all), each(30ms, 300ms))
  with_slow_batch(sync_time, process => {
    // This takes as long as about 40 turns.
    for _ in 0..150 {
      process.type_text(burst_of(kind))
      _ = tasks.sleep(sync_time * (1 + Sim.below(15)) / 10)
    }

    // It doesn't have to stop to get answers.
    expect process.stdout().count("\n") > 50 * 5
    process.close_input()
    expect process.wait_for_exit(60s) == 0
    expect process.stdout().count("\n") == 150 * burst_of(kind).count("\n")
    expect commits_of_f() <= 8
  })
}

test "a caller who awaits its answers takes at most twice its turns' time, and a lone one no more"
    with scenarios {
  (kind, sync_time) = (each(BurstKind.all), each(30ms, 300ms))
  with_slow_batch(sync_time, process => {
    turn_time = time_to_answer(process, "put k0 v\n")
    for _ in 0..4 {
      expect time_to_answer(process, burst_of(kind)) <= turn_time * 2
    }

    lone = each("get k0\n", "get {"k".repeat(9000)}\n", "begin\nget k0\ncommit\n")
    expect time_to_answer(process, lone) <= 3ms
  })
}
