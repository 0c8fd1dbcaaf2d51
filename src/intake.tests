import sim
import server/scenarios { CommandResult, run_command }
import ./headers { Settings }

// Gathers all its input, a turn at a time, and prints how many lines that was.
fn gather_all() {
  value_size = Env.args()[0].to_int() else panic("the test gives a size")
  settings = Settings { key_size: 4, value_size, max_fill: 90, max_search: 32 }
  header = Header { settings, seed: [0; 16], homes: 1 }
  sizes = Sizes { parcel_input: 4000, bucket_bits: 7, memory: 1 << 20 }
  var input = Input.new(), lines = 0
  while wait_for_lines(edit input, sizes) is some(pace) {
    (gathered, rest) = gather(input, header, sizes, pace)
    input = rest
    expect gathered.sum(parcel => parcel.memory) <= sizes.memory
    lines += gathered.sum(parcel => parcel.hashes.size)
  }

  Console.print("{lines}")
}

fn gathering_main() -> u8 {
  gather_all() catch _ { return 1 }
  0
}

test "however short the lines and wide the values, a turn gathers no more than its memory"
    with scenarios {
  sim.set_max_delay(0ms)  // A slow read would end each turn early.
  value_size = each(0, 100, 1000, 2000)
  line = each("get \n", "get k\n", "put k \n", "delete k\n")
  scenarios.run(gathering_main, autostart: false, () => {
    expect run_command("{value_size}", input: line.repeat(2000))
      == CommandResult { stdout: "2000\n" }
  })
}
