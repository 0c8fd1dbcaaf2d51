#!/usr/bin/env python3
# Holds long batches of plain lines to their memory, and checks their answers. Most have more lines
# or answers than would fit at once.
import os
import random
from itertools import repeat
from urllib.parse import quote_from_bytes

from measured import batch, create

UNESCAPED = bytes(byte for byte in range(33, 127) if byte != ord("%"))
rng = random.Random(1)


def oks(count):
    return repeat(b"ok\n" * 100, count // 100)


# Escapes make these answers about twice as long as the values.
create(16, 4096)
values = [quote_from_bytes(rng.randbytes(4096), UNESCAPED).encode() for _ in range(101)]
puts = (b"put %016d %s\n" % (key, values[key % 101]) for key in range(20_000))
batch("puts of binary values", puts, oks(20_000))
keys = [rng.randrange(20_000) for _ in range(300_000)]
gets = (b"get %016d\n" % key for key in keys)
batch("gets of binary values", gets, (b"value %s\n" % values[key % 101] for key in keys))

# These answers all fall in one bucket, and are three times as long as the value.
create(16, 65_535)
zeros = b"%00" * 65_535
batch("one put", [b"put k %s\n" % zeros], [b"ok\n"])
batch("gets of one key", repeat(b"get k\n", 20_000), repeat(b"value %s\n" % zeros, 20_000))

# Any of these might have a wide answer, so on many cores each is a parcel of its own.
batch("short gets on 32 cores", repeat(b"get x\n", 200_000), repeat(b"missing\n", 200_000), 32)

wide = b"v" * 65_535
for cores in 32, 4:
    create(16, 65_535)
    puts = (b"put %d %s\n" % (key % 900, wide) for key in range(9000))
    batch(f"wide puts on {cores} cores", puts, oks(9000), cores)

# Damage to the last page, which no request needs, sends a long run the way of a short one.
with open("f", "r+b") as file:
    file.seek(-8192, os.SEEK_END)
    file.write(b"x")
batch("line by line", (b"put %d %s\n" % (key % 900, wide) for key in range(6000)), oks(6000))

# In a full file, each shift logs a record for each of many pages.
create(16, 65_535, "--max-fill", "100", "--max-search", "1024")
batch("filling", (b"put %d v\n" % key for key in range(500)), oks(500))
batch("long shifts", (b"delete %d\nput %d v\n" % (key, key) for key in range(450)), oks(900))

# The shortest lines take the most memory for their size.
create(8, 0)
puts = (b"put %d \n" * 100 % tuple(range(key, key + 100)) for key in range(0, 16_000_000, 100))
batch("tiny puts", puts, oks(16_000_000))
batch("puts of one key", repeat(b"put k \n" * 100, 250_000), oks(25_000_000))
