#!/usr/bin/env python3
# Holds long batches to the 512 MB that NOTES.md gives, and checks their answers. Most have more
# lines or answers than would fit at once.
import os
import random
import subprocess
from itertools import chain, repeat
from subprocess import PIPE
from urllib.parse import quote_from_bytes

from program import PROGRAM, run

LIMIT_KB = 512 * 1024
UNESCAPED = bytes(byte for byte in range(33, 127) if byte != ord("%"))
rng = random.Random(1)


def create(key_size, value_size, *options):
    if os.path.exists("f"):
        os.remove("f")
    sizes = ["--key-size", str(key_size), "--value-size", str(value_size)]
    run("create", "f", *sizes, *options)


# The requests and the answers come in pieces, since a child's peak starts at its parent's size.
# The requests go in a file, so that no pause in them ends a turn early.
def batch(name, requests, answers, cores=4, code=0):
    with open("requests", "wb") as file:
        file.writelines(requests)
    with open("requests", "rb") as file:
        env = {**os.environ, "STET_CORES": str(cores)}
        process = subprocess.Popen([PROGRAM, "batch", "f"], stdin=file, stdout=PIPE, env=env)
    for answer in answers:
        assert process.stdout.read(len(answer)) == answer, f"{name}: a wrong answer"
    assert process.stdout.read() == b"", f"{name}: too many answers"

    _, status, usage = os.wait4(process.pid, 0)
    print(f"{name}: {usage.ru_maxrss:,} KB")
    assert os.waitstatus_to_exitcode(status) == code, f"{name}: it failed"
    assert usage.ru_maxrss <= LIMIT_KB, f"{name}: it took {usage.ru_maxrss:,} KB"


def oks(count):
    return repeat(b"ok\n" * 100, count // 100)


# Escapes make these answers about twice as long as the values.
create(16, 4096)
values = [quote_from_bytes(rng.randbytes(4096), UNESCAPED).encode() for _ in range(101)]
puts = (b"put %016d %s\n" % (key, values[key % 101]) for key in range(20_000))
batch("puts of binary values", puts, oks(20_000))
keys = [rng.randrange(20_000) for _ in range(300_000)]
gets = (b"get %016d\n" % key for key in keys)
batch("gets of binary values", gets, (b"value %s\n" % values[key % 101] for key in keys))

# These answers all fall in one bucket, and are three times as long as the value.
create(16, 65_535)
zeros = b"%00" * 65_535
batch("one put", [b"put k %s\n" % zeros], [b"ok\n"])
batch("gets of one key", repeat(b"get k\n", 20_000), repeat(b"value %s\n" % zeros, 20_000))

# Any of these might have a wide answer, so on many cores each is a parcel of its own.
batch("short gets on 32 cores", repeat(b"get x\n", 200_000), repeat(b"missing\n", 200_000), 32)

wide = b"v" * 65_535
for cores in 32, 4:
    create(16, 65_535)
    puts = (b"put %d %s\n" % (key % 900, wide) for key in range(9000))
    batch(f"wide puts on {cores} cores", puts, oks(9000), cores)

# Damage to the last page, which no request needs, sends a long run the way of a short one.
with open("f", "r+b") as file:
    file.seek(-8192, os.SEEK_END)
    file.write(b"x")
batch("line by line", (b"put %d %s\n" % (key % 900, wide) for key in range(6000)), oks(6000))

# In a full file, each shift logs a record for each of many pages.
create(16, 65_535, "--max-fill", "100", "--max-search", "1024")
batch("filling", (b"put %d v\n" % key for key in range(500)), oks(500))
batch("long shifts", (b"delete %d\nput %d v\n" % (key, key) for key in range(450)), oks(900))

# The shortest lines take the most memory for their size.
create(8, 0)
puts = (b"put %d \n" * 100 % tuple(range(key, key + 100)) for key in range(0, 16_000_000, 100))
batch("tiny puts", puts, oks(16_000_000))
batch("puts of one key", repeat(b"put k \n" * 100, 250_000), oks(25_000_000))


def group(lines):
    return chain([b"begin\n"], lines, [b"commit\n"])


def made(answers):
    return chain([b"ok\n"], answers, [b"ok\n"])


def thirds(count):
    return [range(start, count, 3) for start in range(3)]


# The longest groups, with every byte escaped. The later ones change too many pages to hold.
create(16, 655)
nuls = b"%00" * 655
for cores in 4, 32:
    puts = [group(b"put %d %s\n" % (key, nuls) for key in keys) for keys in thirds(300_000)]
    batch(f"long groups on {cores} cores", chain(*puts), repeat(b"ok\n", 300_006), cores)

create(16, 65_535)
puts = [group(b"put %d %s\n" % (key, zeros) for key in keys) for keys in thirds(3 * 1023)]
batch("wide groups", chain(*puts), repeat(b"ok\n", 3 * 1025))
gets = [group(b"get %d\n" % key for key in keys) for keys in thirds(3 * 1023)]
answers = [made(repeat(b"value %s\n" % zeros, 1023)) for _ in gets]
batch("wide groups of gets", chain(*gets), chain(*answers))

# No limit counts these bytes, since they couldn't fit the file.
create(8, 8)
absents = group(repeat(b"absent %s\n" % (b"x" * 300_000), 2000))
batch("a group of keys that are too long", absents, repeat(b"ok\n", 2002))
refusals = repeat(b"begin\nexpect k \ncommit\n" * 100, 30_000)
batch("tiny groups", refusals, repeat(b"ok\nunmet\nrefused\n" * 100, 30_000), code=1)

# Each sum is held twice, as a change and as a reply.
adds = (b"add %d 1\n" * 100 % tuple(range(key, key + 100)) for key in range(0, 1_500_000, 100))
batch("tiny adds", adds, repeat(b"value 1\n" * 100, 15_000))
