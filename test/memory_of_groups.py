#!/usr/bin/env python3
# Holds long batches of groups and adds to their memory, and checks their answers.
from itertools import chain, repeat

from measured import batch, create


def group(lines):
    return chain([b"begin\n"], lines, [b"commit\n"])


def made(answers):
    return chain([b"ok\n"], answers, [b"ok\n"])


def thirds(count):
    return [range(start, count, 3) for start in range(3)]


# The longest groups, with every byte escaped. The later ones change too many pages to hold.
create(16, 655)
nuls = b"%00" * 655
for cores in 4, 32:
    puts = [group(b"put %d %s\n" % (key, nuls) for key in keys) for keys in thirds(300_000)]
    batch(f"long groups on {cores} cores", chain(*puts), repeat(b"ok\n", 300_006), cores)

create(16, 65_535)
zeros = b"%00" * 65_535
puts = [group(b"put %d %s\n" % (key, zeros) for key in keys) for keys in thirds(3 * 1023)]
batch("wide groups", chain(*puts), repeat(b"ok\n", 3 * 1025))
gets = [group(b"get %d\n" % key for key in keys) for keys in thirds(3 * 1023)]
answers = [made(repeat(b"value %s\n" % zeros, 1023)) for _ in gets]
batch("wide groups of gets", chain(*gets), chain(*answers))

# No limit counts these bytes, since they couldn't fit the file.
create(8, 8)
absents = group(repeat(b"absent %s\n" % (b"x" * 300_000), 2000))
batch("a group of keys that are too long", absents, repeat(b"ok\n", 2002))
refusals = repeat(b"begin\nexpect k \ncommit\n" * 100, 30_000)
batch("tiny groups", refusals, repeat(b"ok\nunmet\nrefused\n" * 100, 30_000), code=1)

# Each sum is held twice, as a change and as a reply.
adds = (b"add %d 1\n" * 100 % tuple(range(key, key + 100)) for key in range(0, 1_500_000, 100))
batch("tiny adds", adds, repeat(b"value 1\n" * 100, 15_000))
