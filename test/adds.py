#!/usr/bin/env python3
# Tries adds on the built program: from several commands at once, in bulk, and at their longest.
import random
import time
from concurrent.futures import ThreadPoolExecutor

from program import records, run

rng = random.Random(1)


def counts(name):
    return {key: int(value) for key, value in records(name).items()}


# Each sum is seen once, though the writers race to add each new key, and the file grows under them.
def count_up(writer):
    if writer % 2:
        return [int(run("add", "shared", f"k{n}", "1").stdout) for n in range(200)]
    return [int(run("batch", "shared", lines=[f"add k{n} 1\n"]).stdout[6:]) for n in range(200)]


run("create", "shared", "--key-size", "8", "--value-size", "1000")
for sums in zip(*ThreadPoolExecutor(4).map(count_up, range(4))):
    assert sorted(sums) == [1, 2, 3, 4]
assert counts("shared") == {f"k{n}": 4 for n in range(200)}


# Some of the keys are new.
def movements(stock, count):
    for _ in range(count):
        key, amount = f"a{rng.randrange(400_000)}", rng.randrange(-(10**15), 10**15)
        stock[key] = stock.get(key, 0) + amount
        yield f"add {key} {amount}\n", f"value {stock[key]}\n"


# The adds follow enough puts to be met among parcels, and then fill the longest group. The bad one
# stops the puts after it.
stock = {f"a{n}": n for n in range(300_000)}
turns = [(f"put {key} {count}\n", "ok\n") for key, count in stock.items()]
turns += movements(stock, 100_000)
turns += [("begin\n", "ok\n"), *movements(stock, 100_000), ("commit\n", "ok\n")]
stock["full"] = 2**63 - 1
turns += [(f"put full {stock['full']}\n", "ok\n")]
lines = [line for line, _ in turns] + ["add full 1\n"] + ["put late 1\n"] * 100_000
run("create", "stock", "--key-size", "16", "--value-size", "200")
start = time.monotonic()
done = run("batch", "stock", lines=lines, code=2)
seconds = time.monotonic() - start
print(f"200,000 adds took {seconds:.1f} s")
assert done.stdout == "".join(answer for _, answer in turns)
assert f"line {len(turns) + 1}:" in done.stderr
assert counts("stock") == stock
assert seconds < 15

# The longest key, stored number and line.
run("create", "wide", "--key-size", "65535", "--value-size", "65535")
key, seven = "k" * 65_535, "7".zfill(65_535)
run("put", "wide", key, seven)
assert run("add", "wide", key, "-" + seven).stdout == "0\n"
line = f"add {'%6B' * 65_535} {'%30' * 65_534}%37\r\n"
assert run("batch", "wide", lines=[line, line]).stdout == "value 7\nvalue 14\n"
