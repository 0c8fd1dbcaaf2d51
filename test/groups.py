#!/usr/bin/env python3
# Tries groups on the built program: from several commands at once, in bulk, and through kills.
import os
import random
import subprocess
import time
from concurrent.futures import ThreadPoolExecutor

from program import PROGRAM, records, run

rng = random.Random(1)


# Each depends on the balances that the earlier ones left, and every tenth is out of date.
def transfers(balances, count):
    names = list(balances)
    for n in range(count):
        a, b = rng.sample(names, 2)
        is_stale = n % 10 == 0
        lines = f"begin\nexpect {a} {balances[a]}\nput {a} {balances[a] - 1}\n"
        lines += f"expect {b} {balances[b] + is_stale}\nput {b} {balances[b] + 1}\ncommit\n"
        if is_stale:
            yield lines, "ok\nskipped\nskipped\nunmet\nskipped\nrefused\n"
        else:
            balances[a] -= 1
            balances[b] += 1
            yield lines, "ok\n" * 6


# The groups follow enough puts to be met among parcels.
balances = {f"a{n}": 1000 for n in range(300_000)}
turns = [(f"put {name} 1000\n", "ok\n") for name in balances] + list(transfers(balances, 100_000))
run("create", "bank", "--key-size", "16", "--value-size", "200")
start = time.monotonic()
done = run("batch", "bank", lines=[lines for lines, _ in turns], code=1)
seconds = time.monotonic() - start
print(f"100,000 transfers took {seconds:.1f} s")
assert done.stdout == "".join(answers for _, answers in turns)
assert records("bank") == {name: str(balance) for name, balance in balances.items()}
assert seconds < 30


# A group replaces every value with its own number, and adds keys, which often grows the file.
def renumbering(number):
    puts = (f"put k{n} {number}\n" for n in range(40 * number))
    condition = f"expect k0 {number - 1}\n" if number > 1 else "absent k0\n"
    return ["begin\n", condition, *puts, "commit\n"]


def number_of(name):
    stored = records(name)
    number = int(stored.get("k0", 0))
    assert stored == {f"k{n}": str(number) for n in range(40 * number)}, "part of a group was made"
    return number


def watch(writer):
    while not writer.done():
        number_of("watched")


run("create", "watched", "--key-size", "8", "--value-size", "1000")
with ThreadPoolExecutor(3) as pool:
    groups = map(renumbering, range(1, 60))
    writer = pool.submit(lambda: [run("batch", "watched", lines=lines) for lines in groups])
    list(pool.map(watch, [writer] * 2))
    writer.result()

# The file gets longer when a log is added, and a rebuild makes another beside it.
cut_off = 0
for round in range(10):
    os.mkdir(f"killed{round}")
    name = f"killed{round}/f"
    run("create", name, "--key-size", "8", "--value-size", "1000")
    number = 0
    for _ in range(20):
        with open("requests", "w") as requests:
            requests.writelines(renumbering(number + 1))
        look = lambda: (os.path.getsize(name), os.listdir(f"killed{round}"))
        before = look()
        with open("requests") as requests, open("replies", "w") as replies:
            batch = subprocess.Popen([PROGRAM, "batch", name], stdin=requests, stdout=replies)
        while batch.poll() is None and look() == before:
            pass
        time.sleep(rng.random() * 0.004)
        batch.kill()
        assert batch.wait() in (0, -9)

        now = number_of(name)
        assert now == number + 1 or (now == number and os.path.getsize("replies") == 0)
        run("check", name)
        cut_off += now == number
        number = now

print(f"{cut_off} of 200 kills left their group unmade")
