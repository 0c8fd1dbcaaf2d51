#!/usr/bin/env python3
# Gives the built program long batches, which it sweeps, and compares that with a copy of the file
# that gets the same lines in batches too short to sweep. Then it runs several sweeps at once.
import random
import shutil
from concurrent.futures import ThreadPoolExecutor

from program import run

SHORT = 900
rng = random.Random(1)


def any_line(keys, puts, deletes):
    number = rng.randrange(keys)
    key = {0: "%%0A%d", 1: "a-longer-key-%d"}.get(number % 50, "%d") % number
    draw = rng.random()
    if draw < puts:
        return "put %s %s\n" % (key, rng.choice(["", "a %FF", "v" * rng.randrange(41)]))
    return ("delete %s\n" if draw < puts + deletes else "get %s\r\n") % key


for name, options in enumerate([
    "--value-size 40",
    "--value-size 40 --max-search 4",
    "--value-size 40 --max-fill 100 --max-search 1024",
    "--value-size 1000 --max-fill 100 --max-search 40",
]):
    swept, plain = f"swept{name}", f"plain{name}"
    run("create", swept, "--key-size", "20", *options.split())
    shutil.copy(swept, plain)
    for keys, puts, deletes in [(9000, 0.9, 0), (9000, 0.3, 0.3), (30000, 0.5, 0.1), (30000, 0, 0)]:
        lines = [any_line(keys, puts, deletes) for _ in range(30 * SHORT)]
        pieces = [lines[at : at + SHORT] for at in range(0, len(lines), SHORT)]
        expected = "".join(run("batch", plain, lines=piece).stdout for piece in pieces)
        assert run("batch", swept, lines=lines).stdout == expected, options
        for report in "dump", "stats", "check":
            assert run(report, swept).stdout == run(report, plain).stdout, (options, report)


# Each writer has its own keys, and reads them back while the others change and grow the file.
def write_and_read(writer):
    for turn in range(6):
        keys = ["%d-%d" % (writer, n) for n in range(2000 * (turn + 1))]
        run("batch", "shared", lines=["put %s %d\n" % (key, turn) for key in keys])
        answers = run("batch", "shared", lines=["get %s\n" % key for key in keys]).stdout
        assert answers == "value %d\n" % turn * len(keys)
        run("check", "shared")


run("create", "shared", "--key-size", "8", "--value-size", "8")
list(ThreadPoolExecutor(4).map(write_and_read, range(4)))
assert run("check", "shared").stdout == "ok: 48,000 records\n"
