#!/usr/bin/env python3
# Runs README.md's examples and its sample script, as they're written there, on the built program.
import os
import re
import subprocess
from pathlib import Path

from program import PROGRAM, records, run

README = (Path(__file__).parent.parent / "README.md").read_text()
os.symlink(PROGRAM, "flathash")

# Each command follows a "$ ", and what it prints is below it.
examples = re.findall(r"^    \$ (.*)\n((?:    [^$].*\n)*)", README, re.MULTILINE)
assert len(examples) == README.count("    $ ") > 0
for command, output in examples:
    printed = subprocess.check_output(command, shell=True, text=True)
    assert printed == re.sub(r"(?m)^    ", "", output), (command, printed)

DECREMENT = re.search(r"^    decrement\(\) \{$.*?^    \}\n", README, re.MULTILINE | re.DOTALL)[0]


def start(script):
    return subprocess.Popen(["sh", "-c", DECREMENT + script], stderr=subprocess.DEVNULL)


# It reads any count as `add` does, and leaves alone what isn't one.
os.remove("stock.fh")
run("create", "stock.fh", "--key-size", "8", "--value-size", "20")
assert start("decrement").wait() == 1 and records("stock.fh") == {}
for count in "010", "09", "+010", "-010", "1", "0", "-0", "9223372036854775807":
    run("put", "stock.fh", "nuts", count)
    assert start("decrement").wait() == 0, count
    assert records("stock.fh") == {"nuts": str(int(count) - 1)}, count
for other in "", "many", "0x10":
    run("put", "stock.fh", "nuts", other)
    assert start("decrement").wait() == 2 and records("stock.fh") == {"nuts": other}, other

# Four scripts at once lose none of each other's changes.
run("put", "stock.fh", "nuts", "1000")
scripts = [start("for _ in $(seq 250); do decrement || exit; done") for _ in range(4)]
assert [script.wait() for script in scripts] == [0] * 4
assert records("stock.fh") == {"nuts": "0"}
