#!/usr/bin/env python3
# Appends lines to the file that a batch of the built program is reading.
import fcntl
import itertools
import os
import subprocess
import time

from program import PROGRAM, run

run("create", "f", "--key-size", "16", "--value-size", "32")
with open("moves", "w") as moves:
    moves.write("# Monday\n" + "add a 1\n" * 1_000_000)

# The batch can't end before its answers have been read.
script = """
{ read -r title; "$PROGRAM" batch f; } < moves |
  { read -r first; yes 'add b 100' | head -5 >> moves; tail -1; }
"""
assert subprocess.check_output(script, shell=True) == b"value 1000000\n"
assert subprocess.run([PROGRAM, "get", "f", "b"], capture_output=True).returncode == 1


def has_open(process, name):
    folder = f"/proc/{process.pid}/fd"
    try:
        return any(os.path.samefile(f"{folder}/{fd}", name) for fd in os.listdir(folder))
    except FileNotFoundError:
        return False


# However the file was opened and wherever it stands, a batch does just the lines that were left in
# it. The late ones come as it waits for its first turn, and stay unread for the next command.
LINE, LATE = b"get b\n", b"put b 1\n"
wrong = []
for mode, is_removed, (count, skipped) in itertools.product(
    ["rb", "r+b"], [False, True], [(0, 0), (1, 0), (1, 1), (9, 4), (200_000, 0), (200_000, 1)]
):
    with open("lines", "wb", 0) as writer, open("lines", mode, 0) as lines:
        writer.write(LINE * count)
        lines.seek(len(LINE) * skipped)
        if is_removed:
            os.remove("lines")
        with open("f") as holder:
            fcntl.flock(holder, fcntl.LOCK_EX)
            batch = subprocess.Popen([PROGRAM, "batch", "f"], stdin=lines, stdout=subprocess.PIPE)
            while batch.poll() is None and not has_open(batch, "f"):
                time.sleep(0.001)
            writer.write(LATE)
        answers = batch.stdout.read()
        if (batch.wait(), answers, lines.read()) != (0, b"missing\n" * (count - skipped), LATE):
            wrong.append((mode, is_removed, count, skipped))
            subprocess.run([PROGRAM, "delete", "f", "b"])
assert not wrong, f"{len(wrong)} cases are wrong: {wrong}"
