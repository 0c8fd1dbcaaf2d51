#!/usr/bin/env python3
# Appends lines to the file that a batch of the built program is reading.
import fcntl
import itertools
import os
import subprocess
import time

from program import PROGRAM, run

run("create", "f", "--key-size", "16", "--value-size", "32")
with open("moves", "w") as moves:
    moves.write("# Monday\n" + "add a 1\n" * 1_000_000)

# The batch can't end before its answers have been read.
script = """
{ read -r title; "$PROGRAM" batch f; } < moves |
  { read -r first; yes 'add b 100' | head -5 >> moves; tail -1; }
"""
assert subprocess.check_output(script, shell=True) == b"value 1000000\n"
assert subprocess.run([PROGRAM, "get", "f", "b"], capture_output=True).returncode == 1


# Before main starts, the runtime briefly opens the file by O_PATH, which doesn't count. The second
# look is in case that descriptor's number has been reused by the time its flags are read.
def has_open(process, name):
    def is_open_as(fd):
        is_same = lambda: os.path.samefile(f"/proc/{process.pid}/fd/{fd}", name)
        if not is_same():
            return False
        with open(f"/proc/{process.pid}/fdinfo/{fd}") as details:
            flags = int(details.read().split("flags:")[1].split()[0], 8)
        return not flags & os.O_PATH and is_same()

    try:
        return any(is_open_as(fd) for fd in os.listdir(f"/proc/{process.pid}/fd"))
    except FileNotFoundError:
        return False


# However the file was opened and wherever it stands, a batch does just the lines that were left in
# it. The late ones come as it waits for its first turn, and stay unread for the next command.
LINE, LATE = b"get b\n", b"put b 1\n"
wrong = []
for mode, is_removed, (count, skipped) in itertools.product(
    ["rb", "r+b"], [False, True], [(0, 0), (1, 0), (1, 1), (9, 4), (200_000, 0), (200_000, 1)]
):
    with open("lines", "wb", 0) as writer, open("lines", mode, 0) as lines:
        writer.write(LINE * count)
        lines.seek(len(LINE) * skipped)
        if is_removed:
            os.remove("lines")
        with open("f") as holder:
            fcntl.flock(holder, fcntl.LOCK_EX)
            batch = subprocess.Popen([PROGRAM, "batch", "f"], stdin=lines, stdout=subprocess.PIPE)
            while batch.poll() is None and not has_open(batch, "f"):
                time.sleep(0.001)
            writer.write(LATE)
        answers = batch.stdout.read()
        if (batch.wait(), answers, lines.read()) != (0, b"missing\n" * (count - skipped), LATE):
            wrong.append((mode, is_removed, count, skipped))
            subprocess.run([PROGRAM, "delete", "f", "b"])
assert not wrong, f"{len(wrong)} cases are wrong: {wrong}"
