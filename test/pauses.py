#!/usr/bin/env python3
# Loads the built program from pipes that pause, and checks how much it writes.
import os
import subprocess
import time

from program import PROGRAM, run

RECORDS = 3_000_000


def load(burst, pause):
    if os.path.exists("f"):
        os.remove("f")
    run("create", "f", "--key-size", "16", "--value-size", "32")
    start = time.monotonic()
    with open("answers", "wb") as answers:
        batch = subprocess.Popen([PROGRAM, "batch", "f"], stdin=subprocess.PIPE, stdout=answers)
    for first in range(0, RECORDS, burst):
        batch.stdin.write(b"put key%09d 394382\n" * burst % tuple(range(first, first + burst)))
        batch.stdin.flush()
        time.sleep(pause)
    batch.stdin.close()

    _, status, usage = os.wait4(batch.pid, 0)
    seconds, gigabytes = time.monotonic() - start, usage.ru_oublock * 512 / 1e9
    print(f"{pause} s after every {burst} lines: {seconds:.1f} s, and {gigabytes:.1f} GB written")
    assert status == 0 and open("answers", "rb").read() == b"ok\n" * RECORDS
    assert gigabytes < 5


load(1000, 0.002)
load(37_500, 0.02)  # This is about what bzip2 does.
