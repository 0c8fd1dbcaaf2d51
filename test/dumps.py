#!/usr/bin/env python3
# Gives the built program's dump more than it will hold in memory, and readers who fall behind.
import os
import subprocess
from subprocess import DEVNULL, PIPE

PROGRAM = os.environ["PROGRAM"]
RECORDS = 700_000
VALUE = b"v" * 1000


def start_dump(temp_folder):
    env = {**os.environ, "TMPDIR": os.path.abspath(temp_folder)}
    return subprocess.Popen([PROGRAM, "dump", "f"], stdout=PIPE, stderr=PIPE, env=env)


os.mkdir("temp")
subprocess.run([PROGRAM, "create", "f", "--key-size", "16", "--value-size", "1000"], check=True)
load = subprocess.Popen([PROGRAM, "batch", "f"], stdin=PIPE, stdout=DEVNULL)
load.stdin.writelines(b"put %d %s\n" % (key, VALUE) for key in range(RECORDS))
load.stdin.close()
assert load.wait() == 0

# A dump can feed a batch on the same file.
dump = start_dump("temp")
try:
    batch = subprocess.run([PROGRAM, "batch", "f"], stdin=dump.stdout, stdout=PIPE, timeout=90)
    assert batch.returncode == 0 and batch.stdout == b"ok\n" * RECORDS
    assert dump.wait() == 0 and dump.stderr.read() == b"" and os.listdir("temp") == []
finally:
    dump.kill()
