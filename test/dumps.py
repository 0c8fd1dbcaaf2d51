#!/usr/bin/env python3
# Gives the built program's dump more than it will hold in memory, and readers who fall behind.
import os
import subprocess
from glob import glob
from itertools import chain
from stat import S_IMODE
from subprocess import DEVNULL, PIPE

from program import PROGRAM, run

RECORDS = 700_000
VALUE = b"v" * 1000


def start_dump(temp_folder):
    env = {**os.environ, "TMPDIR": os.path.abspath(temp_folder)}
    return subprocess.Popen([PROGRAM, "dump", "f"], stdin=DEVNULL, stdout=PIPE, stderr=PIPE, env=env)


os.mkdir("temp")
run("create", "f", "--key-size", "16", "--value-size", "1000")
load = subprocess.Popen([PROGRAM, "batch", "f"], stdin=PIPE, stdout=DEVNULL)
load.stdin.writelines(b"put %d %s\n" % (key, VALUE) for key in range(RECORDS))
load.stdin.close()
assert load.wait() == 0

# A dump can feed a batch on the same file.
dump = start_dump("temp")
try:
    batch = subprocess.run([PROGRAM, "batch", "f"], stdin=dump.stdout, stdout=PIPE, timeout=90)
    assert batch.returncode == 0 and batch.stdout == b"ok\n" * RECORDS
    assert dump.wait() == 0 and dump.stderr.read() == b"" and os.listdir("temp") == []
finally:
    dump.kill()


# Leaves a dump unread after its first line, beside a put. Returns the dump's standard error.
def dump_beside_put(temp_folder, is_let_in):
    dump = start_dump(temp_folder)
    try:
        lines = [dump.stdout.readline()]
        warning = b"" if is_let_in else dump.stderr.readline()
        put = subprocess.Popen([PROGRAM, "put", "f", "0", "late"])
        if is_let_in:
            assert put.wait(60) == 0 and os.listdir(temp_folder) == []
            opened = [os.stat(path) for path in glob(f"/proc/{dump.pid}/fd/*")]
            assert [S_IMODE(s.st_mode) for s in opened if s.st_nlink == 0 and s.st_size] == [0o600]
        assert sum(line.endswith(VALUE + b"\n") for line in chain(lines, dump.stdout)) == RECORDS
        assert dump.wait() == 0 and put.wait() == 0
        return warning + dump.stderr.read()
    finally:
        dump.kill()


assert dump_beside_put("temp", is_let_in=True) == b""
subprocess.run([PROGRAM, "put", "f", "0", VALUE], check=True)
assert dump_beside_put("missing", is_let_in=False).count(b"holding the file") == 1
