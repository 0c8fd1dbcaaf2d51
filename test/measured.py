# What the memory tests share: a batch that's held to the 512 MB that NOTES.md gives.
import os
import subprocess
from subprocess import PIPE

from program import PROGRAM, run

LIMIT_KB = 512 * 1024


def create(key_size, value_size, *options):
    if os.path.exists("f"):
        os.remove("f")
    sizes = ["--key-size", str(key_size), "--value-size", str(value_size)]
    run("create", "f", *sizes, *options)


# The requests and the answers come in pieces, since a child's peak starts at its parent's size.
# The requests go in a file, so that no pause in them ends a turn early.
def batch(name, requests, answers, cores=4, code=0):
    with open("requests", "wb") as file:
        file.writelines(requests)
    with open("requests", "rb") as file:
        env = {**os.environ, "STET_CORES": str(cores)}
        process = subprocess.Popen([PROGRAM, "batch", "f"], stdin=file, stdout=PIPE, env=env)
    for answer in answers:
        assert process.stdout.read(len(answer)) == answer, f"{name}: a wrong answer"
    assert process.stdout.read() == b"", f"{name}: too many answers"

    _, status, usage = os.wait4(process.pid, 0)
    print(f"{name}: {usage.ru_maxrss:,} KB")
    assert os.waitstatus_to_exitcode(status) == code, f"{name}: it failed"
    assert usage.ru_maxrss <= LIMIT_KB, f"{name}: it took {usage.ru_maxrss:,} KB"
