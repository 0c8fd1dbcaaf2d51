#!/usr/bin/env python3
# Keeps the built program's file busy with one kind of command, and has the other kind get a turn.
import os
import subprocess
import threading
import time

from program import PROGRAM, run


def batch(name):
    with open(name) as lines:
        subprocess.run([PROGRAM, "batch", "f"], stdin=lines, stdout=subprocess.DEVNULL, check=True)


def write(name, line, keys):
    with open(name, "w") as lines:
        lines.writelines(line % key for key in keys)


def beside(loops, name, *command):
    done = threading.Event()

    def keep_busy():
        while not done.is_set():
            batch(name)

    threads = [threading.Thread(target=keep_busy) for _ in range(loops)]
    for thread in threads:
        thread.start()
    try:
        for _ in range(3):
            time.sleep(0.3)
            start = time.monotonic()
            subprocess.run([PROGRAM, *command], stdout=subprocess.DEVNULL, check=True, timeout=20)
            print(f"{command[0]} beside {loops} loops of {name}: {time.monotonic() - start:.2f} s")
    finally:
        done.set()
        for thread in threads:
            thread.join()


run("create", "f", "--key-size", "16", "--value-size", "32")
write("load", "put k%d 1\n", range(3_000_000))
write("gets", "get k%d\n", range(0, 3_000_000, 30))
write("puts", "put k%d 2\n", range(0, 3_000_000, 3000))
batch("load")
beside(8, "gets", "add", "f", "k1", "1")
beside(8, "puts", "get", "f", "k1")
assert sorted(os.listdir()) == ["f", "gets", "load", "puts"]
