#!/usr/bin/env python3
# Kills real batches as they shift records and grow the file. Each time, the file has to hold what
# some first part of the batch would leave, and that part has to include every answered request.
import os
import random
import subprocess
import time

from program import PROGRAM, records, run

rng = random.Random(1)


def apply(model, key, value):
    if value is None:
        model.pop(key, None)
    else:
        model[key] = value


# The file gets longer as soon as a log is added, so this aims the kill at a commit or a rebuild.
def kill_in_a_change():
    size = os.path.getsize("f")
    with open("requests") as requests, open("replies", "w") as replies:
        batch = subprocess.Popen([PROGRAM, "batch", "f"], stdin=requests, stdout=replies)
    while batch.poll() is None and os.path.getsize("f") == size:
        pass
    time.sleep(rng.random() * 0.02)
    batch.kill()
    assert batch.wait() in (0, -9)
    with open("replies") as replies:
        return replies.read().count("\n")


run("create", "f", "--key-size", "8", "--value-size", "1000", "--max-fill", "100")
model = {}
recoveries = 0
for turn in range(160):
    # Half of the batches are long enough to be swept, and half are done line by line.
    changes = [
        (f"k{rng.randrange(200 + 50 * turn)}", None if rng.random() < 0.3 else f"{turn}-{n}")
        for n in range(1500 if turn % 2 else 900)
    ]
    with open("requests", "w") as requests:
        for key, value in changes:
            requests.write(f"delete {key}\n" if value is None else f"put {key} {value}\n")

    answered = kill_in_a_change()
    size = os.path.getsize("f")
    stored = records("f")
    recoveries += os.path.getsize("f") < size
    run("check", "f")

    done = 0
    while done < answered or model != stored:
        assert done < len(changes), f"turn {turn}: no first part of the batch leaves these records"
        apply(model, *changes[done])
        done += 1

print(f"{recoveries} of the kills left a log to recover from")
