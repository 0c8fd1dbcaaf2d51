#!/usr/bin/env python3
# Times a build on three million puts, as many gets, a million mixed lines, some lone requests and
# the three reports, and checks every answer against a dict.
#
#     bench/load.py PROGRAM FOLDER [--pipes]
#
# FOLDER needs 2 GB, and keeps the generated requests for the next run. The batches read them from
# files, or with --pipes through a pipe.
import hashlib
import os
import random
import subprocess
import sys
import time

PROGRAM = os.path.abspath(sys.argv[1])
PIPES = "--pipes" in sys.argv
os.makedirs(sys.argv[2], exist_ok=True)
os.chdir(sys.argv[2])


# Writes each step's requests to NAME.in, and the answers that they should get to NAME.expected.
def generate():
    rng = random.Random(1)
    model, keys = {}, []

    def new_key():
        return f"{rng.getrandbits(64):016x}"

    def put(key):
        if key not in model:
            keys.append(key)
        model[key] = f"{rng.getrandbits(256):064x}"
        return f"put {key} {model[key]}\n", "ok\n"

    def get():
        key = new_key() if rng.random() < 0.2 else rng.choice(keys)
        return f"get {key}\n", f"value {model[key]}\n" if key in model else "missing\n"

    def delete(key):
        return f"delete {key}\n", "ok\n" if model.pop(key, None) else "missing\n"

    def any_put():
        return put(new_key() if rng.random() < 0.5 else rng.choice(keys))

    def mixed():
        draw = rng.random()
        return get() if draw < 0.5 else any_put() if draw < 0.85 else delete(rng.choice(keys))

    for name, count, line in [
        ("puts", 3_000_000, lambda: put(new_key())),
        ("gets", 3_000_000, get),
        ("mixed", 1_000_000, mixed),
        ("dialog", 2_000, get),
        ("single-gets", 500, get),
        ("single-puts", 500, any_put),
    ]:
        with open(f"{name}.in", "w") as requests, open(f"{name}.expected", "w") as answers:
            for request, answer in (line() for _ in range(count)):
                requests.write(request)
                answers.write(answer)
    with open("dump.expected", "w") as dump:
        dump.writelines(sorted(f"put {key} {value}\n" for key, value in model.items()))


# Returns the peak of the command's memory, in KB.
def finish(process, codes=(0,)):
    _, status, usage = os.wait4(process.pid, 0)
    assert os.waitstatus_to_exitcode(status) in codes, process.args
    return usage.ru_maxrss


def command(name, *arguments):
    with open(f"{name}.out", "w") as output:
        return finish(subprocess.Popen([PROGRAM, name, "f", *arguments], stdout=output))


def batch(name):
    with open(f"{name}.in") as requests, open(f"{name}.out", "w") as output:
        if PIPES:
            requests = subprocess.Popen(["cat"], stdin=requests, stdout=subprocess.PIPE).stdout
        return finish(subprocess.Popen([PROGRAM, "batch", "f"], stdin=requests, stdout=output))


def dialog(name):
    process = subprocess.Popen([PROGRAM, "batch", "f"], bufsize=0, stdin=-1, stdout=-1)
    with open(f"{name}.in", "rb") as requests, open(f"{name}.out", "wb") as output:
        for request in requests:
            process.stdin.write(request)
            output.write(process.stdout.read(4096))
    process.stdin.close()
    return finish(process)


def singles(name):
    peak = 0
    with open(f"{name}.in") as requests, open(f"{name}.out", "wb") as output:
        for request in requests:
            verb, *operands = request.split()
            process = subprocess.Popen([PROGRAM, verb, "f", *operands], stdout=-1, stderr=-3)
            value = process.stdout.read()
            peak = max(peak, finish(process, (0, 1) if verb == "get" else (0,)))
            output.write(b"ok\n" if verb == "put" else b"value " + value if value else b"missing\n")
    return peak


def digest(name):
    with open(name, "rb") as file:
        return hashlib.file_digest(file, "md5").digest()


# A child's peak memory starts at its parent's, so the model is built in another process.
if not os.path.exists("dump.expected"):
    if os.fork() == 0:
        generate()
        os._exit(0)
    os.wait()

subprocess.run("rm -f f *.out; sync", shell=True, check=True)
command("create", "--key-size", "16", "--value-size", "64")
total = 0
for name, step in [
    ("puts", batch),
    ("gets", batch),
    ("mixed", batch),
    ("dialog", dialog),
    ("single-gets", singles),
    ("single-puts", singles),
    ("stats", command),
    ("check", command),
    ("dump", command),
]:
    start = time.monotonic()
    peak = step(name)
    seconds = time.monotonic() - start
    total += seconds
    print(f"{name:12} {seconds:7.3f} s {peak / 1024:6.0f} MB", flush=True)
    if name == "dump":
        subprocess.run("LC_ALL=C sort -o dump.out dump.out", shell=True, check=True)
    if os.path.exists(f"{name}.expected"):
        assert digest(f"{name}.out") == digest(f"{name}.expected"), f"{name}: wrong answers"
    os.remove(f"{name}.out")
print(f"{'total':12} {total:7.3f} s, and the file takes {os.path.getsize('f') >> 20} MB")
