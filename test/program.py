# What the scripts share to run the built program. It has no #! line, so it isn't run as a test.
import os
import subprocess

PROGRAM = os.environ["PROGRAM"]


# Gives the program these lines, and checks its exit code. Its output is decoded as it is, with no
# change to line endings.
def run(*arguments, lines=(), code=0):
    done = subprocess.run([PROGRAM, *arguments], input="".join(lines).encode(), capture_output=True)
    done.stdout, done.stderr = done.stdout.decode(), done.stderr.decode()
    assert done.returncode == code, (arguments, done.returncode, done.stderr)
    return done


# A file's keys and values, escaped as its dump has them.
def records(name):
    pairs = [line.split(" ")[1:] for line in run("dump", name).stdout.splitlines()]
    assert len(dict(pairs)) == len(pairs), "a record was doubled"
    return dict(pairs)
