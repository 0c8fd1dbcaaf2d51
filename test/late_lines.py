#!/usr/bin/env python3
# Appends lines to the file that a batch of the built program is reading.
import os
import subprocess

PROGRAM = os.environ["PROGRAM"]

subprocess.run([PROGRAM, "create", "f", "--key-size", "16", "--value-size", "32"], check=True)
with open("moves", "w") as moves:
    moves.write("# Monday\n" + "add a 1\n" * 1_000_000)

# The batch can't end before its answers have been read.
script = """
{ read -r title; "$PROGRAM" batch f; } < moves |
  { read -r first; yes 'add b 100' | head -5 >> moves; tail -1; }
"""
assert subprocess.check_output(script, shell=True) == b"value 1000000\n"
assert subprocess.run([PROGRAM, "get", "f", "b"], capture_output=True).returncode == 1
