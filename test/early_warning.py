#!/usr/bin/env python3
"""Checks that the built program, $PROGRAM, warns of borders that make a run slow before it starts."""
import subprocess

# This would take minutes, and is stopped after 5 s of processor time unless it has warned by then.
with open("formulas", "w") as file:
    file.write("input a\ns = mean(a[-2..2, -2..2])\nout = s - s[350, 350]\n")
with open("grid", "w") as file:
    file.write(("7 " * 1000 + "\n") * 1000)
command = ["sh", "-c", 'ulimit -t 5; exec "$PROGRAM" run formulas grid --budget 1MiB']
with subprocess.Popen(command, stdout=subprocess.DEVNULL, stderr=subprocess.PIPE, text=True) as run:
    warning = run.stderr.readline()
    run.kill()
assert "borders make the buffer of `s` 1,296 times as large" in warning, warning
