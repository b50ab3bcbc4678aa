#!/usr/bin/env python3
"""Checks that small tiles don't make the built program, $PROGRAM, do work that no formula asks for.

These formulas have no borders, so tiles compute just the cells that `whole` does. The two are
compared by processor time, which doesn't depend on how fast or busy the machine is.
"""
import os
import subprocess

STAGES = 4000


def timed(*arguments):
    before = os.times().children_user
    output = subprocess.run([os.environ["PROGRAM"], *arguments], capture_output=True, check=True).stdout
    return output, os.times().children_user - before


def check(name, inputs, formulas):
    with open("formulas", "w") as file:
        file.write("\n".join(["input " + ", ".join(inputs), *formulas]))
    files = ["formulas"] + ["grid"] * len(inputs)
    expected, whole_seconds = timed("whole", *files)
    output, seconds = timed("run", *files, "--budget", "1MB", "--tile", "1")
    assert output == expected, name
    assert seconds < 10 * whole_seconds + 0.5, f"{name}: {seconds:.1f} s, but whole takes {whole_seconds:.1f} s"


with open("grid", "w") as file:
    file.write("".join(" ".join(str(x * y) for x in range(40)) + "\n" for y in range(40)))

check("a chain of buffers", ["s0"], [f"s{i + 1} = s{i} - s{i}" for i in range(STAGES)])
