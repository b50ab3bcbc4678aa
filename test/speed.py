#!/usr/bin/env python3
"""Checks that small tiles don't make the built program, $PROGRAM, do work that no formula asks for.

These formulas have no borders, so tiles compute just the cells that `whole` does. The two are
compared by their processor time, so that a slow or busy machine doesn't matter.
"""
import os
import subprocess

STAGES = 4000


def timed(*arguments):
    before = os.times().children_user
    output = subprocess.run([os.environ["PROGRAM"], *arguments], capture_output=True, check=True).stdout
    return output, os.times().children_user - before


def slowness(name, inputs, formulas, *options):
    """Returns a message if tiles are much slower."""
    with open("formulas", "w") as file:
        file.write("\n".join(["input " + ", ".join(inputs), *formulas]))
    files = ["formulas"] + ["grid"] * len(inputs)
    expected, whole_seconds = timed("whole", *files)
    output, seconds = timed("run", *files, "--budget", "1MB", "--tile", "1", *options)
    assert output == expected, name
    if seconds > 10 * whole_seconds + 0.5:
        return f"{name}: {seconds:.1f} s, but whole takes {whole_seconds:.1f} s"


with open("grid", "w") as file:
    file.write("".join(" ".join(str(x * y) for x in range(40)) + "\n" for y in range(40)))

names = [f"s{i}" for i in range(STAGES)]
chain = list(zip(names[1:], names))
programs = {
    "a chain of buffers": (["s0"], [f"{new} = {old} - {old}" for new, old in chain]),
    "a chain of inlined stages": (["s0"], [f"{new} = {old} + 1" for new, old in chain]),
    "inputs that are all held at once": (names, ["out = " + " + ".join(names)]),
    "buffers that are all held at once": (
        ["a"],
        [f"{name} = a" for name in names] + ["out = " + " + ".join(names)],
        *(f"--buffer={name}" for name in names),
    ),
}
slow = [message for name, program in programs.items() if (message := slowness(name, *program))]
assert not slow, "\n".join(slow)
