#!/usr/bin/env python3
"""Sends the outputs to real descriptors and pipes, which the simulated machine doesn't have."""
import itertools
import os
import pathlib
import subprocess

INPUTS = {
    "target.pgm": b"P2 2 1 255 60 130\n",
    "shots/dusk.pgm": b"P2 1 1 255 65\n",
    "shots/extra.pgm": b"P2 1 1 255 65\n",
    "shots/noon.pgm": b"P2 1 1 255 122\n",
    "shots/torn.pgm": b"P2 1 1 255",
    "shots/sub/linked.pgm": b"P2 1 1 255 0\n",
}
COMMAND = '"$PROGRAM" target.pgm shots --width 2 --height 1'


def shell(line):
    return subprocess.run(["bash", "-c", line], capture_output=True, timeout=60)


def read(path):
    return pathlib.Path(path).read_bytes()


def check_inputs_are_safe():
    """Whichever output goes to whichever descriptor, and by whichever name that reaches an input."""
    for path in INPUTS:
        os.link(path, "hard")
        os.symlink(path, "soft")
        for outputs, (stream, number), mode, name in itertools.product(
                ["-o wall.ppm -k {}", "-o {} -k key.csv"],
                [("/dev/stdout", 1), ("/dev/fd/1", 1), ("/dev/fd/3", 3), ("to-stdout", 1)],
                [">>", "<>"], [path, "hard", "soft"]):
            run = shell(f"{COMMAND} {outputs.format(stream)} {number}{mode} {name}")
            assert read(path) == INPUTS[path], (f"{path} was overwritten", run)
            assert run.returncode == 2, run
        os.remove("hard")
        os.remove("soft")


os.makedirs("shots/sub")
for path, contents in INPUTS.items():
    pathlib.Path(path).write_bytes(contents)
os.symlink("sub/linked.pgm", "shots/linked.pgm")
os.symlink("loop.pgm", "shots/loop.pgm")
os.symlink("/dev/stdout", "to-stdout")

check_inputs_are_safe()
