#!/usr/bin/env python3
"""Checks that swaps stay quick and small when each screenshot has hundreds of tiles.

It takes about 20 s under `stet test --thorough --scripts`, but minutes on the slow build that's used
without `--thorough`."""
import hashlib
import math
import os
import pathlib
import random
import resource
import subprocess
import sys

sys.dont_write_bytecode = True
sys.path.insert(0, str(pathlib.Path(__file__).resolve().parent.parent / "demo"))
from make_pictures import make_pictures

# Swaps may take this many times the processor time of a run without them, which holds on any machine.
MOST_TIMES_AS_LONG = 15
MOST_KILOBYTES = 500_000


def usage_of(command, seconds=3600):
    run = subprocess.Popen(command, preexec_fn=lambda: resource.setrlimit(resource.RLIMIT_CPU, (seconds, seconds)))
    _, status, usage = os.wait4(run.pid, 0)
    assert status == 0, f"{command[1:]} failed, or took more than {seconds} s of processor time"
    return usage


def make_quickly(target, count, options):
    """Makes a mosaic from the first screenshots."""
    folder = pathlib.Path(f"first{count}")
    if not folder.exists():
        folder.mkdir()
        for number in range(count):
            os.link(f"shots/{number:04}.ppm", folder / f"{number:04}.ppm")
    command = [os.environ["PROGRAM"], target, str(folder), "-o", "/dev/null", "-k", "key.csv", *options.split()]
    plain = usage_of([*command, "--rounds=0"])
    seconds = math.ceil(MOST_TIMES_AS_LONG * (plain.ru_utime + plain.ru_stime))
    assert usage_of(command, seconds).ru_maxrss < MOST_KILOBYTES, command


make_pictures(pathlib.Path("."))

# README.md's rows. The keys are those of a search that tries every tile as a partner.
for count, options, checksum in [
    (30, "--tile 20 --max-uses 1000 --distance 0", "ae1a9173db1f154a"),
    (100, "--tile 20 --max-uses 1000 --distance 20", "91491c3cf7f74a03"),
    (300, "--tile 10 --max-uses 276 --distance 0", "079cd4726d6a3ac3"),
    (1500, "--tile 10 --max-uses 100 --distance 40", "cadcc85fa2bd0719"),
]:
    make_quickly("target.ppm", count, options)
    assert hashlib.sha256(pathlib.Path("key.csv").read_bytes()).hexdigest().startswith(checksum), options

# Other sizes and limits, with a pin, favorites, and a target in which no two cells are alike.
rng = random.Random(0)
pathlib.Path("noise.ppm").write_bytes(b"P6 640 180 255\n" + rng.randbytes(640 * 180 * 3))
for target, tile, tile_count in [("target.ppm", 20, 22_700), ("noise.ppm", 80, 18_500)] * 5:
    count = rng.choice([12, 40, 150, 400])
    uses = math.ceil(tile_count / count * rng.choice([1.01, 1.5, 10]))
    options = f"--tile {tile} --max-uses {uses} --distance {rng.choice([0, 1, count // 10])}"
    make_quickly(target, count, options + rng.choice(["", " --pin 0,0,8,0001.ppm -f 0002.ppm -f 0003.ppm"]))
