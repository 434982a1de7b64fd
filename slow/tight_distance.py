#!/usr/bin/env python3
"""Checks that a distance which is too tight is reported in seconds, even with 32,000 tiles.

This depends on the machine's speed, so the gate doesn't run it. After `stet build`:

    python3 slow/tight_distance.py tmp/main
"""
import pathlib
import subprocess
import sys
import tempfile

sys.dont_write_bytecode = True
sys.path.insert(0, str(pathlib.Path(__file__).resolve().parent.parent / "demo"))
from make_load import make_load

with tempfile.TemporaryDirectory() as folder:
    make_load(pathlib.Path(folder), count=8000, height=72)
    run = subprocess.run(
        [pathlib.Path(sys.argv[1]).resolve(), "target.ppm", "shots", "-o", "wall.ppm", "-k", "key.csv",
         "--tile=40", "--max-uses=5", "--distance=1600"],
        cwd=folder, capture_output=True, text=True, timeout=45)
    assert run.returncode == 1 and "found no way" in run.stderr, run
