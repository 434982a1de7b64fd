#!/usr/bin/env python3
"""Checks that the built program makes the same wallpaper whether screenshots are excluded, or are
moved out of the folder along with their copies."""
import os
import pathlib
import shutil
import subprocess
import sys

sys.dont_write_bytecode = True
sys.path.insert(0, str(pathlib.Path(__file__).resolve().parent.parent / "demo"))
from make_load import make_load
from make_pictures import make_pictures

PATTERNS = ["*3.ppm", "00*5*", "chat*", *(f"{number:04}.ppm" for number in range(200, 240))]


def run(*options):
    return subprocess.run([os.environ["PROGRAM"], "target.ppm", "shots", "-o", "/dev/stdout", "-k", "key.csv",
                           "-f", "0007.ppm", "--pin=0,0,2,0100.ppm", *options], capture_output=True, timeout=60)


def outcome(*options):
    ended = run(*options)
    assert ended.returncode == 0, ended.stderr
    return ended.stdout, ended.stderr, pathlib.Path("key.csv").read_bytes()


def check_exclusions(*options):
    shutil.copy("shots/0013.ppm", "shots/0000 copy.ppm")
    os.link("shots/0023.ppm", "shots/hard.ppm")
    os.symlink("0033.ppm", "shots/latest.ppm")
    os.symlink("0042.ppm", b"shots/chat caf\xe9.ppm")
    shots = pathlib.Path("shots")
    unwanted = {path.read_bytes() for pattern in PATTERNS for path in shots.glob(pattern)}

    with_all = outcome(*options)
    excluded = outcome(*options, *(f"--exclude={pattern}" for pattern in PATTERNS))
    for path in [path for path in shots.iterdir() if path.read_bytes() in unwanted]:
        path.unlink()
    assert excluded == outcome(*options), "it isn't the wallpaper of the folder without them"
    assert excluded[0] != with_all[0], "none of them would have been shown anyway"


make_pictures(pathlib.Path("."), count=800, height=72)
check_exclusions()

# However many patterns are mistyped, each is quoted.
mistyped = [f"loading screen {number}*" for number in range(2000)]
refused = run(*(f"--exclude={pattern}" for pattern in mistyped))
assert refused.returncode == 2 and all(f'"{pattern}"'.encode() in refused.stderr for pattern in mistyped)

# These screenshots have their 10-pixel tiles cut at the first reading.
make_load(pathlib.Path("large"), count=300, height=360)
os.chdir("large")
check_exclusions("--width=640", "--height=180", "--max-uses=6", "--distance=20", "--tile=20", "--splits=1")
