#!/usr/bin/env python3
"""Makes wallpapers with pins and large favorites, and checks each rule against just the files that the
built program wrote."""
import os
import pathlib
import sys

sys.dont_write_bytecode = True
sys.path.insert(0, str(pathlib.Path(__file__).resolve().parent.parent / "demo"))
from make_load import make_load
from make_pictures import make_pictures
from rules import check_pin, check_scores, check_sizes, make_mosaic, read_picture

FAVORITES = [f"{number:04}.ppm" for number in range(7, 600, 15)]


def make_pinned(width, height, max_uses, distance, size, pins, favorites, *options):
    tiles, _ = make_mosaic(width, height, max_uses, distance, f"--favorite-size={size}", *options,
                           *(f"--pin={place},{name}" for place, name, _ in pins), favorites=favorites)
    for _, name, area in pins:
        check_pin(tiles, name, area)
    check_sizes(tiles, favorites, size)
    return tiles


make_pictures(pathlib.Path("."), count=600, height=72)

# One screenshot is pinned twice, which uses it up, and is a favorite too.
PINS = [("2719,479,4", "0001.ppm", (2560, 320, 640, 640)), ("0,0,1", FAVORITES[0], (0, 0, 160, 160)),
        ("4800,1120,2", FAVORITES[0], (4800, 1120, 320, 320))]
make_pinned(5120, 1440, 2, 320, 160, PINS, FAVORITES)

# With this many favorites, some cells have to be made whole again, and no more than that are.
PINS = [("1290,250,4", "0001.ppm", (1280, 240, 320, 320))]
many = [f"{number:04}.ppm" for number in range(300, 550)]
tiles = make_pinned(2560, 720, 2, 160, 80, PINS, many, "--tile=80", "--splits=1", "--calm=0")
assert sum(tile.width >= 80 for tile in tiles) == len(PINS) + len(many)
check_scores(tiles, read_picture("target.ppm"))

# These screenshots have their 10-pixel tiles cut at the first reading. The pin is as high as the screen.
make_load(pathlib.Path("large"), count=300, height=360)
os.chdir("large")
PINS = [("219,19,9", "0009.ppm", (200, 0, 180, 180))]
make_pinned(640, 180, 4, 20, 20, PINS, FAVORITES[:5], "--tile=20", "--splits=1")
