#!/usr/bin/env python3
"""Checks that the built program's vector scores pick the crops that plain ones do."""
import math
import pathlib
import sys

sys.dont_write_bytecode = True
sys.path.insert(0, str(pathlib.Path(__file__).resolve().parent.parent / "demo"))
from make_pictures import make_pictures
from rules import Picture, check_scores, crop_of, make_mosaic, read_picture, thumbnail


def crops(picture):
    for size, across, down in [(100, 50, 50), (100, 0, 0), (100, 100, 100), (80, 50, 50),
                               (80, 15, 0), (80, 85, 0), (80, 15, 100), (80, 85, 100)]:
        side = -(-min(picture.width, picture.height) * size // 100)
        yield (picture.width - side) * across // 100, (picture.height - side) * down // 100, side, side


def check_choices(tiles, target):
    """With no limits in the way, each tile has the best crop of all. This sees a vector score that's
    too high, which would keep its screenshot out of the key."""
    pictures = {path.name: read_picture(path) for path in sorted(pathlib.Path("shots").iterdir())}
    choices = [(name, area, tuple(thumbnail(picture, area)))
               for name, picture in pictures.items() for area in crops(picture)]
    for tile in tiles:
        cell = tuple(thumbnail(target, (tile.x, tile.y, tile.width, tile.height)))
        name, area, _ = min(choices, key=lambda choice: round(math.dist(cell, choice[2]) ** 2))
        assert (tile.screenshot, crop_of(tile)) == (name, area), tile


def check_every_score(count):
    """Each cell of this target is nearly a crop, so the best choices are all over the folder."""
    make_pictures(pathlib.Path("."), count, height=10)
    pictures = [read_picture(f"shots/{cell * 131 % count:04}.ppm") for cell in range(count)]
    cells = [thumbnail(picture, list(crops(picture))[n % 8]) for n, picture in enumerate(pictures)]
    target = Picture(8, 8 * count, bytes(min(255, byte + 3) for byte in b"".join(cells)))
    pathlib.Path("target.ppm").write_bytes(b"P6\n8 %d\n255\n" % target.height + target.pixels)
    tiles, _ = make_mosaic(8, 8 * count, count, 0, "--splits=0", "--rounds=0")
    check_choices(tiles, target)
    check_scores(tiles, target)


# The program keeps every score of 512 screenshots, but not of 513.
check_every_score(512)
check_every_score(513)
