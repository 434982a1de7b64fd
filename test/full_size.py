#!/usr/bin/env python3
"""Makes wallpapers of real sizes from thousands of screenshots, and checks each rule against just
the files that the built program wrote."""
import os
import pathlib
import shutil
import sys

sys.dont_write_bytecode = True
sys.path.insert(0, str(pathlib.Path(__file__).resolve().parent.parent / "demo"))
from make_load import make_load
from make_pictures import make_pictures
from rules import check_scores, make_mosaic, read_picture

FAVORITES = [f"{number:04}.ppm" for number in range(7, 3000, 60)]

make_pictures(pathlib.Path("."), count=3000, height=72)

tiles, mosaic = make_mosaic(5120, 1440, 3, 320, favorites=FAVORITES)
assert {tile.width for tile in tiles} == {160, 80, 40}
assert make_mosaic(5120, 1440, 3, 320, favorites=FAVORITES, cores="1") == (tiles, mosaic), \
    "one core gave another mosaic"

# The tile size doesn't go into this screen's, and nearly every use of every screenshot is needed.
make_mosaic(3440, 1440, 2, 900, "--tile=29", "--splits=0", favorites=FAVORITES)

# At the target's own size, its cells can be read straight from the file.
tiles, _ = make_mosaic(2560, 720, 1, 0, "--tile=80", favorites=FAVORITES)
check_scores(tiles, read_picture("target.ppm"))

# These screenshots are read in several pieces, and are large enough to have their 10-pixel tiles cut
# at the first reading. Those with a 20-pixel tile are read again.
make_load(pathlib.Path("large"), count=300, height=360)
os.chdir("large")
tiles, mosaic = make_mosaic(640, 180, 4, 20, "--tile=20", "--splits=1", favorites=FAVORITES[:5])
assert {tile.width for tile in tiles} == {20, 10}

# Copies and links, whose names sort just after their originals', change nothing.
for number in range(0, 300, 5):
    shutil.copy(f"shots/{number:04}.ppm", f"shots/{number:04}_copy.ppm")
    os.link(f"shots/{number + 1:04}.ppm", f"shots/{number + 1:04}_hard.ppm")
    os.symlink(f"{number + 2:04}.ppm", f"shots/{number + 2:04}_link.ppm")
assert make_mosaic(640, 180, 4, 20, "--tile=20", "--splits=1", favorites=FAVORITES[:5]) \
    == (tiles, mosaic), "the copies changed the mosaic"
