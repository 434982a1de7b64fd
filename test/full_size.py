#!/usr/bin/env python3
"""Makes wallpapers of real sizes from thousands of screenshots, and checks each rule against just
the files that the built program wrote."""
import collections
import csv
import itertools
import os
import pathlib
import subprocess
import sys

sys.dont_write_bytecode = True
sys.path.insert(0, str(pathlib.Path(__file__).resolve().parent.parent / "demo"))
from make_load import make_load
from make_pictures import make_pictures

Picture = collections.namedtuple("Picture", "width height pixels")
Tile = collections.namedtuple("Tile", "x y width height screenshot crop_x crop_y crop_size score")
FAVORITES = [f"{number:04}.ppm" for number in range(7, 3000, 60)]


def read_picture(path):
    _, size, _, pixels = pathlib.Path(path).read_bytes().split(b"\n", 3)
    return Picture(*map(int, size.split()), pixels)


def read_key():
    with open("key.csv", newline="") as file:
        return [Tile(**{name: text if name == "screenshot" else int(text)
                        for name, text in row.items()}) for row in csv.DictReader(file)]


def scaled_pixel(picture, area, size, x, y):
    """One pixel of an area that's scaled to a new size: the average of the box under it."""
    def box(start, old, new, at):
        return range(start + at * old // new, start + max((at + 1) * old // new, at * old // new + 1))

    offsets = [3 * (row * picture.width + column)
               for row in box(area[1], area[3], size[1], y)
               for column in box(area[0], area[2], size[0], x)]
    return bytes((sum(picture.pixels[at + channel] for at in offsets) + len(offsets) // 2)
                 // len(offsets) for channel in range(3))


def thumbnail(picture, area):
    return b"".join(scaled_pixel(picture, area, (8, 8), x, y) for y in range(8) for x in range(8))


def crop_of(tile):
    return tile.crop_x, tile.crop_y, tile.crop_size, tile.crop_size


def check_cover(tiles, width, height):
    covered = bytearray(width * height)
    for tile in tiles:
        assert tile.x + tile.width <= width and tile.y + tile.height <= height, tile
        for y in range(tile.y, tile.y + tile.height):
            row = slice(y * width + tile.x, y * width + tile.x + tile.width)
            assert 1 not in covered[row], f"{tile} overlaps another"
            covered[row] = b"\1" * tile.width
    assert 0 not in covered, "a pixel has no tile"


def check_repeats(tiles, max_uses, distance):
    def gap(start, size, other_start, other_size):
        return max(0, other_start - (start + size - 1), start - (other_start + other_size - 1))

    uses = collections.defaultdict(list)
    for tile in tiles:
        uses[tile.screenshot].append(tile)
    assert all(name in uses for name in FAVORITES), "a favorite is missing"
    for name, repeats in uses.items():
        assert len(repeats) <= max_uses, f"{name} is used too often"
        for a, b in itertools.combinations(repeats, 2):
            across, down = gap(a.x, a.width, b.x, b.width), gap(a.y, a.height, b.y, b.height)
            assert across ** 2 + down ** 2 > distance ** 2, f"{a} is too close to {b}"


def check_pixels(tiles, mosaic):
    """Each tile's corners and middle show the crop that the key names."""
    for tile in tiles:
        screenshot = read_picture(f"shots/{tile.screenshot}")
        size = (tile.width, tile.height)
        corners = itertools.product([0, tile.width - 1], [0, tile.height - 1])
        for x, y in [*corners, (tile.width // 2, tile.height // 2)]:
            at = 3 * ((tile.y + y) * mosaic.width + tile.x + x)
            assert mosaic.pixels[at:at + 3] == scaled_pixel(screenshot, crop_of(tile), size, x, y), tile


def check_scores(tiles, target):
    """Unlike the other tests, this sees the scores that the real vector instructions give."""
    for tile in tiles:
        cell = thumbnail(target, (tile.x, tile.y, tile.width, tile.height))
        crop = thumbnail(read_picture(f"shots/{tile.screenshot}"), crop_of(tile))
        assert tile.score == sum((a - b) ** 2 for a, b in zip(cell, crop)), tile


def make_mosaic(width, height, max_uses, distance, *options, cores=None):
    subprocess.run(
        [os.environ["PROGRAM"], "target.ppm", "shots", "-o", "wall.ppm", "-k", "key.csv",
         f"--width={width}", f"--height={height}", f"--max-uses={max_uses}",
         f"--distance={distance}", *(f"--favorite={name}" for name in FAVORITES), *options],
        check=True, env=os.environ | ({"STET_CORES": cores} if cores else {}))
    tiles, mosaic = read_key(), read_picture("wall.ppm")
    assert (mosaic.width, mosaic.height, len(mosaic.pixels)) == (width, height, 3 * width * height)
    check_cover(tiles, width, height)
    check_repeats(tiles, max_uses, distance)
    check_pixels(tiles, mosaic)
    return tiles, mosaic


make_pictures(pathlib.Path("."), count=3000, height=72)

tiles, mosaic = make_mosaic(5120, 1440, 3, 320)
assert {tile.width for tile in tiles} == {160, 80, 40}
assert make_mosaic(5120, 1440, 3, 320, cores="1") == (tiles, mosaic), "one core gave another mosaic"

# The tile size doesn't go into this screen's, and nearly every use of every screenshot is needed.
make_mosaic(3440, 1440, 2, 900, "--tile=29", "--splits=0")

# At the target's own size, its cells can be read straight from the file.
tiles, _ = make_mosaic(2560, 720, 1, 0, "--tile=80")
check_scores(tiles, read_picture("target.ppm"))

# These screenshots are read in several pieces, and are large enough to have their 10-pixel tiles cut
# at the first reading. Those with a 20-pixel tile are read again.
make_load(pathlib.Path("large"), count=300, distinct=40, height=360)
os.chdir("large")
FAVORITES = FAVORITES[:5]
tiles, _ = make_mosaic(640, 180, 4, 20, "--tile=20", "--splits=1")
assert {tile.width for tile in tiles} == {20, 10}
