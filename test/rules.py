"""Runs the built program, and checks each rule against just the files that it wrote."""
import collections
import csv
import itertools
import os
import pathlib
import subprocess

Picture = collections.namedtuple("Picture", "width height pixels")
Tile = collections.namedtuple("Tile", "x y width height screenshot crop_x crop_y crop_size score")


def read_picture(path):
    _, size, _, pixels = pathlib.Path(path).read_bytes().split(b"\n", 3)
    return Picture(*map(int, size.split()), pixels)


def read_key():
    with open("key.csv", newline="") as file:
        return [Tile(**{name: text if name == "screenshot" else int(text)
                        for name, text in row.items()}) for row in csv.DictReader(file)]


def scaled_pixel(picture, area, size, x, y):
    """One pixel of an area that's scaled to a new size: the average of the box under it."""
    def box(start, old, new, at):
        return range(start + at * old // new, start + max((at + 1) * old // new, at * old // new + 1))

    offsets = [3 * (row * picture.width + column)
               for row in box(area[1], area[3], size[1], y)
               for column in box(area[0], area[2], size[0], x)]
    return bytes((sum(picture.pixels[at + channel] for at in offsets) + len(offsets) // 2)
                 // len(offsets) for channel in range(3))


def thumbnail(picture, area):
    return b"".join(scaled_pixel(picture, area, (8, 8), x, y) for y in range(8) for x in range(8))


def crop_of(tile):
    return tile.crop_x, tile.crop_y, tile.crop_size, tile.crop_size


def check_cover(tiles, width, height):
    covered = bytearray(width * height)
    for tile in tiles:
        assert tile.x + tile.width <= width and tile.y + tile.height <= height, tile
        for y in range(tile.y, tile.y + tile.height):
            row = slice(y * width + tile.x, y * width + tile.x + tile.width)
            assert 1 not in covered[row], f"{tile} overlaps another"
            covered[row] = b"\1" * tile.width
    assert 0 not in covered, "a pixel has no tile"


def check_repeats(tiles, max_uses, distance, favorites):
    def gap(start, size, other_start, other_size):
        return max(0, other_start - (start + size - 1), start - (other_start + other_size - 1))

    def contents(name):
        return pathlib.Path("shots", name).read_bytes()

    uses = collections.defaultdict(list)
    for tile in tiles:
        uses[contents(tile.screenshot)].append(tile)
    assert all(contents(name) in uses for name in favorites), "a favorite is missing"
    for repeats in uses.values():
        assert len(repeats) <= max_uses, f"{repeats[0].screenshot} is used too often"
        for a, b in itertools.combinations(repeats, 2):
            across, down = gap(a.x, a.width, b.x, b.width), gap(a.y, a.height, b.y, b.height)
            assert across ** 2 + down ** 2 > distance ** 2, f"{a} is too close to {b}"


def check_pixels(tiles, mosaic):
    """Each tile's corners and middle show the crop that the key names."""
    for tile in tiles:
        screenshot = read_picture(f"shots/{tile.screenshot}")
        size = (tile.width, tile.height)
        corners = itertools.product([0, tile.width - 1], [0, tile.height - 1])
        for x, y in [*corners, (tile.width // 2, tile.height // 2)]:
            at = 3 * ((tile.y + y) * mosaic.width + tile.x + x)
            assert mosaic.pixels[at:at + 3] == scaled_pixel(screenshot, crop_of(tile), size, x, y), tile


def check_scores(tiles, target):
    """The key has the search's own scores, so this sees what the real vector instructions gave."""
    for tile in tiles:
        cell = thumbnail(target, (tile.x, tile.y, tile.width, tile.height))
        crop = thumbnail(read_picture(f"shots/{tile.screenshot}"), crop_of(tile))
        assert tile.score == sum((a - b) ** 2 for a, b in zip(cell, crop)), tile


def make_mosaic(width, height, max_uses, distance, *options, favorites=(), cores=None):
    subprocess.run(
        [os.environ["PROGRAM"], "target.ppm", "shots", "-o", "wall.ppm", "-k", "key.csv",
         f"--width={width}", f"--height={height}", f"--max-uses={max_uses}",
         f"--distance={distance}", *(f"--favorite={name}" for name in favorites), *options],
        check=True, env=os.environ | ({"STET_CORES": cores} if cores else {}))
    tiles, mosaic = read_key(), read_picture("wall.ppm")
    assert (mosaic.width, mosaic.height, len(mosaic.pixels)) == (width, height, 3 * width * height)
    check_cover(tiles, width, height)
    check_repeats(tiles, max_uses, distance, favorites)
    check_pixels(tiles, mosaic)
    return tiles, mosaic


def check_pin(tiles, name, area):
    """One tile has just this area, and shows the largest square in the screenshot's middle."""
    [tile] = [tile for tile in tiles if tile[:4] == area]
    width, height, _ = read_picture(f"shots/{name}")
    side = min(width, height)
    assert (tile.screenshot, crop_of(tile)) == (name, ((width - side) // 2, (height - side) // 2, side, side)), tile


def check_sizes(tiles, favorites, size):
    large = {tile.screenshot for tile in tiles if min(tile.width, tile.height) >= size}
    assert large >= set(favorites), f"{set(favorites) - large} have no tile of {size} pixels"
