"""Paints a target and some make-believe game screenshots, for trying the command.

usage: python3 make_pictures.py FOLDER [COUNT [HEIGHT]]
"""
import colorsys
import math
import pathlib
import random
import sys


def color(hue, saturation, value):
    return bytes(round(255 * c) for c in colorsys.hsv_to_rgb(hue % 1, saturation, value))


def mix(a, b, share):
    return bytes(round(p + (q - p) * share) for p, q in zip(a, b))


class Canvas:
    """A picture that starts as a sky, which fades from one color at the top to another."""

    def __init__(self, width, height, top, bottom):
        self.width, self.height = width, height
        self.rows = [bytearray(mix(top, bottom, y / height) * width) for y in range(height)]

    def line(self, y, middle, reach, paint):
        left, right = max(0, round(middle - reach)), min(self.width, round(middle + reach))
        if 0 <= y < self.height and left < right:
            self.rows[y][3 * left:3 * right] = paint * (right - left)

    def disc(self, x, y, radius, paint):
        for dy in range(-radius, radius + 1):
            self.line(y + dy, x, math.sqrt(radius * radius - dy * dy), paint)

    def peak(self, x, top, slope, paint):
        for y in range(top, self.height):
            self.line(y, x, (y - top) * slope, paint)

    def save(self, path):
        path.write_bytes(b"P6\n%d %d\n255\n" % (self.width, self.height) + b"".join(self.rows))


def screenshot(rng, height):
    width = height * 16 // 9
    hue, saturation, light = rng.random(), rng.uniform(0.2, 0.9), rng.uniform(0.1, 1)
    horizon = color(hue + rng.uniform(-0.15, 0.15), saturation, min(1, light * 1.3))
    canvas = Canvas(width, height, color(hue, saturation, light), horizon)
    sun = color(rng.uniform(0.05, 0.17), rng.uniform(0.1, 0.7), min(1, light * 2))
    canvas.disc(rng.randrange(width), rng.randrange(height), height // rng.randint(3, 14), sun)
    land = color(hue + rng.uniform(-0.3, 0.3), saturation, light * rng.uniform(0.1, 0.7))
    for layer in range(1, 5):
        top = int(height * rng.uniform(0.15 * layer, 0.95))
        canvas.peak(rng.randrange(width), top, rng.uniform(0.6, 3), mix(horizon, land, layer / 4))
    for y in range(height // 20, height // 12):  # The health bar.
        canvas.line(y, width * 0.1, width * 0.07, color(0, 0.7, max(light, 0.4)))
    return canvas


def target():
    canvas = Canvas(2560, 720, color(0.66, 0.75, 0.4), color(0.04, 0.75, 1))
    canvas.disc(1500, 330, 220, color(0.13, 0.55, 1))
    canvas.disc(330, 150, 70, color(0.55, 0.2, 0.95))
    for x, top in [(700, 200), (1150, 400), (2150, 260)]:
        canvas.peak(x, top, 1.3, color(0.72, 0.6, 0.3))
    for x, top in [(150, 500), (1700, 560), (2550, 480)]:
        canvas.peak(x, top, 2.6, color(0.5, 0.7, 0.13))
    return canvas


def make_pictures(folder, count=1500, height=180):
    (folder / "shots").mkdir(parents=True, exist_ok=True)
    target().save(folder / "target.ppm")
    for number in range(count):
        screenshot(random.Random(number), height).save(folder / "shots" / f"{number:04}.ppm")


if __name__ == "__main__":
    make_pictures(pathlib.Path(sys.argv[1]), *map(int, sys.argv[2:]))
