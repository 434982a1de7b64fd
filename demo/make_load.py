"""Paints the load that README.md's times are for: a busy target with a calm sky, and a large folder
of screenshots that all differ. They're small enough for the folder to fit in the file cache.

usage: python3 make_load.py FOLDER [COUNT [HEIGHT]]
"""
import pathlib
import random
import sys

from make_pictures import Canvas, color, screenshot


def busy_target():
    rng = random.Random(1)
    canvas = Canvas(5120, 1440, color(0.6, 0.7, 0.6), color(0.08, 0.4, 1))
    for _ in range(5000):
        paint = color(rng.random(), rng.uniform(0.2, 0.8), rng.uniform(0.1, 0.9))
        canvas.disc(rng.randrange(5120), rng.randrange(440, 1440), rng.randint(12, 66), paint)
    return canvas


def cluttered_screenshot(rng, height):
    canvas = screenshot(rng, height)
    for _ in range(rng.randrange(12)):
        paint = color(rng.random(), rng.uniform(0.1, 0.8), rng.uniform(0.1, 1))
        x, y = rng.randrange(canvas.width), rng.randrange(height)
        canvas.disc(x, y, height // rng.randint(6, 30), paint)
    return canvas


def make_load(folder, count=8000, height=360):
    (folder / "shots").mkdir(parents=True)
    busy_target().save(folder / "target.ppm")
    for number in range(count):
        path = folder / "shots" / f"{number:04}.ppm"
        cluttered_screenshot(random.Random(number), height).save(path)


if __name__ == "__main__":
    make_load(pathlib.Path(sys.argv[1]), *map(int, sys.argv[2:]))
