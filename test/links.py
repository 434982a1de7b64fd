#!/usr/bin/env python3
"""Tries links to each kind of place, spelled in each way. The program has to find each one that the
runtime would refuse, since that prints a paragraph of its own."""
import itertools
import os
import pathlib
import subprocess

HERE = pathlib.Path.cwd()
LEADS_OUT = (2, "mosaic: x.pgm: it's a link that leads out of the folder\n")
IS_A_COPY = (0, "tiles: 2, screenshots used: 2 of 2, swaps: 0\n")


def skipped(reason):
    return 0, f"mosaic: skipped x.pgm: {reason}\n{IS_A_COPY[1]}"


# Each place is relative to the folder.
PLACES = {
    "cave.pgm": IS_A_COPY,
    "sub/cave.pgm": IS_A_COPY,
    "sub": skipped("it's a folder"),
    "missing.pgm": skipped("no such file or folder"),
    "missing/x.pgm": skipped("no such file or folder"),
    "x.pgm": skipped("the path or the operation is invalid"),
    "pipe": skipped("it's a pipe, a socket or a device that can't be used here"),
    "..": LEADS_OUT,
    "../target.pgm": LEADS_OUT,
    "../missing.pgm": LEADS_OUT,
    "../missing/x.pgm": LEADS_OUT,
    "../shots2/cave.pgm": LEADS_OUT,
    "../shots/cave.pgm": LEADS_OUT,
    "away/target.pgm": LEADS_OUT,
    "away/missing.pgm": LEADS_OUT,
}


def link(target, at):
    pathlib.Path(at).unlink(missing_ok=True)
    os.symlink(target, at)


def run(folder, *options, out="/dev/null"):
    """Returns the exit code and the messages."""
    ended = subprocess.run(
        [os.environ["PROGRAM"], "target.pgm", folder, "-o", out, "-k", "/dev/stdout", "--width=2", "--height=1",
         *options], capture_output=True, text=True, timeout=60)
    return ended.returncode, ended.stderr


def check_each_spelling():
    folders = ["shots", "alias/", f"{HERE}/alias", "shots2/../shots"]
    for folder, (place, expected) in itertools.product(folders, PLACES.items()):
        link(f"../{place}", "shots/sub/next")
        for target in [place, f".//{place}", f"sub/../{place}", f"down/../../{place}", "sub/next",
                       f"{HERE}/shots/{place}", f"/{HERE}/./shots/sub/../{place}", f"{HERE / folder}/{place}"]:
            link(target, "shots/x.pgm")
            ended = run(folder)
            # Only the working folder's path could show that these lead to the folder.
            is_unknown = folder in ["alias/", "shots2/../shots"] and target == f"{HERE / folder}/{place}"
            assert ended == (LEADS_OUT if is_unknown else expected), (folder, target, ended)


def check_screenshot_outside():
    """A link out of the folder stops the run even if it's excluded, so its file is never overwritten."""
    link("../shots2/cave.pgm", "shots/x.pgm")
    assert run("shots", "--exclude=x*") == LEADS_OUT
    assert run("shots", out="shots2/cave.pgm") == LEADS_OUT
    assert pathlib.Path("shots2/cave.pgm").read_text() == "P2 1 1 255 10"


for name in ["shots/cave.pgm", "shots/sub/cave.pgm", "shots2/cave.pgm"]:
    pathlib.Path(name).parent.mkdir()
    pathlib.Path(name).write_text("P2 1 1 255 10")
pathlib.Path("shots/snow.pgm").write_text("P2 1 1 255 255")
pathlib.Path("target.pgm").write_text("P2 2 1 255 0 250")
os.mkdir("shots/sub/deep")
os.mkfifo("shots/pipe")
link("shots", "alias")
link("..", "shots/away")
link("sub/deep", "shots/down")

check_each_spelling()
check_screenshot_outside()
