#!/usr/bin/env python3
"""Sends the outputs to real descriptors and pipes, which the simulated machine doesn't have."""
import itertools
import os
import pathlib
import socket
import subprocess
import tempfile

INPUTS = {
    "target.pgm": b"P2 2 1 255 60 130\n",
    "shots/dusk.pgm": b"P2 1 1 255 65\n",
    "shots/extra.pgm": b"P2 1 1 255 65\n",
    "shots/noon.pgm": b"P2 1 1 255 122\n",
    "shots/torn.pgm": b"P2 1 1 255",
    "shots/sub/linked.pgm": b"P2 1 1 255 0\n",
}

# This mosaic is more than a pipe holds.
COMMAND = '"$PROGRAM" target.pgm shots --width 1000 --height 500 --tile 500 --splits 0'
STANDARD_OUTPUTS = ["/dev/stdout", "/dev/fd/1", "/proc/self/fd/1", "to-stdout"]
SHARED = b"mosaic: the mosaic can't go to --out, since standard error goes there\n"


def shell(line, stdout=subprocess.PIPE):
    """Runs a line with an old key in place, and waits for all that it started."""
    pathlib.Path("key.csv").write_text("old")
    pathlib.Path("got").write_text("")
    return subprocess.run(["timeout", "60", "bash", "-o", "pipefail", "-c", f"{line}; code=$?; wait; exit $code"],
                          stdout=stdout, stderr=subprocess.PIPE)


def read(path):
    return pathlib.Path(path).read_bytes()


def check_inputs_are_safe():
    """Whichever output goes to whichever descriptor, and by whichever name that reaches an input."""
    for path in INPUTS:
        os.link(path, "hard")
        os.symlink(path, "soft")
        for outputs, (stream, number), mode, name in itertools.product(
                ["-o wall.ppm -k {}", "-o {} -k key.csv"],
                [("/dev/stdout", 1), ("/dev/fd/1", 1), ("/dev/fd/3", 3), ("to-stdout", 1)],
                [">>", "<>"], [path, "hard", "soft"]):
            run = shell(f"{COMMAND} {outputs.format(stream)} {number}{mode} {name}")
            assert read(path) == INPUTS[path], (f"{path} was overwritten", run)
            assert run.returncode == 2, run
        os.remove("hard")
        os.remove("soft")


def check_same_bytes(mosaic, key):
    """A stream gets the bytes that a file would, and nothing else."""
    def check(run, got):
        assert run.returncode == 0 and got == mosaic and read("key.csv") == key, run

    for line in ["-o pipe -k key.csv & cat pipe > got; wait $!", "-o >(cat > got) -k key.csv"]:
        check(shell(f"{COMMAND} {line}"), read("got"))
    for out in STANDARD_OUTPUTS:
        line = f"{COMMAND} -o {out} -k key.csv"
        for ending in ["| cat > got", "> got"]:
            check(shell(f"{line} {ending}"), read("got"))
        check(shell(f"printf before > got; {line} >> got"), read("got").removeprefix(b"before"))
        assert read("got").startswith(b"before")
        assert shell(f"{line} > /dev/null").returncode == 0 and read("key.csv") == key

        # Other programs may give it a file that has no name, or a socket.
        with tempfile.TemporaryFile(dir=".") as file:
            check(shell(line, file), os.pread(file.fileno(), 2 * len(mosaic), 0))
        ours, theirs = socket.socketpair()
        with ours, open("got", "wb") as got, subprocess.Popen("cat", stdin=ours, stdout=got), theirs:
            run = shell(line, theirs)
        check(run, read("got"))

    check(shell(f"{COMMAND} -o pipe -k /dev/stdout > key.csv & cat pipe > got; wait $!"), read("got"))


def check_nothing_is_lost(mosaic, key):
    """Whichever output goes to whichever descriptor, its file gets just those bytes at its end."""
    for (outputs, added, saved), number, (mode, kept), beside in itertools.product(
            [("-o {} -k other", mosaic, key), ("-o other -k {}", key, mosaic),
             ("-o /dev/fd/4 -k {} 4> other", key, mosaic)],
            [0, 3, 9, 200], [(">>", b"before"), ("<>", b"before"), (">", b"")], ["", "1<> got"]):
        line = f"{COMMAND} {outputs.format(f'/dev/fd/{number}')} {number}{mode} got {beside}"
        run = shell(f"printf before > got; rm -f other; {line}")
        assert (run.returncode, read("got"), read("other")) == (0, kept + added, saved), line

    # Other programs may give it a file that has no name.
    for outputs, added in [("-o /dev/fd/3 -k key.csv", mosaic), ("-o wall.ppm -k /dev/fd/3", key)]:
        run = shell(f"exec 3>> gone; rm gone; printf before >&3; {COMMAND} {outputs} && cat /dev/fd/3")
        assert (run.returncode, run.stdout) == (0, b"before" + added), outputs

    # Several runs add to one file at once.
    run = shell(f"for n in $(seq 12); do {COMMAND} -o /dev/null -k /dev/fd/3 3>> key.csv & done")
    assert read("key.csv") == b"old" + 12 * key, run


def check_old_key_stays():
    """A mosaic that isn't all written exits with 3, and one place for both outputs with 2."""
    for code, line in [
        (3, "-o /dev/stdout -k key.csv | head -c 1"),
        (3, "-o /dev/stdout -k key.csv > /dev/full"),
        (3, "-o /dev/stdout -k key.csv 1< wall.ppm"),
        (3, "-o pipe -k key.csv & head -c 1 pipe; wait $!"),
        (3, "-o /dev/fd/3 -k key.csv 3< got"),
        (3, "-o wall.ppm -k /dev/fd/3 3< key.csv"),
        (2, "-o /dev/stderr -k key.csv"),
        *((2, f"-o {out} -k /dev/stdout {ending}") for out in STANDARD_OUTPUTS
          for ending in ["| cat > got", "> got"]),
        (2, "-o /dev/stdout -k key.csv >> key.csv"),
        (2, "-o /dev/stdout -k /dev/stderr 2>&1 | cat"),
        *((2, f"-o /dev/fd/3 -k {key} 3>> got") for key in ["/dev/fd/3", "/dev/fd/4 4>> got", "got"]),
        (2, "-o got -k /dev/fd/3 3>> got"),
        (2, "-o pipe -k pipe"),
        (2, "-o pipe -k /dev/stdout 1<> pipe"),
        (2, "-o shots/pipe -k key.csv"),
    ]:
        run = shell(f"{COMMAND} {line}")
        assert (run.returncode, read("key.csv"), read("got")) == (code, b"old", b""), run

    # The file can't grow past 1,000 KB, which leaves room for the key.
    run = shell(f"ulimit -f 1000; {COMMAND} -o /dev/fd/3 -k key.csv 3> got")
    assert (run.returncode, read("key.csv")) == (3, b"old"), run


def check_no_message_in_mosaic(mosaic, key):
    """Wherever standard error goes, and by whichever name the mosaic would join it, it's refused before
    a screenshot is read. Only /dev/null takes both, and the key may go with the messages."""
    os.symlink("got", "to-got")
    os.symlink("/dev/stderr", "to-stderr")
    descriptors = [*STANDARD_OUTPUTS, "/dev/stderr", "/dev/fd/2", "/dev/fd/3", "to-stderr"]
    for line in [
        *(f"-o {out} {ending}" for out in descriptors for ending in [
            "> got 2>&1 3>&1", ">> got 2>> got 3>> got", "2>&1 3>&1 | cat > got",
            "> pipe 2>&1 3>&1 & cat pipe > got; wait $!"]),
        *(f"-o {out} 2> got" for out in ["got", "to-got", "/dev/stderr"]),
        "-o pipe 2> pipe & cat pipe > got; wait $!",
    ]:
        run = shell(f"{COMMAND} -k key.csv {line}")
        assert (run.returncode, read("key.csv"), read("got")) == (2, b"old", SHARED), line

    ours, theirs = socket.socketpair()
    with ours, theirs:
        run = shell(f"{COMMAND} -o /dev/stdout -k key.csv 2>&1", theirs)
        assert (run.returncode, read("key.csv"), ours.recv(1000)) == (2, b"old", SHARED)

    for out in [*STANDARD_OUTPUTS, "/dev/null", "/dev/stderr", "/dev/fd/3"]:
        run = shell(f"{COMMAND} -o {out} -k key.csv > /dev/null 2>&1 3>&1")
        assert (run.returncode, read("key.csv")) == (0, key), out

    for name, ending in itertools.product(["/dev/stdout", "/dev/stderr", "/dev/fd/3"],
                                          ["> got 2>&1 3>&1", ">> got 2>> got 3>> got"]):
        run = shell(f"{COMMAND} -o wall.ppm -k {name} {ending}")
        before, _, after = read("got").partition(key)
        assert (run.returncode, read("wall.ppm")) == (0, mosaic), (name, ending)
        assert before.count(b"mosaic: skipped") == 2 and after.startswith(b"tiles: "), (name, ending)


def check_key_that_is_turned():
    """A pipe's reader can take any time, in which the key's link may be turned to a screenshot."""
    os.symlink("key.csv", "turned")
    reader = "{ ln -sf shots/dusk.pgm turned; cat > got; } < pipe"
    run = shell(f"{COMMAND} -o pipe -k turned & {reader}; wait $!")
    assert run.returncode == 2 and read("shots/dusk.pgm") == INPUTS["shots/dusk.pgm"], run


os.makedirs("shots/sub")
for path, contents in INPUTS.items():
    pathlib.Path(path).write_bytes(contents)
os.symlink("sub/linked.pgm", "shots/linked.pgm")
os.symlink("loop.pgm", "shots/loop.pgm")
os.symlink("/dev/stdout", "to-stdout")
os.mkfifo("pipe")
os.mkfifo("shots/pipe")

# What every other kind of place has to get too.
assert shell(f"{COMMAND} -o wall.ppm -k key.csv").returncode == 0
mosaic, key = read("wall.ppm"), read("key.csv")

check_inputs_are_safe()
check_same_bytes(mosaic, key)
check_nothing_is_lost(mosaic, key)
check_old_key_stays()
check_no_message_in_mosaic(mosaic, key)
check_key_that_is_turned()
