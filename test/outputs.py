#!/usr/bin/env python3
"""Sends the outputs to real links, descriptors and pipes. src/outputs.tests has ordinary files."""
import itertools
import os
import pathlib
import socket
import subprocess
import tempfile

INPUTS = {
    "target.pgm": b"P2 2 1 255 60 130\n",
    "shots/dusk.pgm": b"P2 1 1 255 65\n",
    "shots/extra.pgm": b"P2 1 1 255 65\n",
    "shots/noon.pgm": b"P2 1 1 255 122\n",
    "shots/torn.pgm": b"P2 1 1 255",
    "shots/sub/linked.pgm": b"P2 1 1 255 0\n",
}

# This mosaic is more than a pipe holds.
COMMAND = '"$PROGRAM" target.pgm shots --width 1000 --height 500 --tile 500 --splits 0'
STANDARD_OUTPUTS = ["/dev/stdout", "/dev/fd/1", "/proc/self/fd/1", "to-stdout"]
SHARED = b"mosaic: the mosaic can't go to --out, since standard error goes there\n"
IN_FOLDER = b"mosaic: the outputs can't go in the screenshots' folder\n"


def shell(line, stdout=subprocess.PIPE):
    """Runs a line with an old key in place, and waits for all that it started."""
    pathlib.Path("key.csv").write_text("old")
    pathlib.Path("got").write_text("")
    return subprocess.run(["timeout", "60", "bash", "-o", "pipefail", "-c", f"{line}; code=$?; wait; exit $code"],
                          stdout=stdout, stderr=subprocess.PIPE)


def read(path):
    return pathlib.Path(path).read_bytes()


def expect_refusal(line, message):
    run = shell(line)
    assert run.returncode == 2 and run.stderr.endswith(message), run
    assert all(read(path) == contents for path, contents in INPUTS.items()), run


def check_links_to_inputs():
    """A link doesn't hide an input, or a place in the folder, even one that has no file yet."""
    os.symlink("shots/dusk.pgm", "to-dusk")
    os.symlink("target.pgm", "to-target")
    expect_refusal(f"{COMMAND} -o to-dusk -k key.csv", IN_FOLDER)
    expect_refusal(f"{COMMAND} -o wall.ppm -k to-target", b"an output would overwrite the target\n")

    os.symlink("shots/wall.ppm", "to-new-shot")
    os.symlink("../to-new-shot", "links/again")
    for outputs in ["-o to-new-shot -k key.csv", "-o wall.ppm -k links/again"]:
        expect_refusal(f"{COMMAND} {outputs}", IN_FOLDER)
    assert not os.path.exists("shots/wall.ppm")


def check_links_to_new_files(mosaic):
    """A link that leads nowhere yet is followed, unless the other output would go there too."""
    os.symlink("elsewhere.ppm", "links/wall")
    run = shell(f"{COMMAND} -o links/wall -k key.csv")
    assert (run.returncode, read("links/elsewhere.ppm")) == (0, mosaic), run

    os.symlink("new.ppm", "to-new")
    expect_refusal(f"{COMMAND} -o new.ppm -k to-new", b"--out and --key are the same file\n")
    assert not os.path.exists("new.ppm")


def check_links_that_are_turned():
    """A link may be turned to a screenshot while the run waits for its target, or for a pipe's reader."""
    turn = "ln -sf shots/dusk.pgm turned"
    os.symlink("wall.ppm", "turned")
    awaiting_target = COMMAND.replace("target.pgm", "pipe")
    expect_refusal(f"{{ {turn}; cat target.pgm; }} > pipe & {awaiting_target} -o turned -k key.csv", IN_FOLDER)

    os.remove("turned")
    os.symlink("key.csv", "turned")
    expect_refusal(f"{COMMAND} -o pipe -k turned & {{ {turn}; cat > got; }} < pipe; wait $!", IN_FOLDER)


def check_hard_link_to_screenshot():
    """Standard output is written in place, so it can't be a screenshot under another name, even an
    excluded one. An output that's named by that path gets a file of its own."""
    os.link("shots/noon.pgm", "also-noon")
    for options in ["-o wall.ppm -k /dev/stdout", "-o /dev/stdout -k key.csv --exclude noon.pgm"]:
        expect_refusal(f"{COMMAND} {options} >> also-noon", b"an output would overwrite a screenshot\n")

    run = shell(f"{COMMAND} -o also-noon -k key.csv")
    assert (run.returncode, read("shots/noon.pgm")) == (0, INPUTS["shots/noon.pgm"]), run


def check_inputs_are_safe():
    """Whichever output goes to whichever descriptor, and by whichever name that reaches an input."""
    for path in INPUTS:
        os.link(path, "hard")
        os.symlink(path, "soft")
        for outputs, (stream, number), mode, name in itertools.product(
                ["-o wall.ppm -k {}", "-o {} -k key.csv"],
                [("/dev/stdout", 1), ("/dev/fd/1", 1), ("/dev/fd/3", 3), ("to-stdout", 1)],
                [">>", "<>"], [path, "hard", "soft"]):
            run = shell(f"{COMMAND} {outputs.format(stream)} {number}{mode} {name}")
            assert read(path) == INPUTS[path], (f"{path} was overwritten", run)
            assert run.returncode == 2, run
        os.remove("hard")
        os.remove("soft")


def check_same_bytes(mosaic, key):
    """A stream gets the bytes that a file would, and nothing else."""
    def check(run, got):
        assert run.returncode == 0 and got == mosaic and read("key.csv") == key, run

    for line in ["-o pipe -k key.csv & cat pipe > got; wait $!", "-o >(cat > got) -k key.csv"]:
        check(shell(f"{COMMAND} {line}"), read("got"))
    for out in STANDARD_OUTPUTS:
        line = f"{COMMAND} -o {out} -k key.csv"
        for ending in ["| cat > got", "> got"]:
            check(shell(f"{line} {ending}"), read("got"))
        check(shell(f"printf before > got; {line} >> got"), read("got").removeprefix(b"before"))
        assert read("got").startswith(b"before")
        assert shell(f"{line} > /dev/null").returncode == 0 and read("key.csv") == key

        # Other programs may give it a file that has no name, or a socket.
        with tempfile.TemporaryFile(dir=".") as file:
            check(shell(line, file), os.pread(file.fileno(), 2 * len(mosaic), 0))
        ours, theirs = socket.socketpair()
        with ours, open("got", "wb") as got, subprocess.Popen("cat", stdin=ours, stdout=got), theirs:
            run = shell(line, theirs)
        check(run, read("got"))

    check(shell(f"{COMMAND} -o pipe -k /dev/stdout > key.csv & cat pipe > got; wait $!"), read("got"))


def check_one_output_alone(key):
    """Standard output has just the output that's sent there, and the mosaic can be dropped."""
    run = shell(f"{COMMAND} -o wall.ppm -k /dev/stdout > got")
    assert (run.returncode, read("got")) == (0, key), run
    run = shell('"$PROGRAM" target.pgm shots --width 2 --height 1 -o /dev/stdout -k key.csv > got')
    assert (run.returncode, read("got")) == (0, b"P6\n2 1\n255\nAAAzzz"), run
    run = shell(f"{COMMAND} -o /dev/null -k key.csv")
    assert (run.returncode, read("key.csv")) == (0, key), run


def check_nothing_is_lost(mosaic, key):
    """Whichever output goes to whichever descriptor, its file gets just those bytes at its end."""
    for (outputs, added, saved), number, (mode, kept), beside in itertools.product(
            [("-o {} -k other", mosaic, key), ("-o other -k {}", key, mosaic),
             ("-o /dev/fd/4 -k {} 4> other", key, mosaic)],
            [0, 3, 9, 200], [(">>", b"before"), ("<>", b"before"), (">", b"")], ["", "1<> got"]):
        line = f"{COMMAND} {outputs.format(f'/dev/fd/{number}')} {number}{mode} got {beside}"
        run = shell(f"printf before > got; rm -f other; {line}")
        assert (run.returncode, read("got"), read("other")) == (0, kept + added, saved), line

    # Other programs may give it a file that has no name.
    for outputs, added in [("-o /dev/fd/3 -k key.csv", mosaic), ("-o wall.ppm -k /dev/fd/3", key)]:
        run = shell(f"exec 3>> gone; rm gone; printf before >&3; {COMMAND} {outputs} && cat /dev/fd/3")
        assert (run.returncode, run.stdout) == (0, b"before" + added), outputs

    # Several runs add to one file at once.
    run = shell(f"for n in $(seq 12); do {COMMAND} -o /dev/null -k /dev/fd/3 3>> key.csv & done")
    assert read("key.csv") == b"old" + 12 * key, run


def check_old_key_stays():
    """A mosaic that isn't all written exits with 3, and one place for both outputs with 2."""
    for code, line in [
        (3, "-o /dev/stdout -k key.csv | head -c 1"),
        (3, "-o /dev/stdout -k key.csv > /dev/full"),
        (3, "-o /dev/stdout -k key.csv 1< wall.ppm"),
        (3, "-o pipe -k key.csv & head -c 1 pipe; wait $!"),
        (3, "-o /dev/fd/3 -k key.csv 3< got"),
        (3, "-o wall.ppm -k /dev/fd/3 3< key.csv"),
        (2, "-o /dev/stderr -k key.csv"),
        *((2, f"-o {out} -k /dev/stdout {ending}") for out in STANDARD_OUTPUTS
          for ending in ["| cat > got", "> got"]),
        (2, "-o /dev/stdout -k key.csv >> key.csv"),
        (2, "-o /dev/stdout -k /dev/stderr 2>&1 | cat"),
        *((2, f"-o /dev/fd/3 -k {key} 3>> got") for key in ["/dev/fd/3", "/dev/fd/4 4>> got", "got"]),
        (2, "-o got -k /dev/fd/3 3>> got"),
        (2, "-o pipe -k pipe"),
        (2, "-o pipe -k /dev/stdout 1<> pipe"),
        (2, "-o shots/pipe -k key.csv"),
    ]:
        run = shell(f"{COMMAND} {line}")
        assert (run.returncode, read("key.csv"), read("got")) == (code, b"old", b""), run

    # The file can't grow past 1,000 KB, which leaves room for the key.
    run = shell(f"ulimit -f 1000; {COMMAND} -o /dev/fd/3 -k key.csv 3> got")
    assert (run.returncode, read("key.csv")) == (3, b"old"), run


def check_no_message_in_mosaic(mosaic, key):
    """Wherever standard error goes, and by whichever name the mosaic would join it, it's refused before
    a screenshot is read. Only /dev/null takes both, and the key may go with the messages."""
    os.symlink("got", "to-got")
    os.symlink("/dev/stderr", "to-stderr")
    descriptors = [*STANDARD_OUTPUTS, "/dev/stderr", "/dev/fd/2", "/dev/fd/3", "to-stderr"]
    for line in [
        *(f"-o {out} {ending}" for out in descriptors for ending in [
            "> got 2>&1 3>&1", ">> got 2>> got 3>> got", "2>&1 3>&1 | cat > got",
            "> pipe 2>&1 3>&1 & cat pipe > got; wait $!"]),
        *(f"-o {out} 2> got" for out in ["got", "to-got", "/dev/stderr"]),
        "-o pipe 2> pipe & cat pipe > got; wait $!",
    ]:
        run = shell(f"{COMMAND} -k key.csv {line}")
        assert (run.returncode, read("key.csv"), read("got")) == (2, b"old", SHARED), line

    ours, theirs = socket.socketpair()
    with ours, theirs:
        run = shell(f"{COMMAND} -o /dev/stdout -k key.csv 2>&1", theirs)
        assert (run.returncode, read("key.csv"), ours.recv(1000)) == (2, b"old", SHARED)

    for out in [*STANDARD_OUTPUTS, "/dev/null", "/dev/stderr", "/dev/fd/3"]:
        run = shell(f"{COMMAND} -o {out} -k key.csv > /dev/null 2>&1 3>&1")
        assert (run.returncode, read("key.csv")) == (0, key), out

    for name, ending in itertools.product(["/dev/stdout", "/dev/stderr", "/dev/fd/3"],
                                          ["> got 2>&1 3>&1", ">> got 2>> got 3>> got"]):
        run = shell(f"{COMMAND} -o wall.ppm -k {name} {ending}")
        before, _, after = read("got").partition(key)
        assert (run.returncode, read("wall.ppm")) == (0, mosaic), (name, ending)
        assert before.count(b"mosaic: skipped") == 2 and after.startswith(b"tiles: "), (name, ending)


os.makedirs("shots/sub")
os.mkdir("links")
for path, contents in INPUTS.items():
    pathlib.Path(path).write_bytes(contents)
os.symlink("sub/linked.pgm", "shots/linked.pgm")
os.symlink("loop.pgm", "shots/loop.pgm")
os.symlink("/dev/stdout", "to-stdout")
os.mkfifo("pipe")
os.mkfifo("shots/pipe")

# What every other kind of place has to get too.
assert shell(f"{COMMAND} -o wall.ppm -k key.csv").returncode == 0
mosaic, key = read("wall.ppm"), read("key.csv")

check_links_to_inputs()
check_links_to_new_files(mosaic)
check_links_that_are_turned()
check_hard_link_to_screenshot()
check_inputs_are_safe()
check_same_bytes(mosaic, key)
check_one_output_alone(key)
check_nothing_is_lost(mosaic, key)
check_old_key_stays()
check_no_message_in_mosaic(mosaic, key)
