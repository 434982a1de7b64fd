# Reviews

## 2027-01-09, at 1e36f69
I found two bugs: one in speed, and a slight one in the order of names. No run broke the cover, a limit,
a pin or a favorite, overwrote an input or panicked.

**What I tried,** on the program from `stet build`:
- 4,400 random small folders, of which 1,241 made a mosaic and the rest were refused. They had every
  format and several depths, copies, links, damaged files, odd names, patterns, pins and favorites. A
  separate model checked each pixel, score, limit, exclusion and the count of screenshots.
- Outputs to descriptors, pipes, appended files, hard links, folders and closed streams, and the program
  piped into itself. A screenshot that's replaced during a run, few open files, and 1, 3 and 4 cores.
- Pictures of up to 2.7 GB or 1,000,000 pixels a side, a million tiles, huge option values, a favorite
  in every cell, a pin on the whole screen, and just enough screenshots to fill the tiles.

Below, `demo` is from `python3 demo/make_pictures.py demo`, and `s30`, `s90`, `s100` and `s300` are
folders with that many of its first screenshots. Add `-o` and `-k` to each command. This makes `noise.ppm`,
a target that has detail everywhere:

    python3 -c "import random; open('noise.ppm', 'wb').write(b'P6 1280 360 255\n' + random.Random(1).randbytes(1382400))"

### Bugs
**1. Small tiles with a high `--max-uses` take minutes.** `mosaic demo/target.ppm s300 --tile 10` says to
raise `--max-uses` to 276. Doing so, with `--distance 0`, took almost four minutes on four cores and
1.4 GB, with nothing printed meanwhile. It should take seconds: README.md gives 0.6 s for 11,346 tiles
and 8,000 screenshots, and only warns of a distance that can barely be kept. With `--rounds 0` there are
no swaps, so the matches are worse, but the wait mostly goes. The machine is shared, and the two 22,698-tile
runs below each took over 60 s on another try.

| Arguments | Tiles | Time | With `--rounds 0` |
|-|-|-|-|
| `demo/target.ppm s300 --tile 10 --max-uses 276 --distance 0` | 82,542 | 226 s | 0.5 s |
| `demo/target.ppm demo/shots --tile 10 --max-uses 100 --distance 40` | 82,542 | 161 s | 1.7 s |
| `noise.ppm demo/shots --tile 40 --max-uses 50` | 73,728 | 157 s | 14 s |
| `demo/target.ppm s100 --tile 20 --max-uses 1000 --distance 20` | 22,698 | 47 s | 0.2 s |
| `demo/target.ppm s30 --tile 20 --max-uses 1000 --distance 0` | 22,698 | 44 s | 0.2 s |

**2. Names that aren't UTF-8 don't sort by their bytes.** Put the same picture in `$'\xe9.pgm'` (a Latin-1
é) and `한.pgm` (which starts with the byte ED). The key should have the first name, since README.md gives
a screenshot the name that sorts first, and NOTES.md says that names sort by their bytes. It has `한.pgm`.
That's still a true name of the picture, so the harm is small.

### For the owner to decide
The first five are gaps that README.md or NOTES.md names. I saw each one happen.
- **A private picture can appear through its copy, with no warning.** `chat.pgm` and `copy.pgm` have the
  same bytes, but `chat.pgm` has mode 000. With `--exclude chat.pgm`, `copy.pgm` gets a tile, and the run
  exits with 0 and prints only its totals. Rule 9 says "under any of its names". Should an excluded file
  that can't be opened stop the run, or get a warning? I saw this on the tests' simulated machine, since
  I could only run the built program as root.
- **So can one that was saved again.** The same pixels with a comment in the header count as another
  screenshot, and got a tile when the original was excluded. Should equal pixels count as a copy?
- **The search can give up at the default distance.** `noise.ppm s90 --calm 0 --max-uses 1000` exits with
  1 and "found no way". Its tiles are all 40 pixels wide, so 81 screenshots in a repeating 9 by 9 block
  would fit. 100 screenshots work. The message suggests raising `--max-uses`, which isn't the obstacle.
- **A kill between the two saves leaves a new key beside the old mosaic.** It did in 19 of 20 runs that I
  killed as soon as the key changed. Nothing in either file shows that they don't belong together.
- **The key has a name such as `=1+1.pgm` as it is,** so a spreadsheet may run it as a formula.
- **`-o /dev/stdout > wall.ppm 2>&1` can give a file that's no picture, and exit with 0.** A line about a
  skipped file comes before the header, and the totals follow the pixels. NOTES.md says that the mosaic
  can't go to standard error. Should that cover a standard output that goes to the same place?

## 2027-01-09, at a9a96b8
I looked where the review above didn't, and found no new bug. The code hasn't changed since, so its two
bugs stand.

**What I tried,** on the program from `stet build` or `stet release`:
- 1,000 random folders with pictures of mixed sizes, copies, patterns, pins and favorites. 715 made a
  mosaic, and 320 of those were sized to have tiles cut at the first reading. A separate model agreed on
  the cells, the undone quarterings, each crop, score and pixel, and when the favorites can't fit. In the
  632 with up to 150 cells, given enough rounds, no swap that would help was left.
- 744 full-size runs with pins and favorites taken from an arrangement that's known to fit. One gave up.
- Two mosaics under valgrind, which has no AVX-512. They had the same bytes as the usual runs of both builds.
- 30,000 screenshots, a time-lapse, near-copies, 8,000 favorites and screens up to 11520 by 2160. The
  slowest at the default tile size took 12 s. With 30,000 screenshots and 57,000 to 74,000 tiles, runs
  took up to 35 s and 3.9 GB. README.md warns of that memory.
- Each byte in a name, as a favorite, a pin and a pattern. 20,000 faulty pins or patterns and 50,000
  skipped files, which were all named. Chains of up to 70 links, and odd headers.
- A target from a pipe, outputs to sockets and non-blocking pipes, and pipes that stall for two minutes.
  Stop signals throughout a run, a limit on file size, and two runs at once.

I couldn't try a screenshots' folder that's mounted in two places. `stet doc io.is_within` says that it
counts as two, so an output by the other path may not be refused.

### For the owner to decide
I saw each of these happen. `demo` and `noise.ppm` are as above, and `s16` has the first 16 screenshots.
- **Two runs at once can leave one's key beside the other's mosaic, and both exit with 0.** I started
  `mosaic demo/target.ppm demo/shots -o w.ppm -k k.csv` together with the same command plus `--calm 7`.
  The two files didn't belong together after 19 of 200 tries. NOTES.md only excuses that after a crash or
  a disk error. Should a run wait for another that has the same outputs, or is that the user's mistake?
- **`-k /dev/fd/3 3>> keys.csv` loses what keys.csv held,** and exits with 0. Many programs treat that
  path so, but `-k /dev/stdout >> keys.csv` does append. Should the two agree?
- **A binary picture whose header has Windows line endings gets the wrong colors, with no warning.**
  `P6\r\n4 4\r\n255\r\n` followed by 16 red pixels gives a green tile. The format does make the last `\n`
  a pixel's byte, so the file is at fault. Should it be skipped, or read as it was meant?
- **Whether the search gives up can depend on which screenshot is a favorite.**
  `noise.ppm s16 --tile 480 --splits 1 --calm 0 --distance 640 --max-uses 1000` "found no way", and so it
  does with `-f 0004.ppm`. With `-f 0005.ppm` it makes a mosaic that has all 16. NOTES.md allows giving up,
  but this took only 132 tiles. Should a small board get a few fresh starts first?
