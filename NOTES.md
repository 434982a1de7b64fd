# Notes

## Rules that must always hold
1. Every pixel of my wallpaper belongs to exactly one tile.
2. No picture is used more often than I allowed, however many exact copies of it I have. Pinned tiles
   count like any others.
3. No picture shows up again within the distance that I chose, however many exact copies of it I have.
   Pinned tiles count here too.
4. Each pin is exactly where I put it, and every other favorite has a tile as large as I asked, unless
   I'm told that they can't fit.
5. The fast match scores are exactly those of a plain version.
6. The key says what is really in each tile.
7. My screenshots, even excluded ones, and my target picture are never overwritten, wherever I send an
   output.
8. Extra copies and skipped files change nothing: the mosaic and the key are those of the folder
   without them. A name that I exclude isn't an extra one.
9. No tile shows a screenshot that I excluded, under any of its names.
10. If a run exits with 0, my mosaic has no message in it, and a file that I appended an output to
    has lost nothing.

## Other rules
### Screenshots
- No side of a picture or a screen may be over 1,000,000 pixels.
- Of a screenshot's names, the extra ones are all but the one in the key, which also settles its ties with
  other screenshots.
- The key has no guard against a spreadsheet reading a file's name as a formula.
- A file that can't be read again stops the run, whether that's to draw it or to compare it with one that
  looks the same. So does a screenshot in the mosaic whose crops then look different.
- A screenshot whose tiles were cut at the first reading is only read again if the system says that
  something was done to its file, which it does even if the modification time was put back. It can miss a
  second change within a tick of the disk's clock, and on a FAT disk a change has to show in the size or
  the modification time.

### Favorites and pins
- A favorite's name has to match exactly, and so has a pin's. If any copy of a favorite is pinned, it needs
  no other tile, though it may get more.
- Favorites take their first roomy cells in the order of their names. Their other tiles may be any size.
  If the limits leave a cell with no screenshot, a favorite may be moved to another roomy cell to fill it.
- A pin's X, Y and SPAN are plain digits, and X and Y count from 0. A pin with no NAME is malformed. The
  same pin twice is an overlap. A block that isn't wholly on the screen isn't compared with the others.

### Cells and the search
- The cells depend only on the target, the options and the number of favorites that aren't pinned, in
  which copies count once.
- If `--tile` doesn't go into the screen's size, the cells share the difference, and the square crops
  are stretched to fit. A `--tile` beyond the screen's shorter side counts as that side.
- A cell's importance is its detail plus 8, times its width plus its height. Swaps lower the total
  of importance times score.
- With a very tight distance, the search can give up although an arrangement exists, as with four
  screenshots on an even grid at `--distance 2`. It does so when 50,000 tries haven't filled a tenth of
  the cells that were still empty. It then says that it found no way, and never bends a limit.
- The same files and options always give the same mosaic, on any number of cores.

### Refusals
- A faulty pin, a refused output, a favorite that isn't there or a damaged target stops the run before the
  screenshots are read, so no skipped files are named. So do patterns that match a favorite's name, a
  pin's or every name.
- A pattern that only matches hidden files or other files matches no screenshot. Such patterns are
  reported first, then that every screenshot is excluded, and then the first excluded favorite or pin. If
  all that can be read are excluded, they're said to be all excluded.
- Every pin at fault is quoted, and every screenshot whose pins break a limit is named. If the favorites
  can't fit either, the message says both. None of these refusals writes anything.
