# Notes

## Open questions
- Should a link that leaves the folder and comes back, as ../shots/a.ppm does, count as within it? Today
  it stops the run like any other that leads out, since the runtime won't follow it.

## Rules that must always hold
1. Every pixel of my wallpaper belongs to exactly one tile.
2. No picture is used more often than I allowed, however many exact copies of it I have.
3. No picture shows up again within the distance that I chose, however many exact copies of it I have.
4. All my favorites appear, unless I'm told that they can't fit.
5. The fast match scores are exactly those of a plain version.
6. The key says what is really in each tile.
7. My screenshots and my target picture are never overwritten, wherever I send an output.
8. Extra copies and skipped files change nothing: the mosaic and the key are those of the folder
   without them.

## Other rules
- The screenshots are the files directly in the folder that end in .ppm, .pgm or .pnm, in any case.
  Hidden files and other files are passed over.
- A link that leads out of the folder stops the run before any picture is read, even if it dangles. The
  first is named. An absolute link is within the folder if it starts with the folder's real path, or
  with the path that the command was given.
- A file that I may not read, a link that loops and a file on a failing disk are skipped too. Running
  out of open files stops the run, since that's no fault of a file's.
- A refused output, a link out of the folder, a favorite that isn't there or a damaged target stops the
  run before the screenshots are read, so no skipped files are named.
- A screenshot that's in the mosaic stops the run if it can't be read again to be drawn, or if its
  crops then look different. One whose tiles were cut at the first reading is only read again if the
  system says that something was done to its file, which it does even if the modification time was put
  back. It can miss a second change within a tick of the disk's clock, and on a FAT disk a change has
  to show in the size or the modification time. A file that can't be read again to be compared with
  one that looks the same stops the run too.
- Names sort by their bytes, so "0010 (1).ppm" comes before "0010.ppm". Of a screenshot's names, the
  extra ones are all but the one in the key, which also settles its ties with other screenshots.
- A favorite's name has to match exactly. A favorite may get a tile of any size, and keeps to the
  same limits as the others. When the favorites can't fit, nothing is written.
- The distance between repeats is taken between their nearest pixels, in a straight line.
- The cells depend only on the target and the options. They aren't split to make room for favorites,
  or merged when screenshots run short.
- If `--tile` doesn't go into the screen's size, the cells share the difference, and the square crops
  are stretched to fit. A `--tile` beyond the screen's shorter side counts as that side.
- A cell's importance is its detail plus 8, times its width plus its height. Swaps lower the total
  of importance times score.
- With a very tight distance, the search can give up although an arrangement exists, as with four
  screenshots on an even grid at `--distance 2`. It does so when 50,000 tries haven't filled a tenth of
  the cells that were still empty. It then says that it found no way, and never bends a limit.
- The same files and options always give the same mosaic, on any number of cores.
- Neither output may be in the screenshots' folder, or be a descriptor that's open on a screenshot.
- Two files are both written in full before either is replaced. The key is replaced first, so a crash or
  a disk error just then can leave a new key beside the old mosaic.
- A mosaic that's streamed goes before its key, so it's been sent even if the key then can't be saved.
  A named pipe waits for its reader. The mosaic can't go to a terminal or to standard error, and the
  key can't go to a named pipe.
- The key has file names as they are, with no guard against a spreadsheet reading one as a formula.
- No side of a picture or a screen may be over 1,000,000 pixels.
