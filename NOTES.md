# Notes

## Open questions
- The spec doesn't say how the distance between repeats is measured. Tiles differ in size, so it's
  taken between their nearest pixels, in a straight line, and not between their centers.
- When the favorites can't fit, should a mosaic be made without some of them? Today the command
  reports it and writes nothing, since only the player can say which to leave out.

## Rules that must always hold
1. Every pixel of my wallpaper belongs to exactly one tile.
2. No screenshot is used more often than I allowed.
3. No screenshot shows up again within the distance that I chose.
4. All my favorites appear, unless I'm told that they can't fit.
5. The fast match scores are exactly those of a plain version.
6. The key says what is really in each tile.
7. My screenshots and my target picture are never overwritten.
