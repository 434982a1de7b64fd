// The command line. The comments on `Options` and its fields are what --help prints.
import cli
import ./board { Uses }
import ./geometry { Offset, Side }
import ./grid { Grid }
import ./thumbnail { Detail }

// Rebuilds the TARGET picture from the screenshots in FOLDER. Pictures are PPM or PGM files.
pub data Options {
  target: cli.File,
  folder: cli.File,
  out: cli.File,            // where to save the mosaic, as a PPM
  key: cli.File,            // where to save the list of tiles, as a CSV
  favorites: List<Text>,    // the file name of a screenshot that has to appear
  favorite_size: Side = 1,  // each favorite gets a tile that's at least this wide and high
  pins: List<Text>,         // show NAME in SPAN by SPAN cells, from the one that holds pixel X,Y
  patterns: List<Text>,     // leave out the screenshots whose names match, where * is any text
  width: Side = 5120,       // the screen's width in pixels
  height: Side = 1440,      // the screen's height in pixels
  tile: Side = 160,         // about how wide the largest tiles are, in pixels
  splits: Size = 2,         // how many times a tile may be quartered
  calm: Detail = 6,         // tiles with more detail than this are quartered
  max_uses: Uses = 3,       // how often one screenshot may appear
  distance: Offset = 320,   // repeats are more than this many pixels apart
  rounds: Size = 20,        // the most rounds of swaps to make
}

Options is cli.Cli {
  target as "TARGET",
  folder as "FOLDER",
  out as "-o --out",
  key as "-k --key",
  favorites as "-f --favorite NAME",
  pins as "--pin X,Y,SPAN,NAME",
  patterns as "--exclude PATTERN"
}

pub fn Options.grid(self) -> Grid { Grid.new(@width, @height, @tile) }

pub spec fn Options.has_pixel(self, x: Int, y: Int) -> Bool { 0 <= x < @width and 0 <= y < @height }
