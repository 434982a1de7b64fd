import ./geometry { Rect, Side }

pub const channels = 3

// Rows from top to bottom, with a byte each for a pixel's red, green and blue.
pub data Picture { width: Side, height: Side, pixels: List<u8> }
  where pixels.size == width * height * channels

pub fn Picture.bounds(self) -> Rect { Rect { x: 0, y: 0, width: @width, height: @height } }

// Where a pixel's first byte is.
fn Picture.offset(self, x: Int, y: Int) -> Int { (y * @width + x) * channels }

// The old pixels, along one side, that a new pixel is the average of.
data Span { start: Size, end: Size }

// Shrinking shares out all the old pixels. Enlarging repeats each one.
fn span(index: Int, old_size: Side, new_size: Side) -> Span {
  start = index * old_size / new_size
  Span { start, end: max((index + 1) * old_size / new_size, start + 1) }
}

// Adds a row's bytes to the totals of their columns. A column has at most `max_side` bytes, so its
// total never wraps.
simd fn add_row(edit totals: [u32], row: [u8]) {
  require totals.size == row.size

  for i in 0..row.size { totals[i] +%= u32(row[i]) }
}

// Fills `band` with an area's scaled rows, from row `top` on.
fn Picture.scale_band(self, area: Rect, width: Side, height: Side, top: Size, edit band: [u8]) {
  var totals = List.filled(area.width * channels, u32(0)), at: Size = 0
  column_spans = List.filled_by(width, x => span(x, area.width, width))
  for y in top..top + band.size / (width * channels) {
    rows = span(y, area.height, height)
    totals.fill(0)
    for row in rows.start..rows.end {
      start = @offset(area.x, area.y + row)
      add_row(edit totals, @pixels[start..start + totals.size])
    }

    for columns in column_spans {
      var sums = [0; channels]
      for column in columns.start..columns.end {
        for channel in 0..channels { sums[channel] += totals[column * channels + channel] }
      }

      // Enlarging needs no division, which would take most of its time.
      count = (columns.end - columns.start) * (rows.end - rows.start)
      if count > 1 {
        for channel in 0..channels { sums[channel] = (sums[channel] + count / 2) / count }
      }

      for channel in 0..channels { band[at + channel] = u8(sums[channel]) }
      at += channels
    }
  }
}

// About how much of a scaled picture a core makes at a time.
const band_bytes = 256 * 1024

// Returns one area of the picture, scaled to a new size.
pub fn Picture.scaled(self, area: Rect, width: Side, height: Side) -> Picture {
  require @bounds().encloses(area)

  row_size = width * channels
  var pixels = List.filled(width * height * channels, u8(0))
  pixels.parallel_chunks(band_bytes.round_up(row_size), (start, edit band) => {
    @scale_band(area, width, height, start / row_size, edit band)
  })

  Picture { width, height, pixels }
}

// Scales the picture to fill a screen, and trims equally from the two sides that stick out.
pub fn Picture.fitted(take self, width: Side, height: Side) -> Picture {
  if @width == width and @height == height { return self }

  kept_width = min(@width, (@height * width).ceil_div(height))
  kept_height = min(@height, (@width * height).ceil_div(width))
  kept = Rect {
    x: (@width - kept_width) / 2,
    y: (@height - kept_height) / 2,
    width: kept_width,
    height: kept_height,
  }

  @scaled(kept, width, height)
}

pub fn Picture.black(width: Side, height: Side) -> Picture {
  Picture { width, height, pixels: List.filled(width * height * channels, 0) }
}

// Replaces an area with a picture of the same size.
pub fn Picture.paste(edit self, area: Rect, patch: Picture) {
  require @bounds().encloses(area), patch.width == area.width, patch.height == area.height

  row_size = patch.width * channels
  for y in 0..patch.height {
    start = @offset(area.x, area.y + y)
    @pixels[start..start + row_size].copy_from(patch.pixels.chunk(y, row_size))
  }
}
