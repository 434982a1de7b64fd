import ./averages { Scaling, column_total, span_end, span_start }
import ./geometry { Rect, Side, max_side }

pub const channels = 3

// Rows from top to bottom, with a byte each for a pixel's red, green and blue.
pub data Picture { width: Side, height: Side, pixels: List<u8> }
  where pixels.size == width * height * channels

pub fn Picture.bounds(self) -> Rect { Rect { x: 0, y: 0, width: @width, height: @height } }

// Where a pixel's first byte is.
fn Picture.offset(self, x: Int, y: Int) -> Int { (y * @width + x) * channels }

// The old pixels, along one side, that a new pixel is the average of.
data Span { start: Size, end: Size }

// Shrinking shares out all the old pixels. Enlarging repeats each one.
fn span(index: Int, old_size: Side, new_size: Side) -> Span {
  claim result.start == span_start(index, old_size, new_size)
  claim result.end == span_end(index, old_size, new_size)

  start = index * old_size / new_size
  Span { start, end: max((index + 1) * old_size / new_size, start + 1) }
}

// Adds a row's bytes to the totals of their columns.
simd fn add_row(edit totals: [u32], row: [u8]) {
  require totals.size == row.size
  proved require every total in totals { total <= 255 * max_side }
  claim every i, total in totals { total == (old totals)[i] + row[i] }

  for i in 0..row.size { totals[i] +%= u32(row[i]) }
}

// Adds up each column of bytes in some of an area's rows.
inline fn Picture.add_rows(self, area: Rect, rows: Span, edit totals: [u32]) {
  proved require rows.start <= rows.end <= rows.start + max_side
  claim every i, total in totals {
    total == column_total(
      @pixels,
      @width * channels,
      area.x * channels + i,
      area.y + rows.start,
      area.y + rows.end,
    )
  }

  totals.fill(0)
  for row in rows.start..rows.end {
    invariant every i, total in totals {
      total == column_total(
        @pixels,
        @width * channels,
        area.x * channels + i,
        area.y + rows.start,
        area.y + row,
      )
    }

    start = @offset(area.x, area.y + row)
    add_row(edit totals, @pixels[start..start + totals.size])
  }
}

// The pixel at `x` and `y`, from the totals of its rows.
inline fn average(
  totals: [u32],
  columns: Span,
  rows: Span,
  scaling: ProofOnly<Scaling>,
  x: ProofOnly<Int>,
  y: ProofOnly<Int>,
) -> [u8; channels] {
  proved require has_totals(scaling, y, totals),
    is_span(columns, x, scaling.area.width, scaling.width)
  proved require is_span(rows, y, scaling.area.height, scaling.height)
  claim every channel in 0..channels { result[channel] == scaling.byte(x, y, channel) }

  var sums = [0; channels]
  for column in columns.start..columns.end {
    invariant every channel in 0..channels {
      sums[channel] == averages.box_total(
        scaling.pixels,
        scaling.row_size,
        channel,
        scaling.area.x + columns.start,
        scaling.area.x + column,
        scaling.top(y),
        scaling.bottom(y),
      )
    }

    for channel in 0..channels { sums[channel] += totals[column * channels + channel] }
  }

  // Enlarging needs no division, which would take most of its time.
  count = (columns.end - columns.start) * (rows.end - rows.start)
  if count > 1 {
    for channel in 0..channels { sums[channel] = (sums[channel] + count / 2) / count }
  }

  [u8(sums[0]), u8(sums[1]), u8(sums[2])]
}

spec fn is_span(pixels: Span, index: Int, old_size: Side, new_size: Side) -> Bool {
  pixels.start == span_start(index, old_size, new_size)
    and pixels.end == span_end(index, old_size, new_size)
}

// Whether these are the totals of the area's columns, in the old rows under row `y`.
spec fn has_totals(scaling: Scaling, y: Int, totals: [u32]) -> Bool {
  every i, total in totals {
    total == column_total(
      scaling.pixels,
      scaling.row_size,
      scaling.area.x * channels + i,
      scaling.top(y),
      scaling.bottom(y),
    )
  }
}

pub spec fn Picture.scaling(self, area: Rect, width: Side, height: Side) -> Scaling {
  Scaling { pixels: @pixels, row_size: @width * channels, area, width, height }
}

// Fills `band` with an area's scaled rows, from row `top` on.
fn Picture.scale_band(self, area: Rect, width: Side, height: Side, top: Size, edit band: [u8]) {
  proved require band.size % (width * channels) == 0
  claim every i, byte in band {
    byte == @scaling(area, width, height).byte_at(top * width * channels + i)
  }

  spec scaling = @scaling(area, width, height)
  var totals = List.filled(area.width * channels, u32(0)), at: Size = 0
  column_spans = List.filled_by(width, x => span(x, area.width, width))
  for y in top..top + band.size / (width * channels) {
    invariant every i in 0..at { band[i] == scaling.byte_at(top * width * channels + i) }

    rows = span(y, area.height, height)
    @add_rows(area, rows, edit totals)
    for x, columns in column_spans {
      invariant at == ((y - top) * width + x) * channels and at <= band.size

      pixel = average(totals, columns, rows, proof_only(scaling), proof_only(x), proof_only(y))
      proof averages.pixel_is_at(scaling, x, y, top * width * channels + at)
      for channel in 0..channels { band[at + channel] = pixel[channel] }
      at += channels
    }
  }
}

// About how much of a scaled picture a core makes at a time.
const band_bytes = 256 * 1024

// Returns one area of the picture, scaled to a new size.
pub fn Picture.scaled(self, area: Rect, width: Side, height: Side) -> Picture {
  require @bounds().encloses(area)
  claim result.width == width and result.height == height
  claim @scaling(area, width, height).gives(result.pixels)

  row_size = width * channels
  var pixels = List.filled(width * height * channels, u8(0))
  pixels.parallel_chunks(band_bytes.round_up(row_size), (start, edit band) => {
    invariant every i in 0..min(start, pixels.size) {
      pixels[i] == @scaling(area, width, height).byte_at(i)
    }

    prove start % row_size == 0 and band.size % row_size == 0
    @scale_band(area, width, height, start / row_size, edit band)
  })

  Picture { width, height, pixels }
}

// Scales the picture to fill a screen, and trims equally from the two sides that stick out.
pub fn Picture.fitted(take self, width: Side, height: Side) -> Picture {
  if @width == width and @height == height { return self }

  kept_width = min(@width, (@height * width).ceil_div(height))
  kept_height = min(@height, (@width * height).ceil_div(width))
  kept = Rect {
    x: (@width - kept_width) / 2,
    y: (@height - kept_height) / 2,
    width: kept_width,
    height: kept_height,
  }

  @scaled(kept, width, height)
}

pub fn Picture.black(width: Side, height: Side) -> Picture {
  Picture { width, height, pixels: List.filled(width * height * channels, 0) }
}

// One channel of a pixel, or none if that's outside the picture.
pub spec fn Picture.byte(self, x: Int, y: Int, channel: Int) -> u8? {
  if not (0 <= x < @width and 0 <= y < @height and 0 <= channel < channels) { return none }
  @pixels.get((y * @width + x) * channels + channel)
}

// Replaces an area with a picture of the same size.
pub fn Picture.paste(edit self, area: Rect, patch: Picture) {
  require @bounds().encloses(area), patch.width == area.width, patch.height == area.height
  claim @bounds() == (old self).bounds() and is_pasted(self, old self, area, patch, area.height)

  row_size = patch.width * channels
  for y in 0..patch.height {
    invariant @bounds() == (old self).bounds() and is_pasted(self, old self, area, patch, y)

    start = @offset(area.x, area.y + y)
    spec before = self
    @pixels[start..start + row_size].copy_from(patch.pixels.chunk(y, row_size))
    prove every column in 0..@width {
      every row in 0..@height {
        every channel in 0..channels {
          @byte(column, row, channel)
            == if row == area.y + y and area.x <= column < area.right() {
              patch.byte(column - area.x, y, channel)
            } else {
              before.byte(column, row, channel)
            }
        }
      }
    }
  }
}

// Whether the area's first `rows` rows have the patch, and every other pixel is as it was.
spec fn is_pasted(now: Picture, before: Picture, area: Rect, patch: Picture, rows: Int) -> Bool {
  every x in 0..now.width {
    every y in 0..now.height {
      every channel in 0..channels {
        now.byte(x, y, channel)
          == if area.has_pixel(x, y) and y < area.y + rows {
            patch.byte(x - area.x, y - area.y, channel)
          } else {
            before.byte(x, y, channel)
          }
      }
    }
  }
}
