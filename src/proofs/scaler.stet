// Why a Scaler's views have each box's rounded average.
part of scaler

// The reciprocal is rounded up, but by too little to carry the quotient to the next whole number.
proof fn reciprocal_is_exact(n: Int, count: Int, reciprocal: Int) {
  require count > 0, reciprocal == (1 << reciprocal_bits).ceil_div(count)
  claim if count <= max_box_size and 0 <= n < 256 * count {
    n * reciprocal / (1 << reciprocal_bits) == n / count and n * reciprocal <= u64.max_value()
  }

  if count <= max_box_size and 0 <= n < 256 * count {
    excess = reciprocal * count - (1 << reciprocal_bits)
    prove 0 <= excess < count

    // This is what limits a box's size.
    prove 0 <= n * excess < 1 << reciprocal_bits
  }
}

// Some rows of a picture, from `top` to just above `bottom`.
spec data Band { pixels: List<u8>, row_size: Int, top: Int, bottom: Int }

// Whether the band is the first `count` of these rows.
spec fn Band.starts(self, rows: [u8], row_size: Int, count: Int) -> Bool {
  @row_size == row_size
    and @top >= 0
    and @bottom == @top + count
    and 0 <= count * row_size <= rows.size
    and every i, byte in rows { @pixels.get(@top * row_size + i) == byte }
}

spec fn Band.down_to(self, bottom: Int) -> Band { Band { ..self, top: 0, bottom } }

spec fn Band.column(self, column: Int) -> Int {
  column_total(@pixels, @row_size, column, @top, @bottom)
}

spec fn Band.box(self, channel: Int, left: Int, right: Int) -> Int {
  box_total(@pixels, @row_size, channel, left, right, @top, @bottom)
}

// The total of a column of bytes, and of every column that's a multiple of `stride` to its left.
spec fn Band.strided(self, column: Int) -> Int {
  decreases column + stride

  if column < 0 { 0 } else { @strided(column - stride) + @column(column) }
}

spec fn Band.has_sums(self, sums: [u32]) -> Bool {
  sums.size >= stride + @row_size
    and every i in 0..stride + @row_size { sums[i] == u32.wrap(@strided(i - stride)) }
}

// Whether a strip's totals are right for the band's first `count` rows.
spec fn has_columns(totals: StripTotals, band: Band, left: Int, count: Int) -> Bool {
  every i in 0..min(strip, band.row_size - left) {
    totals[i / 32][i % 32]
      == column_total(band.pixels, band.row_size, left + i, band.top, band.top + count)
  }
}

// Whether the running totals are right before one part of the strip at `left`.
spec fn has_run(running: Running, band: Band, left: Int, part: Int) -> Bool {
  left >= 0 and part >= 0 and every i in 16 * part..16 * part + stride {
    if left + i - stride < band.row_size {
      running[i / 16 % channels][i % 16] == u32.wrap(band.strided(left + i - stride))
    }
  }
}

proof fn column_adds_up(band: Band, column: Int) {
  require 0 <= band.top <= band.bottom
  decreases band.bottom
  claim band.down_to(band.bottom).column(column)
    == band.down_to(band.top).column(column) + band.column(column)

  if band.top < band.bottom {
    column_adds_up(Band { ..band, bottom: band.bottom - 1 }, column)
  }
}

proof fn strided_adds_up(band: Band, column: Int) {
  require 0 <= band.top <= band.bottom
  decreases column + stride
  claim band.down_to(band.bottom).strided(column)
    == band.down_to(band.top).strided(column) + band.strided(column)

  if column >= 0 { strided_adds_up(band, column - stride) }
}

// The total of the 16 sums that make one channel of a corner.
spec fn window_total(sums: [u32], at: Int) -> Int {
  four_sums(sums, at) + four_sums(sums, at + 3) + four_sums(sums, at + 6) + four_sums(sums, at + 9)
}

spec fn four_sums(sums: [u32], at: Int) -> Int {
  (sums.get(at) else 0)
    + (sums.get(at + 12) else 0)
    + (sums.get(at + 24) else 0)
    + (sums.get(at + 36) else 0)
}

proof fn window_has_corner(band: Band, sums: [u32], x: Int, channel: Int) {
  require band.has_sums(sums), 0 <= x * channels <= band.row_size, 0 <= channel < channels
  claim u32.wrap(window_total(sums, x * channels + channel)) == u32.wrap(band.box(channel, 0, x))

  if x > 0 {
    at = (x - 1) * channels + channel
    window_has_corner(band, sums, x - 1, channel)

    // The window slides by one sum, and the one that it gains has one more column than it loses.
    prove window_total(sums, at + channels) == window_total(sums, at) + sums[at + stride] - sums[at]
  }
}

spec fn is_corner(totals: Totals, band: Band, x: Int) -> Bool {
  every channel in 0..channels { totals[channel] == u32.wrap(band.box(channel, 0, x)) }
}

proof fn box_adds_across(band: Band, channel: Int, left: Int, right: Int) {
  require 0 <= left <= right
  claim band.box(channel, 0, right) == band.box(channel, 0, left) + band.box(channel, left, right)

  if left < right { box_adds_across(band, channel, left, right - 1) }
}

proof fn box_adds_down(band: Band, channel: Int, left: Int, right: Int) {
  require 0 <= band.top <= band.bottom
  decreases right - left
  claim band.down_to(band.bottom).box(channel, left, right)
    == band.down_to(band.top).box(channel, left, right) + band.box(channel, left, right)

  if left < right {
    box_adds_down(band, channel, left, right - 1)
    column_adds_up(band, (right - 1) * channels + channel)
  }
}

proof fn corners_give_column(
  band: Band,
  left: Int,
  right: Int,
  left_corner: Totals,
  right_corner: Totals,
) {
  require 0 <= left <= right,
    is_corner(left_corner, band, left),
    is_corner(right_corner, band, right)
  claim every channel in 0..channels {
    right_corner[channel] -% left_corner[channel] == u32.wrap(band.box(channel, left, right))
  }

  prove every channel in 0..channels {
    right_corner[channel] -% left_corner[channel] == u32.wrap(band.box(channel, left, right))
  } by {
    box_adds_across(band, channel, left, right)
  }
}

// What a draft makes, before any side grows.
spec fn shrinking(view: View, pixels: [u8], row_size: Int) -> Scaling {
  (width, height) = (min(view.width, view.area.width), min(view.height, view.area.height))
  Scaling { pixels, row_size, area: view.area, width, height }
}

// Whether it's inside the rows, neither side grows, and the boxes are small enough.
spec fn can_make(scaling: Scaling) -> Bool {
  area = scaling.area
  area.right() * channels <= scaling.row_size
    and scaling.width <= area.width
    and scaling.height <= area.height
    and area.width.ceil_div(scaling.width) * area.height.ceil_div(scaling.height) <= max_box_size
}

spec fn rows_above(scaling: Scaling, bottom: Int) -> Band {
  Band { pixels: scaling.pixels, row_size: scaling.row_size, top: 0, bottom }
}

spec fn are_columns_of(scaling: Scaling, columns: [Column]) -> Bool {
  columns.size == scaling.width
    and every x, column in columns { column.right == scaling.left(x + 1) }
}

spec fn Column.is_down_to(self, scaling: Scaling, x: Int, bottom: Int) -> Bool {
  every channel in 0..channels {
    @above[channel]
      == u32.wrap(rows_above(scaling, bottom).box(channel, scaling.left(x), scaling.left(x + 1)))
  }
}

proof fn box_fits(scaling: Scaling, x: Int, y: Int) {
  require can_make(scaling), 0 <= x < scaling.width, 0 <= y < scaling.height
  claim 0 <= scaling.left(x) < scaling.right(x) <= scaling.area.right()
  claim scaling.right(x) == scaling.left(x + 1)
  claim 0 <= scaling.top(y) < scaling.bottom(y) == scaling.top(y + 1)
  claim 0 <= scaling.right(x) - scaling.left(x) - scaling.area.width / scaling.width <= 1
  claim 0 < scaling.box_size(x, y) <= max_box_size

  averages.shrinking_shares_out(x, scaling.area.width, scaling.width)
  averages.shrinking_shares_out(y, scaling.area.height, scaling.height)
}

// A box's total is too small to wrap, so the difference of two totals that may have is exact.
proof fn columns_give_box(
  scaling: Scaling,
  x: Int,
  y: Int,
  above: Totals,
  below: Totals,
  box: Totals,
) {
  require can_make(scaling), 0 <= x < scaling.width, 0 <= y < scaling.height
  require Column { right: 0, above }.is_down_to(scaling, x, scaling.top(y))
  require Column { right: 0, above: below }.is_down_to(scaling, x, scaling.bottom(y))
  require every channel in 0..channels { box[channel] == below[channel] -% above[channel] }
  claim every channel in 0..channels {
    box[channel] <= 255 * scaling.box_size(x, y)
      and rounded(box[channel], scaling.box_size(x, y)) == scaling.byte(x, y, channel)
  }

  box_fits(scaling, x, y)
  band = Band { ..rows_above(scaling, scaling.bottom(y)), top: scaling.top(y) }
  (left, right) = (scaling.left(x), scaling.right(x))

  prove every channel in 0..channels { box[channel] == band.box(channel, left, right) } by {
    box_adds_down(band, channel, left, right)
  }
}

proof fn row_is_at(scaling: Scaling, y: Int, row: [u8]) {
  require y >= 0, row.size == scaling.width * channels
  require every i, byte in row { byte == scaling.byte(i / channels, y, i % channels) }
  claim every i in y * row.size..y * row.size + row.size {
    row[i - y * row.size] == scaling.byte_at(i)
  }
}

// Whether a draft has dealt with every edge above the band's bottom, and with none below it.
spec fn Draft.follows(self, band: Band) -> Bool {
  scaling = shrinking(@view, band.pixels, band.row_size)
  if not can_make(scaling) or band.bottom > @next_edge { return false }
  if @edges_passed == 0 { return true }

  rows_done = @edges_passed - 1
  scaling.top(rows_done) <= band.bottom
    and (every x, column in @columns { column.is_down_to(scaling, x, scaling.top(rows_done)) })
    and every i in 0..rows_done * @columns.size * channels {
      @pixels.get(i) is some(byte) and byte == scaling.byte_at(i)
    }
}

// Whether the drafts all follow the band, and are for the same views as they were.
spec fn all_follow(drafts: [Draft], before: [Draft], band: Band) -> Bool {
  drafts.size == before.size
    and every i, draft in drafts { draft.follows(band) and draft.view == before[i].view }
}

// Enlarging a draft's sides afterward gives what scaling in one step does.
proof fn growing_finishes(view: View, pixels: [u8], row_size: Int, shrunk: Picture) {
  require shrunk.width == min(view.width, view.area.width),
    shrunk.height == min(view.height, view.area.height)
  require shrinking(view, pixels, row_size).gives(shrunk.pixels)
  claim every i in 0..view.width * view.height * channels {
    shrunk.scaling(shrunk.bounds(), view.width, view.height).byte_at(i)
      == Scaling {
        pixels,
        row_size,
        area: view.area,
        width: view.width,
        height: view.height,
      }.byte_at(i)
  }

  prove every i in 0..view.width * view.height * channels {
    shrunk.scaling(shrunk.bounds(), view.width, view.height).byte_at(i)
      == Scaling {
        pixels,
        row_size,
        area: view.area,
        width: view.width,
        height: view.height,
      }.byte_at(i)
  } by {
    grown_byte(
      view,
      pixels,
      row_size,
      shrunk,
      i / channels % view.width,
      i / channels / view.width,
      i % channels,
    )
  }
}

proof fn grown_byte(
  view: View,
  pixels: [u8],
  row_size: Int,
  shrunk: Picture,
  x: Int,
  y: Int,
  channel: Int,
) {
  require shrunk.width == min(view.width, view.area.width),
    shrunk.height == min(view.height, view.area.height)
  require shrinking(view, pixels, row_size).gives(shrunk.pixels)
  require 0 <= x < view.width, 0 <= y < view.height, 0 <= channel < channels
  claim shrunk.scaling(shrunk.bounds(), view.width, view.height).byte(x, y, channel)
    == Scaling { pixels, row_size, area: view.area, width: view.width, height: view.height }.byte(
      x, y, channel,
    )

  (column, row) =
    (span_start(x, shrunk.width, view.width), span_start(y, shrunk.height, view.height))
  averages.spans_compose(x, view.area.width, view.width)
  averages.spans_compose(y, view.area.height, view.height)
  at = (row * shrunk.width + column) * channels
  averages.pixel_is_at(shrinking(view, pixels, row_size), column, row, at)
  prove column_total(
    shrunk.pixels,
    shrunk.width * channels,
    column * channels + channel,
    row,
    row + 1,
  ) == shrunk.pixels[at + channel]
  prove shrunk.scaling(shrunk.bounds(), view.width, view.height).byte(x, y, channel)
    == shrunk.pixels[at + channel]
}

// More rows make no difference to the totals of those that have come.

spec fn Band.is_there(self) -> Bool {
  @row_size > 0 and @top >= 0 and @bottom * @row_size <= @pixels.size
}

spec fn Band.followed_by(self, rows: [u8]) -> Band { Band { ..self, pixels: @pixels + rows } }

proof fn strided_starts_at_zero(band: Band, column: Int) {
  require band.bottom == band.top
  decreases column + stride
  claim band.strided(column) == 0

  if column >= 0 { strided_starts_at_zero(band, column - stride) }
}

proof fn box_stays(band: Band, rows: [u8], channel: Int, left: Int, right: Int) {
  require band.is_there(), 0 <= channel < channels, left >= 0, right * channels <= band.row_size
  decreases right - left
  claim band.followed_by(rows).box(channel, left, right) == band.box(channel, left, right)

  if left < right { box_stays(band, rows, channel, left, right - 1) }
}

proof fn byte_stays(scaling: Scaling, rows: [u8], rows_done: Int, at: Int) {
  require can_make(scaling), rows_above(scaling, scaling.top(rows_done)).is_there()
  require rows_done <= scaling.height, 0 <= at < rows_done * scaling.width * channels
  claim Scaling { ..scaling, pixels: scaling.pixels + rows }.byte_at(at) == scaling.byte_at(at)

  (x, y) = (at / channels % scaling.width, at / channels / scaling.width)
  box_fits(scaling, x, y)
  prove scaling.top(y + 1) <= scaling.top(rows_done)
  band = Band { ..rows_above(scaling, scaling.bottom(y)), top: scaling.top(y) }
  box_stays(band, rows, at % channels, scaling.left(x), scaling.right(x))
}

proof fn draft_stays(band: Band, rows: [u8], draft: Draft) {
  require band.is_there(), draft.follows(band)
  claim draft.follows(band.followed_by(rows))

  if draft.edges_passed > 0 {
    scaling = shrinking(draft.view, band.pixels, band.row_size)
    longer = Scaling { ..scaling, pixels: band.pixels + rows }
    rows_done = draft.edges_passed - 1
    above = rows_above(scaling, scaling.top(rows_done))
    prove above.is_there()
    prove every x, column in draft.columns { column.is_down_to(longer, x, above.bottom) } by {
      box_fits(scaling, x, 0)
      prove every channel in 0..channels {
        above.followed_by(rows).box(channel, scaling.left(x), scaling.left(x + 1))
          == above.box(channel, scaling.left(x), scaling.left(x + 1))
      } by {
        box_stays(above, rows, channel, scaling.left(x), scaling.left(x + 1))
      }
    }

    prove every i in 0..rows_done * scaling.width * channels {
      longer.byte_at(i) == scaling.byte_at(i)
    } by {
      byte_stays(scaling, rows, rows_done, i)
    }
  }
}
