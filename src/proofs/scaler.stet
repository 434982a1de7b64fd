// Why a Scaler's views have each box's rounded average.
part of scaler

// The reciprocal is rounded up, but by too little to carry the quotient to the next whole number.
proof fn reciprocal_is_exact(n: Int, count: Int, reciprocal: Int) {
  require count > 0, reciprocal == (1 << reciprocal_bits).ceil_div(count)
  claim if count <= max_box_size and 0 <= n < 256 * count {
    n * reciprocal / (1 << reciprocal_bits) == n / count and n * reciprocal <= u64.max_value()
  }

  if count <= max_box_size and 0 <= n < 256 * count {
    excess = reciprocal * count - (1 << reciprocal_bits)
    quotient = n / count
    prove 0 <= excess < count
    prove 0 <= n * excess < 1 << reciprocal_bits
    prove quotient * count <= n <= quotient * count + count - 1 and 0 <= quotient < 256
    prove n * reciprocal * count == n * (1 << reciprocal_bits) + n * excess
    prove quotient * (1 << reciprocal_bits) * count <= n * reciprocal * count
    prove n * reciprocal * count < (quotient + 1) * (1 << reciprocal_bits) * count
    prove quotient * (1 << reciprocal_bits)
      <= n * reciprocal
      < (quotient + 1) * (1 << reciprocal_bits)
  }
}

// Some rows of a picture, from `top` to just above `bottom`.
spec data Band { pixels: List<u8>, row_size: Int, top: Int, bottom: Int }

// Whether the band is the first `count` of these rows.
spec fn Band.starts(self, rows: [u8], row_size: Int, count: Int) -> Bool {
  @row_size == row_size
    and @top >= 0
    and @bottom == @top + count
    and 0 <= count * row_size <= rows.size
    and every i, byte in rows { @pixels.get(@top * row_size + i) == byte }
}

spec fn Band.down_to(self, bottom: Int) -> Band { Band { ..self, top: 0, bottom } }

spec fn Band.column(self, column: Int) -> Int {
  column_total(@pixels, @row_size, column, @top, @bottom)
}

// The total of a column of bytes, and of every column that's a multiple of `stride` to its left.
spec fn Band.strided(self, column: Int) -> Int {
  decreases column + stride

  if column < 0 { 0 } else { @strided(column - stride) + @column(column) }
}

spec fn Band.has_sums(self, sums: [u32]) -> Bool {
  sums.size >= stride + @row_size
    and every i in 0..stride + @row_size { sums[i] == u32.wrap(@strided(i - stride)) }
}

// Whether a strip's totals are right for the band's first `count` rows.
spec fn has_columns(totals: StripTotals, band: Band, left: Int, count: Int) -> Bool {
  every i in 0..min(strip, band.row_size - left) {
    totals[i / 32][i % 32]
      == column_total(band.pixels, band.row_size, left + i, band.top, band.top + count)
  }
}

// Whether the running totals are right before one part of the strip at `left`.
spec fn has_run(running: Running, band: Band, left: Int, part: Int) -> Bool {
  left >= 0 and part >= 0 and every i in 16 * part..16 * part + stride {
    if left + i - stride < band.row_size {
      running[i / 16 % channels][i % 16] == u32.wrap(band.strided(left + i - stride))
    }
  }
}

proof fn row_extends_columns(band: Band, rows: [u8], count: Int, left: Int, done: Int) {
  require band.starts(rows, band.row_size, count), 0 <= left < band.row_size, done >= 0
  require left + done * band.row_size < left + count * band.row_size
  claim done < count and (done + 1) * band.row_size <= rows.size
  claim every i in 0..band.row_size - left {
    column_total(band.pixels, band.row_size, left + i, band.top, band.top + done + 1)
      == column_total(band.pixels, band.row_size, left + i, band.top, band.top + done)
        + rows[left + done * band.row_size + i]
  }
}

proof fn column_adds_up(band: Band, column: Int) {
  require 0 <= band.top <= band.bottom
  decreases band.bottom
  claim band.down_to(band.bottom).column(column)
    == band.down_to(band.top).column(column) + band.column(column)

  if band.top < band.bottom {
    column_adds_up(Band { ..band, bottom: band.bottom - 1 }, column)
  }
}

proof fn strided_adds_up(band: Band, column: Int) {
  require 0 <= band.top <= band.bottom
  decreases column + stride
  claim band.down_to(band.bottom).strided(column)
    == band.down_to(band.top).strided(column) + band.strided(column)

  if column >= 0 {
    column_adds_up(band, column)
    strided_adds_up(band, column - stride)
  }
}

// The total of the 16 sums that make one channel of a corner.
spec fn window_total(sums: [u32], at: Int) -> Int {
  four_sums(sums, at) + four_sums(sums, at + 3) + four_sums(sums, at + 6) + four_sums(sums, at + 9)
}

spec fn four_sums(sums: [u32], at: Int) -> Int {
  (sums.get(at) else 0)
    + (sums.get(at + 12) else 0)
    + (sums.get(at + 24) else 0)
    + (sums.get(at + 36) else 0)
}

// More rows make no difference to the totals of those that have come.

spec fn Band.is_there(self) -> Bool {
  @row_size > 0 and @top >= 0 and @bottom * @row_size <= @pixels.size
}

spec fn Band.followed_by(self, rows: [u8]) -> Band { Band { ..self, pixels: @pixels + rows } }

proof fn column_stays(band: Band, rows: [u8], column: Int) {
  require band.is_there(), 0 <= column < band.row_size
  decreases band.bottom - band.top
  claim band.followed_by(rows).column(column) == band.column(column)

  if band.top < band.bottom {
    column_stays(Band { ..band, bottom: band.bottom - 1 }, rows, column)
  }
}

proof fn strided_stays(band: Band, rows: [u8], column: Int) {
  require band.is_there(), column < band.row_size
  decreases column + stride
  claim band.followed_by(rows).strided(column) == band.strided(column)

  if column >= 0 {
    column_stays(band, rows, column)
    strided_stays(band, rows, column - stride)
  }
}

proof fn sums_stay(band: Band, rows: [u8], sums: [u32]) {
  require band.is_there(), band.has_sums(sums)
  claim band.followed_by(rows).has_sums(sums)

  prove every i in 0..stride + band.row_size {
    band.followed_by(rows).strided(i - stride) == band.strided(i - stride)
  } by {
    strided_stays(band, rows, i - stride)
  }
}

proof fn strided_starts_at_zero(band: Band, column: Int) {
  require band.bottom == band.top
  decreases column + stride
  claim band.strided(column) == 0

  if column >= 0 { strided_starts_at_zero(band, column - stride) }
}
