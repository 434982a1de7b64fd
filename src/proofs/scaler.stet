// Why a Scaler's views have each box's rounded average.
part of scaler

// The reciprocal is rounded up, but by too little to carry the quotient to the next whole number.
proof fn reciprocal_is_exact(n: Int, count: Int, reciprocal: Int) {
  require count > 0, reciprocal == (1 << reciprocal_bits).ceil_div(count)
  claim if count <= max_box_size and 0 <= n < 256 * count {
    n * reciprocal / (1 << reciprocal_bits) == n / count and n * reciprocal <= u64.max_value()
  }

  if count <= max_box_size and 0 <= n < 256 * count {
    excess = reciprocal * count - (1 << reciprocal_bits)
    quotient = n / count
    prove 0 <= excess < count
    prove 0 <= n * excess < 1 << reciprocal_bits
    prove quotient * count <= n <= quotient * count + count - 1 and 0 <= quotient < 256
    prove n * reciprocal * count == n * (1 << reciprocal_bits) + n * excess
    prove quotient * (1 << reciprocal_bits) * count <= n * reciprocal * count
    prove n * reciprocal * count < (quotient + 1) * (1 << reciprocal_bits) * count
    prove quotient * (1 << reciprocal_bits)
      <= n * reciprocal
      < (quotient + 1) * (1 << reciprocal_bits)
  }
}
