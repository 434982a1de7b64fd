// Cells and crops of any size are compared by their thumbnails.
import ./geometry { Rect }
import ./picture { Picture, channels }

pub const side = 8
const pixel_count = side * side
pub const byte_count = pixel_count * channels

// The bytes of a picture that's 8 pixels square.
pub type Thumbnail = [u8; byte_count]

pub fn of(picture: Picture, area: Rect) -> Thumbnail {
  var thumbnail = [u8(0); byte_count]
  thumbnail.copy_from(picture.scaled(area, side, side).pixels)
  thumbnail
}

pub type Detail = Int where 0 <= it <= 255

// How far a byte is from its channel's average, on average. Grain that's finer than a thumbnail
// doesn't count, since smaller tiles couldn't show it either.
pub fn detail(thumbnail: Thumbnail) -> Detail {
  var sums = [0; channels], spread = 0
  for i, byte in thumbnail { sums[i % channels] += byte }
  for i, byte in thumbnail {
    spread += (Int(byte) * pixel_count - sums[i % channels]).abs()
  }

  spread / (pixel_count * byte_count)
}

pub const max_score = byte_count * 255 * 255

// How badly two thumbnails match, from 0 if they're the same.
pub type Score = Int where 0 <= it <= max_score

// The sum of the squared differences of the first `count` bytes.
pub spec fn squared_error(a: Thumbnail, b: Thumbnail, count: Int) -> Int {
  require 0 <= count <= byte_count
  claim 0 <= result <= count * 255 * 255

  if count == 0 { return 0 }
  difference = a[count - 1] - b[count - 1]
  squared_error(a, b, count - 1) + difference * difference
}

// The sum of the squared differences, so that one glaring spot counts for more than a slight tint.
pub fn score(a: Thumbnail, b: Thumbnail) -> Score {
  claim result == squared_error(a, b, byte_count)

  var total = 0
  for i in 0..byte_count {
    difference = Int(a[i]) - Int(b[i])
    total += difference * difference
  }

  total
}
