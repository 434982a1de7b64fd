import ./geometry { Rect, Side }

pub const channels = 3

// Rows from top to bottom, with a byte each for a pixel's red, green and blue.
pub data Picture { width: Side, height: Side, pixels: List<u8> }
  where pixels.size == width * height * channels

pub fn Picture.bounds(self) -> Rect { Rect { x: 0, y: 0, width: @width, height: @height } }
