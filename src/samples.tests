// Pictures for the tests of several modules.
import random
import ./geometry { Side }
import ./picture { Picture }
import ./screenshot { Screenshot }

pub fn noise(width: Side, height: Side, seed: Int) -> Picture {
  var rng = random.new(seed)
  Picture { width, height, pixels: rng.bytes(width * height * 3) }
}

// A gray picture, with the brightness that `shade` gives for each column and row.
pub fn gray(width: Side, height: Side, shade: fn(Int, Int) -> Int) -> Picture {
  pixels = List.filled_by(width * height * 3, i => u8(shade(i / 3 % width, i / 3 / width)))
  Picture { width, height, pixels }
}

// Shrinks each of a picture's crops by itself, the plain way.
pub fn plain_screenshot(picture: Picture) -> Screenshot {
  views = screenshot.crop_views(picture.width, picture.height)
  Screenshot.from_views(views, views.map(view => picture.scaled(view.area, 8, 8)))
}
