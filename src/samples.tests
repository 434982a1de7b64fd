// Pictures for the tests of several modules.
import random
import ./geometry { Rect, Side }
import ./picture { Picture }
import ./screenshot { Crop, Screenshot }
import ./thumbnail { Thumbnail }

pub fn noise(width: Side, height: Side, seed: Int) -> Picture {
  var rng = random.new(seed)
  Picture { width, height, pixels: rng.bytes(width * height * 3) }
}

// A gray picture, with the brightness that `shade` gives for each column and row.
pub fn gray(width: Side, height: Side, shade: fn(Int, Int) -> Int) -> Picture {
  pixels = List.filled_by(width * height * 3, i => u8(shade(i / 3 % width, i / 3 / width)))
  Picture { width, height, pixels }
}

// Shrinks each of a picture's crops by itself, the plain way.
pub fn plain_screenshot(picture: Picture) -> Screenshot {
  views = screenshot.crop_views(picture.width, picture.height)
  Screenshot.from_views(views, views.map(view => picture.scaled(view.area, 8, 8)))
}

pub fn screenshot_of(thumbnail_for: fn(Int) -> Thumbnail) -> Screenshot {
  area = Rect { x: 0, y: 0, width: 1, height: 1 }
  var crops = [Crop { area, thumbnail: [0; 192] }; 8]
  for i in 0..8 { crops[i].thumbnail = thumbnail_for(i) }
  Screenshot { crops }
}

// A row for each cell, with the score of each screenshot's best crop.
pub fn plain_scores(cells: [Thumbnail], screenshots: [Screenshot]) -> List<List<i32>> {
  cells.map(cell => {
    screenshots.map(screenshot => i32(thumbnail.score(cell, screenshot.best_crop(cell).thumbnail)))
  })
}
