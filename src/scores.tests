import random
import ./geometry { Rect }
import ./screenshot { Crop }

fn screenshot_of(thumbnail_for: fn(Int) -> Thumbnail) -> Screenshot {
  area = Rect { x: 0, y: 0, width: 1, height: 1 }
  var crops = [Crop { area, thumbnail: [0; 192] }; 8]
  for i in 0..8 { crops[i].thumbnail = thumbnail_for(i) }
  Screenshot { crops }
}

fn noisy(edit rng: random.Rng) -> Thumbnail {
  var bytes = [u8(0); 192]
  bytes.copy_from(rng.bytes(192))
  bytes
}

test "fast scores equal plain ones, on both sides of a block's and a batch's end" {
  (cell_count, shot_count) = each((0, 1), (1, 1), (3, 15), (32, 16), (33, 17), (65, 2), (2, 49))
  var rng = random.new(cell_count)
  cells = List.filled_by(cell_count, _ => noisy(edit rng))
  screenshots = List.filled_by(shot_count, _ => screenshot_of(_ => noisy(edit rng)))
  expect compare(cells, screenshots) == plain_compare(cells, screenshots)
}

test "the extreme colors don't overflow" {
  shades = [0, 1, 127, 128, 129, 254, 255]
  cells = shades.map(shade => [u8(shade); 192])
  scores = compare(cells, cells.map(cell => screenshot_of(_ => cell)))
  for cell, a in shades {
    for shot, b in shades { expect scores.get(cell, shot) == 192 * (a - b) * (a - b) }
  }
}

test "any one of the crops can be the best" {
  screenshots = List.filled_by(8, shot => screenshot_of(crop => [u8(Int(crop != shot) * 9); 192]))
  expect compare([[1; 192]], screenshots).row(0) == [192; 8]
}
