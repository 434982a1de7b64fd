import ./samples { gray, plain_screenshot }

test "crops are squares inside the screenshot" (width: Side, height: Side) {
  for framing in framings {
    area = framing.area(width, height)
    expect area.width == area.height and area.right() <= width and area.bottom() <= height
  }
}

test "the full crops show the middle and both ends, whichever way the screenshot is turned" {
  wide = plain_screenshot(gray(24, 8, (x, _) => x / 8))
  upright = plain_screenshot(gray(8, 24, (_, y) => y / 8))
  for screenshot in [wide, upright] {
    expect screenshot.crops[..3].map(crop => crop.thumbnail) == [[1; 192], [0; 192], [2; 192]]
  }
}

test "no two crops of a usual screenshot are the same" {
  expect Set.of(framings.map(framing => framing.area(1920, 1080))).size == crop_count
}

test "the best crop is the nearest in color" {
  screenshot = plain_screenshot(gray(24, 8, (x, _) => x / 8 * 100))
  expect screenshot.best_crop([255; 192]).area == Rect { x: 16, y: 0, width: 8, height: 8 }
  expect screenshot.best_crop([90; 192]).area == Rect { x: 8, y: 0, width: 8, height: 8 }
}

test "the middle crop is the largest square in the middle" (width: Side, height: Side) {
  views = crop_views(width, height)
  side = min(width, height)
  expect Screenshot.from_views(views, views.map(_ => Picture.black(8, 8))).middle_crop().area
    == Rect { x: (width - side) / 2, y: (height - side) / 2, width: side, height: side }
}
