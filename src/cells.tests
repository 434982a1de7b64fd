import ./samples { gray, noise }

type Small = Int where 1 <= it <= 24
type Few = Int where 0 <= it <= 5

fn sizes(cells: [Cell]) -> List<(Int, Int)> {
  cells.map(cell => (Int(cell.area.width), Int(cell.area.height)))
}

test "every pixel is in one cell" (
  width: Small,
  height: Small,
  tile: Small,
  splits: Few,
  calm: u8,
) {
  cells = divide(noise(width, height, 1), Settings { tile, splits, calm: calm % 80 })
  var covers = List.filled(width * height, 0)
  for cell in cells {
    expect cell.area.x + cell.area.width <= width and cell.area.y + cell.area.height <= height
    for y in 0..cell.area.height {
      for x in 0..cell.area.width { covers[(cell.area.y + y) * width + cell.area.x + x] += 1 }
    }
  }

  expect covers.all(count => count == 1)
}

test "only the cells with detail are split, and only as often as allowed" {
  // The left half is flat, and the right half has a bright spot in its top left corner.
  target = gray(32, 16, (x, y) => if 16 <= x < 18 and y < 2 { 255 } else { 0 })
  expect sizes(divide(target, Settings { tile: 16, splits: 0, calm: 0 })) == [(16, 16), (16, 16)]
  expect sizes(divide(target, Settings { tile: 16, splits: 2, calm: 0 }))
    == [(16, 16), (4, 4), (4, 4), (4, 4), (4, 4), (8, 8), (8, 8), (8, 8)]

  // The right half's detail is 7.
  expect divide(target, Settings { tile: 16, splits: 1, calm: 7 }).size == 2
  expect divide(target, Settings { tile: 16, splits: 1, calm: 6 }).size == 5
}

test "cells stay nearly square on any screen" {
  settings = Settings { tile: 10, splits: 0, calm: 0 }
  expect sizes(divide(noise(31, 10, 1), settings)) == [(10, 10), (10, 10), (11, 10)]
  expect sizes(divide(noise(27, 10, 1), settings)) == [(9, 10), (9, 10), (9, 10)]
  expect sizes(divide(noise(9, 3, 1), settings)) == [(3, 3), (3, 3), (3, 3)]
}

test "a pin is one cell, and the cells outside it are as they were" {
  (target, settings) = (noise(31, 29, 1), Settings { tile: 10, splits: 2, calm: 0 })
  pin = Grid.new(31, 29, 10).block(each(0, 10), each(0, 9), each(1, 2))
    else panic("it's on the screen")
  cells = divide(target, Settings { ..settings, pins: [pin] })
  expect cells[0].area == pin and cells[0].thumbnail == thumbnail.of(target, pin)
  expect cells[1..] == divide(target, settings).filter(cell => not pin.overlaps(cell.area))
}
