import random
import ./samples { gray, noise }

type Small = Int where 1 <= it <= 24
type Few = Int where 0 <= it <= 5

fn sizes(cells: [Cell]) -> List<(Int, Int)> {
  cells.map(cell => (Int(cell.area.width), Int(cell.area.height)))
}

fn cells_of(target: Picture, settings: Settings) -> List<Cell> { divide(target, settings).cells() }

test "every pixel is in one cell" (
  width: Small,
  height: Small,
  tile: Small,
  splits: Few,
  calm: u8,
  favorite_size: Small,
  favorite_count: Few,
) {
  var division =
    divide(noise(width, height, 1), Settings { tile, splits, calm: calm % 80, favorite_size })
  division.make_room(favorite_count)
  cells = division.cells()
  var covers = List.filled(width * height, 0)
  for cell in cells {
    expect cell.area.x + cell.area.width <= width and cell.area.y + cell.area.height <= height
    for y in 0..cell.area.height {
      for x in 0..cell.area.width { covers[(cell.area.y + y) * width + cell.area.x + x] += 1 }
    }
  }

  expect covers.all(count => count == 1)
}

test "only the cells with detail are split, and only as often as allowed" {
  // The left half is flat, and the right half has a bright spot in its top left corner.
  target = gray(32, 16, (x, y) => if 16 <= x < 18 and y < 2 { 255 } else { 0 })
  expect sizes(cells_of(target, Settings { tile: 16, splits: 0, calm: 0 })) == [(16, 16), (16, 16)]
  expect sizes(cells_of(target, Settings { tile: 16, splits: 2, calm: 0 }))
    == [(16, 16), (4, 4), (4, 4), (4, 4), (4, 4), (8, 8), (8, 8), (8, 8)]

  // The right half's detail is 7.
  expect cells_of(target, Settings { tile: 16, splits: 1, calm: 7 }).size == 2
  expect cells_of(target, Settings { tile: 16, splits: 1, calm: 6 }).size == 5
}

test "cells stay nearly square on any screen" {
  settings = Settings { tile: 10, splits: 0, calm: 0 }
  expect sizes(cells_of(noise(31, 10, 1), settings)) == [(10, 10), (10, 10), (11, 10)]
  expect sizes(cells_of(noise(27, 10, 1), settings)) == [(9, 10), (9, 10), (9, 10)]
  expect sizes(cells_of(noise(9, 3, 1), settings)) == [(3, 3), (3, 3), (3, 3)]
}

test "a pin is one cell, and the cells outside it are as they were" {
  (target, settings) = (noise(31, 29, 1), Settings { tile: 10, splits: 2, calm: 0 })
  pin = Grid.new(31, 29, 10).block(each(0, 10), each(0, 9), each(1, 2))
    else panic("it's on the screen")
  cells = cells_of(target, Settings { ..settings, pins: [pin] })
  expect cells[0].area == pin and cells[0].thumbnail == thumbnail.of(target, pin)
  expect cells[1..] == cells_of(target, settings).filter(cell => not pin.overlaps(cell.area))
}

// Adds every cell that was quartered on the way to the finished `cells`.
fn add_quartered(edit found: List<Rect>, area: Rect, cells: [Rect]) {
  if cells.has(area) { return }
  found.push(area)
  for quarter in area.quarters() { add_quartered(edit found, quarter, cells) }
}

// While too few cells are large enough for the favorites, undoes the quartering with the least
// detail of those that would give one more. In a tie, that's the first in reading order.
fn plain_make_room(target: Picture, settings: Settings, favorite_count: Int) -> List<Rect> {
  var cells = cells_of(target, Settings { ..settings, favorite_size: 1 }).map(cell => cell.area)
  size = settings.favorite_size
  while cells[settings.pins.size..].count(cell => min(cell.width, cell.height) >= size)
      < favorite_count {
    var quartered = List<Rect>()
    for top in cells_of(target, Settings { ..settings, splits: 0 }) {
      add_quartered(edit quartered, top.area, cells)
    }

    quartered.retain(cell => {
      min(cell.width, cell.height) >= size
        and cell.quarters().all(quarter => min(quarter.width, quarter.height) < size)
    })

    chosen = quartered.min_by(
      cell => (thumbnail.detail(thumbnail.of(target, cell)), cell.y, cell.x)
    ) else break
    first = cells.find_where(cell => chosen.encloses(cell)) else panic("it has parts")
    cells.retain(cell => not chosen.encloses(cell))
    cells.insert(first, chosen)
  }

  cells
}

type Tiny = Int where 1 <= it <= 7

test "just enough quarterings are undone, with the least detail first" (
  width: Small,
  height: Small,
  tile: Small,
  splits: Few,
  favorite_size: Tiny,
  favorite_count: Small,
  seed: u8,
) {
  // With two shades that are close, some cells are calm and many have the same detail.
  var rng = random.new(seed)
  shades = List.filled_by(width * height, _ => 9 * Int(rng.below(4) == 0))
  target = gray(width, height, (x, y) => shades[y * width + x])
  var settings = Settings { tile, splits, calm: rng.below(3), favorite_size }
  if Grid.new(width, height, tile).block(rng.below(24), rng.below(24), 1) is some(pin) {
    settings.pins.push(pin)
  }

  var division = divide(target, settings)
  division.make_room(favorite_count)
  expect division.cells().map(cell => cell.area)
    == plain_make_room(target, settings, favorite_count)
}
