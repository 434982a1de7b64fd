// Divides the target into cells, which are large where it's calm and small where it has detail.
import ./geometry { Rect, Side }
import ./grid { Grid }
import ./picture { Picture }
import ./thumbnail { Detail, Thumbnail }

pub data Settings {
  tile: Side,             // about how wide and high the largest cells are
  splits: Size,           // how many times a cell may be quartered
  calm: Detail,           // the most detail that a cell can have and stay whole
  pins: List<Rect> = [],  // blocks of the grid that don't overlap, and are each one cell
}

pub data Cell { area: Rect, thumbnail: Thumbnail, detail: Detail }

fn Cell.of(target: Picture, area: Rect) -> Cell {
  small = thumbnail.of(target, area)
  Cell { area, thumbnail: small, detail: thumbnail.detail(small) }
}

// How much a poor match would show. Edges carry the picture, and a large tile draws the eye, but
// even a flat cell has to be the right color.
pub fn Cell.importance(self) -> Int { (@detail + 8) * (@area.width + @area.height) }

pub spec fn cover_count(cells: [Cell], x: Int, y: Int) -> Int {
  cells.count(cell => cell.area.has_pixel(x, y))
}

// Adds the area as one cell, or else divides each of its quarters.
fn add_cells(edit cells: List<Cell>, target: Picture, area: Rect, splits: Size, calm: Detail) {
  claim every x: Int, y: Int {
    cover_count(cells, x, y) == cover_count(old cells, x, y) + Int(area.has_pixel(x, y))
  }

  cell = Cell.of(target, area)
  if cell.detail <= calm or splits == 0 or area.width < 2 or area.height < 2 {
    cells.push(cell)
    return
  }

  for quarter in area.quarters() { add_cells(edit cells, target, quarter, splits - 1, calm) }
}

// The pins' cells come first.
pub fn divide(target: Picture, settings: Settings) -> List<Cell> {
  // Each of the target's pixels is in exactly one cell, and no cell reaches outside it.
  claim every x: Int, y: Int {
    cover_count(result, x, y) == Int(0 <= x < target.width and 0 <= y < target.height)
  }

  grid = Grid.new(target.width, target.height, settings.tile)
  var cells = settings.pins.map(area => Cell.of(target, area))
  for row in 0..grid.rows {
    invariant every x: Int, y: Int {
      cover_count(cells, x, y) == Int(0 <= x < target.width and 0 <= y < grid.top(row))
    }

    for column in 0..grid.columns {
      invariant every x: Int, y: Int {
        cover_count(cells, x, y)
          == Int(0 <= x < target.width and 0 <= y < grid.top(row))
            + Int(0 <= x < grid.left(column) and grid.top(row) <= y < grid.top(row + 1))
      }

      area = grid.area(column, row)
      if settings.pins.any(pin => pin.encloses(area)) { continue }
      add_cells(edit cells, target, area, settings.splits, settings.calm)
    }
  }

  cells
}
