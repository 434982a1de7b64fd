// The cells that the screen has before any is quartered.
import ./geometry { Rect, Side }

// If the tile size doesn't go into the screen's, all the cells share the difference, so that there
// are no slivers along the edges.
pub data Grid { width: Side, height: Side, columns: Side, rows: Side }
  where columns <= width and rows <= height

// The number of equal parts whose size comes nearest to `tile`.
fn part_count(length: Side, tile: Side) -> Side {
  require tile <= length

  (length + tile / 2) / tile
}

// `tile` is about how wide and high the cells are.
pub fn Grid.new(width: Side, height: Side, tile: Side) -> Grid {
  claim result.width == width and result.height == height

  side = min(tile, min(width, height))
  Grid { width, height, columns: part_count(width, side), rows: part_count(height, side) }
}

// Where a column starts, or where the last one ends.
pub fn Grid.left(self, column: Int) -> Int { column * @width / @columns }

// Where a row starts, or where the last one ends.
pub fn Grid.top(self, row: Int) -> Int { row * @height / @rows }

// The area of `span` by `span` cells, from this one to the right and down.
pub fn Grid.area(self, column: Size, row: Size, span: Side = 1) -> Rect {
  require column + span <= @columns, row + span <= @rows

  (x, y) = (@left(column), @top(row))
  Rect { x, y, width: @left(column + span) - x, height: @top(row + span) - y }
}

// The block of `span` by `span` cells whose top left one holds this pixel, or none if that isn't
// wholly on the screen.
pub fn Grid.block(self, x: Int, y: Int, span: Int) -> Rect? {
  require x >= 0, y >= 0, span >= 1

  if x >= @width or y >= @height { return none }
  (column, row) = (((x + 1) * @columns - 1) / @width, ((y + 1) * @rows - 1) / @height)
  if span > @columns - column or span > @rows - row { return none }
  @area(column, row, span)
}
