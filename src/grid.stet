// The cells that the screen has before any is quartered.
import ./geometry { Rect, Side }

// If the tile size doesn't go into the screen's, all the cells share the difference, so that there
// are no slivers along the edges.
pub data Grid { width: Side, height: Side, columns: Side, rows: Side }
  where columns <= width and rows <= height

// The number of equal parts whose size comes nearest to `tile`.
fn part_count(length: Side, tile: Side) -> Side {
  require tile <= length

  (length + tile / 2) / tile
}

// `tile` is about how wide and high the cells are.
pub fn Grid.new(width: Side, height: Side, tile: Side) -> Grid {
  claim result.width == width and result.height == height

  side = min(tile, min(width, height))
  Grid { width, height, columns: part_count(width, side), rows: part_count(height, side) }
}

// Where a column starts, or where the last one ends.
pub fn Grid.left(self, column: Int) -> Int { column * @width / @columns }

// Where a row starts, or where the last one ends.
pub fn Grid.top(self, row: Int) -> Int { row * @height / @rows }

// The area of `span` by `span` cells, from this one to the right and down.
pub fn Grid.area(self, column: Size, row: Size, span: Side = 1) -> Rect {
  require column + span <= @columns, row + span <= @rows
  claim result.x == @left(column) and result.right() == @left(column + span)
  claim result.y == @top(row) and result.bottom() == @top(row + span)

  (x, y) = (@left(column), @top(row))
  Rect { x, y, width: @left(column + span) - x, height: @top(row + span) - y }
}

// Whether an area is on the screen, and cuts through no column or row.
pub spec fn Grid.is_aligned(self, area: Rect) -> Bool {
  area.right() <= @width
    and area.bottom() <= @height
    and (every column in 0..@columns {
      is_in_or_out(@left(column), @left(column + 1), area.x, area.right())
    })
    and every row in 0..@rows {
      is_in_or_out(@top(row), @top(row + 1), area.y, area.bottom())
    }
}

// Whether these areas are aligned, and no two overlap.
pub spec fn Grid.are_blocks(self, areas: [Rect]) -> Bool {
  every i, area in areas {
    @is_aligned(area) and every j in 0..i { not areas[j].overlaps(area) }
  }
}

spec fn is_in_or_out(start: Int, end: Int, low: Int, high: Int) -> Bool {
  (low <= start and end <= high) or end <= low or high <= start
}

// Whether an area is `span` by `span` cells, of which the top left one holds this pixel.
pub spec fn Grid.is_block(self, area: Rect, x: Int, y: Int, span: Int) -> Bool {
  (any column: Int {
    is_span(column, span, @columns, @width, x, area.x, area.right())
  }) and any row: Int { is_span(row, span, @rows, @height, y, area.y, area.bottom()) }
}

// A length has `count` parts. Whether `span` of them, from the one that holds `at`, reach from
// `start` to `end`.
spec fn is_span(
  first: Int,
  span: Int,
  count: Side,
  length: Side,
  at: Int,
  start: Int,
  end: Int,
) -> Bool {
  opaque

  0 <= first
    and first + span <= count
    and start == first * length / count
    and start <= at < (first + 1) * length / count
    and end == (first + span) * length / count
}

// The block of `span` by `span` cells whose top left one holds this pixel, or none if that isn't
// wholly on the screen.
pub fn Grid.block(self, x: Int, y: Int, span: Int) -> Rect? {
  require x >= 0, y >= 0, span >= 1
  claim if result is some(area) { @is_block(area, x, y, span) }
  claim if result is some(area) { @is_aligned(area) }

  if x >= @width or y >= @height { return none }
  (column, row) = (((x + 1) * @columns - 1) / @width, ((y + 1) * @rows - 1) / @height)
  if span > @columns - column or span > @rows - row { return none }

  proof parts_are_in_or_out(column, span, @columns, @width)
  proof parts_are_in_or_out(row, span, @rows, @height)
  block = @area(column, row, span)
  prove is_span(column, span, @columns, @width, x, block.x, block.right())
  prove is_span(row, span, @rows, @height, y, block.y, block.bottom())
  block
}

proof fn edges_grow(a: Int, b: Int, count: Side, length: Side) {
  claim if 0 <= a <= b { a * length / count <= b * length / count }
}

proof fn parts_are_in_or_out(first: Int, span: Int, count: Side, length: Side) {
  require 0 <= first, 1 <= span, first + span <= count
  claim (first + span) * length / count <= length
  claim every part in 0..count {
    is_in_or_out(
      part * length / count,
      (part + 1) * length / count,
      first * length / count,
      (first + span) * length / count,
    )
  } by {
    // The part comes before the span, is in it, or comes after it.
    edges_grow(part + 1, first, count, length)
    edges_grow(first, part, count, length)
    edges_grow(part + 1, first + span, count, length)
    edges_grow(first + span, part, count, length)
  }
}

// An aligned area has all of a cell, or none of it.
pub proof fn has_all_or_none(grid: Grid, block: Rect, column: Size, row: Size, cell: Rect) {
  require grid.is_aligned(block), column < grid.columns, row < grid.rows
  require cell.x == grid.left(column), cell.right() == grid.left(column + 1)
  require cell.y == grid.top(row), cell.bottom() == grid.top(row + 1)
  claim block.encloses(cell) or not block.overlaps(cell)

  prove is_in_or_out(grid.left(column), grid.left(column + 1), block.x, block.right())
  prove is_in_or_out(grid.top(row), grid.top(row + 1), block.y, block.bottom())
}
