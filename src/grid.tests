type Small = Int where 1 <= it <= 12

test "a block starts at the cell that holds its pixel, and has to end on the screen" (
  width: Small,
  height: Small,
  tile: Small,
  span: Small,
) {
  grid = Grid.new(width, height, tile)
  for row in 0..grid.rows {
    for column in 0..grid.columns {
      first = grid.area(column, row)
      var expected: Rect? = none
      if column + span <= grid.columns and row + span <= grid.rows {
        last = grid.area(column + span - 1, row + span - 1)
        expected = Rect { ..first, width: last.right() - first.x, height: last.bottom() - first.y }
      }

      for x in first.x..first.right() {
        for y in first.y..first.bottom() { expect grid.block(x, y, span) == expected }
      }
    }
  }
}

test "numbers far beyond the screen give no block" {
  (x, y, span) = each((31, 0, 1), (0, 10, 1), (Int.max_value(), 0, 1), (30, 9, Int.max_value()))
  expect Grid.new(31, 10, 10).block(x, y, span) is none
}
