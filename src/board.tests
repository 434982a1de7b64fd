// A row of cells that are each 10 pixels square.
fn row_board(limits: Limits) -> Board {
  Board.new(List.filled_by(5, i => Rect { x: 10 * i, y: 0, width: 10, height: 10 }), 2, limits)
}

test "a screenshot is allowed until it's used up, and again once a cell is cleared" {
  var board = row_board(Limits { max_uses: 2, distance: 0 })
  board.put(0, 1)
  expect board.allows(1, 1)
  board.put(1, 1)
  expect not board.allows(4, 1) and board.allows(4, 0)
  board.clear(0)
  expect board.allows(4, 1) and board.shots == [none, 1, none, none, none]
}

test "a repeat at exactly the distance is too close" {
  // The nearest pixels of cells 0 and 2 are in columns 9 and 20.
  (distance, first_allowed) = each((0, 1), (1, 2), (10, 2), (11, 3))
  var board = row_board(Limits { max_uses: 9, distance })
  board.put(0, 0)
  for cell in 1..5 { expect board.allows(cell, 0) == (cell >= first_allowed) }
}
