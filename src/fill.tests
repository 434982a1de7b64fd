import ./model { any_puzzle, grid, keeps_limits, shots_of }

test "the more important cell gets the screenshot that both want" {
  puzzle = grid(2, [[5, 6], [0, 9]], 1, 0)
  expect shots_of(fill(puzzle)) == [0, 1]
  expect shots_of(fill(Puzzle { ..puzzle, importance: [1, 2] })) == [1, 0]
}

test "the best screenshot is repeated as often and as near as the limits allow" {
  scores = List<List<i32>>.filled(6, [3, 2, 1])
  expect shots_of(fill(grid(6, scores, 6, 0))) == [2, 2, 2, 2, 2, 2]
  expect shots_of(fill(grid(6, scores, 4, 0))) == [2, 2, 2, 2, 1, 1]
  expect shots_of(fill(grid(6, scores, 6, 2))) == [2, 1, 0, 2, 1, 0]
  expect fill(grid(6, scores, 1, 0)) fails :too_few_screenshots
  expect fill(grid(6, scores, 6, 3)) fails :repeats_too_close
}

test "a filled board keeps the limits" (_run: u16) {
  puzzle = any_puzzle()
  board = fill(puzzle) catch _ { return }
  expect keeps_limits(puzzle, shots_of(board))
}
