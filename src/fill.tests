import ./favorites { Favorites }
import ./geometry { Rect }
import ./model {
  Given, any_puzzle, can_finish, empty_shortlists, grid, keeps_limits, keeps_rules, shots_of,
  with_any_pins, with_any_sizes,
}

fn filled(puzzle: Puzzle<Given>) -> Board {
  var shortlists = empty_shortlists(puzzle)
  fill(puzzle, edit shortlists)
}

test "the more important cell gets the screenshot that both want" {
  puzzle = grid(2, [[5, 6], [0, 9]], 1, 0)
  expect shots_of(filled(puzzle)) == [0, 1]
  expect shots_of(filled(Puzzle { ..puzzle, importance: [1, 2] })) == [1, 0]
}

test "the best screenshot is repeated as often and as near as the limits allow" {
  scores = List<List<i32>>.filled(6, [3, 2, 1])
  expect shots_of(filled(grid(6, scores, 6, 0))) == [2, 2, 2, 2, 2, 2]
  expect shots_of(filled(grid(6, scores, 4, 0))) == [2, 2, 2, 2, 1, 1]
  expect shots_of(filled(grid(6, scores, 6, 2))) == [2, 1, 0, 2, 1, 0]
  expect filled(grid(6, scores, 1, 0)) fails :too_few_screenshots
  expect filled(grid(6, scores, 6, 3)) fails :repeats_too_close
}

test "a favorite appears however badly it matches, where it matches least badly" {
  puzzle = grid(3, [[0, 900, 800], [0, 700, 700], [0, 800, 900]], 3, 0)
  expect shots_of(filled(Puzzle { ..puzzle, favorites: Favorites { shots: Set.of([1]) } }))
    == [0, 1, 0]
  expect shots_of(filled(Puzzle { ..puzzle, favorites: Favorites { shots: Set.of([2, 1]) } }))
    == [2, 1, 0]
}

test "favorites can take every cell, but no more" {
  puzzle = grid(2, [[0, 1, 2], [0, 1, 2]], 2, 0)
  expect shots_of(filled(Puzzle { ..puzzle, favorites: Favorites { shots: Set.of([1, 2]) } }))
    == [1, 2]
  expect filled(Puzzle {
    ..puzzle,
    favorites: Favorites { shots: Set.of([0, 1, 2]) },
  }) fails :too_many_favorites
}

test "a favorite starts in the roomy cell that it matches best" {
  var puzzle = grid(3, [[0, 1], [0, 900], [0, 800]], 3, 0)
  for cell in 1..3 {
    puzzle.areas[cell] = Rect { x: 2 * cell, y: 0, width: 2, height: 2 }
  }

  puzzle.favorites = Favorites { shots: Set.of([1]), size: 2 }
  expect shots_of(filled(puzzle)) == [0, 0, 1]
  puzzle.favorites.size = 3
  expect filled(puzzle) fails :too_many_favorites
}

test "a cell that's left with no allowed screenshot gets one by moving others" {
  // The two ends choose first and differently, which leaves nothing for the middle.
  puzzle = Puzzle { ..grid(3, [[0, 9], [0, 0], [9, 0]], 2, 1), importance: [3, 1, 2] }
  expect keeps_rules(puzzle, shots_of(filled(puzzle)))
}

test "a favorite moves to another roomy cell if its first leaves a cell with no screenshot" {
  // The first cell is pinned. Between it and the favorite's best cell, neither screenshot is
  // allowed.
  var puzzle = grid(1, [[0, 0], [0, 0], [0, 0], [0, 9]], 2, 1)
  puzzle.areas =
    [(0, 1), (1, 1), (2, 2), (4, 2)].map(((x, side)) => Rect { x, y: 0, width: side, height: side })
  puzzle.pins = [0]
  puzzle.favorites = Favorites { shots: Set.of([1]), size: 2 }
  expect shots_of(filled(puzzle)) == [0, 1, 0, 1]
}

test "a board is filled when a pin needs all the other cells to change" {
  areas = [(0, 0, 1), (4, 2, 1), (0, 2, 1), (4, 0, 2), (2, 2, 1), (2, 0, 2), (6, 0, 1)]
  puzzle = Puzzle {
    ..grid(1, [[1, 6], [4, 1], [8, 4], [7, 2], [0, 0], [0, 4], [2, 7]], 5, 1),
    areas: areas.map(((x, y, height)) => Rect { x, y, width: 2, height }),
    pins: [0],
    favorites: Favorites { shots: Set.of([1]) },
  }

  expect shots_of(filled(puzzle)) == [0, 1, 1, 0, 0, 1, 1]
}

test "a board is filled when it takes every use of every screenshot" {
  scores = List.filled_by(200, cell => List.filled_by(50, shot => i32((cell / 4 - shot).abs())))
  puzzle = Puzzle { ..grid(20, scores, 4, 4), favorites: Favorites { shots: Set.of([0, 49]) } }
  expect keeps_rules(puzzle, shots_of(filled(puzzle)))
}

test "a pin stays however badly it matches, and counts as a use and a repeat" {
  scores = List<List<i32>>.filled(4, [900, 0, 5])
  expect shots_of(filled(Puzzle { ..grid(4, scores, 2, 0), pins: [0] })) == [0, 1, 1, 2]
  expect shots_of(filled(Puzzle { ..grid(4, scores, 2, 0), pins: [1] })) == [1, 1, 2, 2]
  expect shots_of(filled(Puzzle { ..grid(4, scores, 9, 1), pins: [1] })) == [1, 2, 1, 2]
}

test "pins are refused exactly when they break a limit by themselves" (_run: u16) {
  puzzle = Puzzle { ..with_any_pins(any_puzzle()), favorites: Favorites {} }
  var is_refused = false
  _ = filled(puzzle) catch reason { is_refused = reason is :pins_break_limits }
  expect is_refused == not keeps_limits(puzzle, puzzle.pins.map(shot => Int(shot)))
}

test "a small board is filled by the rules whenever that can be done" (_run: u16) {
  puzzle = with_any_pins(with_any_sizes(any_puzzle()))
  board = filled(puzzle) catch _ {
    expect not can_finish(puzzle, [])
    return
  }

  expect keeps_rules(puzzle, shots_of(board))
}
