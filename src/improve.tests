import ./fill { fill }
import ./model { any_puzzle, grid, keeps_rules, shots_of }

fn improved(puzzle: Puzzle, rounds: Size = 1000) -> List<Int> {
  var board = fill(puzzle)
  _ = improve(edit board, puzzle, rounds)
  shots_of(board)
}

fn cost(puzzle: Puzzle, shots: [Int]) -> Int {
  var total = 0
  for cell, shot in shots {
    total += puzzle.importance[cell] * puzzle.scores.get(cell, shot)
  }

  total
}

// Every arrangement that differs by one cell's screenshot, or by two cells trading theirs.
fn neighbors(puzzle: Puzzle, shots: [Int]) -> List<List<Int>> {
  var found = List<List<Int>>()
  for cell in 0..shots.size {
    for shot in 0..puzzle.scores.shot_count {
      found.push(shots[..cell] + [shot] + shots[cell + 1..])
    }

    for other in 0..cell {
      var traded = copy shots
      traded.swap(cell, other)
      found.push(traded)
    }
  }

  found
}

test "a cell gives up its screenshot to one that needs it more" {
  expect improved(grid(2, [[5, 6], [0, 9]], 1, 0)) == [1, 0]
  expect improved(grid(2, [[5, 10], [0, 9]], 1, 0)) == [0, 1]
}

test "with no rounds, the first arrangement stays" {
  expect improved(grid(2, [[5, 6], [0, 9]], 1, 0), rounds: 0) == [0, 1]
}

test "a favorite can move, but isn't swapped out" {
  puzzle = grid(2, [[0, 50], [0, 60]], 2, 0)
  expect improved(Puzzle { ..puzzle, favorites: Set.of([1]) }) == [0, 1]
}

test "swaps keep the rules, do no harm, and go on until none is left that helps" (_run: u16) {
  puzzle = any_puzzle()
  first = shots_of(fill(puzzle)) catch _ { return }
  last = improved(puzzle)
  expect keeps_rules(puzzle, last) and cost(puzzle, last) <= cost(puzzle, first)
  for other in neighbors(puzzle, last) {
    if keeps_rules(puzzle, other) { expect cost(puzzle, other) >= cost(puzzle, last) }
  }
}
