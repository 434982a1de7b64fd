import random
import sim
import ./fill { fill }
import ./model { Given, any_puzzle, empty_shortlists, grid, keeps_rules, shots_of }
import ./plain_search { plain_fill, plain_improve }

fn improved(puzzle: Puzzle<Given>, rounds: Size = 1000) -> List<Int> {
  var shortlists = empty_shortlists(puzzle)
  var board = fill(puzzle, edit shortlists)
  _ = improve(edit board, puzzle, shortlists, rounds)
  shots_of(board)
}

fn cost(puzzle: Puzzle<Given>, shots: [Int]) -> Int {
  var total = 0
  for cell, shot in shots {
    total += puzzle.importance[cell] * puzzle.scores.get(cell, shot)
  }

  total
}

// Every arrangement that differs by one cell's screenshot, or by two cells trading theirs.
fn neighbors(puzzle: Puzzle<Given>, shots: [Int]) -> List<List<Int>> {
  var found = List<List<Int>>()
  for cell in 0..shots.size {
    for shot in 0..puzzle.scores.shot_count() {
      found.push(shots[..cell] + [shot] + shots[cell + 1..])
    }

    for other in 0..cell {
      var traded = copy shots
      traded.swap(cell, other)
      found.push(traded)
    }
  }

  found
}

test "a cell gives up its screenshot to one that needs it more" {
  expect improved(grid(2, [[5, 6], [0, 9]], 1, 0)) == [1, 0]
  expect improved(grid(2, [[5, 10], [0, 9]], 1, 0)) == [0, 1]
}

test "with no rounds, the first arrangement stays" {
  expect improved(grid(2, [[5, 6], [0, 9]], 1, 0), rounds: 0) == [0, 1]
}

test "a favorite can move, but isn't swapped out" {
  puzzle = grid(2, [[0, 50], [0, 60]], 2, 0)
  expect improved(Puzzle { ..puzzle, favorites: Set.of([1]) }) == [0, 1]
}

test "swaps keep the rules, do no harm, and go on until none is left that helps" (_run: u16) {
  puzzle = any_puzzle()
  first = improved(puzzle, rounds: 0) catch _ { return }
  last = improved(puzzle)
  expect keeps_rules(puzzle, last) and cost(puzzle, last) <= cost(puzzle, first)
  for other in neighbors(puzzle, last) {
    if keeps_rules(puzzle, other) { expect cost(puzzle, other) >= cost(puzzle, last) }
  }
}

// Its cells mostly want the same screenshots, so picks run out and shortlists get long.
fn crowded_puzzle(seed: Int) -> Puzzle<Given> {
  var rng = random.new(seed)
  (shot_count, max_uses) = (1 + Sim.below(90), 1 + Sim.below(3))
  (spread, cell_count) = (sim.one_of([2, 10, 60]), 1 + Sim.below(min(90, shot_count * max_uses)))
  flaws = List.filled_by(shot_count, _ => rng.below(40))
  rows = List.filled_by(cell_count, _ => flaws.map(flaw => i32(flaw + rng.below(spread))))
  Puzzle {
    ..grid(1 + Sim.below(12), rows, max_uses, Sim.below(1 + min(3, shot_count / 15))),
    importance: rows.map(_ => 1 + rng.below(4)),
    favorites: Set.of(List<Size>.filled_by(Sim.below(4), _ => rng.below(shot_count))),
    batch_size: sim.one_of([1, 7, 256]),
  }
}

test "the search makes the same moves as a plain one" (seed: u16) {
  (puzzle, rounds) = (crowded_puzzle(seed), sim.one_of([1, 2, 1000]))
  var shortlists = empty_shortlists(puzzle)
  var board = fill(puzzle, edit shortlists) catch _ {
    expect plain_fill(puzzle) is none
    return
  }

  var expected = plain_fill(puzzle) else panic("only the plain search failed")
  expect board.holders == expected.holders
  swaps = improve(edit board, puzzle, shortlists, rounds)
  expect plain_improve(edit expected, puzzle, rounds) == swaps
  expect board.holders == expected.holders
}
