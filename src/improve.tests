import random
import sim
import ./favorites { Favorites }
import ./fill { fill }
import ./model {
  Given, any_puzzle, empty_shortlists, grid, keeps_rules, shots_of, with_any_pins, with_any_sizes,
}
import ./plain_search { plain_fill, plain_improve }
import ./samples { plain_scores, screenshot_of }
import ./scores { Matcher }
import ./thumbnail { Thumbnail }

fn improved(puzzle: Puzzle<Given>, rounds: Size = 1000) -> List<Int> {
  var shortlists = empty_shortlists(puzzle)
  var board = fill(puzzle, edit shortlists)
  _ = improve(edit board, puzzle, shortlists, rounds, crowd_size: Sim.below(4))
  shots_of(board)
}

fn cost(puzzle: Puzzle<Given>, shots: [Int]) -> Int {
  var total = 0
  for cell, shot in shots {
    total += puzzle.importance[cell] * puzzle.scores.get(cell, shot)
  }

  total
}

// Every arrangement that differs by one cell's screenshot, or by two cells trading theirs.
fn neighbors(puzzle: Puzzle<Given>, shots: [Int]) -> List<List<Int>> {
  var found = List<List<Int>>()
  for cell in 0..shots.size {
    for shot in 0..puzzle.scores.shot_count() {
      found.push(shots[..cell] + [shot] + shots[cell + 1..])
    }

    for other in 0..cell {
      var traded = copy shots
      traded.swap(cell, other)
      found.push(traded)
    }
  }

  found
}

test "a cell gives up its screenshot to one that needs it more" {
  expect improved(grid(2, [[5, 6], [0, 9]], 1, 0)) == [1, 0]
  expect improved(grid(2, [[5, 10], [0, 9]], 1, 0)) == [0, 1]
}

test "with no rounds, the first arrangement stays" {
  expect improved(grid(2, [[5, 6], [0, 9]], 1, 0), rounds: 0) == [0, 1]
}

test "a favorite can move, but isn't swapped out" {
  puzzle = grid(2, [[0, 50], [0, 60]], 2, 0)
  expect improved(Puzzle { ..puzzle, favorites: Favorites { shots: Set.of([1]) } }) == [0, 1]
}

test "a pinned screenshot isn't traded, however much that would gain" {
  expect improved(Puzzle { ..grid(2, [[900, 0], [0, 900]], 1, 0), pins: [0] }) == [0, 1]
}

test "swaps keep the rules, do no harm, and go on until none is left that helps" (_run: u16) {
  puzzle = with_any_pins(with_any_sizes(any_puzzle()))
  first = improved(puzzle, rounds: 0) catch _ { return }
  last = improved(puzzle)
  expect keeps_rules(puzzle, last) and cost(puzzle, last) <= cost(puzzle, first)
  for other in neighbors(puzzle, last) {
    if keeps_rules(puzzle, other) { expect cost(puzzle, other) >= cost(puzzle, last) }
  }
}

// Its cells mostly want the same screenshots, so picks run out and shortlists get long.
fn contested_puzzle(seed: Int, shot_count: Size) -> Puzzle<Given> {
  var rng = random.new(seed)
  max_uses = 1 + Sim.below(3)
  (spread, cell_count) = (sim.one_of([2, 10, 60]), 1 + Sim.below(min(90, shot_count * max_uses)))
  flaws = List.filled_by(shot_count, _ => rng.below(40))
  rows = List.filled_by(cell_count, _ => flaws.map(flaw => i32(flaw + rng.below(spread))))
  Puzzle {
    ..grid(1 + Sim.below(12), rows, max_uses, Sim.below(1 + min(3, shot_count / 15))),
    importance: rows.map(_ => 1 + rng.below(4)),
    favorites: Favorites {
      shots: Set.of(List<Size>.filled_by(Sim.below(4), _ => rng.below(shot_count))),
    },
    batch_size: sim.one_of([1, 7, 256]),
  }
}

// `plain` is the same puzzle, with its scores written out. Returns the board and the number of
// swaps, unless both searches failed.
fn search_both_ways<S: Scores>(
  puzzle: Puzzle<S>,
  plain: Puzzle<Given>,
  rounds: Size,
) -> (Board, Int)? {
  var shortlists = empty_shortlists(plain)
  var board = fill(puzzle, edit shortlists) catch _ {
    expect plain_fill(plain) is none
    return none
  }

  var expected = plain_fill(plain) else panic("only the plain search failed")
  expect board.holders == expected.holders
  expected_swaps = plain_improve(edit expected, plain, rounds)

  // Any board is a crowd by the first size, and none is by the second.
  for crowd_size in [0, board.shots.size + 1] {
    var changed = copy board
    Outcome { swaps, scores } = improve(edit changed, puzzle, shortlists, rounds, crowd_size)
    expect swaps == expected_swaps and changed.holders == expected.holders
    for cell, shot in shots_of(changed) { expect scores[cell] == plain.scores.get(cell, shot) }
  }

  (expected, expected_swaps)
}

test "the search makes the same moves as a plain one" (seed: u16) {
  puzzle = with_any_pins(with_any_sizes(contested_puzzle(seed, 1 + Sim.below(90))))
  _ = search_both_ways(puzzle, puzzle, sim.one_of([1, 2, 1000]))
}

// A few screenshots fill up to 150 cells, with about as many uses as that takes.
fn puzzle_with_many_uses(seed: Int) -> Puzzle<Given> {
  var rng = random.new(seed)
  (shot_count, cell_count) = (2 + Sim.below(14), 20 + Sim.below(131))
  max_uses = cell_count.ceil_div(shot_count) + sim.one_of([0, 1, 5, 1000])
  spread = sim.one_of([2, 10, 1000])
  flaws = List.filled_by(shot_count, _ => rng.below(spread))
  rows = List.filled_by(cell_count, _ => flaws.map(flaw => i32(flaw + rng.below(spread))))
  Puzzle {
    ..grid(1 + Sim.below(16), rows, max_uses, Sim.below(1 + shot_count / 6)),
    importance: rows.map(_ => 1 + rng.below(4)),
    favorites: Favorites {
      shots: Set.of(List<Size>.filled_by(Sim.below(6), _ => rng.below(shot_count))),
    },
  }
}

test "it does so when each screenshot has many tiles" (seed: u16) {
  puzzle = with_any_pins(with_any_sizes(puzzle_with_many_uses(seed)))
  _ = search_both_ways(puzzle, puzzle, sim.one_of([1, 2, 1000]))
}

test "it does so across a table's pages and a shortlist's sections" (seed: u16) {
  puzzle = contested_puzzle(seed, sim.one_of([208, 209, 256, 257, 417, 513, 200 + Sim.below(900)]))
  _ = search_both_ways(puzzle, puzzle, sim.one_of([1, 2, 1000]))
}

test "it does so when there are more cells than a batch, and they need every screenshot" {
  (cell_count, shot_count, max_uses) = each((257, 257, 1), (418, 209, 2), (513, 513, 1))
  var rng = random.new(cell_count)
  rows = List.filled_by(cell_count, _ => List.filled_by(shot_count, _ => i32(rng.below(1000))))
  puzzle = grid(20, rows, max_uses, 2)
  expect search_both_ways(puzzle, puzzle, 1000) is some((_, swaps)) and swaps > 10
}

// A thumbnail whose halves have different shades, from `darkest` up.
fn two_tone(edit rng: random.Rng, darkest: Int) -> Thumbnail {
  var bytes = [u8(darkest + rng.below(50)); 192]
  bytes[96..].fill(u8(darkest + rng.below(50)))
  bytes
}

test "it does so on real scores, whether they're kept or worked out again" {
  shot_count = each(512, 513)
  var rng = random.new(shot_count)
  cells = List.filled_by(34, _ => two_tone(edit rng, 0))

  // The few that suit these cells lie at the ends of pages and sections.
  dark = [0, 207, 208, 255, 256, 415, 416, 511, 512]
  screenshots = List.filled_by(shot_count, shot => {
    screenshot_of(_ => two_tone(edit rng, if dark.has(shot) { 0 } else { 50 }))
  })

  plain = Puzzle {
    ..grid(6, plain_scores(cells, screenshots), 2, 1),
    favorites: Favorites { shots: Set.of([300]) },
  }

  puzzle = Puzzle {
    areas: plain.areas,
    importance: plain.importance,
    scores: Matcher.new(cells, screenshots),
    limits: plain.limits,
    favorites: plain.favorites,
  }

  (board, swaps) = search_both_ways(puzzle, plain, 1000) else panic("there's room")
  expect swaps > 10 and dark.all(shot => shot >= shot_count or board.holders[shot].size == 2)
}
