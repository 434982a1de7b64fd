// Small puzzles, and the spec's rules worked out the slow way, without the program's own code.
import sim
import ./board { Board, Limits }
import ./geometry { Rect }
import ./puzzle { Puzzle }
import ./scores

// A grid of single pixels, with a list of scores for each. Earlier cells are more important.
pub fn grid(columns: Int, rows_of_scores: [List<i32>], max_uses: Int, distance: Int) -> Puzzle {
  cell_count = rows_of_scores.size
  Puzzle {
    areas: List.filled_by(cell_count, i => {
      Rect { x: i % columns, y: i / columns, width: 1, height: 1 }
    }),
    importance: List.filled_by(cell_count, i => cell_count - i),
    scores: scores.Table {
      cell_count,
      shot_count: rows_of_scores[0].size,
      scores: rows_of_scores.flat_map(row => row),
    },
    limits: Limits { max_uses, distance },
    favorites: Set(),
  }
}

// Up to 9 cells and 6 screenshots, with many ties and limits that are often tight.
pub fn any_puzzle() -> Puzzle {
  (columns, shot_count) = (1 + Sim.below(4), 1 + Sim.below(6))
  rows = List.filled_by(1 + Sim.below(9), _ => List.filled_by(shot_count, _ => i32(Sim.below(9))))
  importance = rows.map(_ => 1 + Sim.below(4))
  favorites = Set.of(List<Size>.filled_by(Sim.below(4), _ => Sim.below(shot_count)))
  Puzzle { ..grid(columns, rows, 1 + Sim.below(5), Sim.below(3)), importance, favorites }
}

pub fn shots_of(board: Board) -> List<Int> {
  board.shots.map(shot => Int(shot else panic("a cell is empty")))
}

// `shots` has a screenshot for each of a grid's first cells.
pub fn keeps_limits(puzzle: Puzzle, shots: [Int]) -> Bool {
  for a, shot in shots {
    if shots.count(other => other == shot) > puzzle.limits.max_uses { return false }
    for b in 0..a {
      (p, q) = (puzzle.areas[a], puzzle.areas[b])
      is_close = (p.x - q.x).pow(2) + (p.y - q.y).pow(2) <= puzzle.limits.distance.pow(2)
      if shots[b] == shot and is_close { return false }
    }
  }

  true
}

pub fn keeps_rules(puzzle: Puzzle, shots: [Int]) -> Bool {
  keeps_limits(puzzle, shots) and puzzle.favorites.all(favorite => shots.has(favorite))
}

// Tries every way to finish an arrangement that starts with `shots`.
pub fn can_finish(puzzle: Puzzle, shots: [Int]) -> Bool {
  if shots.size == puzzle.areas.size { return keeps_rules(puzzle, shots) }
  if not keeps_limits(puzzle, shots) { return false }
  for shot in 0..puzzle.scores.shot_count {
    if can_finish(puzzle, shots + [shot]) { return true }
  }

  false
}
