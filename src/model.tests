// Small puzzles, and the spec's rules worked out the slow way, without the program's own code.
import sim
import ./board { Board, Limits }
import ./favorites { Favorites }
import ./geometry { Rect }
import ./puzzle { Puzzle }
import ./scores { Scores, Table }
import ./shortlist { Shortlist }

// Scores that a test chose, with a row for each cell.
pub data Given { rows: List<List<i32>> }

pub fn Given.get(self, cell: Size, shot: Size) -> Int { @rows[cell][shot] }

pub Given is Scores {
  fn shot_count(self) -> Size { @rows[0].size }

  fn tabulate(self, cells: [Size], edit table: Table) {
    table = Table.filled_by(cells.size, @rows[0].size, (row, shot) => @rows[cells[row]][shot])
  }

  fn of_shot(self, shot: Size, cells: [Size]) -> List<i32> { cells.map(cell => @rows[cell][shot]) }
}

pub fn empty_shortlists(puzzle: Puzzle<Given>) -> List<Shortlist> {
  List.filled(puzzle.areas.size, Shortlist.empty())
}

// A grid of single pixels, with a list of scores for each. Earlier cells are more important.
pub fn grid(
  columns: Int,
  rows_of_scores: [List<i32>],
  max_uses: Int,
  distance: Int,
) -> Puzzle<Given> {
  cell_count = rows_of_scores.size
  Puzzle {
    areas: List.filled_by(cell_count, i => {
      Rect { x: i % columns, y: i / columns, width: 1, height: 1 }
    }),
    importance: List.filled_by(cell_count, i => cell_count - i),
    scores: Given { rows: rows_of_scores },
    limits: Limits { max_uses, distance },
  }
}

// Up to 9 cells and 6 screenshots, with many ties and limits that are often tight.
pub fn any_puzzle() -> Puzzle<Given> {
  (columns, shot_count) = (1 + Sim.below(4), 1 + Sim.below(6))
  rows = List.filled_by(1 + Sim.below(9), _ => List.filled_by(shot_count, _ => i32(Sim.below(9))))
  importance = rows.map(_ => 1 + Sim.below(4))
  favorites = Set.of(List<Size>.filled_by(Sim.below(4), _ => Sim.below(shot_count)))
  puzzle = grid(columns, rows, 1 + Sim.below(5), Sim.below(3))
  Puzzle {
    ..puzzle,
    importance,
    favorites: Favorites { shots: favorites },
    batch_size: 1 + Sim.below(9),
  }
}

// Half of the time, spreads out a grid's cells, makes some larger, and wants the favorites in
// those.
pub fn with_any_sizes(take puzzle: Puzzle<Given>) -> Puzzle<Given> {
  if Sim.below(2) == 0 { return puzzle }

  for edit area in puzzle.areas {
    (width, height) = sim.one_of([(1, 2), (2, 1), (2, 2), (2, 2)])
    area = Rect { x: 2 * area.x, y: 2 * area.y, width, height }
  }

  puzzle.limits.distance *= 2
  puzzle.favorites.size = 2
  puzzle
}

// Pins up to three of a puzzle's cells, which may break its limits.
pub fn with_any_pins(take puzzle: Puzzle<Given>) -> Puzzle<Given> {
  for cell in 0..Sim.below(1 + min(3, puzzle.areas.size)) {
    shot = Sim.below(puzzle.scores.shot_count())
    puzzle.areas.swap(cell, cell + Sim.below(puzzle.areas.size - cell))
    puzzle.pins.push(shot)
    _ = puzzle.favorites.shots.swap_remove(shot)
  }

  puzzle
}

pub fn shots_of(board: Board) -> List<Int> {
  board.shots.map(shot => Int(shot else panic("a cell is empty")))
}

// `shots` has a screenshot for each of a grid's first cells.
pub fn keeps_limits(puzzle: Puzzle<Given>, shots: [Int]) -> Bool {
  for a, shot in shots {
    if puzzle.pins.get(a) is some(pinned) and shot != pinned { return false }
    if shots.count(other => other == shot) > puzzle.limits.max_uses { return false }
    for b in 0..a {
      (p, q) = (puzzle.areas[a], puzzle.areas[b])
      across = max(0, max(p.x - (q.x + q.width - 1), q.x - (p.x + p.width - 1)))
      down = max(0, max(p.y - (q.y + q.height - 1), q.y - (p.y + p.height - 1)))
      is_close = across.pow(2) + down.pow(2) <= puzzle.limits.distance.pow(2)
      if shots[b] == shot and is_close { return false }
    }
  }

  true
}

pub fn roomy_cells(puzzle: Puzzle<Given>) -> List<Size> {
  List<Size>.filled_by(puzzle.areas.size, cell => cell).filter(cell => {
    area = puzzle.areas[cell]
    cell >= puzzle.pins.size and min(area.width, area.height) >= puzzle.favorites.size
  })
}

pub fn keeps_rules(puzzle: Puzzle<Given>, shots: [Int]) -> Bool {
  roomy = roomy_cells(puzzle)
  keeps_limits(puzzle, shots)
    and puzzle.favorites.shots.all(favorite => roomy.any(cell => shots[cell] == favorite))
}

// Tries every way to finish an arrangement that starts with `shots`.
pub fn can_finish(puzzle: Puzzle<Given>, shots: [Int]) -> Bool {
  if shots.size == puzzle.areas.size { return keeps_rules(puzzle, shots) }
  if not keeps_limits(puzzle, shots) { return false }
  for shot in 0..puzzle.scores.shot_count() {
    if can_finish(puzzle, shots + [shot]) { return true }
  }

  false
}
