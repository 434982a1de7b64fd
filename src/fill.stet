// Finds a first arrangement.
import ./board { Board }
import ./puzzle { Puzzle }
import ./repair

pub type NoFit = too_many_favorites | too_few_screenshots | repeats_too_close

// The best-matching screenshot that the limits allow in a cell, or the first of them in a tie.
fn best_allowed(board: Board, cell: Size, scores: [i32]) -> Size? {
  var best: Size? = none, best_score = i32.max_value()
  for shot, score in scores {
    if score < best_score and board.allows(cell, shot) { (best, best_score) = (shot, score) }
  }

  best
}

// Puts each favorite in the free cell that it matches best. No limit can forbid a first use.
fn place_favorites(edit board: Board, puzzle: Puzzle) {
  claim every shot in puzzle.favorites { board.shows(shot) }

  var free = puzzle.cells_by_importance()
  for shot in puzzle.favorites.keys().sorted() {
    at = free.find_min_by(cell => puzzle.scores.get(cell, shot)) else panic("the favorites fit")

    // allow(slow-guard): put rechecks the limits, which costs far less than the choice did.
    board.put(free.remove(at), shot)
  }
}

// Gives every cell a screenshot. After the favorites, the most important cells choose first.
pub fn fill(puzzle: Puzzle) -> Board {
  claim if succeeds {
    every shot in puzzle.favorites { result.shows(shot) }
  }

  claim if succeeds {
    result.areas == puzzle.areas and result.limits == puzzle.limits
  }

  claim (fails NoFit.too_many_favorites) == (puzzle.favorites.size > puzzle.areas.size)

  if puzzle.favorites.size > puzzle.areas.size { fail NoFit.too_many_favorites }
  shot_count = puzzle.scores.shot_count
  if shot_count < puzzle.areas.size.ceil_div(puzzle.limits.max_uses) {
    fail NoFit.too_few_screenshots
  }

  var board = Board.new(puzzle.areas, shot_count, puzzle.limits)
  place_favorites(edit board, puzzle)
  for cell in puzzle.cells_by_importance() {
    if board.shots[cell] is not none { continue }

    // allow(slow-guard): put rechecks the limits, which costs far less than the choice did.
    if best_allowed(board, cell, puzzle.scores.row(cell)) is some(shot) { board.put(cell, shot) }
  }

  if not repair.fill_gaps(edit board) { fail NoFit.repeats_too_close }
  board
}
