// Finds a first arrangement.
import ./board { Board }
import ./puzzle { Puzzle }

pub type NoFit = too_few_screenshots | repeats_too_close

// The best-matching screenshot that the limits allow in a cell, or the first of them in a tie.
fn best_allowed(board: Board, cell: Size, scores: [i32]) -> Size? {
  var best: Size? = none, best_score = i32.max_value()
  for shot, score in scores {
    if score < best_score and board.allows(cell, shot) { (best, best_score) = (shot, score) }
  }

  best
}

// Gives every cell a screenshot. The most important cells choose first.
pub fn fill(puzzle: Puzzle) -> Board {
  shot_count = puzzle.scores.shot_count
  if shot_count < puzzle.areas.size.ceil_div(puzzle.limits.max_uses) {
    fail NoFit.too_few_screenshots
  }

  var board = Board.new(puzzle.areas, shot_count, puzzle.limits)
  for cell in puzzle.cells_by_importance() {
    shot = best_allowed(board, cell, puzzle.scores.row(cell)) else fail NoFit.repeats_too_close
    board.put(cell, shot)
  }

  board
}
