// The search as it would be if speed didn't matter. Every cell tries every screenshot, each time.
import ./board { Board }
import ./model { Given, roomy_cells }
import ./puzzle { Puzzle }
import ./repair

// There have to be enough screenshots for the cells.
pub fn plain_fill(puzzle: Puzzle<Given>) -> Board? {
  var board = Board.new(puzzle.areas, puzzle.scores.shot_count(), puzzle.limits)
  for cell, shot in puzzle.pins {
    if not board.allows(cell, shot) { return none }
    board.pin(shot)
  }

  var free = puzzle.cells_by_importance()
  roomy = roomy_cells(puzzle)
  for shot in puzzle.favorites.shots.keys().sorted() {
    best = try free.filter(cell => roomy.has(cell)).min_by(cell => puzzle.scores.get(cell, shot))
    board.put(best, shot)
    free.retain(cell => cell != best)
  }

  shots = List<Size>.filled_by(board.holders.size, shot => shot)
  for cell in free {
    allowed = shots.filter(shot => board.allows(cell, shot))
    if allowed.min_by(shot => puzzle.scores.get(cell, shot)) is some(best) { board.put(cell, best) }
  }

  if repair.fill_gaps(edit board, puzzle.favorites).is_full { board } else { none }
}

fn stays_apart(board: Board, from: Size, to: Size) -> Bool {
  not board.holders[board.shot_in(from)].any(other => other != from and board.are_close(to, other))
}

// Whether a cell's screenshot is no favorite, or would have a roomy tile if it left that cell.
fn stays_large(board: Board, puzzle: Puzzle<Given>, roomy: [Size], from: Size, to: Size?) -> Bool {
  shot = board.shot_in(from)
  not puzzle.favorites.shots.has(shot)
    or roomy.any(cell => cell == to or (cell != from and board.shots[cell] == shot))
}

// Makes a cell's best swap, and returns whether it had one.
fn swap_best(edit board: Board, puzzle: Puzzle<Given>, roomy: [Size], cell: Size) -> Bool {
  (own, scores) = (board.shot_in(cell), puzzle.scores)
  is_needed = not stays_large(board, puzzle, roomy, cell, none)
  var best_gain = 0, best_shot = own, best_partner: Size? = none
  for shot, holders in board.holders {
    gain = puzzle.importance[cell] * (scores.get(cell, own) - scores.get(cell, shot))
    if gain <= 0 { continue }

    if gain > best_gain and not is_needed and board.allows(cell, shot) {
      (best_gain, best_shot, best_partner) = (gain, shot, none)
    }

    for other in holders {
      if other < puzzle.pins.size { continue }

      total = gain + puzzle.importance[other] * (scores.get(other, shot) - scores.get(other, own))
      if total > best_gain
          and stays_apart(board, other, cell)
          and stays_apart(board, cell, other)
          and stays_large(board, puzzle, roomy, other, cell)
          and stays_large(board, puzzle, roomy, cell, other) {
        (best_gain, best_shot, best_partner) = (total, shot, other)
      }
    }
  }

  if best_gain == 0 { return false }

  board.clear(cell)
  if best_partner is some(partner) {
    board.clear(partner)
    board.put(partner, own)
  }

  board.put(cell, best_shot)
  true
}

// Returns the number of swaps.
pub fn plain_improve(edit board: Board, puzzle: Puzzle<Given>, rounds: Size) -> Int {
  roomy = roomy_cells(puzzle)
  var swaps = 0
  for _ in 0..rounds {
    before = swaps
    for cell in puzzle.cells_by_importance() {
      swaps += Int(swap_best(edit board, puzzle, roomy, cell))
    }

    if swaps == before { break }
  }

  swaps
}
