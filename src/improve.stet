// Improves a full board by swaps. Each lowers the total of the cells' scores times their
// importance, so the search has to end.
import ./board { Board }
import ./puzzle { Puzzle }

// A cell takes `shot`, and gives its own screenshot to `partner`, which had `shot`. With no partner
// it takes one of that screenshot's spare uses.
data Swap { shot: Size, partner: Size? }

// How much better a cell gets if its screenshot changes.
fn gain(puzzle: Puzzle, cell: Size, from: Size, to: Size) -> Int {
  puzzle.importance[cell] * (puzzle.scores.get(cell, from) - puzzle.scores.get(cell, to))
}

// Whether a screenshot's tile can move from one cell to another, and stay clear of its repeats.
fn can_move(board: Board, shot: Size, from: Size, to: Size) -> Bool {
  board.holders[shot].all(holder => holder == from or not board.are_close(to, holder))
}

// Only tries screenshots that suit this cell better than its own. That misses nothing, since any
// other good swap suits the partner, which gets its turn too.
fn best_swap(board: Board, puzzle: Puzzle, cell: Size) -> Swap? {
  own = board.shot_in(cell)
  own_score = puzzle.scores.get(cell, own)
  is_needed = puzzle.favorites.has(own) and board.holders[own].size == 1
  var best: Swap? = none, best_gain = 0
  for shot, score in puzzle.scores.row(cell) {
    if score >= own_score { continue }

    own_gain = gain(puzzle, cell, own, shot)
    if own_gain > best_gain and not is_needed and board.allows(cell, shot) {
      (best, best_gain) = (Swap { shot, partner: none }, own_gain)
    }

    for partner in board.holders[shot] {
      total = own_gain + gain(puzzle, partner, shot, own)
      if total <= best_gain { continue }
      if can_move(board, shot, partner, cell) and can_move(board, own, cell, partner) {
        (best, best_gain) = (Swap { shot, partner }, total)
      }
    }
  }

  best
}

fn apply(edit board: Board, cell: Size, swap: Swap) {
  own = board.shot_in(cell)
  board.clear(cell)
  if swap.partner is some(partner) {
    board.clear(partner)
    board.put(partner, own)
  }

  board.put(cell, swap.shot)
}

// Swaps until no swap helps, and returns how many it made.
pub fn improve(edit board: Board, puzzle: Puzzle) -> Int {
  order = puzzle.cells_by_importance()
  var swaps = 0
  loop {
    swaps_before = swaps
    for cell in order {
      swap = best_swap(board, puzzle, cell) else continue
      apply(edit board, cell, swap)
      swaps += 1
    }

    if swaps == swaps_before { return swaps }
  }
}
