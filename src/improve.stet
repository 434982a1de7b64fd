// Improves a full board by swaps. Each lowers the total of the cells' scores times their
// importance.
import ./board { Board }
import ./puzzle { Puzzle }

// A cell takes `shot`, and gives its own screenshot to `partner`, which had `shot`. With no partner
// it takes one of that screenshot's spare uses.
data Swap { shot: Size, partner: Size? }

// What's remembered between swaps. Times are counts of the swaps made so far.
type Search {
  own_scores: List<Int>,   // each cell's score now, which is slow to look up in the large table
  searched_at: List<Int>,  // when each cell last looked for a swap
  moved_at: List<Int>,     // when each screenshot's tiles last changed
  swaps: Int = 0,
}

fn Search.new(board: Board, puzzle: Puzzle) -> Search {
  cell_count = board.shots.size
  Search {
    own_scores: List.filled_by(cell_count, cell => puzzle.scores.get(cell, board.shot_in(cell))),
    searched_at: List.filled(cell_count, -1),
    moved_at: List.filled(board.holders.size, 0),
  }
}

// How much better a cell gets with another screenshot.
fn Search.gain(self, puzzle: Puzzle, cell: Size, shot: Size) -> Int {
  puzzle.importance[cell] * (@own_scores[cell] - puzzle.scores.get(cell, shot))
}

// Whether a screenshot's tile can move from one cell to another, and stay clear of its repeats.
fn can_move(board: Board, shot: Size, from: Size, to: Size) -> Bool {
  board.holders[shot].all(holder => holder == from or not board.are_close(to, holder))
}

// The cell's screenshot goes to the partner, or isn't a favorite, or has another tile.
spec fn keeps_favorites(swap: Swap, board: Board, puzzle: Puzzle, cell: Size) -> Bool {
  own = board.shots[cell] else return false
  if swap.partner is some(partner) {
    return board.shots.get(partner) is some(held) and held == swap.shot
  }

  not puzzle.favorites.has(own) or board.shots.count(each => each == own) > 1
}

// Only tries screenshots that suit this cell better than its own. That misses nothing, since any
// other good swap suits the partner, which gets its turn too.
fn Search.best_swap(self, board: Board, puzzle: Puzzle, cell: Size) -> Swap? {
  claim if result is some(swap) { keeps_favorites(swap, board, puzzle, cell) }

  own = board.shot_in(cell)
  own_score = @own_scores[cell]
  is_needed = puzzle.favorites.has(own) and board.holders[own].size == 1

  // A swap that was no good last time still isn't, unless one of its two screenshots has moved.
  since = if @moved_at[own] > @searched_at[cell] { -1 } else { @searched_at[cell] }
  var best: Swap? = none, best_gain = 0
  for shot, score in puzzle.scores.row(cell) {
    invariant if best is some(swap) { keeps_favorites(swap, board, puzzle, cell) }

    if (score >= own_score) | (@moved_at[shot] <= since) { continue }

    own_gain = @gain(puzzle, cell, shot)
    if own_gain > best_gain and not is_needed and board.allows(cell, shot) {
      (best, best_gain) = (Swap { shot, partner: none }, own_gain)
    }

    for partner in board.holders[shot] {
      total = own_gain + @gain(puzzle, partner, own)
      if total <= best_gain { continue }
      if can_move(board, shot, partner, cell) and can_move(board, own, cell, partner) {
        (best, best_gain) = (Swap { shot, partner }, total)
      }
    }
  }

  best
}

fn Search.improve_cell(edit self, edit board: Board, puzzle: Puzzle, cell: Size) {
  claim every shot in puzzle.favorites {
    if (old board).shows(shot) { board.shows(shot) }
  }

  found = @best_swap(board, puzzle, cell)
  @searched_at[cell] = @swaps
  swap = found else return

  own = board.shot_in(cell)
  board.clear(cell)
  if swap.partner is some(partner) {
    board.clear(partner)

    // allow(slow-guard): put rechecks the limits, which costs far less than the choice did.
    board.put(partner, own)
    @own_scores[partner] = puzzle.scores.get(partner, own)
  }

  // allow(slow-guard): put rechecks the limits, which costs far less than the choice did.
  board.put(cell, swap.shot)
  @own_scores[cell] = puzzle.scores.get(cell, swap.shot)
  @swaps += 1
  @moved_at[own] = @swaps
  @moved_at[swap.shot] = @swaps
}

// Gives each cell a turn in each round, and returns the number of swaps. It stops early once no
// swap helps, but with many small tiles that can take a hundred rounds of gains too small to see.
pub fn improve(edit board: Board, puzzle: Puzzle, rounds: Size) -> Int {
  claim every shot in puzzle.favorites {
    if (old board).shows(shot) { board.shows(shot) }
  }

  claim board.areas == old board.areas and board.limits == old board.limits

  order = puzzle.cells_by_importance()
  var search = Search.new(board, puzzle)
  for _ in 0..rounds {
    swaps_before = search.swaps
    for cell in order { search.improve_cell(edit board, puzzle, cell) }
    if search.swaps == swaps_before { break }
  }

  search.swaps
}
