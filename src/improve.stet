// Improves a full board by swaps. Each lowers the total of the cells' scores times their
// importance.
import ./board { Board }
import ./crowd { Crowd }
import ./finder { Finder }
import ./offer_lists { OfferLists }
import ./puzzle { Puzzle }
import ./scores { Scores }
import ./shortlist { Shortlist }
import ./standings { Standings }

// A board is a crowd if the average tile's screenshot has this many tiles. With fewer, it's about
// as quick to try them all as partners. The number makes no difference to the mosaic.
const usual_crowd_size = 32

type Search<F: Finder> {
  finder: F,
  standings: Standings,
  swaps: Size = 0,
  idle_turns: Size = 0,  // how many turns have passed since the last swap
}

// Makes the cell's best swap, if it has one.
fn Search.improve_cell<F: Finder, S: Scores>(
  edit self,
  edit board: Board,
  puzzle: Puzzle<S>,
  cell: Size,
) {
  claim if puzzle.favorites.are_shown(old board) { puzzle.favorites.are_shown(board) }
  claim if (old board).is_full() { board.is_full() }

  @standings.extend_shortlists(puzzle, [cell])
  offer = @finder.best_offer(board, puzzle, @standings, cell) else {
    @idle_turns += 1
    return
  }

  (own, shot) = (board.shot_in(cell), offer.swap.shot)
  spec before = board
  board.clear(cell)
  if offer.swap.partner is some(partner) {
    board.clear(partner)

    // allow(slow-guard): put rechecks the limits, which costs far less than the choice did.
    board.put(partner, own)
    @standings.set_score(partner, offer.partner_score)
  }

  // allow(slow-guard): put rechecks the limits, which costs far less than the choice did.
  board.put(cell, shot)
  prove every other: Size {
    if other != own and other != shot and before.shows(other, puzzle.favorites.size) {
      board.shows(other, puzzle.favorites.size)
    }
  }

  prove if puzzle.favorites.shots.has(own) { board.shows(own, puzzle.favorites.size) }
  prove if puzzle.favorites.shots.has(shot) and before.shows(shot, puzzle.favorites.size) {
    board.shows(shot, puzzle.favorites.size)
  }

  @standings.set_score(cell, offer.score)
  @finder.note_swap(board, cell, own, offer.swap)
  @swaps += 1
  @idle_turns = 0
}

// `scores` has each cell's score in the end, as the search worked it out.
pub data Outcome { swaps: Size, scores: List<i32> }

// Gives each cell a turn in each round. It stops early once no swap helps, but with many small
// tiles that can take a hundred rounds of gains too small to see.
fn improve_by<F: Finder, S: Scores>(
  take finder: F,
  edit board: Board,
  puzzle: Puzzle<S>,
  take shortlists: List<Shortlist>,
  rounds: Size,
) -> Outcome {
  claim if puzzle.favorites.are_shown(old board) { puzzle.favorites.are_shown(board) }
  claim if (old board).is_full() { board.is_full() }

  order = puzzle.cells_by_importance()
  var search = Search { finder, standings: Standings.new(board, puzzle, shortlists) }
  for _ in 0..rounds {
    for cells in order.chunks(puzzle.batch_size) {
      if search.idle_turns >= order.size { break }

      search.standings.extend_shortlists(puzzle, cells)
      search.finder.prepare(board, puzzle, search.standings, cells)
      for i, cell in cells {
        if cells.get(i + 1) is some(next) { search.finder.look_ahead(search.standings, next) }
        search.improve_cell(edit board, puzzle, cell)
      }
    }

    if search.idle_turns >= order.size { break }
  }

  Outcome { swaps: search.swaps, scores: search.standings.own_scores }
}

// Chooses the quicker way of finding this board's swaps, and makes them.
pub fn improve<S: Scores>(
  edit board: Board,
  puzzle: Puzzle<S>,
  take shortlists: List<Shortlist>,
  rounds: Size,
  crowd_size: Size = usual_crowd_size,
) -> Outcome {
  claim if puzzle.favorites.are_shown(old board) { puzzle.favorites.are_shown(board) }
  claim if (old board).is_full() { board.is_full() }
  claim board.areas == old board.areas
    and board.limits == old board.limits
    and board.pins == old board.pins

  is_crowd = board.holders.sum(cells => cells.size * cells.size) >= crowd_size * board.shots.size
  if is_crowd {
    improve_by(Crowd.new(board), edit board, puzzle, shortlists, rounds)
  } else {
    improve_by(OfferLists.new(board), edit board, puzzle, shortlists, rounds)
  }
}
