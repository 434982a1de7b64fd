// What the search for a better mosaic needs from a way of finding swaps. src/offer_lists.stet and
// src/crowd.stet are the two ways, and they find the same ones.
import ./board { Board }
import ./offer { Offer, Swap }
import ./puzzle { Puzzle }
import ./scores { Scores }
import ./standings { Standings }
import ./turn { keeps_favorites }

// A cell's shortlist has to be long enough before a finder is asked about that cell.
pub trait Finder {
  // Does what it can of these cells' turns ahead of time.
  prepare<S: Scores>(
    edit self,
    board: Board,
    puzzle: Puzzle<S>,
    standings: Standings,
    cells: [Size],
  )

  // Is told whose turn comes after the one that's about to begin.
  look_ahead(self, standings: Standings, cell: Size)

  // The swap that gains the most, of those that give the cell a better screenshot. That misses
  // nothing, since any other good swap suits the partner, which gets its turn too. In a tie it's
  // the first screenshot's, and a spare use comes before that one's tiles.
  best_offer<S: Scores>(
    edit self,
    board: Board,
    puzzle: Puzzle<S>,
    standings: Standings,
    cell: Size,
  ) -> Offer?
    claim if result is some(offer) { keeps_favorites(offer.swap, board, puzzle.favorites, cell) }

  // Is told of each swap once the board has it. The cell gave up the screenshot `own`.
  note_swap(edit self, board: Board, cell: Size, own: Size, swap: Swap)
}
