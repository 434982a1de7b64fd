// One cell's turn at swapping. However its offers are found, this chooses among them.
import ./board { Board }
import ./favorites { Favorites }
import ./offer { Offer, Swap }
import ./puzzle { Puzzle }
import ./scores { Match, Scores }
import ./standings { Standings }

// Neither screenshot loses a roomy tile that it needs.
pub spec fn keeps_favorites(swap: Swap, board: Board, favorites: Favorites, cell: Size) -> Bool {
  own = board.shots[cell] else return false
  partner = swap.partner else return favorites.can_spare(board, own, [cell])
  board.shots.get(partner) is some(held)
    and held == swap.shot
    and (board.areas[partner].is_at_least(favorites.size)
      or favorites.can_spare(board, own, [cell]))
    and (board.areas[cell].is_at_least(favorites.size)
      or favorites.can_spare(board, swap.shot, [partner]))
}

pub type Turn<S: Scores> {
  pub readonly board: read Board,
  pub readonly puzzle: read Puzzle<S>,
  pub readonly standings: read Standings,
  pub readonly cell: Size,
  pub readonly own: Size,  // the cell's screenshot
  is_needed: Bool,         // whether that's a favorite that has no other roomy tile
  pub readonly best: Offer? = none,
}
  claim @cell < @board.shots.size and @board.shots[@cell] == @own
  claim @is_needed or @puzzle.favorites.can_spare(@board, @own, [@cell])
  claim if @best is some(offer) {
    keeps_favorites(offer.swap, @board, @puzzle.favorites, @cell)
  }

pub fn Turn.new<S: Scores>(
  board: Board,
  puzzle: Puzzle<S>,
  standings: Standings,
  cell: Size,
) -> Turn<S> {
  own = board.shot_in(cell)
  is_needed = puzzle.favorites.needs(board, own, [cell])
  Turn { board, puzzle, standings, cell, own, is_needed }
}

// What an offer of this screenshot has to gain more than, to be the best. In a tie, that's the
// first offer of the first screenshot.
pub fn Turn.gain_to_beat(self, shot: Size) -> Int {
  if @best is some(best) { best.gain - Int(shot < best.swap.shot) } else { 0 }
}

fn Turn.spares_favorites(self, swap: Swap) -> Bool {
  claim if result { keeps_favorites(swap, @board, @puzzle.favorites, @cell) }

  partner = swap.partner else return not @is_needed
  if @board.shots[partner] != swap.shot { panic("offers are up to date") }
  (not @is_needed or @board.is_roomy(partner, @puzzle.favorites.size))
    and @puzzle.favorites.allow_move(@board, swap.shot, [partner], @cell)
}

// Keeps an offer if it's the best so far, unless a favorite forbids it. The offer has to keep the
// limits and leave the pins alone.
pub fn Turn.consider(edit self, offer: Offer) {
  if offer.gain > @gain_to_beat(offer.swap.shot) and @spares_favorites(offer.swap) { @best = offer }
}

// The scores that these partners would have with the cell's screenshot.
pub fn Turn.partner_scores(self, partners: [Size]) -> List<i32> {
  @puzzle.scores.of_shot(@own, partners)
}

// What the partner has to gain more than, for this match to be the best.
pub fn Turn.partner_gain_to_beat(self, found: Match) -> Int {
  @gain_to_beat(found.shot) - @standings.gain_at(@cell, found.score)
}

// Whether the cell would do best by a spare use of this match, as long as none of its tiles is
// close.
pub fn Turn.wants_spare(self, found: Match) -> Bool {
  not @is_needed and not @board.is_used_up(found.shot) and @partner_gain_to_beat(found) < 0
}

pub fn Turn.offer_spare(edit self, found: Match) {
  gain = @standings.gain_at(@cell, found.score)
  @consider(Offer { swap: Swap { shot: found.shot, partner: none }, gain, score: found.score })
}

// The trade has to keep its distances. A pin or a favorite may still forbid it.
pub fn Turn.offer_trade(edit self, found: Match, partner: Size, partner_score: i32) {
  if @board.is_pinned(partner) { return }

  gain = @standings.gain_at(@cell, found.score) + @standings.gain_at(partner, partner_score)
  swap = Swap { shot: found.shot, partner }
  @consider(Offer { swap, gain, score: found.score, partner_score })
}
