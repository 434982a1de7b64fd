// Finds swaps when each screenshot has few tiles, by trying them all as partners. Each cell keeps
// its list of offers, so it only has to try the screenshots that have moved since it last looked.
import parallel
import ./board { Board }
import ./finder { Finder }
import ./offer { Offer, Swap }
import ./puzzle { Puzzle }
import ./scores { Match, Scores }
import ./standings { Standings }
import ./turn { Turn }

// Times are counts of the swaps made so far. A listed offer keeps the limits on the screenshot that
// the cell would take, and stays right until the cell changes or that screenshot moves.
pub type OfferLists {
  offers: List<List<Offer>>,
  searched_at: List<Int>,       // when each cell's offers were right, or -1 if it has changed since
  moved_at: List<Int>,          // when each screenshot's tiles last changed
  moves: List<[Size; 2]> = [],  // the screenshots that each swap moved
}

pub fn OfferLists.new(board: Board) -> OfferLists {
  OfferLists {
    offers: List.filled(board.shots.size, List<Offer>()),
    searched_at: List.filled(board.shots.size, -1),
    moved_at: List.filled(board.holders.size, 0),
  }
}

// The screenshots that suit a cell better than its own, and have moved since it last looked.
fn OfferLists.new_matches(self, standings: Standings, cell: Size) -> List<Match> {
  (shortlist, own_score, since) =
    (standings.shortlists[cell], standings.own_scores[cell], @searched_at[cell])

  // Looking up a move's two screenshots takes about as long as passing over 16 others.
  if since < 0 or (@moves.size - since) * 16 > shortlist.count() {
    return shortlist.filter(each => (each.score < own_score) & (@moved_at[each.shot] > since))
  }

  var matches = List<Match>()
  for time in since..@moves.size {
    for shot in @moves[time] {
      if @moved_at[shot] > time + 1 { continue }  // It comes up again.
      if shortlist.find(shot) is some(found) and found.score < own_score { matches.push(found) }
    }
  }

  matches
}

// Whether a screenshot's tile can move from one cell to another, and stay clear of its repeats.
fn can_move(board: Board, shot: Size, from: Size, to: Size) -> Bool {
  board.holders[shot].all(holder => holder == from or not board.are_close(to, holder))
}

fn OfferLists.new_offers<S: Scores>(
  self,
  board: Board,
  puzzle: Puzzle<S>,
  standings: Standings,
  cell: Size,
) -> List<Offer> {
  matches = @new_matches(standings, cell)
  if matches.is_empty() { return [] }

  var partners = List<Size>.filled(matches.sum(each => board.holders[each.shot].size), 0)
  var next: Size = 0
  for found in matches {
    for partner in board.holders[found.shot] {
      partners[next] = partner
      next += 1
    }
  }

  partner_scores = puzzle.scores.of_shot(board.shot_in(cell), partners)
  var offers = List<Offer>(), start: Size = 0
  for Match { shot, score } in matches {
    own_gain = standings.gain_at(cell, score)
    if board.allows(cell, shot) {
      offers.push(Offer { swap: Swap { shot, partner: none }, gain: own_gain, score })
    }

    end = start + board.holders[shot].size
    for i in start..end {
      (partner, partner_score) = (partners[i], partner_scores[i])
      gain = own_gain + standings.gain_at(partner, partner_score)
      if gain > 0 and not board.is_pinned(partner) and can_move(board, shot, partner, cell) {
        offers.push(Offer { swap: Swap { shot, partner }, gain, score, partner_score })
      }
    }

    start = end
  }

  offers
}

// Replaces the offers that are out of date with the result of `new_offers`.
fn OfferLists.update(edit self, cell: Size, new_offers: [Offer]) {
  since = @searched_at[cell]
  @offers[cell].retain(offer => @moved_at[offer.swap.shot] <= since)
  @offers[cell].extend(new_offers)
  @searched_at[cell] = @moves.size
}

fn OfferLists.forget(edit self, cell: Size) {
  @offers[cell] = []
  @searched_at[cell] = -1
}

pub OfferLists is Finder {
  // This is most of the work, and it's done on all cores.
  fn prepare<S: Scores>(
    edit self,
    board: Board,
    puzzle: Puzzle<S>,
    standings: Standings,
    cells: [Size],
  ) {
    found = parallel.map(cells, cell => @new_offers(board, puzzle, standings, cell))
    for i, cell in cells { @update(cell, found[i]) }
  }

  // A turn only looks up a few screenshots, so there's nothing to load.
  fn look_ahead(self, _standings: Standings, _cell: Size) {}

  fn best_offer<S: Scores>(
    edit self,
    board: Board,
    puzzle: Puzzle<S>,
    standings: Standings,
    cell: Size,
  ) -> Offer? {
    if @searched_at[cell] < @moves.size {
      @update(cell, @new_offers(board, puzzle, standings, cell))
    }

    if @offers[cell].is_empty() { return none }

    var turn = Turn.new(board, puzzle, standings, cell)
    for offer in @offers[cell] {
      if offer.gain <= turn.gain_to_beat(offer.swap.shot) { continue }

      // The cell's own screenshot may have moved elsewhere since, so the list can't know this.
      if offer.swap.partner is some(partner) and not can_move(board, turn.own, cell, partner) {
        continue
      }

      turn.consider(offer)
    }

    turn.best
  }

  fn note_swap(edit self, _board: Board, cell: Size, own: Size, swap: Swap) {
    @forget(cell)
    if swap.partner is some(partner) { @forget(partner) }
    @moves.push([own, swap.shot])
    @moved_at[own] = @moves.size
    @moved_at[swap.shot] = @moves.size
  }
}
