// Improves a full board by swaps. Each lowers the total of the cells' scores times their
// importance.
import parallel
import ./board { Board }
import ./crowd { Crowd }
import ./favorites { Favorites }
import ./offer { Offer, Swap }
import ./puzzle { Puzzle }
import ./scores { Match, Scores }
import ./shortlist { Shortlist }
import ./standings { Standings }

// A board is a crowd if the average tile's screenshot has this many tiles. With fewer, it's about
// as quick to try them all as partners. The number makes no difference to the mosaic.
const usual_crowd_size = 32

// What's remembered between swaps. Times are counts of the swaps made so far.
type Search {
  standings: Standings,
  offers: List<List<Offer>>,
  searched_at: List<Int>,       // when each cell's offers were right, or -1 if it has changed since
  moved_at: List<Int>,          // when each screenshot's tiles last changed
  moves: List<[Size; 2]> = [],  // the screenshots that each swap moved
  crowd: Crowd?,                // finds the offers instead, if the board is one
}

fn Search.new<S: Scores>(
  board: Board,
  puzzle: Puzzle<S>,
  take shortlists: List<Shortlist>,
  crowd_size: Size,
) -> Search {
  from puzzle

  cell_count = board.shots.size
  is_crowded = board.holders.sum(cells => cells.size * cells.size) >= crowd_size * cell_count
  Search {
    standings: Standings.new(board, puzzle, shortlists),
    offers: List.filled(cell_count, List<Offer>()),
    searched_at: List.filled(cell_count, -1),
    moved_at: List.filled(board.holders.size, 0),
    crowd: if is_crowded { Crowd.new(board) } else { none },
  }
}

// The screenshots that suit a cell better than its own, and have moved since it last looked. That
// misses nothing, since any other good swap suits the partner, which gets its turn too.
fn Search.new_matches(self, cell: Size) -> List<Match> {
  (shortlist, own_score) = (@standings.shortlists[cell], @standings.own_scores[cell])
  since = @searched_at[cell]

  // Looking up a move's two screenshots takes about as long as passing over 16 others.
  if since < 0 or (@moves.size - since) * 16 > shortlist.count() {
    return shortlist.filter(each => (each.score < own_score) & (@moved_at[each.shot] > since))
  }

  var matches = List<Match>()
  for time in since..@moves.size {
    for shot in @moves[time] {
      if @moved_at[shot] > time + 1 { continue }  // It comes up again.
      if shortlist.find(shot) is some(found) and found.score < own_score { matches.push(found) }
    }
  }

  matches
}

fn Search.new_offers<S: Scores>(self, board: Board, puzzle: Puzzle<S>, cell: Size) -> List<Offer> {
  matches = @new_matches(cell)
  if matches.is_empty() { return [] }

  var partners = List<Size>.filled(matches.sum(each => board.holders[each.shot].size), 0)
  var next: Size = 0
  for found in matches {
    for partner in board.holders[found.shot] {
      partners[next] = partner
      next += 1
    }
  }

  partner_scores = puzzle.scores.of_shot(board.shot_in(cell), partners)
  var offers = List<Offer>(), start: Size = 0
  for Match { shot, score } in matches {
    own_gain = @standings.gain_at(cell, score)
    if board.allows(cell, shot) {
      offers.push(Offer { swap: Swap { shot, partner: none }, gain: own_gain, score })
    }

    end = start + board.holders[shot].size
    for i in start..end {
      (partner, partner_score) = (partners[i], partner_scores[i])
      gain = own_gain + @standings.gain_at(partner, partner_score)
      if gain > 0 and not board.is_pinned(partner) and can_move(board, shot, partner, cell) {
        offers.push(Offer { swap: Swap { shot, partner }, gain, score, partner_score })
      }
    }

    start = end
  }

  offers
}

// Replaces the offers that are out of date with the result of `new_offers`.
fn Search.update_offers(edit self, cell: Size, new_offers: [Offer]) {
  since = @searched_at[cell]
  @offers[cell].retain(offer => @moved_at[offer.swap.shot] <= since)
  @offers[cell].extend(new_offers)
  @searched_at[cell] = @moves.size
}

// Brings one cell's offers up to date. A crowd only gives its best.
fn Search.find_offers<S: Scores>(edit self, board: Board, puzzle: Puzzle<S>, cell: Size) {
  @standings.extend_shortlists(puzzle, [cell])
  if edit @crowd is some(crowd) {
    best = crowd.best_offer(board, puzzle, @standings, cell)
    @offers[cell] = if best is some(offer) { [offer] } else { [] }
    @searched_at[cell] = @moves.size
  } else {
    @update_offers(cell, @new_offers(board, puzzle, cell))
  }
}

// Does most of the work of these cells' turns ahead of time, on all cores.
fn Search.prepare<S: Scores>(edit self, board: Board, puzzle: Puzzle<S>, cells: [Size]) {
  @standings.extend_shortlists(puzzle, cells)
  if @crowd is not none { return }  // Its turns are too short to be worth sharing out.

  found = parallel.map(cells, cell => @new_offers(board, puzzle, cell))
  for i, cell in cells { @update_offers(cell, found[i]) }
}

// Whether a screenshot's tile can move from one cell to another, and stay clear of its repeats.
fn can_move(board: Board, shot: Size, from: Size, to: Size) -> Bool {
  board.holders[shot].all(holder => holder == from or not board.are_close(to, holder))
}

// Neither screenshot loses a roomy tile that it needs.
spec fn keeps_favorites(swap: Swap, board: Board, favorites: Favorites, cell: Size) -> Bool {
  own = board.shots[cell] else return false
  partner = swap.partner else return favorites.can_spare(board, own, [cell])
  board.shots.get(partner) is some(held)
    and held == swap.shot
    and (board.areas[partner].is_at_least(favorites.size)
      or favorites.can_spare(board, own, [cell]))
    and (board.areas[cell].is_at_least(favorites.size)
      or favorites.can_spare(board, swap.shot, [partner]))
}

// The best offer that the cell's own screenshot and the favorites can go along with. In a tie, it's
// the first offer of the first screenshot.
fn best_offer(offers: [Offer], board: Board, favorites: Favorites, cell: Size) -> Offer? {
  claim if result is some(offer) { keeps_favorites(offer.swap, board, favorites, cell) }

  if offers.is_empty() { return none }

  own = board.shot_in(cell)
  is_needed = favorites.needs(board, own, [cell])
  var best: Offer? = none, best_rank = (0, 0)
  for offer in offers {
    rank = (offer.gain, -offer.swap.shot)
    if rank <= best_rank { continue }

    if offer.swap.partner is some(partner) {
      if board.shots[partner] != offer.swap.shot { panic("offers are up to date") }
      if is_needed and not board.is_roomy(partner, favorites.size) { continue }
      if not can_move(board, own, cell, partner) { continue }
      if not favorites.allow_move(board, offer.swap.shot, [partner], cell) { continue }
    } else if is_needed {
      continue
    }

    (best, best_rank) = (offer, rank)
  }

  best
}

fn Search.improve_cell<S: Scores>(edit self, edit board: Board, puzzle: Puzzle<S>, cell: Size) {
  claim if puzzle.favorites.are_shown(old board) { puzzle.favorites.are_shown(board) }
  claim if (old board).is_full() { board.is_full() }

  if @searched_at[cell] < @moves.size { @find_offers(board, puzzle, cell) }

  offer = best_offer(@offers[cell], board, puzzle.favorites, cell) else return
  (own, shot) = (board.shot_in(cell), offer.swap.shot)
  spec before = board
  board.clear(cell)
  if offer.swap.partner is some(partner) {
    board.clear(partner)

    // allow(slow-guard): put rechecks the limits, which costs far less than the choice did.
    board.put(partner, own)
    @note_change(partner, offer.partner_score)
  }

  // allow(slow-guard): put rechecks the limits, which costs far less than the choice did.
  board.put(cell, shot)
  prove every other: Size {
    if other != own and other != shot and before.shows(other, puzzle.favorites.size) {
      board.shows(other, puzzle.favorites.size)
    }
  }

  prove if puzzle.favorites.shots.has(own) { board.shows(own, puzzle.favorites.size) }
  prove if puzzle.favorites.shots.has(shot) and before.shows(shot, puzzle.favorites.size) {
    board.shows(shot, puzzle.favorites.size)
  }

  @note_change(cell, offer.score)
  if edit @crowd is some(crowd) {
    if offer.swap.partner is some(partner) { crowd.note_change(board, partner, shot) }
    crowd.note_change(board, cell, own)
  }

  @moves.push([own, shot])
  @moved_at[own] = @moves.size
  @moved_at[shot] = @moves.size
}

fn Search.note_change(edit self, cell: Size, score: i32) {
  @standings.set_score(cell, score)
  @offers[cell] = []
  @searched_at[cell] = -1
}

// `scores` has each cell's score in the end, as the search worked it out.
pub data Outcome { swaps: Size, scores: List<i32> }

// Gives each cell a turn in each round. It stops early once no swap helps, but with many small
// tiles that can take a hundred rounds of gains too small to see.
pub fn improve<S: Scores>(
  edit board: Board,
  puzzle: Puzzle<S>,
  take shortlists: List<Shortlist>,
  rounds: Size,
  crowd_size: Size = usual_crowd_size,
) -> Outcome {
  claim if puzzle.favorites.are_shown(old board) { puzzle.favorites.are_shown(board) }
  claim if (old board).is_full() { board.is_full() }
  claim board.areas == old board.areas
    and board.limits == old board.limits
    and board.pins == old board.pins

  order = puzzle.cells_by_importance()
  var search = Search.new(board, puzzle, shortlists, crowd_size)
  for _ in 0..rounds {
    swaps_before = search.moves.size
    for cells in order.chunks(puzzle.batch_size) {
      search.prepare(board, puzzle, cells)
      for i, cell in cells {
        // A crowd goes through each cell's whole shortlist.
        if search.crowd is not none and cells.get(i + 1) is some(next) {
          search.standings.shortlists[next].prefetch()
        }

        search.improve_cell(edit board, puzzle, cell)
      }
    }

    if search.moves.size == swaps_before { break }
  }

  Outcome { swaps: search.moves.size, scores: search.standings.own_scores }
}
