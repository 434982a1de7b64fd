// Finds a cell's best swap when each screenshot has too many tiles to try them all as partners.
//
// A swap's gain is the cell's part plus its partner's. The partner's part doesn't depend on the
// cell, but only on the screenshot that it would get. So for two screenshots, one ceiling on that
// part serves all of their tiles, and it rules out nearly every swap between them.
import ./board { Board }
import ./ceilings { Ceiling, Ceilings }
import ./finder { Finder }
import ./offer { Offer, Swap }
import ./puzzle { Puzzle }
import ./scores { Match, Scores }
import ./spacing { Close, Spacing }
import ./standings { Standings }
import ./turn { Turn }

// Times are counts of the swaps made so far.
pub type Crowd {
  ceilings: List<Ceilings?>,  // for taking each screenshot, once a cell has wanted to give it up
  spacings: List<Spacing>,
  filled_at: List<Int>,  // when each cell got its screenshot
  grown_at: List<Int>,   // when each screenshot last got a tile
  shrunk_at: List<Int>,  // when it last lost one
  time: Int = 0,
}

// The board has to be full.
pub fn Crowd.new(board: Board) -> Crowd {
  (cell_count, shot_count) = (board.shots.size, board.holders.size)
  var spacings = List.filled(shot_count, Spacing.new())
  for cell in 0..cell_count { spacings[board.shot_in(cell)].add(cell, board.areas) }
  Crowd {
    ceilings: List.filled(shot_count, none),
    spacings,
    filled_at: List.filled(cell_count, 0),
    grown_at: List.filled(shot_count, 0),
    shrunk_at: List.filled(shot_count, 0),
  }
}

// Notes that a cell has just given up one screenshot for another.
fn Crowd.refill(edit self, board: Board, cell: Size, before: Size, after: Size) {
  @spacings[before].remove(cell, board.areas)
  @spacings[after].add(cell, board.areas)
  @filled_at[cell] = @time
  @grown_at[after] = @time
  @shrunk_at[before] = @time
}

fn Crowd.close_to(self, board: Board, shot: Size, cell: Size) -> Close {
  @spacings[shot].close_to(board.areas[cell], board.limits.distance)
}

// Raises these matches' ceilings to cover the tiles that they've got since.
fn Crowd.raise<S: Scores>(self, edit ceilings: Ceilings, turn: Turn<S>, matches: [Match]) {
  board = turn.board
  var newcomers = List<Size>()
  for Match { shot, .. } in matches {
    ceiling = ceilings.get(shot)
    if @grown_at[shot] <= ceiling.time { continue }

    // A board lists a screenshot's tiles in the order that they came.
    for holder in reverse board.holders[shot] {
      if @filled_at[holder] <= ceiling.time { break }
      newcomers.push(holder)
    }

    ceilings.put(shot, Ceiling { ..ceiling, time: @time })
  }

  for i, score in turn.partner_scores(newcomers) {
    (shot, gain) = (board.shot_in(newcomers[i]), turn.standings.gain_at(newcomers[i], score))
    ceiling = ceilings.get(shot)
    if gain > ceiling.clear_gain {
      ceilings.put(shot, Ceiling { ..ceiling, gain: max(ceiling.gain, gain), clear_gain: gain })
    }
  }
}

// Tries each tile of a match, none of which is close to the cell. Returns the ceiling that it
// found.
fn Crowd.try_all<S: Scores>(self, edit turn: Turn<S>, found: Match) -> Ceiling {
  (board, own) = (turn.board, turn.own)
  partners = board.holders[found.shot]
  var ceiling = Ceiling { time: @time, clear_time: @time }
  var to_beat = turn.partner_gain_to_beat(found)
  for i, score in turn.partner_scores(partners) {
    (partner, gain) = (partners[i], turn.standings.gain_at(partners[i], score))
    ceiling.gain = max(ceiling.gain, gain)
    if gain > to_beat {
      if board.is_pinned(partner) or @close_to(board, own, partner) is not :nothing { continue }

      turn.offer_trade(found, partner, score)
      to_beat = turn.partner_gain_to_beat(found)
    }

    ceiling.clear_gain = max(ceiling.clear_gain, gain)
  }

  ceiling
}

// Tries matches that have just one tile close to the cell, so that only that one can be the
// partner.
fn Crowd.try_neighbors<S: Scores>(self, edit turn: Turn<S>, matches: [Match], partners: [Size]) {
  (board, own, cell) = (turn.board, turn.own, turn.cell)
  for i, score in turn.partner_scores(partners) {
    if turn.standings.gain_at(partners[i], score) > turn.partner_gain_to_beat(matches[i])
        and @close_to(board, own, partners[i]) == :one(cell) {
      turn.offer_trade(matches[i], partners[i], score)
    }
  }
}

// The matches that may give a swap, or whose ceilings are out of date. That's usually just a few.
fn Crowd.hopeful<S: Scores>(self, ceilings: Ceilings, turn: Turn<S>) -> List<Match> {
  (board, standings, cell) = (turn.board, turn.standings, turn.cell)
  own_score = standings.own_scores[cell]
  standings.shortlists[cell].filter(each => {
    ceiling = ceilings.get(each.shot)
    may_gain = standings.gain_at(cell, each.score) + ceiling.gain > 0
    (each.score < own_score)
      & (may_gain | (@grown_at[each.shot] > ceiling.time) | (not board.is_used_up(each.shot)))
  })
}

fn Crowd.search<S: Scores>(self, edit ceilings: Ceilings, edit turn: Turn<S>) {
  (board, own, cell) = (turn.board, turn.own, turn.cell)
  matches = @hopeful(ceilings, turn)
  @raise(edit ceilings, turn, matches)
  var close_matches = List<Match>(), neighbors = List<Size>()
  for found in matches {
    ceiling = ceilings.get(found.shot)
    if ceiling.gain <= turn.partner_gain_to_beat(found) and not turn.wants_spare(found) { continue }

    match @close_to(board, found.shot, cell) {
      :nothing => {
        if turn.wants_spare(found) { turn.offer_spare(found) }
        is_still_clear = @shrunk_at[own] <= ceiling.clear_time
        most = if is_still_clear { ceiling.clear_gain } else { ceiling.gain }
        if most > turn.partner_gain_to_beat(found) {
          ceilings.put(found.shot, @try_all(edit turn, found))
        }
      }
      :one(neighbor) => {
        close_matches.push(found)
        neighbors.push(neighbor)
      }
      :several => {}
    }
  }

  @try_neighbors(edit turn, close_matches, neighbors)
}

pub Crowd is Finder {
  // Its turns are too short to be worth sharing among the cores.
  fn prepare<S: Scores>(
    edit self,
    _board: Board,
    _puzzle: Puzzle<S>,
    _standings: Standings,
    _cells: [Size],
  ) {}

  // A turn goes through the cell's whole shortlist.
  fn look_ahead(self, standings: Standings, cell: Size) { standings.shortlists[cell].prefetch() }

  fn best_offer<S: Scores>(
    edit self,
    board: Board,
    puzzle: Puzzle<S>,
    standings: Standings,
    cell: Size,
  ) -> Offer? {
    own = board.shot_in(cell)
    (shortlist, own_score) = (standings.shortlists[cell], standings.own_scores[cell])

    // Ceilings take memory, and many screenshots are only in cells that want no other.
    if @ceilings[own] is none and shortlist.filter(each => each.score < own_score).is_empty() {
      return none
    }

    var turn = Turn.new(board, puzzle, standings, cell)
    var ceilings = @ceilings[own].take() else Ceilings.new(board.holders.size)
    @search(edit ceilings, edit turn)
    @ceilings[own] = ceilings
    turn.best
  }

  fn note_swap(edit self, board: Board, cell: Size, own: Size, swap: Swap) {
    @time += 1
    if swap.partner is some(partner) { @refill(board, partner, swap.shot, own) }
    @refill(board, cell, own, swap.shot)
  }
}
