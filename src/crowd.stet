// Finds a cell's best swap when each screenshot has too many tiles to try them all as partners.
//
// A swap's gain is the cell's part plus its partner's. The partner's part doesn't depend on the
// cell, but only on the screenshot that it would get. So for two screenshots, one ceiling on that
// part serves all of their tiles, and it rules out nearly every swap between them.
import ./board { Board }
import ./ceilings { Ceiling, Ceilings }
import ./offer { Offer, Swap }
import ./puzzle { Puzzle }
import ./scores { Match, Scores }
import ./spacing { Close, Spacing }
import ./standings { Standings }

// Times are counts of the changes to cells so far.
pub type Crowd {
  ceilings: List<Ceilings?>,  // for taking each screenshot, once a cell has wanted to give it up
  spacings: List<Spacing>,
  filled_at: List<Int>,  // when each cell got its screenshot
  grown_at: List<Int>,   // when each screenshot last got a tile
  shrunk_at: List<Int>,  // when it last lost one
  time: Int = 0,
}

// The board has to be full.
pub fn Crowd.new(board: Board) -> Crowd {
  (cell_count, shot_count) = (board.shots.size, board.holders.size)
  var spacings = List.filled(shot_count, Spacing.new())
  for cell in 0..cell_count { spacings[board.shot_in(cell)].add(cell, board.areas) }
  Crowd {
    ceilings: List.filled(shot_count, none),
    spacings,
    filled_at: List.filled(cell_count, 0),
    grown_at: List.filled(shot_count, 0),
    shrunk_at: List.filled(shot_count, 0),
  }
}

// This has to follow each change to the board. `before` is the screenshot that the cell had.
pub fn Crowd.note_change(edit self, board: Board, cell: Size, before: Size) {
  shot = board.shot_in(cell)
  @spacings[before].remove(cell, board.areas)
  @spacings[shot].add(cell, board.areas)
  @time += 1
  @filled_at[cell] = @time
  @grown_at[shot] = @time
  @shrunk_at[before] = @time
}

// One cell's search, and the best offer that it has found so far.
type Turn<S: Scores> {
  board: read Board,
  puzzle: read Puzzle<S>,
  standings: read Standings,
  cell: Size,
  own: Size,
  is_needed: Bool,  // whether its screenshot is a favorite that has no other roomy tile
  best: Offer? = none,
}

// What the partner has to gain more than, for this match to be the best. In a tie, the first
// screenshot wins.
fn Turn.gain_to_beat(self, found: Match) -> Int {
  total = if @best is some(best) { best.gain - Int(found.shot < best.swap.shot) } else { 0 }
  total - @standings.gain_at(@cell, found.score)
}

// Whether the cell would do best by a spare use of this match, as long as none of its tiles is
// close.
fn Turn.wants_spare(self, found: Match) -> Bool {
  not @is_needed and not @board.is_used_up(found.shot) and @gain_to_beat(found) < 0
}

fn Turn.offer_spare(edit self, found: Match) {
  swap = Swap { shot: found.shot, partner: none }
  @best = Offer { swap, gain: @standings.gain_at(@cell, found.score), score: found.score }
}

// The trade has to keep its distances, and beat the best so far. A pin or a favorite may forbid it.
fn Turn.offer_trade(edit self, found: Match, partner: Size, partner_score: i32) {
  favorites = @puzzle.favorites
  if @board.is_pinned(partner) { return }
  if @is_needed and not @board.is_roomy(partner, favorites.size) { return }
  if not favorites.allow_move(@board, found.shot, [partner], @cell) { return }

  gain = @standings.gain_at(@cell, found.score) + @standings.gain_at(partner, partner_score)
  @best = Offer {
    swap: Swap { shot: found.shot, partner },
    gain,
    score: found.score,
    partner_score,
  }
}

fn Crowd.close_to(self, board: Board, shot: Size, cell: Size) -> Close {
  @spacings[shot].close_to(board.areas[cell], board.limits.distance)
}

// Raises these matches' ceilings to cover the tiles that they've got since.
fn Crowd.raise<S: Scores>(self, edit ceilings: Ceilings, turn: Turn<S>, matches: [Match]) {
  var newcomers = List<Size>()
  for Match { shot, .. } in matches {
    ceiling = ceilings.get(shot)
    if @grown_at[shot] <= ceiling.time { continue }

    // A board lists a screenshot's tiles in the order that they came.
    for holder in reverse turn.board.holders[shot] {
      if @filled_at[holder] <= ceiling.time { break }
      newcomers.push(holder)
    }

    ceilings.put(shot, Ceiling { ..ceiling, time: @time })
  }

  for i, score in turn.puzzle.scores.of_shot(turn.own, newcomers) {
    (shot, gain) = (turn.board.shot_in(newcomers[i]), turn.standings.gain_at(newcomers[i], score))
    ceiling = ceilings.get(shot)
    if gain > ceiling.clear_gain {
      ceilings.put(shot, Ceiling { ..ceiling, gain: max(ceiling.gain, gain), clear_gain: gain })
    }
  }
}

// Tries each tile of a match, none of which is close to the cell. Returns the ceiling that it
// found.
fn Crowd.try_all<S: Scores>(self, edit turn: Turn<S>, found: Match) -> Ceiling {
  partners = turn.board.holders[found.shot]
  var ceiling = Ceiling { time: @time, clear_time: @time }, to_beat = turn.gain_to_beat(found)
  for i, score in turn.puzzle.scores.of_shot(turn.own, partners) {
    (partner, gain) = (partners[i], turn.standings.gain_at(partners[i], score))
    ceiling.gain = max(ceiling.gain, gain)
    if gain > to_beat {
      if turn.board.is_pinned(partner) or @close_to(turn.board, turn.own, partner) is not :nothing {
        continue
      }

      turn.offer_trade(found, partner, score)
      to_beat = turn.gain_to_beat(found)
    }

    ceiling.clear_gain = max(ceiling.clear_gain, gain)
  }

  ceiling
}

// Tries matches that have just one tile close to the cell, so that only that one can be the
// partner.
fn Crowd.try_neighbors<S: Scores>(self, edit turn: Turn<S>, matches: [Match], partners: [Size]) {
  for i, score in turn.puzzle.scores.of_shot(turn.own, partners) {
    if turn.standings.gain_at(partners[i], score) > turn.gain_to_beat(matches[i])
        and @close_to(turn.board, turn.own, partners[i]) == :one(turn.cell) {
      turn.offer_trade(matches[i], partners[i], score)
    }
  }
}

// The matches that may give a swap, or whose ceilings are out of date. That's usually just a few.
fn Crowd.hopeful<S: Scores>(self, ceilings: Ceilings, turn: Turn<S>) -> List<Match> {
  (board, standings, cell) = (turn.board, turn.standings, turn.cell)
  own_score = standings.own_scores[cell]
  standings.shortlists[cell].filter(each => {
    ceiling = ceilings.get(each.shot)
    may_gain = standings.gain_at(cell, each.score) + ceiling.gain > 0
    (each.score < own_score)
      & (may_gain | (@grown_at[each.shot] > ceiling.time) | (not board.is_used_up(each.shot)))
  })
}

fn Crowd.search<S: Scores>(self, edit ceilings: Ceilings, edit turn: Turn<S>) {
  matches = @hopeful(ceilings, turn)
  @raise(edit ceilings, turn, matches)
  var close_matches = List<Match>(), neighbors = List<Size>()
  for found in matches {
    ceiling = ceilings.get(found.shot)
    if ceiling.gain <= turn.gain_to_beat(found) and not turn.wants_spare(found) { continue }

    match @close_to(turn.board, found.shot, turn.cell) {
      :nothing => {
        if turn.wants_spare(found) { turn.offer_spare(found) }
        is_still_clear = @shrunk_at[turn.own] <= ceiling.clear_time
        most = if is_still_clear { ceiling.clear_gain } else { ceiling.gain }
        if most > turn.gain_to_beat(found) { ceilings.put(found.shot, @try_all(edit turn, found)) }
      }
      :one(neighbor) => {
        close_matches.push(found)
        neighbors.push(neighbor)
      }
      :several => {}
    }
  }

  @try_neighbors(edit turn, close_matches, neighbors)
}

// The swap that gains the most for a cell, of those for the better screenshots in its shortlist. In
// a tie it's the first screenshot's, and a spare use comes before that one's tiles.
pub fn Crowd.best_offer<S: Scores>(
  edit self,
  board: Board,
  puzzle: Puzzle<S>,
  standings: Standings,
  cell: Size,
) -> Offer? {
  own = board.shot_in(cell)
  (shortlist, own_score) = (standings.shortlists[cell], standings.own_scores[cell])

  // Ceilings take memory, and many screenshots are only in cells that want no other.
  if @ceilings[own] is none and shortlist.filter(each => each.score < own_score).is_empty() {
    return none
  }

  var turn = Turn {
    board,
    puzzle,
    standings,
    cell,
    own,
    is_needed: puzzle.favorites.needs(board, own, [cell]),
  }

  var ceilings = @ceilings[own].take() else Ceilings.new(board.holders.size)
  @search(edit ceilings, edit turn)
  @ceilings[own] = ceilings
  turn.best
}
