// Fills the cells that were left with no allowed screenshot, by moving other tiles out of the way.
//
// Whether that can be done at all is a graph coloring problem, so this is a local search that may
// give up. It puts a screenshot in an empty cell, clears the tiles that forbid it, and goes on with
// those. It never clears a pin, or leaves a favorite without a roomy tile.
import random
import ./board { Board }
import ./favorites { Favorites }
import ./geometry { Side }

// The search gives up if this many tries don't reach its next goal.
const usual_patience = 50_000

// A goal is to close a tenth of the gaps, or at least one. A large board that can't be filled still
// loses a gap now and then, and would keep a search that settled for that going for minutes.
fn next_goal(gap_count: Size) -> Size { gap_count - gap_count.ceil_div(10) }

// A move that leaves more cells empty is made once in this many tries, to get out of a dead end.
const setback_odds = 200

// A gap can't get away through a pin, so such a move is likelier just after one was in the way.
const odds_after_pin = 4

// The cells to clear so that the screenshot is allowed in an empty one.
fn blockers(board: Board, cell: Size, shot: Size, edit rng: random.Rng) -> List<Size> {
  claim every blocker in result { board.holders[shot].has(blocker) }

  holders = board.holders[shot]
  close = holders.filter(holder => board.are_close(cell, holder))
  if close.is_empty() and board.is_used_up(shot) {
    [holders[rng.below(holders.size)]]
  } else {
    close
  }
}

// One of the screenshots with the fewest blockers in an empty cell.
fn least_blocked(board: Board, cell: Size, edit rng: random.Rng) -> Size {
  // Going through the cells in order takes half as long as following each screenshot's holders.
  var close_counts = List.filled(board.holders.size, 0)
  for other, held in board.shots {
    if held is some(shot) { close_counts[shot] += Int(board.are_close(cell, other)) }
  }

  var fewest = Int.max_value(), choices = List<Size>()
  for shot, close in close_counts {
    count = max(close, Int(board.is_used_up(shot)))
    if count < fewest {
      fewest = count
      choices.clear()
    }

    if count == fewest { choices.push(shot) }
  }

  rng.choice(choices) else panic("there are screenshots")
}

// Takes a screenshot out of some of its cells, and puts it in an empty one.
fn displace(edit board: Board, from: [Size], to: Size, shot: Size) {
  proved require every cell in from { cell < board.shots.size and board.shots[cell] == shot }
  claim board.shots.size == old board.shots.size and board.areas == old board.areas
  claim to < board.shots.size and board.shots[to] == shot
  claim every cell in 0..board.shots.size {
    if cell != to and not from.has(cell) { board.shots[cell] == (old board).shots[cell] }
  }

  claim every other: Size, size: Side {
    if other != shot and (old board).shows(other, size) { board.shows(other, size) }
  }

  for cell in from {
    invariant board.shots.size == old board.shots.size
    invariant every i in 0..board.shots.size {
      board.shots[i] == (old board).shots[i]
        or (board.shots[i] is none and (old board).shots[i] == shot and from.has(i))
    }

    board.clear(cell)
  }

  // allow(slow-guard): put rechecks the limits, which costs far less than the choice did.
  board.put(to, shot)
}

// Moves a favorite from its roomy cell to any other, which may leave new gaps. If that one has a
// favorite too, they trade.
fn reseat(edit board: Board, favorites: Favorites, from: Size, edit rng: random.Rng) {
  proved require from < board.areas.size and board.is_roomy(from, favorites.size)
  claim if favorites.are_shown(old board) { favorites.are_shown(board) }

  roomy = cells_where(board, cell => board.is_roomy(cell, favorites.size))
  to = rng.choice(roomy) else panic("the favorite's own cell is roomy")
  (shot, evicted) = (board.shot_in(from), board.shots[to])
  if evicted == shot { return }

  board.clear(from)
  board.clear(to)
  displace(edit board, blockers(board, to, shot, edit rng), to, shot)
  if evicted is some(other) and favorites.shots.has(other) {
    displace(edit board, blockers(board, from, other, edit rng), from, other)
  }
}

fn cells_where(board: Board, keep: fn(Size) -> Bool) -> List<Size> {
  List<Size>.filled_by(board.shots.size, cell => cell).filter(cell => keep(cell))
}

fn find_gaps(board: Board) -> List<Size> { cells_where(board, cell => board.shots[cell] is none) }

// `tries` counts the moves that were considered, whether or not they were made.
pub data Outcome { is_full: Bool, tries: Size }

pub fn fill_gaps(
  edit board: Board,
  favorites: Favorites,
  patience: Size = usual_patience,
) -> Outcome {
  claim if favorites.are_shown(old board) { favorites.are_shown(board) }
  claim if result.is_full { board.is_full() }

  var rng = random.new(0)  // The same pictures always make the same mosaic.
  var gaps = find_gaps(board), odds = setback_odds
  var goal = next_goal(gaps.size), tries_left = patience, tries: Size = 0
  while not gaps.is_empty() and tries_left > 0 {
    invariant if favorites.are_shown(old board) { favorites.are_shown(board) }
    invariant every cell, held in board.shots {
      if held is none { gaps.has(cell) }
    }

    tries_left -= 1
    tries += 1
    at = rng.below(gaps.size)
    is_bold = rng.below(replace(edit odds, setback_odds)) == 0
    shot = if is_bold {
      rng.below(board.holders.size)
    } else {
      least_blocked(board, gaps[at], edit rng)
    }

    cleared = blockers(board, gaps[at], shot, edit rng)
    if cleared.size > 1 and not is_bold { continue }
    if cleared.any(cell => board.is_pinned(cell)) {
      odds = odds_after_pin
      continue
    }

    if not favorites.allow_move(board, shot, cleared, gaps[at]) {
      // Otherwise a favorite that started in the wrong roomy cell could be in the way for good.
      if is_bold
          and cleared.first_where(cell => board.is_roomy(cell, favorites.size)) is some(seat) {
        reseat(edit board, favorites, seat, edit rng)
        gaps = find_gaps(board)
      }

      continue
    }

    displace(edit board, cleared, gaps.swap_remove(at), shot)
    prove every cell, held in board.shots {
      if held is none { gaps.has(cell) or cleared.has(cell) }
    }

    gaps.extend(cleared)
    if gaps.size <= goal { (goal, tries_left) = (next_goal(gaps.size), patience) }
  }

  Outcome { is_full: gaps.is_empty(), tries }
}
