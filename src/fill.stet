// Finds a first arrangement.
import parallel
import ./board { Board }
import ./geometry { Side }
import ./puzzle { Puzzle }
import ./repair
import ./scores { Match, Scores, Table }
import ./shortlist { Shortlist }

pub type NoFit = too_many_favorites | pins_break_limits | too_few_screenshots | repeats_too_close

// A cell picks this many screenshots, since others in its batch may take the best ones first.
const pick_count = 8

// `picks` has the best matches that the limits allowed in a cell. The best comes first, and equal
// ones keep their order.
data Choice { picks: List<Match>, shortlist: Shortlist }

simd fn choose(board: Board, cell: Size, table: Table, row: Size) -> Choice {
  claim result.shortlist.is_right(table, row)

  var picks = List<Match>()
  (seen, limit) = table.scan(row, i32.max_value(), found => {
    if board.allows(cell, found.shot) {
      picks.truncate(pick_count - 1)
      picks.insert(picks.count(pick => pick.score <= found.score), found)
    }

    if picks.size == pick_count { picks[pick_count - 1].score } else { i32.max_value() }
  })

  Choice { picks, shortlist: Shortlist.new(seen, limit) }
}

fn Choice.best_allowed(self, board: Board, cell: Size) -> Size? {
  pick = try @picks.first_where(each => board.allows(cell, each.shot))
  Size(pick.shot)
}

// Gives each of these empty cells in turn the best screenshot that's allowed, if there is one.
fn place_best(edit board: Board, cells: [Size], table: Table, edit shortlists: [Shortlist]) {
  claim every shot: Size, size: Side {
    if (old board).shows(shot, size) { board.shows(shot, size) }
  }

  var choices = parallel.filled_by(cells.size, row => choose(board, cells[row], table, row))
  for row, cell in cells {
    // Filling a cell never allows more, so the first pick that's still allowed is the best of all.
    edit choice = choices[row]
    if choice.picks.size == pick_count and choice.best_allowed(board, cell) is none {
      choice = choose(board, cell, table, row)
    }

    // allow(slow-guard): put rechecks the limits, which costs far less than the choice did.
    if choice.best_allowed(board, cell) is some(shot) { board.put(cell, shot) }
    swap(edit shortlists[cell], edit choice.shortlist)
  }
}

// Puts each favorite in the free roomy cell that it matches best. No limit can forbid a first use.
fn place_favorites<S: Scores>(edit board: Board, puzzle: Puzzle<S>) {
  claim puzzle.favorites.are_shown(board)

  var free =
    puzzle.cells_by_importance().filter(cell => board.is_roomy(cell, puzzle.favorites.size))
  in_order = puzzle.favorites.shots.keys().sorted()
  for i, shot in in_order {
    invariant board.areas == old board.areas
    invariant every cell in free {
      cell < board.areas.size and board.areas[cell].is_at_least(puzzle.favorites.size)
    }

    invariant every done in in_order[..i] { board.shows(done, puzzle.favorites.size) }

    at = puzzle.scores.of_shot(shot, free).find_min_by(score => score)
      else panic("the favorites fit")

    // allow(slow-guard): put rechecks the limits, which costs far less than the choice did.
    board.put(free.remove(at), shot)
  }
}

// Gives every cell a screenshot. After the pins and the favorites, the most important cells choose
// first. It notes their shortlists on the way, so that the swaps needn't score those cells again.
pub fn fill<S: Scores>(puzzle: Puzzle<S>, edit shortlists: [Shortlist]) -> Board {
  claim if succeeds { puzzle.favorites.are_shown(result) }
  claim if succeeds {
    result.is_full()
      and result.areas == puzzle.areas
      and result.limits == puzzle.limits
      and result.pins == puzzle.pins
  }

  claim (fails NoFit.too_many_favorites) == (puzzle.favorites.shots.size > puzzle.roomy_count())
  claim if fails NoFit.too_few_screenshots {
    puzzle.scores.shot_count() * puzzle.limits.max_uses < puzzle.areas.size
  }

  if puzzle.favorites.shots.size > puzzle.roomy_count() { fail NoFit.too_many_favorites }
  if not puzzle.overpinned().is_empty() { fail NoFit.pins_break_limits }
  shot_count = puzzle.scores.shot_count()
  if shot_count < puzzle.areas.size.ceil_div(puzzle.limits.max_uses) {
    fail NoFit.too_few_screenshots
  }

  var board = Board.new(puzzle.areas, shot_count, puzzle.limits)
  for shot in puzzle.pins { board.pin(shot) }
  place_favorites(edit board, puzzle)
  free = puzzle.cells_by_importance().filter(cell => board.shots[cell] is none)
  var table = Table.new()
  for cells in free.chunks(puzzle.batch_size) {
    puzzle.scores.tabulate(cells, edit table)
    place_best(edit board, cells, table, edit shortlists)
  }

  if not repair.fill_gaps(edit board, puzzle.favorites).is_full { fail NoFit.repeats_too_close }
  board
}
