import random
import sim
import ./geometry { Rect }
import ./board { Limits }

type Edge = Int where 12 <= it <= 24
type Reach = Int where 2 <= it <= 4

// A grid of single pixels. Each cell, in a random order, has the first screenshot that's allowed.
fn first_fit(columns: Edge, rows: Edge, shot_count: Size, distance: Reach, seed: Int) -> Board {
  areas = List.filled_by(columns * rows, i => {
    Rect { x: i % columns, y: i / columns, width: 1, height: 1 }
  })

  var board = Board.new(areas, shot_count, Limits { max_uses: areas.size, distance })
  var cells = List<Size>.filled_by(areas.size, cell => cell), rng = random.new(seed)
  rng.shuffle(edit cells)
  shots = List<Size>.filled_by(shot_count, shot => shot)
  for cell in cells {
    if shots.first_where(shot => board.allows(cell, shot)) is some(shot) { board.put(cell, shot) }
  }

  board
}

fn gap_count(board: Board) -> Int { board.shots.count(shot => shot is none) }

test "a search that stays far from a full board soon gives up" (
  columns: Edge,
  rows: Edge,
  distance: Reach,
  seed: u16,
) {
  patience = 100
  var board = first_fit(columns, rows, 1 + Sim.below(distance * distance), distance, seed)
  gaps_before = gap_count(board)
  tries = fill_gaps(edit board, Favorites {}, patience).tries

  // Unless it closed a quarter of the gaps, a few times its patience was enough to tell.
  if gap_count(board) * 4 > gaps_before * 3 { expect tries <= 5 * patience }
}

test "a search that keeps gaining goes on, however long it takes" {
  patience = 100
  var board = first_fit(24, 24, 7, 2, 1)
  outcome = fill_gaps(edit board, Favorites {}, patience)
  expect outcome.is_full and outcome.tries > 2 * patience
}
