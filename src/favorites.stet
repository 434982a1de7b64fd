// The favorites that aren't pinned. Each has to have a roomy tile.
import ./board { Board }
import ./geometry { Side }

// `size` is the least width and height of a roomy tile.
pub data Favorites { shots: Set<Size> = Set(), size: Side = 1 }

pub spec fn Favorites.are_shown(self, board: Board) -> Bool {
  every shot in @shots { board.shows(shot, @size) }
}

// Whether a screenshot is no favorite, or has a large enough tile outside these cells.
pub spec fn Favorites.can_spare(self, board: Board, shot: Size, cells: [Size]) -> Bool {
  not @shots.has(shot) or any cell in 0..board.shots.size {
    board.shots[cell] == shot and board.areas[cell].is_at_least(@size) and not cells.has(cell)
  }
}

// Whether a screenshot is a favorite that has no roomy tile but in these cells.
pub fn Favorites.needs(self, board: Board, shot: Size, cells: [Size]) -> Bool {
  claim result or @can_spare(board, shot, cells)

  @shots.has(shot)
    and not board.holders[shot].any(
      holder => board.is_roomy(holder, @size) and not cells.has(holder)
    )
}

// Whether a screenshot may give up some of its cells for another one.
pub fn Favorites.allow_move(self, board: Board, shot: Size, from: [Size], to: Size) -> Bool {
  board.is_roomy(to, @size) or not @needs(board, shot, from)
}
