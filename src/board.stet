// Which screenshot is in which cell. Every change goes through `put` and `clear`, so the searches
// that use a board can't break its limits, whatever they try.
import ./geometry { Offset, Rect, Side }

pub type Uses = Int where it >= 1

pub data Limits {
  max_uses: Uses,
  distance: Offset,  // two tiles of one screenshot have to be more than this many pixels apart
}

pub type Board {
  pub readonly areas: List<Rect>,
  pub readonly limits: Limits,
  pub readonly shots: List<Size?>,         // each cell's screenshot
  pub readonly holders: List<List<Size>>,  // each screenshot's cells
  pub readonly pins: List<Size> = [],      // the screenshots that the first cells are pinned to
}
  claim @shots.size == @areas.size
  // A pinned cell never changes.
  claim @pins.size <= @shots.size and every cell, shot in @pins { @shots[cell] == shot }
  // No screenshot is used too often.
  claim every shot in 0..@holders.size { @shots.count(each => each == shot) <= @limits.max_uses }
  // No screenshot repeats within the distance.
  claim every a in 0..@shots.size {
    every b in 0..@shots.size {
      if a != b and @shots[a] is not none and @shots[a] == @shots[b] {
        not @areas[a].is_within(@limits.distance, @areas[b])
      }
    }
  }
  // The lists of holders agree with the cells.
  claim every cell, shot in @shots {
    if shot is some(n) { n < @holders.size and @holders[n].has(cell) }
  }
  claim every shot, cells in @holders { cells.size == @shots.count(each => each == shot) }
  claim every shot, cells in @holders {
    every i, cell in cells {
      cell < @shots.size and @shots[cell] == shot and every j in 0..i { cells[j] != cell }
    }
  }

// Whether some cell that's at least `size` wide and high has the screenshot.
pub spec fn Board.shows(self, shot: Int, size: Side) -> Bool {
  any cell in 0..@shots.size { @shots[cell] == shot and @areas[cell].is_at_least(size) }
}

pub spec fn Board.is_full(self) -> Bool {
  every shot in @shots { shot is not none }
}

pub fn Board.new(take areas: List<Rect>, shot_count: Size, limits: Limits) -> Board {
  shots = List<Size?>.filled(areas.size, none)
  Board { areas, limits, shots, holders: List.filled(shot_count, List<Size>()) }
}

// The screenshot in a cell that's known to have one.
pub fn Board.shot_in(self, cell: Size) -> Size { @shots[cell] else panic("the cell is filled") }

pub fn Board.is_pinned(self, cell: Size) -> Bool { cell < @pins.size }

pub fn Board.is_roomy(self, cell: Size, size: Side) -> Bool {
  not @is_pinned(cell) and @areas[cell].is_at_least(size)
}

// Whether two cells are too close to show the same screenshot.
pub fn Board.are_close(self, a: Size, b: Size) -> Bool {
  @areas[a].is_within(@limits.distance, @areas[b])
}

pub fn Board.is_used_up(self, shot: Size) -> Bool { @holders[shot].size >= @limits.max_uses }

// Whether the screenshot may be used once more, in this cell.
pub fn Board.allows(self, cell: Size, shot: Size) -> Bool {
  not @is_used_up(shot) and @holders[shot].all(holder => not @are_close(cell, holder))
}

pub fn Board.put(edit self, cell: Size, shot: Size) {
  require @shots[cell] is none, @allows(cell, shot)

  @shots[cell] = shot
  @holders[shot].push(cell)
}

// Puts a screenshot in the first cell that isn't pinned, for good.
pub fn Board.pin(edit self, shot: Size) {
  // allow(slow-guard): put rechecks the limits, which costs far less than the choice did.
  @put(@pins.size, shot)
  @pins.push(shot)
}

pub fn Board.clear(edit self, cell: Size) {
  require not @is_pinned(cell)

  shot = @shots[cell] else return
  @shots[cell] = none
  at = @holders[shot].find(cell) else panic("a filled cell is among its screenshot's holders")
  _ = @holders[shot].remove(at)
}
