// All that the searches know about a mosaic. Cells and screenshots are just numbers here.
import ./board { Limits }
import ./favorites { Favorites }
import ./geometry { Rect }
import ./scores { Scores }

// The searches prepare this many cells at a time on all cores, and then give them their turns in
// order. The number makes no difference to the mosaic.
pub type BatchSize = Int where 1 <= it <= 1024

pub data Puzzle<S: Scores> {
  areas: List<Rect>,
  importance: List<Int>,  // what each cell's score is multiplied by
  scores: S,
  limits: Limits,
  pins: List<Size> = [],  // the screenshots that the first cells always show
  favorites: Favorites = Favorites {},
  batch_size: BatchSize = 256,
}

// The cells that aren't pinned. The most important come first, and equal ones keep their order.
pub fn Puzzle.cells_by_importance(self) -> List<Size> {
  List<Size>
    .filled_by(@areas.size - @pins.size, i => @pins.size + i)
    .sorted_by(cell => -@importance[cell])
}

// How many favorites would fit.
pub fn Puzzle.roomy_count(self) -> Size {
  claim result
    == @areas[@pins.size..].count(area => min(area.width, area.height) >= @favorites.size)

  @areas[@pins.size..].count(area => area.is_at_least(@favorites.size))
}

pub fn Puzzle.is_pinned_too_often(self, shot: Size) -> Bool {
  @pins.count(each => each == shot) > @limits.max_uses
}

fn Puzzle.is_pinned_too_close(self, shot: Size) -> Bool {
  for a, pinned in @pins {
    if pinned != shot { continue }
    for b in 0..a {
      if @pins[b] == shot and @areas[a].is_within(@limits.distance, @areas[b]) { return true }
    }
  }

  false
}

// The screenshots whose pins alone break a limit, in order.
pub fn Puzzle.overpinned(self) -> List<Size> {
  Set.of(@pins)
    .keys()
    .sorted()
    .filter(shot => @is_pinned_too_often(shot) or @is_pinned_too_close(shot))
}
