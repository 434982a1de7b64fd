// All that the searches know about a mosaic. Cells and screenshots are just numbers here.
import ./board { Limits }
import ./geometry { Rect }
import ./scores { Scores }

// The searches prepare this many cells at a time on all cores, and then give them their turns in
// order. The number makes no difference to the mosaic.
pub type BatchSize = Int where 1 <= it <= 1024

pub data Puzzle<S: Scores> {
  areas: List<Rect>,
  importance: List<Int>,  // what each cell's score is multiplied by
  scores: S,
  limits: Limits,
  favorites: Set<Size>,  // screenshots that have to appear
  batch_size: BatchSize = 256,
}

// The most important come first, and equal ones keep their order.
pub fn Puzzle.cells_by_importance(self) -> List<Size> {
  List<Size>.filled_by(@areas.size, cell => cell).sorted_by(cell => -@importance[cell])
}
