// All that the searches know about a mosaic. Cells and screenshots are just numbers here.
import ./board { Limits }
import ./geometry { Rect }
import ./scores

pub data Puzzle {
  areas: List<Rect>,
  importance: List<Int>,  // what each cell's score is multiplied by
  scores: scores.Table,
  limits: Limits,
  favorites: Set<Size>,  // screenshots that have to appear
}

// The most important come first, and equal ones keep their order.
pub fn Puzzle.cells_by_importance(self) -> List<Size> {
  List<Size>.filled_by(@areas.size, cell => cell).sorted_by(cell => -@importance[cell])
}
