// Tells the user why the screenshots couldn't be arranged, and which option would help.
import ./failure { Failure }
import ./fill { NoFit }
import ./puzzle { Puzzle }
import ./shared_scores { SharedScores }

fn count_tiles(count: Int) -> Text { count.with_noun("tile", "tiles") }

// A complaint about each screenshot whose pins alone break a limit.
fn explain_pins(puzzle: Puzzle<SharedScores>, names: [Text]) -> List<Text> {
  puzzle.overpinned().map(shot => {
    if puzzle.is_pinned_too_often(shot) {
      "{names[shot]} is pinned more often than --max-uses allows"
    } else {
      "{names[shot]} is pinned twice within --distance"
    }
  })
}

fn explain_favorites(puzzle: Puzzle<SharedScores>) -> Text {
  (count, size, room) = (puzzle.favorites.shots.size, puzzle.favorites.size, puzzle.roomy_count())
  if size == 1 and puzzle.pins.is_empty() {
    return "{count} favorites can't fit in {count_tiles(room)}"
  }

  place = if puzzle.pins.is_empty() { "" } else { " outside the pins" }
  "the favorites can't fit{place} at --favorite-size {size}: {room} of {count} would"
}

pub fn explain(reason: NoFit, puzzle: Puzzle<SharedScores>, names: [Text]) -> Failure {
  cell_count = puzzle.areas.size
  message = match reason {
    :too_many_favorites => (explain_pins(puzzle, names) + [explain_favorites(puzzle)]).join("; ")
    :pins_break_limits => explain_pins(puzzle, names).join("; ")
    :too_few_screenshots => {
      needed = cell_count.ceil_div(puzzle.scores.shot_count())
      "too few screenshots for {count_tiles(cell_count)}: raise --max-uses to {needed}, or use larger tiles"
    }
    :repeats_too_close =>
      "found no way to keep repeats apart: lower --distance, or raise --max-uses"
  }

  Failure { trouble: :no_fit, message }
}
