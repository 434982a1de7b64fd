// Cells with the same thumbnail have the same scores. Flat colors and smooth skies have thousands
// of those, and then there may be room to keep every score, even with many screenshots.
import ./scores { Matcher, Scores, Table, few_shots }
import ./screenshot { Screenshot }
import ./thumbnail { Thumbnail }

// The matcher has each thumbnail once, and `places` says which of those each cell has.
pub type SharedScores { matcher: Matcher, places: List<u32> }

pub fn SharedScores.new(cells: [Thumbnail], screenshots: [Screenshot]) -> SharedScores {
  from screenshots

  var distinct = Map<Thumbnail, u32>(), places = List<u32>()
  for cell in cells {
    places.push(distinct.get_or_insert(cell, u32(distinct.size)))
  }

  // This keeps no more scores for each cell than a matcher does by itself.
  few = few_shots * cells.size / distinct.size
  SharedScores { matcher: Matcher.new(distinct.keys(), screenshots, few), places }
}

fn SharedScores.places_of(self, cells: [Size]) -> List<Size> {
  cells.map(cell => Size(@places[cell]))
}

pub SharedScores is Scores {
  fn shot_count(self) -> Size { @matcher.shot_count() }

  fn tabulate(self, cells: [Size], edit table: Table) {
    @matcher.tabulate(@places_of(cells), edit table)
  }

  fn of_shot(self, shot: Size, cells: [Size]) -> List<i32> {
    @matcher.of_shot(shot, @places_of(cells))
  }
}
