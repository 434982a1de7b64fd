import random
import ./samples { noise, plain_scores, screenshot_of }
import ./thumbnail

fn any_thumbnail(seed: Int) -> Thumbnail {
  picture = noise(8, 8, seed)
  thumbnail.of(picture, picture.bounds())
}

test "cells get the plain scores, whether or not they look alike and the scores are kept" {
  (shot_count, distinct_count) = (each(3, few_shots + 1), each(1, 3, 1000))
  var rng = random.new(shot_count)
  cells = List.filled_by(6, _ => any_thumbnail(rng.below(distinct_count)))
  screenshots = List.filled_by(shot_count, _ => screenshot_of(_ => any_thumbnail(rng.below(1000))))
  (scores, plain) = (SharedScores.new(cells, screenshots), plain_scores(cells, screenshots))

  asked: List<Size> = [5, 0, 3, 3, 1]
  for shot in 0..shot_count {
    expect scores.of_shot(shot, asked) == asked.map(cell => plain[cell][shot])
  }

  var table = Table.new()
  scores.tabulate(asked, edit table)
  for row, cell in asked {
    (matches, _) = table.scan(row, i32.max_value(), _ => i32.max_value())
    expect matches.map(found => found.score) == plain[cell]
  }
}
