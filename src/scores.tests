import random
import ./samples { plain_scores, screenshot_of }

fn noisy(edit rng: random.Rng) -> Thumbnail {
  var bytes = [u8(0); 192]
  bytes.copy_from(rng.bytes(192))
  bytes
}

// Returns a row of scores for each cell, which every way of scoring has to agree on.
fn compare(cells: [Thumbnail], screenshots: [Screenshot]) -> List<List<i32>> {
  matcher = Matcher.new(cells.reversed(), screenshots, few: 0)
  keeper = Matcher.new(cells.reversed(), screenshots, few: screenshots.size)
  numbers = List<Size>.filled_by(cells.size, row => cells.size - 1 - row)
  var table = Table.filled_by(2, 300, (_, _) => 7), rows = List.filled(cells.size, List<i32>())
  matcher.tabulate(numbers, edit table)
  for row in 0..cells.size {
    (matches, _) = table.scan(row, i32.max_value(), _ => i32.max_value())
    for shot, found in matches {
      expect found.shot == shot
      rows[row].push(found.score)
    }
  }

  for shot in 0..screenshots.size {
    expect matcher.of_shot(shot, numbers) == rows.map(row => row[shot])
    expect keeper.of_shot(shot, numbers) == rows.map(row => row[shot])
  }

  rows
}

test "fast scores equal plain ones" (cells: List<Thumbnail>, screenshots: List<Screenshot>) {
  expect compare(cells, screenshots) == plain_scores(cells, screenshots)
}

test "fast scores equal plain ones, on both sides of a vector's, a group's and a page's end" {
  (cell_count, shot_count) =
    each((0, 1), (1, 1), (3, 15), (32, 16), (33, 17), (65, 2), (2, 49), (2, 208), (3, 209))
  var rng = random.new(cell_count)
  cells = List.filled_by(cell_count, _ => noisy(edit rng))
  screenshots = List.filled_by(shot_count, _ => screenshot_of(_ => noisy(edit rng)))
  expect compare(cells, screenshots) == plain_scores(cells, screenshots)
}

test "the extreme colors don't overflow" {
  shades = [0, 1, 127, 128, 129, 254, 255]
  cells = shades.map(shade => [u8(shade); 192])
  scores = compare(cells, cells.map(cell => screenshot_of(_ => cell)))
  for cell, a in shades {
    for shot, b in shades { expect scores[cell][shot] == 192 * (a - b) * (a - b) }
  }
}

test "any one of the crops can be the best" {
  screenshots = List.filled_by(8, shot => screenshot_of(crop => [u8(Int(crop != shot) * 9); 192]))
  expect compare([[1; 192]], screenshots)[0] == [192; 8]
}
