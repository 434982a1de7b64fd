// Why the vector scores equal the plain ones.
part of scores

// The sum of c², for a cell's first `count` bytes.
spec fn cell_sum(cell: Thumbnail, count: Int) -> Int {
  require 0 <= count <= byte_count
  claim 0 <= result <= count * 255 * 255

  if count == 0 {
    0
  } else {
    cell_sum(cell, count - 1) + cell[count - 1] * cell[count - 1]
  }
}

// The sum of s × (s - 256), for a crop's first `count` bytes.
spec fn crop_sum(crop: Thumbnail, count: Int) -> Int {
  require 0 <= count <= byte_count
  claim -count * 255 * 256 <= result <= 0

  if count == 0 {
    0
  } else {
    crop_sum(crop, count - 1) + crop[count - 1] * (crop[count - 1] - 256)
  }
}

spec fn are_sums_of(screenshot: Screenshot, sums: CropSums) -> Bool {
  every i in 0..crop_count {
    sums[i] == crop_sum(screenshot.crops[i].thumbnail, byte_count)
  }
}

// The most that a step can add to a lane, or take from it.
const max_products = 4 * 255 * 128

spec fn product(unsigned: u8, signed: Int) -> Int {
  require -128 <= signed < 128
  claim -255 * 128 <= result <= 255 * 128

  unsigned * signed
}

spec fn lane_products(crops: [u8; 4 * lanes], cells: [u8; 4 * lanes], lane: Int) -> Int {
  require 0 <= lane < lanes
  claim -max_products <= result <= max_products

  product(crops[4 * lane], i8.wrap(cells[4 * lane]))
    + product(crops[4 * lane + 1], i8.wrap(cells[4 * lane + 1]))
    + product(crops[4 * lane + 2], i8.wrap(cells[4 * lane + 2]))
    + product(crops[4 * lane + 3], i8.wrap(cells[4 * lane + 3]))
}

// The sum of s × (c - 128), for the four bytes of one step.
spec fn step_products(crop: Thumbnail, cell: Thumbnail, step: Int) -> Int {
  require 0 <= step < steps
  claim -max_products <= result <= max_products

  product(crop[4 * step], cell[4 * step] - 128)
    + product(crop[4 * step + 1], cell[4 * step + 1] - 128)
    + product(crop[4 * step + 2], cell[4 * step + 2] - 128)
    + product(crop[4 * step + 3], cell[4 * step + 3] - 128)
}

// The same for the first `count` steps.
spec fn mixed_sum(crop: Thumbnail, cell: Thumbnail, count: Int) -> Int {
  require 0 <= count <= steps
  claim -count * max_products <= result <= count * max_products

  if count == 0 {
    0
  } else {
    mixed_sum(crop, cell, count - 1) + step_products(crop, cell, count - 1)
  }
}

// The formula at the top of scores.stet, for the first `count` steps.
proof fn sums_give_score(cell: Thumbnail, crop: Thumbnail, count: Int) {
  require 0 <= count <= steps
  claim thumbnail.squared_error(cell, crop, 4 * count)
    == cell_sum(cell, 4 * count) + crop_sum(crop, 4 * count) - 2 * mixed_sum(crop, cell, count)

  if count > 0 { sums_give_score(cell, crop, count - 1) }
}

// The best score of the first `count` crops, without the cell's own sum.
spec fn best_so_far(screenshot: Screenshot, cell: Thumbnail, count: Int) -> Int {
  require 0 <= count <= crop_count

  if count == 0 {
    i32.max_value()
  } else {
    screenshot.lowest_score(cell, count) - cell_sum(cell, byte_count)
  }
}

// Whether a vector has the first `count` crops' bytes for one step of a Spread.
spec fn has_step(vector: [u8; 4 * lanes], screenshot: Screenshot, step: Int, count: Int) -> Bool {
  require 0 <= step < steps / 2, 0 <= count <= crop_count

  every crop in 0..count {
    every k in 0..8 {
      vector[8 * crop + k] == screenshot.crops[crop].thumbnail[8 * step + k]
    }
  }
}

spec fn is_spread_of(screenshot: Screenshot, crops: Spread) -> Bool {
  every step in 0..steps / 2 { has_step(crops[step], screenshot, step, crop_count) }
}

spec fn are_all_sums_of(screenshots: [Screenshot], sums: [CropSums]) -> Bool {
  sums.size == screenshots.size
    and every shot, screenshot in screenshots { are_sums_of(screenshot, sums[shot]) }
}

// Whether a group's lane has a cell's bytes for the first `count` steps.
spec fn has_lane(
  centered: [[u8; 4 * lanes]; steps * vectors],
  index: Int,
  cell: Thumbnail,
  count: Int,
) -> Bool {
  require 0 <= index < group_size, 0 <= count <= steps

  every step in 0..count {
    every k in 0..4 {
      i8.wrap(centered[step * vectors + index / lanes][4 * (index % lanes) + k])
        == cell[4 * step + k] - 128
    }
  }
}

// Whether one crop's sums are right for the first `count` steps.
spec fn has_sums(
  sums: GroupSums,
  cells: [Thumbnail],
  screenshot: Screenshot,
  crop: Int,
  count: Int,
) -> Bool {
  require cells.size <= group_size, 0 <= crop < crop_count, 0 <= count <= steps

  every i, cell in cells {
    sums[crop * vectors + i / lanes][i % lanes]
      == mixed_sum(screenshot.crops[crop].thumbnail, cell, count)
  }
}

// What a table has to have for a screenshot, or for a place beyond the last one.
spec fn entry(screenshots: [Screenshot], shot: Int, cell: Thumbnail) -> Int {
  claim is_entry(result)

  if screenshots.get(shot) is some(screenshot) { screenshot.score(cell) } else { i32.max_value() }
}

spec fn thumbnails_of(probes: [Probe], cells: [Size]) -> [Thumbnail] {
  cells.map(cell => if probes.get(cell) is some(probe) { probe.cell } else { [0; byte_count] })
}

spec fn is_group_of(cells: [Thumbnail], index: Int, group: Group) -> Bool {
  index >= 0
    and group.cells.size == min(group_size, cells.size - index * group_size)
    and every i, cell in group.cells { cell == cells[index * group_size + i] }
}

spec fn are_groups_of(cells: [Thumbnail], groups: [Group]) -> Bool {
  groups.size == cells.size.ceil_div(group_size)
    and every index, group in groups { is_group_of(cells, index, group) }
}

// Whether one of a table's pages is filled in.
spec fn has_page(
  scores: [i32],
  number: Int,
  screenshots: [Screenshot],
  cells: [Thumbnail],
) -> Bool {
  size = cells.size * page_width
  0 <= number * size and number * size + size <= scores.size and every i in 0..size {
    scores[number * size + i]
      == entry(screenshots, number * page_width + i % page_width, cells[i / page_width])
  }
}

proof fn page_is_added(
  before: [i32],
  after: [i32],
  number: Int,
  screenshots: [Screenshot],
  cells: [Thumbnail],
) {
  spec size = cells.size * page_width
  spec first = number * page_width

  require 0 <= first < screenshots.size,
    before.size == after.size,
    number * size + size <= after.size
  require every done in 0..number { has_page(before, done, screenshots, cells) }
  require every i in 0..number * size { after[i] == before[i] }
  require every i, score in after[number * size..number * size + size] {
    score == entry(
      screenshots[first..min(first + page_width, screenshots.size)],
      i % page_width,
      cells[i / page_width],
    )
  }

  claim every done in 0..number + 1 { has_page(after, done, screenshots, cells) }

  prove every done in 0..number { has_page(after, done, screenshots, cells) } by {
    prove done * size + size <= number * size
  }
}

proof fn page_has_entry(
  table: Table,
  screenshots: [Screenshot],
  cells: [Thumbnail],
  row: Int,
  shot: Int,
) {
  require table.row_count == cells.size,
    0 <= row < cells.size,
    0 <= shot < table.page_count * page_width
  require has_page(table.scores, shot / page_width, screenshots, cells)
  claim table.at(row, shot) is some(score) and score == entry(screenshots, shot, cells[row])
}

spec fn is_entry(score: Int) -> Bool {
  0 <= score <= thumbnail.max_score or score == i32.max_value()
}

// Whether the matches have every screenshot before `end` that's below the limit.
spec fn leaves_none_out(table: Table, row: Int, limit: Int, matches: [Match], end: Int) -> Bool {
  every shot in 0..end {
    if table.at(row, shot) is some(score) and score < limit {
      any found in matches { found.shot == shot }
    }
  }
}

// Whether a scan has dealt with just the screenshots before `end`.
spec fn has_scanned(table: Table, row: Int, limit: Int, matches: [Match], end: Int) -> Bool {
  are_in_order(matches)
    and leaves_none_out(table, row, limit, matches, end)
    and every found in matches {
      found.shot < end and table.at(row, found.shot) == found.score
    }
}

proof fn scan_skips(table: Table, row: Int, limit: Int, matches: [Match], from: Int, to: Int) {
  require from <= to, has_scanned(table, row, limit, matches, from)
  require every shot in from..to { table.at(row, shot) is some(score) and score >= limit }
  claim has_scanned(table, row, limit, matches, to)
}
