// Scores cells against every crop of the screenshots. A screenshot's score is that of its best
// crop.
//
// For a cell's bytes c and a crop's bytes s, the sum of (c - s)² is exactly
//
//     sum of c²  +  sum of s × (s - 256)  -  2 × sum of s × (c - 128)
//
// The first two sums belong to one side each, and are worked out once. The third multiplies
// unsigned bytes by signed ones, which recent processors do for a whole vector in one instruction.
// The wrapping operators only spare the guards, and the claims show that the scores are exact.
part proofs/scores

import masks
import parallel
import ./screenshot { Screenshot, crop_count }
import ./thumbnail { Score, Thumbnail, byte_count }

const lanes = 16

// A core scores this many screenshots at a time. An odd number of vectors keeps a table's rows from
// competing for the same places in the cache.
const page_width = 13 * lanes

// Every screenshot's score for a few cells. It's kept as pages, each with a row for every cell.
// Places beyond the last screenshot have the worst score that there is.
pub type Table { pub readonly row_count: Size = 0, page_count: Size = 0, scores: List<i32> = [] }
  claim @scores.size == @page_count * @row_count * page_width
  claim every score in @scores { is_entry(score) }

pub fn Table.new() -> Table { Table {} }

// What a row has for a screenshot, or none if that's outside the table.
pub spec fn Table.at(self, row: Int, shot: Int) -> i32? {
  if not 0 <= row < @row_count or not 0 <= shot < @page_count * page_width { return none }
  @scores.get((shot / page_width * @row_count + row) * page_width + shot % page_width)
}

// Builds a table one score at a time, from its row and its screenshot.
pub fn Table.filled_by(row_count: Size, shot_count: Size, score: fn(Size, Size) -> Score) -> Table {
  page_count = shot_count.ceil_div(page_width)
  scores = List.filled_by(page_count * row_count * page_width, i => {
    shot = i / page_width / row_count * page_width + i % page_width
    if shot < shot_count { i32(score(i / page_width % row_count, shot)) } else { i32.max_value() }
  })

  Table { row_count, page_count, scores }
}

pub data Match { shot: u32, score: i32 }

// Whether these are real scores, in the order of their screenshots, with none of those twice.
pub spec fn are_in_order(matches: [Match]) -> Bool {
  every i, found in matches {
    0 <= found.score <= thumbnail.max_score and every j in 0..i { matches[j].shot < found.shot }
  }
}

// Whether the matches are just the screenshots that score below the limit in a row.
pub spec fn Table.has_below(self, row: Int, limit: Int, matches: [Match]) -> Bool {
  (every found in matches { @at(row, found.shot) == found.score and found.score < limit })
    and leaves_none_out(self, row, limit, matches, @page_count * page_width)
}

// Goes along a row, and passes `visit` each screenshot that scores below the limit, which `visit`
// can lower. Returns the screenshots that are below the last limit, and that limit.
pub inline fn Table.scan(
  self,
  row: Size,
  first_limit: i32,
  visit: fn(Match) -> i32,
) -> (List<Match>, i32) {
  require row < @row_count
  claim are_in_order(result.0) and @has_below(row, result.1, result.0)

  var matches = List<Match>(), limit = first_limit
  matches.reserve(256)
  for page in 0..@page_count {
    start = (page * @row_count + row) * page_width
    scores = @scores[start..start + page_width]
    for vector in 0..page_width / lanes {
      invariant has_scanned(self, row, limit, matches, page * page_width + vector * lanes)

      at = vector * lanes
      @scores.prefetch(start + 2 * @row_count * page_width + at)
      var below = u64(masks.bitmask_x16(lane => scores[at + lane] < limit))
      spec limit_before = limit
      spec var from = 0
      while below != 0 {
        invariant 0 <= from <= lanes and limit <= limit_before
        invariant every k in 0..64 {
          has_bit(below, k) == (from <= k < lanes and scores[at + k] < limit_before)
        }

        invariant has_scanned(self, row, limit, matches, page * page_width + at + from)

        i = at + masks.first_set_bit(below)
        proof scan_skips(
          self,
          row,
          limit,
          matches,
          page * page_width + at + from,
          page * page_width + i,
        )
        if scores[i] < limit {
          found = Match { shot: u32(page * page_width + i), score: scores[i] }
          matches.push(found)
          limit = min(limit, visit(found))
        }

        spec from = i - at + 1
        below = masks.clear_first_set_bit(below)
      }
    }
  }

  matches.retain(found => found.score < limit)
  (matches, limit)
}

// Where the searches get their scores, since a table of them all would take hundreds of megabytes.
pub trait Scores {
  pure shot_count(self) -> Size

  // Replaces `table` with one that has a row for each of these cells, and reuses its memory.
  pure tabulate(self, cells: [Size], edit table: Table)

  // One screenshot's score in each of these cells.
  pure of_shot(self, shot: Size, cells: [Size]) -> List<i32>
}

// A cell's side of the sums. Its bytes stand for signed ones, so that they can be moved as words.
type Probe { centered: [u8; byte_count], own_sum: i32, cell: ProofOnly<Thumbnail> }
  claim every i in 0..byte_count { i8.wrap(@centered[i]) == @cell[i] - 128 }
  claim @own_sum == cell_sum(@cell, byte_count)

simd fn Probe.of(cell: Thumbnail) -> Probe {
  claim result.cell == cell

  var centered = [u8(0); byte_count], own_sum = i32(0)
  for i, byte in cell {
    centered[i] = byte -% 128
    own_sum +%= i32(byte) * i32(byte)
  }

  Probe { centered, own_sum, cell: proof_only(cell) }
}

// A screenshot's side of the sums, for each crop.
type CropSums = [i32; crop_count]

simd fn crop_sums(screenshot: Screenshot) -> CropSums {
  claim are_sums_of(screenshot, result)

  var sums = [i32(0); crop_count]
  for index, crop in screenshot.crops {
    var sum = i32(0)
    for i, byte in crop.thumbnail {
      invariant sum == crop_sum(crop.thumbnail, i)

      sum +%= i32(byte) * (i32(byte) - 256)
    }

    sums[index] = sum
  }

  sums
}

// A lane takes four bytes of its thumbnail in each step.
const steps = byte_count / 4

// With a sum for each crop, two vectors of cells are enough to keep the multipliers busy.
const vectors = 2
const group_size = vectors * lanes

// Up to 32 cells, side by side. Each lane has a different one, so nothing is ever added or compared
// across lanes. Lanes without a cell have zeros, and their scores are dropped.
type Group {
  centered: [[u8; 4 * lanes]; steps * vectors] = [[0; 4 * lanes]; steps * vectors],
  own_sums: [i32; group_size] = [0; group_size],
  cells: ProofOnly<List<Thumbnail>> = proof_only([]),
}
  claim @cells.size <= group_size
  claim every index, cell in @cells {
    @own_sums[index] == cell_sum(cell, byte_count) and has_lane(@centered, index, cell, steps)
  }

inline fn Group.add(edit self, index: Size, probe: Probe) {
  require index < group_size
  proved require index == @cells.size
  claim @cells == (old @cells) + [probe.cell]

  @own_sums[index] = probe.own_sum
  for step in 0..steps {
    invariant every i, cell in @cells { has_lane(@centered, i, cell, steps) }
    invariant has_lane(@centered, index, probe.cell, step)

    edit vector = @centered[step * vectors + index / lanes]
    vector.chunk(index % lanes, 4).copy_from(probe.centered.chunk(step, 4))
  }

  @cells = proof_only(@cells + [probe.cell])
}

fn Group.of(probes: [Probe], cells: [Size]) -> Group {
  require cells.size <= group_size
  claim result.cells.size == cells.size
  claim every i, cell in cells { cell < probes.size and result.cells[i] == probes[cell].cell }

  var group = Group {}
  for index, cell in cells { group.add(index, probes[cell]) }
  group
}

fn Group.all_of(probes: [Probe], cells: [Size]) -> List<Group> {
  claim every cell in cells { cell < probes.size }
  claim are_groups_of(thumbnails_of(probes, cells), result)

  var groups = List<Group>()
  for index in 0..cells.size.ceil_div(group_size) {
    invariant groups.size == index
    invariant every i in 0..min(index * group_size, cells.size) { cells[i] < probes.size }
    invariant every i, group in groups { is_group_of(thumbnails_of(probes, cells), i, group) }

    groups.push(Group.of(probes, cells.chunk_up_to(index, group_size)))
  }

  groups
}

inline fn add_products(edit sums: [i32; lanes], crops: [u8; 4 * lanes], cells: [u8; 4 * lanes]) {
  claim every lane in 0..lanes {
    sums[lane] == i32.wrap((old sums)[lane] + lane_products(crops, cells, lane))
  }

  for lane in 0..lanes {
    sums[lane] +%= i32(crops[4 * lane]) * i32(i8.wrap(cells[4 * lane]))
      + i32(crops[4 * lane + 1]) * i32(i8.wrap(cells[4 * lane + 1]))
      + i32(crops[4 * lane + 2]) * i32(i8.wrap(cells[4 * lane + 2]))
      + i32(crops[4 * lane + 3]) * i32(i8.wrap(cells[4 * lane + 3]))
  }
}

// Four of a crop's bytes, in every lane.
inline fn repeat_four(crop: Thumbnail, step: Size) -> [u8; 4 * lanes] {
  require step < steps
  claim every lane in 0..lanes {
    every k in 0..4 { result[4 * lane + k] == crop[4 * step + k] }
  }

  var repeated = [u8(0); 4 * lanes]
  word = crop.load_le32(4 * step)
  for lane in 0..lanes { repeated.store_le32(4 * lane, word) }
  repeated
}

// For each crop, a sum for each of a group's cells.
type GroupSums = [[i32; lanes]; crop_count * vectors]

inline fn Group.mixed_sums(self, screenshot: Screenshot) -> GroupSums {
  claim every crop in 0..crop_count { has_sums(result, @cells, screenshot, crop, steps) }

  var sums = [[i32(0); lanes]; crop_count * vectors]
  for step in 0..steps {
    invariant every crop in 0..crop_count { has_sums(sums, @cells, screenshot, crop, step) }

    for crop in 0..crop_count {
      invariant every other in 0..crop_count {
        has_sums(sums, @cells, screenshot, other, if other < crop { step + 1 } else { step })
      }

      repeated = repeat_four(screenshot.crops[crop].thumbnail, step)
      prove every i, cell in @cells {
        lane_products(repeated, @centered[step * vectors + i / lanes], i % lanes)
          == step_products(screenshot.crops[crop].thumbnail, cell, step)
      }

      add_products(edit sums[crop * vectors], repeated, @centered[step * vectors])
      add_products(edit sums[crop * vectors + 1], repeated, @centered[step * vectors + 1])
    }
  }

  sums
}

inline fn Group.scores(self, screenshot: Screenshot, own_sums: CropSums) -> [i32; group_size] {
  proved require are_sums_of(screenshot, own_sums)
  claim every i, cell in @cells { result[i] == screenshot.score(cell) }

  sums = @mixed_sums(screenshot)
  var scores = @own_sums
  for vector in 0..vectors {
    invariant every i, cell in @cells {
      scores[i] == if i < vector * lanes { screenshot.score(cell) } else { @own_sums[i] }
    }

    var best = [i32.max_value(); lanes]
    for crop in 0..crop_count {
      invariant every i, cell in @cells {
        if i / lanes == vector { best[i % lanes] == best_so_far(screenshot, cell, crop) }
      }

      prove every i, cell in @cells {
        own_sums[crop]
            - 2 * sums[crop * vectors + i / lanes][i % lanes]
            + cell_sum(cell, byte_count)
          == thumbnail.squared_error(cell, screenshot.crops[crop].thumbnail, byte_count)
      } by {
        sums_give_score(cell, screenshot.crops[crop].thumbnail, steps)
      }

      for lane in 0..lanes {
        best[lane] = min(best[lane], own_sums[crop] -% 2 *% sums[crop * vectors + vector][lane])
      }
    }

    for lane in 0..lanes { scores[vector * lanes + lane] +%= best[lane] }
  }

  scores
}

// Fills in the group's rows of one page.
simd fn Group.fill_rows(self, screenshots: [Screenshot], own_sums: [CropSums], edit rows: [i32]) {
  require screenshots.size <= page_width, rows.size <= group_size * page_width
  proved require rows.size == @cells.size * page_width, are_all_sums_of(screenshots, own_sums)
  claim every i, score in rows {
    score == entry(screenshots, i % page_width, @cells[i / page_width])
  }

  for shot, screenshot in screenshots {
    scores = @scores(screenshot, own_sums[shot])
    for row in 0..rows.size / page_width {
      invariant every r, cell in @cells {
        every done in 0..shot + Int(r < row) {
          rows[r * page_width + done] == entry(screenshots, done, cell)
        }
      }

      rows[row * page_width + shot] = scores[row]
    }
  }

  for row in 0..rows.size / page_width {
    invariant every r, cell in @cells {
      every done in 0..if r < row { page_width } else { screenshots.size } {
        rows[r * page_width + done] == entry(screenshots, done, cell)
      }
    }

    rows.chunk(row, page_width)[screenshots.size..].fill(i32.max_value())
  }
}

// Fills in one page. `groups` has these cells, in order.
fn fill_page(
  groups: [Group],
  screenshots: [Screenshot],
  own_sums: [CropSums],
  edit page: [i32],
  cells: ProofOnly<List<Thumbnail>>,
) {
  proved require are_groups_of(cells, groups), are_all_sums_of(screenshots, own_sums)
  proved require page.size == cells.size * page_width
  claim every i, score in page {
    score == entry(screenshots, i % page_width, cells[i / page_width])
  }

  for index, group in groups {
    invariant every i in 0..min(index * group_size * page_width, page.size) {
      page[i] == entry(screenshots, i % page_width, cells[i / page_width])
    }

    group.fill_rows(screenshots, own_sums, edit page.chunk_up_to(index, group_size * page_width))
  }
}

// Fills in a whole table, with a page at a time on each core.
fn fill_pages(
  groups: [Group],
  screenshots: [Screenshot],
  own_sums: [CropSums],
  row_count: Size,
  edit scores: [i32],
  cells: ProofOnly<List<Thumbnail>>,
) {
  proved require are_groups_of(cells, groups), are_all_sums_of(screenshots, own_sums)
  proved require cells.size == row_count, row_count > 0
  proved require scores.size == screenshots.size.ceil_div(page_width) * row_count * page_width
  proved require every score in scores { is_entry(score) }
  claim every score in scores { is_entry(score) }
  claim every number in 0..screenshots.size.ceil_div(page_width) {
    has_page(scores, number, screenshots, cells)
  }

  parallel.each_index(screenshots.size.ceil_div(page_width), number => {
    // Without these steps, the proof takes minutes to find.
    invariant every score in scores { is_entry(score) }
    invariant every done in 0..number { has_page(scores, done, screenshots, cells) }

    spec before = scores
    fill_page(
      groups,
      screenshots.chunk_up_to(number, page_width),
      own_sums.chunk_up_to(number, page_width),
      edit scores.chunk(number, row_count * page_width),
      cells,
    )

    // The new page is right, and it left the earlier ones alone.
    proof page_is_added(before, scores, number, screenshots, cells)
  })
}

// One screenshot's crops, side by side. Each has two lanes, which take eight of its bytes in each
// step.
type Spread = [[u8; 4 * lanes]; steps / 2]

inline fn spread(screenshot: Screenshot) -> Spread {
  claim is_spread_of(screenshot, result)

  var crops = [[u8(0); 4 * lanes]; steps / 2]
  for step in 0..steps / 2 {
    for index, crop in screenshot.crops {
      crops[step].store_le64(8 * index, crop.thumbnail.load_le64(8 * step))
    }
  }

  crops
}

// Eight of a cell's bytes, once for each crop.
inline fn repeat_eight(bytes: [u8; byte_count], step: Size) -> [u8; 4 * lanes] {
  require step < steps / 2
  claim every crop in 0..crop_count {
    every k in 0..8 { result[8 * crop + k] == bytes[8 * step + k] }
  }

  var repeated = [u8(0); 4 * lanes]
  word = bytes.load_le64(8 * step)
  for crop in 0..crop_count { repeated.store_le64(8 * crop, word) }
  repeated
}

inline fn Probe.score(
  self,
  crops: Spread,
  own_sums: CropSums,
  screenshot: ProofOnly<Screenshot>,
) -> i32 {
  proved require is_spread_of(screenshot, crops), are_sums_of(screenshot, own_sums)
  claim result == screenshot.score(@cell)

  var sums = [[i32(0); lanes]; 2]
  for step in 0..steps / 2 {
    invariant every lane in 0..lanes {
      -step * max_products <= sums[0][lane] <= step * max_products
        and -step * max_products <= sums[1][lane] <= step * max_products
    }

    invariant every crop in 0..crop_count {
      sums[0][2 * crop] + sums[0][2 * crop + 1] + sums[1][2 * crop] + sums[1][2 * crop + 1]
        == mixed_sum(screenshot.crops[crop].thumbnail, @cell, 2 * step)
    }

    repeated = repeat_eight(@centered, step)
    prove every crop in 0..crop_count {
      lane_products(crops[step], repeated, 2 * crop)
          == step_products(screenshot.crops[crop].thumbnail, @cell, 2 * step)
        and lane_products(crops[step], repeated, 2 * crop + 1)
          == step_products(screenshot.crops[crop].thumbnail, @cell, 2 * step + 1)
    }

    add_products(edit sums[step % 2], crops[step], repeated)
  }

  var halves = [i32(0); lanes], best = i32.max_value()
  for lane in 0..lanes { halves[lane] = sums[0][lane] +% sums[1][lane] }
  for crop in 0..crop_count {
    invariant best == best_so_far(screenshot, @cell, crop)

    proof sums_give_score(@cell, screenshot.crops[crop].thumbnail, steps)
    best = min(best, own_sums[crop] -% 2 *% (halves[2 * crop] +% halves[2 * crop + 1]))
  }

  @own_sum +% best
}

// Scores one screenshot in scattered cells, which it wouldn't pay to put side by side.
simd fn score_shot(
  screenshot: Screenshot,
  own_sums: CropSums,
  probes: [Probe],
  cells: [Size],
) -> List<i32> {
  proved require are_sums_of(screenshot, own_sums)
  claim result.size == cells.size
  claim every i, cell in cells {
    cell < probes.size and result[i] == screenshot.score(probes[cell].cell)
  }

  crops = spread(screenshot)
  var scores = List.filled(cells.size, i32(0))
  for index, cell in cells {
    if cells.get(index + 6) is some(soon) { probes.prefetch(soon) }
    scores[index] = probes[cell].score(crops, own_sums, proof_only(screenshot))
  }

  scores
}

// With this few screenshots, each has many tiles and moves all the time, so the swaps ask for the
// same scores again and again. Keeping them all takes just 2 KB a cell.
pub const few_shots = 512

// Works out scores from the thumbnails.
pub type Matcher {
  probes: List<Probe>,
  screenshots: [Screenshot],
  crop_sums: List<CropSums>,
  kept: List<List<i32>>,  // each screenshot's score in every cell, if there are few screenshots
}
  claim are_all_sums_of(@screenshots, @crop_sums) and @kept.size <= @screenshots.size
  claim every shot, scores in @kept {
    scores.size == @probes.size
      and every cell, probe in @probes { scores[cell] == @screenshots[shot].score(probe.cell) }
  }

// The plain score of a screenshot in a cell, if there are both.
pub spec fn Matcher.plain_score(self, cell: Int, shot: Int) -> Int? {
  probe = try @probes.get(cell)
  screenshot = try @screenshots.get(shot)
  screenshot.score(probe.cell)
}

pub fn Matcher.new(
  cells: [Thumbnail],
  screenshots: [Screenshot],
  few: Size = few_shots,
) -> Matcher {
  from screenshots
  claim result.screenshots == screenshots
  claim every cell in 0..cells.size {
    every shot, screenshot in screenshots {
      result.plain_score(cell, shot) == screenshot.score(cells[cell])
    }
  }

  probes = cells.map(cell => Probe.of(cell))
  sums = parallel.map(screenshots, screenshot => crop_sums(screenshot))
  all_cells = List<Size>.filled_by(cells.size, cell => cell)
  kept = parallel.filled_by(if screenshots.size <= few { screenshots.size } else { 0 }, shot => {
    score_shot(screenshots[shot], sums[shot], probes, all_cells)
  })

  Matcher { probes, screenshots, crop_sums: sums, kept }
}

pub Matcher is Scores {
  fn shot_count(self) -> Size { @screenshots.size }

  fn tabulate(self, cells: [Size], edit table: Table) {
    // Each row has the plain scores, and then the worst score that there is to the end of its page.
    claim table.row_count == cells.size
    claim table.page_count == @screenshots.size.ceil_div(page_width)
    claim every row, cell in cells {
      every shot in 0..@screenshots.size.round_up(page_width) {
        table.at(row, shot) is some(score)
          and score == (@plain_score(cell, shot) else i32.max_value())
      }
    }

    groups = Group.all_of(@probes, cells)
    spec thumbnails = thumbnails_of(@probes, cells)
    table.row_count = cells.size
    table.page_count = @screenshots.size.ceil_div(page_width)
    size = table.page_count * cells.size * page_width
    table.scores.truncate(size)
    table.scores.grow_to(size, 0)
    if cells.is_empty() { return }

    fill_pages(
      groups,
      @screenshots,
      @crop_sums,
      cells.size,
      edit table.scores,
      proof_only(thumbnails),
    )

    prove every row in 0..cells.size {
      every shot in 0..@screenshots.size.round_up(page_width) {
        table.at(row, shot) is some(score) and score == entry(@screenshots, shot, thumbnails[row])
      }
    } by {
      page_has_entry(table, @screenshots, thumbnails, row, shot)
    }
  }

  fn of_shot(self, shot: Size, cells: [Size]) -> List<i32> {
    // The scores are the plain ones, whether they were kept or are worked out now.
    claim result.size == cells.size
    claim every i, cell in cells { @plain_score(cell, shot) == Int(result[i]) }

    if cells.is_empty() { return [] }
    if @kept.get(shot) is some(scores) { return cells.map(cell => scores[cell]) }
    score_shot(@screenshots[shot], @crop_sums[shot], @probes, cells)
  }
}
