// Scores every cell against every crop of every screenshot.
//
// For a cell's bytes c and a crop's bytes s, the sum of (c - s)² is exactly
//
//     sum of c²  +  sum of s × (s - 256)  -  2 × sum of s × (c - 128)
//
// The first two sums belong to one side each, and are worked out once. The third multiplies
// unsigned bytes by signed ones, which recent processors do for a whole vector in one instruction.
// Each lane has a different screenshot, so nothing is ever added or compared across lanes.
import parallel
import ./screenshot { Screenshot, crop_count }
import ./thumbnail { Thumbnail, byte_count }

const lanes = 16

// A lane takes four bytes of its thumbnail in each step.
const steps = byte_count / 4

// Enough separate sums to keep the multipliers busy, and few enough for AVX2's registers.
const crops_at_once = 4

// A block stays in the first-level cache while this many cells are scored against it.
const cells_at_once = 32

// For each cell, the score of each screenshot's best crop.
pub data Table { cell_count: Size, shot_count: Size, scores: List<i32> }
  where scores.size == cell_count * shot_count

pub fn Table.row(self, cell: Size) -> [i32] { @scores.chunk(cell, @shot_count) }

pub fn Table.get(self, cell: Size, shot: Size) -> Int { @row(cell)[shot] }

// Up to 16 screenshots, side by side. Lanes without one have zeros, and their scores are dropped.
type Block { bytes: [[u8; 4 * lanes]; crop_count * steps], own_sums: [[i32; lanes]; crop_count] }

fn Block.of(screenshots: [Screenshot]) -> Block {
  require screenshots.size <= lanes

  var block = Block {
    bytes: [[0; 4 * lanes]; crop_count * steps],
    own_sums: [[0; lanes]; crop_count],
  }

  for lane, screenshot in screenshots {
    for index, crop in screenshot.crops {
      for i, byte in crop.thumbnail {
        block.bytes[index * steps + i / 4][4 * lane + i % 4] = byte
        block.own_sums[index][lane] += i32(byte) * (i32(byte) - 256)
      }
    }
  }

  block
}

// A cell's side of the sums.
type Probe { centered: [i8; byte_count], own_sum: i32 }

fn Probe.of(cell: Thumbnail) -> Probe {
  var probe = Probe { centered: [0; byte_count], own_sum: 0 }
  for i, byte in cell {
    probe.centered[i] = i8(Int(byte) - 128)
    probe.own_sum += i32(byte) * i32(byte)
  }

  probe
}

inline fn add_products(edit sums: [i32; lanes], bytes: [u8; 4 * lanes], probe: Probe, step: Size) {
  require step < steps

  for lane in 0..lanes {
    sums[lane] +%= i32(bytes[4 * lane]) * i32(probe.centered[4 * step])
      + i32(bytes[4 * lane + 1]) * i32(probe.centered[4 * step + 1])
      + i32(bytes[4 * lane + 2]) * i32(probe.centered[4 * step + 2])
      + i32(bytes[4 * lane + 3]) * i32(probe.centered[4 * step + 3])
  }
}

// Returns each screenshot's best score. The wrapping operators only spare the guards: no sum here
// gets beyond 2^24 in either direction.
simd fn Block.best_scores(self, probe: Probe) -> [i32; lanes] {
  var best = [i32.max_value(); lanes]
  for group in 0..crop_count / crops_at_once {
    first = group * crops_at_once
    var sums = [[i32(0); lanes]; crops_at_once]
    for step in 0..steps {
      for crop in 0..crops_at_once {
        add_products(edit sums[crop], @bytes[(first + crop) * steps + step], probe, step)
      }
    }

    for crop in 0..crops_at_once {
      for lane in 0..lanes {
        score = probe.own_sum +% @own_sums[first + crop][lane] -% 2 *% sums[crop][lane]
        best[lane] = min(best[lane], score)
      }
    }
  }

  best
}

pub fn compare(cells: [Thumbnail], screenshots: [Screenshot]) -> Table {
  require screenshots.size > 0
  tested claim same as plain_compare

  shot_count = screenshots.size
  blocks = parallel.map(screenshots.chunks(lanes).list(), some_shots => Block.of(some_shots))
  probes = cells.map(cell => Probe.of(cell))
  var scores = List.filled(cells.size * shot_count, i32(0))
  scores.parallel_chunks(cells_at_once * shot_count, (start, edit rows) => {
    for index, block in blocks {
      first_shot = index * lanes
      count = min(lanes, shot_count - first_shot)
      for row in 0..rows.size / shot_count {
        best = block.best_scores(probes[start / shot_count + row])
        at = row * shot_count + first_shot
        rows[at..at + count].copy_from(best[..count])
      }
    }
  })

  Table { cell_count: cells.size, shot_count, scores }
}

// What `compare` has to return. This never runs in the program.
fn plain_compare(cells: [Thumbnail], screenshots: [Screenshot]) -> Table {
  require screenshots.size > 0

  var scores = List<i32>()
  for cell in cells {
    for screenshot in screenshots {
      scores.push(i32(thumbnail.score(cell, screenshot.best_crop(cell).thumbnail)))
    }
  }

  Table { cell_count: cells.size, shot_count: screenshots.size, scores }
}
