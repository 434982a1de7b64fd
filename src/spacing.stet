// Finds a screenshot's tiles that are too close to a cell for a repeat, a vector of them at a time.
import masks
import ./geometry { Offset, Rect, max_side }

const lanes = 16

// A column that's beyond any distance from any rectangle.
const far_away = 4 * max_side

type Edge = i32 where 0 <= it <= far_away

// The first and last columns and rows of some tiles. A lane with no tile is far away.
type Block {
  lefts: [Edge; lanes] = [far_away; lanes],
  rights: [Edge; lanes] = [0; lanes],
  tops: [Edge; lanes] = [0; lanes],
  bottoms: [Edge; lanes] = [0; lanes],
}

// A bit for each tile that's within the distance. A float holds these squares exactly.
inline fn Block.are_within(self, distance: Offset, area: Rect) -> u64 {
  (left, right) = (i32(area.x), i32(area.right() - 1))
  (top, bottom) = (i32(area.y), i32(area.bottom() - 1))
  var across = [i32(0); lanes], down = [i32(0); lanes]
  for lane in 0..lanes {
    across[lane] = max(0, max(left - @rights[lane], @lefts[lane] - right))
    down[lane] = max(0, max(top - @bottoms[lane], @tops[lane] - bottom))
  }

  u64(masks.bitmask_x16(lane => {
    (x, y) = (F64(across[lane]), F64(down[lane]))
    x * x + y * y <= F64(distance * distance)
  }))
}

// One screenshot's tiles, in any order.
pub type Spacing { cells: List<Size> = [], blocks: List<Block> = [] }

pub fn Spacing.new() -> Spacing { Spacing {} }

fn Spacing.place(edit self, at: Size, area: Rect) {
  edit block = @blocks[at / lanes]
  block.lefts[at % lanes] = i32(area.x)
  block.rights[at % lanes] = i32(area.right() - 1)
  block.tops[at % lanes] = i32(area.y)
  block.bottoms[at % lanes] = i32(area.bottom() - 1)
}

// `areas` has every cell's area.
pub fn Spacing.add(edit self, cell: Size, areas: [Rect]) {
  @cells.push(cell)
  @blocks.grow_to(@cells.size.ceil_div(lanes), Block {})
  @place(@cells.size - 1, areas[cell])
}

pub fn Spacing.remove(edit self, cell: Size, areas: [Rect]) {
  at = @cells.find(cell) else panic("the tile was added")
  last = @cells.size - 1
  @place(at, areas[@cells[last]])
  _ = @cells.swap_remove(at)
  @blocks[last / lanes].lefts[last % lanes] = far_away
  @blocks.truncate(last.ceil_div(lanes))
}

// `one` has that tile's cell.
pub type Close = nothing | one(Size) | several

pub simd fn Spacing.close_to(self, area: Rect, distance: Offset) -> Close {
  var count = 0, at = 0
  for number, block in @blocks {
    found = block.are_within(distance, area)
    count += found.count_ones()
    at = if found == 0 { at } else { number * lanes + found.trailing_zeros() }
  }

  match count {
    0 => :nothing
    1 => :one(@cells[at])
    else => :several
  }
}
