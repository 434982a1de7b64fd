// Reading a large screenshot again, just to draw a few small tiles, takes far longer than cutting a
// tile from each of its crops the first time. This decides when that's worth the memory.
import ./geometry { Rect, Side }
import ./picture { channels }
import ./scaler { View }
import ./screenshot { crop_count }

// Each byte that's kept has to save reading about this many. It costs as much time as reading 20.
const least_saving = 100

// If the tiles would take more than this, the screenshots are read again instead.
const max_bytes = 256 << 20

// The size of tile to cut ahead of time, from screenshots that have at least `least_pixels`.
pub data Precut { width: Side, height: Side, least_pixels: Int }

// Picks the most common size among the cells.
pub fn choose(cells: [Rect], shot_count: Size, max_uses: Int) -> Precut? {
  require shot_count > 0, max_uses > 0

  var counts = Map<(Side, Side), Int>()
  for cell in cells { counts.increment((cell.width, cell.height)) }
  sizes = counts.entry_list()
  commonest = try sizes.max_by(size => size.value)
  (width, height) = commonest.key
  pixels_each = crop_count * width * height
  if pixels_each * channels > max_bytes / shot_count { return none }

  reads_saved = min(shot_count, commonest.value.ceil_div(max_uses))
  Precut { width, height, least_pixels: least_saving * pixels_each * shot_count / reads_saved }
}

pub fn Precut.tile_bytes(self) -> Size { @width * @height * channels }

pub fn Precut.fits(self, cell: Rect) -> Bool { cell.width == @width and cell.height == @height }

// A tile for each crop of a screenshot of this size, or none at all.
pub fn Precut.views(self, width: Side, height: Side) -> List<View> {
  if width * height < @least_pixels { return [] }
  screenshot.crop_views(width, height).map(view => View { ..view, width: @width, height: @height })
}
