// What scaling means, for claims: each new byte is the rounded average of the box of old ones under
// it. Nothing here is compiled.
import ./geometry { Rect, Side }
import ./picture { channels }

// The total of one column of bytes, from row `top` to just above row `bottom`.
pub spec fn column_total(pixels: [u8], row_size: Int, column: Int, top: Int, bottom: Int) -> Int {
  decreases bottom - top
  claim 0 <= result <= 255 * max(bottom - top, 0)

  if bottom <= top { return 0 }
  column_total(pixels, row_size, column, top, bottom - 1)
    + (pixels.get((bottom - 1) * row_size + column) else 0)
}

// The total of one channel in a box of pixels, which doesn't include `right` or `bottom`.
pub spec fn box_total(
  pixels: [u8],
  row_size: Int,
  channel: Int,
  left: Int,
  right: Int,
  top: Int,
  bottom: Int,
) -> Int {
  decreases right - left
  claim 0 <= result <= 255 * max(right - left, 0) * max(bottom - top, 0)

  if right <= left { return 0 }
  box_total(pixels, row_size, channel, left, right - 1, top, bottom)
    + column_total(pixels, row_size, (right - 1) * channels + channel, top, bottom)
}

// Where the old pixels under a new one start and end, along one side. There's at least one.
pub spec fn span_start(index: Int, old_size: Side, new_size: Side) -> Int {
  index * old_size / new_size
}

pub spec fn span_end(index: Int, old_size: Side, new_size: Side) -> Int {
  claim if index >= 0 {
    1 <= result - span_start(index, old_size, new_size) <= old_size
  }

  max(span_start(index + 1, old_size, new_size), span_start(index, old_size, new_size) + 1)
}

// An area of some rows of pixels, and the size to scale it to.
pub spec data Scaling { pixels: List<u8>, row_size: Int, area: Rect, width: Side, height: Side }

pub spec fn Scaling.left(self, x: Int) -> Int { @area.x + span_start(x, @area.width, @width) }
pub spec fn Scaling.right(self, x: Int) -> Int { @area.x + span_end(x, @area.width, @width) }
pub spec fn Scaling.top(self, y: Int) -> Int { @area.y + span_start(y, @area.height, @height) }
pub spec fn Scaling.bottom(self, y: Int) -> Int { @area.y + span_end(y, @area.height, @height) }

// Rounds to the nearest, and up from a half.
pub spec fn rounded(total: Int, count: Int) -> Int {
  if count > 0 { (total + count / 2) / count } else { 0 }
}

pub spec fn Scaling.box_size(self, x: Int, y: Int) -> Int {
  (@right(x) - @left(x)) * (@bottom(y) - @top(y))
}

pub spec fn Scaling.byte(self, x: Int, y: Int, channel: Int) -> Int {
  total = box_total(@pixels, @row_size, channel, @left(x), @right(x), @top(y), @bottom(y))
  rounded(total, @box_size(x, y))
}

// The same, by its place among all the new bytes.
pub spec fn Scaling.byte_at(self, at: Int) -> Int {
  opaque

  @byte(at / channels % @width, at / channels / @width, at % channels)
}

pub spec fn Scaling.gives(self, scaled: [u8]) -> Bool {
  scaled.size == @width * @height * channels and every i, byte in scaled { byte == @byte_at(i) }
}

pub proof fn pixel_is_at(scaling: Scaling, x: Int, y: Int, at: Int) {
  require 0 <= x < scaling.width, y >= 0, at == (y * scaling.width + x) * channels
  claim every i in at..at + channels { scaling.byte_at(i) == scaling.byte(x, y, i - at) }

  prove (y * scaling.width + x) / scaling.width == y
    and (y * scaling.width + x) % scaling.width == x
}

// When a side shrinks, each span ends where the next starts, and their sizes differ by one at most.
pub proof fn shrinking_shares_out(index: Int, old_size: Side, new_size: Side) {
  require index >= 0, new_size <= old_size
  claim span_end(index, old_size, new_size) == span_start(index + 1, old_size, new_size)
  claim old_size / new_size
    <= span_end(index, old_size, new_size) - span_start(index, old_size, new_size)
    <= old_size.ceil_div(new_size)
  claim 0 <= span_start(index, old_size, new_size)
  claim if index < new_size { span_end(index, old_size, new_size) <= old_size }
}

// A side can be shrunk if it has to be, and then enlarged if it has to be, with the same spans.
pub proof fn spans_compose(index: Int, old_size: Side, new_size: Side) {
  require 0 <= index < new_size

  spec size = min(old_size, new_size)
  spec middle = span_start(index, size, new_size)
  claim 0 <= middle < size and span_end(index, size, new_size) == middle + 1
  claim span_start(middle, old_size, size) == span_start(index, old_size, new_size)
  claim span_end(middle, old_size, size) == span_end(index, old_size, new_size)
}
