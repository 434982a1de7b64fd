// Rectangles of pixels. x counts from the left and y from the top.

// Far more than any screen has, and small enough that no area or distance can overflow.
pub const max_side = 1_000_000

pub type Side = Int where 1 <= it <= max_side
pub type Offset = Int where 0 <= it <= max_side

pub data Rect { x: Offset, y: Offset, width: Side, height: Side }

// The first column to the right of the rectangle.
pub fn Rect.right(self) -> Int { @x + @width }

// The first row below the rectangle.
pub fn Rect.bottom(self) -> Int { @y + @height }

pub fn Rect.is_at_least(self, side: Side) -> Bool { @width >= side and @height >= side }

pub fn Rect.encloses(self, inner: Rect) -> Bool {
  @x <= inner.x and inner.right() <= @right() and @y <= inner.y and inner.bottom() <= @bottom()
}

pub fn Rect.overlaps(self, other: Rect) -> Bool {
  @x < other.right() and other.x < @right() and @y < other.bottom() and other.y < @bottom()
}

pub fn Rect.has_pixel(self, x: Int, y: Int) -> Bool { @x <= x < @right() and @y <= y < @bottom() }

// The top left, top right, bottom left and bottom right parts.
pub fn Rect.quarters(self) -> [Rect; 4] {
  require @width >= 2, @height >= 2

  (left, top) = (@width / 2, @height / 2)
  (right, bottom) = (@width - left, @height - top)
  [
    Rect { x: @x, y: @y, width: left, height: top },
    Rect { x: @x + left, y: @y, width: right, height: top },
    Rect { x: @x, y: @y + top, width: left, height: bottom },
    Rect { x: @x + left, y: @y + top, width: right, height: bottom },
  ]
}

// How far apart the nearest members of two ranges are. Neither includes its end.
fn gap(start: Int, end: Int, other_start: Int, other_end: Int) -> Int {
  max(0, max(start - other_end, other_start - end) + 1)
}

// Whether some pixel of one rectangle is at most `distance` from some pixel of the other, in a
// straight line. Rectangles that share an edge are 1 apart.
pub fn Rect.is_within(self, distance: Offset, other: Rect) -> Bool {
  across = gap(@x, @right(), other.x, other.right())
  down = gap(@y, @bottom(), other.y, other.bottom())
  across * across + down * down <= distance * distance
}

// Whether every pixel of one rectangle is more than `distance` from every pixel of the other.
pub spec fn Rect.is_beyond(self, distance: Offset, other: Rect) -> Bool {
  opaque

  every p: (Int, Int), q: (Int, Int) {
    if @has_pixel(p.0, p.1) and other.has_pixel(q.0, q.1) {
      (p.0 - q.0) * (p.0 - q.0) + (p.1 - q.1) * (p.1 - q.1) > distance * distance
    }
  }
}

// No pixels of two rectangles are closer than `is_within` says.
pub proof fn far_apart(a: Rect, b: Rect, distance: Offset) {
  require not a.is_within(distance, b)
  claim a.is_beyond(distance, b)

  prove every p: (Int, Int), q: (Int, Int) {
    if a.has_pixel(p.0, p.1) and b.has_pixel(q.0, q.1) {
      (p.0 - q.0) * (p.0 - q.0) + (p.1 - q.1) * (p.1 - q.1) > distance * distance
    }
  } by {
    squares_grow(gap(a.x, a.right(), b.x, b.right()), p.0 - q.0)
    squares_grow(gap(a.y, a.bottom(), b.y, b.bottom()), p.1 - q.1)
  }
}

proof fn squares_grow(low: Int, n: Int) {
  require 0 <= low, low <= n or low <= -n
  claim low * low <= n * n
}
