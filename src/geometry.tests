type Few = Int where 1 <= it <= 5
data SmallRect { x: Few, y: Few, width: Few, height: Few }

fn SmallRect.rect(self) -> Rect {
  Rect { x: 2 * @x, y: 2 * @y, width: @width, height: @height }
}

fn SmallRect.pixels(self) -> List<(Int, Int)> {
  List.filled_by(@width * @height, i => (2 * @x + i % @width, 2 * @y + i / @width))
}

test "distance is that of the nearest two pixels" (a: SmallRect, b: SmallRect) {
  squares = a.pixels().flat_map(p => b.pixels().map(q => (p.0 - q.0).pow(2) + (p.1 - q.1).pow(2)))
  for distance in 0..13 {
    expect a.rect().is_within(distance, b.rect()) == squares.any(n => n <= distance * distance)
  }
}

test "rectangles overlap if they share a pixel" (a: SmallRect, b: SmallRect) {
  expect a.rect().overlaps(b.rect()) == a.pixels().any(pixel => b.pixels().has(pixel))
}
