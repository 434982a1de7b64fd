import sim
import ./samples { gray, noise }

type Small = Int where 1 <= it <= 24

// Works out each byte by itself, as the rounded average of the box of old pixels under it.
fn plain_scaled(picture: Picture, area: Rect, width: Int, height: Int) -> List<u8> {
  List.filled_by(width * height * 3, i => {
    (x, y) = (i / 3 % width, i / 3 / width)
    (left, top) = (x * area.width / width, y * area.height / height)
    var box = List<Int>()
    for row in top..max(top + 1, (y + 1) * area.height / height) {
      for column in left..max(left + 1, (x + 1) * area.width / width) {
        box.push(picture.pixels[((area.y + row) * picture.width + area.x + column) * 3 + i % 3])
      }
    }

    u8((2 * box.sum() + box.size) / (2 * box.size))
  })
}

test "scaling agrees with a plain version" (from: (Small, Small), to: (Small, Small), seed: u8) {
  area = Rect { x: Sim.below(4), y: Sim.below(4), width: from.0, height: from.1 }
  picture = noise(area.right() + Sim.below(3), area.bottom() + Sim.below(3), seed)
  expect picture.scaled(area, to.0, to.1).pixels == plain_scaled(picture, area, to.0, to.1)
}

test "a result of several bands agrees with a plain version" {
  picture = noise(7, 400, 1)
  expect picture.scaled(picture.bounds(), 300, 300).pixels
    == plain_scaled(picture, picture.bounds(), 300, 300)
}

test "the tallest white picture stays white" {
  tall = Picture { width: 1, height: 1_000_000, pixels: List.filled(3_000_000, 255) }
  expect tall.scaled(tall.bounds(), 1, 1).pixels == [255, 255, 255]
}

test "fitting keeps the middle, and doesn't stretch it" {
  expect gray(4, 4, (x, y) => 10 * y + x).fitted(4, 2) == gray(4, 2, (x, y) => 10 * y + 10 + x)
  expect gray(6, 1, (x, _) => x).fitted(4, 2) == gray(4, 2, (x, _) => 2 + x / 2)
}

test "any picture fits any screen" (from: (Small, Small), to: (Small, Small)) {
  expect gray(from.0, from.1, (_, _) => 7).fitted(to.0, to.1) == gray(to.0, to.1, (_, _) => 7)
}

test "pasting changes just its own area" {
  var picture = Picture.black(5, 4)
  picture.paste(Rect { x: 2, y: 1, width: 3, height: 2 }, gray(3, 2, (x, y) => 10 * y + x + 1))
  expect picture == gray(5, 4, (x, y) => if x >= 2 and 1 <= y < 3 { 10 * y + x - 11 } else { 0 })
}
