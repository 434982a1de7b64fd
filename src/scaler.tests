import sim
import ./samples { noise }

fn any_view(picture: Picture) -> View {
  (x, y) = (Sim.below(picture.width), Sim.below(picture.height))
  (width, height) = (1 + Sim.below(picture.width - x), 1 + Sim.below(picture.height - y))
  View { area: Rect { x, y, width, height }, width: 1 + Sim.below(24), height: 1 + Sim.below(24) }
}

fn plain_scale(picture: Picture, views: [View]) -> List<Picture> {
  views.map(view => picture.scaled(view.area, view.width, view.height))
}

fn white(width: Side, height: Side) -> Picture {
  Picture { width, height, pixels: List.filled(width * height * 3, 255) }
}

test "views agree with plain scaling, however the rows arrive" (seed: u16) {
  picture = noise(sim.one_of([1, 63, 64, 65, 128, 1 + Sim.below(200)]), 1 + Sim.below(40), seed)
  whole = View { area: picture.bounds(), width: 8, height: 8 }
  views = List.filled_by(Sim.below(5), _ => any_view(picture)) + [whole]
  var scaler = Scaler.new(picture.width, views), y = 0
  while y < picture.height {
    end = min(y + 1 + Sim.below(20), picture.height)
    scaler.add_rows(picture.pixels[y * picture.width * 3..end * picture.width * 3])
    y = end
  }

  expect scaler.finish() == plain_scale(picture, views)
  expect scale(picture, views) == plain_scale(picture, views)
}

test "white stays white in tall boxes, in the largest ones and beyond those" {
  (width, height) = each((2, 257), (2, 258), (70, 600), (4096, 2048), (4200, 4100))
  picture = white(width, height)
  expect scale(picture, [View { area: picture.bounds(), width: 1, height: 1 }]) == [white(1, 1)]
}

test "corners may wrap around" {
  picture = white(4200, 4100)
  expect scale(picture, [View { area: picture.bounds(), width: 2, height: 2 }]) == [white(2, 2)]
}

test "multiplying rounds as dividing does, on both sides of each half" (_run: u16) {
  count = sim.one_of([1 + Sim.below(300), 1 + Sim.below(max_box_size), max_box_size - Sim.below(9)])
  for shade in 0..255 {
    first_above = shade * count + (count + 1) / 2
    expect Averager.new(count).average(u32(first_above - 1)) == shade
    expect Averager.new(count).average(u32(first_above)) == shade + 1
  }
}
