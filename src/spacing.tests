import sim

test "it finds the tiles that a plain search does, as they come and go" (_run: u16) {
  scale = sim.one_of([1, 1, max_side / 20])
  areas = List.filled_by(1 + Sim.below(3 * lanes), _ => {
    Rect {
      x: scale * Sim.below(21),
      y: scale * Sim.below(21),
      width: scale * sim.one_of([1, 1, 2, 20]),
      height: scale * sim.one_of([1, 1, 2, 20]),
    }
  })

  var spacing = Spacing.new(), cells = Set<Size>()
  for _ in 0..3 * areas.size {
    cell = Sim.below(areas.size)
    if cells.swap_remove(cell) {
      spacing.remove(cell, areas)
    } else {
      spacing.add(cell, areas)
      cells.add(cell)
    }

    area = areas[Sim.below(areas.size)]
    distance = min(scale * sim.one_of([0, 0, 1, 2, 5, 20]) + Sim.below(2), max_side)
    expect spacing.close_to(area, distance)
      == match cells.keys().filter(each => areas[each].is_within(distance, area)) {
        [] => Close.nothing
        [only] => Close.one(only)
        else => Close.several
      }
  }
}

test "a tile at exactly the distance is close, however long that is" {
  step = each(1, max_side / 5)
  areas = [Rect { x: 3 * step, y: 4 * step, width: 1, height: 1 }]
  corner = Rect { x: 0, y: 0, width: 1, height: 1 }
  var spacing = Spacing.new()
  spacing.add(0, areas)
  expect spacing.close_to(corner, 5 * step) == :one(0)
  expect spacing.close_to(corner, 5 * step - 1) == :nothing
}
