fn squares(count: Size, side: Side) -> List<Rect> {
  List.filled(count, Rect { x: 0, y: 0, width: side, height: side })
}

test "many small tiles are cut ahead of time, but only from large screenshots" {
  precut = choose(squares(300, 80) + squares(9000, 20), 8000, 3) else panic("it's worth it")
  expect precut.views(1920, 1080).map(view => Int(view.width)) == [20; 8]
  expect precut.views(320, 180).is_empty()
}

test "tiles aren't cut if that would take too much memory, or save too little" {
  expect choose(squares(3000, 40), 8000, 3) is none
  expect choose(squares(1, 1_000_000), 1, Int.max_value()) is none
  expect choose(squares(300, 20), 8000, 3) is some(precut) and precut.views(1920, 1080).is_empty()
}
