import ./board { Limits }
import ./samples { gray, plain_screenshot }

test "tiles are in reading order, each with its best crop and that crop's score" {
  screenshots = [plain_screenshot(gray(24, 8, (x, _) => x / 8 * 100))]
  cells = [
    Cell { area: Rect { x: 0, y: 2, width: 2, height: 2 }, thumbnail: [201; 192], detail: 0 },
    Cell { area: Rect { x: 2, y: 0, width: 2, height: 2 }, thumbnail: [0; 192], detail: 0 },
  ]

  var board = Board.new(cells.map(cell => cell.area), 1, Limits { max_uses: 2, distance: 0 })
  for cell in 0..2 { board.put(cell, 0) }
  file = key(list(board, [192, 0], cells, screenshots), ["boss, \"final\".ppm"])
  expect file.utf8() is some(text)
    and text.lines() == [
      "x,y,width,height,screenshot,crop_x,crop_y,crop_size,score",
      `2,0,2,2,"boss, ""final"".ppm",0,0,8,0`,
      `0,2,2,2,"boss, ""final"".ppm",16,0,8,192`,
    ]
}

test "a tile is its crop, scaled to its area" {
  crop = Rect { x: 4, y: 0, width: 4, height: 4 }
  tile = Tile { area: Rect { x: 9, y: 9, width: 2, height: 1 }, shot: 0, crop, score: 0 }
  expect scaler.scale(gray(8, 4, (x, _) => 10 * x), [tile.view()])
    == [gray(2, 1, (x, _) => 45 + 20 * x)]
}
