// The finished arrangement. The mosaic and its key are both made from this one list.
import csv
import parallel
import system
import ./board { Board, Limits }
import ./cells { Cell, cover_count }
import ./geometry { Rect, Side }
import ./scaler { View }
import ./screenshot { Screenshot }
import ./thumbnail

pub data Tile { area: Rect, shot: Size, crop: Rect, score: Int }

// How many of the tiles have this pixel.
pub spec fn count_at(tiles: [Tile], x: Int, y: Int) -> Int {
  tiles.count(tile => tile.area.has_pixel(x, y))
}

// Whether no screenshot is used too often, or repeats within the distance.
pub spec fn keep_limits(tiles: [Tile], limits: Limits) -> Bool {
  (every shot: Size { tiles.count(tile => tile.shot == shot) <= limits.max_uses })
    and every i, a in tiles {
      every j, b in tiles {
        if i != j and a.shot == b.shot { a.area.is_beyond(limits.distance, b.area) }
      }
    }
}

// Whether some tile that's at least `size` wide and high has the screenshot.
pub spec fn show(tiles: [Tile], shot: Int, size: Side) -> Bool {
  any tile in tiles {
    tile.shot == shot and tile.area.width >= size and tile.area.height >= size
  }
}

// Whether the tile is this cell's, and has its screenshot's best crop and that crop's plain score.
pub spec fn Tile.is_for(self, cell: Cell, screenshots: [Screenshot]) -> Bool {
  screenshot = screenshots.get(@shot) else return false
  @area == cell.area
    and @score == screenshot.score(cell.thumbnail)
    and any crop in screenshot.crops {
      crop.area == @crop
        and thumbnail.squared_error(cell.thumbnail, crop.thumbnail, thumbnail.byte_count) == @score
    }
}

fn Tile.new(cell: Cell, shot: Size, score: i32, screenshots: [Screenshot]) -> Tile {
  claim result.shot == shot and result.is_for(cell, screenshots)

  crop = screenshots[shot].best_crop(cell.thumbnail)
  if score != thumbnail.score(cell.thumbnail, crop.thumbnail) {
    panic("the search's scores equal the plain ones")
  }

  Tile { area: cell.area, shot, crop: crop.area, score }
}

// Whether the tile is this cell's, and has its screenshot's middle crop and that crop's plain
// score.
pub spec fn Tile.is_pinned_to(self, cell: Cell, screenshots: [Screenshot]) -> Bool {
  screenshot = screenshots.get(@shot) else return false
  crop = screenshot.middle_crop()
  @area == cell.area
    and @crop == crop.area
    and @score == thumbnail.squared_error(cell.thumbnail, crop.thumbnail, thumbnail.byte_count)
}

fn Tile.pinned(cell: Cell, shot: Size, screenshots: [Screenshot]) -> Tile {
  claim result.shot == shot and result.is_pinned_to(cell, screenshots)

  crop = screenshots[shot].middle_crop()
  Tile {
    area: cell.area,
    shot,
    crop: crop.area,
    score: thumbnail.score(cell.thumbnail, crop.thumbnail),
  }
}

// Whether the first cells' tiles show the screenshots that are pinned to them.
pub spec fn have_pins(
  tiles: [Tile],
  pins: [Size],
  cells: [Cell],
  screenshots: [Screenshot],
) -> Bool {
  pins.size <= cells.size and every i, shot in pins {
    any tile in tiles {
      tile.shot == shot and tile.is_pinned_to(cells[i], screenshots)
    }
  }
}

// Whether each tile has its cell's best crop, or the middle one if that cell is pinned.
pub spec fn have_right_crops(
  tiles: [Tile],
  pin_count: Int,
  cells: [Cell],
  screenshots: [Screenshot],
) -> Bool {
  every tile in tiles {
    any i, cell in cells {
      if i < pin_count {
        tile.is_pinned_to(cell, screenshots)
      } else {
        tile.is_for(cell, screenshots)
      }
    }
  }
}

// Lists a full board's tiles in reading order. `scores` has the search's score for each cell, so
// the key shows what this processor's vector instructions gave.
pub fn list(board: Board, scores: [i32], cells: [Cell], screenshots: [Screenshot]) -> List<Tile> {
  proved require board.is_full(), board.areas == cells.map(cell => cell.area)
  claim every x: Int, y: Int { count_at(result, x, y) == cover_count(cells, x, y) }
  claim keep_limits(result, board.limits)
  claim every shot: Size, size: Side {
    if board.shows(shot, size) { show(result, shot, size) }
  }

  claim have_pins(result, board.pins, cells, screenshots)
  claim have_right_crops(result, board.pins.size, cells, screenshots)

  tiles = parallel.filled_by(cells.size, index => {
    (cell, shot) = (cells[index], board.shot_in(index))
    if board.is_pinned(index) {
      Tile.pinned(cell, shot, screenshots)
    } else {
      Tile.new(cell, shot, scores[index], screenshots)
    }
  })

  proof tiles_keep_limits(tiles, board)
  tiles.sorted_by(tile => (tile.area.y, tile.area.x))
}

proof fn tiles_keep_limits(tiles: [Tile], board: Board) {
  require tiles.size == board.shots.size
  require every i, tile in tiles { board.shots[i] == tile.shot and board.areas[i] == tile.area }
  claim keep_limits(tiles, board.limits)

  prove every i, a in tiles {
    every j, b in tiles {
      if i != j and a.shot == b.shot { a.area.is_beyond(board.limits.distance, b.area) }
    }
  } by {
    geometry.far_apart(a.area, b.area, board.limits.distance)
  }
}

// What the tile shows of its screenshot.
pub fn Tile.view(self) -> View {
  View { area: @crop, width: @area.width, height: @area.height }
}

const key_columns: List<Text> = [
  "x", "y", "width", "height", "screenshot", "crop_x", "crop_y", "crop_size", "score",
]

// A CSV file with a row for each tile. `names` has the screenshots' file names.
pub fn key(tiles: [Tile], names: [Text]) -> List<u8> {
  var writer = csv.Writer.for_programs(',', line_ending: :lf)
  writer.write_row(key_columns)
  for Tile { area, shot, crop, score } in tiles {
    for number in [area.x, area.y, area.width, area.height] { writer.write_cell("{number}") }
    writer.write_cell(names[shot])
    for number in [crop.x, crop.y, crop.width, score] { writer.write_cell("{number}") }
    writer.end_row()
  }

  // A listing escapes the bytes of a name that aren't UTF-8.
  system.raw_name_bytes(writer.take_text())
}
