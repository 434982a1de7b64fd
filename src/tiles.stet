// The finished arrangement. The mosaic and its key are both made from this one list.
import csv
import parallel
import ./board { Board }
import ./cells { Cell }
import ./geometry { Rect }
import ./scaler { View }
import ./screenshot { Screenshot }
import ./thumbnail

pub data Tile { area: Rect, shot: Size, crop: Rect, score: Int }

// Lists a full board's tiles in reading order. `scores` has the search's score for each cell, so
// the key shows what this processor's vector instructions gave.
pub fn list(board: Board, scores: [i32], cells: [Cell], screenshots: [Screenshot]) -> List<Tile> {
  proved require board.is_full()

  tiles = parallel.filled_by(cells.size, index => {
    cell = cells[index]
    shot = board.shot_in(index)
    crop = screenshots[shot].best_crop(cell.thumbnail)
    score = scores[index]
    if score != thumbnail.score(cell.thumbnail, crop.thumbnail) {
      panic("the search's scores equal the plain ones")
    }

    Tile { area: cell.area, shot, crop: crop.area, score }
  })

  tiles.sorted_by(tile => (tile.area.y, tile.area.x))
}

// What the tile shows of its screenshot.
pub fn Tile.view(self) -> View {
  View { area: @crop, width: @area.width, height: @area.height }
}

const key_columns: List<Text> = [
  "x", "y", "width", "height", "screenshot", "crop_x", "crop_y", "crop_size", "score",
]

// A CSV file with a row for each tile. `names` has the screenshots' file names.
pub fn key(tiles: [Tile], names: [Text]) -> Text {
  var writer = csv.Writer.for_programs(',', line_ending: :lf)
  writer.write_row(key_columns)
  for Tile { area, shot, crop, score } in tiles {
    for number in [area.x, area.y, area.width, area.height] { writer.write_cell("{number}") }
    writer.write_cell(names[shot])
    for number in [crop.x, crop.y, crop.width, score] { writer.write_cell("{number}") }
    writer.end_row()
  }

  writer.take_text()
}
