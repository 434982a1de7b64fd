// What's kept of a screenshot for matching. Thousands of whole ones wouldn't fit in memory.
import ./geometry { Rect, Side }
import ./picture { Picture }
import ./scaler { View }
import ./thumbnail { Thumbnail, byte_count, squared_error }

pub const crop_count = 8

// A square's side, in percent of the screenshot's shorter one, and how far along it lies in each
// direction, in percent of the room that it has to move.
data Framing { size: Int, across: Int, down: Int }

// Three squares that are as large as possible, a closer one in the middle, and four toward the
// corners, which have more sky or more ground. The first three suit an upright picture too.
// Closer crops would match better, but calm cells would get bare sky that nobody could recognize.
const framings: [Framing; crop_count] = [
  Framing { size: 100, across: 50, down: 50 },
  Framing { size: 100, across: 0, down: 0 },
  Framing { size: 100, across: 100, down: 100 },
  Framing { size: 80, across: 50, down: 50 },
  Framing { size: 80, across: 15, down: 0 },
  Framing { size: 80, across: 85, down: 0 },
  Framing { size: 80, across: 15, down: 100 },
  Framing { size: 80, across: 85, down: 100 },
]

fn Framing.area(self, width: Side, height: Side) -> Rect {
  side = (min(width, height) * @size).ceil_div(100)
  Rect {
    x: (width - side) * @across / 100,
    y: (height - side) * @down / 100,
    width: side,
    height: side,
  }
}

pub data Crop { area: Rect, thumbnail: Thumbnail }
pub data Screenshot { crops: [Crop; crop_count] }

// The views that make the thumbnails of a screenshot's crops.
pub fn crop_views(width: Side, height: Side) -> List<View> {
  framings.map(framing => {
    View { area: framing.area(width, height), width: thumbnail.side, height: thumbnail.side }
  })
}

// `views` starts with those of `crop_views`, and `pictures` has what each of them shows.
pub fn Screenshot.from_views(views: [View], pictures: [Picture]) -> Screenshot {
  var crops = [Crop { area: views[0].area, thumbnail: [0; byte_count] }; crop_count]
  for i in 0..crop_count {
    crops[i].area = views[i].area
    crops[i].thumbnail.copy_from(pictures[i].pixels)
  }

  Screenshot { crops }
}

// The lowest score of the first `count` crops.
pub spec fn Screenshot.lowest_score(self, cell: Thumbnail, count: Int) -> Int {
  require 1 <= count <= crop_count
  claim 0 <= result <= thumbnail.max_score
  claim every i in 0..count {
    result <= squared_error(cell, @crops[i].thumbnail, byte_count)
  }

  claim any i in 0..count {
    result == squared_error(cell, @crops[i].thumbnail, byte_count)
  }

  last = squared_error(cell, @crops[count - 1].thumbnail, byte_count)
  if count == 1 { last } else { min(@lowest_score(cell, count - 1), last) }
}

// The plain score, which is that of the best crop.
pub spec fn Screenshot.score(self, cell: Thumbnail) -> Int { @lowest_score(cell, crop_count) }

// The largest square in the middle.
pub fn Screenshot.middle_crop(self) -> Crop { @crops[0] }

// The crop that matches a cell best, or the first such crop if there's a tie.
pub fn Screenshot.best_crop(self, cell: Thumbnail) -> Crop {
  claim @crops.has(result) and thumbnail.score(cell, result.thumbnail) == @score(cell)

  @crops.min_by(crop => thumbnail.score(cell, crop.thumbnail)) else panic("there are crops")
}
