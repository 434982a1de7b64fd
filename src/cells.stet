// Divides the target into cells, which are large where it's calm and small where it has detail.
import ./geometry { Rect, Side }
import ./grid { Grid, has_all_or_none }
import ./picture { Picture }
import ./thumbnail { Detail, Thumbnail }

pub data Settings {
  tile: Side,               // about how wide and high the largest cells are
  splits: Size,             // how many times a cell may be quartered
  calm: Detail,             // the most detail that a cell can have and stay whole
  pins: List<Rect> = [],    // blocks of the grid that don't overlap, and are each one cell
  favorite_size: Side = 1,  // the least width and height of a roomy cell
}

pub data Cell { area: Rect, thumbnail: Thumbnail, detail: Detail }

fn Cell.of(target: Picture, area: Rect) -> Cell {
  small = thumbnail.of(target, area)
  Cell { area, thumbnail: small, detail: thumbnail.detail(small) }
}

// How much a poor match would show. Edges carry the picture, and a large tile draws the eye, but
// even a flat cell has to be the right color.
pub fn Cell.importance(self) -> Int { (@detail + 8) * (@area.width + @area.height) }

pub spec fn cover_count(cells: [Cell], x: Int, y: Int) -> Int {
  cells.count(cell => cell.area.has_pixel(x, y))
}

fn Cell.stays_whole(self, splits: Size, calm: Detail) -> Bool {
  @detail <= calm or splits == 0 or not @area.is_at_least(2)
}

// Adds the area as one cell, or else divides each of its quarters.
fn add_cells(edit cells: List<Cell>, target: Picture, area: Rect, splits: Size, calm: Detail) {
  claim every x: Int, y: Int {
    cover_count(cells, x, y) == cover_count(old cells, x, y) + Int(area.has_pixel(x, y))
  }

  cell = Cell.of(target, area)
  if cell.stays_whole(splits, calm) {
    cells.push(cell)
    return
  }

  for quarter in area.quarters() { add_cells(edit cells, target, quarter, splits - 1, calm) }
}

// A cell that's whole, or that was quartered and has no roomy quarter. Then `parts` has the cells
// that it was divided into.
type Piece { cell: Cell, parts: List<Cell> = [] }
  claim @parts.is_empty()
    or every x: Int, y: Int { cover_count(@parts, x, y) == Int(@cell.area.has_pixel(x, y)) }

spec fn pieces_at(pieces: [Piece], x: Int, y: Int) -> Int {
  pieces.count(piece => piece.cell.area.has_pixel(x, y))
}

fn add_pieces(
  edit pieces: List<Piece>,
  target: Picture,
  area: Rect,
  splits: Size,
  settings: Settings,
) {
  claim every x: Int, y: Int {
    pieces_at(pieces, x, y) == pieces_at(old pieces, x, y) + Int(area.has_pixel(x, y))
  }

  cell = Cell.of(target, area)
  if cell.stays_whole(splits, settings.calm) {
    pieces.push(Piece { cell })
    return
  }

  quarters = area.quarters()
  if quarters.any(quarter => quarter.is_at_least(settings.favorite_size)) {
    for quarter in quarters {
      add_pieces(edit pieces, target, quarter, splits - 1, settings)
    }

    return
  }

  var parts = List<Cell>()
  for quarter in quarters {
    add_cells(edit parts, target, quarter, splits - 1, settings.calm)
  }

  pieces.push(Piece { cell, parts })
}

// The target's cells, with what it takes to undo a quartering. How many favorites need room isn't
// known until the screenshots have been read, and the target is too large to keep until then.
pub type Division { pub readonly pinned: List<Cell>, pieces: List<Piece>, favorite_size: Side }

// How many of its cells have this pixel.
pub spec fn Division.count_at(self, x: Int, y: Int) -> Int {
  cover_count(@pinned, x, y) + pieces_at(@pieces, x, y)
}

spec fn is_free(pins: [Rect], x: Int, y: Int) -> Bool {
  every pin in pins { not pin.has_pixel(x, y) }
}

proof fn one_pin_at_most(pinned: [Cell], x: Int, y: Int) {
  require every i, cell in pinned {
    every j in 0..i { not pinned[j].area.overlaps(cell.area) }
  }

  claim cover_count(pinned, x, y) == Int(any cell in pinned { cell.area.has_pixel(x, y) })

  if pinned.size > 0 { one_pin_at_most(pinned[..pinned.size - 1], x, y) }
}

pub fn divide(target: Picture, settings: Settings) -> Division {
  proved require Grid.new(target.width, target.height, settings.tile).are_blocks(settings.pins)
  claim result.pinned.map(cell => cell.area) == settings.pins

  // Each of the target's pixels is in exactly one cell, and no cell reaches outside it.
  claim every x: Int, y: Int {
    result.count_at(x, y) == Int(0 <= x < target.width and 0 <= y < target.height)
  }

  grid = Grid.new(target.width, target.height, settings.tile)
  var pieces = List<Piece>()
  for row in 0..grid.rows {
    invariant every x: Int, y: Int {
      pieces_at(pieces, x, y)
        == Int(0 <= x < target.width and 0 <= y < grid.top(row) and is_free(settings.pins, x, y))
    }

    for column in 0..grid.columns {
      invariant every x: Int, y: Int {
        pieces_at(pieces, x, y) == Int(
          is_free(settings.pins, x, y)
            and ((0 <= x < target.width and 0 <= y < grid.top(row))
              or (0 <= x < grid.left(column) and grid.top(row) <= y < grid.top(row + 1)))
        )
      }

      area = grid.area(column, row)
      prove every pin in settings.pins { pin.encloses(area) or not pin.overlaps(area) } by {
        has_all_or_none(grid, pin, column, row, area)
      }

      if settings.pins.any(pin => pin.encloses(area)) { continue }
      add_pieces(edit pieces, target, area, settings.splits, settings)
    }
  }

  pinned = settings.pins.map(area => Cell.of(target, area))
  prove every x: Int, y: Int {
    cover_count(pinned, x, y) == Int(not is_free(settings.pins, x, y))
  } by {
    one_pin_at_most(pinned, x, y)
  }

  Division { pinned, pieces, favorite_size: settings.favorite_size }
}

// Undoes quarterings until this many roomy cells are whole, or none is left that would help.
pub fn Division.make_room(edit self, favorite_count: Size) {
  claim every x: Int, y: Int { @count_at(x, y) == (old self).count_at(x, y) }

  roomy = List<Size>
    .filled_by(@pieces.size, i => i)
    .filter(i => @pieces[i].cell.area.is_at_least(@favorite_size))
  quartered = roomy.filter(i => not @pieces[i].parts.is_empty()).sorted_by(i => {
    cell = @pieces[i].cell
    (cell.detail, cell.area.y, cell.area.x)
  })

  lacking = max(0, favorite_count - (roomy.size - quartered.size))
  for i in quartered.first_items(lacking) { @pieces[i].parts.clear() }
}

// The pins' cells come first.
pub fn Division.cells(self) -> List<Cell> {
  claim every x: Int, y: Int { cover_count(result, x, y) == @count_at(x, y) }
  claim result.size >= @pinned.size and every i, cell in @pinned { result[i] == cell }

  var cells = copy @pinned
  for i, piece in @pieces {
    invariant every x: Int, y: Int {
      cover_count(cells, x, y) == cover_count(@pinned, x, y) + pieces_at(@pieces[..i], x, y)
    }

    if piece.parts.is_empty() { cells.push(piece.cell) } else { cells.extend(piece.parts) }
  }

  cells
}
