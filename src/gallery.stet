// Reads the player's pictures. Only a few screenshots are in memory at a time, so the ones that end
// up in the mosaic are read a second time.
import cores
import io
import ./geometry { Side }
import ./netpbm
import ./picture { Picture }
import ./screenshot { Screenshot }
import ./tiles { Tile }

pub data Unreadable { message: Text }

// Reads a picture. `name` is what to call it in a message.
pub fn read_picture(path: Path, name: Str) -> Picture {
  file = io.read(path) catch e { fail Unreadable { message: e.unquoted() } }
  netpbm.decode(file) catch problem { fail Unreadable { message: "{name}: {problem.message}" } }
}

// Hidden files are left out, since a Mac puts a ._NAME.ppm that's no picture beside each one.
fn is_picture_name(name: Str) -> Bool {
  not name.starts_with(".")
    and [".ppm", ".pgm", ".pnm"].any(ending => name.lower_ascii().ends_with(ending))
}

// The screenshots' file names, sorted. A screenshot's number is its place in this list.
pub fn list_names(folder: Path) -> List<Text> {
  names = io.list_names(folder) catch e { fail Unreadable { message: e.unquoted() } }
  names.filter(name => is_picture_name(name))
}

pub fn read_screenshots(folder: Path, names: [Text]) -> List<Screenshot> {
  cores.map(names, name => Screenshot.of(read_picture("{folder}/{name}", name)))
}

// Draws tiles that all show one screenshot, which has to be as it was when it was matched.
fn draw_tiles(folder: Path, name: Str, matched: Screenshot, tiles: [Tile]) -> List<Picture> {
  picture = read_picture("{folder}/{name}", name)
  if Screenshot.of(picture) != matched {
    fail Unreadable { message: "{name}: it changed while the mosaic was being made" }
  }

  tiles.map(tile => tile.draw(picture))
}

pub fn draw_mosaic(
  folder: Path,
  names: [Text],
  screenshots: [Screenshot],
  tiles: [Tile],
  width: Side,
  height: Side,
) -> Picture {
  groups = tiles.group_by(tile => tile.shot).entry_list()
  patches = cores.map(groups, group => {
    draw_tiles(folder, names[group.key], screenshots[group.key], group.value)
  })

  var mosaic = Picture.black(width, height)
  for index, group in groups {
    for i, tile in group.value { mosaic.paste(tile.area, patches[index][i]) }
  }

  mosaic
}
