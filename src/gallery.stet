// Reads the player's pictures. Only a few screenshots are in memory at a time, so the ones that end
// up in the mosaic are read a second time.
import cores
import io
import ./geometry { Side }
import ./picture { Picture }
import ./reader { Reader, Unreadable }
import ./screenshot { Screenshot }
import ./tiles { Tile }

// A core takes this many files at a time, and reads them all into one buffer.
const files_at_once = 8

// Hidden files are left out, since a Mac puts a ._NAME.ppm that's no picture beside each one.
fn is_picture_name(name: Str) -> Bool {
  not name.starts_with(".")
    and [".ppm", ".pgm", ".pnm"].any(ending => name.lower_ascii().ends_with(ending))
}

// The screenshots' file names, sorted. A screenshot's number is its place in this list.
pub fn list_names(folder: Path) -> List<Text> {
  names = io.list_names(folder) catch e { fail Unreadable { message: e.unquoted() } }
  names.filter(name => is_picture_name(name))
}

pub fn read_screenshots(folder: Path, names: [Text]) -> List<Screenshot> {
  cores
    .map(names.chunks(files_at_once).list(), some_names => {
      var reader = Reader.new()
      some_names.map(name => {
        seen = reader.read_views("{folder}/{name}", name, screenshot.crop_views)
        Screenshot.from_views(seen.views, seen.pictures)
      })
    })
    .flatten()
}

// Draws tiles that all show one screenshot, which has to be as it was when it was matched.
fn draw_tiles(
  edit reader: Reader,
  folder: Path,
  name: Str,
  matched: Screenshot,
  tiles: [Tile],
) -> List<Picture> {
  var seen = reader.read_views("{folder}/{name}", name, (width, height) => {
    views = screenshot.crop_views(width, height)
    has_same_crops = views.map(view => view.area) == matched.crops.map(crop => crop.area)
    if has_same_crops { views + tiles.map(tile => tile.view()) } else { views }
  })

  if Screenshot.from_views(seen.views, seen.pictures) != matched {
    fail Unreadable { message: "{name}: it changed while the mosaic was being made" }
  }

  seen.pictures.split_off(screenshot.crop_count)
}

pub fn draw_mosaic(
  folder: Path,
  names: [Text],
  screenshots: [Screenshot],
  tiles: [Tile],
  width: Side,
  height: Side,
) -> Picture {
  groups = tiles.group_by(tile => tile.shot).entry_list()
  patches = cores
    .map(groups.chunks(files_at_once).list(), some_groups => {
      var reader = Reader.new()
      some_groups.map(group => {
        draw_tiles(edit reader, folder, names[group.key], screenshots[group.key], group.value)
      })
    })
    .flatten()

  var mosaic = Picture.black(width, height)
  for index, group in groups {
    for i, tile in group.value { mosaic.paste(tile.area, patches[index][i]) }
  }

  mosaic
}
