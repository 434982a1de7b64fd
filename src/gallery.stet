// Reads the player's pictures. Only a few screenshots are in memory at a time, so the ones that end
// up in the mosaic are read a second time.
import cores
import io
import ./geometry { Rect, Side }
import ./picture { Picture }
import ./reader { Reader, Unreadable }
import ./screenshot { Screenshot }
import ./tiles { Tile }

// A core takes this many files at a time, and reads them all into one buffer.
const files_at_once = 8

// Hidden files are left out, since a Mac puts a ._NAME.ppm that's no picture beside each one.
fn is_picture_name(name: Str) -> Bool {
  not name.starts_with(".")
    and [".ppm", ".pgm", ".pnm"].any(ending => name.lower_ascii().ends_with(ending))
}

// The screenshots' file names, sorted. A screenshot's number is its place in this list.
pub fn list_names(folder: Path) -> List<Text> {
  names = io.list_names(folder) catch e { fail Unreadable { message: e.unquoted() } }
  names.filter(name => is_picture_name(name))
}

pub fn read_screenshots(folder: Path, names: [Text]) -> List<Screenshot> {
  var screenshots = List<Screenshot>()
  screenshots.reserve_exact(names.size)
  cores.fold(
    names.chunks(files_at_once).list(),
    :in_order,
    screenshots,
    some_names => {
      var reader = Reader.new()
      some_names.map(name => {
        seen = reader.read_views("{folder}/{name}", name, screenshot.crop_views)
        Screenshot.from_views(seen.views, seen.pictures)
      })
    },
    (edit all, take more) => all.append(more),
  )
}

// All the tiles that show one screenshot, which has to be as it was when it was matched.
pub type Job { name: Text, matched: Screenshot, tiles: List<Tile> }

// Keeps only what drawing needs, which makes room for the mosaic.
pub fn plan_jobs(names: [Text], take screenshots: List<Screenshot>, tiles: [Tile]) -> List<Job> {
  tiles.group_by(tile => tile.shot).map((shot, its_tiles) => {
    Job { name: names[shot], matched: screenshots[shot], tiles: its_tiles }
  })
}

data Patch { area: Rect, picture: Picture }

fn Job.draw(self, folder: Path, edit reader: Reader, edit patches: List<Patch>) {
  var seen = reader.read_views("{folder}/{@name}", @name, (width, height) => {
    views = screenshot.crop_views(width, height)
    has_same_crops = views.map(view => view.area) == @matched.crops.map(crop => crop.area)
    if has_same_crops { views + @tiles.map(tile => tile.view()) } else { views }
  })

  if Screenshot.from_views(seen.views, seen.pictures) != @matched {
    fail Unreadable { message: "{@name}: it changed while the mosaic was being made" }
  }

  pictures = seen.pictures.split_off(screenshot.crop_count)
  for i, picture in take pictures { patches.push(Patch { area: @tiles[i].area, picture }) }
}

pub fn draw_mosaic(folder: Path, jobs: [Job], width: Side, height: Side) -> Picture {
  cores.fold(
    jobs.chunks(files_at_once).list(),
    :in_order,
    Picture.black(width, height),
    some_jobs => {
      var reader = Reader.new(), patches = List<Patch>()
      for job in some_jobs { job.draw(folder, edit reader, edit patches) }
      patches
    },
    (edit mosaic, take patches) => {
      for patch in patches { mosaic.paste(patch.area, patch.picture) }
    },
  )
}
