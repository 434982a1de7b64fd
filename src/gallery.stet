// Reads the player's screenshots. Only a few are in memory at a time, so this keeps just their
// thumbnails, and any tiles that are worth cutting right away.
import cores
import io
import system
import ./listing { path_of }
import ./picture { Picture }
import ./precut { Precut }
import ./reader { Reader, Seen, Unreadable }
import ./screenshot { Screenshot, crop_count }
import ./stamp { Stamp }
import ./tiles { Tile }

// A core takes this many files at a time, and reads them all into one buffer.
const files_at_once = 8

// Where a screenshot's precut tiles start, and how its file was when they were cut.
data Cutting { start: Size, stamp: Stamp }

pub data Skipped { name: Text, why: Unreadable }

// A screenshot's number is its place in `names`, which is sorted. So is `skipped`.
pub type Gallery {
  pub readonly names: List<Text> = [],
  pub readonly screenshots: List<Screenshot> = [],
  pub readonly skipped: List<Skipped> = [],
  precut: Precut?,
  cuttings: List<Cutting?> = [],
  cut_pixels: List<u8> = [],
}

fn Gallery.add(edit self, name: Str, seen: Seen, shot_count: Size) {
  @names.push(name)
  @screenshots.push(Screenshot.from_views(seen.views, seen.pictures))
  cut = seen.pictures[crop_count..]
  if cut.is_empty() {
    @cuttings.push(none)
    return
  }

  if @cut_pixels.is_empty() {
    @cut_pixels.reserve_exact(shot_count * cut.sum(tile => tile.pixels.size))
  }

  @cuttings.push(Cutting { start: @cut_pixels.size, stamp: seen.stamp })
  for tile in cut { @cut_pixels.extend(tile.pixels) }
}

type Reading = picture(name: Text, Seen) | skipped(Skipped)

fn read_some(folder: Path, names: [Text], precut: Precut?) -> List<Reading> {
  var reader = Reader.new()
  names.map(name => {
    seen = reader.read_views(path_of(folder, name), name, (width, height) => {
      views = screenshot.crop_views(width, height)
      if precut is some(plan) { views + plan.views(width, height) } else { views }
    }) catch Unreadable(why) {
      return Reading.skipped(Skipped { name, why })
    }

    Reading.picture(name, seen)
  })
}

pub fn Gallery.read(folder: Path, names: [Text], precut: Precut?) -> Gallery {
  var empty = Gallery { precut }
  empty.screenshots.reserve_exact(names.size)
  cores.fold(
    names.chunks(files_at_once).list(),
    :in_order,
    empty,
    some_names => read_some(folder, some_names, precut),
    (edit gallery, take more) => {
      for reading in more {
        match reading {
          :picture(name, seen) => gallery.add(name, seen, names.size)
          :skipped(file) => gallery.skipped.push(file)
        }
      }
    },
  )
}

// Leaves the gallery of a folder that never had the files with the other names.
pub fn Gallery.retain(edit self, is_kept: fn(Text) -> Bool) {
  claim every name in @names { (old @names).has(name) and is_kept(name) }

  var kept: Size = 0
  for shot in 0..@names.size {
    if not is_kept(@names[shot]) { continue }
    @names.swap(kept, shot)
    @screenshots.swap(kept, shot)
    @cuttings.swap(kept, shot)
    kept += 1
  }

  @names.truncate(kept)
  @screenshots.truncate(kept)
  @cuttings.truncate(kept)
}

// Whether all of one screenshot's tiles have been cut, from a file that's still the same.
pub fn Gallery.has_cut(self, folder: Path, shot: Size, tiles: [Tile]) -> Bool {
  (some(precut), some(cutting)) = (@precut, @cuttings[shot]) else return false
  tiles.all(tile => precut.fits(tile.area))
    and stamp.of_path(path_of(folder, @names[shot])) == cutting.stamp
}

// The pixels of a tile that `has_cut` has found.
pub fn Gallery.cut_picture(self, tile: Tile) -> Picture {
  crop = @screenshots[tile.shot].crops.find_where(each => each.area == tile.crop)
  (some(precut), some(cutting), some(index)) =
    (@precut, @cuttings[tile.shot], crop) else panic("the tile has been cut")
  pixels = @cut_pixels[cutting.start..].chunk(index, precut.tile_bytes())
  Picture { width: precut.width, height: precut.height, pixels }
}
