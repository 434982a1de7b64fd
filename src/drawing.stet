// Draws the mosaic. The screenshots in it are read a second time, unless their tiles were cut the
// first time.
import cores
import ./gallery { Gallery }
import ./geometry { Rect, Side }
import ./listing { path_of }
import ./picture { Picture, channels }
import ./reader { Reader }
import ./screenshot { Screenshot, crop_count }
import ./tiles { Tile, count_at }

// A core takes only this many screenshots at a time, since their tiles wait in memory until they're
// pasted.
const jobs_at_once = 3

// A screenshot that no longer looks as it did when it was matched.
pub data Changed { message: Text }

// A tile's pixels, and where they go.
data Patch { area: Rect, picture: Picture }

// All the tiles that show one screenshot, which has to be as it was when it was matched.
type Job { name: Text, matched: Screenshot, tiles: List<Tile> }

// The tiles that are ready, and those whose screenshots have to be read again.
pub type Plan { patches: List<Patch> = [], jobs: List<Job> = [] }

spec fn patches_at(patches: [Patch], x: Int, y: Int) -> Int {
  patches.count(patch => patch.area.has_pixel(x, y))
}

spec fn jobs_at(jobs: [Job], x: Int, y: Int) -> Int { jobs.sum(job => count_at(job.tiles, x, y)) }

// How many of its tiles have this pixel.
pub spec fn Plan.count_at(self, x: Int, y: Int) -> Int {
  patches_at(@patches, x, y) + jobs_at(@jobs, x, y)
}

fn group_by_shot(tiles: [Tile]) -> List<MapEntry<Size, List<Tile>>> {
  claim every x: Int, y: Int {
    result.sum(group => count_at(group.value, x, y)) == count_at(tiles, x, y)
  }

  groups = tiles.group_by(tile => tile.shot)
  prove every x: Int, y: Int {
    groups.entry_list().sum(group => count_at(group.value, x, y)) == count_at(tiles, x, y)
  } by {
    sum_by_groups(tiles, tile => tile.shot, groups, tile => Int(tile.area.has_pixel(x, y)))
  }

  groups.entry_list()
}

fn add_cut(gallery: Gallery, tiles: [Tile], edit patches: List<Patch>) {
  claim every x: Int, y: Int {
    patches_at(patches, x, y) == patches_at(old patches, x, y) + count_at(tiles, x, y)
  }

  for tile in tiles {
    patches.push(Patch { area: tile.area, picture: gallery.cut_picture(tile) })
  }
}

// Keeps only what drawing needs of the gallery, which makes room for the mosaic.
pub fn Plan.new(take gallery: Gallery, folder: Path, tiles: [Tile]) -> Plan {
  claim if succeeds {
    every x: Int, y: Int { result.count_at(x, y) == count_at(tiles, x, y) }
  }

  groups = group_by_shot(tiles)
  are_cut = cores.map(groups, group => gallery.has_cut(folder, group.key, group.value))
  var plan = Plan {}
  plan.jobs.reserve_exact(are_cut.count(is_cut => not is_cut))
  for index, group in groups {
    invariant every x: Int, y: Int {
      plan.count_at(x, y) == groups[..index].sum(done => count_at(done.value, x, y))
    }

    if are_cut[index] {
      add_cut(gallery, group.value, edit plan.patches)
    } else {
      (name, matched) = (gallery.names[group.key], gallery.screenshots[group.key])
      plan.jobs.push(Job { name, matched, tiles: group.value })
    }
  }

  plan
}

fn Job.draw(self, folder: Path, edit reader: Reader, edit patches: List<Patch>) {
  claim if succeeds {
    every x: Int, y: Int {
      patches_at(patches, x, y) == patches_at(old patches, x, y) + count_at(@tiles, x, y)
    }
  }

  var seen = reader.read_views(path_of(folder, @name), @name, (width, height) => {
    views = screenshot.crop_views(width, height)
    has_same_crops = views.map(view => view.area) == @matched.crops.map(crop => crop.area)
    if has_same_crops { views + @tiles.map(tile => tile.view()) } else { views }
  })

  if Screenshot.from_views(seen.views, seen.pictures) != @matched {
    fail Changed { message: "{@name}: it changed while the mosaic was being made" }
  }

  pictures = seen.pictures.split_off(crop_count)
  if pictures.size != @tiles.size { panic("the same crops give a picture for each tile") }
  for i, picture in take pictures {
    invariant every x: Int, y: Int {
      patches_at(patches, x, y) == patches_at(old patches, x, y) + count_at(@tiles[..i], x, y)
    }

    patches.push(Patch { area: @tiles[i].area, picture })
  }
}

fn draw_some(jobs: [Job], folder: Path) -> List<Patch> {
  claim if succeeds {
    every x: Int, y: Int { patches_at(result, x, y) == jobs_at(jobs, x, y) }
  }

  var reader = Reader.new(), patches = List<Patch>()
  for job in jobs { job.draw(folder, edit reader, edit patches) }
  patches
}

// The mosaic so far, with a record for proofs of what went into it.
pub type Canvas { pub readonly picture: Picture, pasted: ProofOnly<List<Patch>> = proof_only([]) }
  // Each patch shows, wherever it's the only one.
  claim every patch in @pasted {
    every x: Int, y: Int {
      if patch.area.has_pixel(x, y) and patches_at(@pasted, x, y) == 1 {
        patch.shows_in(@picture, x, y)
      }
    }
  }

spec fn Patch.shows_in(self, mosaic: Picture, x: Int, y: Int) -> Bool {
  every channel in 0..channels {
    mosaic.byte(x, y, channel) is some(byte)
      and @picture.byte(x - @area.x, y - @area.y, channel) == byte
  }
}

// How many patches have been pasted over this pixel.
pub spec fn Canvas.count_at(self, x: Int, y: Int) -> Int { patches_at(@pasted, x, y) }

fn Canvas.paste(edit self, patch: Patch) {
  claim @picture.bounds() == old @picture.bounds() and @pasted == (old @pasted) + [patch]

  @picture.paste(patch.area, patch.picture)
  @pasted = proof_only(@pasted + [patch])
}

fn paste_all(edit canvas: Canvas, take patches: List<Patch>) {
  claim canvas.picture.bounds() == old canvas.picture.bounds()
  claim every x: Int, y: Int {
    canvas.count_at(x, y) == (old canvas).count_at(x, y) + patches_at(patches, x, y)
  }

  for patch in patches { canvas.paste(patch) }
}

fn draw_jobs(take canvas: Canvas, jobs: [Job], folder: Path) -> Canvas {
  claim if succeeds { result.picture.bounds() == old canvas.picture.bounds() }
  claim if succeeds {
    every x: Int, y: Int {
      result.count_at(x, y) == (old canvas).count_at(x, y) + jobs_at(jobs, x, y)
    }
  }

  batches = jobs.chunks(jobs_at_once).list()
  prove every x: Int, y: Int {
    batches.sum(batch => jobs_at(batch, x, y)) == jobs_at(jobs, x, y)
  } by {
    sum_by_pieces(jobs, batches, job => count_at(job.tiles, x, y))
  }

  drawn =
    cores.fold(batches, :in_order, canvas, some_jobs => draw_some(some_jobs, folder), paste_all)
  prove every x: Int, y: Int {
    drawn.count_at(x, y) == (old canvas).count_at(x, y) + batches.sum(batch => jobs_at(batch, x, y))
  }

  drawn
}

pub fn Plan.draw(take self, folder: Path, width: Side, height: Side) -> Canvas {
  claim if succeeds {
    result.picture.width == width and result.picture.height == height
  }

  claim if succeeds {
    every x: Int, y: Int { result.count_at(x, y) == (old self).count_at(x, y) }
  }

  var canvas = Canvas { picture: Picture.black(width, height) }
  paste_all(edit canvas, take @patches)
  draw_jobs(canvas, @jobs, folder)
}
