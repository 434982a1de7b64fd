// The terms that `run` in main.stet states its claims in. Most are about the calls that it has made
// so far.
import ./board { Limits }
import ./copies { Copies }
import ./drawing { Plan }
import ./exclusions
import ./gallery { Gallery }
import ./listing
import ./options { Options }
import ./picture { Picture }
import ./pins { Pin }
import ./selection { is_favorite }
import ./tiles { Tile }

// The spec's rules, for the tiles and the screenshots' file names.
spec fn keep_rules(
  all_tiles: [Tile],
  names: [Text],
  found: Copies,
  all_pins: [Pin],
  options: Options,
) -> Bool {
  (every x: Int, y: Int {
    tiles.count_at(all_tiles, x, y) == Int(options.has_pixel(x, y))
  })
    and tiles.keep_limits(all_tiles, Limits {
      max_uses: options.max_uses,
      distance: options.distance,
    })
    and (every pin in all_pins {
      any tile in all_tiles {
        names.get(tile.shot) == found.key_name(pin.name) and tile.area == pin.area
      }
    })
    and every name in options.favorites {
      (any pin in all_pins { found.key_name(pin.name) == found.key_name(name) })
        or any tile in all_tiles {
          names.get(tile.shot) == found.key_name(name)
            and min(tile.area.width, tile.area.height) >= options.favorite_size
        }
    }
}

// Whether the tiles keep those rules, with the pins that were placed and the copies that were
// found.
pub spec fn are_kept_by(drawn: [Tile], names: [Text], options: Options) -> Bool {
  last copies.find returned found
    and last pins.place returned placed
    and keep_rules(drawn, names, found, placed, options)
}

// Whether only another favorite stands for a favorite.
pub spec fn stand_ins_are_favorites(options: Options) -> Bool {
  last copies.find returned found and last pins.place returned placed and every name: Text {
    if is_favorite(name, placed, options) { is_favorite(found.key_name(name), placed, options) }
  }
}

spec fn is_matched(name: Text, options: Options) -> Bool {
  any pattern in options.patterns { exclusions.matches(pattern, name) }
}

// Whether no tile shows a file that a pattern matches, or one that was found to be a copy of it.
pub spec fn nothing_excluded_is_in(drawn: [Tile], names: [Text], options: Options) -> Bool {
  last listing.list_names returned listed
    and last copies.find returned found
    and every name in listed {
      if is_matched(name, options) {
        every tile in drawn {
          if names.get(tile.shot) is some(shown) { found.key_name(shown) != found.key_name(name) }
        }
      }
    }
}

// Whether each file that a pattern matches was read, or is known to be no picture.
pub spec fn excluded_pictures_were_read(options: Options) -> Bool {
  last listing.list_names returned listed
    and last Gallery.read returned gathered
    and every file in gathered.skipped {
      if listed.has(file.name) and is_matched(file.name, options) { not file.why.may_be_picture }
    }
}

// Whether this is the picture that was drawn, with each of the screen's pixels pasted over exactly
// once.
pub spec fn is_whole_mosaic(picture: Picture, options: Options) -> Bool {
  picture.width == options.width
    and picture.height == options.height
    and last Plan.draw returned canvas
    and canvas.picture == picture
    and every x: Int, y: Int { canvas.count_at(x, y) == Int(options.has_pixel(x, y)) }
}
