// mosaic TARGET FOLDER --out FILE --key FILE
//
// Rebuilds the target picture from the screenshots in a folder.
import cli
import io
import system
import ./board { Limits }
import ./cells { Cell, Division }
import ./copies { Copies }
import ./drawing { Changed, Plan }
import ./exclusions { Unmatched }
import ./failure { Failure, bad_input }
import ./favorites { Favorites }
import ./fill
import ./gallery { Gallery }
import ./improve
import ./listing { LinkOut }
import ./no_fit
import ./options { Options }
import ./outputs
import ./pins { FaultyPins, Pin }
import ./precut
import ./puzzle { Puzzle }
import ./reader { Unreadable }
import ./screenshot { Screenshot }
import ./selection { Selection, is_favorite }
import ./shared_scores { SharedScores }
import ./shortlist { Shortlist }
import ./stream
import ./tiles { Tile }

// Only `run` changes files, so its claims cover all that the program writes.
claim never uses files except [files.read, run]

fn explain_unmatched(patterns: [Text], options: Options) -> Failure {
  quoted = patterns.map(pattern => "\"{pattern}\"")
  bad_input("no screenshot in {options.folder} matches --exclude {quoted.join(" or ")}")
}

fn read_cells(all_pins: [Pin], options: Options) -> Division {
  proved require options.grid().are_blocks(all_pins.map(pin => pin.area))
  claim if succeeds {
    result.pinned.map(cell => cell.area) == all_pins.map(pin => pin.area)
  }

  claim if succeeds {
    every x: Int, y: Int { result.count_at(x, y) == Int(options.has_pixel(x, y)) }
  }

  target = reader.read_picture(options.target.path(), "{options.target}")
  settings = cells.Settings {
    tile: options.tile,
    splits: options.splits,
    calm: options.calm,
    pins: all_pins.map(pin => pin.area),
    favorite_size: options.favorite_size,
  }

  cells.divide(target.fitted(options.width, options.height), settings)
}

// Returns the finished tiles, and how many swaps they took.
fn arrange(
  all_cells: [Cell],
  screenshots: [Screenshot],
  names: [Text],
  pinned: [Size],
  favorites: Favorites,
  options: Options,
) -> (List<Tile>, Int) {
  claim if succeeds {
    every x: Int, y: Int {
      tiles.count_at(result.0, x, y) == cells.cover_count(all_cells, x, y)
    }
  }

  claim if succeeds {
    tiles.keep_limits(result.0, Limits { max_uses: options.max_uses, distance: options.distance })
  }

  claim if succeeds {
    every shot in favorites.shots { tiles.show(result.0, shot, favorites.size) }
  }

  claim if succeeds { tiles.have_pins(result.0, pinned, all_cells, screenshots) }
  claim if succeeds {
    tiles.have_right_crops(result.0, pinned.size, all_cells, screenshots)
  }

  puzzle = Puzzle {
    areas: all_cells.map(cell => cell.area),
    importance: all_cells.map(cell => cell.importance()),
    scores: SharedScores.new(all_cells.map(cell => cell.thumbnail), screenshots),
    limits: Limits { max_uses: options.max_uses, distance: options.distance },
    pins: pinned,
    favorites,
  }

  var shortlists = List.filled(all_cells.size, Shortlist.empty())
  var board = fill.fill(puzzle, edit shortlists) catch reason {
    fail no_fit.explain(reason, puzzle, names)
  }

  outcome = improve.improve(edit board, puzzle, shortlists, options.rounds)
  (tiles.list(board, outcome.scores, all_cells, screenshots), outcome.swaps)
}

fn print_totals(all_tiles: [Tile], shot_count: Size, swaps: Int) {
  used = Set.of(all_tiles.map(tile => tile.shot)).size
  io.print_error(
    "tiles: {all_tiles.size}, screenshots used: {used} of {shot_count}, swaps: {swaps}"
  )
}

// The spec's rules, for the tiles and the screenshots' file names.
spec fn keep_rules(
  all_tiles: [Tile],
  names: [Text],
  found: Copies,
  all_pins: [Pin],
  options: Options,
) -> Bool {
  (every x: Int, y: Int {
    tiles.count_at(all_tiles, x, y) == Int(options.has_pixel(x, y))
  })
    and tiles.keep_limits(all_tiles, Limits {
      max_uses: options.max_uses,
      distance: options.distance,
    })
    and (every pin in all_pins {
      any tile in all_tiles {
        names.get(tile.shot) == found.key_name(pin.name) and tile.area == pin.area
      }
    })
    and every name in options.favorites {
      (any pin in all_pins { found.key_name(pin.name) == found.key_name(name) })
        or any tile in all_tiles {
          names.get(tile.shot) == found.key_name(name)
            and min(tile.area.width, tile.area.height) >= options.favorite_size
        }
    }
}

fn run(options: Options) {
  // The tiles that are drawn keep the rules, and the key is made from the same ones.
  claim before Plan.new(shots, _, drawn) {
    last copies.find returned found
      and last pins.place returned placed
      and keep_rules(drawn, shots.names, found, placed, options)
  }

  claim before pins.place(texts, grid) { texts == options.pins and grid == options.grid() }

  // Only another favorite stands for a favorite.
  claim before Plan.new(_, _, _) {
    last copies.find returned found and last pins.place returned placed and every name: Text {
      if is_favorite(name, placed, options) { is_favorite(found.key_name(name), placed, options) }
    }
  }

  // No tile shows a file that a pattern matches, or one that was found to be a copy of it.
  claim before Plan.new(shots, _, drawn) {
    last listing.list_names returned listed
      and last copies.find returned found
      and every name in listed {
        if any pattern in options.patterns { exclusions.matches(pattern, name) } {
          every tile in drawn {
            if shots.names.get(tile.shot) is some(shown) {
              found.key_name(shown) != found.key_name(name)
            }
          }
        }
      }
  }

  // Copies aren't looked for if a file that a pattern matches was skipped, but may be a picture.
  claim before copies.find(_, _, _, _) {
    last listing.list_names returned listed
      and last Gallery.read returned gathered
      and every file in gathered.skipped {
        if listed.has(file.name)
            and any pattern in options.patterns { exclusions.matches(pattern, file.name) } {
          not file.why.may_be_picture
        }
      }
  }

  // `copies.find` claims that a stand-in has the same bytes, in the folder that it was given.
  claim before copies.find(searched, _, _, _) { searched == options.folder.path() }

  claim before Plan.new(_, _, drawn) { last arrange returned arranged and arranged.0 == drawn }

  claim before tiles.key(keyed, listed) {
    last Plan.new(shots, _, drawn) returned _ and drawn == keyed and shots.names == listed
  }

  // What's saved is that key, and a picture that has had each pixel pasted over exactly once.
  claim before outputs.save(_, picture, bytes) {
    picture.width == options.width
      and picture.height == options.height
      and (last tiles.key returned keyed and keyed == bytes)
      and last Plan.draw returned canvas
      and canvas.picture == picture
      and every x: Int, y: Int { canvas.count_at(x, y) == Int(options.has_pixel(x, y)) }
  }

  // An output may be standard output, so nothing else is printed there.
  claim never uses Console except [stream.send]
  claim never uses Stdout except [stream.send]

  // The mosaic doesn't go where the messages do, and that's known before any screenshot is read.
  claim before Gallery.read(_, _, _) { outputs.avoids_messages(options) }

  // Only `outputs.save` changes files, and it claims to spare the inputs that it's told of.
  claim never uses files except [files.read, outputs.save]
  claim before outputs.save(given, _, _) { given == options }

  all_pins = pins.place(options.pins, options.grid())
  outputs.check(options)  // The save checks again, but this spares the user a wait.
  candidates = selection.find_candidates(all_pins, options)

  var division = read_cells(all_pins, options)
  areas = division.cells().map(cell => cell.area)
  to_cut = precut.choose(areas, candidates.names.size, options.max_uses)
  Selection { shots, pinned, favorites } = selection.select(candidates, all_pins, to_cut, options)
  division.make_room(favorites.shots.size)

  names = copy shots.names
  (all_tiles, swaps) =
    arrange(division.cells(), shots.screenshots, names, pinned, favorites, options)

  folder = options.folder.path()
  mosaic = Plan.new(shots, folder, all_tiles).draw(folder, options.width, options.height)
  outputs.save(options, mosaic.picture, tiles.key(all_tiles, names))
  print_totals(all_tiles, names.size, swaps)
}

fn main() -> u8 {
  options = cli.read<Options>("mosaic") catch e { return cli.report(e) }
  run(options) catch e {
    failure = match e {
      Failure(failure) => failure
      FaultyPins(faults) => bad_input(faults.message)
      Unmatched(unmatched) => explain_unmatched(unmatched.patterns, options)
      LinkOut(link) => bad_input("{link.name}: it's a link that leads out of the folder")
      Unreadable(file) => bad_input(file.message)
      Changed(file) => bad_input(file.message)
      io.Error(reason) => bad_input(reason.unquoted())
    }

    return io.report(failure.trouble.exit_code, "mosaic: {system.unquoted_line(failure.message)}")
  }

  0
}
