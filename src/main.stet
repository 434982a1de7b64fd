// mosaic TARGET FOLDER --out FILE --key FILE
//
// Rebuilds the target picture from the screenshots in a folder.
import cli
import io
import system
import ./board { Limits }
import ./cells { Cell, Division }
import ./copies
import ./drawing { Changed, Plan }
import ./exclusions { Unmatched }
import ./failure { Failure, bad_input }
import ./favorites { Favorites }
import ./fill
import ./gallery { Gallery }
import ./improve
import ./listing { LinkOut }
import ./no_fit
import ./options { Options }
import ./outputs
import ./pins { FaultyPins, Pin }
import ./precut
import ./puzzle { Puzzle }
import ./reader { Unreadable }
import ./rules
import ./screenshot { Screenshot }
import ./selection { Selection }
import ./shared_scores { SharedScores }
import ./shortlist { Shortlist }
import ./stream
import ./tiles { Tile }

// Only `run` changes files, so its claims cover all that the program writes.
claim never uses files except [files.read, run]

fn explain_unmatched(patterns: [Text], options: Options) -> Failure {
  quoted = patterns.map(pattern => "\"{pattern}\"")
  bad_input("no screenshot in {options.folder} matches --exclude {quoted.join(" or ")}")
}

fn read_cells(all_pins: [Pin], options: Options) -> Division {
  proved require options.grid().are_blocks(all_pins.map(pin => pin.area))
  claim if succeeds {
    result.pinned.map(cell => cell.area) == all_pins.map(pin => pin.area)
  }

  claim if succeeds {
    every x: Int, y: Int { result.count_at(x, y) == Int(options.has_pixel(x, y)) }
  }

  target = reader.read_picture(options.target.path(), "{options.target}")
  settings = cells.Settings {
    tile: options.tile,
    splits: options.splits,
    calm: options.calm,
    pins: all_pins.map(pin => pin.area),
    favorite_size: options.favorite_size,
  }

  cells.divide(target.fitted(options.width, options.height), settings)
}

// Returns the finished tiles, and how many swaps they took.
fn arrange(
  all_cells: [Cell],
  screenshots: [Screenshot],
  names: [Text],
  pinned: [Size],
  favorites: Favorites,
  options: Options,
) -> (List<Tile>, Int) {
  claim if succeeds {
    every x: Int, y: Int {
      tiles.count_at(result.0, x, y) == cells.cover_count(all_cells, x, y)
    }
  }

  claim if succeeds {
    tiles.keep_limits(result.0, Limits { max_uses: options.max_uses, distance: options.distance })
  }

  claim if succeeds {
    every shot in favorites.shots { tiles.show(result.0, shot, favorites.size) }
  }

  claim if succeeds { tiles.have_pins(result.0, pinned, all_cells, screenshots) }
  claim if succeeds {
    tiles.have_right_crops(result.0, pinned.size, all_cells, screenshots)
  }

  puzzle = Puzzle {
    areas: all_cells.map(cell => cell.area),
    importance: all_cells.map(cell => cell.importance()),
    scores: SharedScores.new(all_cells.map(cell => cell.thumbnail), screenshots),
    limits: Limits { max_uses: options.max_uses, distance: options.distance },
    pins: pinned,
    favorites,
  }

  var shortlists = List.filled(all_cells.size, Shortlist.empty())
  var board = fill.fill(puzzle, edit shortlists) catch reason {
    fail no_fit.explain(reason, puzzle, names)
  }

  outcome = improve.improve(edit board, puzzle, shortlists, options.rounds)
  (tiles.list(board, outcome.scores, all_cells, screenshots), outcome.swaps)
}

fn print_totals(all_tiles: [Tile], shot_count: Size, swaps: Int) {
  used = Set.of(all_tiles.map(tile => tile.shot)).size
  io.print_error(
    "tiles: {all_tiles.size}, screenshots used: {used} of {shot_count}, swaps: {swaps}"
  )
}

fn run(options: Options) {
  // The pins and the copies come from these options, and no excluded picture's copies are missed
  // because it couldn't be read.
  claim before pins.place(texts, grid) { texts == options.pins and grid == options.grid() }
  claim before copies.find(searched, _, _, _) { searched == options.folder.path() }
  claim before copies.find(_, _, _, _) { rules.excluded_pictures_were_read(options) }

  // The tiles that are drawn keep the rules, and the key is made from the same ones.
  claim before Plan.new(_, _, drawn) { last arrange returned arranged and arranged.0 == drawn }
  claim before Plan.new(shots, _, drawn) { rules.are_kept_by(drawn, shots.names, options) }
  claim before Plan.new(_, _, _) { rules.stand_ins_are_favorites(options) }
  claim before Plan.new(shots, _, drawn) {
    rules.nothing_excluded_is_in(drawn, shots.names, options)
  }

  claim before tiles.key(keyed, listed) {
    last Plan.new(shots, _, drawn) returned _ and drawn == keyed and shots.names == listed
  }

  // Only `outputs.save` changes files, and it claims to spare the inputs that these options name.
  claim never uses files except [files.read, outputs.save]
  claim before outputs.save(given, picture, bytes) {
    given == options
      and rules.is_whole_mosaic(picture, options)
      and last tiles.key returned keyed
      and keyed == bytes
  }

  // An output may be standard output, so nothing else is printed there. A mosaic that would share
  // standard error is refused before any screenshot is read.
  claim never uses Console except [stream.send]
  claim never uses Stdout except [stream.send]
  claim before Gallery.read(_, _, _) { outputs.avoids_messages(options) }

  all_pins = pins.place(options.pins, options.grid())
  outputs.check(options)  // The save checks again, but this spares the user a wait.
  candidates = selection.find_candidates(all_pins, options)

  var division = read_cells(all_pins, options)
  areas = division.cells().map(cell => cell.area)
  to_cut = precut.choose(areas, candidates.names.size, options.max_uses)
  Selection { shots, pinned, favorites } = selection.select(candidates, all_pins, to_cut, options)
  division.make_room(favorites.shots.size)

  names = copy shots.names
  (all_tiles, swaps) =
    arrange(division.cells(), shots.screenshots, names, pinned, favorites, options)

  folder = options.folder.path()
  mosaic = Plan.new(shots, folder, all_tiles).draw(folder, options.width, options.height)
  outputs.save(options, mosaic.picture, tiles.key(all_tiles, names))
  print_totals(all_tiles, names.size, swaps)
}

fn main() -> u8 {
  options = cli.read<Options>("mosaic") catch e { return cli.report(e) }
  run(options) catch e {
    failure = match e {
      Failure(failure) => failure
      FaultyPins(faults) => bad_input(faults.message)
      Unmatched(unmatched) => explain_unmatched(unmatched.patterns, options)
      LinkOut(link) => bad_input("{link.name}: it's a link that leads out of the folder")
      Unreadable(file) => bad_input(file.message)
      Changed(file) => bad_input(file.message)
      io.Error(reason) => bad_input(reason.unquoted())
    }

    return io.report(failure.trouble.exit_code, "mosaic: {system.unquoted_line(failure.message)}")
  }

  0
}
