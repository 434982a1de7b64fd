// Decides which screenshots take part: one for each set of copies that can be read and isn't
// excluded. It also finds the pins and the favorites among them.
import system
import ./copies { Copies }
import ./exclusions
import ./failure { bad_input }
import ./favorites { Favorites }
import ./gallery { Gallery }
import ./listing
import ./options { Options }
import ./pins { Pin }
import ./precut { Precut }

pub spec fn is_favorite(name: Text, all_pins: [Pin], options: Options) -> Bool {
  options.favorites.has(name) or any pin in all_pins { pin.name == name }
}

// A pin's name counts as a favorite.
fn favorite_names(all_pins: [Pin], options: Options) -> List<Text> {
  claim every name: Text { result.has(name) == is_favorite(name, all_pins, options) }

  options.favorites + all_pins.map(pin => pin.name)
}

// What's known before any screenshot is read.
pub data Candidates {
  names: List<Text>,   // every file that may be a screenshot
  matched: Set<Text>,  // those that an --exclude pattern matches
  wanted: List<Text>,  // the names of the favorites and the pins
}

// Lists the folder, and fails if the names alone show that the run can't go on.
pub fn find_candidates(all_pins: [Pin], options: Options) -> Candidates {
  claim if succeeds {
    every name: Text {
      result.wanted.has(name) == is_favorite(name, all_pins, options)
    }
  }

  names = listing.list_names(options.folder.path())
  matched = exclusions.matching_names(options.patterns, names)
  wanted = favorite_names(all_pins, options)
  if names.is_empty() { fail bad_input("{options.folder} has no PPM or PGM files") }
  check_enough_is_left(names, wanted, matched)
  if wanted.first_where(name => not names.has(name)) is some(name) {
    fail bad_input("the favorite {name} isn't among the screenshots")
  }

  Candidates { names, matched, wanted }
}

// Fails if the run can't do without the files that are excluded.
fn check_enough_is_left(names: [Text], wanted: [Text], excluded: Set<Text>) {
  if names.all(name => excluded.has(name)) { fail bad_input("the screenshots are all excluded") }
  if wanted.first_where(name => excluded.has(name)) is some(name) {
    fail bad_input("the favorite {name} can't appear, since it or a copy of it is excluded")
  }
}

fn warn_of_skipped(shots: Gallery, matched: Set<Text>) {
  for file in shots.skipped {
    if matched.has(file.name) { continue }
    Log.line("mosaic: skipped {system.unquoted_line(file.why.message)}")
  }
}

// Fails if the run can't do without the files that were skipped.
fn check_enough_was_read(shots: Gallery, candidates: Candidates, options: Options) {
  unread =
    shots.skipped.filter(file => candidates.matched.has(file.name) and file.why.may_be_picture)
  if not unread.is_empty() {
    reasons = unread.map(file => file.why.message).join("; ")
    fail bad_input("can't tell which files are copies of these excluded ones: {reasons}")
  }

  if candidates.wanted.first_where(name => not shots.names.has(name)) is some(name) {
    fail bad_input("the favorite {name} can't be read as a picture")
  }

  if shots.names.is_empty() {
    fail bad_input("{options.folder} has no screenshots that can be read")
  }
}

// The number of the screenshot that a favorite or a pin names, by any of its copies.
fn find_shot(name: Text, shots: Gallery, found: Copies) -> Size {
  claim shots.names.get(result) == found.key_name(name)

  shots.names.find(found.key_name(name)) else panic("what's wanted was read, and isn't excluded")
}

pub data Selection {
  shots: Gallery,        // the screenshots that take part
  pinned: List<Size>,    // each pin's screenshot
  favorites: Favorites,  // the favorites that aren't pinned
}

// Whether each pin has its screenshot, and each favorite is pinned or is to get a roomy tile.
spec fn Selection.has_wanted(self, found: Copies, all_pins: [Pin], options: Options) -> Bool {
  @pinned.size == all_pins.size
    and (every i, pin in all_pins { @shots.names.get(@pinned[i]) == found.key_name(pin.name) })
    and @favorites.size == options.favorite_size
    and every name in options.favorites {
      (any pin in all_pins { found.key_name(pin.name) == found.key_name(name) })
        or any shot in @favorites.shots { @shots.names.get(shot) == found.key_name(name) }
    }
}

// Reads the candidates, and keeps those that take part. The excluded files are read too, since a
// screenshot is excluded if any of its copies is.
pub fn select(
  candidates: Candidates,
  all_pins: [Pin],
  to_cut: Precut?,
  options: Options,
) -> Selection {
  claim if succeeds {
    last copies.find returned found and result.has_wanted(found, all_pins, options)
  }

  // No other screenshot is taken for a favorite.
  claim if succeeds {
    last copies.find returned found and every shot in result.favorites.shots {
      any name in options.favorites { result.shots.names.get(shot) == found.key_name(name) }
    }
  }

  // Only a name that's wanted stands for another that is.
  claim if succeeds {
    last copies.find returned found
      and every name in candidates.wanted { candidates.wanted.has(found.key_name(name)) }
  }

  // No file that a pattern matches takes part, and nor does one that was found to be its copy.
  claim if succeeds {
    last copies.find returned found and every name in candidates.matched {
      every kept in result.shots.names { found.key_name(kept) != found.key_name(name) }
    }
  }

  folder = options.folder.path()
  var shots = Gallery.read(folder, candidates.names, to_cut)
  warn_of_skipped(shots, candidates.matched)
  check_enough_was_read(shots, candidates, options)

  found = copies.find(folder, shots.names, shots.screenshots, candidates.wanted)
  excluded = found.same_as_any(candidates.matched, shots.names)
  check_enough_is_left(shots.names, candidates.wanted, excluded)
  shots.retain(name => not found.is_extra(name) and not excluded.has(name))

  pinned = all_pins.map(pin => find_shot(pin.name, shots, found))
  named = Set.of(options.favorites.map(name => find_shot(name, shots, found)))
  favorites = Favorites { shots: named.difference(Set.of(pinned)), size: options.favorite_size }
  Selection { shots, pinned, favorites }
}
