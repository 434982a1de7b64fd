// Files with exactly the same bytes are one screenshot. Copies have the same thumbnails, so only
// files that look alike are read again, and a usual folder costs nothing more.
import cores
import crc
import io
import ./listing { path_of }
import ./screenshot { Screenshot }

// How much of two files is compared at a time.
const piece_size = 64 * 1024

// For each extra copy, the name of the file that stands for it.
pub type Copies { stand_ins: Map<Text, Text> }

pub fn Copies.is_extra(self, name: Str) -> Bool { @stand_ins.has(name) }

// The name that the key gives to this file's screenshot.
pub fn Copies.key_name(self, name: Str) -> Text { @stand_ins.get(name) else name }

// Those of the names that are among the originals, or are copies of one.
pub fn Copies.same_as_any(self, originals: Set<Text>, names: [Text]) -> Set<Text> {
  claim every name in names {
    result.has(name) == any original in originals { @key_name(original) == @key_name(name) }
  }

  key_names = Set.of(originals.map(name => @key_name(name)))
  Set.of(names.filter(name => key_names.has(@key_name(name))))
}

fn have_same_bytes(first: io.File, second: io.File) -> Bool {
  claim never uses files except [files.read]
  claim every a: List<u8>, b: List<u8> {
    if succeeds and io.holds(first.name, a) and io.holds(second.name, b) { result == (a == b) }
  }

  size = first.size()
  if second.size() != size { return false }

  var at: Size = 0
  while at < size {
    invariant every a: List<u8>, b: List<u8> {
      if io.holds(first.name, a) and io.holds(second.name, b) {
        at <= size and a.size == size and b.size == size and a[..at] == b[..at]
      }
    }

    count = min(piece_size, size - at)
    if first.read_exact(at, count) != second.read_exact(at, count) { return false }
    at += count
  }

  true
}

fn open(folder: Path, name: Str) -> io.File { io.open(path_of(folder, name)) }

// Whether two files have the same bytes, provided that neither changed between its reads.
spec fn are_copies(folder: Path, first: Str, second: Str) -> Bool {
  if path_of(folder, first) returns one {
    if path_of(folder, second) returns other {
      every a: List<u8>, b: List<u8> {
        if io.holds(one.display(), a) and io.holds(other.display(), b) { a == b }
      }
    }
  }
}

fn sum_of_thumbnails(screenshot: Screenshot) -> u64 {
  var sum: u64 = 0
  for crop in screenshot.crops { sum = crc.crc64(sum, crop.thumbnail) }
  sum
}

fn sum_of_file(file: io.File) -> u64 {
  var sum: u64 = 0
  file.read_with(piece => { sum = crc.crc64(sum, piece) })
  sum
}

// Groups the names by their checksums, and leaves out those that are alone.
fn with_same_sums(names: [Text], sums: [u64]) -> List<List<Text>> {
  var groups = Map<u64, List<Text>>()
  for i, name in names { groups.get_or_insert(sums[i], []).push(name) }
  groups.values().filter(group => group.size > 1)
}

// The first of the others that has this file's bytes.
fn find_same(folder: Path, name: Text, others: [Text]) -> Text? {
  claim if succeeds and result is some(other) { others.has(other) }
  claim if succeeds and result is some(other) { are_copies(folder, other, name) }

  file = open(folder, name)
  for other in others {
    if have_same_bytes(open(folder, other), file) { return other }
  }

  none
}

// Pairs each extra copy with its stand-in: the first favorite with its bytes, or else the first
// name.
fn pair_extras(folder: Path, names: [Text], favorites: [Text]) -> List<(Text, Text)> {
  claim if succeeds {
    every pair in result {
      if favorites.has(pair.0) { favorites.has(pair.1) }
    }
  }

  claim if succeeds {
    every pair in result { are_copies(folder, pair.1, pair.0) }
  }

  var kept = List<Text>(), pairs = List<(Text, Text)>()
  in_order = names.sorted_by(name => not favorites.has(name))
  for i, name in in_order {
    invariant every other in kept { in_order[..i].has(other) }
    invariant every pair in pairs {
      if favorites.has(pair.0) { favorites.has(pair.1) }
    }

    invariant every pair in pairs { are_copies(folder, pair.1, pair.0) }

    prove if favorites.has(name) {
      every other in kept { favorites.has(other) }
    }

    match find_same(folder, name, kept) {
      some(stand_in) => pairs.push((name, stand_in))
      none => kept.push(name)
    }
  }

  pairs
}

// `names` is sorted, and `screenshots` has what was read from each of those files.
pub fn find(folder: Path, names: [Text], screenshots: [Screenshot], favorites: [Text]) -> Copies {
  claim never uses files except [files.read]

  // Only a favorite stands for a favorite.
  claim if succeeds {
    every name in favorites { favorites.has(result.key_name(name)) }
  }

  // A file only stands for another that has the same bytes.
  claim if succeeds {
    every name: Text {
      result.key_name(name) == name or are_copies(folder, result.key_name(name), name)
    }
  }

  lookalikes = with_same_sums(names, screenshots.map(sum_of_thumbnails)).flat_map(group => group)

  // Thousands of files may look alike, which is too many to compare in pairs.
  sums = cores.map(lookalikes, name => sum_of_file(open(folder, name)))
  pairs =
    cores.map(with_same_sums(lookalikes, sums), group => pair_extras(folder, group, favorites))
  prove every some_pairs in pairs {
    every pair in some_pairs {
      if favorites.has(pair.0) { favorites.has(pair.1) }
    }
  }

  prove every some_pairs in pairs {
    every pair in some_pairs { are_copies(folder, pair.1, pair.0) }
  }

  all_pairs = pairs.flat_map(some_pairs => some_pairs)
  prove every pair in all_pairs {
    if favorites.has(pair.0) { favorites.has(pair.1) }
  }

  prove every pair in all_pairs { are_copies(folder, pair.1, pair.0) }
  stand_ins = Map.of_pairs(all_pairs)
  prove every name, stand_in in stand_ins {
    if favorites.has(name) { favorites.has(stand_in) }
  }

  prove every name, stand_in in stand_ins { are_copies(folder, stand_in, name) }
  Copies { stand_ins }
}
