fn matched_by(pattern: Str, names: [Text]) -> Set<Text> {
  matching_names(["{pattern}"], names) catch _ { Set<Text>() }
}

test "a pattern has to match the whole name, and case counts" {
  names: List<Text> = ["Load3.pgm", "load.pgm", "load.pgm.pnm", "load_12.pgm", "reload.pgm"]
  expect matched_by("load*.pgm", names).keys() == ["load.pgm", "load_12.pgm"]
  expect matched_by("load", names).is_empty()
}

test "every other character stands for itself" {
  name = each("shot[1]?.pgm", `a\b.pgm`, `\?`, "\{a,b}.pgm", "!a.pgm", "é\n.pgm")
  names: List<Text> = [name, "shot1a.pgm", "shot[1]a.pgm", "ab.pgm", "a.pgm", "?"]
  expect matched_by(name, names).keys() == [name]
}

test "several patterns may match one name, in any order" {
  patterns: List<Text> = ["a*", "ab", "*b", "ab"]
  in_order = if each(true, false) { patterns } else { patterns.reversed() }
  expect matching_names(in_order, ["ab", "ac", "bb", "bc"]) == Set.of<Text>(["ab", "ac", "bb"])
}

test "every pattern that matches nothing is reported" {
  expect matching_names(["", "a", "A", "*", "b*"], ["a"]) fails Unmatched {
    patterns: ["", "A", "b*"],
  }
}

test "many stars don't make it slow" {
  expect matched_by("*a".repeat(100) + "*b*", ["a".repeat(255)]).is_empty()
}

// Goes one character at a time. A star stands for any run of characters, or for none, and every
// other character for itself.
fn plainly_matches(pattern: [Char], name: [Char]) -> Bool {
  first = pattern.first() else return name.is_empty()
  if first == '*' {
    return plainly_matches(pattern[1..], name)
      or (not name.is_empty() and plainly_matches(pattern, name[1..]))
  }

  name.first() == first and plainly_matches(pattern[1..], name[1..])
}

fn all_words(letters: Str, max_size: Int) -> List<Text> {
  var words: List<Text> = [""]
  if max_size == 0 { return words }
  for rest in all_words(letters, max_size - 1) {
    for letter in letters.chars { words.push("{letter}{rest}") }
  }

  words
}

test "every short pattern matches the names that a plain version does" {
  (letters, max_size) = each((`*?\[é`, 3), ("*ab", 5))
  words = all_words(letters, max_size)
  for pattern in words {
    expected = words.filter(name => plainly_matches(pattern.char_list(), name.char_list()))
    expect matched_by(pattern, words) == Set.of(expected)
  }
}
