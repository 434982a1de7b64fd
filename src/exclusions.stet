// Finds the file names that the --exclude patterns match.
import glob

// The patterns that match no name.
pub data Unmatched { patterns: List<Text> }

// The library gives a meaning to ? and the backslash too, but here only * has one.
fn escape(pattern: Str) -> Text { pattern.replace(`\`, `\\`).replace("?", `\?`) }

pub spec fn matches(pattern: Str, name: Str) -> Bool {
  if escape(pattern) returns wildcard { glob.matches_wildcard(wildcard, name) }
}

pub fn matching_names(patterns: [Text], names: [Text]) -> Set<Text> {
  claim if succeeds {
    every name: Text {
      result.has(name) == (names.has(name) and any pattern in patterns { matches(pattern, name) })
    }
  }

  claim succeeds == every pattern in patterns {
    any name in names { matches(pattern, name) }
  }

  var matched = Set<Text>(), unmatched = List<Text>()
  for pattern in patterns {
    wildcard = escape(pattern)
    found = names.filter(name => glob.matches_wildcard(wildcard, name))
    if found.is_empty() { unmatched.push(pattern) }
    matched.extend(found)
  }

  if not unmatched.is_empty() { fail Unmatched { patterns: unmatched } }
  matched
}
