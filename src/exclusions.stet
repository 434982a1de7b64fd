// Finds the file names that the --exclude patterns match.
import glob

// The patterns that match no name.
pub data Unmatched { patterns: List<Text> }

// The library gives a meaning to ? and the backslash too, but here only * has one.
fn escape(pattern: Str) -> Text { pattern.replace(`\`, `\\`).replace("?", `\?`) }

pub fn matching_names(patterns: [Text], names: [Text]) -> Set<Text> {
  var matched = Set<Text>(), unmatched = List<Text>()
  for pattern in patterns {
    wildcard = escape(pattern)
    found = names.filter(name => glob.matches_wildcard(wildcard, name))
    if found.is_empty() { unmatched.push(pattern) }
    matched.extend(found)
  }

  if not unmatched.is_empty() { fail Unmatched { patterns: unmatched } }
  matched
}
