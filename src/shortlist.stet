// A cell only ever swaps for a screenshot that suits it better than its own, so those are all that
// it has to remember of its scores.
import ./scores { Match, Table }

// A score takes 24 bits, which leaves a byte for the screenshot's place in a section of this many.
const section_size = 256

// Every screenshot whose score in one cell is below `limit`.
pub type Shortlist {
  pub readonly limit: i32,
  entries: List<u32>,
  starts: List<u32>,  // where each section's entries start, and then where the last one's end
}

// No score is below 0, so this is right for any cell.
pub fn Shortlist.empty() -> Shortlist { Shortlist { limit: 0, entries: [], starts: [] } }

// `matches` has all that are below the limit, in the order of their screenshots.
pub fn Shortlist.new(matches: [Match], limit: i32) -> Shortlist {
  last = matches.last() else return Shortlist { limit, entries: [], starts: [] }
  var starts = List.filled(Int(last.shot) / section_size + 2, u32(0))
  for i, found in matches { starts[Int(found.shot) / section_size + 1] = u32(i + 1) }
  for i in 1..starts.size { starts[i] = max(starts[i], starts[i - 1]) }
  entries = matches.map(found => u32(found.score) * section_size + found.shot % section_size)
  Shortlist { limit, entries, starts }
}

pub simd fn Shortlist.of(table: Table, row: Size, limit: i32) -> Shortlist {
  (matches, _) = table.scan(row, limit, _ => limit)
  Shortlist.new(matches, limit)
}

pub fn Shortlist.count(self) -> Size { @entries.size }

fn Shortlist.section(self, number: Size) -> [u32] { @entries[@starts[number]..@starts[number + 1]] }

fn unpack(section: Size, entry: u32) -> Match {
  Match {
    shot: u32(section * section_size) | (entry % section_size),
    score: i32(entry / section_size),
  }
}

pub fn Shortlist.find(self, shot: Size) -> Match? {
  (section, place) = (shot / section_size, shot % section_size)
  if section + 1 >= @starts.size { return none }

  entries = @section(section)
  entry = try entries.get(entries.partition_point(each => each % section_size < place))
  if entry % section_size == place { unpack(section, entry) } else { none }
}

// The test is hard to predict, so this stores every match, and only counts those that pass.
pub inline fn Shortlist.filter(self, keep: fn(Match) -> Bool) -> List<Match> {
  var kept = List.filled(@entries.size, Match { shot: 0, score: 0 }), count: Size = 0
  for section in 0..@starts.size - 1 {
    for entry in @section(section) {
      found = unpack(section, entry)
      kept[count] = found
      count += Int(keep(found))
    }
  }

  kept.truncate(count)
  kept
}
