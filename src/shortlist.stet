// A cell only ever swaps for a screenshot that suits it better than its own, so those are all that
// it has to remember of its scores.
import ./scores { Match, Table, are_in_order }
import ./thumbnail { max_score }

// A score takes 24 bits, which leaves a byte for the screenshot's place in a section of this many.
const section_size = 256

inline fn pack(found: Match) -> u32 {
  proved require 0 <= found.score <= max_score
  claim never panics
  claim result / section_size == found.score and result % section_size == found.shot % section_size

  u32(found.score) * section_size + found.shot % section_size
}

// Every screenshot whose score in one cell is below `limit`.
pub type Shortlist {
  pub readonly limit: i32,
  entries: List<u32>,
  starts: List<u32>,  // where each section's entries start, and then where the last one's end
  pub readonly matches: ProofOnly<List<Match>>,  // what the entries stand for
}
  claim are_in_order(@matches) and @entries.size == @matches.size
  claim every i, found in @matches {
    @entries[i] / section_size == found.score
      and @entries[i] % section_size == found.shot % section_size
  }
  claim every found in @matches { found.shot / section_size + 1 < @starts.size }
  claim every section, start in @starts { is_start(@matches, section, start) }

// Whether just the matches before `start` are in earlier sections.
spec fn is_start(matches: [Match], section: Int, start: Int) -> Bool {
  start <= matches.size
    and every i, found in matches { (i < start) == (found.shot / section_size < section) }
}

// Whether it has just the screenshots of a table's row that are below its limit, with their scores.
pub spec fn Shortlist.is_right(self, table: Table, row: Int) -> Bool {
  table.has_below(row, @limit, @matches)
}

// No score is below 0, so this is right for any cell.
pub fn Shortlist.empty() -> Shortlist {
  Shortlist { limit: 0, entries: [], starts: [], matches: proof_only([]) }
}

fn section_starts(matches: [Match]) -> List<u32> {
  proved require are_in_order(matches)
  claim every found in matches { found.shot / section_size + 1 < result.size }
  claim every section, start in result { is_start(matches, section, start) }

  last = matches.last() else return []
  var starts = List.filled(Int(last.shot) / section_size + 2, u32(0))
  for i, found in matches {
    invariant every section, end in starts { is_end(matches[..i], section - 1, end) }

    starts[Int(found.shot) / section_size + 1] = u32(i + 1)
  }

  for i in 1..starts.size {
    // A section with no matches ends where the one before it does.
    invariant every section in 0..i { is_start(matches, section, starts[section]) }

    starts[i] = max(starts[i], starts[i - 1])
  }

  starts
}

// Whether a section's matches end at `end`, which is 0 if it has none.
spec fn is_end(matches: [Match], section: Int, end: Int) -> Bool {
  0 <= end <= matches.size
    and (end == 0 or matches[end - 1].shot / section_size == section)
    and every i in end..matches.size { matches[i].shot / section_size != section }
}

// `matches` has all that are below the limit.
pub fn Shortlist.new(matches: [Match], limit: i32) -> Shortlist {
  proved require are_in_order(matches)
  claim result.matches == matches and result.limit == limit

  entries = matches.map(found => pack(found))
  Shortlist { limit, entries, starts: section_starts(matches), matches: proof_only(matches) }
}

pub simd fn Shortlist.of(table: Table, row: Size, limit: i32) -> Shortlist {
  claim result.is_right(table, row)

  (matches, last_limit) = table.scan(row, limit, _ => limit)
  Shortlist.new(matches, last_limit)
}

pub fn Shortlist.count(self) -> Size { @entries.size }

// Starts to load it into the processor's cache, which takes 16 entries at a time.
pub fn Shortlist.prefetch(self) {
  @starts.prefetch(0)
  for at in 0..@entries.size by 16 { @entries.prefetch(at) }
}

fn Shortlist.section(self, number: Size) -> [u32] { @entries[@starts[number]..@starts[number + 1]] }

fn unpack(section: Size, entry: u32) -> Match {
  Match {
    shot: u32(section * section_size) + entry % section_size,
    score: i32(entry / section_size),
  }
}

pub fn Shortlist.find(self, shot: Size) -> Match? {
  claim if result is some(found) { found.shot == shot and @matches.has(found) }
  claim if result is none {
    every found in @matches { found.shot != shot }
  }

  (section, place) = (shot / section_size, shot % section_size)
  if section + 1 >= @starts.size { return none }

  entries = @section(section)
  entry = try entries.get(entries.partition_point(each => each % section_size < place))
  if entry % section_size == place { unpack(section, entry) } else { none }
}

// The test is hard to predict, so this stores every match, and only counts those that pass.
pub inline fn Shortlist.filter(self, keep: fn(Match) -> Bool) -> List<Match> {
  claim result == @matches.filter(keep)

  var kept = List.filled(@entries.size, Match { shot: 0, score: 0 }), count: Size = 0
  spec var done = 0
  for section in 0..@starts.size - 1 {
    invariant kept.size == @entries.size and count <= done and done == (@starts.get(section) else 0)
    invariant kept[..count] == @matches[..done].filter(keep)

    for entry in @section(section) {
      found = unpack(section, entry)
      spec done += 1
      kept[count] = found
      count += Int(keep(found))
    }
  }

  kept.truncate(count)
  kept
}
