import random
import sim

test "a shortlist has just the screenshots that score below its limit" (seed: u16) {
  var rng = random.new(seed)
  shot_count = sim.one_of([1, 255, 256, 257, 1 + Sim.below(1100)])
  worst = sim.one_of([499, 12_484_800])
  limit = i32(worst - sim.one_of([-1, 250, 497, 499]))
  row = List.filled_by(shot_count, shot => {
    Match { shot: u32(shot), score: i32(worst - rng.below(500)) }
  })

  table =
    Table.filled_by(2, shot_count, (cell, shot) => if cell == 1 { row[shot].score } else { 0 })
  shortlist = Shortlist.of(table, 1, limit)
  expect shortlist.filter(found => found.shot % 3 > 0)
    == row.filter(found => found.score < limit and found.shot % 3 > 0)
  for shot, found in row {
    expected: Match? = if found.score < limit { found } else { none }
    expect shortlist.find(shot) == expected
  }
}
