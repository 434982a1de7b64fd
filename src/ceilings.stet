// The most that tiles could gain by taking one particular screenshot, for each that they'd give up.

// Less than any tile's gain, but not so low that another's can't be added.
const no_gain = Int.min_value() / 2

// Of the tiles that a screenshot has kept since `time`, none would gain more than `gain`.
//
// `clear_gain` leaves out those that can't take the other screenshot, since they're pinned or close
// to one of its tiles. So it only holds if that one has lost no tile since `clear_time`.
pub data Ceiling {
  gain: Int = no_gain,
  time: Int = -1,
  clear_gain: Int = no_gain,
  clear_time: Int = -1,
}

// Most pairs of screenshots are never traded, so they all share the first ceiling.
pub type Ceilings { places: List<u32>, known: List<Ceiling> = [Ceiling {}] }

pub fn Ceilings.new(shot_count: Size) -> Ceilings {
  Ceilings { places: List.filled(shot_count, 0) }
}

pub fn Ceilings.get(self, shot: Size) -> Ceiling { @known[@places[shot]] }

pub fn Ceilings.put(edit self, shot: Size, ceiling: Ceiling) {
  if @places[shot] == 0 {
    @places[shot] = u32(@known.size)
    @known.push(ceiling)
  } else {
    @known[@places[shot]] = ceiling
  }
}
