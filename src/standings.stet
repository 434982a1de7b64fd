// How well each cell is matched so far, and which screenshots would match it better.
import parallel
import ./board { Board }
import ./puzzle { Puzzle }
import ./scores { Scores, Table }
import ./shortlist { Shortlist }

pub type Standings {
  importance: [Int],
  pub readonly own_scores: List<i32>,
  pub readonly shortlists: List<Shortlist>,
  worsened: Set<Size> = Set(),  // the cells that may have outgrown their shortlists
  table: Table = Table.new(),   // scratch space
}

// The board has to be full.
pub fn Standings.new<S: Scores>(
  board: Board,
  puzzle: Puzzle<S>,
  take shortlists: List<Shortlist>,
) -> Standings {
  from puzzle

  own_scores = List<i32>.filled(board.shots.size, 0)
  var standings = Standings { importance: puzzle.importance, own_scores, shortlists }
  for shot, cells in board.holders {
    for i, score in puzzle.scores.of_shot(shot, cells) { standings.set_score(cells[i], score) }
  }

  standings
}

// What a cell would gain by a screenshot with this score.
pub fn Standings.gain_at(self, cell: Size, score: i32) -> Int {
  @importance[cell] * (Int(@own_scores[cell]) - score)
}

pub fn Standings.set_score(edit self, cell: Size, score: i32) {
  @own_scores[cell] = score
  if @has_outgrown(cell) { @worsened.add(cell) }
}

// Whether a cell's score has got so bad that its shortlist may lack a better screenshot.
fn Standings.has_outgrown(self, cell: Size) -> Bool { @own_scores[cell] > @shortlists[cell].limit }

// Makes sure that these cells' shortlists are long enough. If one isn't, all that aren't are made
// again, since scoring many cells takes little longer than scoring one.
pub fn Standings.extend_shortlists<S: Scores>(edit self, puzzle: Puzzle<S>, needed: [Size]) {
  if not needed.any(cell => @has_outgrown(cell)) { return }

  outgrown = @worsened.keys().filter(cell => @has_outgrown(cell))
  @worsened.clear()
  for cells in outgrown.chunks(puzzle.batch_size) {
    puzzle.scores.tabulate(cells, edit @table)
    var longer =
      parallel.filled_by(cells.size, row => Shortlist.of(@table, row, @own_scores[cells[row]]))

    for row, cell in cells { swap(edit @shortlists[cell], edit longer[row]) }
  }
}
