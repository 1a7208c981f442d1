// Looks for a few pieces that together come close to covering some bad rows, and no good ones.

// This is set cover, which can take exponential time when many pieces overlap. So the search gives
// up after this many sets that lead nowhere. There aren't that many sets of up to 3 of 18 pieces.
const max_dead_ends = 1000

// Some rows. A target says whether each of a group's hits is to be covered.
pub data Piece {
  hit_indexes: List<Int>,  // Its bad rows, as indexes into the hits.
  misses: List<Int>,       // The positions of its good rows.
}

// Some pieces that are laid over a target. It's kept up to date as they come and go, so that a step
// of the search costs only one piece's rows.
pub type Cover {
  target: [Bool],
  pieces: [Piece],
  pieces_by_row: List<List<Int>>,  // Empty for a bad row that isn't in the target.
  bad_layers: List<Int>,           // How many of the laid pieces have each bad row.
  good_layers: Map<Int, Int>,      // The same, for just the good rows that they have.
  gains: List<Int>,                // For each piece, its rows of the target that are left out.
  left_out: Int,
}

fn Cover.new(target: [Bool], pieces: [Piece]) -> Cover {
  var pieces_by_row = List.filled(target.size, List<Int>())
  for at, piece in pieces {
    for row in piece.hit_indexes {
      if target[row] { pieces_by_row[row].push(at) }
    }
  }

  Cover {
    target,
    pieces,
    pieces_by_row,
    bad_layers: List.filled(target.size, 0),
    good_layers: Map(),
    gains: pieces.map(piece => piece.hit_indexes.count(row => target[row])),
    left_out: target.count(is_wanted => is_wanted),
  }
}

pub fn Cover.has(self, hit_index: Int) -> Bool { @bad_layers[hit_index] > 0 }

// How many good rows the laid pieces take in.
pub fn Cover.passing(self) -> Int { @good_layers.size }

fn Cover.lay(edit self, at: Int) {
  for row in @pieces[at].misses { @good_layers.increment(row) }
  for row in @pieces[at].hit_indexes {
    if not @has(row) { @count_left_out(row, -1) }
    @bad_layers[row] += 1
  }
}

fn Cover.lift(edit self, at: Int) {
  for row in @pieces[at].misses {
    @good_layers[row] -= 1
    if @good_layers[row] == 0 { @good_layers.swap_remove(row) }
  }

  for row in @pieces[at].hit_indexes {
    @bad_layers[row] -= 1
    if not @has(row) { @count_left_out(row, 1) }
  }
}

fn Cover.count_left_out(edit self, row: Int, change: Int) {
  if @target[row] { @left_out += change }
  for at in @pieces_by_row[row] { @gains[at] += change }
}

// Offers `accept` each set of up to `max_pieces` that's wrong about at most `max_wrong` rows, and
// returns its first answer. The first set is the greedy one, and the search backtracks from there.
pub fn find<Answer: Owned>(
  target: [Bool],
  pieces: [Piece],
  max_pieces: Int,
  max_wrong: Int,
  accept: fn([Int], Cover) -> Answer?,
) -> Answer? {
  var cover = Cover.new(target, pieces), taken = List<Int>(), dead_ends = 0
  var tried = List<Int>()  // Those that are taken, and those that led nowhere after them.
  while dead_ends < max_dead_ends {
    if cover.best_next(tried, max_pieces - taken.size, max_wrong) is some(next) {
      taken.push(next)
      tried.push(next)
      cover.lay(next)
      if cover.left_out + cover.passing() > max_wrong { continue }

      needless = cover.lift_needless(taken)
      if accept(taken.filter(at => not needless.has(at)), cover) is some(answer) { return answer }
      for at in needless { cover.lay(at) }
    } else {
      last = try taken.pop()
      cover.lift(last)
      tried.truncate(1 + (tried.find(last) else panic("a piece is tried when it's taken")))
      dead_ends += 1
    }
  }

  none
}

// The untried piece that helps most, or none if no `room` of them could help enough.
fn Cover.best_next(self, tried: [Int], room: Int, max_wrong: Int) -> Int? {
  if room <= 0 { return none }

  var gains = copy @gains
  for at in tried { gains[at] = 0 }
  helpful = List.filled_by(gains.size, at => at).filter(at => gains[at] > 0)
  most_gained = helpful.map(at => gains[at]).sorted().last_items(room).sum()
  if max(@left_out - most_gained, 0) + @passing() > max_wrong { return none }

  helpful.max_by(at => gains[at] - @pieces[at].misses.count(row => not @good_layers.has(row)))
}

// Lifts and returns each piece that the others do as well without, such as a large one that they
// overlap.
fn Cover.lift_needless(edit self, taken: [Int]) -> Set<Int> {
  var needless = Set<Int>()
  for at in taken {
    if needless.size < taken.size - 1 and not @needs(at) {
      @lift(at)
      needless.add(at)
    }
  }

  needless
}

// Whether a laid piece has more of the target's rows to itself than good ones.
fn Cover.needs(self, at: Int) -> Bool {
  var gain = -@pieces[at].misses.count(row => @good_layers[row] == 1)
  for row in @pieces[at].hit_indexes {
    if @target[row] and @bad_layers[row] == 1 { gain += 1 }
    if gain > 0 { return true }
  }

  false
}
