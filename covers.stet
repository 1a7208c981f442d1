// Looks for a few pieces that together come close to covering some bad rows, and no good ones.

// This is set cover, which can take exponential time when many pieces overlap. So the search gives
// up after this many sets that lead nowhere. There aren't that many sets of up to 3 of 18 pieces.
const max_dead_ends = 1000

// Some rows. The bad ones are indexes into a target, which says whether each is to be covered.
pub data Piece { bad_rows: List<Int>, good_rows: List<Int> }

pub type Cover { is_left_out: List<Bool>, good_rows: Set<Int> = Set() }

// Lays the pieces whose indexes are in `taken` over the target.
pub fn Cover.new(target: [Bool], pieces: [Piece], taken: [Int]) -> Cover {
  var cover = Cover { is_left_out: target.list() }
  for at in taken {
    for row in pieces[at].bad_rows { cover.is_left_out[row] = false }
    cover.good_rows.extend(pieces[at].good_rows)
  }

  cover
}

pub fn Cover.left_out(self) -> Int { @is_left_out.count(is_left_out => is_left_out) }

pub fn Cover.wrong_rows(self) -> Int { @left_out() + @good_rows.size }

// Offers `accept` each set of up to `max_pieces` that's wrong about at most `max_wrong` rows, and
// returns its first answer. The first set is the greedy one, and the search backtracks from there.
pub fn find<Answer: Owned>(
  target: [Bool],
  pieces: [Piece],
  max_pieces: Int,
  max_wrong: Int,
  accept: fn([Int]) -> Answer?,
) -> Answer? {
  var taken = List<Int>(), dead_ends = 0
  var tried = List<Int>()  // Those that are taken, and those that led nowhere after them.
  while dead_ends < max_dead_ends {
    cover = Cover.new(target, pieces, taken)
    if cover.best_next(pieces, Set.of(tried), max_pieces - taken.size, max_wrong) is some(next) {
      taken.push(next)
      tried.push(next)
      if Cover.new(target, pieces, taken).wrong_rows() <= max_wrong
          and accept(without_needless(target, pieces, taken)) is some(answer) {
        return answer
      }
    } else {
      last = try taken.pop()
      tried.truncate(1 + (tried.find(last) else panic("a piece is tried when it's taken")))
      dead_ends += 1
    }
  }

  none
}

// The untried piece that helps most, or none if no `room` of them could help enough.
fn Cover.best_next(self, pieces: [Piece], tried: Set<Int>, room: Int, max_wrong: Int) -> Int? {
  if room <= 0 { return none }

  gains = List.filled_by(pieces.size, at => {
    if tried.has(at) { 0 } else { pieces[at].bad_rows.count(row => @is_left_out[row]) }
  })

  fewest_left_out = max(@left_out() - gains.sorted().last_items(room).sum(), 0)
  if fewest_left_out + @good_rows.size > max_wrong { return none }

  List
    .filled_by(pieces.size, at => at)
    .filter(at => gains[at] > 0)
    .max_by(at => gains[at] - pieces[at].good_rows.count(row => not @good_rows.has(row)))
}

// Drops each piece that the others do as well without, such as a large one that they overlap.
fn without_needless(target: [Bool], pieces: [Piece], taken: [Int]) -> List<Int> {
  var needed = taken.list()
  for at in taken {
    others = needed.filter(other => other != at)
    wrong_rows = Cover.new(target, pieces, needed).wrong_rows()
    if not others.is_empty() and Cover.new(target, pieces, others).wrong_rows() <= wrong_rows {
      needed = others
    }
  }

  needed
}
