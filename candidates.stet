// The scopes that might be blamed for an error, and the evidence against each.

import ./chance { Tally }
import ./covers { Piece }
import ./open_rows { OpenRows }
import ./options { Options }
import ./problems { Scope }

// The first and last hits of a stretch, as indexes into the group's hits.
pub data Span { first: Int, last: Int }

// Where a scope's rows are. A category is given by its id.
pub type Place = category(Int) | span(Span)

// A scope that might account for some open errors.
pub type Candidate {
  pub readonly scope: Scope,
  pub readonly place: Place,
  pub readonly all: Tally,
  pub readonly tried: F64,  // How many scopes like it were tried.

  // These are from when it was last judged.
  pub readonly open_failing: Int = 0,
  pub readonly evidence: F64 = 0.0,
}

pub fn Candidate.new(
  take scope: Scope,
  place: Place,
  all: Tally,
  tried: F64,
  open_failing: Int,
  open: OpenRows,
) -> Candidate {
  var candidate = Candidate { scope, place, all, tried }
  candidate.judge(open_failing, open)
  candidate
}

pub fn Candidate.judge(edit self, open_failing: Int, open: OpenRows) {
  @open_failing = open_failing
  @evidence = chance.evidence(@judged(), open.outside(@judged()), @tried)
}

// The rows that it's judged by, which are its open hits and all its misses.
pub fn Candidate.judged(self) -> Tally { Tally { failing: @open_failing, passing: @all.passing } }

// Returns the categories that have at least `min_rows` open errors. They're in the order of their
// first open errors, which settles any tie between them.
pub fn of_categories(open: OpenRows, min_rows: Size) -> List<Candidate> {
  var ids = Set<Int>()
  for at, hit in open.hits {
    if ids.size == open.failing_by_id.size { break }
    if open.is_open[at] { ids.extend(open.categories.ids_at(hit)) }
  }

  tried = F64(open.categories.large_count)
  ids.filter_map(id => {
    open_failing = open.failing_by_id[id].open
    if open_failing < min_rows { return none }
    scope = open.categories.scope(id)
    Candidate.new(scope, :category(id), open.all_in(id), tried, open_failing, open)
  })
}

pub fn Candidate.is_stretch(self) -> Bool { @place is :span(_) }

pub fn Candidate.is_telling(self, options: Options) -> Bool {
  @open_failing >= options.min_pattern_rows and @evidence > 0.0
}

pub fn Candidate.is_nearly_all_bad(self, options: Options) -> Bool {
  options.tolerates(@all.passing, @all.failing)
}

// Whether it could be an `every_row` pattern. A scope that isn't solid is thin.
pub fn Candidate.is_solid(self, open: OpenRows, options: Options) -> Bool {
  @is_nearly_all_bad(options) and @is_much_worse_than(open.outside(@judged()))
}

// A scope where 91% fail isn't worth naming if 88% fail elsewhere, so the other rows have to pass
// at least twice as often.
fn Candidate.is_much_worse_than(self, others: Tally) -> Bool {
  1.0 - others.rate() >= 2.0 * (1.0 - @all.rate())
}

// Whether a solid scope is blamed before a confining one, which would otherwise take its rows. It
// needs better evidence, unless the other can follow it as an `only_in` pattern.
pub fn Candidate.goes_before(self, confining: Candidate, can_follow: Bool) -> Bool {
  @evidence > confining.evidence or (can_follow and @stands_out_from(confining))
}

// Whether this scope would be worth naming if all other rows failed as often as that one's.
fn Candidate.stands_out_from(self, other: Candidate) -> Bool {
  @is_much_worse_than(other.judged()) and chance.evidence(@judged(), other.judged(), @tried) > 0.0
}

// All the hits in its scope, open or not. For a category, this costs a pass over the hits.
pub fn Candidate.hit_indexes(self, open: OpenRows) -> List<Int> {
  match @place {
    :span(span) => List.filled_by(@all.failing, nth => span.first + nth)
    :category(id) => {
      var indexes = List<Int>()
      for at, hit in open.hits {
        if open.categories.has(id, hit) { indexes.push(at) }
      }

      indexes
    }
  }
}

// The positions of its good rows.
pub fn Candidate.misses(self, open: OpenRows) -> List<Int> {
  if @all.passing == 0 { return [] }
  :span(span) = @place else return @piece(open).misses

  var between = List<Int>()
  for at in span.first..span.last {
    for position in open.hits[at] + 1..open.hits[at + 1] { between.push(position) }
  }

  between
}

// The rows of a category. This costs a pass over those, however many hits lie elsewhere.
pub fn Candidate.piece(self, open: OpenRows) -> Piece {
  :category(id) = @place else panic("the candidate is a category")
  var piece = Piece { hit_indexes: [], misses: [] }
  for position in open.categories.positions(id) {
    at = open.hits.partition_point(hit => hit < position)
    if open.hits.get(at) == position {
      piece.hit_indexes.push(at)
    } else {
      piece.misses.push(position)
    }
  }

  piece
}
