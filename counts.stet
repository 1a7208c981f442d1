// Counts what each finding accounts for. This is exact for any lists of problems, even ones that
// overlap, so nothing here relies on the search that chose them.

import ./groups { Kind }
import ./paths
import ./problems { Problem, describes, errors_described }
import ./rows { Row, RowError }

// The problems of one finding, which are taken to be fixed together.
pub type Fix = List<Problem>

// For each error of each row, the rank of the fix that counts it.
pub type Ranks {
  pub readonly rows: [Row],
  pub readonly fixes: [Fix],
  pub readonly by_row: List<List<Int>>,
}
  claim @by_row == @rows.map(row => row_ranks(@fixes, row))

pub fn Ranks.new(rows: [Row], fixes: [Fix]) -> Ranks {
  claim identical(result.rows, rows) and identical(result.fixes, fixes)

  index = ProblemIndex.new(fixes)
  Ranks {
    rows,
    fixes,
    by_row: rows.map(row => row.errors.map(error => index.first_cover(row, error))),
  }
}

// A fix may have thousands of problems, so an error is only tried against those of its own kind.
type ProblemIndex { fixes: [Fix], places_by_kind: Map<Kind, List<Place>> }
  claim has_places_before(@places_by_kind, @fixes, @fixes.size, 0)

type Place { rank: Int, nth: Int }

fn ProblemIndex.new(fixes: [Fix]) -> ProblemIndex {
  var places_by_kind = Map<Kind, List<Place>>()
  for rank, fix in fixes {
    invariant has_places_before(places_by_kind, fixes, rank, 0)

    for nth, problem in fix {
      invariant has_places_before(places_by_kind, fixes, rank, nth)

      edit places = places_by_kind.get_or_insert((problem.path_pattern, problem.cause), [])
      places.push(Place { rank, nth })
    }
  }

  ProblemIndex { fixes, places_by_kind }
}

// Whether the map lists the problems before a place under their kinds, by rank, and nothing else.
spec fn has_places_before(
  places_by_kind: Map<Kind, List<Place>>,
  fixes: [Fix],
  end_rank: Int,
  end_nth: Int,
) -> Bool {
  every kind, places in places_by_kind {
    every i, place in places {
      0 <= place.rank < fixes.size
        and place.rank <= end_rank
        and 0 <= place.nth < fixes[place.rank].size
        and kind_of(fixes[place.rank][place.nth]) == kind
        and every j in 0..i { places[j].rank <= place.rank }
    }
  }
    and every rank, fix in fixes {
      every nth, problem in fix {
        if rank < end_rank or (rank == end_rank and nth < end_nth) {
          places_by_kind.get(kind_of(problem)) is some(places) and places.has(Place { rank, nth })
        }
      }
    }
}

spec fn kind_of(problem: Problem) -> Kind { (problem.path_pattern, problem.cause) }

fn ProblemIndex.first_cover(self, row: Row, error: RowError) -> Int {
  claim result == rank_of(@fixes, row, error)

  kind: Kind = (paths.path_pattern(error.path), error.cause)
  places = @places_by_kind.get(kind) else return @fixes.size
  places.first_where(place => @fixes[place.rank][place.nth].applies_to(row))?.rank else @fixes.size
}

pub fn Ranks.count_errors(self, rank: Int) -> Int {
  claim result == errors_at(@rows, @fixes, rank)

  @by_row.sum(ranks => ranks.count(each => each == rank))
}

pub fn Ranks.count_rows(self, rank: Int) -> Int {
  claim result == rows_at(@rows, @fixes, rank)

  @by_row.count(ranks => ranks.has(rank))
}

// Counts the rows that would be freed by the fixes from rank `first` to rank `last`.
pub fn Ranks.count_freed(self, first: Int, last: Int) -> Int {
  claim result == rows_freed(@rows, @fixes, first, last)

  @by_row.count(ranks => not ranks.is_empty() and ranks.all(rank => first <= rank <= last))
}

// An error belongs to the first fix that covers it. The remainder ranks after them all.
pub spec fn rank_of(fixes: [Fix], row: Row, error: RowError) -> Int {
  claim 0 <= result <= fixes.size

  fixes.find_where(fix => addresses(fix, row, error)) else fixes.size
}

pub spec fn addresses(fix: [Problem], row: Row, error: RowError) -> Bool {
  any problem in fix { describes(problem, row, error) }
}

// Whether a row has an error which the fix addresses.
pub spec fn touches(fix: [Problem], row: Row) -> Bool {
  any error in row.errors { addresses(fix, row, error) }
}

pub spec fn rows_addressed(rows: [Row], fix: [Problem]) -> Int {
  rows.count(row => touches(fix, row))
}

pub spec fn errors_addressed(rows: [Row], fix: [Problem]) -> Int {
  rows.sum(row => row.errors.count(error => addresses(fix, row, error)))
}

spec fn row_ranks(fixes: [Fix], row: Row) -> List<Int> {
  row.errors.map(error => rank_of(fixes, row, error))
}

pub spec fn errors_at(rows: [Row], fixes: [Fix], rank: Int) -> Int {
  rows.sum(row => row.errors.count(error => rank_of(fixes, row, error) == rank))
}

pub spec fn rows_at(rows: [Row], fixes: [Fix], rank: Int) -> Int {
  rows.count(row => any error in row.errors { rank_of(fixes, row, error) == rank })
}

// The rows that have errors, all of which belong to the fixes from rank `first` to rank `last`.
pub spec fn rows_freed(rows: [Row], fixes: [Fix], first: Int, last: Int) -> Int {
  rows.count(
    row => row.errors.size > 0
      and every error in row.errors { first <= rank_of(fixes, row, error) <= last }
  )
}

// Whether no two problems describe the same error, in one fix or in two.
pub spec fn are_disjoint(fixes: [Fix], rows: [Row]) -> Bool {
  every row in rows {
    every error in row.errors { is_described_once(fixes, row, error) }
  }
}

// Whether at most one of all the fixes' problems describes an error.
pub spec fn is_described_once(fixes: [Fix], row: Row, error: RowError) -> Bool {
  fixes.count(fix => addresses(fix, row, error)) <= 1
    and every fix in fixes { fix.count(problem => describes(problem, row, error)) <= 1 }
}

pub spec fn has_no_overlap(fix: [Problem], rows: [Row]) -> Bool {
  every row in rows {
    every error in row.errors { fix.count(problem => describes(problem, row, error)) <= 1 }
  }
}

spec fn errors_before(rows: [Row], fixes: [Fix], rank: Int) -> Int {
  rows.sum(row => row.errors.count(error => rank_of(fixes, row, error) < rank))
}

// The first few ranks' errors add up, if `counts` has the number for each.
proof fn first_ranks_add_up(rows: [Row], fixes: [Fix], counts: [Int]) {
  require every rank, count in counts { count == errors_at(rows, fixes, rank) }
  claim counts.sum() == errors_before(rows, fixes, counts.size)

  if counts.size > 0 { first_ranks_add_up(rows, fixes, counts[..counts.size - 1]) }
}

// The fixes' errors and the remainder's are all the errors.
pub proof fn all_ranks_add_up(rows: [Row], fixes: [Fix], counts: [Int]) {
  require counts.size == fixes.size
  require every rank, count in counts { count == errors_at(rows, fixes, rank) }
  claim counts.sum() + errors_at(rows, fixes, fixes.size) == rows.sum(row => row.errors.size)

  first_ranks_add_up(rows, fixes, counts)
}

// More fixes free no fewer rows, and none frees a row that has an error in the remainder.
pub proof fn blocked_rows_stay(rows: [Row], fixes: [Fix], rank: Int) {
  require 0 <= rank < fixes.size
  claim rows_freed(rows, fixes, rank, rank) <= rows_freed(rows, fixes, 0, rank)
  claim rows_freed(rows, fixes, 0, rank) + rows_at(rows, fixes, fixes.size)
    <= rows.count(row => row.errors.size > 0)
}

// Where no two problems describe the same error, each fix counts all the rows that it addresses.
pub proof fn disjoint_fix_counts_all(rows: [Row], fixes: [Fix], rank: Int) {
  require 0 <= rank < fixes.size
  require are_disjoint(fixes, rows)
  claim rows_at(rows, fixes, rank) == rows_addressed(rows, fixes[rank])
  claim errors_at(rows, fixes, rank) == errors_addressed(rows, fixes[rank])
  claim has_no_overlap(fixes[rank], rows)

  prove every row in rows {
    every error in row.errors {
      (rank_of(fixes, row, error) == rank) == addresses(fixes[rank], row, error)
    }
  }
}

pub proof fn fix_adds_up(rows: [Row], fix: [Problem]) {
  require has_no_overlap(fix, rows)
  claim fix.sum(problem => errors_described(rows, problem)) == errors_addressed(rows, fix)

  if fix.last() is some(last) {
    before = fix[..fix.size - 1]
    fix_adds_up(rows, before)
    prove every row in rows {
      every error in row.errors {
        Int(addresses(fix, row, error))
          == Int(addresses(before, row, error)) + Int(describes(last, row, error))
      }
    }
  }
}
