// Counts what each finding accounts for. This is exact for any list of problems, even ones that
// overlap, so nothing here relies on the search that chose them.

import ./problems { Problem, describes, rows_blocked }
import ./rows { Row, RowError }

// For each error of each row, the rank of the problem that counts it.
pub type Ranks {
  pub readonly rows: [Row],
  pub readonly problems: [Problem],
  pub readonly by_row: List<List<Int>>,
}
  claim @by_row == @rows.map(row => row_ranks(@problems, row))

pub fn Ranks.new(rows: [Row], problems: [Problem]) -> Ranks {
  claim identical(result.rows, rows) and identical(result.problems, problems)

  Ranks {
    rows,
    problems,
    by_row: rows.map(row => row.errors.map(error => first_cover(problems, row, error))),
  }
}

fn first_cover(problems: [Problem], row: Row, error: RowError) -> Int {
  claim result == rank_of(problems, row, error)

  problems.find_where(problem => problem.covers(row, error)) else problems.size
}

pub fn Ranks.count_errors(self, rank: Int) -> Int {
  claim result == errors_at(@rows, @problems, rank)

  @by_row.sum(ranks => ranks.count(each => each == rank))
}

pub fn Ranks.count_rows(self, rank: Int) -> Int {
  claim result == rows_at(@rows, @problems, rank)

  @by_row.count(ranks => ranks.has(rank))
}

// Counts the rows that would be freed by fixing the problems from rank `first` to rank `last`.
pub fn Ranks.count_freed(self, first: Int, last: Int) -> Int {
  claim result == rows_freed(@rows, @problems, first, last)

  @by_row.count(ranks => not ranks.is_empty() and ranks.all(rank => first <= rank <= last))
}

// An error belongs to the first problem that covers it. The remainder ranks after them all.
pub spec fn rank_of(problems: [Problem], row: Row, error: RowError) -> Int {
  claim 0 <= result <= problems.size

  problems.find_where(problem => describes(problem, row, error)) else problems.size
}

spec fn row_ranks(problems: [Problem], row: Row) -> List<Int> {
  row.errors.map(error => rank_of(problems, row, error))
}

pub spec fn errors_at(rows: [Row], problems: [Problem], rank: Int) -> Int {
  rows.sum(row => row.errors.count(error => rank_of(problems, row, error) == rank))
}

pub spec fn rows_at(rows: [Row], problems: [Problem], rank: Int) -> Int {
  rows.count(row => any error in row.errors { rank_of(problems, row, error) == rank })
}

// The rows that have errors, all of which belong to the problems from rank `first` to rank `last`.
pub spec fn rows_freed(rows: [Row], problems: [Problem], first: Int, last: Int) -> Int {
  rows.count(
    row => row.errors.size > 0
      and every error in row.errors { first <= rank_of(problems, row, error) <= last }
  )
}

// Whether no two of the problems describe the same error.
pub spec fn are_disjoint(problems: [Problem], rows: [Row]) -> Bool {
  every row in rows {
    every error in row.errors {
      problems.count(problem => describes(problem, row, error)) <= 1
    }
  }
}

spec fn errors_before(rows: [Row], problems: [Problem], rank: Int) -> Int {
  rows.sum(row => row.errors.count(error => rank_of(problems, row, error) < rank))
}

// The first few ranks' errors add up, if `counts` has the number for each.
proof fn first_ranks_add_up(rows: [Row], problems: [Problem], counts: [Int]) {
  require every rank, count in counts { count == errors_at(rows, problems, rank) }
  claim counts.sum() == errors_before(rows, problems, counts.size)

  if counts.size > 0 {
    first_ranks_add_up(rows, problems, counts[..counts.size - 1])
  }
}

// The problems' errors and the remainder's are all the errors.
pub proof fn all_ranks_add_up(rows: [Row], problems: [Problem], counts: [Int]) {
  require counts.size == problems.size
  require every rank, count in counts { count == errors_at(rows, problems, rank) }
  claim counts.sum() + errors_at(rows, problems, problems.size) == rows.sum(row => row.errors.size)

  first_ranks_add_up(rows, problems, counts)
}

// More fixes free no fewer rows, and none frees a row that has an error in the remainder.
pub proof fn blocked_rows_stay(rows: [Row], problems: [Problem], rank: Int) {
  require 0 <= rank < problems.size
  claim rows_freed(rows, problems, rank, rank) <= rows_freed(rows, problems, 0, rank)
  claim rows_freed(rows, problems, 0, rank) + rows_at(rows, problems, problems.size)
    <= rows.count(row => row.errors.size > 0)
}

// Where no two problems describe the same error, each one counts all the rows that it blocks.
pub proof fn sole_problem_counts_all(rows: [Row], problems: [Problem], rank: Int) {
  require 0 <= rank < problems.size
  require are_disjoint(problems, rows)
  claim rows_at(rows, problems, rank) == rows_blocked(rows, problems[rank])
}
