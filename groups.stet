// Groups errors by path pattern and cause.

import ./paths
import ./positions { selects }
import ./problems { Problem, errors_described, has_error, is_about, is_of_kind }
import ./rows { Row, RowError, SortedRows }

// The errors that share a path pattern and a cause. The hits are the positions of the rows that
// have one, in rising order. The repeats have a row's position again for each of its others.
pub data Group { path_pattern: Text, cause: Text, hits: List<Int>, repeats: List<Int> }

pub type Kind = (Text, Text)  // A path pattern and a cause.

type Seen { hits: List<Int> = [], repeats: List<Int> = [] }

pub fn group_errors(rows: SortedRows) -> List<Group> {
  claim every group in result {
    is_group_of(group, rows.list(), group.path_pattern, group.cause)
  }

  claim every row in rows.rows {
    every error in row.errors { groups_of(result, error) == 1 }
  }

  var hits_by_kind = Map<Kind, Seen>()
  for position in 0..rows.count() {
    invariant has_hits(hits_by_kind, rows.list()[..position], [])
    invariant has_repeats(hits_by_kind, rows.list()[..position], [])
    invariant every row in rows.list()[..position] { has_kinds(hits_by_kind, row.errors) }

    errors = rows.at(position).errors
    for at, error in errors {
      invariant has_hits(hits_by_kind, rows.list()[..position], errors[..at])
      invariant has_repeats(hits_by_kind, rows.list()[..position], errors[..at])
      invariant every row in rows.list()[..position] { has_kinds(hits_by_kind, row.errors) }
      invariant has_kinds(hits_by_kind, errors[..at])

      edit seen = hits_by_kind.get_or_insert((paths.path_pattern(error.path), error.cause), Seen {})
      if seen.hits.last() == position {
        seen.repeats.push(position)
      } else {
        seen.hits.push(position)
      }
    }
  }

  hits_by_kind.map(((path_pattern, cause), seen) => Group {
    path_pattern,
    cause,
    hits: seen.hits,
    repeats: seen.repeats,
  })
}

pub fn without_known(take groups: List<Group>, known_errors: [Kind]) -> List<Group> {
  claim every group in result { (old groups).has(group) }
  claim every error: RowError {
    groups_of(result, error)
      == if is_known(error, known_errors) { 0 } else { groups_of(old groups, error) }
  }

  known = Set.of(known_errors)
  groups.retain(group => not known.has((group.path_pattern, group.cause)))
  groups
}

pub fn count_known(rows: [Row], known_errors: [Kind]) -> Int {
  claim result == rows.sum(row => row.errors.count(error => is_known(error, known_errors)))

  if known_errors.is_empty() { return 0 }  // This saves a pass over the errors.

  known = Set.of(known_errors)
  rows.sum(
    row => row.errors.count(error => known.has((paths.path_pattern(error.path), error.cause)))
  )
}

pub spec fn is_group_of(group: Group, rows: [Row], path_pattern: Str, cause: Str) -> Bool {
  group.hits == hits_of(rows, path_pattern, cause)
    and group.repeats == repeats_of(rows, path_pattern, cause)
}

// How many of the groups an error belongs to.
pub spec fn groups_of(groups: [Group], error: RowError) -> Int {
  groups.count(group => is_of_kind(error, group.path_pattern, group.cause))
}

// Whether an error has the path pattern and the cause of one of the pairs.
pub spec fn is_known(error: RowError, known_errors: [Kind]) -> Bool {
  any pair in known_errors { is_of_kind(error, pair.0, pair.1) }
}

// The positions of the rows that have an error of this kind, in rising order.
spec fn hits_of(rows: [Row], path_pattern: Str, cause: Str) -> [Int] {
  claim selects(result, rows, row => has_error(row, path_pattern, cause))

  last = rows.last() else return []
  before = hits_of(rows[..rows.size - 1], path_pattern, cause)
  if has_error(last, path_pattern, cause) { before + [rows.size - 1] } else { before }
}

// A row's position once for each error of this kind after its first.
spec fn repeats_of(rows: [Row], path_pattern: Str, cause: Str) -> [Int] {
  claim every repeat in result { 0 <= repeat < rows.size }

  last = rows.last() else return []
  repeats_of(rows[..rows.size - 1], path_pattern, cause)
    + all_but_one(last.errors.count(error => is_of_kind(error, path_pattern, cause)), rows.size - 1)
}

spec fn all_but_one(count: Int, position: Int) -> [Int] {
  claim result.size == max(count - 1, 0) and every each in result { each == position }

  if count <= 1 { [] } else { all_but_one(count - 1, position) + [position] }
}

// How many of the hits are in rows that a problem is about.
pub spec fn hits_about(rows: [Row], hits: [Int], problem: Problem) -> Int {
  hits.count(hit => 0 <= hit < rows.size and is_about(problem, rows[hit]))
}

pub spec fn hits_in_scope(rows: [Row], hits: [Int], problem: Problem) -> Int {
  hits.count(hit => 0 <= hit < rows.size and problem.is_in_scope(rows[hit]))
}

// Whether the map has the hits of some rows, and of the given errors of the row after them.
spec fn has_hits(hits_by_kind: Map<Kind, Seen>, rows: [Row], next_errors: [RowError]) -> Bool {
  every kind: Kind {
    is_next = any error in next_errors { is_of_kind(error, kind.0, kind.1) }
    (hits_by_kind.get(kind)?.hits else [])
      == hits_of(rows, kind.0, kind.1) + if is_next { [rows.size] } else { [] }
  }
}

spec fn has_repeats(hits_by_kind: Map<Kind, Seen>, rows: [Row], next_errors: [RowError]) -> Bool {
  every kind: Kind {
    next_count = next_errors.count(error => is_of_kind(error, kind.0, kind.1))
    (hits_by_kind.get(kind)?.repeats else [])
      == repeats_of(rows, kind.0, kind.1) + all_but_one(next_count, rows.size)
  }
}

spec fn has_kinds(hits_by_kind: Map<Kind, Seen>, errors: [RowError]) -> Bool {
  every error in errors {
    any kind, _ in hits_by_kind { is_of_kind(error, kind.0, kind.1) }
  }
}

// The failing rows of a problem's scope can be counted among its group's hits.
pub proof fn hits_count_rows(rows: [Row], problem: Problem) {
  spec hits = hits_of(rows, problem.path_pattern, problem.cause)

  claim hits_in_scope(rows, hits, problem) == problems.failing_in_scope(rows, problem)

  if rows.size > 0 { hits_count_rows(rows[..rows.size - 1], problem) }
}

// A problem's errors can be counted among its group's hits and repeats.
pub proof fn hits_count_errors(rows: [Row], problem: Problem) {
  spec hits = hits_of(rows, problem.path_pattern, problem.cause)
  spec repeats = repeats_of(rows, problem.path_pattern, problem.cause)

  claim hits_about(rows, hits, problem) + hits_about(rows, repeats, problem)
    == errors_described(rows, problem)

  if rows.size > 0 { hits_count_errors(rows[..rows.size - 1], problem) }
}
