// Splits the errors into problems, and ranks them. Rows are counted apart from the search for
// patterns, so a poor choice of pattern can't make a number or the ranking wrong.

import ./options { Options }
import ./paths
import ./patterns
import ./problems { Pattern, Problem, describes, has_error, is_about, is_of_kind, rows_blocked }
import ./rows { Row, RowError, SortedRows }

// The errors that share a path pattern and a cause. The hits are the positions of the rows that
// have one, in rising order.
type Group { path_pattern: Text, cause: Text, hits: List<Int> }

// A problem, and how many rows it blocks.
pub data Lead { problem: Problem, rows: Int }

// Returns every problem, largest first. Ties go by path and then by cause.
pub fn ranked_leads(rows: SortedRows, options: Options) -> List<Lead> {
  claim are_sized(result, rows.rows)
  claim every row in rows.rows {
    every error in row.errors { leads_of(result, row, error) == 1 }
  }

  claim every i in 0..result.size {
    every j in 0..i { not outranks(result[i], result[j]) }
  }

  finder = patterns.Finder.new(rows, options)
  groups = group_errors(rows)
  var leads = List<Lead>()
  for at, group in groups {
    invariant every row in rows.rows {
      every error in row.errors {
        leads_of(leads, row, error) == groups_of(groups[..at], error)
      }
    }

    leads.append(split(rows, group, finder.explain(group.hits)))
  }

  leads.sort_by(lead => (-lead.rows, lead.problem.path_pattern[..], lead.problem.cause[..]))
  leads
}

fn group_errors(rows: SortedRows) -> List<Group> {
  claim every group in result {
    group.hits == hits_of(rows.list(), group.path_pattern, group.cause)
  }

  claim every row in rows.rows {
    every error in row.errors { groups_of(result, error) == 1 }
  }

  var hits_by_kind = Map<(Text, Text), List<Int>>()
  for position in 0..rows.count() {
    invariant every kind: (Text, Text) {
      (hits_by_kind.get(kind) else []) == hits_of(rows.list()[..position], kind.0, kind.1)
    }

    invariant every row in rows.list()[..position] {
      every error in row.errors {
        any kind, _ in hits_by_kind { is_of_kind(error, kind.0, kind.1) }
      }
    }

    errors = rows.at(position).errors
    for at, error in errors {
      invariant every kind: (Text, Text) {
        (hits_by_kind.get(kind) else [])
          == hits_of(rows.list()[..position], kind.0, kind.1)
            + if any each in errors[..at] { is_of_kind(each, kind.0, kind.1) } {
              [position]
            } else {
              []
            }
      }

      invariant every row in rows.list()[..position] {
        every each in row.errors {
          any kind, _ in hits_by_kind { is_of_kind(each, kind.0, kind.1) }
        }
      }

      invariant every each in errors[..at] {
        any kind, _ in hits_by_kind { is_of_kind(each, kind.0, kind.1) }
      }

      edit hits = hits_by_kind.get_or_insert((paths.path_pattern(error.path), error.cause), [])
      if hits.last() != position { hits.push(position) }
    }
  }

  hits_by_kind.map(((path_pattern, cause), hits) => Group { path_pattern, cause, hits })
}

// Makes a lead for each pattern, and one for the group's other errors. No two of them overlap.
fn split(rows: SortedRows, group: Group, chosen: [Pattern]) -> List<Lead> {
  proved require group.hits == hits_of(rows.list(), group.path_pattern, group.cause)
  claim are_sized(result, rows.rows)
  claim every row in rows.rows {
    every error in row.errors {
      leads_of(result, row, error) == Int(is_of_kind(error, group.path_pattern, group.cause))
    }
  }

  var leads = List<Lead>()
  var rest = Problem { path_pattern: group.path_pattern, cause: group.cause }
  for pattern in chosen {
    invariant are_sized(leads, rows.rows)
    invariant every row in rows.rows {
      every error in row.errors {
        leads_of(leads, row, error) + Int(describes(rest, row, error))
          == Int(is_of_kind(error, group.path_pattern, group.cause))
      }
    }

    add_lead(edit leads, rows, group.hits, Problem { ..rest, pattern })
    rest.excluded.push(pattern.scope())
  }

  add_lead(edit leads, rows, group.hits, rest)
  leads
}

// Adds a problem, unless it blocks no row. The hits are those of its group.
fn add_lead(edit leads: List<Lead>, rows: SortedRows, hits: [Int], take problem: Problem) {
  proved require hits == hits_of(rows.list(), problem.path_pattern, problem.cause)
  claim if are_sized(old leads, rows.rows) { are_sized(leads, rows.rows) }
  claim every row in rows.rows {
    every error in row.errors {
      leads_of(leads, row, error)
        == leads_of(old leads, row, error) + Int(describes(problem, row, error))
    }
  }

  blocked = hits.count(position => problem.applies_to(rows.at(position)))
  proof hits_count_rows(rows.list(), problem)
  prove blocked == rows_blocked(rows.list(), problem)
  if blocked > 0 { leads.push(Lead { problem, rows: blocked }) }
}

// Whether each lead blocks some rows, and says how many.
pub spec fn are_sized(leads: [Lead], rows: [Row]) -> Bool {
  every lead in leads { 0 < lead.rows == rows_blocked(rows, lead.problem) }
}

// How many of the leads describe an error.
pub spec fn leads_of(leads: [Lead], row: Row, error: RowError) -> Int {
  leads.count(lead => describes(lead.problem, row, error))
}

pub spec fn outranks(a: Lead, b: Lead) -> Bool {
  if a.rows != b.rows { return a.rows > b.rows }
  if a.problem.path_pattern != b.problem.path_pattern {
    return a.problem.path_pattern < b.problem.path_pattern
  }

  a.problem.cause < b.problem.cause
}

spec fn groups_of(groups: [Group], error: RowError) -> Int {
  groups.count(group => is_of_kind(error, group.path_pattern, group.cause))
}

spec fn hits_of(rows: [Row], path_pattern: Str, cause: Str) -> [Int] {
  claim every hit in result { 0 <= hit < rows.size }

  last = rows.last() else return []
  before = hits_of(rows[..rows.size - 1], path_pattern, cause)
  if has_error(last, path_pattern, cause) { before + [rows.size - 1] } else { before }
}

proof fn hits_count_rows(rows: [Row], problem: Problem) {
  claim hits_of(rows, problem.path_pattern, problem.cause)
      .count(hit => is_about(problem, rows[hit]))
    == rows_blocked(rows, problem)

  if rows.size > 0 { hits_count_rows(rows[..rows.size - 1], problem) }
}
