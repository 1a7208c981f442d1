// Splits the errors into problems, and ranks them. Rows are counted apart from the search for
// patterns, so a poor choice of pattern can't make a number or the ranking wrong.

import ./groups {
  Group, group_errors, groups_of, hits_count_errors, hits_count_rows, is_group_of, is_known,
}
import ./options { Options }
import ./patterns
import ./positions { selected_size, selects }
import ./problems { Pattern, Problem, blocks, describes, has_error, is_of_kind }
import ./rows { Row, RowError, SortedRows }
import ./scope_rows { ScopeRows }

// A problem, and where it strikes.
pub data Lead {
  problem: Problem,
  hits: List<Int>,  // The positions of the rows that it blocks, in rising order.
  errors: Int,
  // The rows in its scope that have its error, whichever problem counts them.
  failing_in_scope: Int,
  failing_anywhere: Int,
}

// Returns every problem of the errors that aren't known, largest first. Ties go by path and then by
// cause.
pub fn ranked_leads(rows: SortedRows, options: Options) -> List<Lead> {
  claim are_counted(result, rows)

  // No known error is in the ranking. No other is missing from it, or in it twice.
  claim every row in rows.rows {
    every error in row.errors {
      leads_of(result, row, error) == Int(not is_known(error, options.known_errors))
    }
  }

  claim every i in 0..result.size {
    every j in 0..i { not outranks(result[i], result[j]) }
  }

  finder = patterns.Finder.new(rows, options)
  new_groups = groups.without_known(group_errors(rows), options.known_errors)
  var leads = List<Lead>()
  for at, group in new_groups {
    invariant every row in rows.rows {
      every error in row.errors {
        leads_of(leads, row, error) == groups_of(new_groups[..at], error)
      }
    }

    leads.append(split(rows, group, finder.explain(group.hits)))
  }

  leads.sort_by(lead => (-lead.hits.size, lead.problem.path_pattern[..], lead.problem.cause[..]))
  leads
}

// Finds the rows of every scope that the leads name.
pub fn scopes_of(rows: read SortedRows, leads: [Lead]) -> ScopeRows {
  claim identical(result.rows, rows)

  ScopeRows.new(rows, leads.filter_map(lead => lead.problem.pattern?.scope()))
}

// Makes a lead for each pattern, and one for the group's other errors. No two of them overlap.
fn split(rows: SortedRows, group: Group, chosen: [Pattern]) -> List<Lead> {
  proved require is_group_of(group, rows.list(), group.path_pattern, group.cause)
  claim are_counted(result, rows)
  claim every row in rows.rows {
    every error in row.errors {
      leads_of(result, row, error) == Int(is_of_kind(error, group.path_pattern, group.cause))
    }
  }

  var leads = List<Lead>()
  var rest = Problem { path_pattern: group.path_pattern, cause: group.cause }
  for pattern in chosen {
    invariant are_counted(leads, rows)
    invariant every row in rows.rows {
      every error in row.errors {
        leads_of(leads, row, error) + Int(describes(rest, row, error))
          == Int(is_of_kind(error, group.path_pattern, group.cause))
      }
    }

    add_lead(edit leads, rows, group, Problem { ..rest, pattern })
    rest.excluded.push(pattern.scope())
  }

  add_lead(edit leads, rows, group, rest)
  leads
}

// Adds a lead for one of a group's problems, unless it blocks no row.
fn add_lead(edit leads: List<Lead>, rows: SortedRows, group: Group, take problem: Problem) {
  proved require is_group_of(group, rows.list(), problem.path_pattern, problem.cause)
  claim if are_counted(old leads, rows) { are_counted(leads, rows) }
  claim every row in rows.rows {
    every error in row.errors {
      leads_of(leads, row, error)
        == leads_of(old leads, row, error) + Int(describes(problem, row, error))
    }
  }

  lead = lead_for(rows, group, problem)
  if not lead.hits.is_empty() { leads.push(lead) }
}

fn lead_for(rows: SortedRows, group: Group, take problem: Problem) -> Lead {
  proved require is_group_of(group, rows.list(), problem.path_pattern, problem.cause)
  claim result.problem == problem and is_counted(result, rows)

  hits = group.hits.filter(position => problem.applies_to(rows.at(position)))
  repeats = group.repeats.count(position => problem.applies_to(rows.at(position)))
  failing_in_scope = group.hits.count(position => problem.is_in_scope(rows.at(position)))

  spec list = rows.list()
  proof selected_size(hits, list, row => blocks(problem, row))
  proof selected_size(group.hits, list, row => has_error(row, problem.path_pattern, problem.cause))
  proof hits_count_errors(list, problem)
  proof hits_count_rows(list, problem)
  prove hits.size == problems.rows_blocked(rows.rows, problem)
  prove hits.size == groups.hits_about(list, group.hits, problem)
  prove repeats == groups.hits_about(list, group.repeats, problem)
  prove hits.size + repeats == problems.errors_described(list, problem)
  prove failing_in_scope == groups.hits_in_scope(list, group.hits, problem)
  prove failing_in_scope == problems.failing_in_scope(list, problem)
  Lead {
    problem,
    hits,
    errors: hits.size + repeats,
    failing_in_scope,
    failing_anywhere: group.hits.size,
  }
}

pub spec fn are_counted(leads: [Lead], rows: SortedRows) -> Bool {
  every lead in leads { lead.hits.size > 0 and is_counted(lead, rows) }
}

// Whether a lead has the positions of the rows that it blocks, and true counts.
pub spec fn is_counted(lead: Lead, rows: SortedRows) -> Bool {
  problem = lead.problem
  selects(lead.hits, rows.list(), row => blocks(problem, row))
    and lead.hits.size == problems.rows_blocked(rows.rows, problem)
    and lead.errors == problems.errors_described(rows.rows, problem)
    and lead.failing_in_scope == problems.failing_in_scope(rows.rows, problem)
    and lead.failing_anywhere
      == rows.rows.count(row => has_error(row, problem.path_pattern, problem.cause))
}

// How many of the leads describe an error.
pub spec fn leads_of(leads: [Lead], row: Row, error: RowError) -> Int {
  leads.count(lead => describes(lead.problem, row, error))
}

pub spec fn outranks(a: Lead, b: Lead) -> Bool {
  if a.hits.size != b.hits.size { return a.hits.size > b.hits.size }
  if a.problem.path_pattern != b.problem.path_pattern {
    return a.problem.path_pattern < b.problem.path_pattern
  }

  a.problem.cause < b.problem.cause
}
