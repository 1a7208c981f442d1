// Splits the errors into problems, and ranks them. Rows are counted apart from the search for
// patterns, so a poor choice of pattern can't make a number or the ranking wrong.

import ./options { Options }
import ./paths
import ./patterns
import ./problems { Pattern, Problem }
import ./rows { SortedRows }

// The errors that share a path pattern and a cause. The hits are the positions of the rows that
// have one, in rising order.
type Group { path_pattern: Text, cause: Text, hits: List<Int> }

// A problem, and how many rows it blocks.
pub data Lead { problem: Problem, rows: Int }

// Returns every problem, largest first. Ties go by path and then by cause.
pub fn ranked_leads(rows: SortedRows, options: Options) -> List<Lead> {
  finder = patterns.Finder.new(rows, options)
  var leads = List<Lead>()
  for group in group_errors(rows) { leads.append(split(rows, group, finder.explain(group.hits))) }
  leads.sort_by(lead => (-lead.rows, lead.problem.path_pattern[..], lead.problem.cause[..]))
  leads
}

fn group_errors(rows: SortedRows) -> List<Group> {
  var hits_by_kind = Map<(Text, Text), List<Int>>()
  for position in 0..rows.count() {
    for error in rows.at(position).errors {
      edit hits = hits_by_kind.get_or_insert((paths.path_pattern(error.path), error.cause), [])
      if hits.last() != position { hits.push(position) }
    }
  }

  hits_by_kind.map(((path_pattern, cause), hits) => Group { path_pattern, cause, hits })
}

// Makes a lead for each pattern, and one for the group's other errors. No two of them overlap.
fn split(rows: SortedRows, group: Group, chosen: [Pattern]) -> List<Lead> {
  var leads = List<Lead>()
  var rest = Problem { path_pattern: group.path_pattern, cause: group.cause }
  for pattern in chosen {
    add_lead(edit leads, rows, group.hits, Problem { ..rest, pattern })
    rest.excluded.push(pattern.scope())
  }

  add_lead(edit leads, rows, group.hits, rest)
  leads
}

// Adds a problem, unless it blocks no row. The hits are those of its group.
fn add_lead(edit leads: List<Lead>, rows: SortedRows, hits: [Int], take problem: Problem) {
  blocked = hits.count(position => problem.applies_to(rows.at(position)))
  if blocked > 0 { leads.push(Lead { problem, rows: blocked }) }
}
