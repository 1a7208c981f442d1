// Chooses the problems to show. The numbers that a digest reports are counted separately, so a poor
// choice here can't make one of them wrong.

import ./options { Options }
import ./paths
import ./patterns
import ./problems { Problem }
import ./rows { SortedRows }

// The errors that share a path pattern and a cause. The hits are the positions of the rows that
// have one, in rising order.
type Group { path_pattern: Text, cause: Text, hits: List<Int> }

type Lead { problem: Problem, rows: Int }

// Returns the problems that block the most rows, largest first. Ties go by path and then by cause.
pub fn largest_problems(rows: SortedRows, options: Options) -> List<Problem> {
  finder = patterns.Finder.new(rows, options)
  var leads = group_errors(rows).flat_map(group => split(group, finder.explain(group.hits)))
  leads.sort_by(lead => (-lead.rows, lead.problem.path_pattern[..], lead.problem.cause[..]))
  leads.first_items(options.max_findings).map(lead => lead.problem)
}

fn group_errors(rows: SortedRows) -> List<Group> {
  var hits_by_kind = Map<(Text, Text), List<Int>>()
  for position in 0..rows.count() {
    for error in rows.at(position).errors {
      edit hits = hits_by_kind.get_or_insert((paths.path_pattern(error.path), error.cause), [])
      if hits.last() != position { hits.push(position) }
    }
  }

  hits_by_kind.map(((path_pattern, cause), hits) => Group { path_pattern, cause, hits })
}

// Makes a lead for each pattern, and one for the group's other errors. No two of them overlap.
fn split(group: Group, parts: [patterns.Part]) -> List<Lead> {
  var leads = List<Lead>(), rows_left = group.hits.size
  var rest = Problem { path_pattern: group.path_pattern, cause: group.cause }
  for part in parts {
    leads.push(Lead { problem: Problem { ..rest, pattern: part.pattern }, rows: part.rows })
    rest.excluded.push(part.pattern.scope())
    rows_left -= part.rows
  }

  if rows_left > 0 { leads.push(Lead { problem: rest, rows: rows_left }) }
  leads
}
