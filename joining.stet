// Joins the problems that strike the same rows, and ranks the findings that they make.

import ./options { Options, Tolerance }
import ./problems { Scope }
import ./row_sets { SetIndex }
import ./scope_rows { ScopeRows }
import ./search { Lead }

// The problems of one finding, as indexes into the leads, and how many rows they block together.
pub data Bundle { members: List<Int>, rows: Int }

// Returns every bundle, largest first. Ties go by the first problem's path and then by its cause.
pub fn ranked_bundles(leads: [Lead], scopes: ScopeRows, options: Options) -> List<Bundle> {
  joined: List<List<Int>> = if options.join_problems {
    join(leads, scopes, options.tolerance_percent)
  } else {
    List.filled_by(leads.size, at => [at])
  }

  var bundles = joined.map(members => Bundle { members, rows: count_rows(leads, members) })
  bundles.sort_by(bundle => {
    first = leads[bundle.members[0]].problem
    (-bundle.rows, first.path_pattern[..], first.cause[..])
  })

  bundles
}

// Puts each lead with the earliest first problem that it matches, or else first in a new list.
fn join(leads: [Lead], scopes: ScopeRows, tolerance: Tolerance) -> List<List<Int>> {
  var joined = List<List<Int>>()
  var firsts = SetIndex.new(scopes.rows.count(), tolerance), searches = Map<Scope, Search>()
  for at, lead in leads {
    var earliest = firsts.first_match(lead.hits) else joined.size
    if lead.problem.pattern is some(pattern) {
      by_scope = match_scope(edit searches, firsts, scopes, pattern.scope())
      if by_scope is some(id) { earliest = min(earliest, id) }
    }

    if earliest < joined.size {
      joined[earliest].push(at)
    } else {
      firsts.add(lead.hits)
      joined.push([at])
    }
  }

  joined
}

// How the last search for a scope's match ended.
type Search = found(Int) | none_before(Size)

// The earliest first problem whose rows match a scope's. Thousands of small problems may name one
// large scope, so each search carries on from the last.
fn match_scope(
  edit searches: Map<Scope, Search>,
  firsts: SetIndex,
  scopes: ScopeRows,
  scope: Scope,
) -> Int? {
  start: Size = match searches.get(scope) {
    some(:found(id)) => return id
    some(:none_before(end)) => end
    none => 0
  }

  found = firsts.first_match(scopes.positions(scope), start)
  searches[scope] = if found is some(id) { :found(id) } else { :none_before(firsts.sets.size) }
  found
}

fn count_rows(leads: [Lead], members: [Int]) -> Int {
  if members is [only] { return leads[only].hits.size }

  var positions = Set<Int>()
  for member in members { positions.extend(leads[member].hits) }
  positions.size
}
