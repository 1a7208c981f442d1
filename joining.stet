// Joins the problems that strike the same rows, and ranks the findings that they make.

part joining_rule, proofs/joining

import ./counts
import ./options { Options, Tolerance }
import ./positions { count_among_all, is_set, selects }
import ./problems { Problem, Scope, blocks, describes, is_inside }
import ./row_sets { SetIndex, are_alike, outside }
import ./rows { Row, RowError, SortedRows }
import ./scope_rows { ScopeRows }
import ./search { Lead, are_counted, leads_of }

// The problems of one finding, as indexes into the leads, and how many rows they block together.
pub data Bundle { members: List<Int>, rows: Int }

// Returns every bundle, largest first. Ties go by the first problem's path and then by its cause.
pub fn ranked_bundles(leads: [Lead], scopes: ScopeRows, options: Options) -> List<Bundle> {
  proved require are_counted(leads, scopes.rows) and is_largest_first(leads)
  claim has_each_once(members_of(result), leads.size)
  claim follows_rule(members_of(result), leads, scopes.rows.rows, options)
  claim every bundle in result {
    0 < bundle.rows == counts.rows_addressed(scopes.rows.rows, fix_of(leads, bundle.members))
  }

  claim every i in 0..result.size {
    every j in 0..i { not outranks(result[i], result[j], leads) }
  }

  joined: List<List<Int>> = if options.join_problems {
    join(leads, scopes, options.tolerance_percent)
  } else {
    keep_apart(leads.size)
  }

  var bundles =
    joined.map(members => Bundle { members, rows: count_rows(leads, members, scopes.rows) })
  prove members_of(bundles) == joined
  rank(edit bundles, leads)
  proof order_is_ignored(members_of(bundles), joined, leads, scopes.rows.rows, options)
  bundles
}

fn rank(edit bundles: List<Bundle>, leads: [Lead]) {
  proved require every bundle in bundles {
    bundle.members.size > 0 and is_set(bundle.members, leads.size)
  }

  claim is_permutation(bundles, old bundles)
  claim is_permutation(members_of(bundles), members_of(old bundles))

  claim every i in 0..bundles.size {
    every j in 0..i { not outranks(bundles[i], bundles[j], leads) }
  }

  bundles.sort_by(bundle => {
    first = leads[bundle.members[0]].problem
    (-bundle.rows, first.path_pattern[..], first.cause[..])
  })
}

fn keep_apart(count: Size) -> List<List<Int>> {
  claim has_each_once(result, count) and every members in result { members.size == 1 }

  var lists = List<List<Int>>()
  for at in 0..count {
    invariant has_each_once(lists, at)

    lists.push([at])
  }

  lists
}

// Puts each lead with the earliest first problem that it matches, or else first in a new list.
fn join(leads: [Lead], scopes: ScopeRows, tolerance: Tolerance) -> List<List<Int>> {
  proved require are_counted(leads, scopes.rows) and is_largest_first(leads)
  claim has_each_once(result, leads.size)
  claim are_joined(result, leads, scopes.rows.rows, tolerance)

  var joined = List<List<Int>>()
  var firsts = SetIndex.new(scopes.rows.count(), tolerance), searches = Map<Scope, Search>()
  for at, lead in leads {
    // The leads so far follow the rule, and `firsts` has the rows of each list's first lead.
    invariant has_each_once(joined, at)
      and are_joined(joined, leads, scopes.rows.rows, tolerance)
      and are_firsts(firsts.sets, joined, leads)

    earliest = earliest_match(edit searches, firsts, scopes, lead)
    proof join_step(joined, firsts.sets, leads, at, earliest, scopes.rows, tolerance)
    if earliest < joined.size {
      joined[earliest].push(at)
    } else {
      firsts.add(lead.hits)
      joined.push([at])
    }
  }

  joined
}

// The first set that matches a lead's rows or its scope's, or the number of sets if none does.
fn earliest_match(
  edit searches: Map<Scope, Search>,
  firsts: SetIndex,
  scopes: ScopeRows,
  lead: Lead,
) -> Int {
  spec rows = scopes.rows.list()

  proved require selects(lead.hits, rows, row => blocks(lead.problem, row))
  proved require are_true(searches, firsts.sets, rows, firsts.tolerance)
  claim are_true(searches, firsts.sets, rows, firsts.tolerance)
  claim is_earliest(result, firsts.sets, lead, rows, firsts.tolerance)

  by_rows = firsts.first_match(lead.hits) else firsts.sets.size
  pattern = lead.problem.pattern else return by_rows
  by_scope = match_scope(edit searches, firsts, scopes, pattern.scope()) else return by_rows
  min(by_rows, by_scope)
}

// How the last search for a scope's match ended.
type Search = found(Int) | none_before(Size)

// The first set that matches a scope's rows. Thousands of small problems may name one large scope,
// so each search carries on from the last.
fn match_scope(
  edit searches: Map<Scope, Search>,
  firsts: SetIndex,
  scopes: ScopeRows,
  scope: Scope,
) -> Int? {
  spec rows = scopes.rows.list()

  proved require are_true(searches, firsts.sets, rows, firsts.tolerance)
  claim are_true(searches, firsts.sets, rows, firsts.tolerance)
  claim result
    == firsts.sets.find_where(set => are_alike(set, positions_in(rows, scope), firsts.tolerance))

  start: Size = match searches.get(scope) {
    some(:found(id)) => return id
    some(:none_before(end)) => end
    none => 0
  }

  in_scope = scopes.positions(scope)
  proof only_one_selection(in_scope, rows, scope)
  found = firsts.first_match(in_scope, start)
  searches[scope] = if found is some(id) { :found(id) } else { :none_before(firsts.sets.size) }
  found
}

fn count_rows(leads: [Lead], members: [Int], rows: SortedRows) -> Int {
  proved require are_counted(leads, rows) and members.size > 0 and is_set(members, leads.size)
  claim 0 < result == counts.rows_addressed(rows.rows, fix_of(leads, members))

  if members is [only] {
    proof union_size(leads[only].hits, leads, members, rows)
    return leads[only].hits.size
  }

  var blocked = Set<Int>()
  for nth, member in members {
    invariant is_union(blocked.keys(), leads, members[..nth])

    blocked.extend(leads[member].hits)
  }

  proof union_size(blocked.keys(), leads, members, rows)
  blocked.size
}
