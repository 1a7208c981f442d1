// The invariants and lemmas that tie joining's lists of positions to its rule.

part of joining

// Whether the lists are in the order that they began, and the sets are their first leads' rows.
spec fn are_firsts(sets: [List<Int>], joined: [List<Int>], leads: [Lead]) -> Bool {
  sets.size == joined.size and every id, members in joined {
    0 <= first_of(members) < leads.size
      and sets[id] == leads[first_of(members)].hits
      and every earlier in 0..id { first_of(joined[earlier]) < first_of(members) }
  }
}

spec fn are_true(
  searches: Map<Scope, Search>,
  sets: [List<Int>],
  rows: [Row],
  tolerance: Tolerance,
) -> Bool {
  every scope, last in searches {
    in_scope = positions_in(rows, scope)
    match last {
      :found(id) => 0 <= id < sets.size
        and are_alike(sets[id], in_scope, tolerance)
        and every earlier in 0..id { not are_alike(sets[earlier], in_scope, tolerance) }
      :none_before(end) => end <= sets.size
        and every earlier in 0..end { not are_alike(sets[earlier], in_scope, tolerance) }
    }
  }
}

spec fn is_earliest(
  id: Int,
  sets: [List<Int>],
  lead: Lead,
  rows: [Row],
  tolerance: Tolerance,
) -> Bool {
  0 <= id <= sets.size
    and (id == sets.size or fits(sets[id], lead, rows, tolerance))
    and every earlier in 0..id { not fits(sets[earlier], lead, rows, tolerance) }
}

spec fn fits(set: [Int], lead: Lead, rows: [Row], tolerance: Tolerance) -> Bool {
  are_alike(set, lead.hits, tolerance)
    or (lead.problem.pattern is some(:every_row(scope) | :only_in(scope))
      and are_alike(set, positions_in(rows, scope), tolerance))
}

spec fn positions_in(rows: [Row], scope: Scope) -> [Int] {
  opaque

  last = rows.last() else return []
  before = positions_in(rows[..rows.size - 1], scope)
  if is_inside(scope, last) { before + [rows.size - 1] } else { before }
}

spec fn is_union(blocked: [Int], leads: [Lead], members: [Int]) -> Bool {
  every member in members {
    0 <= member < leads.size and every hit in leads[member].hits { blocked.has(hit) }
  }
    and every hit in blocked {
      any member in members { leads[member].hits.has(hit) }
    }
}

proof fn positions_in_selects(rows: [Row], scope: Scope) {
  claim selects(positions_in(rows, scope), rows, row => is_inside(scope, row))

  if rows.size > 0 { positions_in_selects(rows[..rows.size - 1], scope) }
}

proof fn only_one_selection(found: [Int], rows: [Row], scope: Scope) {
  require selects(found, rows, row => is_inside(scope, row))
  claim found == positions_in(rows, scope)

  positions_in_selects(rows, scope)
  positions.same_items_same_list(found, positions_in(rows, scope))
}

// Counting one selection's positions outside another's is counting rows.
pub proof fn outside_counts_rows(
  a: [Int],
  b: [Int],
  rows: SortedRows,
  in_a: fn(Row) -> Bool,
  in_b: fn(Row) -> Bool,
) {
  require selects(a, rows.list(), in_a) and selects(b, rows.list(), in_b)
  claim outside(a, b) == rows.rows.count(row => in_a(row) and not in_b(row))

  list = rows.list()
  count_among_all(a, list.size, position => not b.has(position))
  prove outside(a, b) == list.count(row => in_a(row) and not in_b(row))
}

proof fn alike_is_match(
  first: Lead,
  others: [Int],
  rows: SortedRows,
  tolerance: Tolerance,
  test: fn(Row) -> Bool,
) {
  require selects(first.hits, rows.list(), row => blocks(first.problem, row))
    and selects(others, rows.list(), test)
  claim are_alike(first.hits, others, tolerance)
    == matches(first.problem, rows.rows, tolerance, test)

  outside_counts_rows(first.hits, others, rows, row => blocks(first.problem, row), test)
  outside_counts_rows(others, first.hits, rows, test, row => blocks(first.problem, row))
  positions.selected_size(others, rows.list(), test)
  prove outside(first.hits, others) + outside(others, first.hits)
    == rows.rows.count(row => blocks(first.problem, row) != test(row))
  prove outside(first.hits, others) + others.size
    == rows.rows.count(row => blocks(first.problem, row) or test(row))
}

proof fn fit_is_join(first: Lead, lead: Lead, rows: SortedRows, tolerance: Tolerance) {
  require search.is_counted(first, rows) and search.is_counted(lead, rows)
  claim fits(first.hits, lead, rows.list(), tolerance)
    == may_join(lead.problem, first.problem, rows.rows, tolerance)

  alike_is_match(first, lead.hits, rows, tolerance, row => blocks(lead.problem, row))
  if lead.problem.pattern is some(:every_row(scope) | :only_in(scope)) {
    positions_in_selects(rows.list(), scope)
    alike_is_match(
      first,
      positions_in(rows.list(), scope),
      rows,
      tolerance,
      row => lead.problem.is_in_scope(row),
    )
  }
}

// Putting the next lead in the earliest list that it fits keeps the rule.
proof fn join_step(
  joined: [List<Int>],
  sets: [List<Int>],
  leads: [Lead],
  at: Int,
  id: Int,
  rows: SortedRows,
  tolerance: Tolerance,
) {
  require 0 <= at < leads.size and are_counted(leads, rows)
  require has_each_once(joined, at) and are_firsts(sets, joined, leads)
  require are_joined(joined, leads, rows.rows, tolerance)
  require is_earliest(id, sets, leads[at], rows.list(), tolerance)

  spec next = if id < joined.size {
    joined.with_item_at(id, joined[id] + [at])
  } else {
    joined + [[at]]
  }

  claim has_each_once(next, at + 1)
  claim are_joined(next, leads, rows.rows, tolerance)

  prove every each, members in joined {
    fits(sets[each], leads[at], rows.list(), tolerance)
      == may_join(problem_at(leads, at), problem_at(leads, first_of(members)), rows.rows, tolerance)
  } by {
    fit_is_join(leads[first_of(members)], leads[at], rows, tolerance)
  }
}

proof fn order_is_ignored(
  ranked: [List<Int>],
  joined: [List<Int>],
  leads: [Lead],
  rows: [Row],
  options: Options,
) {
  require is_permutation(ranked, joined)
  claim if has_each_once(joined, leads.size) { has_each_once(ranked, leads.size) }
  claim if follows_rule(joined, leads, rows, options) { follows_rule(ranked, leads, rows, options) }
}

proof fn union_size(blocked: [Int], leads: [Lead], members: [Int], rows: SortedRows) {
  require are_counted(leads, rows) and is_union(blocked, leads, members)
  require blocked.all_distinct(position => position)
  claim blocked.size == counts.rows_addressed(rows.rows, fix_of(leads, members))
  claim if members.size > 0 { blocked.size > 0 }

  (list, fix) = (rows.list(), fix_of(leads, members))
  if members.size > 0 { prove blocked.has(leads[members[0]].hits[0]) }
  count_among_all(blocked, list.size, _ => true)
  prove every nth, member in members {
    every position, row in list { leads[member].hits.has(position) == blocks(fix[nth], row) }
  }

  prove every position, row in list {
    blocked.has(position) == any problem in fix { blocks(problem, row) }
  }

  prove every position, row in list { blocked.has(position) == counts.touches(fix, row) }
  prove blocked.size == counts.rows_addressed(list, fix)
}

// Leads that don't overlap still don't when they're bundled.
pub proof fn bundles_are_disjoint(
  fixes: [counts.Fix],
  joined: [List<Int>],
  leads: [Lead],
  rows: [Row],
) {
  require has_each_once(joined, leads.size) and fixes.size <= joined.size
  require every id, fix in fixes { fix == fix_of(leads, joined[id]) }
  require every row in rows {
    every error in row.errors { leads_of(leads, row, error) <= 1 }
  }

  claim counts.are_disjoint(fixes, rows)

  prove every row in rows {
    every error in row.errors { counts.is_described_once(fixes, row, error) }
  } by {
    error_is_in_one_bundle(fixes, joined, leads, row, error)
  }
}

proof fn error_is_in_one_bundle(
  fixes: [counts.Fix],
  joined: [List<Int>],
  leads: [Lead],
  row: Row,
  error: RowError,
) {
  require has_each_once(joined, leads.size) and fixes.size <= joined.size
  require every id, fix in fixes { fix == fix_of(leads, joined[id]) }
  require leads_of(leads, row, error) <= 1
  claim counts.is_described_once(fixes, row, error)

  if leads.find_where(lead => describes(lead.problem, row, error)) is some(only) {
    prove every at, lead in leads { describes(lead.problem, row, error) == (at == only) }
    prove every id, fix in fixes {
      every nth, problem in fix { describes(problem, row, error) == (joined[id][nth] == only) }
    }

    prove every id, fix in fixes { counts.addresses(fix, row, error) == joined[id].has(only) }
    prove fixes.count(fix => counts.addresses(fix, row, error))
      == joined[..fixes.size].count(members => members.has(only))
    prove joined[..fixes.size].count(members => members.has(only)) <= 1
  }
}

// The errors that no lead describes are in the remainder, alone if every bundle is shown.
pub proof fn known_errors_remain(
  fixes: [counts.Fix],
  joined: [List<Int>],
  leads: [Lead],
  rows: [Row],
  is_known: fn(RowError) -> Bool,
) {
  spec known = rows.sum(row => row.errors.count(error => is_known(error)))

  require has_each_once(joined, leads.size) and fixes.size <= joined.size
  require every id, fix in fixes { fix == fix_of(leads, joined[id]) }
  require every row in rows {
    every error in row.errors { leads_of(leads, row, error) == Int(not is_known(error)) }
  }

  claim every row in rows {
    every error in row.errors {
      if is_known(error) { counts.rank_of(fixes, row, error) == fixes.size }
    }
  }

  claim known <= counts.errors_at(rows, fixes, fixes.size)
  claim if fixes.size == joined.size { known == counts.errors_at(rows, fixes, fixes.size) }

  prove every row in rows {
    every error in row.errors {
      if is_known(error) or fixes.size == joined.size {
        (counts.rank_of(fixes, row, error) == fixes.size) == is_known(error)
      }
    }
  } by {
    error_remains(fixes, joined, leads, row, error)
  }
}

proof fn error_remains(
  fixes: [counts.Fix],
  joined: [List<Int>],
  leads: [Lead],
  row: Row,
  error: RowError,
) {
  require has_each_once(joined, leads.size) and fixes.size <= joined.size
  require every id, fix in fixes { fix == fix_of(leads, joined[id]) }
  claim if leads_of(leads, row, error) == 0 {
    counts.rank_of(fixes, row, error) == fixes.size
  } else if fixes.size == joined.size {
    counts.rank_of(fixes, row, error) < fixes.size
  }

  if leads.find_where(lead => describes(lead.problem, row, error)) is some(at) {
    if joined.find_where(members => members.has(at)) is some(id) and id < fixes.size {
      prove counts.addresses(fixes[id], row, error)
    }
  }
}
