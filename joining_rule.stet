// Which problems have to share a finding, for the claims. A finding is a list of indexes into the
// ranked leads, so of two findings, the earlier is the one whose first index is lower.

part of joining

pub spec fn follows_rule(
  joined: [List<Int>],
  leads: [Lead],
  rows: [Row],
  options: Options,
) -> Bool {
  if options.join_problems {
    are_joined(joined, leads, rows, options.tolerance_percent)
  } else {
    every members in joined { members.size == 1 }
  }
}

// Whether each lead is first in its list or may join the one that is, and may join no earlier list.
spec fn are_joined(joined: [List<Int>], leads: [Lead], rows: [Row], tolerance: Tolerance) -> Bool {
  every members in joined {
    first = first_of(members)
    every member in members {
      (member == first
          or may_join(problem_at(leads, member), problem_at(leads, first), rows, tolerance))
        and every others in joined {
          if first_of(others) < first {
            not may_join(
              problem_at(leads, member),
              problem_at(leads, first_of(others)),
              rows,
              tolerance,
            )
          }
        }
    }
  }
}

spec fn may_join(problem: Problem, first: Problem, rows: [Row], tolerance: Tolerance) -> Bool {
  opaque

  matches(first, rows, tolerance, row => blocks(problem, row))
    or (problem.pattern is not none
      and matches(first, rows, tolerance, row => problem.is_in_scope(row)))
}

// Whether a problem's rows match the rows that pass a test.
spec fn matches(first: Problem, rows: [Row], tolerance: Tolerance, test: fn(Row) -> Bool) -> Bool {
  in_only_one = rows.count(row => blocks(first, row) != test(row))
  in_either = rows.count(row => blocks(first, row) or test(row))
  in_only_one * 100 <= tolerance * in_either
}

// Whether each of `count` leads is in exactly one list, in order, and no list is empty.
pub spec fn has_each_once(joined: [List<Int>], count: Int) -> Bool {
  every members in joined { members.size > 0 and is_set(members, count) }
    and every member in 0..count { joined.count(members => members.has(member)) == 1 }
}

spec fn outranks(a: Bundle, b: Bundle, leads: [Lead]) -> Bool {
  (first, other) = (problem_at(leads, first_of(a.members)), problem_at(leads, first_of(b.members)))
  if a.rows != b.rows { return a.rows > b.rows }
  if first.path_pattern != other.path_pattern { return first.path_pattern < other.path_pattern }
  first.cause < other.cause
}

spec fn is_largest_first(leads: [Lead]) -> Bool {
  every i in 0..leads.size {
    every j in 0..i { leads[j].hits.size >= leads[i].hits.size }
  }
}

pub spec fn members_of(bundles: [Bundle]) -> List<List<Int>> {
  bundles.map(bundle => bundle.members)
}

pub spec fn fix_of(leads: [Lead], members: [Int]) -> counts.Fix {
  members.map(member => problem_at(leads, member))
}

// A spec needs a value for every input, but `has_each_once` rules out these two defaults.
spec fn first_of(members: [Int]) -> Int { members.first() else 0 }

spec fn problem_at(leads: [Lead], member: Int) -> Problem {
  leads.get(member)?.problem else Problem { path_pattern: "", cause: "" }
}
