// Checks digests of generated imports against a plain model, which calls none of the package's
// helpers. The model applies each fix to the rows, and looks at what's left.

import importdigest {
  CountedProblem, Digest, Finding, Options, Problem, Row, RowError, Scope, Tolerance, digest,
}
import random
import ./helpers { Few, problems_of }

type Reach = everywhere | supplier(Few) | depot(Few) | second_file | rows(u8, u8)
type Strength = always | mostly | half | rarely
type Fault { is_in_list: Bool, is_missing: Bool, reach: Reach, strength: Strength }
type Faults = List<Fault> where it.size <= 6

fn broken_import(count: u8, faults: Faults, seed: u8) -> List<Row> {
  var rng = random.new(Int(seed))
  List.filled_by(count, i => {
    var errors = List<RowError>()
    for fault in faults {
      is_reached = match fault.reach {
        :everywhere => true
        :supplier(n) => i % 4 == n
        :depot(n) => i / 50 == n
        :second_file => i >= 150
        :rows(first, size) => first <= i < Int(first) + size
      }

      rate = match fault.strength {
        :always => 1.0
        :mostly => 0.95
        :half => 0.5
        :rarely => 0.03
      }

      if is_reached and rng.chance(rate) {
        path = if fault.is_in_list { "tags[{rng.below(3)}]" } else { "name" }
        errors.push(RowError { path, cause: if fault.is_missing { "missing" } else { "invalid" } })
      }
    }

    fields: List<(Text, Text)> = [("supplier", "{i % 4}"), ("depot", "{i / 50}")]
    Row { file: "{i / 150}.csv", number: i % 150 * 2, fields, errors }
  })
}

fn is_inside(scope: Scope, row: Row) -> Bool {
  match scope {
    :all_rows => true
    :file(file) => file == row.file
    :field(name, value) => row.fields.has((name, value))
    :stretch(file, first, last) => file == row.file and row.number >= first and row.number <= last
  }
}

fn pattern_of(error: RowError) -> Text {
  if error.path == "name" { "name" } else { "tags[*]" }
}

fn is_same_error(problem: Problem, error: RowError) -> Bool {
  problem.cause == error.cause and problem.path_pattern == pattern_of(error)
}

fn is_fixed(problem: Problem, row: Row, error: RowError) -> Bool {
  if problem.excluded.any(scope => is_inside(scope, row)) { return false }
  if problem.pattern is some(:every_row(scope) | :only_in(scope)) and not is_inside(scope, row) {
    return false
  }

  is_same_error(problem, error)
}

fn is_blocked(problem: Problem, row: Row) -> Bool {
  row.errors.any(error => is_fixed(problem, row, error))
}

fn is_counted(finding: Finding, row: Row, error: RowError) -> Bool {
  finding.problems.any(each => is_fixed(each.problem, row, error))
}

fn after_fix(rows: [Row], finding: Finding) -> List<Row> {
  rows.map(row => Row {
    ..row,
    errors: row.errors.filter(error => not is_counted(finding, row, error)),
  })
}

fn error_count(rows: [Row]) -> Int { rows.sum(row => row.errors.size) }

fn failed_count(rows: [Row]) -> Int { rows.count(row => row.errors.size > 0) }

fn check_counts(rows: [Row], found: Digest) {
  expect (found.rows, found.failed_rows, found.errors)
    == (rows.size, failed_count(rows), error_count(rows))

  var left = rows.list()
  for finding in found.findings {
    alone = after_fix(rows, finding)
    expect finding.errors == error_count(rows) - error_count(alone)
    expect finding.rows
      == rows.count(row => row.errors.any(error => is_counted(finding, row, error)))
    expect finding.frees_alone == failed_count(rows) - failed_count(alone)
    for counted in finding.problems {
      problem = counted.problem
      expect counted.errors
        == rows.sum(row => row.errors.count(error => is_fixed(problem, row, error)))
      expect counted.rows == rows.count(row => is_blocked(problem, row))
      expect counted.outside_rows == rows.count(
        row => is_blocked(problem, row) and not is_blocked(finding.problems[0].problem, row)
      )
    }

    // No earlier fix took any of this finding's errors.
    errors_before = error_count(left)
    left = after_fix(left, finding)
    expect finding.errors == errors_before - error_count(left) and finding.errors > 0
    expect finding.frees_with_above == failed_count(rows) - failed_count(left)
  }

  expect (found.remainder.errors, found.remainder.rows) == (error_count(left), failed_count(left))
}

fn check_pattern(rows: [Row], counted: CountedProblem, options: Options) {
  having = rows.filter(row => row.errors.any(error => is_same_error(counted.problem, error)))
  pattern = counted.problem.pattern else {
    expect counted.contradicting_rows == 0 and counted.rows_in_scope == rows.size
    expect counted.shared_rows == 0
    return
  }

  (scope, is_about_scope) = match pattern {
    :every_row(scope) => (scope, true)
    :only_in(scope) => (scope, false)
  }

  in_scope = rows.count(row => is_inside(scope, row))
  spoken_of = if is_about_scope { in_scope } else { having.size }
  expect counted.rows_in_scope == in_scope
  expect counted.contradicting_rows == spoken_of - having.count(row => is_inside(scope, row))
  expect counted.contradicting_rows * 100 <= options.tolerance_percent * spoken_of
  expect counted.rows >= options.min_pattern_rows
}

test "a digest agrees with the model" (
  size: u8,
  faults: Faults,
  seed: u8,
  tolerance: Tolerance,
  limit: Few,
  least: Few,
) {
  // Generated numbers lean small, and patterns need rows.
  rows = broken_import(255 - size, faults, seed)
  options = Options {
    max_findings: limit * 2,
    min_pattern_rows: least * 2,
    tolerance_percent: tolerance,
  }

  found = digest(rows, options)
  check_counts(rows, found)
  for rank, finding in found.findings {
    for counted in finding.problems { check_pattern(rows, counted, options) }
    expect finding.examples.size == min(3, finding.rows)
    for example in finding.examples {
      row = rows.first_where(
        row => (row.file[..], row.number) == (example.file[..], example.number)
      ) else panic("no such row")
      expect row.errors.has(example.error) and is_counted(finding, row, example.error)
      expect found.finding_of(row, example.error) == rank
    }
  }

  expect found.findings.size <= options.max_findings
}

// Generated rows seldom have a pattern, so the search meets extreme options here.
test "any options work on an import that has patterns" (
  faults: Faults,
  seed: u8,
  options: Options,
) {
  rows = broken_import(255, faults, seed)
  found = digest(rows, options)
  check_counts(rows, found)
  for finding in found.findings {
    for counted in finding.problems { check_pattern(rows, counted, options) }
    expect finding.examples.size == min(options.max_examples, finding.rows)
  }
}

fn has_error(problem: Problem, row: Row) -> Bool {
  row.errors.any(error => is_same_error(problem, error))
}

// Checks the problems of one error, against the rules in NOTES.md for choosing patterns.
fn check_choice(rows: [Row], problems: [Problem], options: Options) {
  passing = rows.count(row => not has_error(problems[0], row))
  patterns = problems.filter_map(problem => problem.pattern)
  scopes = patterns.map(pattern => match pattern {
    :every_row(scope) | :only_in(scope) => scope
  })

  expect patterns.size <= options.max_patterns_per_error and problems.size <= patterns.size + 1

  // Each problem leaves out the scopes of those that were chosen before it.
  expect problems.map(problem => problem.excluded.size).sorted()
    == List.filled_by(problems.size, i => i)
  expect problems.all(problem => problem.excluded.all(scope => scopes.has(scope)))

  if patterns == [:every_row(:all_rows)] { return }

  is_whole_column = passing * 100 <= options.tolerance_percent * rows.size
  if is_whole_column and options.max_patterns_per_error > 0 {
    wrong =
      rows.count(row => has_error(problems[0], row) != scopes.any(scope => is_inside(scope, row)))
    expect wrong * 2 < passing
  }

  for scope in scopes {
    if scope is :stretch(file, first, last) { check_stretch(rows, problems[0], file, first, last) }
  }
}

fn check_stretch(rows: [Row], problem: Problem, file: Str, first: Int, last: Int) {
  start =
    rows.find_where(row => row.file == file and row.number == first) else panic("no first row")
  end = 1
    + (rows.find_where(row => row.file == file and row.number == last) else panic("no last row"))
  inside = rows[start..end]
  expect has_error(problem, rows[start]) and has_error(problem, rows[end - 1])

  // It's worse than the rows around it.
  reach = max(inside.size, 100)
  around = rows[max(start - reach, 0)..start] + rows[end..min(end + reach, rows.size)]
  expect inside.count(row => has_error(problem, row)) * around.size
    > around.count(row => has_error(problem, row)) * inside.size

  // No file or field value has the same rows.
  var categories: List<Scope> = [:file(file)]
  for (name, value) in rows[start].fields { categories.push(:field(name, value)) }
  expect categories.all(category => rows.filter(row => is_inside(category, row)) != inside)
}

test "patterns are chosen by the rules" (
  faults: Faults,
  seed: u8,
  tolerance: Tolerance,
  fewer_patterns: Few,
) {
  rows = broken_import(255, faults, seed)
  options = Options {
    max_findings: 100,
    max_patterns_per_error: 3 - fewer_patterns,
    tolerance_percent: tolerance,
  }

  problems = problems_of(digest(rows, options)).map(each => each.problem)
  for _, same_error in problems.group_by(problem => (problem.path_pattern, problem.cause)) {
    check_choice(rows, same_error, options)
  }
}

test "a problem's shared rows are those of its scope that another pattern counts" (
  faults: Faults,
  seed: u8,
) {
  // The faults are all one error, so that their patterns overlap.
  same_error = faults.map(fault => Fault { ..fault, is_in_list: false, is_missing: false })
  rows = broken_import(255, same_error, seed)
  problems = problems_of(digest(rows))
  for counted in problems {
    some(:every_row(scope) | :only_in(scope)) = counted.problem.pattern else continue
    others = problems.filter(other => other != counted and other.problem.pattern is not none)
    expect counted.shared_rows == rows.count(row => {
      is_inside(scope, row)
        and others.any(other => row.errors.any(error => is_fixed(other.problem, row, error)))
    })
  }
}

fn may_join(rows: [Row], problem: Problem, first: Problem, tolerance: Tolerance) -> Bool {
  var sets: List<List<Bool>> = [rows.map(row => is_blocked(problem, row))]
  if problem.pattern is some(:every_row(scope) | :only_in(scope)) {
    sets.push(rows.map(row => is_inside(scope, row)))
  }

  sets.any(set => {
    pairs = List.filled_by(rows.size, i => (set[i], is_blocked(first, rows[i])))
    pairs.count(((a, b)) => a != b) * 100 <= tolerance * pairs.count(((a, b)) => a or b)
  })
}

// Joins the problems of an unjoined digest by trying every pair, and expects the same findings.
fn check_joining(rows: [Row], tolerance: Tolerance) {
  options = Options { max_findings: 1000, tolerance_percent: tolerance }
  var joined = List<List<CountedProblem>>()
  for finding in digest(rows, Options { ..options, join_problems: false }).findings {
    [counted] = finding.problems else panic("joining is off")
    match joined.find_where(list => may_join(rows, counted.problem, list[0].problem, tolerance)) {
      some(at) => joined[at].push(counted)
      none => joined.push([counted])
    }
  }

  joined.sort_by(list => {
    blocked = rows.count(row => list.any(each => is_blocked(each.problem, row)))
    (-blocked, list[0].problem.path_pattern[..], list[0].problem.cause[..])
  })

  found = digest(rows, options)
  check_counts(rows, found)
  expect joined == found.findings.map(finding => finding.problems.map(each => CountedProblem {
    ..each,
    outside_rows: 0,
  }))
}

test "problems are joined by the rule" (faults: Faults, seed: u8, tolerance: Tolerance) {
  check_joining(broken_import(255, faults, seed), tolerance)
}

test "problems with nearly the same rows are joined by the rule, in whatever order those arrive" (
  faults: [Fault; 3],
  seed: u8,
  tolerance: Tolerance,
) {
  set_time_limit(120s)
  var rng = random.new(Int(seed)), rows = broken_import(160, faults.list(), seed)
  for edit row in rows {
    for error in copy row.errors {
      for rate in [0.97, 0.9, 0.8, 0.3] {
        if rng.chance(rate) {
          row.errors.push(RowError { ..error, cause: "{error.cause} {rate}" })
        }
      }
    }
  }

  check_joining(rows, tolerance)
  var shuffled = copy rows
  rng.shuffle(edit shuffled)
  expect digest(shuffled) == digest(rows)
}

test "small problems are joined by the rule" (
  causes_by_row: List<List<Few>>,
  tolerance: Tolerance,
) {
  rows = List.filled_by(causes_by_row.size, number => Row {
    number,
    errors: causes_by_row[number].map(cause => RowError { path: "name", cause: "{cause}" }),
  })

  check_joining(rows, tolerance)
}

// The first four fit the generated errors, and the others nearly do.
const possible_pairs: List<(Text, Text)> = [
  ("name", "missing"),
  ("name", "invalid"),
  ("tags[*]", "missing"),
  ("tags[*]", "invalid"),
  ("tags[0]", "missing"),
  ("name", "Invalid"),
]

fn without_freed_rows(found: Digest) -> List<Finding> {
  found.findings.map(finding => Finding { ..finding, frees_alone: 0, frees_with_above: 0 })
}

test "the findings are those of an import without its known errors, which still block their rows" (
  faults: [Fault; 5],
  seed: u8,
  tolerance: Tolerance,
  limit: Few,
  join_problems: Bool,
) {
  rows = broken_import(200, faults.list(), seed)
  var rng = random.new(Int(seed))
  var known_errors =
    List.filled_by(rng.below(5), _ => possible_pairs[rng.below(possible_pairs.size)])
  unreported = rows.map(row => Row {
    ..row,
    errors: row.errors.filter(error => not known_errors.has((pattern_of(error), error.cause))),
  })

  options = Options { max_findings: limit + 1, tolerance_percent: tolerance, join_problems }
  found = digest(rows, Options { ..options, known_errors })
  expected = digest(unreported, options)
  expect without_freed_rows(found) == without_freed_rows(expected)
  check_counts(rows, found)
  expect found.remainder.known_errors == error_count(rows) - error_count(unreported)
  if unreported == rows { expect found == expected }

  // Neither the order of the pairs nor a repeat matters.
  known_errors += copy known_errors
  rng.shuffle(edit known_errors)
  expect digest(rows, Options { ..options, known_errors }) == found
}

test "a short digest is the top of the full one" (faults: Faults, seed: u8, limit: Few) {
  rows = broken_import(200, faults, seed)
  full = digest(rows, Options { max_findings: 100 })
  expect full.remainder.errors == 0
  expect full.findings.is_sorted_by(
    each => (
      -each.rows,
      each.problems[0].problem.path_pattern[..],
      each.problems[0].problem.cause[..],
    )
  )
  expect digest(rows, Options { max_findings: limit }).findings == full.findings.first_items(limit)
}

test "the order of the rows doesn't matter" (faults: Faults, seed: u8) {
  rows = broken_import(200, faults, seed)
  var shuffled = copy rows, rng = random.new(Int(seed))
  rng.shuffle(edit shuffled)
  expect digest(shuffled) == digest(rows)
}

test "the refusal names the first repeated row, in whatever order they arrive" (
  places: List<(Few, Few)>,
) {
  rows = places.map(((file, number)) => Row { file: "{file}.csv", number })
  repeated = places.filter(place => places.count(other => other == place) > 1)
  if repeated.min() is some((file, number)) {
    refusal = importdigest.DuplicateRow { file: "{file}.csv", number }
    _ = digest(rows) catch e {
      expect e == refusal
      return
    }

    panic("a repeated row was accepted")
  }

  expect digest(rows).rows == rows.size
}

test "any rows and options are digested, unless a row is repeated" (
  rows: List<Row>,
  options: Options,
) {
  if Set.of(rows.map(row => (row.file, row.number))).size < rows.size {
    expect digest(rows, options) fails importdigest.DuplicateRow { .. }
    return
  }

  found = digest(rows, options)
  expect found.findings.sum(finding => finding.errors) + found.remainder.errors == error_count(rows)
  expect found.text().chars.all(char => char == '\n' or not char.is_unsafe_to_print())
}
