// Builds imports for the tests in this folder, and reads their digests.

import importdigest { CountedProblem, Digest, Pattern, Row, RowError, Scope }

pub type Few = Int where 0 <= it <= 3
pub type Percent = Int where 0 <= it <= 100

// A row with an "invalid" error at each of the paths.
pub fn row(number: Int, paths: [Str]) -> Row {
  Row { number, errors: paths.map(path => RowError { path, cause: "invalid" }) }
}

// Rows numbered from 1. Each has the errors whose condition is true for its number.
pub fn rows_with(count: Size, errors_of: fn(Int) -> List<(Text, Text, Bool)>) -> List<Row> {
  List.filled_by(count, i => Row {
    number: i + 1,
    errors: errors_of(i + 1)
      .filter(each => each.2)
      .map(((path, cause, _)) => RowError { path, cause }),
  })
}

// The same with just one error, which is a missing price.
pub fn rows_where(count: Size, is_bad: fn(Int) -> Bool) -> List<Row> {
  rows_with(count, n => [("price", "missing", is_bad(n))])
}

// Gives each row the fields for its number.
pub fn with_fields(rows: [Row], fields_of: fn(Int) -> List<(Text, Text)>) -> List<Row> {
  rows.map(each => Row { ..each, fields: fields_of(each.number) })
}

// The same with just one field, which is the supplier s0, s1 and so on.
pub fn with_suppliers(rows: [Row], supplier_of: fn(Int) -> Int) -> List<Row> {
  with_fields(rows, n => [("supplier", "s{supplier_of(n)}")])
}

// Each problem's pattern, its rows and the rows that contradict it.
pub fn summary(found: Digest) -> List<(Pattern?, Int, Int)> {
  problems_of(found).map(each => (each.problem.pattern, each.rows, each.contradicting_rows))
}

pub fn problems_of(found: Digest) -> List<CountedProblem> {
  found.findings.flat_map(finding => finding.problems)
}

// Every pattern that a digest names, in the order of its problems.
pub fn patterns_of(found: Digest) -> List<Pattern> {
  problems_of(found).filter_map(each => each.problem.pattern)
}

// For each finding, the pattern that the report prints, which is its first problem's.
pub fn headlines(found: Digest) -> List<Pattern?> {
  found.findings.map(finding => finding.problems[0].problem.pattern)
}

pub fn supplier(n: Int) -> Scope { :field("supplier", "s{n}") }

pub fn stretch(first: Int, last: Int) -> Scope { :stretch("", first, last) }

// Whether the nth of some things, counting from 0, is one of `count` that are spread evenly over
// each `total` of them.
pub fn is_spread(nth: Int, count: Int, total: Int) -> Bool { nth * count % total < count }
