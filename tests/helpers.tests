import importdigest { CountedProblem, Digest, Pattern, Row, RowError, Scope }

// A row with an "invalid" error at each of the paths.
pub fn row(number: Int, paths: [Str]) -> Row {
  Row { number, errors: paths.map(path => RowError { path, cause: "invalid" }) }
}

// Rows numbered from 1, of which the bad ones have an error in their price.
pub fn rows_where(count: Size, is_bad: fn(Int) -> Bool) -> List<Row> {
  List.filled_by(count, i => if is_bad(i + 1) { row(i + 1, ["price"]) } else { row(i + 1, []) })
}

// Each problem's pattern, its rows and the rows that contradict it.
pub fn summary(found: Digest) -> List<(Pattern?, Int, Int)> {
  problems_of(found).map(each => (each.problem.pattern, each.rows, each.contradicting_rows))
}

pub fn problems_of(found: Digest) -> List<CountedProblem> {
  found.findings.flat_map(finding => finding.problems)
}

// Gives the rows to the suppliers s0, s1 and so on in turn, so that row n is from s(n % count).
pub fn from_suppliers(count: Int, rows: [Row]) -> List<Row> {
  rows.map(each => Row { ..each, fields: [("supplier", "s{each.number % count}")] })
}

pub fn supplier(n: Int) -> Scope { :field("supplier", "s{n}") }

pub fn stretch(first: Int, last: Int) -> Scope { :stretch("", first, last) }

// Gives each row to the supplier whose number `supplier_of` returns for the row's.
pub fn with_suppliers(rows: [Row], supplier_of: fn(Int) -> Int) -> List<Row> {
  rows.map(each => Row { ..each, fields: [("supplier", "s{supplier_of(each.number)}")] })
}

// Whether the nth of some things, counting from 0, is one of `count` that are spread evenly over
// each `total` of them.
pub fn is_spread(nth: Int, count: Int, total: Int) -> Bool { nth * count % total < count }

// A thousand rows, of which the bad ones have a price that's not a number.
pub fn feed(fields_of: fn(Int) -> List<(Text, Text)>, is_bad: fn(Int) -> Bool) -> List<Row> {
  List.filled_by(1000, i => Row {
    number: i + 1,
    fields: fields_of(i + 1),
    errors: if is_bad(i + 1) { [RowError { path: "price", cause: "not a number" }] } else { [] },
  })
}

// A thousand rows, each of which has the errors whose condition is true for its number.
pub fn rows_with(errors_of: fn(Int) -> List<(Text, Text, Bool)>) -> List<Row> {
  List.filled_by(1000, i => Row {
    number: i + 1,
    errors: errors_of(i + 1)
      .filter(each => each.2)
      .map(((path, cause, _)) => RowError { path, cause }),
  })
}
