// When a whole column is blamed.

import importdigest { Options, Row, RowError, digest }
import ./helpers { is_spread, rows_where, rows_with, summary, supplier, with_suppliers }

test "a column that fails in every row" {
  expect summary(digest(rows_where(100, _ => true))) == [(:every_row(:all_rows), 100, 0)]
}

test "the rows that pass are counted against a whole-column failure" {
  found = digest(rows_where(100, n => n % 10 != 5))
  expect summary(found) == [(:every_row(:all_rows), 90, 10)]
  expect found.text().contains("Every row (100 rows) has this error. Contradicted by 10 rows.")
}

test "a pattern isn't claimed beyond the tolerance" {
  rows = rows_where(100, n => n % 9 != 5)
  expect summary(digest(rows)) == [(none, 89, 0)]
  expect summary(digest(rows, Options { tolerance_percent: 11 }))
    == [(:every_row(:all_rows), 89, 11)]
}

test "a pattern isn't claimed from too few rows" {
  expect summary(digest(rows_where(4, _ => true))) == [(none, 4, 0)]
  expect summary(digest(rows_where(5, _ => true))) == [(:every_row(:all_rows), 5, 0)]
}

// Of 1,000 rows, s0 has every twentieth. `failing` of its 50 fail, and `passing` of the others
// pass.
fn nearly_whole_column(failing: Int, passing: Int) -> List<Row> {
  rows = rows_where(1000, n => {
    if n % 20 == 10 { return is_spread(n / 20, failing, 50) }
    not (n % 20 == 5 + n / 20 % 2 and is_spread(n / 20, passing, 50))
  })

  with_suppliers(rows, n => if n % 20 == 10 { 0 } else { 1 })
}

test "a whole column gives way to a supplier that's wrong about fewer than half as many rows" {
  expect summary(digest(nearly_whole_column(0, 49))) == [(:every_row(supplier(1)), 901, 49)]
  expect summary(digest(nearly_whole_column(0, 50))) == [(:every_row(:all_rows), 900, 100)]
}

test "errors that the supplier leaves unexplained are rows that it's wrong about" {
  expect summary(digest(nearly_whole_column(16, 0)))
    == [(:every_row(supplier(1)), 950, 0), (none, 16, 0)]
  expect summary(digest(nearly_whole_column(17, 0))) == [(:every_row(:all_rows), 967, 33)]
}

test "the rows that two suppliers are wrong about add up" {
  supplier_of_row = List.filled_by(1001, n => if n % 20 == 10 { 0 } else { 1 + n % 2 })
  expect summary(digest(with_suppliers(nearly_whole_column(0, 49), n => supplier_of_row[n])))
    == [(:every_row(supplier(2)), 475, 25), (:every_row(supplier(1)), 426, 24)]
  expect summary(digest(with_suppliers(nearly_whole_column(0, 50), n => supplier_of_row[n])))
    == [(:every_row(:all_rows), 900, 100)]
}

test "a whole column isn't claimed if patterns are turned off" {
  expect summary(digest(rows_where(100, _ => true), Options { max_patterns_per_error: 0 }))
    == [(none, 100, 0)]
}

test "two columns that are named by dates aren't merged into one that always fails" {
  found = digest(List.filled_by(100, i => {
    path = if i % 2 == 0 { "01/02/2024" } else { "01/03/2024" }
    Row { number: i + 1, errors: [RowError { path, cause: "not a number" }] }
  }))

  expect found.findings.map(finding => finding.problems[0].problem.path_pattern)
    == ["01/02/2024", "01/03/2024"]
  expect summary(found) == [(none, 50, 0), (none, 50, 0)]
}

test "two columns whose names differ only in the digits after a dot are one column" {
  found = digest(rows_with(100, n => [
    ("PM2.5", "missing", n % 2 == 1),
    ("PM2.10", "missing", n % 2 == 0),
  ]))

  expect summary(found) == [(:every_row(:all_rows), 100, 0)]
  expect found.text().contains("1. PM2.*: missing (100 errors in 100 rows)")
}
