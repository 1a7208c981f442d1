// A thin stretch may have a solid run in it. Both are named, wherever the run lies.

import importdigest { Options, Row, RowError, digest }
import ./helpers { rows_where, stretch, summary }

fn missing_prices(is_bad: fn(Int) -> Bool) -> List<Row> {
  var rows = rows_where(10_000, is_bad)
  for edit row in rows {
    row.errors = row.errors.map(error => RowError { ..error, cause: "missing" })
  }

  rows
}

fn begins_with_run(n: Int) -> Bool { 1001 <= n <= 2000 and (n <= 1100 or n % 2 == 0) }

fn ends_with_run(n: Int) -> Bool { 1001 <= n <= 2000 and (n > 1900 or n % 2 == 1) }

test "a stretch that begins or ends with a solid run is named, and so is the run" {
  is_first = each(true, false)
  rows = missing_prices(n => if is_first { begins_with_run(n) } else { ends_with_run(n) })
  run = if is_first { "1001 to 1100" } else { "1901 to 2000" }
  expect digest(rows, Options { max_examples: 0 }).text() == """
    550 errors in 550 of 10,000 rows.

    1. price: missing (450 errors in 450 rows)
       Only rows from 1001 to 2000 (1,000 rows) have this error. Contradicted by 0 rows.
       Another pattern of this error counts 100 of these rows.
       Fixing this alone frees 450 rows.

    2. price: missing (100 errors in 100 rows)
       Every row from {run} (100 rows) has this error. Contradicted by 0 rows.
       Fixing this alone frees 100 rows. With the fixes above, 550 in all.

    Remainder: 0 errors in 0 rows.
    """
}

test "the stretch counts the run's rows if there's no room for both" {
  expect summary(digest(missing_prices(begins_with_run), Options { max_patterns_per_error: 1 }))
    == [(:only_in(stretch(1001, 2000)), 550, 0)]
}

test "both are named in a large import" {
  found = digest(rows_where(200_000, n => 10_001 <= n <= 20_000 and (n <= 11_000 or n % 3 == 2)))
  expect summary(found) == [
    (:only_in(stretch(10_001, 20_000)), 3000, 0),
    (:every_row(stretch(10_001, 11_000)), 1000, 0),
  ]
  expect found.findings[0].problems[0].shared_rows == 1000
}
