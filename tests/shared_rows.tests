// Where two patterns of one error overlap, just one of them counts the rows that they share.

import importdigest { Options, Pattern, Remainder, digest }
import ./helpers { rows_where, stretch, summary, supplier, with_fields, with_suppliers }

test "the report says how many of a pattern's rows another pattern counts" {
  rows = with_fields(rows_where(1000, n => n % 4 == 0 or n % 5 == 0), n => [
    ("supplier", if n % 4 == 0 { "Acme" } else { "Bolt" }),
    ("depot", if n % 5 == 0 { "York" } else { "Hull" }),
  ])

  expect digest(rows, Options { max_examples: 0 }).text() == """
    400 errors in 400 of 1,000 rows.

    1. price: missing (250 errors in 250 rows)
       Every row whose supplier is "Acme" (250 rows) has this error. Contradicted by 0 rows.
       Fixing this alone frees 250 rows.

    2. price: missing (150 errors in 150 rows)
       Every row whose depot is "York" (200 rows) has this error. Contradicted by 0 rows.
       Another pattern of this error counts 50 of these rows.
       Fixing this alone frees 150 rows. With the fixes above, 400 in all.

    Remainder: 0 errors in 0 rows.
    """
}

test "rows are shared even if the pattern that counts them is in the remainder" {
  rows = with_fields(rows_where(1000, n => 201 <= n <= 260 or (n <= 500 and n % 4 == 2)), n => [
    ("supplier", if n <= 500 { "Acme" } else { "Bolt" }),
  ])

  found = digest(rows, Options { max_findings: 1 })
  expect summary(found) == [(:only_in(:field("supplier", "Acme")), 110, 0)]
  expect found.findings[0].problems[0].shared_rows == 60
  expect found.remainder == Remainder { errors: 60, rows: 60 }
}

test "an error in two categories is counted once, and contradicts neither" {
  var rows = with_suppliers(rows_where(400, n => n % 4 == 0 or n % 5 == 0), n => n % 4)
  for edit row in rows { row.fields.push(("depot", "d{row.number % 5}")) }
  found = digest(rows)
  expect summary(found)
    == [(:every_row(supplier(0)), 100, 0), (:every_row(:field("depot", "d0")), 60, 0)]
  expect found.findings[1].problems[0].rows_in_scope == 80
}

test "the better evidence counts the shared rows, and not the larger scope" {
  var rows =
    with_suppliers(rows_where(2000, n => (n % 4 == 0 and n % 44 != 0) or n % 5 == 0), n => n % 4)
  for edit row in rows { row.fields.push(("depot", "d{row.number % 5}")) }
  found = digest(rows)
  expect summary(found)
    == [(:every_row(:field("depot", "d0")), 400, 0), (:every_row(supplier(0)), 364, 36)]
  expect found.findings.map(finding => finding.problems[0].problem.excluded)
    == [[], [:field("depot", "d0")]]
}

test "a stretch and a supplier can share an error" {
  rows = with_suppliers(rows_where(2000, n => n % 5 == 0 or 1001 <= n <= 1099), n => n % 5)
  expect summary(digest(rows))
    == [(:every_row(supplier(0)), 400, 0), (:every_row(stretch(1001, 1099)), 80, 0)]
}

test "a stretch has to count min_pattern_rows rows, apart from those that it shares" {
  rows = with_fields(rows_where(1000, n => n % 5 == 0 or 101 <= n <= 123), n => [
    ("depot", if n % 5 == 0 { "York" } else { "Hull" }),
  ])

  york: Pattern = :every_row(:field("depot", "York"))
  expect summary(digest(rows, Options { min_pattern_rows: 20 })) == [(york, 200, 0), (none, 19, 0)]

  found = digest(rows, Options { min_pattern_rows: 19 })
  expect summary(found) == [(york, 200, 0), (:every_row(stretch(101, 123)), 19, 0)]
  expect found.findings[1].problems[0].shared_rows == 4
}

test "a stretch that's too long to be the supplier's luck counts the rows that they share" {
  rows = with_suppliers(rows_where(6000, n => n % 12 == 1 or 3002 <= n <= 3020), n => n % 4)
  expect summary(digest(rows))
    == [(:only_in(supplier(1)), 498, 15), (:every_row(stretch(3001, 3020)), 20, 0)]
}

test "a stretch with better evidence than the supplier counts the rows that they share" {
  rows = rows_where(40_000, n => n % 100 == 1 or 5002 <= n <= 5080)
  found = digest(with_suppliers(rows, n => n % 2))
  expect summary(found)
    == [(:only_in(supplier(1)), 399, 40), (:every_row(stretch(5001, 5080)), 80, 0)]
  expect found.findings.map(finding => finding.problems[0].problem.excluded.size) == [1, 0]
}
