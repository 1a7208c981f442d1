import importdigest { Options, Remainder, digest }
import ./helpers { rows_where, summary, with_fields }

test "the report says how many of a pattern's rows another pattern counts" {
  rows = with_fields(rows_where(1000, n => n % 4 == 0 or n % 5 == 0), n => [
    ("supplier", if n % 4 == 0 { "Acme" } else { "Bolt" }),
    ("depot", if n % 5 == 0 { "York" } else { "Hull" }),
  ])

  expect digest(rows, Options { max_examples: 0 }).text() == """
    400 errors in 400 of 1,000 rows.

    1. price: missing (250 errors in 250 rows)
       Every row whose supplier is "Acme" (250 rows) has this error. Contradicted by 0 rows.
       Fixing this alone frees 250 rows.

    2. price: missing (150 errors in 150 rows)
       Every row whose depot is "York" (200 rows) has this error. Contradicted by 0 rows.
       Another pattern of this error counts 50 of these rows.
       Fixing this alone frees 150 rows. With the fixes above, 400 in all.

    Remainder: 0 errors in 0 rows.
    """
}

test "rows are shared even if the pattern that counts them is in the remainder" {
  rows = with_fields(rows_where(1000, n => 201 <= n <= 260 or (n <= 500 and n % 4 == 2)), n => [
    ("supplier", if n <= 500 { "Acme" } else { "Bolt" }),
  ])

  found = digest(rows, Options { max_findings: 1 })
  expect summary(found) == [(:only_in(:field("supplier", "Acme")), 110, 0)]
  expect found.findings[0].problems[0].shared_rows == 60
  expect found.remainder == Remainder { errors: 60, rows: 60 }
}
