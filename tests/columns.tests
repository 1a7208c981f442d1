import importdigest { Options, digest }
import ./helpers { rows_where, summary }

test "a column that fails in every row" {
  expect summary(digest(rows_where(100, _ => true))) == [(:every_row(:all_rows), 100, 0)]
}

test "the rows that pass are counted against a whole-column failure" {
  found = digest(rows_where(100, n => n % 10 != 5))
  expect summary(found) == [(:every_row(:all_rows), 90, 10)]
  expect found.text().contains("Every row (100 rows) has this error. Contradicted by 10 rows.")
}

test "a pattern isn't claimed beyond the tolerance" {
  rows = rows_where(100, n => n % 9 != 5)
  expect summary(digest(rows)) == [(none, 89, 0)]
  expect summary(digest(rows, Options { tolerance_percent: 11 }))
    == [(:every_row(:all_rows), 89, 11)]
}

test "a pattern isn't claimed from too few rows" {
  expect summary(digest(rows_where(4, _ => true))) == [(none, 4, 0)]
  expect summary(digest(rows_where(5, _ => true))) == [(:every_row(:all_rows), 5, 0)]
}
