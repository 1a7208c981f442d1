// When a range of rows is blamed. neighbors.tests has how the rows around it count.

import importdigest { Options, Row, digest }
import random
import ./helpers { patterns_of, rows_where, stretch, summary, supplier, with_suppliers }

test "a bad stretch is found among stray errors" {
  found = digest(rows_where(1000, n => (301 <= n <= 400 and n != 303) or n % 170 == 50 and n > 500))
  expect summary(found) == [(:every_row(stretch(301, 400)), 99, 1), (none, 3, 0)]
  expect found.text().contains("Every row from 301 to 400 (100 rows) has this error.")
}

test "two stretches are two findings, even at the ends of the import" {
  rows = rows_where(1000, n => n <= 50 or n > 900)
  expect summary(digest(rows))
    == [(:every_row(stretch(901, 1000)), 100, 0), (:every_row(stretch(1, 50)), 50, 0)]
  expect digest(rows.reversed()) == digest(rows)
}

test "a long stretch isn't mistaken for a whole column" {
  expect summary(digest(rows_where(1000, n => n > 50))) == [(:every_row(stretch(51, 1000)), 950, 0)]
  expect summary(digest(rows_where(1000, n => n > 1))) == [(:every_row(:all_rows), 999, 1)]
}

test "a stretch doesn't run from one file into the next" {
  rows = rows_where(1000, n => 471 <= n <= 520).map(row => Row {
    ..row,
    file: if row.number <= 500 { "a" } else { "b" },
    number: (row.number - 1) % 500 + 1,
  })

  expect summary(digest(rows))
    == [(:every_row(:stretch("a", 471, 500)), 30, 0), (:every_row(:stretch("b", 1, 20)), 20, 0)]
}

test "row numbers may have gaps, and any size" {
  rows = rows_where(200, n => n <= 20)
    .map(row => Row { ..row, number: Int.max_value() - (row.number - 1) * 1000 })
  found = digest(rows)
  expect summary(found) == [(:every_row(stretch(Int.max_value() - 19_000, Int.max_value())), 20, 0)]
  expect found.findings[0].problems[0].rows_in_scope == 20
}

test "a supplier is named in place of the stretch that its rows fill" {
  var rows = rows_where(400, n => 100 <= n < 200)
  for edit row in rows { row.fields = [("supplier", "s{row.number / 100}")] }
  expect summary(digest(rows)) == [(:every_row(supplier(1)), 100, 0)]
}

test "a supplier is named in place of its stretch, even with more field values than pairs of rows" {
  other_fields = each(0, 300, 3000)
  var rows = rows_where(24, n => n <= 12)
  for edit row in rows {
    row.fields = List.filled_by(other_fields, i => ("column {i}", ""))
    row.fields.push(("supplier", "s{(row.number - 1) / 12}"))
  }

  expect summary(digest(rows)) == [(:every_row(supplier(0)), 12, 0)]
}

test "with no tolerance, only exact patterns are claimed" {
  exact = Options { tolerance_percent: 0 }
  one_gap = rows_where(1000, n => 101 <= n <= 200 and n != 160)
  expect summary(digest(one_gap, exact)) == [(:only_in(stretch(101, 200)), 99, 0)]

  wide_gap = rows_where(1000, n => 101 <= n <= 159 or 169 <= n <= 200)
  expect summary(digest(wide_gap, exact))
    == [(:every_row(stretch(101, 159)), 59, 0), (:every_row(stretch(169, 200)), 32, 0)]
}

test "errors that strike at random get no pattern" {
  var rng = random.new(each(1, 2, 3))
  rate = each(0.002, 0.05, 0.5, 0.85)
  rows = rows_where(5000, _ => rng.chance(rate))
  expect patterns_of(digest(with_suppliers(rows, n => n % 50))).is_empty()
}

test "a stretch needs five rows with the error" {
  expect summary(digest(rows_where(1000, n => 501 <= n <= 504))) == [(none, 4, 0)]
  expect summary(digest(rows_where(1000, n => 501 <= n <= 505)))
    == [(:every_row(stretch(501, 505)), 5, 0)]
}

test "a short run in a small import is put down to luck" {
  expect summary(digest(rows_where(14, n => n <= 5))) == [(none, 5, 0)]
  expect summary(digest(rows_where(15, n => n <= 5))) == [(:every_row(stretch(1, 5)), 5, 0)]
}
