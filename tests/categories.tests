// When a field value or a file is blamed.

import importdigest { Options, Row, digest }
import random
import ./helpers { headlines, is_spread, rows_where, summary, supplier, with_suppliers }

test "a supplier whose rows fail is named, and stray errors are kept apart" {
  rows = rows_where(400, n => (n % 4 == 1 and n != 201) or n % 150 == 0)
  found = digest(with_suppliers(rows, n => n % 4))
  expect summary(found) == [(:every_row(supplier(1)), 99, 1), (none, 2, 0)]
  expect found.findings[1].examples.map(example => example.number) == [150, 300]
  expect found.text().contains(`Every row whose supplier is "s1" (100 rows) has this error.`)
  expect found.text().contains("These are the rows left over from this error's patterns.")
}

test "a file is a category too" {
  rows = rows_where(40, n => n > 30).map(row => Row { ..row, file: "{(row.number - 1) / 10}.csv" })
  expect summary(digest(rows)) == [(:every_row(:file("3.csv")), 10, 0)]
  expect digest(rows).text().contains("Every row of 3.csv (10 rows) has this error.")
}

test "a repeated field doesn't count its row twice" {
  var rows = with_suppliers(rows_where(400, n => n % 4 == 1), n => n % 4)
  for edit row in rows { row.fields = row.fields.repeat(2) }
  expect summary(digest(rows)) == [(:every_row(supplier(1)), 100, 0)]
}

test "a large supplier isn't mistaken for a whole column" {
  var rows = rows_where(400, n => n % 20 != 10)
  for edit row in rows {
    row.fields = [("supplier", if row.errors.is_empty() { "s0" } else { "s1" })]
  }

  expect summary(digest(rows)) == [(:every_row(supplier(1)), 380, 0)]
}

test "a whole column isn't split up because one supplier passes" {
  rows = with_suppliers(rows_where(4000, n => n % 20 != 10), n => n % 20)
  expect summary(digest(rows)) == [(:every_row(:all_rows), 3800, 200)]
}

test "one error gets only so many patterns" {
  rows = with_suppliers(rows_where(1000, n => n % 2 == 0), n => n % 10)
  expect digest(rows).findings.map(finding => finding.rows) == [200, 100, 100, 100]
  expect digest(rows, Options { max_patterns_per_error: 9 }).findings.size == 5
  expect summary(digest(rows, Options { max_patterns_per_error: 0 })) == [(none, 500, 0)]
}

test "a supplier that's barely worse than the others isn't blamed" {
  // Of s0's rows 90% fail, and of s1's 85%.
  rows = rows_where(8000, n => (n / 2) % 20 >= if n % 2 == 0 { 2 } else { 3 })
  expect summary(digest(with_suppliers(rows, n => n % 2))) == [(none, 7000, 0)]
}

test "a supplier is blamed only if the other rows pass twice as often" {
  // Of s0's rows 10% pass, and of s1's either 19% or 21%.
  passing = each(19, 21)
  rows = rows_where(8000, n => not is_spread(n / 2, if n % 2 == 0 { 10 } else { passing }, 100))
  expect summary(digest(with_suppliers(rows, n => n % 2)))
    == if passing == 19 {
      [(none, 6840, 0)]
    } else {
      [(:every_row(supplier(0)), 3600, 400), (none, 3160, 0)]
    }
}

test "a supplier needs five rows with the error" {
  expect summary(digest(with_suppliers(rows_where(80, n => n % 20 == 3), n => n % 20)))
    == [(none, 4, 0)]
  expect summary(digest(with_suppliers(rows_where(100, n => n % 20 == 3), n => n % 20)))
    == [(:every_row(supplier(3)), 5, 0)]
}

test "the more field values could have been blamed, the more is put down to luck" {
  // Two suppliers of five rows are told apart by luck once in 2^10 tries, and each value is a try.
  // A value that only one row has could never be blamed, so it isn't one.
  other_values = each(8, 9)
  var rows = with_suppliers(rows_where(10, n => n % 2 == 1), n => n % 2)
  for edit row in rows {
    row.fields += List.filled_by(other_values, i => ("column {i}", ""))
    row.fields.push(("sku", "{row.number}"))
  }

  expect summary(digest(rows))
    == if other_values == 8 { [(:every_row(supplier(1)), 5, 0)] } else { [(none, 5, 0)] }
}

test "a row with several values for one name is in each of them, once" {
  var rows = rows_where(400, n => n % 4 == 1)
  for edit row in rows {
    own: (Text, Text) = ("supplier", "s{row.number % 4}")
    row.fields = if row.number % 8 == 1 {
      [own, ("supplier", "other"), own]
    } else {
      [("supplier", "other"), own]
    }
  }

  expect summary(digest(rows)) == [(:every_row(supplier(1)), 100, 0)]
}

test "field names and values are compared exactly" {
  near_miss: (Text, Text) =
    each(("supplier", "S1"), ("supplier", "s1 "), ("Supplier", "s1"), ("suppliers", "1"))
  var rows = rows_where(400, n => n % 2 == 1)
  for edit row in rows {
    row.fields = [if row.number % 2 == 1 { ("supplier", "s1") } else { near_miss }]
  }

  expect summary(digest(rows)) == [(:every_row(supplier(1)), 200, 0)]
}

test "rows with no file aren't blamed as a file, since that would read as every row" {
  rows = rows_where(400, n => n <= 100)
    .map(row => Row { ..row, file: if row.number <= 100 { "" } else { "may.csv" } })
  expect summary(digest(rows)) == [(:every_row(:stretch("", 1, 100)), 100, 0)]
}

test "a supplier that's barely worse than the others isn't blamed after a worse one is" {
  // Of s0's rows 93% fail, of s1's 90% and of s2's 84%.
  supplier_of_nth = List.filled(10, 0) + [1] + List.filled(9, 2)
  rows = rows_where(40_000, n => {
    is_spread(n / 20 + n % 20 * 5, [93, 90, 84][supplier_of_nth[n % 20]], 100)
  })

  expect summary(digest(with_suppliers(rows, n => supplier_of_nth[n % 20])))
    == [(:every_row(supplier(0)), 18_600, 1400), (none, 16_920, 0)]
}

test "small suppliers aren't blamed for their luck after a large one is blamed" {
  // s0 has nine rows in ten. Thirty others share the rest, and fail at random.
  var rng = random.new(1)
  rows = rows_where(3000, n => if n % 10 == 0 { rng.chance(0.7) } else { n % 11 != 0 })
  found = digest(with_suppliers(rows, n => if n % 10 == 0 { 1 + n / 10 % 30 } else { 0 }))
  expect headlines(found) == [:every_row(supplier(0)), none]
}
