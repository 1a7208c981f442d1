// When an error is said to be confined to one scope, though many of its rows pass.

import importdigest { Options, digest }
import random
import ./helpers { headlines, is_spread, rows_where, stretch, summary, supplier, with_suppliers }

test "an error that only one supplier has, in some of its rows" {
  rows = rows_where(1200, n => n % 12 == 1 or n == 2 or n == 700)
  found = digest(with_suppliers(rows, n => n % 4))
  expect summary(found) == [(:only_in(supplier(1)), 100, 2), (none, 2, 0)]
  expect found.text().contains(
    `Only rows whose supplier is "s1" (300 rows) have this error. Contradicted by 2 rows.`
  )
}

test "a stretch in which only some rows fail" {
  step = each(2, 5, 20)
  rows = rows_where(10_000, n => 3000 <= n <= 4000 and n % step == 0)
  expect summary(digest(rows)) == [(:only_in(stretch(3000, 4000)), 1000 / step + 1, 0)]
}

test "two solid stretches aren't blurred into a thin one" {
  rows = rows_where(10_000, n => 1001 <= n <= 1200 or 1301 <= n <= 1400)
  expect summary(digest(rows))
    == [(:every_row(stretch(1001, 1200)), 200, 0), (:every_row(stretch(1301, 1400)), 100, 0)]
}

test "lucky runs inside a bad supplier aren't called stretches" {
  var rng = random.new(each(1, 2, 3))
  var rows = rows_where(10_000, n => n / 2000 == 2 and rng.chance(0.8))
  for edit row in rows { row.fields = [("supplier", "s{row.number / 2000}")] }
  expect headlines(digest(rows)) == [:only_in(supplier(2))]
}

test "a stretch is still found among the errors outside the supplier" {
  rows = with_suppliers(rows_where(6000, n => n % 12 == 1 or 3003 <= n <= 3020), n => n % 4)
  expect summary(digest(rows))
    == [(:only_in(supplier(1)), 503, 14), (:every_row(stretch(3003, 3020)), 14, 0)]
}

test "a supplier isn't blamed for having most of the rows" {
  // s1 has 95% of the rows, and they fail twice as often as the others.
  var rows = rows_where(20_000, n => if n % 20 == 0 { n % 80 == 0 } else { n % 2 == 1 })
  for edit row in rows {
    row.fields = [("supplier", if row.number % 20 == 0 { "s0" } else { "s1" })]
  }

  expect summary(digest(rows)) == [(none, 10_250, 0)]
}

test "an error is confined to a supplier only if it's ten times as rare outside it" {
  // s1 has 90% of the rows, and half of them fail. Of s0's 1,000 rows, about a twentieth do.
  strays = each(49, 51)
  rows = rows_where(10_000, n => if n % 10 == 0 {
    is_spread(n / 10, strays, 1000)
  } else {
    n / 10 % 2 == 0
  })

  expect summary(digest(with_suppliers(rows, n => if n % 10 == 0 { 0 } else { 1 })))
    == if strays == 49 {
      [(:only_in(supplier(1)), 4500, 49), (none, 49, 0)]
    } else {
      [(none, 4551, 0)]
    }
}

test "a confined pattern counts toward an error's limit" {
  rows = with_suppliers(rows_where(6000, n => n % 12 == 1 or 3002 <= n <= 3020), n => n % 4)
  expect summary(digest(rows, Options { max_patterns_per_error: 1 }))
    == [(:only_in(supplier(1)), 503, 15), (none, 15, 0)]
}

test "a depot inside a confined supplier is blamed only if the supplier passes twice as often" {
  // Of the depot's rows 10% pass, and of all the supplier's either 18% or 22%.
  passing = each(20, 25)
  var rows = rows_where(20_000, n => {
    n % 2 == 1 and not is_spread(n / 10, if n % 10 == 1 { 10 } else { passing }, 100)
  })

  for edit row in rows {
    row.fields = [("supplier", "s{row.number % 2}"), ("depot", "d{Int(row.number % 10 == 1)}")]
  }

  expect headlines(digest(rows))
    == if passing == 20 {
      [:only_in(supplier(1))]
    } else {
      [:only_in(supplier(1)), :every_row(:field("depot", "d1"))]
    }
}

test "an error that starts halfway through the import is confined to the second half" {
  rows = rows_where(10_000, n => n > 5000 and n % 7 == 0)
  expect summary(digest(rows)) == [(:only_in(stretch(5005, 9996)), 714, 0)]
}

test "two patches are one stretch only if it leaves out as many rows as lie between them" {
  between = each(2000, 2001)
  second = 2000 + between
  rows = rows_where(second + 3000, n => {
    (1001 <= n <= 2000 and (n % 2 == 0 or n == 1001))
      or (second < n <= second + 1000 and (n - second) % 3 == 1)
  })

  expect summary(digest(rows))
    == if between == 2000 { [(:only_in(stretch(1001, 5000)), 835, 0)] } else { [(none, 835, 0)] }
}

test "a solid stretch may span more good rows than it leaves out" {
  rows = rows_where(4000, n => n > 150 and not (2001 <= n <= 2200))
  expect summary(digest(rows, Options { tolerance_percent: 6 }))
    == [(:every_row(stretch(151, 4000)), 3650, 200)]
}

test "a supplier whose rows nearly all fail isn't split up for a depot that's worse still" {
  var rows = rows_where(8000, n => n % 2 == 1 and (n % 10 == 1 or n / 10 % 10 != 0))
  for edit row in rows {
    row.fields = [("supplier", "s{row.number % 2}"), ("depot", "d{Int(row.number % 10 == 1)}")]
  }

  expect summary(digest(rows)) == [(:every_row(supplier(1)), 3680, 320)]
}
