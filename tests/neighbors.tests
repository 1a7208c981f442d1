// A stretch has to be worse than the rows around it. But errors beside it don't count against it if
// another file or pattern has them.

import importdigest { Row, digest }
import ./helpers { Percent, is_spread, rows_where, stretch, summary, supplier, with_suppliers }

test "a run isn't a stretch if the rows around it are nearly as bad" {
  // Two regions fail at 80%, so neither holds most of the errors. The first has a run of 39.
  rows =
    rows_where(10_000, n => (n / 1000 == 2 or n / 1000 == 7) and (n % 5 != 0 or 2500 < n < 2540))
  expect summary(digest(rows)) == [(none, 1607, 0)]
}

test "a run isn't a stretch at the edge of such a region either" {
  first = each(2000, 2960)
  rows = rows_where(10_000, n => {
    (n / 1000 == 2 or n / 1000 == 7) and (n % 5 != 0 or first < n < first + 40)
  })

  expect summary(digest(rows)) == [(none, 1607, 0)]
}

test "a few good rows on each side don't make a stretch of a run in a bad region" {
  rows = rows_where(10_000, n => {
    if 2476 <= n <= 2545 { return 2501 <= n <= 2520 }
    (n / 1000 == 2 or n / 1000 == 7) and n % 5 != 0
  })

  expect summary(digest(rows)) == [(none, 1564, 0)]
}

test "a longer lucky run elsewhere doesn't hide a stretch" {
  rows = rows_where(10_000, n => {
    is_in_region = n / 1000 == 2 or n / 1000 == 7
    4001 <= n <= 4020 or (is_in_region and (n % 5 != 0 or 2500 < n < 2540))
  })

  expect summary(digest(rows)) == [(none, 1607, 0), (:every_row(stretch(4001, 4020)), 20, 0)]
}

test "bad rows in the next file don't count against a stretch that ends its own" {
  rows = rows_where(2000, n => 901 <= n <= 1100)
    .map(row => Row { ..row, file: if row.number <= 1000 { "a" } else { "b" } })

  expect Set.of(summary(digest(rows))) == Set.of([
    (:every_row(:stretch("a", 901, 1000)), 100, 0),
    (:every_row(:stretch("b", 1001, 1100)), 100, 0),
  ])
}

test "a blamed supplier's rows don't count against the stretch beside them" {
  rows =
    with_suppliers(rows_where(5000, n => 1001 <= n <= 1050 or n % 1000 > 500), n => n / 500 % 2)
  expect summary(digest(rows)).has((:every_row(stretch(1001, 1050)), 50, 0))
}

// A file whose first rows fail.
fn file_of(file: Str, size: Size, failing: Int) -> List<Row> {
  rows_where(size, n => n <= failing).map(row => Row { ..row, file })
}

test "a stretch is named beside a bad file, whatever that's called" {
  bad = each("a.csv", "c.csv")
  found = digest(file_of(bad, 1000, 1000) + file_of("b.csv", 10_000, 20))
  expect summary(found)
    == [(:every_row(:file(bad)), 1000, 0), (:every_row(:stretch("b.csv", 1, 20)), 20, 0)]
  expect found.text()
    .contains("Every row from 1 to 20 of b.csv (20 rows) has this error. Contradicted by 0 rows.")
}

test "a stretch is named in a small file between two bad ones" {
  rows = file_of("a", 1000, 1000) + file_of("b", 60, 40) + file_of("c", 1000, 1000)
  expect summary(digest(rows + file_of("d", 8000, 0))) == [
    (:every_row(:file("a")), 1000, 0),
    (:every_row(:file("c")), 1000, 0),
    (:every_row(:stretch("b", 1, 40)), 40, 0),
  ]
}

test "a short stretch is named soon after a bad supplier" {
  rows = rows_where(10_000, n => n <= 1000 or 1031 <= n <= 1040)
  expect summary(digest(with_suppliers(rows, n => Int(n > 1000))))
    == [(:every_row(supplier(0)), 1000, 0), (:every_row(stretch(1031, 1040)), 10, 0)]
}

type Neighbor = good_rows | bad_file | half_bad_file | bad_supplier | bad_stretch

// What lies on one side of a stretch, beyond some good rows.
type Side { neighbor: Neighbor, gap: Gap }
type Gap = Int where 0 <= it <= 80
type RunSize = Int where 10 <= it <= 60

// Within one file, one stretch could span a smaller gap, and be within the tolerance.
fn Side.good_rows(self) -> Int {
  if @neighbor is :bad_supplier | :bad_stretch { 30 + @gap } else { @gap }
}

test "a stretch is named whatever errors other files and patterns have on each side of it" (
  before: Side,
  after: Side,
  run: RunSize,
) {
  (first, last) = (2001, 2000 + run)
  var rows = rows_where(6000, n => first <= n <= last).map(row => Row { ..row, file: "m" })
  error = rows[first - 1].errors[0]
  for (side, name, start) in [
    (before, "l", first - 1 - before.good_rows() - 200),
    (after, "n", last + after.good_rows()),
  ] {
    for nth, edit row in rows[start..start + 200] {
      passes = side.neighbor == :good_rows or (side.neighbor == :half_bad_file and nth % 2 == 0)
      if not passes { row.errors.push(error) }
      if side.neighbor == :bad_supplier { row.fields.push(("supplier", name)) }
    }

    if side.neighbor is not :bad_file | :half_bad_file { continue }
    for edit row in rows[start..start + 200] { row.file = name }
    if name == "l" {
      for edit row in rows[..start] { row.file = "a" }
    } else {
      for edit row in rows[start + 200..] { row.file = "z" }
    }
  }

  // If the run nearly fills its file, that may be named in its place.
  found = summary(digest(rows))
  good_in_file = rows.count(row => row.file == "m") - run
  expect found.has((:every_row(:stretch("m", first, last)), run, 0))
    or (good_in_file * 9 <= run and found.has((:every_row(:file("m")), run, good_in_file)))
}

type Spacing = Int where 2 <= it <= 3

test "a blamed supplier's rows don't make a bad patch look clean around a lucky run" (
  spacing: Spacing,
  percent_along: Percent,
) {
  // Between each two rows of s1 are rows of s0, which all fail. In two patches, so do 60% of s1's.
  first = 500 + (300 - 12) * percent_along / 100
  rows = rows_where(4000 * spacing, n => {
    nth = n / spacing
    is_in_patch = 500 <= nth < 800 or 3500 <= nth < 3800
    n % spacing != 0 or first <= nth < first + 12 or (is_in_patch and is_spread(nth, 60, 100))
  })

  found = digest(with_suppliers(rows, n => Int(n % spacing == 0)))
  expect summary(found).map(each => each.0) == [:every_row(supplier(0)), none]
}
