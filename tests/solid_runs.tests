// A thin stretch may have a solid run in it. Both are named, wherever the run lies.

import importdigest { Options, Pattern, Row, RowError, digest }
import random
import ./helpers { Percent, rows_where, stretch, summary, supplier }

test "a solid stretch isn't lost inside a thin one" {
  rows = rows_where(20_000, n => (n <= 4000 and n % 3 == 0) or 1002 <= n <= 1200)
  expect summary(digest(rows))
    == [(:only_in(stretch(3, 3999)), 1266, 0), (:every_row(stretch(1002, 1200)), 199, 0)]
}

fn begins_with_run(n: Int) -> Bool { 1001 <= n <= 2000 and (n <= 1100 or n % 2 == 0) }

fn ends_with_run(n: Int) -> Bool { 1001 <= n <= 2000 and (n > 1900 or n % 2 == 1) }

test "a stretch that begins or ends with a solid run is named, and so is the run" {
  is_first = each(true, false)
  rows = rows_where(10_000, n => if is_first { begins_with_run(n) } else { ends_with_run(n) })
  run = if is_first { "1001 to 1100" } else { "1901 to 2000" }
  expect digest(rows, Options { max_examples: 0 }).text() == """
    550 errors in 550 of 10,000 rows.

    1. price: missing (450 errors in 450 rows)
       Only rows from 1001 to 2000 (1,000 rows) have this error. Contradicted by 0 rows.
       Another pattern of this error counts 100 of these rows.
       Fixing this alone frees 450 rows.

    2. price: missing (100 errors in 100 rows)
       Every row from {run} (100 rows) has this error. Contradicted by 0 rows.
       Fixing this alone frees 100 rows. With the fixes above, 550 in all.

    Remainder: 0 errors in 0 rows.
    """
}

test "the stretch counts the run's rows if there's no room for both" {
  expect summary(digest(rows_where(10_000, begins_with_run), Options { max_patterns_per_error: 1 }))
    == [(:only_in(stretch(1001, 2000)), 550, 0)]
}

test "both are named in a large import" {
  found = digest(rows_where(200_000, n => 10_001 <= n <= 20_000 and (n <= 11_000 or n % 3 == 2)))
  expect summary(found) == [
    (:only_in(stretch(10_001, 20_000)), 3000, 0),
    (:every_row(stretch(10_001, 11_000)), 1000, 0),
  ]
  expect found.findings[0].problems[0].shared_rows == 1000
}

type Place = start | middle | end | both_ends
type RunSize = Int where 40 <= it <= 300
type ThinSize = Int where 1000 <= it <= 2000
type Step = Int where 2 <= it <= 12

test "the whole stretch and its runs are named, wherever they lie and however large they are" (
  run: RunSize,
  thin: ThinSize,
  step: Step,
  percent_along: Percent,
  is_supplier: Bool,
  seed: u8,
) {
  place = each(Place.all)
  offsets: List<Int> = match place {
    :start => [0]
    :middle => [thin / 2]
    :end => [thin]
    :both_ends => [0, run + thin]
  }

  // Outside the runs, one row fails in each step.
  size = thin + run * offsets.size
  start = 1 + (8000 - size) * percent_along / 100
  var rng = random.new(Int(seed))
  scattered = Set.of(List.filled_by(size / step, i => start + i * step + rng.below(step)))
  solid = Set.of(offsets.flat_map(offset => List.filled_by(run, i => start + offset + i)))
  var rows = rows_where(8000, n => scattered.has(n) or solid.has(n))
  if is_supplier {
    for n in solid { rows[n - 1].fields.push(("supplier", "s0")) }
  }

  found = summary(digest(rows))
  bad = scattered.union(solid).keys().sorted()
  whole: Pattern = :only_in(stretch(bad[0], bad[bad.size - 1]))
  expect found.any(each => each.0 == whole) and found.all(each => each.0 is not none)
  if is_supplier {
    expect found.has((:every_row(supplier(0)), solid.size, 0))
  } else {
    expect solid.all(n => {
      found.any(each => each.0 is some(:every_row(scope)) and scope.includes(rows[n - 1]))
    })
  }
}

test "a small run that's well apart from a stretch isn't taken into it" {
  rows = rows_where(10_000, n => 1001 <= n <= 1040 or (1200 <= n <= 2200 and n % 2 == 0))
  expect summary(digest(rows))
    == [(:only_in(stretch(1200, 2200)), 501, 40), (:every_row(stretch(1001, 1040)), 40, 0)]
}

test "a stretch doesn't reach a separate run across more than half as many good rows as it has" {
  // There are 500 good rows among the thin errors.
  gap = each(250, 251)
  rows = rows_where(10_000, n => 2900 <= n + gap < 3000 or (3000 <= n <= 4000 and n % 2 == 0))
  thin: Pattern? = if gap == 250 { :only_in(stretch(2650, 4000)) } else { none }
  expect summary(digest(rows))
    == [(thin, 501, 0), (:every_row(stretch(2900 - gap, 2999 - gap)), 100, 0)]
}

test "a run's own good rows aren't part of the gap between it and the rest of its stretch" {
  gap = each(250, 251)
  rows = rows_where(10_000, n => {
    (2800 <= n + gap < 3000 and n is not 2600 | 2650 | 2700) or (3000 <= n <= 4000 and n % 2 == 0)
  })

  found = digest(rows)
  thin: Pattern? = if gap == 250 { :only_in(stretch(2550, 4000)) } else { none }
  expect summary(found) == [(thin, 501, 0), (:every_row(stretch(2800 - gap, 2999 - gap)), 197, 3)]
  expect found.findings.map(finding => finding.problems[0].shared_rows)
    == [if gap == 250 { 197 } else { 0 }, 0]
}

test "a stretch doesn't give up errors at one end to take in a run at the other" {
  // The stretch from 130 to 850 has nearly as much evidence, but would leave 9 errors unexplained.
  rows = rows_where(1700, n => {
    130 <= n <= 160 or (200 <= n <= 850 and n % 2 == 0) or (920 <= n <= 960 and n % 5 == 0)
  })

  expect summary(digest(rows))
    == [(:only_in(stretch(200, 960)), 335, 31), (:every_row(stretch(130, 160)), 31, 0)]
}
