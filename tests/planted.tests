// Plants faults in generated imports. A real one has to be named, and luck mustn't be.

import importdigest { Options, Row, Scope, digest }
import random
import ./helpers {
  Percent, headlines, is_spread, patterns_of, rows_where, stretch, summary, supplier,
  with_suppliers,
}

const roomy = Options { max_findings: 100, max_patterns_per_error: 100 }

type SupplierCount = Int where 10 <= it <= 50
type CommonPercent = Int where 40 <= it <= 70

test "the rows of a blamed scope are no evidence against any other" (
  is_file: Bool,
  suppliers: SupplierCount,
  percent: CommonPercent,
  seed: u8,
) {
  // Nine rows in ten are in the bad scope, and the others fail at random.
  var rng = random.new(Int(seed))
  rows = rows_where(3000, n => {
    if n % 10 == 0 { rng.below(100) < percent } else { is_spread(n / 10 + n % 10, 91, 100) }
  })

  others = with_suppliers(rows.filter(row => row.number % 10 == 0), n => 1 + n / 10 % suppliers)
  bad = rows.filter(row => row.number % 10 != 0).map(row => {
    if is_file { Row { ..row, file: "bad" } } else { Row { ..row, fields: [("supplier", "s0")] } }
  })

  bad_scope: Scope = if is_file { :file("bad") } else { supplier(0) }
  blamed_alone = headlines(digest(others, roomy))
  expect patterns_of(digest(bad + others, roomy)).filter(pattern => not blamed_alone.has(pattern))
    == [:every_row(bad_scope)]
}

type HighPercent = Int where 70 <= it <= 85
type PatchSize = Int where 200 <= it <= 500

test "a run that luck would give a bad patch isn't a stretch, wherever in the patch it is" (
  percent: HighPercent,
  size: PatchSize,
  percent_along: Percent,
) {
  // A patch of this size has a run this long about once.
  run = (F64(size).ln() / -(F64(percent) / 100.0).ln()).to_int_clamped(1, size)
  first = 1000 + (size - run) * percent_along / 100
  rows = rows_where(4000, n => {
    is_in_patch = 1000 <= n < 1000 + size or n > 4000 - size
    first <= n < first + run or (is_in_patch and is_spread(n, percent, 100))
  })

  expect patterns_of(digest(rows, roomy)).all(pattern => pattern is :only_in(_))
}

type PatchPercent = Int where 50 <= it <= 88
type RunSize = Int where 30 <= it <= 60

test "a stretch among good rows is named, whatever bad patches its error has elsewhere" (
  percent: PatchPercent,
  size: PatchSize,
  run: RunSize,
  percent_along: Percent,
  seed: u8,
) {
  var rng = random.new(Int(seed))
  first = 600 + 17 * percent_along
  rows = rows_where(3000, n => {
    first <= n < first + run or ((n <= size or n > 3000 - size) and rng.below(100) < percent)
  })

  expect headlines(digest(rows, roomy)).has(:every_row(stretch(first, first + run - 1)))
}

type ThinScope = supplier | file | stretch
type LowPercent = Int where 5 <= it <= 50
type SolidSize = Int where 40 <= it <= 200

test "a solid scope is named inside one that the error is confined to" (
  thin: ThinScope,
  percent: LowPercent,
  is_depot: Bool,
  size: SolidSize,
) {
  // The error is confined to the first 1,000 rows, and the solid rows are among them.
  solid = List.filled_by(size, i => 101 + if is_depot { 4 * i } else { i })
  var rows = rows_where(5000, n => n <= 1000 and (is_spread(n, percent, 100) or solid.has(n)))
  for edit row in rows[..1000] {
    if thin == :supplier { row.fields.push(("supplier", "s0")) }
    if thin == :file { row.file = "may.csv" }
    if is_depot and solid.has(row.number) { row.fields.push(("depot", "d0")) }
  }

  found = digest(rows)
  rank = found.finding_of(rows[100], rows[100].errors[0]) else panic("it's in the remainder")
  expect headlines(found)[rank] is some(:every_row(_))
  expect solid.all(n => found.finding_of(rows[n - 1], rows[n - 1].errors[0]) == rank)
  expect patterns_of(found).size == 2 and headlines(found).any(each => each is some(:only_in(_)))
}

type LongSize = Int where 1000 <= it <= 3200
type Step = Int where 2 <= it <= 20

test "a stretch that holds all of an error is named exactly, however long and thin it is" (
  size: LongSize,
  step: Step,
  percent_along: Percent,
  seed: u8,
) {
  // One row fails in each step of the stretch.
  var rng = random.new(Int(seed))
  start = 1 + (4000 - size) * percent_along / 100
  bad = List.filled_by(size / step, i => start + i * step + rng.below(step))
  expect summary(digest(rows_where(4000, n => bad.has(n))))
    == [(:only_in(stretch(bad[0], bad[bad.size - 1])), bad.size, 0)]
}
