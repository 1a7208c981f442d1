// Plants faults in generated imports. A real one has to be named, and luck mustn't be.

import importdigest { Digest, Options, Pattern, Row, Scope, digest }
import random
import ./helpers { is_spread, rows_where, supplier, with_suppliers }

const roomy = Options { max_findings: 100, max_patterns_per_error: 100 }

fn patterns_of(found: Digest) -> List<Pattern> {
  found.findings.filter_map(finding => finding.problem.pattern)
}

type SupplierCount = Int where 10 <= it <= 50
type CommonPercent = Int where 40 <= it <= 70

test "the rows of a blamed scope are no evidence against any other" (
  is_file: Bool,
  suppliers: SupplierCount,
  percent: CommonPercent,
  seed: u8,
) {
  // Nine rows in ten are in the bad scope, and the others fail at random.
  var rng = random.new(Int(seed))
  rows = rows_where(3000, n => {
    if n % 10 == 0 { rng.below(100) < percent } else { is_spread(n / 10 + n % 10, 91, 100) }
  })

  others = with_suppliers(rows.filter(row => row.number % 10 == 0), n => 1 + n / 10 % suppliers)
  bad = rows.filter(row => row.number % 10 != 0).map(row => {
    if is_file { Row { ..row, file: "bad" } } else { Row { ..row, fields: [("supplier", "s0")] } }
  })

  bad_scope: Scope = if is_file { :file("bad") } else { supplier(0) }
  blamed_alone = patterns_of(digest(others, roomy))
  expect patterns_of(digest(bad + others, roomy)).filter(pattern => not blamed_alone.has(pattern))
    == [:every_row(bad_scope)]
}

type HighPercent = Int where 70 <= it <= 85
type PatchSize = Int where 200 <= it <= 500
type Percent = Int where 0 <= it <= 100

test "a run that luck would give a bad patch isn't a stretch, wherever in the patch it is" (
  percent: HighPercent,
  size: PatchSize,
  percent_along: Percent,
) {
  // A patch of this size has a run this long about once.
  run = (F64(size).ln() / -(F64(percent) / 100.0).ln()).to_int_clamped(1, size)
  first = 1000 + (size - run) * percent_along / 100
  rows = rows_where(4000, n => {
    is_in_patch = 1000 <= n < 1000 + size or n > 4000 - size
    first <= n < first + run or (is_in_patch and is_spread(n, percent, 100))
  })

  expect patterns_of(digest(rows, roomy)).all(pattern => pattern is :only_in(_))
}
