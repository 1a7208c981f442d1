// Draws imports in which rows fail by chance, and counts how often the right scopes are blamed.

import importdigest { Pattern, Row, RowError, digest }
import random
import ./checks { check }

type Fields = List<(Text, Text)>

// Checks the patterns of 100 imports of 20,000 rows. At least 95 have to be right.
fn check_drawn_imports(
  what: Str,
  fields_of: fn(Int) -> Fields,
  percent_failing: fn(Int) -> Int,
  is_right: fn([Pattern]) -> Bool,
) {
  var right = 0, rows = List.filled_by(20_000, i => Row { number: i + 1, fields: fields_of(i + 1) })
  for seed in 0..100 {
    var rng = random.new(seed)
    for edit row in rows {
      is_bad = rng.below(100) < percent_failing(row.number)
      row.errors = if is_bad { [RowError { path: "price", cause: "missing" }] } else { [] }
    }

    problems = digest(rows).findings.flat_map(finding => finding.problems)
    if is_right(problems.filter_map(each => each.problem.pattern)) { right += 1 }
  }

  Console.print("{what}: {right} of 100")
  check(right >= 95, what)
}

fn blamed(field: Str, patterns: [Pattern]) -> List<Pattern> {
  patterns.filter(pattern => pattern.scope() is :field(name, _) and name == field)
}

fn products(count: Int, n: Int) -> Fields { [("supplier", "{n % 20}"), ("product", "{n % count}")] }

fn two_suppliers(percent: Int, n: Int) -> Int {
  if n % 20 < 2 { percent } else { 0 }
}

fn is_york(n: Int) -> Bool { n % 2000 == 5 and n <= 14_005 }

fn with_york(take fields: Fields, n: Int) -> Fields {
  if is_york(n) { fields.push(("depot", "York")) }
  fields
}

fn check_lucky_values() {
  check_drawn_imports(
    "no product of two bad suppliers is blamed",
    n => products(2000, n),
    n => two_suppliers(70, n),
    patterns => blamed("product", patterns).is_empty(),
  )
  check_drawn_imports(
    "no product of one bad supplier is blamed, among stray errors",
    n => products(2000, n),
    n => if n % 20 == 0 { 70 } else { 1 },
    patterns => blamed("product", patterns).is_empty(),
  )
  check_drawn_imports(
    "no order in a sorted feed is blamed",
    n => [("supplier", "{(n - 1) / 1000}"), ("order", "{(n - 1) / 10}")],
    n => if (n - 1) / 1000 is 2 | 17 { 50 } else { 0 },
    patterns => blamed("order", patterns).is_empty(),
  )
}

fn check_real_faults() {
  check_drawn_imports(
    "a bad depot is named beside two bad suppliers",
    n => with_york(products(2000, n), n),
    n => if is_york(n) { 100 } else { two_suppliers(70, n) },
    patterns => patterns.has(:every_row(:field("depot", "York"))),
  )
  check_drawn_imports(
    "a good supplier's bad product is named",
    n => products(2000, n),
    n => if n % 2000 == 7 { 100 } else { two_suppliers(70, n) },
    patterns => patterns.has(:every_row(:field("product", "7"))),
  )
  check_drawn_imports(
    "a product that's far worse than its bad supplier is named, and no other",
    n => products(200, n),
    n => if n % 200 == 0 { 100 } else { two_suppliers(30, n) },
    patterns => blamed("product", patterns) == [:every_row(:field("product", "0"))],
  )
}

fn main() {
  check_lucky_values()
  check_real_faults()
}
