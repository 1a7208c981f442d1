// Digests large sorted feeds with room for a pattern for each supplier. The search for field values
// to replace a stretch then has a great many sets to try.

import importdigest { Options, Row, RowError }
import ./checks { check, timed_digest }

const row_count = 200_000
const roomy = Options { max_patterns_per_error: 1000 }

fn missing(path: Str) -> RowError { RowError { path, cause: "missing" } }

// A feed that's sorted by each of its fields, in which the last 40,000 rows pass.
fn sorted_feed(value_sizes: [Int], is_bad: fn(Int) -> Bool) -> List<Row> {
  List.filled_by(row_count, number => Row {
    number,
    fields: value_sizes.map(size => ("per {size}", "{number / size}")),
    errors: if number < 160_000 and is_bad(number) { [missing("price")] } else { [] },
  })
}

fn check_large_values() {
  options = Options { max_findings: 100, max_patterns_per_error: 100 }
  suppliers =
    timed_digest("38 bad suppliers", sorted_feed([4000], n => n / 4000 % 20 != 10), options)
  check(
    suppliers.findings.map(each => (each.rows, each.problems[0].contradicting_rows))
      == List.filled(38, (4000, 0)),
    "each supplier is named",
  )

  // Every value is bad enough to blame, and no set of them is much better than the stretch.
  rows = sorted_feed([7001, 9001, 11_003, 13_001, 17_011], n => n % 20 != 10)
  overlapping = timed_digest("many overlapping values", rows, options)
  check(
    overlapping.findings.map(each => each.problems[0].problem.pattern)
      == [:every_row(:stretch("", 0, 159_999))],
    "the stretch stays",
  )
}

// Each 200 rows have their own supplier and account. All fail but two small ones.
fn broken_columns(paths: [Str]) -> List<Row> {
  List.filled_by(row_count, at => {
    passes = 100_000 <= at < 100_100 or at >= 199_900
    owner = if passes { "good {at / 200}" } else { "{at / 200}" }
    Row {
      number: at + 1,
      fields: [("supplier", owner), ("account", owner)],
      errors: if passes { [] } else { paths.map(path => missing(path)) },
    }
  })
}

fn check_broken_columns() {
  sentence = "Every row (200,000 rows) has this error. Contradicted by 200 rows."
  one = timed_digest("one broken column", broken_columns(["price"]), roomy)
  check(one.findings.size == 1 and one.text().contains(sentence), "the whole column is blamed")

  three = timed_digest("three broken columns", broken_columns(["price", "date", "name"]), roomy)
  check(three.findings.size == 1 and three.text().contains(sentence), "whole columns are blamed")
  check(three.text().contains("3 problems together (599,400 errors in 199,800 rows)"), "they join")
}

// How a second field divides the suppliers' rows.
type Accounts = same | halves | overlapping | scattered

// The suppliers come in 40 blocks of 4,000 rows, and have about 400 rows each.
fn fields_of(number: Int, accounts: Accounts) -> List<(Text, Text)> {
  (block, nth) = (number / 4000, number % 4000)
  size = 400 + 2 * block
  account = match accounts {
    :same => nth / size
    :halves => nth / (size / 2)
    :overlapping => nth / 270
    :scattered => nth / size * 2 + nth % 2
  }

  [("supplier", "{block}-{nth / size}"), ("account", "{block}-{account}")]
}

// Why no set of values can take a stretch's place.
type Obstacle =
  | small_value   // The last supplier has 6 rows, which is too few if half of the others fail.
  | lucky_values  // They're all in a file that's nearly as bad.
  | no_room       // Each block has a stretch that needs a place.

fn row_of(number: Int, accounts: Accounts, obstacle: Obstacle) -> Row {
  is_in_stretch = match obstacle {
    :small_value => number < 160_006 and number != 80_000
    :lucky_values => number < 160_000 and number / 2000 != 41
    :no_room => number < 160_000 and number % 4000 < 2500 and number % 4000 != 1000
  }

  is_bad = is_in_stretch or (obstacle == :small_value and number > 160_020 and number % 2 == 0)
  Row {
    number,
    file: if obstacle == :lucky_values and number < 160_500 { "may.csv" } else { "june.csv" },
    fields: if is_in_stretch { fields_of(number, accounts) } else { [] },
    errors: if is_bad { [missing("price")] } else { [] },
  }
}

fn check_stretches_that_stay() {
  for obstacle in Obstacle.all {
    for accounts in Accounts.all {
      rows = List.filled_by(row_count, number => row_of(number, accounts, obstacle))
      options = if obstacle == :no_room { Options { max_patterns_per_error: 42 } } else { roomy }
      found = timed_digest("{obstacle.name}, {accounts.name} accounts", rows, options)
      patterns = found.findings.filter_map(finding => finding.problems[0].problem.pattern)
      check(
        patterns.any(each => each is :every_row(_))
          and patterns.all(each => each.scope() is :stretch(_, _, _)),
        "the stretches stay",
      )
    }
  }
}

fn main() {
  check_large_values()
  check_broken_columns()
  check_stretches_that_stay()
}
