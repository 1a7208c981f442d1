// Digests large sorted feeds with room for a pattern for each supplier. The search for field values
// to replace a stretch then has a great many sets to try.

import importdigest { Digest, Options, Row, RowError, digest }

const row_count = 200_000

fn timed_digest(name: Str, rows: [Row], max_patterns_per_error: Size = 1000) -> Digest {
  start = Clock.monotonic()
  found = digest(rows, Options { max_patterns_per_error })
  elapsed = Clock.monotonic() - start
  Console.print("{name}: {elapsed}")

  // Each takes a few seconds at most. This leaves room for a busy machine.
  check(elapsed < 20s, "the digest is quick")
  found
}

fn check(holds: Bool, what: Str) {
  if not holds { panic("expected that {what}") }
}

// Each 200 rows have their own supplier and account. All fail but two small ones.
fn broken_columns(paths: [Str]) -> List<Row> {
  List.filled_by(row_count, at => {
    passes = 100_000 <= at < 100_100 or at >= 199_900
    owner = if passes { "good {at / 200}" } else { "{at / 200}" }
    Row {
      number: at + 1,
      fields: [("supplier", owner), ("account", owner)],
      errors: if passes { [] } else { paths.map(path => RowError { path, cause: "missing" }) },
    }
  })
}

fn check_broken_columns() {
  sentence = "Every row (200,000 rows) has this error. Contradicted by 200 rows."
  one = timed_digest("one broken column", broken_columns(["price"]))
  check(one.findings.size == 1 and one.text().contains(sentence), "the whole column is blamed")

  three = timed_digest("three broken columns", broken_columns(["price", "date", "name"]))
  check(three.findings.size == 1 and three.text().contains(sentence), "whole columns are blamed")
  check(three.text().contains("3 problems together (599,400 errors in 199,800 rows)"), "they join")
}

// How a second field divides the suppliers' rows.
type Accounts = same | halves | overlapping | scattered

// The suppliers come in 40 blocks of 4,000 rows, and have about 400 rows each.
fn fields_of(number: Int, accounts: Accounts) -> List<(Text, Text)> {
  (block, nth) = (number / 4000, number % 4000)
  size = 400 + 2 * block
  account = match accounts {
    :same => nth / size
    :halves => nth / (size / 2)
    :overlapping => nth / 270
    :scattered => nth / size * 2 + nth % 2
  }

  [("supplier", "{block}-{nth / size}"), ("account", "{block}-{account}")]
}

// Why no set of values can take a stretch's place.
type Obstacle =
  | small_value   // The last supplier has 6 rows, which is too few if half of the others fail.
  | lucky_values  // They're all in a file that's nearly as bad.
  | no_room       // Each block has a stretch that needs a place.

fn row_of(number: Int, accounts: Accounts, obstacle: Obstacle) -> Row {
  is_in_stretch = match obstacle {
    :small_value => number < 160_006 and number != 80_000
    :lucky_values => number < 160_000 and number / 2000 != 41
    :no_room => number < 160_000 and number % 4000 < 2500 and number % 4000 != 1000
  }

  is_bad = is_in_stretch or (obstacle == :small_value and number > 160_020 and number % 2 == 0)
  Row {
    number,
    file: if obstacle == :lucky_values and number < 160_500 { "may.csv" } else { "june.csv" },
    fields: if is_in_stretch { fields_of(number, accounts) } else { [] },
    errors: if is_bad { [RowError { path: "price", cause: "missing" }] } else { [] },
  }
}

fn check_stretches_that_stay() {
  for obstacle in Obstacle.all {
    for accounts in Accounts.all {
      rows = List.filled_by(row_count, number => row_of(number, accounts, obstacle))
      room = if obstacle == :no_room { 42 } else { 1000 }
      found = timed_digest("{obstacle.name}, {accounts.name} accounts", rows, room)
      patterns = found.findings.filter_map(finding => finding.problems[0].problem.pattern)
      check(
        patterns.any(each => each is :every_row(_))
          and patterns.all(each => each.scope() is :stretch(_, _, _)),
        "the stretches stay",
      )
    }
  }
}

fn main() {
  check_stretches_that_stay()
  check_broken_columns()
}
