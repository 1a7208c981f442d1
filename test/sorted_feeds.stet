// Digests large sorted feeds with room for a pattern for each supplier. The search for field values
// to replace a stretch then has a great many sets to try.

import importdigest { Digest, Options, Row, RowError, digest }

const row_count = 200_000

fn timed_digest(name: Str, rows: [Row]) -> Digest {
  start = Clock.monotonic()
  found = digest(rows, Options { max_patterns_per_error: 1000 })
  elapsed = Clock.monotonic() - start
  Console.print("{name}: {elapsed}")

  // Each takes a few seconds at most. This leaves room for a busy machine.
  check(elapsed < 20s, "the digest is quick")
  found
}

fn check(holds: Bool, what: Str) {
  if not holds { panic("expected that {what}") }
}

// Each 200 rows have their own supplier and account. All fail but two small ones.
fn broken_columns(paths: [Str]) -> List<Row> {
  List.filled_by(row_count, at => {
    passes = 100_000 <= at < 100_100 or at >= 199_900
    owner = if passes { "good {at / 200}" } else { "{at / 200}" }
    Row {
      number: at + 1,
      fields: [("supplier", owner), ("account", owner)],
      errors: if passes { [] } else { paths.map(path => RowError { path, cause: "missing" }) },
    }
  })
}

fn check_broken_columns() {
  sentence = "Every row (200,000 rows) has this error. Contradicted by 200 rows."
  one = timed_digest("one broken column", broken_columns(["price"]))
  check(one.findings.size == 1 and one.text().contains(sentence), "the whole column is blamed")

  three = timed_digest("three broken columns", broken_columns(["price", "date", "name"]))
  check(three.findings.size == 1 and three.text().contains(sentence), "whole columns are blamed")
  check(three.text().contains("3 problems together (599,400 errors in 199,800 rows)"), "they join")
}

fn main() { check_broken_columns() }
