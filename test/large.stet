// Digests large imports of the shapes that are most likely to be slow.

import importdigest { Digest, Row, RowError, digest }

const row_count = 200_000

fn digest_of(name: Str, errors_of: fn(Int) -> List<RowError>) -> Digest {
  // The rows come in reverse, and one field is different in each of them.
  rows = List.filled_by(row_count, index => {
    number = row_count - index
    fields: List<(Text, Text)> = [("supplier", "s{number % 40}"), ("sku", "{number}")]
    Row { number, fields, errors: errors_of(number) }
  })

  start = Clock.monotonic()
  found = digest(rows)
  Console.print("{name}: {found.errors.with_commas()} errors in {Clock.monotonic() - start}")

  counted = found.findings.sum(finding => finding.errors) + found.remainder.errors
  check(counted == rows.sum(row => row.errors.size), "every error is counted once")
  found
}

fn check(holds: Bool, what: Str) {
  if not holds { panic("expected that {what}") }
}

fn invalid(path: Str) -> RowError { RowError { path, cause: "invalid" } }

fn main() {
  columns =
    digest_of("broken columns", n => List.filled_by(10, i => invalid("items[{n % 9}].c{i}")))
  check(
    columns.findings.all(each => each.problem.pattern == :every_row(:all_rows)),
    "all are whole columns",
  )
  check(
    columns.findings.map(each => each.frees_with_above) == List.filled(9, 0) + [row_count],
    "only the last fix frees rows",
  )

  unique = digest_of("no two alike", n => [RowError { path: "name", cause: "bad value {n}" }])
  check(unique.remainder.errors == row_count - 10, "all but ten are in the remainder")

  runs = digest_of("many short stretches", n => [invalid("c{(n - 1) / 8}")])
  check(
    runs.findings[0].problem.pattern == :every_row(:stretch("", 1, 8)),
    "a short stretch is found",
  )

  one_row = digest_of(
    "one huge row",
    n => List.filled_by(if n == 7 { row_count } else { 0 }, i => invalid("items[{i}]")),
  )
  check(
    one_row.findings.map(each => (each.errors, each.frees_alone)) == [(row_count, 1)],
    "one row is freed",
  )
}
