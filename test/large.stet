// Digests large imports of the shapes that are most likely to be slow.

import importdigest { Digest, Options, Row, RowError }
import ./checks { check, timed_digest }

const row_count = 200_000

fn digest_of(
  name: Str,
  errors_of: fn(Int) -> List<RowError>,
  options: Options = Options {},
) -> Digest {
  // The rows come in reverse, and one field is different in each of them.
  rows = List.filled_by(row_count, index => {
    number = row_count - index
    fields: List<(Text, Text)> = [("supplier", "s{number % 40}"), ("sku", "{number}")]
    Row { number, fields, errors: errors_of(number) }
  })

  timed_digest(name, rows, options)
}

fn invalid(path: Str) -> RowError { RowError { path, cause: "invalid" } }

fn unknown(path: Str, value: Int) -> RowError { RowError { path, cause: "unknown {value}" } }

fn check_many_small_problems() {
  pairs = digest_of("two new errors in each row", n => [unknown("ean", n), unknown("sku", n)])
  report = pairs.text()
  check(report.count(". 2 problems together (2 errors in 1 row)\n") == 10, "ten pairs are shown")
  check(report.lines()[3] == "   ean: unknown 1 (1 error in 1 row)", "row 1's pair is first")
  check((pairs.remainder.errors, pairs.remainder.rows) == (399_980, 199_990), "the others remain")

  crowded = digest_of(
    "every problem in one row",
    n => List.filled_by(if n == 7 { row_count } else { 0 }, i => unknown("sku", i)),
  )
  check(crowded.findings.map(each => each.problems.size) == [row_count], "they all join")

  crossing = digest_of("every problem in one row, and in its own", n => {
    if n == 7 { List.filled_by(row_count, i => unknown("sku", i + 1)) } else { [unknown("sku", n)] }
  })

  check(crossing.findings.map(each => each.errors) == List.filled(10, 2), "none of them join")

  scoped = digest_of("many problems in one supplier", n => if n % 40 == 0 {
    [invalid("name")] + List.filled_by(40, i => unknown("c{i}", n / 40 % 500))
  } else {
    []
  })

  check(
    scoped.findings.map(each => (each.problems.size, each.rows)) == [(20_001, 5000)],
    "they join by their scope",
  )
}

fn known_skus(count: Size) -> Options {
  Options { known_errors: List.filled_by(count, i => ("sku", "unknown {i + 1}")) }
}

fn check_known_errors() {
  found = digest_of("20,000 known errors", n => [unknown("sku", n)], known_skus(20_000))
  report = found.text()
  check(report.lines()[2] == "1. sku: unknown 100000 (1 error in 1 row)", "a new error is first")
  check(
    report.ends_with("\nRemainder: 199,990 errors in 199,990 rows, including 20,000 known errors."),
    "the known errors are counted",
  )

  all_known = digest_of("every error known", n => [unknown("sku", n)], known_skus(row_count))
  check(
    all_known.findings.is_empty() and all_known.remainder.known_errors == row_count,
    "all are set aside",
  )
}

fn ten_columns(n: Int) -> List<RowError> { List.filled_by(10, i => invalid("items[{n % 9}].c{i}")) }

fn main() {
  joined = digest_of("joined columns", ten_columns)
  check(
    joined.findings.map(each => (each.problems.size, each.frees_alone)) == [(10, row_count)],
    "one finding frees every row",
  )

  columns = digest_of("broken columns", ten_columns, Options { join_problems: false })
  check(
    columns.findings.all(each => each.problems[0].problem.pattern == :every_row(:all_rows)),
    "all are whole columns",
  )
  check(
    columns.findings.map(each => each.frees_with_above) == List.filled(9, 0) + [row_count],
    "only the last fix frees rows",
  )

  unique = digest_of("no two alike", n => [RowError { path: "name", cause: "bad value {n}" }])
  check(unique.remainder.errors == row_count - 10, "all but ten are in the remainder")

  runs = digest_of("many short stretches", n => [invalid("c{(n - 1) / 8}")])
  check(
    runs.findings[0].problems[0].problem.pattern == :every_row(:stretch("", 1, 8)),
    "a short stretch is found",
  )

  one_row = digest_of(
    "one huge row",
    n => List.filled_by(if n == 7 { row_count } else { 0 }, i => invalid("items[{i}]")),
  )
  check(
    one_row.findings.map(each => (each.errors, each.frees_alone)) == [(row_count, 1)],
    "one row is freed",
  )

  check_many_small_problems()
  check_known_errors()
}
