import importdigest { Digest, Options, Remainder, Row, RowError, digest }
import ./helpers { problems_of, rows_with, summary }

const ean_is_known = Options { known_errors: [("ean", "missing")] }
const short = Options { ..ean_is_known, max_findings: 1, max_examples: 1 }

fn titles(found: Digest) -> List<Text> {
  problems_of(found).map(each => "{each.problem.path_pattern}: {each.problem.cause}")
}

fn nightly_feed() -> List<Row> {
  rows_with(1000, n => [
    ("ean", "missing", n <= 400),
    ("price", "not a number", 601 <= n <= 700),
    ("weight", "negative", n == 900),
  ])
}

fn two_items_each() -> List<Row> {
  rows_with(1000, n => [
    ("items[0].ean", "missing", n <= 600),
    ("items[1].ean", "missing", n <= 600),
  ])
}

test "a known error leaves its place to a new one, however often it's listed" {
  rows = nightly_feed()
  known_errors = List.filled(each(1, 2), ean_is_known.known_errors[0])
  found = digest(rows, Options { ..short, known_errors })
  expect titles(found) == ["price: not a number"]
  expect found.text() == """
    501 errors in 501 of 1,000 rows.

    1. price: not a number (100 errors in 100 rows)
       Every row from 601 to 700 (100 rows) has this error. Contradicted by 0 rows.
       Fixing this alone frees 100 rows.
       - row 601, price

    Remainder: 401 errors in 401 rows, including 400 known errors.
    """
  expect found.finding_of(rows[0], rows[0].errors[0]) is none
  expect found.finding_of(rows[600], rows[600].errors[0]) == 0
}

test "pairs that fit no error change nothing" {
  known_errors: List<(Text, Text)> = [("ean", "Missing"), ("sku", "missing")]
  found = digest(nightly_feed(), Options { ..short, known_errors })
  expect titles(found) == ["ean: missing"]
  expect found.text().ends_with("\nRemainder: 101 errors in 101 rows.")
  expect found == digest(nightly_feed(), Options { ..short, known_errors: [] })
}

test "both the path and the cause have to fit" {
  rows = rows_with(1000, n => [
    ("ean", "missing", n == 1),
    ("ean", "too long", n == 2),
    ("name", "missing", n == 3),
  ])

  found = digest(rows, ean_is_known)
  expect titles(found) == ["ean: too long", "name: missing"] and found.findings.size == 2
  expect found.text().ends_with("\nRemainder: 1 error in 1 row, including 1 known error.")
}

test "the path and the cause have to be those of one pair" {
  known_errors: List<(Text, Text)> = [
    ("ean", "negative"),
    ("weight", "missing"),
    ("missing", "ean"),
  ]
  expect digest(nightly_feed(), Options { known_errors }) == digest(nightly_feed())
}

test "a star in a pair fits every index" {
  found = digest(two_items_each(), Options { known_errors: [("items[*].ean", "missing")] })
  expect found.findings == []
  expect found.text() == """
    1,200 errors in 600 of 1,000 rows.

    Remainder: 1,200 errors in 600 rows, including 1,200 known errors.
    """
}

test "a pair's path is compared as it's written" {
  path = each("items[0].ean", "items.*.ean", "items[*]", "ean", "*", "")
  found = digest(two_items_each(), Options { known_errors: [(path, "missing")] })
  expect found == digest(two_items_each())
}

test "a year is an index, so a pair fits either every year or none" {
  rows = rows_with(100, n => [
    ("sales.2024", "missing", n % 2 == 1),
    ("sales.2025", "missing", n % 2 == 0),
  ])

  one_year = digest(rows, Options { known_errors: [("sales.2024", "missing")] })
  expect titles(one_year) == ["sales.*: missing"]
  expect summary(one_year) == [(:every_row(:all_rows), 100, 0)]
  expect one_year.text().ends_with("\nRemainder: 0 errors in 0 rows.")

  any_year = digest(rows, Options { known_errors: [("sales.*", "missing")] })
  expect any_year.findings == []
  expect any_year.text()
    .ends_with("\nRemainder: 100 errors in 100 rows, including 100 known errors.")
}

test "every problem of a known error is set aside" {
  rows = rows_with(1000, n => [
    ("ean", "missing", 101 <= n <= 200 or 501 <= n <= 600 or n == 950),
    ("name", "missing", n == 7),
  ])

  expect digest(rows).findings.map(each => each.rows) == [100, 100, 1, 1]
  found = digest(rows, ean_is_known)
  expect titles(found) == ["name: missing"]
  expect found.remainder == Remainder { errors: 201, rows: 201, known_errors: 201 }
}

test "other problems are joined as usual" {
  rows = rows_with(1000, n => [
    ("ean", "missing", n <= 400),
    ("date", "not a date", 601 <= n <= 700),
    ("price", "not a number", 601 <= n <= 700),
  ])

  join_problems = each(true, false)
  found = digest(rows, Options { ..ean_is_known, join_problems })
  expect titles(found) == ["date: not a date", "price: not a number"]
  expect found.findings.size == if join_problems { 1 } else { 2 }
  expect found.text().contains("1. 2 problems together (200 errors in 100 rows)") == join_problems
  expect found.remainder == Remainder { errors: 400, rows: 400, known_errors: 400 }
}

test "a known error doesn't bring other problems together" {
  rows = rows_with(1000, n => [
    ("ean", "missing", 1 <= n <= 100),
    ("date", "not a date", 1 <= n <= 92),
    ("price", "not a number", 9 <= n <= 100),
  ])

  expect digest(rows).findings.map(each => each.problems.size) == [3]
  expect digest(rows, ean_is_known).findings.map(each => each.problems.size) == [1, 1]
}

test "a row isn't freed while it has a known error, which is never its example" {
  rows =
    rows_with(1000, n => [("ean", "missing", n <= 400), ("price", "not a number", 371 <= n <= 470)])
  [finding] = digest(rows, ean_is_known).findings else panic("expected one finding")
  expect (finding.rows, finding.frees_alone, finding.frees_with_above) == (100, 70, 70)
  expect finding.examples[0].number == 371
  expect finding.examples[0].error == RowError { path: "price", cause: "not a number" }
}
