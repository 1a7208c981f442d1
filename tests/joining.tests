import importdigest { Digest, Options, Remainder, Row, digest }
import ./helpers { row, rows_with, stretch, summary, supplier, with_suppliers }

// Each finding's paths, with the rows that a problem has outside the first's, as in "a b+4, c".
fn outline(found: Digest) -> Text {
  findings = found.findings.map(finding => {
    paths = finding.problems.map(each => {
      outside = if each.outside_rows == 0 { "" } else { "+{each.outside_rows}" }
      "{each.problem.path_pattern}{outside}"
    })

    paths.join(" ")
  })

  findings.join(", ")
}

// Each finding's errors and rows, and what it frees alone and with those above.
fn totals(found: Digest) -> List<(Int, Int, Int, Int)> {
  found.findings.map(each => (each.errors, each.rows, each.frees_alone, each.frees_with_above))
}

fn bad_stretch() -> List<Row> {
  rows_with(1000, n => [
    ("date", "not a date", 601 <= n <= 700),
    ("weight", "negative", 601 <= n <= 700 and n % 2 == 0),
    ("price", "not a number", 605 <= n <= 702),
    ("name", "missing", n == 2 or n % 10 == 5),
  ])
}

test "problems that strike the same rows are one finding" {
  found = digest(bad_stretch(), Options { max_examples: 2 })
  expect found.text() == """
    349 errors in 193 of 1,000 rows.

    1. 3 problems together (248 errors in 102 rows)
       date: not a date (100 errors in 100 rows)
       Every row from 601 to 700 (100 rows) has this error. Contradicted by 0 rows.
       + price: not a number (98 errors in 98 rows, 2 outside the first's)
       + weight: negative (50 errors in 50 rows)
       Fixing these alone frees 92 rows.
       - row 601, date
       - row 702, price

    2. name: missing (101 errors in 101 rows)
       Fixing this alone frees 91 rows. With the fixes above, 193 in all.
       - row 2, name
       - row 995, name

    Remainder: 0 errors in 0 rows.
    """
  expect found.findings[0].problems[2].problem.pattern == :only_in(stretch(602, 700))
}

test "joining can be turned off" {
  found = digest(bad_stretch(), Options { join_problems: false })
  expect outline(found) == "name, date, price, weight"
}

test "max_findings counts findings, and the data keeps the problems that aren't printed" {
  found = digest(bad_stretch(), Options { max_findings: 1, max_joined_shown: 1 })
  expect outline(found) == "date price+2 weight"
  expect found.text().contains("2 outside the first's)\n   + 1 more problem (50 errors)\n")
  expect found.remainder == Remainder { errors: 101, rows: 101 }
}

test "shifted columns don't hide a bad supplier" {
  rows = rows_with(1000, n => {
    shifted: List<(Text, Text, Bool)> =
      List.filled_by(14, i => ("c{(i + 1).zero_pad(2)}", "wrong type", 201 <= n <= 500))
    shifted + [("price", "not a number", n % 4 == 0)]
  })

  found = digest(with_suppliers(rows, n => Int(n % 4 != 0)))
  expect totals(found) == [(4200, 300, 225, 225), (250, 250, 175, 475)]
  expect found.findings[1].problems.map(each => each.problem.pattern) == [:every_row(supplier(0))]
  expect found.remainder == Remainder { errors: 0, rows: 0 }

  lines = found.text().lines().map(line => Text(line.trim()))
  expect lines[2] == "1. 14 problems together (4,200 errors in 300 rows)"
  expect lines[3] == "c01: wrong type (300 errors in 300 rows)"
  expect lines[5..15]
    == List.filled_by(10, i => "+ c{(i + 2).zero_pad(2)}: wrong type (300 errors in 300 rows)")
  expect lines[15] == "+ 3 more problems (900 errors)"
}

// The outline for errors in three ranges of rows, of which a's is from 101 to 200.
fn outline_of_ranges(b: (Int, Int), c: (Int, Int) = (0, 0), options: Options = Options {}) -> Text {
  rows = rows_with(1000, n => [
    ("a", "bad", 101 <= n <= 200),
    ("b", "bad", b.0 <= n <= b.1),
    ("c", "bad", c.0 <= n <= c.1),
  ])

  outline(digest(rows, options))
}

test "a problem joins up to exactly the tolerance" {
  expect outline_of_ranges((111, 200)) == "a b"
  expect outline_of_ranges((112, 200)) == "a, b"
  expect outline_of_ranges((101, 200), (102, 200), Options { tolerance_percent: 0 }) == "a b, c"
}

test "a problem has to match a finding's first problem, and joins the earliest that it does" {
  expect outline_of_ranges((105, 204), (109, 208)) == "a b+4, c"
  expect outline_of_ranges((107, 206), (106, 205)) == "a c+5, b"
}

test "a shared scope only joins problems if the first one fills it" {
  has_no_name = each(false, true)
  rows = rows_with(1000, n => [
    ("price", "not a number", n % 8 == 0),
    ("date", "not a date", n % 8 == 4),
    ("name", "missing", has_no_name and n % 4 == 0),
  ])

  found = digest(with_suppliers(rows, n => Int(n % 4 != 0)))
  if has_no_name {
    expect outline(found) == "name date price"
    expect totals(found) == [(500, 250, 250, 250)]
  } else {
    expect outline(found) == "date, price"
    expect summary(found) == [(:only_in(supplier(0)), 125, 0), (:only_in(supplier(0)), 125, 0)]
  }
}

test "one part of an error can join without the others" {
  bare = rows_with(1000, n => [
    ("price", "not a number", n % 4 == 0 or 601 <= n <= 700),
    ("date", "not a date", n % 4 == 0),
  ])

  rows = with_suppliers(bare, n => Int(n % 4 != 0))
  found = digest(rows)
  expect outline(found) == "date price, price"
  expect totals(found) == [(500, 250, 250, 250), (75, 75, 75, 325)]
  rest = found.findings[1].problems[0]
  expect rest.problem.pattern == :every_row(stretch(601, 699)) and rest.shared_rows == 24
  expect found.finding_of(rows[603], rows[603].errors[0]) == 0
  expect found.finding_of(rows[604], rows[604].errors[0]) == 1
}

test "problems join however few their rows, and go into the remainder together" {
  rows = [row(1, ["b", "c"]), row(2, ["z", "a"]), row(3, [])]
  expect outline(digest(rows)) == "a z, b c"

  short = digest(rows, Options { max_findings: 1 })
  expect outline(short) == "a z" and short.remainder == Remainder { errors: 2, rows: 1 }
  expect short.findings[0].examples.map(example => example.error.path) == ["z"]
}
