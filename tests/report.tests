import importdigest {
  CountedProblem, Digest, Finding, Options, Pattern, Problem, Remainder, Row, RowError, digest,
}
import ./helpers { headlines, row, rows_where, with_fields }

test "a digest reads as a short report" {
  price = RowError { path: "items[2].price", cause: "not a number", message: "found 'ten'" }
  ragged = RowError { path: "", cause: "too few cells" }
  rows = [
    Row { file: "may.csv", number: 1200, errors: [price] },
    Row { file: "may.csv", number: 1201, errors: [price, ragged] },
    row(3, ["name"]),
    row(4, []),
  ]

  expect digest(rows, Options { max_findings: 2 }).text() == """
    4 errors in 3 of 4 rows.

    1. items[*].price: not a number (2 errors in 2 rows)
       Fixing this alone frees 1 row.
       - row 1200 of may.csv, items[2].price: found 'ten'
       - row 1201 of may.csv, items[2].price: found 'ten'

    2. too few cells (1 error in 1 row)
       Fixing this alone frees 0 rows. With the fixes above, 2 in all.
       - row 1201 of may.csv

    Remainder: 1 error in 1 row.
    """
}

test "a clean import takes one line" {
  expect "{digest(List.filled_by(1000, i => row(i, [])))}" == "No errors in 1,000 rows."
}

test "imported text can't forge a line, control the terminal or flood the report" {
  error = RowError { path: "a\nb", cause: "\u{1b}[2J", message: "é".repeat(5000) }
  lines = digest([Row { number: 1, file: "x\ry", errors: [error] }])
    .text()
    .lines()
    .map(line => Text(line))
  expect lines[2] == `1. a\u{a}b: \u{1b}[2J (1 error in 1 row)`
  expect lines[4] == `   - row 1 of x\u{d}y, a\u{a}b: ` + "é".repeat(100) + "…"
}

// No two of its numbers are alike, so one that's printed in another's place shows.
fn finding_from(base: Int, pattern: Pattern?) -> Finding {
  counted = CountedProblem {
    problem: Problem { path_pattern: "price", cause: "invalid", pattern },
    errors: base + 310,
    rows: base + 200,
    rows_in_scope: base + 430,
    contradicting_rows: base + 7,
  }

  Finding {
    problems: [counted],
    errors: counted.errors,
    rows: counted.rows,
    frees_alone: base + 50,
    frees_with_above: base + 160,
    examples: [],
  }
}

fn digest_with(findings: [Finding], max_joined_shown: Size = 10) -> Digest {
  remainder = Remainder { errors: 6_001, rows: 5_002 }
  Digest {
    rows: 90_000,
    failed_rows: 70_000,
    errors: 80_000,
    findings,
    remainder,
    max_joined_shown,
  }
}

test "each number is printed in its own place" {
  var leftover = finding_from(3000, none)
  leftover.problems[0].problem.excluded.push(:file("may.csv"))
  findings = [
    finding_from(1000, :every_row(:file("may.csv"))),
    finding_from(2000, :only_in(:field("supplier", "Acme"))),
    leftover,
  ]

  expect digest_with(findings).text() == """
    80,000 errors in 70,000 of 90,000 rows.

    1. price: invalid (1,310 errors in 1,200 rows)
       Every row of may.csv (1,430 rows) has this error. Contradicted by 1,007 rows.
       Fixing this alone frees 1,050 rows.

    2. price: invalid (2,310 errors in 2,200 rows)
       Only rows whose supplier is "Acme" (2,430 rows) have this error. Contradicted by 2,007 rows.
       Fixing this alone frees 2,050 rows. With the fixes above, 2,160 in all.

    3. price: invalid (3,310 errors in 3,200 rows)
       These are the rows left over from this error's patterns.
       Fixing this alone frees 3,050 rows. With the fixes above, 3,160 in all.

    Remainder: 6,001 errors in 5,002 rows.
    """
}

test "shared rows get a line straight after the pattern's" {
  (shared_rows, shown): (Int, Text) = each((1, "1"), (12_345, "12,345"))
  pattern: Pattern = each(:every_row(:file("may.csv")), :only_in(:file("may.csv")))
  var finding = finding_from(0, pattern)
  var expected = digest_with([finding]).text().lines().map(line => Text(line))
  expected.insert(4, "   Another pattern of this error counts {shown} of these rows.")
  finding.problems[0].shared_rows = shared_rows
  expect digest_with([finding]).text() == expected.join("\n")
}

fn joined(path_pattern: Str, errors: Int, rows: Int, outside_rows: Int) -> CountedProblem {
  CountedProblem {
    problem: Problem { path_pattern, cause: "missing", pattern: :only_in(:file("june.csv")) },
    errors,
    rows,
    rows_in_scope: 9_999,
    contradicting_rows: 99,
    shared_rows: 9,
    outside_rows,
  }
}

test "a joined finding gives its totals, its first problem in full, and a line for each other" {
  var finding = Finding {
    ..finding_from(1000, :every_row(:file("may.csv"))),
    errors: 4_444,
    rows: 3_333,
  }

  finding.problems[0].shared_rows = 23
  finding.problems += [joined("name", 2_500, 2_400, 1_100), joined("", 1, 1, 0)]
  var leftover = Finding { ..finding_from(0, none), errors: 311, rows: 201 }
  leftover.problems[0].problem.excluded.push(:file("may.csv"))
  leftover.problems.push(joined("date", 1, 1, 1))

  expect digest_with([finding, leftover]).text() == """
    80,000 errors in 70,000 of 90,000 rows.

    1. 3 problems together (4,444 errors in 3,333 rows)
       price: invalid (1,310 errors in 1,200 rows)
       Every row of may.csv (1,430 rows) has this error. Contradicted by 1,007 rows.
       Another pattern of this error counts 23 of these rows.
       + name: missing (2,500 errors in 2,400 rows, 1,100 outside the first's)
       + missing (1 error in 1 row)
       Fixing these alone frees 1,050 rows.

    2. 2 problems together (311 errors in 201 rows)
       price: invalid (310 errors in 200 rows)
       These are the rows left over from this error's patterns.
       + date: missing (1 error in 1 row, 1 outside the first's)
       Fixing these alone frees 50 rows. With the fixes above, 160 in all.

    Remainder: 6,001 errors in 5,002 rows.
    """
}

test "one line sums up the problems after max_joined_shown" {
  (max_shown, summed_up): (Size, Text) = each(
    (0, "   + 1,200 more problems (2,399 errors)\n"),
    (1198, "   + 2 more problems (3 errors)\n"),
    (1199, "   + 1 more problem (1 error)\n"),
    (1200, "   + date: missing (1 error in 1 row)\n"),
    (1201, "   + date: missing (1 error in 1 row)\n"),
  )

  var finding = finding_from(0, none)
  finding.problems += List.filled(1199, joined("name", 2, 1, 0)) + [joined("date", 1, 1, 0)]
  expect digest_with([finding], max_shown)
    .text()
    .contains(
      "1. 1,201 problems together (310 errors in 200 rows)\n"
        + "   price: invalid (310 errors in 200 rows)\n"
        + "   + name: missing (2 errors in 1 row)\n".repeat(min(max_shown, 1199))
        + summed_up
        + "   Fixing these"
    )
}

test "errors are reported even if no finding is shown" {
  expect digest([row(1, ["a", "b"]), row(2, [])], Options { max_findings: 0 }).text()
    == "2 errors in 1 of 2 rows.\n\nRemainder: 2 errors in 1 row."
}

test "a pattern's sentence names its whole scope" {
  (scope, words): (importdigest.Scope, Text) = each(
    (:all_rows, ""),
    (:file("may.csv"), " of may.csv"),
    (:field("supplier", "Acme"), ` whose supplier is "Acme"`),
    (:field("supplier", ""), ` whose supplier is ""`),
    (:stretch("", -3, 1200), " from -3 to 1200"),
    (:stretch("may.csv", 601, 700), " from 601 to 700 of may.csv"),
  )

  expect digest_with([finding_from(0, :every_row(scope))]).text().lines()[3]
    == "   Every row{words} (430 rows) has this error. Contradicted by 7 rows."
  expect digest_with([finding_from(0, :only_in(scope))]).text().lines()[3]
    == "   Only rows{words} (430 rows) have this error. Contradicted by 7 rows."
}

// The report of a digest that has the given text in all eleven places where a caller's is printed.
fn report_quoting(text: Str) -> Text {
  var findings: List<Finding> = [
    finding_from(0, :every_row(:file(text))),
    finding_from(0, :every_row(:field(text, text))),
    finding_from(0, :only_in(:stretch(text, 1, 9))),
  ]

  findings[0].problems[0].problem.path_pattern = text
  findings[0].problems[0].problem.cause = text
  findings[1].problems.push(findings[0].problems[0])
  error = RowError { path: text, cause: text, message: text }
  findings[0].examples.push(importdigest.Example { file: text, number: 1, error })
  digest_with(findings).text()
}

test "each of the caller's texts is escaped, and cut at 200 bytes" {
  (raw, shown): (Text, Text) = each(
    ("a\n\t\u{1b}[2J\u{7f}", `a\u{a}\u{9}\u{1b}[2J\u{7f}`),
    ("\u{85}\u{2028}\u{202e}é", `\u{85}\u{2028}\u{202e}é`),
    ("x".repeat(200), "x".repeat(200)),
    ("x".repeat(201), "x".repeat(200) + "…"),
    ("x".repeat(199) + "é", "x".repeat(199) + "…"),
    ("\n".repeat(201), `\u{a}`.repeat(200) + "…"),
  )

  expect report_quoting("@").count("@") == 11
  expect report_quoting(raw) == report_quoting("@").replace("@", shown)
}

test "the digest's data keeps the caller's texts whole" {
  long = "a\n".repeat(300)
  error = RowError { path: long, cause: long, message: long }
  finding = digest([Row { number: 1, file: long, errors: [error] }]).findings[0]
  expect finding.problems[0].problem == Problem { path_pattern: long, cause: long }
  expect finding.examples == [importdigest.Example { file: long, number: 1, error }]
}

test "an example's path and message are printed as they were given" {
  (path, message, shown): (Text, Text, Text) = each(
    ("tags", "found a, b, ", ", tags: found a, b, "),
    ("city, ", "", ", city, "),
    ("", "too short", ", too short"),
    ("", "", ""),
  )

  found = digest([Row { number: 1, errors: [RowError { path, cause: "invalid", message }] }])
  expect found.text().lines()[4] == "   - row 1{shown}"
}

test "a double quote in a field's value is printed twice, after any cut" {
  (value, shown): (Text, Text) = each(
    (`A" or "B`, `"A"" or ""B"`),
    (`27" monitors`, `"27"" monitors"`),
    ("x".repeat(199) + `"y`, `"` + "x".repeat(199) + `""…"`),
  )

  rows = rows_where(1000, n => n % 4 == 0)
  found = digest(with_fields(rows, n => [("supplier", if n % 4 == 0 { value } else { "Bolt" })]))
  expect found.text().lines()[3]
    == "   Every row whose supplier is {shown} (250 rows) has this error. Contradicted by 0 rows."
  expect headlines(found)[0] == :every_row(:field("supplier", value))
}

test "double quotes in the caller's other texts are printed as they were given" {
  text = each(`hosts["a"]`, `found "x"`)
  value = text.replace(`"`, `""`)
  expect report_quoting(text)
    == report_quoting("@").replace(`"@"`, "\"{value}\"").replace("@", text)
}
