import importdigest { Options, Row, RowError, digest }
import ./helpers { row }

test "a digest reads as a short report" {
  price = RowError { path: "items[2].price", cause: "not a number", message: "found 'ten'" }
  ragged = RowError { path: "", cause: "too few cells" }
  rows = [
    Row { file: "may.csv", number: 1200, errors: [price] },
    Row { file: "may.csv", number: 1201, errors: [price, ragged] },
    row(3, ["name"]),
    row(4, []),
  ]

  expect digest(rows, Options { max_findings: 2 }).text() == """
    4 errors in 3 of 4 rows.

    1. items[*].price: not a number (2 errors in 2 rows)
       Fixing this alone frees 1 row.
       - row 1200 of may.csv, items[2].price: found 'ten'
       - row 1201 of may.csv, items[2].price: found 'ten'

    2. too few cells (1 error in 1 row)
       Fixing this alone frees 0 rows. With the fixes above, 2 in all.
       - row 1201 of may.csv

    Remainder: 1 error in 1 row.
    """
}

test "a clean import takes one line" {
  expect "{digest(List.filled_by(1000, i => row(i, [])))}" == "No errors in 1,000 rows."
}

test "imported text can't forge a line, control the terminal or flood the report" {
  error = RowError { path: "a\nb", cause: "\u{1b}[2J", message: "é".repeat(5000) }
  lines = digest([Row { number: 1, file: "x\ry", errors: [error] }])
    .text()
    .lines()
    .map(line => Text(line))
  expect lines[2] == `1. a\u{a}b: \u{1b}[2J (1 error in 1 row)`
  expect lines[4] == `   - row 1 of x\u{d}y, a\u{a}b: ` + "é".repeat(100) + "…"
}
