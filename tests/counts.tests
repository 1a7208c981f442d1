import importdigest { DuplicateRow, Options, Remainder, Row, RowError, digest }
import ./helpers { row }

test "errors are grouped by path pattern and cause" {
  missing = RowError { path: "items[0].price", cause: "missing" }
  found = digest([
    row(1, ["items[0].price", "items[1].price"]),
    row(2, []),
    row(3, ["items[7].price"]),
    Row { number: 4, errors: [missing] },
  ])

  expect (found.rows, found.failed_rows, found.errors) == (4, 3, 4)
  expect found.findings.all(finding => finding.problems[0].problem.path_pattern == "items[*].price")
  expect found.findings.map(finding => finding.problems[0].problem.cause) == ["invalid", "missing"]
  expect found.findings.map(finding => (finding.errors, finding.rows)) == [(3, 2), (1, 1)]
  expect found.remainder == Remainder { errors: 0, rows: 0 }
}

test "the problems that block the fewest rows go in the remainder" {
  rows = [row(1, ["a[0]", "a[1]", "a[2]", "d"]), row(2, ["c", "b"]), row(3, ["c", "b"])]
  found = digest(rows, Options { max_findings: 2, join_problems: false })
  expect found.findings.map(finding => finding.problems[0].problem.path_pattern) == ["b", "c"]
  expect found.remainder == Remainder { errors: 4, rows: 1 }
  expect digest(rows, Options { max_findings: 0 }).remainder == Remainder { errors: 8, rows: 3 }
}

test "causes are compared exactly, and ties go by path and then by cause" {
  kinds: List<(Text, Text)> = [("a", "x"), ("a", "x "), ("b", " x"), ("b", "X"), ("b", "x")]
  rows = List.filled_by(5, i => Row {
    number: -i,
    errors: [RowError { path: kinds[i].0, cause: kinds[i].1 }],
  })

  expect digest(rows).findings
      .map(finding => (finding.problems[0].problem.path_pattern, finding.problems[0].problem.cause))
    == kinds
}

test "an import with no errors has no findings" {
  expect digest([]).findings.is_empty()
  expect digest([row(1, []), row(2, [])]).findings.is_empty()
}

test "a row is refused if it's given twice, but files may share numbers" {
  expect digest([row(7, ["a"]), row(1, []), row(7, [])]) fails DuplicateRow { file: "", number: 7 }
  expect digest([Row { number: 7, file: "a" }, Row { number: 7, file: "b" }]).rows == 2
}

test "a refusal names the repeated row, whatever comes before or after it" {
  rows = [
    Row { file: "c", number: 7 },
    Row { file: "b", number: 7 },
    Row { file: "a", number: 7 },
    Row { file: "b", number: 1 },
    Row { file: "b", number: 7, fields: [("supplier", "Acme")] },
    Row { file: "b", number: 9 },
  ]

  start = each(0..6)
  expect digest(rows[start..] + rows[..start]) fails DuplicateRow { file: "b", number: 7 }
}

test "a refusal reads as one line" {
  expect "{DuplicateRow { file: "may.csv", number: 7 }}" == "row 7 of may.csv was given twice"
  expect "{DuplicateRow { file: "a\nb", number: 7 }}" == `row 7 of "a\x0ab" was given twice`
  expect "{DuplicateRow { file: "", number: 7 }}"
    == "row 7 was given twice (if rows come from several files, set each row's file)"
}

test "a row is freed only when all its errors are fixed" {
  rows = [
    row(1, ["a"]),
    row(2, ["a", "a"]),
    row(3, ["a", "b"]),
    row(4, ["a", "b", "c"]),
    row(5, ["b"]),
    row(6, []),
  ]

  found = digest(rows)
  expect found.findings.map(finding => finding.frees_alone) == [2, 1, 0]
  expect found.findings.map(finding => finding.frees_with_above) == [2, 4, 5]

  // Row 4 is still blocked by an error that's only in the remainder.
  short = digest(rows, Options { max_findings: 2 })
  expect short.findings.map(finding => finding.frees_with_above) == [2, 4]
}

test "problems that only free rows together still outrank a small one" {
  rows = [row(1, ["a", "b"]), row(2, ["a", "b"]), row(3, ["c"])]
  expect digest(rows).findings.map(finding => finding.frees_alone) == [2, 1]

  found = digest(rows, Options { join_problems: false })
  expect found.findings.map(finding => finding.problems[0].problem.path_pattern) == ["a", "b", "c"]
  expect found.findings.map(finding => finding.frees_alone) == [0, 0, 1]
  expect found.findings.map(finding => finding.frees_with_above) == [0, 2, 3]
}

test "examples are spread over a finding's rows, and keep the real path" {
  rows = List.filled_by(9, i => row(9 - i, ["name", "tags[{9 - i}]", "tags[0]"]))
  tags = digest(rows, Options { join_problems: false }).findings[1]
  expect tags.examples.map(example => example.number) == [1, 5, 9]
  expect tags.examples.map(example => example.error.path) == ["tags[1]", "tags[5]", "tags[9]"]

  max_examples = each(0, 1, 2, 9, 100)
  examples = digest(rows, Options { max_examples }).findings[0].examples
  expect Set.of(examples.map(example => example.number)).size == examples.size
  expect examples.size == min(max_examples, 9)
}
