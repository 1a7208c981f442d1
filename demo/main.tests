import importdigest { Pattern }

test "the demo's four faults are each recognized" {
  set_time_limit(120s)
  found = digest(List.filled_by(20_000, index => validate(75_000 + index)))
  patterns: List<Pattern?> = [
    :every_row(:all_rows),
    :every_row(:stretch("products.csv", 81_200, 93_699)),
    :every_row(:field("supplier", "Acme")),
    :only_in(:field("supplier", "Corex")),
    none,
  ]

  expect found.findings.map(finding => finding.problems[0].problem.pattern) == patterns
}
