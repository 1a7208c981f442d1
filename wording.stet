// What the report has to say, for its claims. This ties each printed number to the digest's.

part of report

pub spec fn report_words(digest: Digest) -> [u8] {
  if digest.errors == 0 { return "No errors in " + amount(digest.rows, "row") + "." }
  paragraph_words(digest).join("\n\n")
}

spec fn paragraph_words(digest: Digest) -> List<List<u8>> {
  findings = range_list(0, digest.findings.size)
    .map(at => finding_words(at, digest.findings[at], digest.max_joined_shown))
  [summary_words(digest)] + findings + [remainder_words(digest.remainder)]
}

spec fn summary_words(digest: Digest) -> [u8] {
  failed = decimal_with_commas(digest.failed_rows)
  amount(digest.errors, "error") + " in " + failed + " of " + amount(digest.rows, "row") + "."
}

spec fn finding_words(rank: Int, finding: Finding, max_joined_shown: Size) -> [u8] {
  first = finding.problems.first() else return ""
  about_rows: List<List<u8>> = match first.problem.pattern {
    some(pattern) if first.shared_rows > 0 => [pattern_words(pattern, first), shared_words(first)]
    some(pattern) => [pattern_words(pattern, first)]
    none if first.problem.excluded.size > 0 => [
      "These are the rows left over from this error's patterns.",
    ]
    none => []
  }

  examples = finding.examples.map(example => example_words(example))
  problems = heading_words(rank, finding)
    + about_rows
    + joined_words(finding.problems[1..], max_joined_shown)
  (problems + [freed_words(rank, finding)] + examples).join("\n   ")
}

spec fn heading_words(rank: Int, finding: Finding) -> List<List<u8>> {
  first = finding.problems.first() else return []
  number = signed_decimal(rank + 1) + ". "
  own = title_words(first) + " (" + errors_in_rows(first.errors, first.rows) + ")"
  together = amount(finding.problems.size, "problem") + " together"
  totals = " (" + errors_in_rows(finding.errors, finding.rows) + ")"
  if finding.problems.size > 1 { [number + together + totals, own] } else { [number + own] }
}

spec fn joined_words(joined: [CountedProblem], max_shown: Size) -> List<List<u8>> {
  if joined.size <= max_shown { return joined.map(each => plus_words(each)) }
  more = amount(joined.size - max_shown, "more problem")
  their_errors = amount(joined[max_shown..].sum(each => each.errors), "error")
  joined[..max_shown].map(each => plus_words(each)) + ["+ " + more + " (" + their_errors + ")"]
}

spec fn plus_words(joined: CountedProblem) -> [u8] {
  start = "+ " + title_words(joined) + " (" + errors_in_rows(joined.errors, joined.rows)
  if joined.outside_rows <= 0 { return start + ")" }
  start + ", " + decimal_with_commas(joined.outside_rows) + " outside the first's)"
}

spec fn title_words(each: CountedProblem) -> [u8] {
  label_words(each.problem.path_pattern, each.problem.cause)
}

spec fn pattern_words(pattern: Pattern, first: CountedProblem) -> [u8] {
  size = " (" + amount(first.rows_in_scope, "row") + ")"
  against = " Contradicted by " + amount(first.contradicting_rows, "row") + "."
  match pattern {
    :every_row(scope) => "Every row" + scope_words(scope) + size + " has this error." + against
    :only_in(scope) => "Only rows" + scope_words(scope) + size + " have this error." + against
  }
}

spec fn shared_words(first: CountedProblem) -> [u8] {
  shared = decimal_with_commas(first.shared_rows)
  "Another pattern of this error counts " + shared + " of these rows."
}

spec fn scope_words(scope: Scope) -> [u8] {
  match scope {
    :all_rows => ""
    :file(file) => file_words(file)
    :field(name, value) => " whose " + printable_words(name) + " is \"" + value_words(value) + "\""
    :stretch(file, first, last) =>
      " from " + signed_decimal(first) + " to " + signed_decimal(last) + file_words(file)
  }
}

spec fn freed_words(rank: Int, finding: Finding) -> [u8] {
  in_all = " With the fixes above, " + decimal_with_commas(finding.frees_with_above) + " in all."
  start = if finding.problems.size == 1 {
    "Fixing this alone frees "
  } else {
    "Fixing these alone frees "
  }

  start + amount(finding.frees_alone, "row") + "." + if rank == 0 { "" } else { in_all }
}

spec fn example_words(example: Example) -> [u8] {
  place = "- row " + signed_decimal(example.number) + file_words(example.file)
  detail = label_words(example.error.path, example.error.message)
  if detail.size == 0 { place } else { place + ", " + detail }
}

spec fn remainder_words(remainder: Remainder) -> [u8] {
  start = "Remainder: " + errors_in_rows(remainder.errors, remainder.rows)
  if remainder.known_errors <= 0 { return start + "." }
  start + ", including " + amount(remainder.known_errors, "known error") + "."
}

spec fn label_words(path: Str, words: Str) -> [u8] {
  if path.size > 0 and words.size > 0 {
    printable_words(path) + ": " + printable_words(words)
  } else {
    printable_words(path) + printable_words(words)
  }
}

spec fn file_words(file: Str) -> [u8] {
  if file.size == 0 { "" } else { " of " + printable_words(file) }
}

spec fn errors_in_rows(error_count: Int, row_count: Int) -> [u8] {
  amount(error_count, "error") + " in " + amount(row_count, "row")
}

spec fn amount(count: Int, noun: [u8]) -> [u8] {
  decimal_with_commas(count) + " " + noun + if count == 1 { "" } else { "s" }
}

spec fn printable_words(raw: Str) -> [u8] { printable(raw).bytes }

spec fn value_words(value: Str) -> [u8] { double_quotes(value).bytes }
