// Writes a digest for a person to read.

part wording

import ./importdigest { CountedProblem, Digest, Example, Finding, Pattern, Remainder, Scope }

// Imported data can hold anything, and one huge cell shouldn't bury the report.
const max_shown_bytes = 200

pub fn text(digest: Digest) -> Text {
  claim result == report_words(digest)

  if digest.errors == 0 { return "No errors in {rows(digest.rows)}." }

  var paragraphs: List<Text> = [
    "{errors(digest.errors)} in {digest.failed_rows.with_commas()} of {rows(digest.rows)}.",
  ]

  for rank, finding in digest.findings {
    invariant paragraphs.size == rank + 1 and paragraphs[0] == summary_words(digest)
    invariant every at in 0..rank {
      paragraphs[at + 1] == finding_words(at, digest.findings[at], digest.max_joined_shown)
    }

    paragraphs.push(finding_text(rank, finding, digest.max_joined_shown))
  }

  paragraphs.push(remainder_text(digest.remainder))
  prove paragraphs == paragraph_words(digest)
  paragraphs.join("\n\n")
}

fn finding_text(rank: Int, finding: Finding, max_joined_shown: Size) -> Text {
  claim result == finding_words(rank, finding, max_joined_shown)

  first = finding.problems[0]
  var lines = heading_lines(rank, finding)
  if first.problem.pattern is some(pattern) {
    lines.push(pattern_text(pattern, first))
    if first.shared_rows > 0 { lines.push(shared_text(first)) }
  } else if not first.problem.excluded.is_empty() {
    lines.push("These are the rows left over from this error's patterns.")
  }

  lines += joined_lines(finding.problems[1..], max_joined_shown)
  lines.push(freed_text(rank, finding))
  for example in finding.examples { lines.push(example_text(example)) }
  lines.join("\n   ")
}

fn heading_lines(rank: Int, finding: Finding) -> List<Text> {
  claim result == heading_words(rank, finding)

  first = finding.problems[0]
  heading = "{title(first)} ({errors(first.errors)} in {rows(first.rows)})"
  if finding.problems.size == 1 { return ["{rank + 1}. {heading}"] }

  together = "{counted(finding.problems.size, "problem")} together"
  ["{rank + 1}. {together} ({errors(finding.errors)} in {rows(finding.rows)})", heading]
}

fn joined_lines(joined: [CountedProblem], max_shown: Size) -> List<Text> {
  claim result == joined_words(joined, max_shown)

  var lines = joined.first_items(max_shown).map(each => joined_text(each))
  others = joined[lines.size..]
  if not others.is_empty() {
    lines.push(
      "+ {counted(others.size, "more problem")} ({errors(others.sum(each => each.errors))})"
    )
  }

  lines
}

fn joined_text(joined: CountedProblem) -> Text {
  claim result == plus_words(joined)

  outside = if joined.outside_rows > 0 {
    ", {joined.outside_rows.with_commas()} outside the first's"
  } else {
    ""
  }

  "+ {title(joined)} ({errors(joined.errors)} in {rows(joined.rows)}{outside})"
}

fn title(each: CountedProblem) -> Text { labeled(each.problem.path_pattern, each.problem.cause) }

fn pattern_text(pattern: Pattern, first: CountedProblem) -> Text {
  claim result == pattern_words(pattern, first)

  size = rows(first.rows_in_scope)
  statement = match pattern {
    :every_row(scope) => "Every row{scope_text(scope)} ({size}) has this error."
    :only_in(scope) => "Only rows{scope_text(scope)} ({size}) have this error."
  }

  "{statement} Contradicted by {rows(first.contradicting_rows)}."
}

// The words that follow "row" or "rows".
fn scope_text(scope: Scope) -> Text {
  claim result == scope_words(scope)

  match scope {
    :all_rows => ""
    :file(file) => of_file(file)
    :field(name, value) => " whose {printable(name)} is \"{double_quotes(value)}\""
    :stretch(file, first, last) => " from {first} to {last}{of_file(file)}"
  }
}

fn shared_text(first: CountedProblem) -> Text {
  claim result == shared_words(first)

  "Another pattern of this error counts {first.shared_rows.with_commas()} of these rows."
}

fn freed_text(rank: Int, finding: Finding) -> Text {
  claim result == freed_words(rank, finding)

  subject = if finding.problems.size == 1 { "this" } else { "these" }
  alone = "Fixing {subject} alone frees {rows(finding.frees_alone)}."
  if rank == 0 { return alone }
  "{alone} With the fixes above, {finding.frees_with_above.with_commas()} in all."
}

fn example_text(example: Example) -> Text {
  claim result == example_words(example)

  place = "row {example.number}{of_file(example.file)}"
  detail = labeled(example.error.path, example.error.message)
  if detail.is_empty() { "- {place}" } else { "- {place}, {detail}" }
}

fn remainder_text(remainder: Remainder) -> Text {
  claim result == remainder_words(remainder)

  totals = "Remainder: {errors(remainder.errors)} in {rows(remainder.rows)}"
  if remainder.known_errors > 0 {
    "{totals}, including {counted(remainder.known_errors, "known error")}."
  } else {
    "{totals}."
  }
}

// Joins a path to what's said about it. Either may be empty.
fn labeled(path: Str, words: Str) -> Text {
  colon = if path.is_empty() or words.is_empty() { "" } else { ": " }
  "{printable(path)}{colon}{printable(words)}"
}

fn of_file(file: Str) -> Text {
  if file.is_empty() { "" } else { " of {printable(file)}" }
}

fn rows(count: Int) -> Text { counted(count, "row") }

fn errors(count: Int) -> Text { counted(count, "error") }

fn counted(count: Int, noun: Str) -> Text {
  claim result == amount(count, noun)

  if count == 1 { "1 {noun}" } else { "{count.with_commas()} {noun}s" }
}

// Makes a field's value printable, and doubles each double quote in it.
fn double_quotes(value: Str) -> Text {
  // It can't end the quotation, and a reader of CSV would get the value back.
  claim undouble_quotes(result.bytes) is some(read_back) and read_back == printable(value).bytes
  claim is_harmless(result)

  shown = printable(value)
  var doubled = ""
  for char in shown.chars {
    invariant is_harmless(doubled) and is_harmless(_rest)
    invariant undouble_quotes(doubled.bytes) is some(read_back)
      and read_back + _rest.bytes == shown.bytes

    spec before = doubled.bytes
    doubled.push_char(char)
    if char == '"' { doubled.push_char(char) }
    proof reads_plain_text(doubled.bytes[before.size..])
    proof reads_in_turn(before, doubled.bytes[before.size..])
  }

  doubled
}

// Reads two double quotes as one. It's none if there's one alone, which would end a quotation.
spec fn undouble_quotes(text: [u8]) -> List<u8>? {
  first = text.first() else return some([])
  if first != '"' { return [first] + (try undouble_quotes(text[1..])) }
  if text.size < 2 or text[1] != '"' { return none }
  [first] + (try undouble_quotes(text[2..]))
}

proof fn reads_plain_text(text: [u8]) {
  claim if not text.has('"') {
    undouble_quotes(text) is some(read_back) and read_back == text
  }

  if text.size > 0 { reads_plain_text(text[1..]) }
}

proof fn reads_in_turn(front: [u8], back: [u8]) {
  claim if undouble_quotes(front) is some(first) and undouble_quotes(back) is some(second) {
    undouble_quotes(front + back) is some(both) and both == first + second
  }

  if front.size > 0 { reads_in_turn(front[1..], back) }
  if front.size > 1 { reads_in_turn(front[2..], back) }
}

// Shortens the caller's text, and escapes what could forge a line or control a terminal.
fn printable(raw: Str) -> Text {
  claim never panics
  claim is_harmless(result)
  claim if raw.size <= 200 and is_harmless(raw) { result == raw }

  var shown = ""
  for char in raw.first_bytes(max_shown_bytes).chars {
    invariant is_harmless(shown)
    invariant if raw.size <= 200 and is_harmless(raw) {
      shown + _rest == raw and is_harmless(_rest)
    }

    if char.is_unsafe_to_print() {
      shown.add("\\u\{{Int(char).hex(1)}}")
    } else {
      shown.push_char(char)
    }
  }

  if raw.size > max_shown_bytes { shown.add("…") }
  shown
}

spec fn is_harmless(text: Str) -> Bool {
  every char in text.chars { not char.is_unsafe_to_print() }
}
