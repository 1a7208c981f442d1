// What a caller can tune.

// From a half up, a pattern could be wrong as often as it's right.
pub type Tolerance = Int where 0 <= it < 50

pub data Options {
  max_findings: Size = 10,
  max_examples: Size = 3,             // For each finding.
  max_patterns_per_error: Size = 3,   // So that one error can't fill the digest.
  min_pattern_rows: Size = 5,         // A pattern has to account for this many rows.
  tolerance_percent: Tolerance = 10,  // How many of the rows it speaks of may contradict a pattern.
  join_problems: Bool = true,         // Whether problems that strike the same rows share a finding.
  max_joined_shown: Size = 10,        // For each finding. The report sums up its other problems.

  // The path patterns and causes of errors to leave in the remainder, such as ("ean", "missing").
  known_errors: List<(Text, Text)> = [],
}

// Whether so few rows contradict a statement that it may be claimed.
internal fn Options.tolerates(self, contradicting: Int, agreeing: Int) -> Bool {
  contradicting * 100 <= @tolerance_percent * (contradicting + agreeing)
}
