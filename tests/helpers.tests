import importdigest { Row, RowError }

// A row with an "invalid" error at each of the paths.
pub fn row(number: Int, paths: [Str]) -> Row {
  Row { number, errors: paths.map(path => RowError { path, cause: "invalid" }) }
}
