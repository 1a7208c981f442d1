// Says which errors a finding is about, and what a pattern claims.

import ./paths
import ./rows { Row, RowError }

// A set of rows.
pub type Scope =
  | all_rows
  | file(Text)
  | field(name: Text, value: Text)
  | stretch(file: Text, first: Int, last: Int)  // These are row numbers, and both are included.

pub fn Scope.includes(self, row: Row) -> Bool {
  claim result == is_inside(self, row)

  match self {
    :all_rows => true
    :file(file) => row.file == file
    :field(name, value) => row.fields.any(field => field.0 == name and field.1 == value)
    :stretch(file, first, last) => row.file == file and first <= row.number <= last
  }
}

// A statement about which rows have a problem's error.
pub type Pattern =
  | every_row(Scope)  // Every row in the scope has it.
  | only_in(Scope)    // No row outside the scope has it.

pub fn Pattern.scope(self) -> read Scope {
  match self {
    :every_row(scope) | :only_in(scope) => scope
  }
}

// The errors that one fix would address. They're those with this path pattern and cause, in the
// rows of the pattern's scope, apart from rows that other patterns of the same error account for.
pub data Problem {
  path_pattern: Text,
  cause: Text,
  pattern: Pattern? = none,
  excluded: List<Scope> = [],
}

// Whether an error has this problem's cause and path pattern.
pub fn Problem.matches(self, error: RowError) -> Bool {
  claim result == is_of_kind(error, @path_pattern, @cause)

  error.cause == @cause and paths.path_pattern(error.path) == @path_pattern
}

// Whether fixing this problem would address an error of a row.
pub fn Problem.covers(self, row: Row, error: RowError) -> Bool {
  claim result == describes(self, row, error)

  @matches(error) and @applies_to(row)
}

// Whether a row's matching errors belong to this problem, and not to another part of the same
// error.
internal fn Problem.applies_to(self, row: Row) -> Bool {
  claim result == is_about(self, row)

  @is_in_scope(row) and not @excluded.any(scope => scope.includes(row))
}

// Whether the pattern names a row. With no pattern, every row is in scope.
pub fn Problem.is_in_scope(self, row: Row) -> Bool {
  claim result == match @pattern {
    some(:every_row(scope) | :only_in(scope)) => is_inside(scope, row)
    none => true
  }

  if @pattern is some(pattern) { pattern.scope().includes(row) } else { true }
}

// Whether a row shows that the pattern isn't strictly true. Any matching error counts, whichever
// finding it's counted in.
pub fn Problem.is_contradicted_by(self, row: Row) -> Bool {
  claim result == (@pattern is some(pattern) and not is_true_of(self, pattern, row))

  match @pattern {
    some(:every_row(scope)) => scope.includes(row) and not row.errors.any(error => @matches(error))
    some(:only_in(scope)) => not scope.includes(row) and row.errors.any(error => @matches(error))
    none => false
  }
}

pub spec fn describes(problem: Problem, row: Row, error: RowError) -> Bool {
  is_of_kind(error, problem.path_pattern, problem.cause) and is_about(problem, row)
}

// Whether a row has an error which the problem describes.
pub spec fn blocks(problem: Problem, row: Row) -> Bool {
  any error in row.errors { describes(problem, row, error) }
}

pub spec fn rows_blocked(rows: [Row], problem: Problem) -> Int {
  rows.count(row => blocks(problem, row))
}

pub spec fn errors_described(rows: [Row], problem: Problem) -> Int {
  rows.sum(row => row.errors.count(error => describes(problem, row, error)))
}

// The rows in a problem's scope that have its error, whichever problem counts them.
pub spec fn failing_in_scope(rows: [Row], problem: Problem) -> Int {
  rows.count(
    row => problem.is_in_scope(row) and has_error(row, problem.path_pattern, problem.cause)
  )
}

pub spec fn is_of_kind(error: RowError, path_pattern: Str, cause: Str) -> Bool {
  error.cause == cause and paths.pattern_of(error.path) == path_pattern
}

pub spec fn has_error(row: Row, path_pattern: Str, cause: Str) -> Bool {
  any error in row.errors { is_of_kind(error, path_pattern, cause) }
}

pub spec fn is_about(problem: Problem, row: Row) -> Bool {
  is_named = match problem.pattern {
    some(:every_row(scope) | :only_in(scope)) => is_inside(scope, row)
    none => true
  }

  is_named and every scope in problem.excluded { not is_inside(scope, row) }
}

// What each pattern says about one row.
spec fn is_true_of(problem: Problem, pattern: Pattern, row: Row) -> Bool {
  is_failed = has_error(row, problem.path_pattern, problem.cause)
  match pattern {
    :every_row(scope) => if is_inside(scope, row) { is_failed } else { true }
    :only_in(scope) => if is_failed { is_inside(scope, row) } else { true }
  }
}

pub spec fn is_inside(scope: Scope, row: Row) -> Bool {
  match scope {
    :all_rows => true
    :file(file) => row.file == file
    :field(name, value) => row.fields.has((name, value))
    :stretch(file, first, last) =>
      row.file == file and not (row.number < first or row.number > last)
  }
}

// The rows that contradict a pattern follow from how many of its scope's rows have the error.
pub proof fn scope_adds_up(rows: [Row], problem: Problem) {
  spec contradicting = rows.count(row => problem.is_contradicted_by(row))

  claim if problem.pattern is none { contradicting == 0 }
  claim if problem.pattern is some(:only_in(_)) {
    failing_in_scope(rows, problem) + contradicting
      == rows.count(row => has_error(row, problem.path_pattern, problem.cause))
  }

  claim if problem.pattern is some(:every_row(_)) {
    failing_in_scope(rows, problem) + contradicting == rows.count(row => problem.is_in_scope(row))
  }
}
