// Says which errors a finding is about.

import ./paths
import ./rows { RowError }

// The errors that one fix would address.
pub data Problem { path_pattern: Text, cause: Text }

// Whether an error has this problem's cause and path pattern.
pub fn Problem.matches(self, error: RowError) -> Bool {
  error.cause == @cause and paths.path_pattern(error.path) == @path_pattern
}
