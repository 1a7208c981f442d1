// Looks for the patterns that account for one group of errors.

import ./options { Options }
import ./problems { Pattern }

// The hits are the positions of the rows that have the error.
pub fn whole_column(row_count: Size, hits: [Int], options: Options) -> Pattern? {
  holds = options.tolerates(row_count - hits.size, hits.size)
  if holds and hits.size >= options.min_pattern_rows { :every_row(:all_rows) } else { none }
}
