// Condenses a flood of row errors from an import into a few ranked findings.

pub module

import ./problems
import ./report
import ./rows as input
import ./search

pub type Row = input.Row
pub type RowError = input.RowError
pub type DuplicateRow = input.DuplicateRow
pub type Problem = problems.Problem

pub data Options {
  max_findings: Size = 10,
  max_examples: Size = 3,  // For each finding.
}

pub data Example { file: Text, number: Int, error: RowError }

pub data Finding {
  problem: Problem,
  errors: Int,
  rows: Int,                // The rows that have one of those errors.
  frees_alone: Int,         // The failed rows that would pass if this were the only fix.
  frees_with_above: Int,    // The same, if the findings above this one were fixed too.
  examples: List<Example>,  // From different rows, spread from the first to the last.
}

// The errors that no finding counts, and the rows that have one.
pub data Remainder { errors: Int, rows: Int }

pub data Digest {
  rows: Int,
  failed_rows: Int,
  errors: Int,
  findings: List<Finding>,  // The one that blocks the most rows is first.
  remainder: Remainder,
}

pub Digest is Shown {
  fn text(self) -> Text { report.text(self) }
}

// Digests the results of an import. Pass the accepted rows too. They may come in any order.
pub fn digest(rows: [Row], options: Options = Options {}) -> Digest fails DuplicateRow {
  sorted = input.SortedRows.new(rows)
  ranked = search.largest_problems(sorted, options.max_findings)

  // For each error of each row, the rank of the finding that counts it. The remainder ranks last.
  ranks = rows.map(row => row.errors.map(error => rank_of(ranked, error)))

  Digest {
    rows: rows.size,
    failed_rows: rows.count(row => not row.errors.is_empty()),
    errors: rows.sum(row => row.errors.size),
    findings: List.filled_by(ranked.size, rank => Finding {
      problem: ranked[rank],
      errors: count_errors(ranks, rank),
      rows: count_rows(ranks, rank),
      frees_alone: count_freed(ranks, rank, rank),
      frees_with_above: count_freed(ranks, 0, rank),
      examples: pick_examples(sorted, ranks, rank, options.max_examples),
    }),
    remainder: Remainder {
      errors: count_errors(ranks, ranked.size),
      rows: count_rows(ranks, ranked.size),
    },
  }
}

fn rank_of(ranked: [Problem], error: RowError) -> Int {
  ranked.find_where(problem => problem.matches(error)) else ranked.size
}

fn count_errors(ranks: [List<Int>], rank: Int) -> Int {
  ranks.sum(row => row.count(each => each == rank))
}

fn count_rows(ranks: [List<Int>], rank: Int) -> Int { ranks.count(row => row.has(rank)) }

// Counts the rows that would be freed by fixing the findings from rank `first` to rank `last`.
fn count_freed(ranks: [List<Int>], first: Int, last: Int) -> Int {
  ranks.count(row => not row.is_empty() and row.all(rank => first <= rank <= last))
}

fn pick_examples(
  sorted: input.SortedRows,
  ranks: [List<Int>],
  rank: Int,
  max_examples: Size,
) -> List<Example> {
  indexes = sorted.order.filter(index => ranks[index].has(rank))
  count = min(max_examples, indexes.size)
  List.filled_by(count, nth => {
    index = indexes[if nth == 0 { 0 } else { nth * (indexes.size - 1) / (count - 1) }]
    row = sorted.rows[index]
    at = ranks[index].find(rank) else panic("the row was chosen for having this rank")
    Example { file: row.file, number: row.number, error: row.errors[at] }
  })
}
