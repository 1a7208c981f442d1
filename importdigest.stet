// Condenses a flood of row errors from an import into a few ranked findings.

pub module

import ./options as settings
import ./problems
import ./report
import ./rows as input
import ./search

pub type Row = input.Row
pub type RowError = input.RowError
pub type DuplicateRow = input.DuplicateRow
pub type Options = settings.Options
pub type Tolerance = settings.Tolerance
pub type Problem = problems.Problem
pub type Pattern = problems.Pattern
pub type Scope = problems.Scope

pub data Example { file: Text, number: Int, error: RowError }

pub data Finding {
  problem: Problem,
  errors: Int,
  rows: Int,                // The rows that have one of those errors.
  rows_in_scope: Int,       // The rows that the pattern names, or all rows if there's no pattern.
  contradicting_rows: Int,  // The rows that contradict the pattern, or 0 if there's none.
  frees_alone: Int,         // The failed rows that would pass if this were the only fix.
  frees_with_above: Int,    // The same, if the findings above this one were fixed too.
  examples: List<Example>,  // From different rows, spread from the first to the last.
}

// The errors that no finding counts, and the rows that have one.
pub data Remainder { errors: Int, rows: Int }

pub data Digest {
  rows: Int,
  failed_rows: Int,
  errors: Int,
  findings: List<Finding>,  // The one that blocks the most rows is first.
  remainder: Remainder,
}

pub Digest is Shown {
  fn text(self) -> Text { report.text(self) }
}

// Returns the index of the finding that counts an error of a row, or none if the remainder does.
pub fn Digest.finding_of(self, row: Row, error: RowError) -> Int? {
  @findings.find_where(finding => finding.problem.covers(row, error))
}

// Digests the results of an import. Pass the accepted rows too. They may come in any order.
pub fn digest(rows: [Row], options: Options = Options {}) -> Digest fails DuplicateRow {
  sorted = input.SortedRows.new(rows)
  ranked = search.largest_problems(sorted, options)

  // For each error of each row, the rank of the finding that counts it. The remainder ranks last.
  ranks = rows.map(row => row.errors.map(error => rank_of(ranked, row, error)))

  Digest {
    rows: rows.size,
    failed_rows: rows.count(row => not row.errors.is_empty()),
    errors: rows.sum(row => row.errors.size),
    findings: List.filled_by(ranked.size, rank => Finding {
      problem: ranked[rank],
      errors: count_errors(ranks, rank),
      rows: count_rows(ranks, rank),
      rows_in_scope: rows.count(row => ranked[rank].is_in_scope(row)),
      contradicting_rows: rows.count(row => ranked[rank].is_contradicted_by(row)),
      frees_alone: count_freed(ranks, rank, rank),
      frees_with_above: count_freed(ranks, 0, rank),
      examples: pick_examples(sorted, ranks, rank, options.max_examples),
    }),
    remainder: Remainder {
      errors: count_errors(ranks, ranked.size),
      rows: count_rows(ranks, ranked.size),
    },
  }
}

fn rank_of(ranked: [Problem], row: Row, error: RowError) -> Int {
  ranked.find_where(problem => problem.covers(row, error)) else ranked.size
}

fn count_errors(ranks: [List<Int>], rank: Int) -> Int {
  ranks.sum(row => row.count(each => each == rank))
}

fn count_rows(ranks: [List<Int>], rank: Int) -> Int { ranks.count(row => row.has(rank)) }

// Counts the rows that would be freed by fixing the findings from rank `first` to rank `last`.
fn count_freed(ranks: [List<Int>], first: Int, last: Int) -> Int {
  ranks.count(row => not row.is_empty() and row.all(rank => first <= rank <= last))
}

fn pick_examples(
  sorted: input.SortedRows,
  ranks: [List<Int>],
  rank: Int,
  max_examples: Size,
) -> List<Example> {
  indexes = sorted.order.filter(index => ranks[index].has(rank))
  count = min(max_examples, indexes.size)
  List.filled_by(count, nth => {
    index = indexes[if nth == 0 { 0 } else { nth * (indexes.size - 1) / (count - 1) }]
    row = sorted.rows[index]
    at = ranks[index].find(rank) else panic("the row was chosen for having this rank")
    Example { file: row.file, number: row.number, error: row.errors[at] }
  })
}
