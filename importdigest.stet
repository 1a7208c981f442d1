// Condenses a flood of row errors from an import into a few ranked findings.

pub module

import ./counts
import ./groups { is_known }
import ./joining
import ./options as settings
import ./problems
import ./report
import ./row_sets
import ./rows as input
import ./scope_rows { ScopeRows }
import ./search

pub type Row = input.Row
pub type RowError = input.RowError
pub type DuplicateRow = input.DuplicateRow
pub type Options = settings.Options
pub type Tolerance = settings.Tolerance
pub type Problem = problems.Problem
pub type Pattern = problems.Pattern
pub type Scope = problems.Scope

pub data Example { file: Text, number: Int, error: RowError }

// One problem of a finding. Its counts are its own, whichever problems it's joined with.
pub data CountedProblem {
  problem: Problem,
  errors: Int,
  rows: Int,                // The rows that have one of those errors.
  rows_in_scope: Int,       // The rows that the pattern names, or all rows if there's no pattern.
  contradicting_rows: Int,  // The rows that contradict the pattern, or 0 if there's none.
  shared_rows: Int = 0,     // The rows in its scope whose error another pattern counts.
  outside_rows: Int = 0,    // Its rows that aren't those of the finding's first problem.
}

pub data Finding {
  problems: List<CountedProblem>,  // At least one, in the order that they joined.
  errors: Int,                     // The errors of all its problems.
  rows: Int,                       // The rows that have one of those errors.
  frees_alone: Int,                // The failed rows that would pass if only these were fixed.
  frees_with_above: Int,           // The same, if the findings above this one were fixed too.
  examples: List<Example>,         // From different rows, spread from the first to the last.
}

// The errors that no finding counts, and the rows that have one.
pub data Remainder {
  errors: Int,
  rows: Int,
  known_errors: Int = 0,  // How many of its errors fit a pair in the option `known_errors`.
}

pub data Digest {
  rows: Int,
  failed_rows: Int,
  errors: Int,
  findings: List<Finding>,  // The one that blocks the most rows is first.
  remainder: Remainder,
  max_joined_shown: Size,  // From the options, for printing.
}

pub Digest is Shown {
  fn text(self) -> Text {
    claim result == report.report_words(self)

    report.text(self)
  }
}

// Returns the index of the finding that counts an error of a row, or none if the remainder does.
pub fn Digest.finding_of(self, row: Row, error: RowError) -> Int? {
  claim (result else @findings.size) == counts.rank_of(fixes_of(self), row, error)

  @findings.find_where(finding => finding.problems.any(each => each.problem.covers(row, error)))
}

// Digests the results of an import. Pass the accepted rows too. They may come in any order.
pub fn digest(rows: [Row], options: Options = Options {}) -> Digest fails DuplicateRow {
  claim fails == input.has_duplicate(rows)
  claim if fails DuplicateRow { file, number } { input.is_repeated(rows, file, number) }
  claim if succeeds { is_exact(result, rows) }
  claim if succeeds { result.max_joined_shown == options.max_joined_shown }

  // No error is lost, or counted twice.
  claim if succeeds {
    result.findings.sum(finding => finding.errors) + result.remainder.errors
      == rows.sum(row => row.errors.size)
  }

  // Every known error is in the remainder, which says exactly how many there are.
  claim if succeeds {
    every row in rows {
      every error in row.errors {
        if is_known(error, options.known_errors) {
          counts.rank_of(fixes_of(result), row, error) == result.findings.size
        }
      }
    }
  }

  claim if succeeds {
    result.remainder.known_errors
      == rows.sum(row => row.errors.count(error => is_known(error, options.known_errors)))
      <= result.remainder.errors
  }

  // No new error is hidden in the remainder while there's room for another finding.
  claim if succeeds and result.findings.size < options.max_findings {
    result.remainder.errors == result.remainder.known_errors
  }

  // Joining neither loses nor doubles a problem's errors, and never makes it look smaller.
  claim if succeeds {
    every finding in result.findings { adds_up(finding) }
  }

  // No row of a pattern's scope goes missing from its problem.
  claim if succeeds {
    every finding in result.findings {
      every counted in finding.problems { accounts_for_scope(counted, rows) }
    }
  }

  // No fix promises a row that an error in the remainder still blocks.
  claim if succeeds {
    every finding in result.findings {
      finding.frees_alone <= finding.frees_with_above <= result.failed_rows - result.remainder.rows
    }
  }

  // All the problems are joined by the rule, and the findings are the largest results, in order.
  claim if succeeds and input.SortedRows.new(rows) returns sorted_rows {
    all_leads = search.ranked_leads(sorted_rows, options)
    all_bundles =
      joining.ranked_bundles(all_leads, search.scopes_of(sorted_rows, all_leads), options)
    is_top_of(result.findings, all_bundles, all_leads, options.max_findings)
      and joining.has_each_once(joining.members_of(all_bundles), all_leads.size)
      and joining.follows_rule(joining.members_of(all_bundles), all_leads, rows, options)
  }

  claim if succeeds {
    every i, finding in result.findings {
      finding.rows > 0 and every j in 0..i { result.findings[j].rows >= finding.rows }
    }
  }

  // No two problems describe the same error.
  claim if succeeds { counts.are_disjoint(fixes_of(result), rows) }

  // A finding has as many examples as it may, and they're real.
  claim if succeeds {
    every rank, finding in result.findings {
      finding.examples.size == min(options.max_examples, finding.rows)
        and are_examples_of(finding.examples, rows, fixes_of(result), rank)
    }
  }

  sorted = input.SortedRows.new(rows)
  leads = search.ranked_leads(sorted, options)
  scopes = search.scopes_of(sorted, leads)
  bundles = joining.ranked_bundles(leads, scopes, options)
  ranked = bundles.first_items(options.max_findings)
    .map(bundle => bundle.members.map(member => leads[member].problem))
  prove every rank, fix in ranked { fix == joining.fix_of(leads, bundles[rank].members) }
  proof joining.bundles_are_disjoint(ranked, joining.members_of(bundles), leads, rows)
  proof joining.known_errors_remain(
    ranked,
    joining.members_of(bundles),
    leads,
    rows,
    error => is_known(error, options.known_errors),
  )
  prove every rank, fix in ranked {
    counts.rows_at(rows, ranked, rank) == counts.rows_addressed(rows, fix)
  } by {
    counts.disjoint_fix_counts_all(rows, ranked, rank)
  }

  ranks = counts.Ranks.new(rows, ranked)
  findings = List.filled_by(ranked.size, rank => Finding {
    problems: count_problems(bundles[rank].members, leads, scopes),
    errors: ranks.count_errors(rank),
    rows: ranks.count_rows(rank),
    frees_alone: ranks.count_freed(rank, rank),
    frees_with_above: ranks.count_freed(0, rank),
    examples: pick_examples(sorted, ranks, rank, options.max_examples),
  })

  prove findings.map(finding => finding.problems.map(each => each.problem)) == ranked
  prove is_top_of(findings, bundles, leads, options.max_findings)
  prove every rank, finding in findings { adds_up(finding) } by {
    counts.disjoint_fix_counts_all(rows, ranked, rank)
    problems_add_up(finding, rows)
  }

  proof counts.all_ranks_add_up(rows, ranked, findings.map(finding => finding.errors))
  prove every rank, finding in findings {
    finding.frees_alone
      <= finding.frees_with_above
      <= rows.count(row => row.errors.size > 0) - counts.rows_at(rows, ranked, ranked.size)
  } by {
    counts.blocked_rows_stay(rows, ranked, rank)
  }

  Digest {
    rows: rows.size,
    failed_rows: rows.count(row => row.errors.size > 0),
    errors: rows.sum(row => row.errors.size),
    findings,
    remainder: Remainder {
      errors: ranks.count_errors(ranked.size),
      rows: ranks.count_rows(ranked.size),
      known_errors: groups.count_known(rows, options.known_errors),
    },
    max_joined_shown: options.max_joined_shown,
  }
}

fn count_problems(members: [Int], leads: [search.Lead], scopes: ScopeRows) -> List<CountedProblem> {
  proved require search.are_counted(leads, scopes.rows)
  claim result.map(each => each.problem) == joining.fix_of(leads, members)
  claim have_own_counts(result, scopes.rows.rows)
  claim every counted in result { accounts_for_scope(counted, scopes.rows.rows) }

  members.map(member => count_problem(leads[member], leads[members[0]], scopes))
}

fn count_problem(lead: search.Lead, first: search.Lead, scopes: ScopeRows) -> CountedProblem {
  spec rows = scopes.rows

  proved require search.is_counted(lead, rows)
    and search.is_counted(first, rows)
    and lead.hits.size > 0
  claim result.problem == lead.problem and has_own_counts(result, first.problem, rows.rows)
  claim accounts_for_scope(result, rows.rows)

  proof problems.scope_adds_up(rows.rows, lead.problem)
  proof joining.outside_counts_rows(
    lead.hits,
    first.hits,
    rows,
    row => problems.blocks(lead.problem, row),
    row => problems.blocks(first.problem, row),
  )
  pattern = lead.problem.pattern
  rows_in_scope = scopes.count(pattern?.scope() else :all_rows)
  prove rows_in_scope == rows.rows.count(row => lead.problem.is_in_scope(row))
  CountedProblem {
    problem: lead.problem,
    errors: lead.errors,
    rows: lead.hits.size,
    rows_in_scope,
    contradicting_rows: match pattern {
      some(:every_row(_)) => rows_in_scope - lead.failing_in_scope
      some(:only_in(_)) => lead.failing_anywhere - lead.failing_in_scope
      none => 0
    },
    shared_rows: if pattern is none { 0 } else { lead.failing_in_scope - lead.hits.size },
    outside_rows: row_sets.count_outside(lead.hits, first.hits, lead.hits.size),
  }
}

fn pick_examples(
  sorted: input.SortedRows,
  ranks: counts.Ranks,
  rank: Int,
  max_examples: Size,
) -> List<Example> {
  proved require identical(sorted.rows, ranks.rows)
  claim result.size == min(max_examples, counts.rows_at(ranks.rows, ranks.fixes, rank))
  claim are_examples_of(result, ranks.rows, ranks.fixes, rank)

  indexes = sorted.order.filter(index => ranks.by_row[index].has(rank))
  prove indexes.size == range_list(0, ranks.rows.size).count(index => ranks.by_row[index].has(rank))
  prove indexes.size == ranks.by_row.count(each => each.has(rank))
  prove indexes.size == counts.rows_at(ranks.rows, ranks.fixes, rank)
  count = min(max_examples, indexes.size)
  List.filled_by(count, nth => {
    index = indexes[if nth == 0 { 0 } else { nth * (indexes.size - 1) / (count - 1) }]
    row = sorted.rows[index]
    at = ranks.by_row[index].find(rank) else panic("the row was chosen for having this rank")
    Example { file: row.file, number: row.number, error: row.errors[at] }
  })
}

spec fn fixes_of(found: Digest) -> List<counts.Fix> {
  found.findings.map(finding => finding.problems.map(each => each.problem))
}

spec fn is_top_of(
  findings: [Finding],
  bundles: [joining.Bundle],
  leads: [search.Lead],
  max_findings: Int,
) -> Bool {
  findings.size == min(max_findings, bundles.size) and every rank, finding in findings {
    finding.rows == bundles[rank].rows
      and finding.problems.map(each => each.problem) == joining.fix_of(leads, bundles[rank].members)
  }
}

spec fn adds_up(finding: Finding) -> Bool {
  finding.problems.size > 0
    and finding.errors == finding.problems.sum(each => each.errors)
    and every each in finding.problems { 0 < each.rows <= finding.rows }
}

// Whether each example is a real error that's counted at this rank, from a later row than the last.
spec fn are_examples_of(examples: [Example], rows: [Row], ranked: [counts.Fix], rank: Int) -> Bool {
  every example in examples {
    any row in rows {
      row.file == example.file
        and row.number == example.number
        and row.errors.has(example.error)
        and counts.rank_of(ranked, row, example.error) == rank
    }
  }
    and every i in 1..examples.size {
      input.is_earlier(
        examples[i - 1].file,
        examples[i - 1].number,
        examples[i].file,
        examples[i].number,
      )
    }
}

// Whether the rows of a pattern's scope that have its error are each either counted or shared. The
// other rows of an `every_row` scope are those that contradict it.
spec fn accounts_for_scope(counted: CountedProblem, rows: [Row]) -> Bool {
  pattern = counted.problem.pattern else return counted.shared_rows == 0
  counted.rows + counted.shared_rows == problems.failing_in_scope(rows, counted.problem)
    and if pattern is :every_row(_) {
      counted.rows + counted.shared_rows + counted.contradicting_rows == counted.rows_in_scope
    }
}

// Whether every number in a digest is true of the rows.
spec fn is_exact(found: Digest, rows: [Row]) -> Bool {
  ranked = fixes_of(found)
  found.rows == rows.size
    and found.failed_rows == rows.count(row => row.errors.size > 0)
    and found.errors == rows.sum(row => row.errors.size)
    and found.remainder.errors == counts.errors_at(rows, ranked, ranked.size)
    and found.remainder.rows == counts.rows_at(rows, ranked, ranked.size)
    and every rank, finding in found.findings {
      finding.errors == counts.errors_at(rows, ranked, rank)
        and finding.rows == counts.rows_at(rows, ranked, rank)
        and finding.frees_alone == counts.rows_freed(rows, ranked, rank, rank)
        and finding.frees_with_above == counts.rows_freed(rows, ranked, 0, rank)
        and have_own_counts(finding.problems, rows)
    }
}

spec fn have_own_counts(joined: [CountedProblem], rows: [Row]) -> Bool {
  every counted in joined { has_own_counts(counted, joined[0].problem, rows) }
}

spec fn has_own_counts(counted: CountedProblem, first: Problem, rows: [Row]) -> Bool {
  counted.errors == problems.errors_described(rows, counted.problem)
    and 0 < counted.rows == problems.rows_blocked(rows, counted.problem)
    and counted.rows_in_scope == rows.count(row => counted.problem.is_in_scope(row))
    and counted.contradicting_rows == rows.count(row => counted.problem.is_contradicted_by(row))
    and counted.outside_rows == rows.count(
      row => problems.blocks(counted.problem, row) and not problems.blocks(first, row)
    )
}

proof fn problems_add_up(finding: Finding, rows: [Row]) {
  spec fix = finding.problems.map(each => each.problem)

  require have_own_counts(finding.problems, rows) and counts.has_no_overlap(fix, rows)
  require finding.errors == counts.errors_addressed(rows, fix)
  require 0 < finding.rows == counts.rows_addressed(rows, fix)

  claim adds_up(finding)

  counts.fix_adds_up(rows, fix)
  prove every nth, each in finding.problems {
    each.rows == problems.rows_blocked(rows, fix[nth]) <= finding.rows
  }
}
