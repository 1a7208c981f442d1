// Finds the ranges of rows in which a group's errors gather.

import ./chance { Tally }
import ./options { Options }
import ./patterns { Candidate, Errors }
import ./rows { SortedRows }

// Fewer neighbors than this on each side would say too little about the local error rate.
const min_neighbors = 100

// The first and last hits of a stretch, as indexes into the group's hits.
type Span { first: Int, last: Int }

// Returns the best stretch at each of several densities, since the real one's isn't known.
pub fn candidates(
  rows: SortedRows,
  errors: Errors,
  options: Options,
  category_count: Int,
) -> List<Candidate> {
  if errors.open.hits == 0 { return [] }

  var spans = List<Span>()
  for miss_cost in miss_costs(errors.open, options) {
    if best_span(rows, errors, miss_cost) is some(span) { spans.push_unique(span) }
  }

  spans
    .filter(span => stands_out_nearby(rows.count(), errors.hits, span))
    .map(span => candidate(rows, errors, span, category_count))
    .filter(each => each.open_hits >= options.min_pattern_rows)
}

// At the first cost, a stretch breaks even when it's just within the tolerance. The others let it
// be ever thinner, down to the error's overall rate.
fn miss_costs(open: Tally, options: Options) -> List<F64> {
  percent = F64(options.tolerance_percent)
  var costs: List<F64> = [
    if percent == 0.0 { F64(open.rows()) } else { (100.0 - percent) / percent },
  ]
  rows_per_hit = open.rows() / open.hits
  var misses_per_hit = 1
  while misses_per_hit <= rows_per_hit {
    decreases rows_per_hit - misses_per_hit

    costs.push(1.0 / F64(misses_per_hit))
    misses_per_hit *= 4
  }

  costs
}

// Finds the span with the highest score, where an open hit scores 1 and a row without the error
// loses `miss_cost`. This is Kadane's algorithm, stepping from hit to hit. A span stays in one
// file.
fn best_span(rows: SortedRows, errors: Errors, miss_cost: F64) -> Span? {
  var best: Span? = none, best_score = 0.0, first = 0, score = 0.0
  for at, position in errors.hits {
    if at > 0 {
      previous = errors.hits[at - 1]
      score -= miss_cost * F64(position - previous - 1)
      if rows.at(previous).file != rows.at(position).file { score = 0.0 }
    }

    if score <= 0.0 { (first, score) = (at, 0.0) }
    if errors.is_open[at] { score += 1.0 }
    if score > best_score { (best, best_score) = (Span { first, last: at }, score) }
  }

  best
}

// Where most rows fail, long runs of failures happen by luck, though they'd look remarkable against
// the whole import. So a stretch has to be worse than its neighbors too.
fn stands_out_nearby(row_count: Size, hits: [Int], span: Span) -> Bool {
  inside = tally(hits, span)
  reach = max(inside.rows(), min_neighbors)
  start = max(hits[span.first] - reach, 0)
  end = min(hits[span.last] + 1 + reach, row_count)
  nearby_hits =
    hits.partition_point(hit => hit < end) - hits.partition_point(hit => hit < start) - inside.hits
  nearby = Tally { hits: nearby_hits, misses: end - start - inside.rows() - nearby_hits }
  chance.evidence(inside, nearby, F64(row_count)) > 0.0
}

fn tally(hits: [Int], span: Span) -> Tally {
  count = span.last - span.first + 1
  Tally { hits: count, misses: hits[span.last] - hits[span.first] + 1 - count }
}

fn candidate(rows: SortedRows, errors: Errors, span: Span, category_count: Int) -> Candidate {
  first = rows.at(errors.hits[span.first])
  last = rows.at(errors.hits[span.last])
  all = tally(errors.hits, span)
  open_hits = errors.is_open[span.first..span.last + 1].count(is_open => is_open)
  part = Tally { hits: open_hits, misses: all.misses }

  // Every pair of rows was tried, and the categories too. So a category with the same rows has
  // better evidence, however many there are.
  tried = F64(rows.count()) * F64(rows.count()) / 2.0 + F64(category_count)
  Candidate {
    scope: :stretch(first.file, first.number, last.number),
    all,
    open_hits,
    evidence: chance.evidence(part, errors.open_outside(part), tried),
  }
}
