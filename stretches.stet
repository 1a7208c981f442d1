// Finds the ranges of rows in which a group's errors gather.

import ./candidates { Candidate, Span }
import ./chance { Tally }
import ./open_rows { OpenRows }
import ./options { Options }
import ./problems { Scope }
import ./rows { SortedRows }

// Fewer neighbors than this on each side would say too little about the local error rate.
const min_neighbors = 100

// The fewest rows beside a stretch that show whether it's only the edge of a bad patch.
const min_beside = 25

// Returns the stretches at each of several densities, since the real one's isn't known.
pub fn find(
  rows: SortedRows,
  open: OpenRows,
  options: Options,
  category_count: Int,
) -> List<Candidate> {
  if open.total.failing == 0 { return [] }

  var spans = List<Span>()
  for miss_cost in miss_costs(open.total, options) {
    found = dense_spans(rows, open.hits, open.is_open, miss_cost)
    spans += found.filter(span => tally(open.hits, span).failing >= options.min_pattern_rows)
  }

  spans
    .filter(span => stands_out_nearby(rows, open, span))
    .filter(span => not is_hollow(rows.count(), open.hits, span, options))
    .map(span => candidate(rows, open, span, category_count))
    .filter(each => each.open_failing >= options.min_pattern_rows)
}

// At the first cost, a stretch breaks even when it's just within the tolerance. The others let it
// be ever thinner. A long one is barely denser than the error's overall rate, and would lose its
// ends if it only broke even, so the last cost is under a quarter of that rate.
fn miss_costs(open: Tally, options: Options) -> List<F64> {
  percent = F64(options.tolerance_percent)
  var costs: List<F64> = [
    if percent == 0.0 { F64(open.rows()) } else { (100.0 - percent) / percent },
  ]
  max_misses_per_hit = 16 * open.rows() / open.failing
  var misses_per_hit = 1
  while misses_per_hit <= max_misses_per_hit {
    decreases max_misses_per_hit - misses_per_hit

    costs.push(1.0 / F64(misses_per_hit))
    misses_per_hit *= 4
  }

  costs
}

// A span, with the running score before its first hit and after its last.
type Climb { span: Span, low: F64, high: F64 }

// Finds every span that would score no higher if it grew, and lower if it shrank. An open hit
// scores 1, and a row without the error loses `miss_cost`. A span stays in one file. This is Ruzzo
// and Tompa's algorithm, stepping from hit to hit.
fn dense_spans(rows: SortedRows, hits: [Int], is_open: [Bool], miss_cost: F64) -> List<Span> {
  var climbs = List<Climb>(), score = 0.0
  var growing = List<Int>()  // The climbs that a later hit could still extend, lowest first.
  for at, position in hits {
    if at > 0 {
      previous = hits[at - 1]
      score -= miss_cost * F64(position - previous - 1)
      if rows.at(previous).file != rows.at(position).file { growing.clear() }
    }

    if not is_open[at] { continue }
    var climb = Climb { span: Span { first: at, last: at }, low: score, high: score + 1.0 }
    score = climb.high

    // It joins an earlier climb that starts lower and ends lower, and all those in between.
    while growing.last() is some(earlier) {
      decreases growing.size

      if climbs[earlier].low < climb.low {
        if climbs[earlier].high >= climb.high { break }
        (climb.span.first, climb.low) = (climbs[earlier].span.first, climbs[earlier].low)
        climbs.truncate(earlier)
      }

      _ = growing.pop()
    }

    growing.push(climbs.size)
    climbs.push(climb)
  }

  climbs.map(climb => climb.span)
}

// Where most rows fail, long runs of failures happen by luck, though they'd look remarkable against
// the whole import. So a stretch has to be worse than its neighbors too. At the edge of a bad patch
// half of those are clean, so they're taken to be as bad as the rows on the stretch's worse side.
fn stands_out_nearby(rows: SortedRows, open: OpenRows, span: Span) -> Bool {
  (start, end) = (open.hits[span.first], open.hits[span.last] + 1)
  file = rows.at(start).file
  reach = max(end - start, min_neighbors)
  (before, after) = (min(reach, start), min(reach, rows.count() - end))
  width = max(end - start, min_beside)
  nearby = [
    open_tally(rows, open, file, start - before, start)
      .plus(open_tally(rows, open, file, end, end + after)),
    open_tally(rows, open, file, start - width, start),
    open_tally(rows, open, file, end, end + width),
  ]

  neighbors = before + after
  var failing = 0
  for each in nearby {
    if each.failing > 0 {
      failing = max(failing, neighbors * each.failing / each.rows())
    }
  }

  inside = open_tally(rows, open, file, start, end)
  chance.evidence(inside, Tally { failing, passing: neighbors - failing }, F64(rows.count())) > 0.0
}

// Tallies the positions from `start` up to `end`, without the errors that a pattern has. Those
// outside the file count as good, since a stretch that runs on into another is claimed in two
// parts.
fn open_tally(rows: SortedRows, open: OpenRows, file: Str, start: Int, end: Int) -> Tally {
  offset = hits_before(open, start)
  hits = open.hits[offset..hits_before(open, end)]
  from = offset + hits.partition_point(hit => rows.at(hit).file < file)
  to = offset + hits.partition_point(hit => rows.at(hit).file <= file)
  Tally {
    failing: open.is_open[from..to].count(is_open => is_open),
    passing: end - start - (to - from),
  }
}

fn hits_before(open: OpenRows, position: Int) -> Int {
  open.hits.partition_point(hit => hit < position)
}

// Whether a thin span has a longer run of good rows than it leaves out on either side. Then it only
// reaches from the first of some scattered patches to the last.
fn is_hollow(row_count: Size, hits: [Int], span: Span, options: Options) -> Bool {
  inside = tally(hits, span)
  if options.tolerates(inside.passing, inside.failing) { return false }

  left_out = max(hits[span.first], row_count - 1 - hits[span.last])
  for at in span.first..span.last {
    if hits[at + 1] - hits[at] - 1 > left_out { return true }
  }

  false
}

fn tally(hits: [Int], span: Span) -> Tally {
  count = span.last - span.first + 1
  Tally { failing: count, passing: hits[span.last] - hits[span.first] + 1 - count }
}

fn candidate(rows: SortedRows, open: OpenRows, span: Span, category_count: Int) -> Candidate {
  first = rows.at(open.hits[span.first])
  last = rows.at(open.hits[span.last])
  all = tally(open.hits, span)
  open_failing = open.is_open[span.first..span.last + 1].count(is_open => is_open)

  // Every pair of rows was tried, and the categories too. So a category with the same rows has
  // better evidence, however many there are.
  tried = F64(rows.count()) * F64(rows.count()) / 2.0 + F64(category_count)
  scope: Scope = :stretch(first.file, first.number, last.number)
  Candidate.new(scope, :span(span), all, tried, open_failing, open)
}
