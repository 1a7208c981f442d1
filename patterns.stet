// Looks for the patterns that account for one group of errors. The search blames one scope at a
// time, and judges each candidate by the rows that the earlier ones leave open.

part giving_way

import ./candidates { Candidate }
import ./categories { Categories }
import ./chance { Tally }
import ./covers { Cover }
import ./explanations { Explanation, Suspect }
import ./luck { Luck }
import ./open_rows { OpenRows }
import ./options { Options }
import ./problems { Pattern }
import ./rows { SortedRows }
import ./stretches

pub type Finder { rows: read SortedRows, categories: Categories, luck: Luck, options: Options }

pub fn Finder.new(rows: read SortedRows, options: Options) -> Finder {
  categories = Categories.new(rows, options.min_pattern_rows)
  Finder { rows, luck: Luck.new(categories), categories, options }
}

// The hits are the positions of the rows that have the error, in rising order.
pub fn Finder.explain(self, hits: [Int]) -> List<Pattern> {
  if hits.size < @options.min_pattern_rows or @options.max_patterns_per_error == 0 { return [] }

  start = Explanation.new(OpenRows.new(@categories, hits), @options.max_patterns_per_error)
  all = start.open.total
  var best = @with_solid_patterns(start)

  // Whole explanations are compared, since one thin stretch around two solid ones beats either of
  // them alone.
  if @explain_as_confined(start) is some(confined) and confined.evidence() > best.evidence() {
    best = confined
  }

  if best.blamed.any(may_give_way) { best = @with_field_values(start, best.blamed) }

  // A whole-column failure is the simplest story, so others have to be far more exact.
  wrong_rows = best.open.total.failing + best.passing()
  if @options.tolerates(all.passing, all.failing) and wrong_rows * 2 >= all.passing {
    return [:every_row(:all_rows)]
  }

  best.blamed.map(each => each.pattern)
}

// Uses the best scope that holds nearly all the errors, however many of its rows pass. It would
// take the rows of any solid scope inside it, so those go first if they have better evidence, or if
// they stand out from it and leave it a place.
fn Finder.explain_as_confined(self, start: Explanation) -> Explanation? {
  open = start.open
  var explanation = start

  // New stretches begin and end with open errors, so they'd leave out a solid run at either end
  // once that's blamed. These were found before any was.
  var whole_stretches = List<Candidate>()
  for places_after in reverse 0..@options.max_patterns_per_error {
    found = @luck.without_lucky(@candidates(explanation.open), explanation.open, @options)
    confining = found.filter(each => @is_confining(each, open))
      + whole_stretches.filter_map(each => @stretch_again(each, explanation))
    if explanation.blamed.is_empty() {
      whole_stretches = confining.filter(each => each.is_stretch())
    }

    best = try best_confining(confining)
    is_thin = not best.is_solid(explanation.open, @options)
    earlier = found.filter(each => each.goes_before(best, can_follow: is_thin and places_after > 0))
    if @best_solid(earlier, explanation.open) is some(solid) {
      explanation.blame(Suspect.new(:every_row(solid.scope), solid, open), @luck, @options)
      continue
    }

    pattern: Pattern = if is_thin { :only_in(best.scope) } else { :every_row(best.scope) }
    explanation.blame(Suspect.new(pattern, best, open), @luck, @options)
    return @with_solid_patterns(explanation)
  }

  none
}

// Judges a stretch by the errors that are still open. Returns none if they don't support it, or if
// it only reaches across good rows from them to a separate fault.
fn Finder.stretch_again(self, take stretch: Candidate, after: Explanation) -> Candidate? {
  open = after.open
  :span(span) = stretch.place else panic("the candidate is a stretch")
  is_open = open.is_open[span.first..span.last + 1]
  (first, last) = (try is_open.find(true), try is_open.find_last_where(each => each))
  good_among = open.hits[span.first + last] - open.hits[span.first + first] - (last - first)
  good_beyond = stretch.all.passing - good_among - after.passing()

  stretch.judge(is_open.count(each => each), open)
  if stretch.is_telling(@options) and good_beyond * 2 <= good_among { stretch } else { none }
}

// A stretch gains a little evidence if it drops a blamed run at its end, with the good rows beside
// that. It keeps the run unless there are more of those than luck would put between two errors.
// But it never gives up open errors for the run, whose own errors have a pattern either way.
fn best_confining(confining: [Candidate]) -> Candidate? {
  best = try confining.max_by(each => each.evidence)
  if not best.is_stretch() { return best }

  enough = best.evidence - chance.luck_margin(F64(best.open_failing))
  confining
    .filter(each => each.is_stretch() and each.evidence >= enough)
    .filter(each => each.open_failing >= best.open_failing)
    .max_by(each => (each.all.failing - each.open_failing, each.evidence))
}

// Adds the scopes in which nearly every row has the error, best first.
fn Finder.with_solid_patterns(self, take explanation: Explanation) -> Explanation {
  while explanation.room > 0 and @next_solid(explanation.open) is some(solid) {
    explanation.blame(solid, @luck, @options)
  }

  explanation
}

fn Finder.next_solid(self, open: OpenRows) -> Suspect? {
  solid = @candidates(open).filter(each => each.is_solid(open, @options))
  best = try @luck.without_lucky(solid, open, @options).max_by(each => each.evidence)
  Suspect.new(:every_row(best.scope), best, open)
}

fn Finder.best_solid(self, found: [Candidate], open: OpenRows) -> Candidate? {
  found.filter(each => each.is_solid(open, @options)).max_by(each => each.evidence)
}

fn Finder.candidates(self, open: OpenRows) -> List<Candidate> {
  found = candidates.of_categories(open, @options.min_pattern_rows)
    + stretches.find(@rows, open, @options, @categories.large_count)
  found.filter(each => each.evidence > 0.0)
}

// A scope that has nearly all the rows has nearly all the errors anyway, so the error has to be
// rare outside it too.
fn Finder.is_confining(self, candidate: Candidate, open: OpenRows) -> Bool {
  outside = open.outside(candidate.all)
  @options.tolerates(outside.failing, candidate.all.failing)
    and outside.rate() * 100.0 <= F64(@options.tolerance_percent) * candidate.all.rate()
}
