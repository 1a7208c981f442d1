// Looks for the patterns that account for one group of errors.

part giving_way

import ./candidates { Candidate }
import ./categories { Categories, OpenRows }
import ./chance { Tally }
import ./covers { Cover }
import ./open_rows { Errors }
import ./options { Options }
import ./problems { Pattern, Scope }
import ./rows { SortedRows }
import ./stretches

// A pattern, and all the hits in its scope, as indexes into the group's.
type Suspect { pattern: Pattern, candidate: Candidate, hit_indexes: List<Int> }

type Explanation {
  errors: Errors,
  blamed: List<Suspect> = [],
  passing_in_scopes: Int = 0,
  evidence: F64 = 0.0,
  counted: OpenRows? = none,  // Read this through `open_rows`, which brings it up to date.
}

pub type Finder { rows: read SortedRows, categories: Categories, options: Options }

pub fn Finder.new(rows: read SortedRows, options: Options) -> Finder {
  Finder { rows, categories: Categories.new(rows, options.min_pattern_rows), options }
}

// The hits are the positions of the rows that have the error, in rising order.
pub fn Finder.explain(self, hits: [Int]) -> List<Pattern> {
  if hits.size < @options.min_pattern_rows or @options.max_patterns_per_error == 0 { return [] }

  all = Tally { failing: hits.size, passing: @rows.count() - hits.size }
  errors = Errors { hits, is_open: List.filled(hits.size, true), open: all }
  var best = Explanation { errors }
  @add_solid_patterns(edit best)

  // Whole explanations are compared, since one thin stretch around two solid ones beats either of
  // them alone.
  if @explain_as_confined(errors) is some(confined) and confined.evidence > best.evidence {
    best = confined
  }

  best = @with_field_values(errors, best.blamed)

  // A whole-column failure is the simplest story, so others have to be far more exact.
  wrong_rows = best.errors.open.failing + best.passing_in_scopes
  if @options.tolerates(all.passing, all.failing) and wrong_rows * 2 >= all.passing {
    return [:every_row(:all_rows)]
  }

  best.blamed.map(each => each.pattern)
}

// Uses the best scope that holds nearly all the errors, however many of its rows pass. It would
// take the rows of any solid scope inside it, so those go first if they have better evidence, or if
// they stand out from it and leave it a place.
fn Finder.explain_as_confined(self, errors: Errors) -> Explanation? {
  var explanation = Explanation { errors }

  // New stretches begin and end with open errors, so they'd leave out a solid run at either end
  // once that's blamed. These were found before any was.
  var whole_stretches = List<Candidate>()
  for places_after in reverse 0..@options.max_patterns_per_error {
    found = @without_lucky(@candidates(explanation.errors), edit explanation)
    confining = found.filter(each => @is_confining(each, errors))
      + whole_stretches.filter_map(each => @stretch_again(each, explanation))
    if explanation.blamed.is_empty() {
      whole_stretches = confining.filter(each => each.is_stretch())
    }

    best = try best_confining(confining)
    is_thin = not best.is_solid(explanation.errors, @options)
    earlier = found.filter(each => each.goes_before(best, can_follow: is_thin and places_after > 0))
    if @best_solid(earlier, explanation.errors) is some(solid) {
      explanation.add(@suspect(:every_row(solid.scope), solid, errors))
      continue
    }

    pattern: Pattern = if is_thin { :only_in(best.scope) } else { :every_row(best.scope) }
    explanation.add(@suspect(pattern, best, errors))
    @add_solid_patterns(edit explanation)
    return explanation
  }

  none
}

// Judges a stretch by the errors that are still open. Returns none if they don't support it, or if
// it only reaches across good rows from them to a separate fault.
fn Finder.stretch_again(self, take stretch: Candidate, after: Explanation) -> Candidate? {
  errors = after.errors
  :span(span) = stretch.place else panic("the candidate is a stretch")
  is_open = errors.is_open[span.first..span.last + 1]
  (first, last) = (try is_open.find(true), try is_open.find_last_where(each => each))
  good_among = errors.hits[span.first + last] - errors.hits[span.first + first] - (last - first)
  good_beyond = stretch.all.passing - good_among - after.passing_in_scopes

  stretch.judge(is_open.count(each => each), errors)
  if stretch.is_telling(@options) and good_beyond * 2 <= good_among { stretch } else { none }
}

// A stretch gains a little evidence if it drops a blamed run at its end, with the good rows beside
// that. It keeps the run unless there are more of those than luck would put between two errors.
// But it never gives up open errors for the run, whose own errors have a pattern either way.
fn best_confining(confining: [Candidate]) -> Candidate? {
  best = try confining.max_by(each => each.evidence)
  if not best.is_stretch() { return best }

  enough = best.evidence - chance.luck_margin(F64(best.open_failing))
  confining
    .filter(each => each.is_stretch() and each.evidence >= enough)
    .filter(each => each.open_failing >= best.open_failing)
    .max_by(each => (each.all.failing - each.open_failing, each.evidence))
}

// Adds the scopes in which nearly every row has the error, best first.
fn Finder.add_solid_patterns(self, edit explanation: Explanation) {
  for _ in 0..@room_after(explanation) {
    best = @next_solid(edit explanation) else return
    explanation.add(best)
  }
}

fn Finder.room_after(self, explanation: Explanation) -> Int {
  @options.max_patterns_per_error - explanation.blamed.size
}

fn Finder.next_solid(self, edit after: Explanation) -> Suspect? {
  solid = @candidates(after.errors).filter(each => each.is_solid(after.errors, @options))
  best = try @without_lucky(solid, edit after).max_by(each => each.evidence)
  @suspect(:every_row(best.scope), best, after.errors)
}

fn Finder.best_solid(self, found: [Candidate], errors: Errors) -> Candidate? {
  found.filter(each => each.is_solid(errors, @options)).max_by(each => each.evidence)
}

fn Finder.candidates(self, errors: Errors) -> List<Candidate> {
  found = candidates.of_categories(@categories, errors, @options.min_pattern_rows)
    + stretches.find(@rows, errors, @options, @categories.large_count)
  found.filter(each => each.evidence > 0.0)
}

// Leaves out the field values whose errors could be the luck of a wider value or file. A stretch
// that's inside a solid one, and no better, would only blame the same errors under another name.
fn Finder.without_lucky(
  self,
  take found: List<Candidate>,
  edit after: Explanation,
) -> List<Candidate> {
  var solid = Map<Scope, F64>()  // The evidence of those that are lucky.
  found.retain(each => {
    is_lucky = @is_lucky(each.scope, edit after)
    if is_lucky and each.is_nearly_all_bad(@options) { solid[each.scope] = each.evidence }

    not is_lucky
  })

  if solid.is_empty() { return found }

  found.filter(each => {
    :span(span) = each.place else return true
    holders = @categories.holding(after.errors.hits[span.first], each.all.rows())
    holders.filter_map(scope => solid.get(scope)).all(evidence => evidence < each.evidence)
  })
}

// Counting the open rows costs a pass over each blamed scope, and most errors never need it.
fn Finder.is_lucky(self, scope: Scope, edit after: Explanation) -> Bool {
  @categories.has_wider(scope) and after.open_rows(@categories).is_lucky(@categories, scope)
}

// A scope that has nearly all the rows has nearly all the errors anyway, so the error has to be
// rare outside it too.
fn Finder.is_confining(self, candidate: Candidate, errors: Errors) -> Bool {
  outside = errors.open_outside(candidate.all)
  @options.tolerates(outside.failing, candidate.all.failing)
    and outside.rate() * 100.0 <= F64(@options.tolerance_percent) * candidate.all.rate()
}

fn Finder.suspect(self, pattern: Pattern, candidate: Candidate, errors: Errors) -> Suspect {
  Suspect { pattern, candidate, hit_indexes: candidate.hit_indexes(@categories, errors.hits) }
}

fn Explanation.add(edit self, take suspect: Suspect) {
  for at in suspect.hit_indexes { @errors.is_open[at] = false }

  @errors.open = @errors.open_outside(suspect.candidate.judged())
  @passing_in_scopes += suspect.candidate.all.passing
  @evidence += suspect.candidate.evidence
  @blamed.push(suspect)
}

fn Explanation.open_rows(edit self, categories: Categories) -> edit OpenRows {
  if @counted is none { @counted = OpenRows.new(categories, @errors.hits) }
  edit open_rows = @counted else panic("they've just been counted")
  for each in @blamed[open_rows.closed_scopes..] {
    open_rows.close(categories, @errors.hits, each.candidate, each.hit_indexes)
  }

  open_rows
}
