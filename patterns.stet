// Looks for the patterns that account for one group of errors. The search blames one scope at a
// time, and judges each candidate by the rows that the earlier ones leave open.

part giving_way

import ./candidates { Candidate }
import ./categories { Categories }
import ./confinement { Confinement }
import ./covers { Cover }
import ./explanations { Explanation, Suspect }
import ./luck { Luck }
import ./open_rows { OpenRows }
import ./options { Options }
import ./problems { Pattern }
import ./rows { SortedRows }
import ./stretches

pub type Finder { rows: read SortedRows, categories: Categories, luck: Luck, options: Options }

pub fn Finder.new(rows: read SortedRows, options: Options) -> Finder {
  categories = Categories.new(rows, options.min_pattern_rows)
  Finder { rows, luck: Luck.new(categories), categories, options }
}

// The hits are the positions of the rows that have the error, in rising order.
pub fn Finder.explain(self, hits: [Int]) -> List<Pattern> {
  if hits.size < @options.min_pattern_rows or @options.max_patterns_per_error == 0 { return [] }

  start = Explanation.new(OpenRows.new(@categories, hits), @options.max_patterns_per_error)
  all = start.open.total
  var best = @with_solid_patterns(start)

  // Whole explanations are compared, since one thin stretch around two solid ones beats either of
  // them alone.
  if @explain_as_confined(start) is some(confined) and confined.evidence() > best.evidence() {
    best = confined
  }

  if best.blamed.any(may_give_way) { best = @with_field_values(start, best.blamed) }

  // A whole-column failure is the simplest story, so others have to be far more exact.
  wrong_rows = best.open.total.failing + best.passing()
  if @options.tolerates(all.passing, all.failing) and wrong_rows * 2 >= all.passing {
    return [:every_row(:all_rows)]
  }

  best.blamed.map(each => each.pattern)
}

// Adds the scopes in which nearly every row has the error, best first.
fn Finder.with_solid_patterns(self, take explanation: Explanation) -> Explanation {
  for _ in 0..explanation.room {
    solid = @next_solid(explanation.open) else break
    explanation.blame(solid, @luck, @options)
  }

  explanation
}

fn Finder.next_solid(self, open: OpenRows) -> Suspect? {
  solid = @candidates(open).filter(each => each.is_solid(open, @options))
  best = try @luck.without_lucky(solid, open, @options).max_by(each => each.evidence)
  @as_suspect(best, open)
}

// Blames the scope that the error is confined to, with the solid scopes that go before and after
// it. Returns none if there's no such scope, or no room is left for it.
fn Finder.explain_as_confined(self, take explanation: Explanation) -> Explanation? {
  var found = @candidates_beyond_luck(explanation.open)
  confinement = Confinement.new(explanation.open.total, found, @options)
  for _ in 0..explanation.room {
    confining = try confinement.best(found, explanation, @options)
    earlier = @solid_before(confining, found, explanation) else {
      explanation.blame(@as_suspect(confining, explanation.open), @luck, @options)
      return @with_solid_patterns(explanation)
    }

    if explanation.room == 1 { break }  // The solid scope would take the last place.
    explanation.blame(earlier, @luck, @options)
    found = @candidates_beyond_luck(explanation.open)
  }

  none
}

// The best solid scope that has to be blamed before a confining one.
fn Finder.solid_before(
  self,
  confining: Candidate,
  found: [Candidate],
  after: Explanation,
) -> Suspect? {
  can_follow = after.room > 1 and not confining.is_solid(after.open, @options)
  earlier = found.filter(each => {
    each.is_solid(after.open, @options) and each.goes_before(confining, can_follow)
  })

  @as_suspect(try earlier.max_by(each => each.evidence), after.open)
}

fn Finder.as_suspect(self, candidate: Candidate, open: OpenRows) -> Suspect {
  scope = candidate.scope
  is_solid = candidate.is_solid(open, @options)
  Suspect.new(if is_solid { :every_row(scope) } else { :only_in(scope) }, candidate, open)
}

fn Finder.candidates_beyond_luck(self, open: OpenRows) -> List<Candidate> {
  @luck.without_lucky(@candidates(open), open, @options)
}

fn Finder.candidates(self, open: OpenRows) -> List<Candidate> {
  found = candidates.of_categories(open, @options.min_pattern_rows)
    + stretches.find(@rows, open, @options, @categories.large_count)
  found.filter(each => each.evidence > 0.0)
}
