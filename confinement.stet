// Chooses the scope that an error is confined to. It has nearly all the error's rows, however many
// of its own rows pass.

import ./candidates { Candidate }
import ./chance { Tally }
import ./explanations { Explanation }
import ./options { Options }

// How things stood before any scope was blamed. A confining scope speaks of all the errors,
// including those that solid scopes go on to take from it.
pub type Confinement {
  all: Tally,

  // Later candidates begin and end with open errors, so they leave out a blamed run at either end.
  whole_stretches: List<Candidate>,
}

pub fn Confinement.new(all: Tally, found: [Candidate], options: Options) -> Confinement {
  whole_stretches = found.filter(each => each.is_stretch() and confines(each, all, options))
  Confinement { all, whole_stretches }
}

// The best confining scope to follow an explanation, given the candidates for its open errors.
pub fn Confinement.best(
  self,
  found: [Candidate],
  after: Explanation,
  options: Options,
) -> Candidate? {
  confining = found.filter(each => confines(each, @all, options))

  // Until a run is blamed, no stretch leaves one out.
  if after.blamed.is_empty() { return confining.max_by(each => each.evidence) }

  most_complete(
    confining + @whole_stretches.filter_map(each => if_still_whole(each, after, options))
  )
}

// A scope that has nearly all the rows has nearly all the errors anyway, so the error has to be
// rare outside it too.
fn confines(candidate: Candidate, all: Tally, options: Options) -> Bool {
  outside = all.minus(candidate.all)
  options.tolerates(outside.failing, candidate.all.failing)
    and outside.rate() * 100.0 <= F64(options.tolerance_percent) * candidate.all.rate()
}

// Judges a stretch by the errors that are still open. Returns none if they don't support it, or if
// it only reaches across good rows from them to a separate fault.
fn if_still_whole(take stretch: Candidate, after: Explanation, options: Options) -> Candidate? {
  :span(span) = stretch.place else panic("the candidate is a stretch")
  hits = after.open.hits[span.first..span.last + 1]
  is_open = after.open.is_open[span.first..span.last + 1]
  (first, last) = (try is_open.find(true), try is_open.find_last_where(each => each))
  passing_among = hits[last] - hits[first] - (last - first)
  passing_beyond = stretch.all.passing - passing_among - after.passing()

  stretch.judge(is_open.count(each => each), after.open)
  if stretch.is_telling(options) and passing_beyond * 2 <= passing_among { stretch } else { none }
}

// The scope with the best evidence, or a stretch about as good that takes in more blamed errors.
fn most_complete(confining: [Candidate]) -> Candidate? {
  strongest = try confining.max_by(each => each.evidence)
  if not strongest.is_stretch() { return strongest }

  confining
    .filter(each => each.is_stretch() and is_about_as_good(each, strongest))
    .max_by(each => (each.all.failing - each.open_failing, each.evidence))
}

// A stretch gains a little evidence if it drops a blamed run at its end, with the good rows beside
// that. The gain only counts if there are more of those than luck would put between two errors.
// But no run is worth giving up open errors for, since the run has a pattern either way, and they
// might be left with none.
fn is_about_as_good(stretch: Candidate, strongest: Candidate) -> Bool {
  stretch.evidence >= strongest.evidence - chance.luck_margin(F64(strongest.open_failing))
    and stretch.open_failing >= strongest.open_failing
}
