// Builds up an explanation of one group of errors, a pattern at a time.

import ./candidates { Candidate }
import ./luck { Luck }
import ./open_rows { OpenRows }
import ./options { Options }
import ./problems { Pattern }

// A pattern, and all the hits in its scope, as indexes into the group's.
pub data Suspect { pattern: Pattern, candidate: Candidate, hit_indexes: List<Int> }

pub fn Suspect.new(take pattern: Pattern, take candidate: Candidate, open: OpenRows) -> Suspect {
  Suspect { pattern, hit_indexes: candidate.hit_indexes(open), candidate }
}

pub fn Suspect.judge_again(edit self, open: OpenRows) {
  @candidate.judge(@hit_indexes.count(at => open.is_open[at]), open)
}

pub type Explanation {
  pub readonly blamed: List<Suspect> = [],  // In the order that they were blamed.
  pub readonly open: OpenRows,              // The rows that they leave.
  pub readonly room: Int,                   // How many more patterns it may have.
}

pub fn Explanation.new(take open: OpenRows, room: Int) -> Explanation { Explanation { open, room } }

pub fn Explanation.evidence(self) -> F64 { @blamed.sum(each => each.candidate.evidence) }

// The good rows that its scopes take in, once for each scope.
pub fn Explanation.passing(self) -> Int { @blamed.sum(each => each.candidate.all.passing) }

// Adds a pattern, and closes its rows.
pub fn Explanation.blame(edit self, take suspect: Suspect, luck: Luck, options: Options) {
  @room -= 1
  @open.close_hits(suspect.hit_indexes, suspect.candidate.all.passing)
  if @needs_misses(suspect.pattern, luck, options) {
    @open.close_misses(suspect.candidate.misses(@open))
  } else {
    @open.stop_counting_misses()
  }

  @blamed.push(suspect)
}

// Misses are only closed for the sake of judging luck. An `only_in` scope may have thousands for
// each hit, but they're seldom needed, since only solid scopes may follow it.
fn Explanation.needs_misses(self, latest: Pattern, luck: Luck, options: Options) -> Bool {
  if @room == 0 or not @open.is_counting_misses() { return false }

  match latest {
    :every_row(_) => luck.may_judge_value(@open)
    :only_in(_) => luck.may_judge_solid_value(@open, options)
  }
}
