// Names field values in place of a stretch, where they're far more exact. The search takes one
// scope at a time, so a stretch over two bad suppliers beats either of them alone.

part of patterns

// Goes through the chosen patterns again, and replaces each stretch that gives way. That's done
// once they're all chosen, so that it's known which places the others need.
fn Finder.with_field_values(self, open: OpenRows, take waiting: List<Suspect>) -> Explanation {
  var explanation = Explanation { open }, is_revised = false
  while not waiting.is_empty() {
    next = waiting.remove(0)
    if next.is_inexact_stretch() and @in_place_of(next, explanation, waiting) is some(revised) {
      (waiting, is_revised) = (revised, true)
    } else {
      @blame(edit explanation, next)
    }

    // The values may have left out enough of a stretch's rows for another pattern.
    if is_revised and waiting.is_empty() and @room_after(explanation) > 0 {
      if @next_solid(explanation.open) is some(solid) { waiting.push(solid) }
    }
  }

  explanation
}

// Returns the patterns to follow `before`, with field values and without the stretch, or none if
// the stretch stays.
fn Finder.in_place_of(
  self,
  stretch: Suspect,
  before: Explanation,
  later: [Suspect],
) -> List<Suspect>? {
  open = before.open
  values = candidates.of_categories(open, @options.min_pattern_rows).filter(each => {
    each.scope is :field(_, _)
      and each.is_nearly_all_bad(@options)
      and each.all.passing <= stretch.max_wrong_instead()
  })

  pieces = values.map(each => each.piece(open))
  room = @room_after(before)
  target = stretch.as_target(open)
  covers.find(target, pieces, room, stretch.max_wrong_instead(), (taken, cover) => {
    others = later.filter(each => not @is_replaced(each, cover, open))
    if taken.size + others.size > room { return none }

    named = taken.map(at => Suspect {
      pattern: :every_row(values[at].scope),
      candidate: values[at],
      hit_indexes: pieces[at].hit_indexes,
    })

    revised = try @blame_in_turn(named + others, open)
    blamed = Set.of(revised.map(each => each.pattern))
    if named.all(value => blamed.has(value.pattern)) { revised } else { none }
  })
}

// Whether a later pattern needs no place, since the same values account for its errors too.
fn Finder.is_replaced(self, suspect: Suspect, cover: Cover, open: OpenRows) -> Bool {
  var to_spare = max(@options.min_pattern_rows - 1, 0)
  if suspect.is_inexact_stretch() {
    to_spare = max(to_spare, suspect.max_wrong_instead() - cover.passing())
  }

  for at in suspect.hit_indexes {
    if open.is_open[at] and not cover.has(at) { to_spare -= 1 }
    if to_spare < 0 { return false }
  }

  true
}

// Returns the suspects that the search would blame, in its order, if there were no other scopes. It
// returns none if one could be the luck of a wider value or file, when its turn comes.
fn Finder.blame_in_turn(self, take suspects: List<Suspect>, open: OpenRows) -> List<Suspect>? {
  for edit each in suspects { each.judge_again(open) }

  var explanation = Explanation { open }
  loop {
    at = @find_next(edit suspects, explanation.open) else return explanation.blamed
    next = suspects.remove(at)
    if @luck.explains(next.candidate, explanation.open) { return none }
    @blame(edit explanation, next)
  }
}

// The best solid suspect that goes before any thin one, or else the thin one.
fn Finder.find_next(self, edit suspects: [Suspect], open: OpenRows) -> Int? {
  var thin = suspects.find_where(each => each.pattern is :only_in(_))
  if thin is some(at) {
    suspects[at].judge_again(open)
    if not suspects[at].candidate.is_telling(@options) { thin = none }
  }

  var best: Int? = none
  for at in 0..suspects.size {
    // Open hits only get fewer, so an old count can rule a suspect out without a pass over its
    // rows.
    if best is some(leader) and suspects[at].cannot_beat(suspects[leader]) { continue }

    suspects[at].judge_again(open)
    each = suspects[at].candidate
    if not each.is_telling(@options) or not each.is_solid(open, @options) { continue }
    if thin is some(other) and not each.goes_before(suspects[other].candidate, can_follow: true) {
      continue
    }

    if best is some(leader) and each.evidence <= suspects[leader].candidate.evidence { continue }
    best = at
  }

  best else thin
}

fn Suspect.cannot_beat(self, other: Suspect) -> Bool {
  @candidate.open_failing <= other.candidate.open_failing
    and @candidate.all.passing >= other.candidate.all.passing
    and @candidate.tried >= other.candidate.tried
}

fn Suspect.is_inexact_stretch(self) -> Bool {
  @pattern is :every_row(:stretch(_, _, _)) and @candidate.all.passing > 0
}

// What replaces a stretch has to be wrong about fewer than half as many rows as it is.
fn Suspect.max_wrong_instead(self) -> Int { (@candidate.all.passing - 1) / 2 }

// Whether each of the group's hits is open, and in this scope.
fn Suspect.as_target(self, open: OpenRows) -> List<Bool> {
  var is_own = List.filled(open.hits.size, false)
  for at in @hit_indexes { is_own[at] = open.is_open[at] }
  is_own
}

fn Suspect.judge_again(edit self, open: OpenRows) {
  @candidate.judge(@hit_indexes.count(at => open.is_open[at]), open)
}
