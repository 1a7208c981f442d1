// Names field values in place of a stretch, where they're far more exact. The search takes one
// scope at a time, so a stretch over two bad suppliers beats either of them alone.

part of patterns

// Goes through the chosen patterns again, and replaces each stretch that gives way. That's done
// once they're all chosen, so that it's known which places the others need.
fn Finder.with_field_values(
  self,
  take explanation: Explanation,
  take waiting: List<Suspect>,
) -> Explanation {
  var is_revised = false
  while not waiting.is_empty() {
    next = waiting.remove(0)
    if may_give_way(next) and @in_place_of(next, explanation, waiting) is some(revised) {
      (waiting, is_revised) = (revised, true)
    } else {
      explanation.blame(next, @luck, @options)
    }

    // The values may have left out enough of a stretch's rows for another pattern.
    if is_revised and waiting.is_empty() and explanation.room > 0 {
      if @next_solid(explanation.open) is some(solid) { waiting.push(solid) }
    }
  }

  explanation
}

// Returns the patterns to follow `before`, with field values and without the stretch, or none if
// the stretch stays.
fn Finder.in_place_of(
  self,
  stretch: Suspect,
  before: Explanation,
  later: [Suspect],
) -> List<Suspect>? {
  open = before.open
  values = candidates.of_categories(open, @options.min_pattern_rows).filter(each => {
    each.scope is :field(_, _)
      and each.is_nearly_all_bad(@options)
      and each.all.passing <= max_wrong_instead(stretch)
  })

  pieces = values.map(each => each.piece(open))
  room = before.room
  target = target_of(stretch, open)
  covers.find(target, pieces, room, max_wrong_instead(stretch), (taken, cover) => {
    others = later.filter(each => not @is_replaced(each, cover, open))
    if taken.size + others.size > room { return none }

    named = taken.map(at => Suspect {
      pattern: :every_row(values[at].scope),
      candidate: values[at],
      hit_indexes: pieces[at].hit_indexes,
    })

    revised = try @blame_in_turn(named + others, before)
    blamed = Set.of(revised.map(each => each.pattern))
    if named.all(value => blamed.has(value.pattern)) { revised } else { none }
  })
}

// Whether a later pattern needs no place, since the same values account for its errors too.
fn Finder.is_replaced(self, suspect: Suspect, cover: Cover, open: OpenRows) -> Bool {
  var to_spare = max(@options.min_pattern_rows - 1, 0)
  if may_give_way(suspect) {
    to_spare = max(to_spare, max_wrong_instead(suspect) - cover.passing())
  }

  for at in suspect.hit_indexes {
    if open.is_open[at] and not cover.has(at) { to_spare -= 1 }
    if to_spare < 0 { return false }
  }

  true
}

// Returns the suspects that the search would blame, in its order, if there were no other scopes. It
// returns none if one could be the luck of a wider value or file, when its turn comes.
fn Finder.blame_in_turn(self, take suspects: List<Suspect>, before: Explanation) -> List<Suspect>? {
  for edit each in suspects { each.judge_again(before.open) }

  var explanation = Explanation.new(before.open, before.room)
  loop {
    at = @find_next(edit suspects, explanation.open) else return explanation.blamed
    next = suspects.remove(at)
    if @luck.explains(next.candidate, explanation.open) { return none }
    explanation.blame(next, @luck, @options)
  }
}

// The best solid suspect that goes before any thin one, or else the thin one.
fn Finder.find_next(self, edit suspects: [Suspect], open: OpenRows) -> Int? {
  var thin = suspects.find_where(each => each.pattern is :only_in(_))
  if thin is some(at) {
    suspects[at].judge_again(open)
    if not suspects[at].candidate.is_telling(@options) { thin = none }
  }

  var best: Int? = none
  for at in 0..suspects.size {
    // Open hits only get fewer, so an old count can rule a suspect out without a pass over its
    // rows.
    if best is some(leader) and cannot_beat(suspects[at], suspects[leader]) { continue }

    suspects[at].judge_again(open)
    each = suspects[at].candidate
    if not each.is_telling(@options) or not each.is_solid(open, @options) { continue }
    if thin is some(other) and not each.goes_before(suspects[other].candidate, can_follow: true) {
      continue
    }

    if best is some(leader) and each.evidence <= suspects[leader].candidate.evidence { continue }
    best = at
  }

  best else thin
}

fn cannot_beat(suspect: Suspect, leader: Suspect) -> Bool {
  suspect.candidate.open_failing <= leader.candidate.open_failing
    and suspect.candidate.all.passing >= leader.candidate.all.passing
    and suspect.candidate.tried >= leader.candidate.tried
}

fn may_give_way(suspect: Suspect) -> Bool {
  suspect.pattern is :every_row(:stretch(_, _, _)) and suspect.candidate.all.passing > 0
}

// What replaces a stretch has to be wrong about fewer than half as many rows as it is.
fn max_wrong_instead(stretch: Suspect) -> Int { (stretch.candidate.all.passing - 1) / 2 }

// Whether each of the group's hits is open, and in the stretch.
fn target_of(stretch: Suspect, open: OpenRows) -> List<Bool> {
  var is_wanted = List.filled(open.hits.size, false)
  for at in stretch.hit_indexes { is_wanted[at] = open.is_open[at] }
  is_wanted
}
