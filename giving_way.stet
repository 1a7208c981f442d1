// Names field values in place of a stretch, where they're far more exact. The search takes one
// scope at a time, so a stretch over two bad suppliers beats either of them alone.

part of patterns

// Goes through the chosen patterns again, and replaces each stretch that gives way. That's done
// once they're all chosen, so that it's known which places the others need.
fn Finder.with_field_values(self, errors: Errors, take waiting: List<Suspect>) -> Explanation {
  var explanation = Explanation { errors }, is_revised = false
  while not waiting.is_empty() {
    next = waiting.remove(0)
    if next.is_inexact_stretch() and @in_place_of(next, explanation, waiting) is some(revised) {
      (waiting, is_revised) = (revised, true)
    } else {
      explanation.add(next)
    }

    // The values may have left out enough of a stretch's rows for another pattern.
    if is_revised and waiting.is_empty() and @room_after(explanation) > 0 {
      if @next_solid(explanation) is some(solid) { waiting.push(solid) }
    }
  }

  explanation
}

// Returns the patterns to follow `before`, with field values and without the stretch, or none if
// the stretch stays.
fn Finder.in_place_of(
  self,
  stretch: Suspect,
  before: Explanation,
  later: [Suspect],
) -> List<Suspect>? {
  errors = before.errors
  values = @categories.candidates(errors, @options.min_pattern_rows).filter(each => {
    each.scope is :field(_, _)
      and @options.tolerates(each.all.misses, each.all.hits)
      and each.all.misses <= stretch.max_wrong_instead()
  })

  pieces = values.map(each => @categories.piece(each, errors.hits))
  room = @room_after(before)
  covers.find(stretch.open_hits(errors), pieces, room, stretch.max_wrong_instead(), taken => {
    others = later.filter(each => {
      not @is_replaced(each, Cover.new(each.open_hits(errors), pieces, taken))
    })

    if taken.size + others.size > room { return none }

    named = taken.map(at => Suspect {
      pattern: :every_row(values[at].scope),
      candidate: values[at],
      hits: pieces[at].bad_rows,
    })

    revised = @blame_in_turn(named + others, errors)
    are_all_blamed = named.all(value => revised.any(each => each.pattern == value.pattern))
    if are_all_blamed and not @has_lucky(named, revised, before) { revised } else { none }
  })
}

// Whether one of the values could be the luck of a wider value or file, when its turn comes.
fn Finder.has_lucky(self, values: [Suspect], in_turn: [Suspect], before: Explanation) -> Bool {
  nested =
    Set.of(values.map(each => each.candidate.scope).filter(scope => @categories.has_wider(scope)))
  if nested.is_empty() { return false }

  var open_rows = @open_rows(before)
  for each in in_turn {
    if nested.has(each.candidate.scope) and open_rows.is_lucky(each.candidate.scope) { return true }
    open_rows.close(each.candidate, each.hits)
  }

  false
}

// Whether a later pattern needs no place, since the same values account for its errors too.
fn Finder.is_replaced(self, suspect: Suspect, cover: Cover) -> Bool {
  cover.left_out() < max(@options.min_pattern_rows, 1)
    or (suspect.is_inexact_stretch() and cover.wrong_rows() <= suspect.max_wrong_instead())
}

// Returns the suspects that the search would blame, in its order, if there were no other scopes.
fn Finder.blame_in_turn(self, take suspects: List<Suspect>, errors: Errors) -> List<Suspect> {
  var explanation = Explanation { errors }
  loop {
    for edit each in suspects { each.judge_again(explanation.errors) }
    at = @find_next(suspects, explanation.errors) else return explanation.blamed
    explanation.add(suspects.remove(at))
  }
}

// As in `explain_as_confined`, a solid scope goes before a thin one only if it has better evidence,
// or stands out from it.
fn Finder.find_next(self, suspects: [Suspect], errors: Errors) -> Int? {
  found = suspects.map(each => each.candidate)
  telling = List.filled_by(found.size, at => at).filter(at => @is_telling(found[at]))
  solid = telling.filter(at => @is_solid(found[at], errors))
  thin = telling.first_where(at => suspects[at].pattern is :only_in(_))
    else return solid.max_by(at => found[at].evidence)

  earlier = solid.filter(at => {
    found[at].evidence > found[thin].evidence or found[at].stands_out_from(found[thin])
  })

  earlier.max_by(at => found[at].evidence) else thin
}

fn Suspect.is_inexact_stretch(self) -> Bool {
  @pattern is :every_row(:stretch(_, _, _)) and @candidate.all.misses > 0
}

// What replaces a stretch has to be wrong about fewer than half as many rows as it is.
fn Suspect.max_wrong_instead(self) -> Int { (@candidate.all.misses - 1) / 2 }

// Whether each of the group's hits is open, and in this scope.
fn Suspect.open_hits(self, errors: Errors) -> List<Bool> {
  var is_own = List.filled(errors.hits.size, false)
  for at in @hits { is_own[at] = errors.is_open[at] }
  is_own
}

fn Suspect.judge_again(edit self, errors: Errors) {
  @candidate.judge(@hits.count(at => errors.is_open[at]), errors)
}
