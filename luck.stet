// Tells whether a field value's errors are only the luck of a wider value or file that holds it.
// Some products of a bad supplier fail in every row by chance, though that looks remarkable against
// the whole import.

import ./candidates { Candidate }
import ./categories { Categories }
import ./chance { Tally }
import ./open_rows { OpenRows }
import ./options { Options }

// For each field value, the larger categories that have all its rows.
pub type Luck { wider_by_id: List<List<Int>> }

pub fn Luck.new(categories: Categories) -> Luck {
  Luck { wider_by_id: List.filled_by(categories.count(), id => find_wider(categories, id)) }
}

// One that has every row is left out, since each candidate is judged against the whole import.
fn find_wider(categories: Categories, id: Int) -> List<Int> {
  positions = categories.positions(id)
  if positions.is_empty() or categories.scope(id) is :file(_) { return [] }

  categories.ids_at(positions[0]).filter(other => {
    positions.size < categories.positions(other).size < categories.row_count()
      and positions.all(position => categories.has(other, position))
  })
}

// Whether a candidate is a field value whose errors could be the luck of a category that holds it.
// Any category that has an open error could have been the lucky one.
pub fn Luck.explains(self, candidate: Candidate, open: OpenRows) -> Bool {
  :category(id) = candidate.place else return false
  @wider_by_id[id].any(wider => {
    own = open.open_in(id)
    chance.is_likely(own, open.open_in(wider).minus(own), F64(open.failing_by_id.size))
  })
}

// Leaves out the lucky values. A stretch that's inside a nearly all-bad one, and no better, goes
// too, since it would only blame the same errors under another name.
pub fn Luck.without_lucky(
  self,
  take found: List<Candidate>,
  open: OpenRows,
  options: Options,
) -> List<Candidate> {
  var evidence_by_id = Map<Int, F64>()  // For those that are lucky and nearly all bad.
  found.retain(each => {
    is_lucky = @explains(each, open)
    if is_lucky and each.is_nearly_all_bad(options) and each.place is :category(id) {
      evidence_by_id[id] = each.evidence
    }

    not is_lucky
  })

  found.retain(each => {
    :span(span) = each.place else return true
    (first, last) = (open.hits[span.first], open.hits[span.last])
    not open.categories.ids_at(first).any(id => {
      evidence = evidence_by_id.get(id) else return false
      evidence >= each.evidence and open.categories.has_range(id, first, last)
    })
  })

  found
}

// Whether a value within a wider one has an open error, so that its luck may have to be judged.
pub fn Luck.may_judge_value(self, open: OpenRows) -> Bool {
  open.failing_by_id.any((id, _) => not @wider_by_id[id].is_empty())
}

// Whether such a value might yet be a solid candidate. Its evidence would be at its best if no
// other row had an open error.
pub fn Luck.may_judge_solid_value(self, open: OpenRows, options: Options) -> Bool {
  clean = Tally { failing: 0, passing: open.total.passing }
  open.failing_by_id.any((id, failing) => {
    if @wider_by_id[id].is_empty() or failing.open < options.min_pattern_rows { return false }
    judged = Tally { ..open.all_in(id), failing: failing.open }
    options.tolerates(judged.passing, failing.all)
      and chance.evidence(judged, clean, F64(open.categories.large_count)) > 0.0
  })
}
