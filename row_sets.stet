// Compares sets of rows. A set is a list of positions, in rising order.

import ./options { Tolerance }

// Whether the rows that are in only one set are within the tolerance of those that are in either.
// It's quickest if `others` is a run of consecutive rows.
pub fn is_match(rows: [Int], others: [Int], tolerance: Tolerance) -> Bool {
  allowed = max_outside(rows.size, others.size, tolerance)
  allowed >= 0
    and max_outside(others.size, rows.size, tolerance) >= 0
    and count_outside(rows, others, allowed + 1) <= allowed
}

// How many rows a set may have outside another, and still match it. That's negative if the other is
// too large to match at all.
pub fn max_outside(size: Size, other_size: Size, tolerance: Tolerance) -> Int {
  (100 * size - (100 - tolerance) * other_size).floor_div(200 - tolerance)
}

// Counts the rows that aren't among the others, and stops at `limit`.
pub fn count_outside(rows: [Int], others: [Int], limit: Int) -> Int {
  if others is [first, .., last] and last - first + 1 == others.size {
    inside = rows.partition_point(row => row <= last) - rows.partition_point(row => row < first)
    return min(rows.size - inside, limit)
  }

  var count = 0, next = 0
  for row in rows {
    if count >= limit { return limit }
    if next < others.size and others[next] < row {
      next += others[next..].partition_point(other => other < row)
    }

    if others.get(next) == row { next += 1 } else { count += 1 }
  }

  min(count, limit)
}

// A growing list of sets, which finds a match without trying each of them.
pub type SetIndex {
  pub readonly tolerance: Tolerance,
  pub readonly sets: List<List<Int>>,  // Largest first. A set's id is its index.
  ids_by_position: List<List<Int>>,
}

pub fn SetIndex.new(row_count: Size, tolerance: Tolerance) -> SetIndex {
  SetIndex { tolerance, sets: [], ids_by_position: List.filled(row_count, List<Int>()) }
}

// Adds a set that's no larger than the earlier ones.
pub fn SetIndex.add(edit self, rows: [Int]) {
  for position in rows { @ids_by_position[position].push(@sets.size) }
  @sets.push(rows)
}

// The id of the first set that matches some rows. The caller knows that none before `start` does.
pub fn SetIndex.first_match(self, rows: [Int], start: Size = 0) -> Int? {
  // The sets from here on are too small.
  end = @sets.partition_point(set => max_outside(set.size, rows.size, @tolerance) >= 0)
  if end <= start { return none }

  ids = if end - start <= rows.size {
    List.filled_by(end - start, nth => start + nth)
  } else {
    @ids_lacking_at_most(max_outside(rows.size, @sets[end - 1].size, @tolerance), rows)
  }

  ids.first_where(id => is_match(@sets[id], rows, @tolerance))
}

// Returns some ids in rising order, including each set that lacks at most `count` of the rows. Such
// a set has one of any `count + 1` of them, so it only looks at those that are in the fewest sets.
fn SetIndex.ids_lacking_at_most(self, count: Int, rows: [Int]) -> List<Int> {
  if count < 0 { return [] }

  rarest = rows.sorted_by(position => @ids_by_position[position].size)
  var ids = List<Int>()
  for position in rarest[..count + 1] { ids.extend(@ids_by_position[position]) }
  ids.sort()
  ids.dedup()
  ids
}
