// Compares sets of rows. A set is a list of positions, in rising order.

import ./options { Tolerance }
import ./positions { is_rising, is_set }

// Trying this many sets costs about as much as looking up which of them to try.
const few_sets = 16

// Whether the rows that are in only one set are within the tolerance of those that are in either.
// It's quickest if `others` is a run of consecutive rows.
fn is_match(rows: [Int], others: [Int], tolerance: Tolerance) -> Bool {
  proved require is_rising(rows) and is_rising(others)
  claim result == are_alike(rows, others, tolerance)

  proof alike_up_to_max_outside(rows, others, tolerance)
  allowed = max_outside(rows.size, others.size, tolerance)
  allowed >= 0
    and max_outside(others.size, rows.size, tolerance) >= 0
    and count_outside(rows, others, allowed + 1) <= allowed
}

// How many rows a set may have outside another, and still match it. That's negative if the other is
// too large to match at all.
fn max_outside(size: Size, other_size: Size, tolerance: Tolerance) -> Int {
  claim result == outside_limit(size, other_size, tolerance)

  (100 * size - (100 - tolerance) * other_size).floor_div(200 - tolerance)
}

// Counts the rows that aren't among the others, and stops at `limit`.
pub fn count_outside(rows: [Int], others: [Int], limit: Int) -> Int {
  proved require is_rising(rows) and is_rising(others)
  claim result == min(outside(rows, others), limit)

  if is_run(others) {
    start = rows.partition_point(row => row < others[0])
    end = rows.partition_point(row => row <= others[others.size - 1])
    proof run_has_no_gaps(others)
    return min(start + (rows.size - end), limit)
  }

  var count = 0, next = 0
  for at, row in rows {
    invariant if next > 0 and at < rows.size { others[next - 1] < rows[at] }

    if count >= limit { return limit }
    if next < others.size and others[next] < row {
      next += others[next..].partition_point(other => other < row)
    }

    if others.get(next) == row { next += 1 } else { count += 1 }
  }

  min(count, limit)
}

fn is_run(rows: [Int]) -> Bool { rows is [first, .., last] and last - first + 1 == rows.size }

// A growing list of sets, which finds a match without trying each of them.
pub type SetIndex {
  pub readonly tolerance: Tolerance,
  pub readonly sets: List<List<Int>>,  // Largest first. A set's id is its index.
  ids_by_position: List<List<Int>>,
}
  claim every id, set in @sets {
    set.size > 0
      and is_set(set, @ids_by_position.size)
      and every earlier in 0..id { @sets[earlier].size >= set.size }
  }
  claim every id, set in @sets {
    every position in set { @ids_by_position[position].has(id) }
  }

pub fn SetIndex.new(row_count: Size, tolerance: Tolerance) -> SetIndex {
  claim result.tolerance == tolerance and result.sets.is_empty()

  SetIndex { tolerance, sets: [], ids_by_position: List.filled(row_count, List<Int>()) }
}

// Adds a set that's no larger than the earlier ones.
pub fn SetIndex.add(edit self, rows: [Int]) {
  proved require rows.size > 0 and is_rising(rows)
  proved require every set in @sets { set.size >= rows.size }
  claim @sets == old @sets + [rows.list()] and @tolerance == old @tolerance

  for position in rows { @ids_by_position[position].push(@sets.size) }
  @sets.push(rows)
}

// The id of the first set that matches some rows. The caller knows that none before `start` does.
pub fn SetIndex.first_match(self, rows: [Int], start: Size = 0) -> Int? {
  proved require is_rising(rows)
  proved require every id, set in @sets {
    if id < start { not are_alike(set, rows, @tolerance) }
  }

  claim result == @sets.find_where(set => are_alike(set, rows, @tolerance))

  // The sets from here on are too small.
  end = @sets.partition_point(set => max_outside(set.size, rows.size, @tolerance) >= 0)

  prove every id, set in @sets {
    if are_alike(set, rows, @tolerance) {
      id < end and outside(rows, set) <= outside_limit(rows.size, @sets[end - 1].size, @tolerance)
    }
  } by {
    alike_up_to_max_outside(set, rows, @tolerance)
  }

  if end <= start { return none }

  // A run is compared without visiting its rows, so more sets are worth trying.
  should_try_all = end - start <= if is_run(rows) { rows.size } else { min(rows.size, few_sets) }
  ids = if should_try_all {
    List.filled_by(end - start, nth => start + nth)
  } else {
    @ids_lacking_at_most(max_outside(rows.size, @sets[end - 1].size, @tolerance), rows)
  }

  prove is_rising(ids)
  prove if should_try_all {
    every id in start..end { ids[id - start] == id }
  }

  prove every id, set in @sets {
    if are_alike(set, rows, @tolerance) { ids.has(id) }
  }

  ids.first_where(id => is_match(@sets[id], rows, @tolerance))
}

// Returns some ids in rising order, including each set that lacks at most `count` of the rows. Such
// a set has one of any `count + 1` of them, so it only looks at those that are in the fewest sets.
fn SetIndex.ids_lacking_at_most(self, count: Int, rows: [Int]) -> List<Int> {
  claim is_rising(result)
  claim every id, set in @sets {
    if outside(rows, set) <= count { result.has(id) }
  }

  if count < 0 { return [] }

  rarest = rows.sorted_by(position => @ids_by_position[position].size)
  var ids = List<Int>()
  for at, position in rarest[..count + 1] {
    invariant every id, set in @sets { ids.has(id) or outside(rarest[..at], set) == at }

    ids.extend(@ids_by_position[position])
  }

  ids.sort()
  ids.dedup()
  ids
}

pub spec fn outside(rows: [Int], others: [Int]) -> Int { rows.count(row => not others.has(row)) }

pub spec fn are_alike(a: [Int], b: [Int], tolerance: Tolerance) -> Bool {
  opaque

  (outside(a, b) + outside(b, a)) * 100 <= tolerance * (outside(a, b) + b.size)
}

spec fn outside_limit(size: Int, other_size: Int, tolerance: Tolerance) -> Int {
  (100 * size - (100 - tolerance) * other_size).floor_div(200 - tolerance)
}

proof fn alike_up_to_max_outside(a: [Int], b: [Int], tolerance: Tolerance) {
  require is_rising(a) and is_rising(b)
  claim are_alike(a, b, tolerance) == (outside(a, b) <= outside_limit(a.size, b.size, tolerance))
  claim are_alike(a, b, tolerance) == (outside(b, a) <= outside_limit(b.size, a.size, tolerance))

  overlap_is_mutual(a, b)
  prove a.size - outside(a, b) == b.size - outside(b, a)
}

proof fn overlap_is_mutual(a: [Int], b: [Int]) {
  require is_rising(a) and is_rising(b)
  claim a.count(row => b.has(row)) == b.count(row => a.has(row))

  if a.last() is some(last) {
    before = a[..a.size - 1]
    overlap_is_mutual(before, b)
    if b.find(last) is some(at) {
      count_differs_at(b, at, row => a.has(row), row => before.has(row))
    }
  }
}

proof fn run_has_no_gaps(rows: [Int]) {
  require rows.size > 0 and is_rising(rows)

  spec last = rows[rows.size - 1]

  claim last - rows[0] + 1 >= rows.size
  claim if last - rows[0] + 1 == rows.size {
    every row in rows[0]..=last { rows.has(row) }
  }

  if rows.size > 1 { run_has_no_gaps(rows[..rows.size - 1]) }
}
