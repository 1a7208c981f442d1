import random

type Position = Int where 0 <= it < 12

fn run(first: Int, last: Int) -> List<Int> { List.filled_by(last - first + 1, nth => first + nth) }

fn is_plain_match(a: [Int], b: [Int], tolerance: Tolerance) -> Bool {
  either = Set.of(a + b).keys()
  either.count(row => a.has(row) != b.has(row)) * 100 <= tolerance * either.size
}

test "sets match up to exactly the tolerance" {
  expect is_match(run(1, 100), run(11, 100), 10) and is_match(run(11, 100), run(1, 100), 10)
  expect not is_match(run(1, 100), run(12, 100), 10) and not is_match(run(12, 100), run(1, 100), 10)
  expect is_match(run(1, 95), run(6, 100), 10) and not is_match(run(1, 95), run(6, 100), 9)
  expect is_match([7], [7], 0) and not is_match([7], [7, 8], 49)
}

test "sets are compared as they would be row by row" (
  some_rows: Set<Position>,
  other_rows: Set<Position>,
  tolerance: Tolerance,
  limit: Position,
) {
  rows = some_rows.map(row => Int(row)).sorted()
  others = each(other_rows.map(row => Int(row)).sorted(), run(2, 9))
  expect count_outside(rows, others, limit) == min(rows.count(row => not others.has(row)), limit)
  expect is_match(rows, others, tolerance) == is_plain_match(rows, others, tolerance)
}

test "the index finds the first match among many sets that are nearly alike" (
  seed: u8,
  tolerance: Tolerance,
) {
  var rng = random.new(Int(seed))
  var sets = List.filled_by(60, _ => {
    first = rng.below(4)
    [first] + run(first + 1, first + rng.below(20)).filter(_ => rng.chance(0.9))
  })

  sets[..40].sort_by(set => -set.size)
  var index = SetIndex.new(24, tolerance)
  for set in sets[..40] { index.add(set) }
  for rows in sets {
    expected = sets[..40].find_where(set => is_plain_match(set, rows, tolerance))
    expect index.first_match(rows) == expected
    expect index.first_match(rows, start: expected else 40) == expected
  }
}
