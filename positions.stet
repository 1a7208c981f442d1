// Says what a list of positions stands for, for the claims that count rows by their positions.

import ./rows { Row }

pub spec fn is_rising(positions: [Int]) -> Bool {
  every i in 0..positions.size {
    every j in 0..i { positions[j] < positions[i] }
  }
}

pub spec fn is_set(positions: [Int], row_count: Int) -> Bool {
  is_rising(positions) and every position in positions { 0 <= position < row_count }
}

// Whether these are the positions of exactly the rows that pass a test, in rising order.
pub spec fn selects(positions: [Int], rows: [Row], is_selected: fn(Row) -> Bool) -> Bool {
  is_set(positions, rows.size)
    and every position, row in rows { positions.has(position) == is_selected(row) }
}

// Counting among some different positions is the same as counting among them all.
pub proof fn count_among_all(positions: [Int], row_count: Int, test: fn(Int) -> Bool) {
  require positions.all_distinct(position => position)
  require every position in positions { 0 <= position < row_count }
  claim positions.count(test)
    == range_list(0, row_count).count(position => positions.has(position) and test(position))

  if positions.last() is some(last) {
    before = positions[..positions.size - 1]
    count_among_all(before, row_count, test)
    count_differs_at(
      range_list(0, row_count),
      last,
      position => positions.has(position) and test(position),
      position => before.has(position) and test(position),
    )
  }
}

pub proof fn selected_size(positions: [Int], rows: [Row], is_selected: fn(Row) -> Bool) {
  require selects(positions, rows, is_selected)
  claim positions.size == rows.count(is_selected)

  count_among_all(positions, rows.size, _ => true)
  prove positions.size == range_list(0, rows.size).count(position => is_selected(rows[position]))
}

pub proof fn same_items_same_list(a: [Int], b: [Int]) {
  require is_rising(a) and is_rising(b)
  require every position in a { b.has(position) }, every position in b { a.has(position) }
  claim a == b

  if b.size > 0 { same_items_same_list(a[..a.size - 1], b[..b.size - 1]) }
}
