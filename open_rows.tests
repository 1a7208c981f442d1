import ./problems { Scope }
import ./rows { Row, SortedRows }
import ./tests/helpers { Few, rows_where, with_fields }

type Drawn { supplier: Few, depot: Few, is_bad: Bool }

fn tally_of(rows: [Row], scope: Scope) -> Tally {
  inside = rows.filter(row => scope.includes(row))
  passing = inside.count(row => row.errors.is_empty())
  Tally { failing: inside.size - passing, passing }
}

test "each category's open rows are those in no closed scope, however the scopes overlap" (
  drawn: [Drawn; 24],
  closed: List<(Bool, Few)>,
) {
  rows = with_fields(rows_where(drawn.size, n => drawn[n - 1].is_bad), n => [
    ("supplier", "{drawn[n - 1].supplier}"),
    ("depot", "{drawn[n - 1].depot}"),
  ])

  positions = List.filled_by(rows.size, position => position)
  hits = positions.filter(position => drawn[position].is_bad)
  categories = Categories.new(SortedRows.new(rows), 0)
  var open = OpenRows.new(categories, hits), left = copy rows
  for (is_depot, value) in closed {
    scope: Scope = :field(if is_depot { "depot" } else { "supplier" }, "{value}")
    inside = positions.filter(position => scope.includes(rows[position]))
    misses = inside.filter(position => not hits.has(position))
    open.close_hits(inside.filter_map(position => hits.find(position)), misses.size)
    open.close_misses(misses)
    left.retain(row => not scope.includes(row))

    expect open.is_open == hits.map(hit => left.has(rows[hit]))
    expect open.total.failing == tally_of(left, :all_rows).failing
    for id in 0..categories.count() {
      expected = tally_of(left, categories.scope(id))
      expect open.failing_by_id.has(id) == (expected.failing > 0)
      if expected.failing > 0 { expect open.open_in(id) == expected }
    }
  }
}
