import ./tests/helpers { Few }

test "a lookup finds exactly the rows that a scope includes" (
  depots_by_place: Map<(Few, Int), List<Few>>,
  name: Few,
  first: Int,
  last: Int,
) {
  rows = depots_by_place.map(((file, number), depots) => Row {
    file: "{file}.csv",
    number,
    fields: depots.map(depot => ("depot", "{depot}")),
  })

  scopes: List<Scope> = [
    :all_rows,
    :file("{name}.csv"),
    :field("depot", "{name}"),
    :field("supplier", "{name}"),
    :stretch("{name}.csv", first, last),
  ]

  sorted = SortedRows.new(rows)
  scope_rows = ScopeRows.new(sorted, scopes)
  all = List.filled_by(rows.size, position => position)
  for scope in scopes {
    expect scope_rows.positions(scope)
      == all.filter(position => scope.includes(sorted.at(position)))
  }
}
