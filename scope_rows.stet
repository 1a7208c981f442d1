// Looks up the rows in a scope. There may be thousands of patterns, so a lookup can't cost a pass
// over the rows.

import ./positions { is_set, selected_size, selects }
import ./problems { Scope, is_inside }
import ./rows { Row, SortedRows }

type Field = (Text, Text)  // A name and a value.

pub type ScopeRows {
  pub readonly rows: read SortedRows,
  all: List<Int>,  // Every position, so that a file or a stretch is a slice of it.
  by_field: Map<Field, List<Int>>,
}
  claim @all == range_list(0, @rows.count())
  claim every field, positions in @by_field {
    selects(positions, @rows.list(), row => row.fields.has(field))
  }

// Only the given scopes may be looked up, since some fields differ in every row.
pub fn ScopeRows.new(rows: read SortedRows, scopes: [Scope]) -> ScopeRows {
  from rows
  claim identical(result.rows, rows)

  var by_field = Map<Field, List<Int>>()
  for scope in scopes {
    if scope is :field(name, value) { by_field[(name, value)] = [] }
  }

  for position in 0..rows.count() {
    invariant has_positions(by_field, rows.list(), position, [])

    fields = rows.at(position).fields
    for at, field in fields {
      invariant has_positions(by_field, rows.list(), position, fields[..at])

      edit positions = by_field.get(field) else continue
      if positions.last() != position { positions.push(position) }
    }
  }

  ScopeRows { rows, all: List.filled_by(rows.count(), position => position), by_field }
}

// The positions of the rows in a scope, in rising order.
pub fn ScopeRows.positions(self, scope: Scope) -> [Int] {
  claim selects(result, @rows.list(), row => is_inside(scope, row))

  match scope {
    :all_rows => @all
    :file(file) => @stretch(file, Int.min_value(), Int.max_value())
    :field(name, value) => @by_field.get((name, value)) else panic("the scope was given to `new`")
    :stretch(file, first, last) => @stretch(file, first, last)
  }
}

pub fn ScopeRows.count(self, scope: Scope) -> Int {
  claim result == @rows.rows.count(row => is_inside(scope, row))

  in_scope = @positions(scope)
  proof selected_size(in_scope, @rows.list(), row => is_inside(scope, row))
  in_scope.size
}

fn ScopeRows.stretch(self, file: Str, first: Int, last: Int) -> [Int] {
  claim selects(result, @rows.list(), row => row.file == file and first <= row.number <= last)

  start = @all.partition_point(position => {
    row = @rows.at(position)
    (row.file[..], row.number) < (file, first)
  })

  end = @all.partition_point(position => {
    row = @rows.at(position)
    (row.file[..], row.number) <= (file, last)
  })

  if first <= last { @all[start..end] } else { [] }
}

// Whether each list has its field's rows before `next`, and `next` too if it's among those fields.
spec fn has_positions(
  by_field: Map<Field, List<Int>>,
  rows: [Row],
  next: Int,
  next_fields: [Field],
) -> Bool {
  every field, positions in by_field {
    is_set(positions, next + 1)
      and positions.has(next) == next_fields.has(field)
      and every position, row in rows {
        if position < next { positions.has(position) == row.fields.has(field) }
      }
  }
}
