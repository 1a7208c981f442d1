// Finds the files and field values in which a group's errors gather.

part luck

import ./candidates { Candidate }
import ./chance { Tally }
import ./problems { Scope }
import ./rows { SortedRows }

// Every file and field value. Each one's id is its position in `sizes`.
pub type Categories {
  sizes: Map<Scope, Int>,
  ids_by_position: List<List<Int>>,
  positions_by_id: List<List<Int>>,  // Empty for those with too few rows to be a pattern.
  wider_by_id: List<List<Int>>,      // For a large field value, the larger categories that hold it.
  pub readonly large_count: Int,     // How many have enough rows to be a pattern.
}

pub fn Categories.new(rows: SortedRows, min_pattern_rows: Size) -> Categories {
  var sizes = Map<Scope, Int>(), ids_by_position = List<List<Int>>()
  for position in 0..rows.count() {
    row = rows.at(position)
    var ids = row.fields.map(((name, value)) => sizes.position_or_insert(:field(name, value), 0))
    if not row.file.is_empty() { ids.push(sizes.position_or_insert(:file(row.file), 0)) }

    // A row that repeats a field is still one row.
    ids.sort()
    ids.dedup()
    for id in ids { sizes.value_at(id) += 1 }
    ids_by_position.push(ids)
  }

  var positions_by_id = List.filled(sizes.size, List<Int>())
  for position, ids in ids_by_position {
    for id in ids {
      if sizes.value_at(id) >= min_pattern_rows { positions_by_id[id].push(position) }
    }
  }

  large_count = sizes.count((_, size) => size >= min_pattern_rows)
  var categories = Categories {
    sizes,
    ids_by_position,
    positions_by_id,
    wider_by_id: [],
    large_count,
  }

  categories.wider_by_id = List.filled_by(categories.sizes.size, id => categories.find_wider(id))
  categories
}

// One that has every row is left out, since each candidate is judged against the whole import.
fn Categories.find_wider(self, id: Int) -> List<Int> {
  positions = @positions_by_id[id]
  if positions.is_empty() or @sizes.key_at(id) is :file(_) { return [] }

  @ids_by_position[positions[0]].filter(other => {
    positions.size < @sizes.value_at(other) < @ids_by_position.size
      and positions.all(position => @has(other, position))
  })
}

pub fn Categories.scope(self, id: Int) -> read Scope { @sizes.key_at(id) }

pub fn Categories.positions(self, id: Int) -> [Int] { @positions_by_id[id] }

pub fn Categories.ids_at(self, position: Int) -> [Int] { @ids_by_position[position] }

pub fn Categories.has(self, id: Int, position: Int) -> Bool {
  ids = @ids_by_position[position]
  ids.get(ids.partition_point(each => each < id)) == id
}

// Whether a scope is a field value that lies within a wider value or file.
pub fn Categories.has_wider(self, scope: Scope) -> Bool {
  @sizes.position(scope) is some(id) and not @wider_by_id[id].is_empty()
}

// The large categories that have all of `count` consecutive rows.
pub fn Categories.holding(self, first: Int, count: Int) -> List<Scope> {
  @ids_by_position[first].filter_map(id => {
    positions = @positions_by_id[id]
    last = positions.get(positions.partition_point(each => each < first) + count - 1)
    if last == first + count - 1 { @sizes.key_at(id) } else { none }
  })
}
