// Looks up the rows of a category, which is a file or a field value.

import ./problems { Scope }
import ./rows { SortedRows }

// A category's id is its position in `sizes`. It's large if it has enough rows to be a pattern, and
// only the large ones' rows are kept.
pub type Categories {
  sizes: Map<Scope, Int>,
  ids_by_position: List<List<Int>>,  // Each list is in rising order, here and below.
  positions_by_id: List<List<Int>>,
  pub readonly large_count: Int,
}

pub fn Categories.new(rows: SortedRows, min_pattern_rows: Size) -> Categories {
  var sizes = Map<Scope, Int>(), ids_by_position = List<List<Int>>()
  for position in 0..rows.count() {
    row = rows.at(position)
    var ids = row.fields.map(((name, value)) => sizes.position_or_insert(:field(name, value), 0))
    if not row.file.is_empty() { ids.push(sizes.position_or_insert(:file(row.file), 0)) }

    // A row that repeats a field is still one row.
    ids.sort()
    ids.dedup()
    for id in ids { sizes.value_at(id) += 1 }
    ids_by_position.push(ids)
  }

  var positions_by_id = List.filled(sizes.size, List<Int>())
  for position, edit ids in ids_by_position {
    ids.retain(id => sizes.value_at(id) >= min_pattern_rows)
    for id in ids { positions_by_id[id].push(position) }
  }

  large_count = sizes.count((_, size) => size >= min_pattern_rows)
  Categories { sizes, ids_by_position, positions_by_id, large_count }
}

pub fn Categories.count(self) -> Size { @sizes.size }

pub fn Categories.row_count(self) -> Size { @ids_by_position.size }

pub fn Categories.scope(self, id: Int) -> read Scope { @sizes.key_at(id) }

pub fn Categories.positions(self, id: Int) -> [Int] { @positions_by_id[id] }

pub fn Categories.ids_at(self, position: Int) -> [Int] { @ids_by_position[position] }

pub fn Categories.has(self, id: Int, position: Int) -> Bool {
  ids = @ids_by_position[position]
  ids.get(ids.partition_point(each => each < id)) == id
}

// Whether a category has every position from `first` to `last`.
pub fn Categories.has_range(self, id: Int, first: Int, last: Int) -> Bool {
  positions = @positions_by_id[id]
  positions.get(positions.partition_point(each => each < first) + (last - first)) == last
}
