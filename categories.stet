// Finds the files and field values in which a group's errors gather.

part luck

import ./chance { Tally }
import ./covers { Piece }
import ./patterns { Candidate, Errors }
import ./problems { Scope }
import ./rows { SortedRows }

// Every file and field value. Each one's id is its position in `sizes`.
pub type Categories {
  sizes: Map<Scope, Int>,
  ids_by_position: List<List<Int>>,
  positions_by_id: List<List<Int>>,  // Empty for those with too few rows to be a pattern.
  wider_by_id: List<List<Int>>,      // For a large field value, the larger categories that hold it.
  pub readonly large_count: Int,     // How many have enough rows to be a pattern.
}

pub fn Categories.new(rows: SortedRows, min_pattern_rows: Size) -> Categories {
  var sizes = Map<Scope, Int>(), ids_by_position = List<List<Int>>()
  for position in 0..rows.count() {
    row = rows.at(position)
    var ids = row.fields.map(((name, value)) => sizes.position_or_insert(:field(name, value), 0))
    if not row.file.is_empty() { ids.push(sizes.position_or_insert(:file(row.file), 0)) }

    // A row that repeats a field is still one row.
    ids.sort()
    ids.dedup()
    for id in ids { sizes.value_at(id) += 1 }
    ids_by_position.push(ids)
  }

  var positions_by_id = List.filled(sizes.size, List<Int>())
  for position, ids in ids_by_position {
    for id in ids {
      if sizes.value_at(id) >= min_pattern_rows { positions_by_id[id].push(position) }
    }
  }

  large_count = sizes.count((_, size) => size >= min_pattern_rows)
  var categories = Categories {
    sizes,
    ids_by_position,
    positions_by_id,
    wider_by_id: [],
    large_count,
  }

  categories.wider_by_id = List.filled_by(categories.sizes.size, id => categories.find_wider(id))
  categories
}

// One that has every row is left out, since each candidate is judged against the whole import.
fn Categories.find_wider(self, id: Int) -> List<Int> {
  positions = @positions_by_id[id]
  if positions.is_empty() or @sizes.key_at(id) is :file(_) { return [] }

  @ids_by_position[positions[0]].filter(other => {
    positions.size < @sizes.value_at(other) < @ids_by_position.size
      and positions.all(position => @has(other, position))
  })
}

fn Categories.has(self, id: Int, position: Int) -> Bool {
  ids = @ids_by_position[position]
  ids.get(ids.partition_point(each => each < id)) == id
}

// Whether a scope is a field value that lies within a wider value or file.
pub fn Categories.has_wider(self, scope: Scope) -> Bool {
  @sizes.position(scope) is some(id) and not @wider_by_id[id].is_empty()
}

// The large categories that have all of `count` consecutive rows.
pub fn Categories.holding(self, first: Int, count: Int) -> List<Scope> {
  @ids_by_position[first].filter_map(id => {
    positions = @positions_by_id[id]
    last = positions.get(positions.partition_point(each => each < first) + count - 1)
    if last == first + count - 1 { @sizes.key_at(id) } else { none }
  })
}

// Returns the categories that have at least `min_rows` errors that aren't explained yet.
pub fn Categories.candidates(self, errors: Errors, min_rows: Size) -> List<Candidate> {
  var all_failing = Map<Int, Int>(), open_failing = Map<Int, Int>()
  for at, position in errors.hits {
    for id in @ids_by_position[position] {
      all_failing.increment(id)
      if errors.is_open[at] { open_failing.increment(id) }
    }
  }

  open_failing.filter_map((id, open) => {
    if open < min_rows { return none }
    passing = @sizes.value_at(id) - all_failing[id]
    part = Tally { failing: open, passing }
    Candidate {
      scope: @sizes.key_at(id),
      all: Tally { failing: all_failing[id], passing },
      open_failing: open,
      tried: F64(@large_count),
      evidence: chance.evidence(part, errors.open_outside(part), F64(@large_count)),
    }
  })
}

// The rows of a candidate's category.
pub fn Categories.piece(self, candidate: Candidate, hits: [Int]) -> Piece {
  id = @sizes.position(candidate.scope) else panic("the candidate is a category")
  var piece = Piece { hit_indexes: [], misses: [] }
  for position in @positions_by_id[id] {
    at = hits.partition_point(hit => hit < position)
    if hits.get(at) == position { piece.hit_indexes.push(at) } else { piece.misses.push(position) }
  }

  piece
}
