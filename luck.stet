// Tells whether a field value's errors are only the luck of a wider value or file that holds it.
// Some products of a bad supplier fail in every row by chance, though that looks remarkable against
// the whole import.

part of categories

// For each large category that has an open error, its rows that are in no pattern's scope yet.
pub type OpenRows {
  tallies: Map<Int, Tally>,  // By id.
  is_open: List<Bool>,       // For each hit.
  closed_misses: Set<Int> = Set(),
  pub readonly closed_scopes: Int = 0,
}

pub fn OpenRows.new(categories: Categories, hits: [Int]) -> OpenRows {
  var tallies = Map<Int, Tally>()
  for position in hits {
    for id in categories.ids_by_position[position] {
      size = categories.positions_by_id[id].size
      if size == 0 { continue }
      edit tally = tallies.get_or_insert(id, Tally { failing: 0, passing: size })
      tally.failing += 1
      tally.passing -= 1
    }
  }

  OpenRows { tallies, is_open: List.filled(hits.size, true) }
}

// Takes out the rows of a scope that's blamed. Its bad ones are given, as indexes into the hits.
pub fn OpenRows.close(
  edit self,
  categories: Categories,
  hits: [Int],
  blamed: Candidate,
  hit_indexes: [Int],
) {
  @closed_scopes += 1
  for at in hit_indexes {
    if replace(edit @is_open[at], false) {
      @remove(categories.ids_by_position[hits[at]], Tally { failing: 1, passing: 0 })
    }
  }

  for position in blamed.misses(categories, hits) {
    if @closed_misses.add(position) {
      @remove(categories.ids_by_position[position], Tally { failing: 0, passing: 1 })
    }
  }
}

fn OpenRows.remove(edit self, ids: [Int], row: Tally) {
  for id in ids {
    edit tally = @tallies.get(id) else continue
    tally = tally.minus(row)
    if tally.failing == 0 { @tallies.swap_remove(id) }
  }
}

// Whether a scope is a field value whose errors could be the luck of a category that holds it. Any
// category that has an open error could have been the lucky one.
pub fn OpenRows.is_lucky(self, categories: Categories, scope: Scope) -> Bool {
  id = categories.sizes.position(scope) else return false
  own = @tallies[id]
  categories.wider_by_id[id].any(wider => {
    chance.is_likely(own, @tallies[wider].minus(own), F64(@tallies.size))
  })
}
