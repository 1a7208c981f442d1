// Keeps track of which rows are open, which means that they're in no blamed scope yet.
//
// Throughout the search, a hit is the position of a row that has the group's error, and a miss is
// the position of one that doesn't.

import ./categories { Categories }
import ./chance { Tally }

pub type OpenRows {
  pub readonly categories: read Categories,
  pub readonly hits: [Int],  // In rising order, whether they're open or not.
  pub readonly is_open: List<Bool>,  // For each hit.
  pub readonly total: Tally,  // This may have too few good rows, as `outside` explains.
  pub readonly failing_by_id: Map<Int, Failing>,  // For each category that has an open hit.
  closed_misses: ClosedMisses?,  // None after `stop_counting_misses`.
}

// How many of a category's rows have the error.
pub data Failing { all: Int = 0, open: Int = 0 }

type ClosedMisses { positions: Set<Int> = Set(), count_by_id: Map<Int, Int> = Map() }

pub fn OpenRows.new(categories: read Categories, hits: [Int]) -> OpenRows {
  var failing_by_id = Map<Int, Failing>()
  for hit in hits {
    for id in categories.ids_at(hit) {
      edit failing = failing_by_id.get_or_insert(id, Failing {})
      failing.all += 1
      failing.open += 1
    }
  }

  OpenRows {
    categories,
    hits,
    is_open: List.filled(hits.size, true),
    total: Tally { failing: hits.size, passing: categories.row_count() - hits.size },
    failing_by_id,
    closed_misses: ClosedMisses {},
  }
}

// The open rows outside a scope. Misses that it shares with an earlier scope come off twice, since
// finding them would cost each candidate a pass over its rows. That makes the other rows look
// worse, so it can only count against blaming the scope.
pub fn OpenRows.outside(self, part: Tally) -> Tally {
  Tally { failing: @total.failing - part.failing, passing: max(@total.passing - part.passing, 0) }
}

// All the rows of a category that has an open hit.
pub fn OpenRows.all_in(self, id: Int) -> Tally {
  failing = @failing_by_id[id].all
  Tally { failing, passing: @categories.positions(id).size - failing }
}

// Exactly those of them that are open.
pub fn OpenRows.open_in(self, id: Int) -> Tally {
  closed = @closed_misses else panic("the misses are still being counted")
  Tally {
    failing: @failing_by_id[id].open,
    passing: @all_in(id).passing - (closed.count_by_id.get(id) else 0),
  }
}

// Takes out the bad rows of a scope that's blamed, which has `passing` good ones. Follow it with
// one of the next two methods.
pub fn OpenRows.close_hits(edit self, hit_indexes: [Int], passing: Int) {
  var closed = 0
  for at in hit_indexes {
    if not replace(edit @is_open[at], false) { continue }
    closed += 1
    for id in @categories.ids_at(@hits[at]) {
      edit failing = @failing_by_id[id]
      failing.open -= 1
      if failing.open == 0 { @failing_by_id.swap_remove(id) }
    }
  }

  @total = @outside(Tally { failing: closed, passing })
}

pub fn OpenRows.close_misses(edit self, misses: [Int]) {
  edit closed = @closed_misses else panic("the misses are still being counted")
  for miss in misses {
    if not closed.positions.add(miss) { continue }
    for id in @categories.ids_at(miss) {
      if @failing_by_id.has(id) { closed.count_by_id.increment(id) }
    }
  }
}

// Saves the cost of closing misses, for a caller that has no more need of `open_in`.
pub fn OpenRows.stop_counting_misses(edit self) { @closed_misses = none }

pub fn OpenRows.is_counting_misses(self) -> Bool { @closed_misses is not none }
