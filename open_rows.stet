// Keeps track of which rows are open, which means that they're in no blamed scope yet.

import ./chance { Tally }

// One group's errors. An error is open until a pattern accounts for it.
pub data Errors {
  hits: [Int],          // The positions of the rows that have the error, in rising order.
  is_open: List<Bool>,  // For each hit.
  open: Tally,          // The rows that are in no pattern's scope yet.
}

// The open rows outside a scope. Misses that it shares with an earlier scope come off twice, since
// finding them would cost each error a pass over the rows. That makes the other rows look worse,
// so it can only count against blaming the scope.
pub fn Errors.open_outside(self, part: Tally) -> Tally {
  Tally { failing: @open.failing - part.failing, passing: max(@open.passing - part.passing, 0) }
}
