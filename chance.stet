// Tells a real concentration of errors from one that luck would produce.

// Of some rows, how many have the error and how many don't.
pub data Tally { failing: Int, passing: Int }

// A pattern has to be about this many times less likely than the best that luck would offer.
const odds_against_luck = 100.0

pub fn Tally.rows(self) -> Int { @failing + @passing }

pub fn Tally.plus(self, other: Tally) -> Tally {
  Tally { failing: @failing + other.failing, passing: @passing + other.passing }
}

pub fn Tally.minus(self, other: Tally) -> Tally {
  Tally { failing: @failing - other.failing, passing: @passing - other.passing }
}

// The share of the rows that have the error, or 0 if there are no rows.
pub fn Tally.rate(self) -> F64 {
  if @failing == 0 { 0.0 } else { F64(@failing) / F64(@rows()) }
}

// How much better the errors are explained if `part` has a higher rate than `rest`, as a
// log-likelihood ratio. The more parts were tried, the better the best looks by luck, so that's
// taken off. A result above 0 is worth claiming, and results for separate parts add up.
pub fn evidence(part: Tally, rest: Tally, parts_tried: F64) -> F64 {
  gain = if part.rate() > rest.rate() { fit(part) + fit(rest) - fit(part.plus(rest)) } else { 0.0 }
  gain - luck_margin(parts_tried)
}

// Whether luck could well give one of the parts that were tried these errors, if its rows fail as
// often as some others do. Having no `evidence` isn't enough, since two good rows give none either.
pub fn is_likely(part: Tally, others: Tally, parts_tried: F64) -> Bool {
  if others.failing == 0 { return false }

  // A few rows give only a rough rate, so it's taken to be a standard error higher.
  seen = others.rate()
  rate = seen + (seen * (1.0 - seen) / F64(others.rows())).sqrt()
  part.rate() <= rate or fit(part) - fit_at(part, rate) <= luck_margin(parts_tried)
}

// The most log-likelihood that luck is taken to give the best of the parts that were tried.
pub fn luck_margin(parts_tried: F64) -> F64 { (parts_tried * odds_against_luck).ln() }

// The log-likelihood of some rows, if each fails at their common rate.
fn fit(tally: Tally) -> F64 {
  if tally.failing == 0 or tally.passing == 0 { 0.0 } else { fit_at(tally, tally.rate()) }
}

fn fit_at(tally: Tally, rate: F64) -> F64 {
  F64(tally.failing) * rate.ln() + F64(tally.passing) * (1.0 - rate).ln()
}
