test "evidence is the log-likelihood ratio, less the allowance for luck" {
  // Ten coin tosses are explained perfectly, which gains ln(2^10).
  found = evidence(Tally { hits: 5, misses: 0 }, Tally { hits: 0, misses: 5 }, 2.0)
  expect (found - F64.ln(1024.0 / 200.0)).abs() < 1e-9
}

test "a part that's no worse than the rest is no evidence" {
  part = each(
    Tally { hits: 50, misses: 50 },
    Tally { hits: 0, misses: 400 },
    Tally { hits: 500, misses: 500 },
  )

  rest = Tally { hits: 500 - part.hits, misses: 500 - part.misses }
  expect evidence(part, rest, 1.0) < 0.0
}
