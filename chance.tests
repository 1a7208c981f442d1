test "evidence is the log-likelihood ratio, less the allowance for luck" {
  // Ten coin tosses are explained perfectly, which gains ln(2^10).
  found = evidence(Tally { failing: 5, passing: 0 }, Tally { failing: 0, passing: 5 }, 2.0)
  expect (found - F64.ln(1024.0 / 200.0)).abs() < 1e-9
}

test "a part that's no worse than the rest is no evidence" {
  part = each(
    Tally { failing: 50, passing: 50 },
    Tally { failing: 0, passing: 400 },
    Tally { failing: 500, passing: 500 },
  )

  rest = Tally { failing: 500 - part.failing, passing: 500 - part.passing }
  expect evidence(part, rest, 1.0) < 0.0
}
