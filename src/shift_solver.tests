import ./samples { least_shifted_cost, small_shifting }

test "it finds the least cost, and then keeps those picks" (seed: Int) {
  shifting = small_shifting(seed)
  solution = solve(shifting, shifting.widest().tightest(), Int.max_value())
  expect shifting.fits(solution.picks) and solution.gap == 0.0
  expect shifting.widest().cost(solution.picks) == least_shifted_cost(shifting)
  expect solve(shifting, solution.picks, Int.max_value()).picks == solution.picks
}

test "with little work, the picks fit and the gap is true" (seed: Int, max_work: u16) {
  shifting = small_shifting(seed)
  solution = solve(shifting, shifting.widest().tightest(), Int(max_work) / each(1, 8))
  expect shifting.fits(solution.picks)
  expect shifting.widest().cost(solution.picks) - solution.gap
    <= least_shifted_cost(shifting) + 1e-9
}
