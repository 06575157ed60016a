import ./samples { least_shifted_cost, small_shifting }

fn expect_honest(shifting: Shifting, max_work: Int) -> Outcome {
  problem = shifting.widest()
  outcome = search(shifting, problem.cost(problem.tightest()), max_work)
  picks = outcome.picks else problem.tightest()
  expect shifting.fits(picks) and problem.cost(picks) == outcome.cost
  expect outcome.floor <= least_shifted_cost(shifting) + 1e-9
  outcome
}

test "a finished search finds the least cost" (seed: Int) {
  shifting = small_shifting(seed)
  outcome = expect_honest(shifting, Int.max_value())
  expect outcome.cost == least_shifted_cost(shifting) and outcome.floor == outcome.cost
}

test "a search that's cut short still fits, and its floor is true" (seed: Int, max_work: u8) {
  _ = expect_honest(small_shifting(seed), 20 * Int(max_work))
}
