import ./samples { least_cost, small_problem }

fn expect_honest(problem: Problem, max_work: Int) -> Outcome {
  outcome = search(problem, F64.infinity(), max_work)
  picks = outcome.picks else panic("rounding down always fits")
  expect problem.slack(picks).all(left => left >= 0) and problem.cost(picks) == outcome.cost
  expect outcome.floor <= least_cost(problem.items, problem.budgets) + 1e-9
  outcome
}

test "a finished search finds the least cost" (seed: Int) {
  problem = small_problem(seed)
  outcome = expect_honest(problem, Int.max_value())
  expect outcome.cost == least_cost(problem.items, problem.budgets)
  expect outcome.floor == outcome.cost
}

test "a search that's cut short still fits, and its floor is true" (seed: Int, max_work: u8) {
  _ = expect_honest(small_problem(seed), 10 * Int(max_work))
}

test "it only returns picks that beat the given cost" (seed: Int) {
  problem = small_problem(seed)
  least = least_cost(problem.items, problem.budgets)
  expect search(problem, least, Int.max_value()).picks is none
  expect search(problem, least + 0.5, Int.max_value()).cost == least
}
