import ./knapsack { Choice, Item }
import ./samples { least_cost, small_problem }

test "it finds the least cost" (seed: Int) {
  problem = small_problem(seed)
  solution = solve(problem, problem.tightest(), Int.max_value())
  expect problem.slack(solution.picks).all(left => left >= 0)
  expect problem.cost(solution.picks) == least_cost(problem.items, problem.budgets)
  expect solution.gap == 0.0
}

test "with little work, the picks fit and the gap is true" (seed: Int, max_work: u16) {
  problem = small_problem(seed)
  solution = solve(problem, problem.tightest(), max_work)
  expect problem.slack(solution.picks).all(left => left >= 0)
  expect problem.cost(solution.picks) - solution.gap
    <= least_cost(problem.items, problem.budgets) + 1e-9
}

test "a row that can't be exceeded doesn't tie its items together" {
  choices: List<Choice> = [Choice { load: 0, cost: 2.0 }, Choice { load: 5, cost: 1.0 }]
  rows: List<List<Int>> = [[0, 1], [1, 2], [0], []]
  problem = Problem { items: rows.map(own => Item { choices, rows: own }), budgets: [9, 10, 4] }
  expect groups.split(problem).map(group => (group.items, group.rows))
    == [([1], [2]), ([3], []), ([0, 2], [0])]
}
