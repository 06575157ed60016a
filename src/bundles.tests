import random
import ./samples { least_cost, small_problem }

test "bundling keeps the least cost, and unpacking keeps cost and slack" (
  seed: Int,
  max_work: u16,
) {
  problem = small_problem(seed)
  least = least_cost(problem.items, problem.budgets)
  var rng = random.new(seed)
  bound = Bound(problem, problem.full_ranges(), problem.budgets.map(_ => rng.float()))
  bundling = Bundling(problem, bound, least + 0.5, max_work)
  expect least_cost(bundling.problem.items, bundling.problem.budgets) == least

  picks = bundling.problem.items.map(item => rng.below(item.choices.size))
  expect problem.cost(bundling.unpack(picks)) == bundling.problem.cost(picks)
  expect problem.slack(bundling.unpack(picks)) == bundling.problem.slack(picks)
}
