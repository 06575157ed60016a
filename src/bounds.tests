import random
import ./samples { small_problem }

test "whatever the prices, picks that fit cost at least the floor and their penalties" (seed: Int) {
  problem = small_problem(seed)
  var rng = random.new(seed), ranges = problem.full_ranges()
  bound = Bound(problem, ranges, problem.budgets.map(_ => 3.0 * rng.float()))
  var picks = problem.items.map(item => rng.below(item.choices.size))
  for index in 0..picks.size {
    if problem.slack(picks).any(left => left < 0) { picks[index] = 0 }
  }

  var least = bound.floor
  for index, pick in picks {
    least += bound.penalty(index, problem.items[index].choices[pick])
  }

  expect bound.floor <= least <= problem.cost(picks) + 1e-9

  bound.narrow(problem, edit ranges, problem.cost(picks) + 1e-6)
  for index, pick in picks { expect ranges[index].first <= pick <= ranges[index].last }
}
