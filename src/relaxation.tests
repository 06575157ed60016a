import random
import ./samples

// A relaxed solution is the best there is if it fits and the prices show that none is cheaper.
fn expect_optimal(relaxation: Relaxation, problem: Problem, ranges: [Range]) {
  (prices, blends) = (relaxation.row_prices(), relaxation.blends())
  var slack = problem.budgets.map(budget => F64(budget)), cost = 0.0, bound = 0.0
  for row, price in prices { bound -= price * slack[row] }
  for index, item in problem.items {
    choices = item.choices[ranges[index].first..ranges[index].last + 1]
    load = blends[index].load
    expect F64(choices[0].load) - 1e-6 <= load <= F64(choices[choices.size - 1].load) + 1e-6
    var price = 0.0
    for row in item.rows {
      slack[row] -= load
      price += prices[row]
    }

    cost += blends[index].cost
    bound += choices.map(each => each.cost + price * F64(each.load)).min_by(x => x)
      else panic("none")
  }

  expect slack.all(left => left > -1e-6)
  expect (cost - bound).abs() < 1e-6
}

test "it's optimal at first, and again each time that the ranges change" (seed: Int) {
  problem = samples.small_problem(seed)
  var relaxation = Relaxation(problem), ranges = problem.full_ranges(), rng = random.new(seed)
  for _ in 0..10 {
    if problem.slack(ranges.map(range => range.first)).all(left => left >= 0) {
      _ = relaxation.solve(problem, ranges)
      expect_optimal(relaxation, problem, ranges)
    }

    index = rng.below(ranges.size)
    size = problem.items[index].choices.size
    (a, b) = (rng.below(size), rng.below(size))
    ranges[index] = Range { first: min(a, b), last: max(a, b) }
  }
}
