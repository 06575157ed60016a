// Lower bounds on the cost of a knapsack problem, from any prices that aren't negative.
//
// Picks that fit use no more than the budgets. So charging for each load at those prices, and
// refunding the budgets, can't raise their cost, and then each item can be minimized by itself.
import ./knapsack { Choice, Problem, Range }

pub type Bound {
  pub readonly floor: F64,  // no picks that fit cost less
  item_prices: List<F64>,
  cheapest: List<Choice>,  // for each item, at its price
}

// The bound covers the picks that are within `ranges`.
pub fn Bound.new(problem: Problem, ranges: [Range], row_prices: [F64]) -> Bound {
  item_prices = problem.items.map(item => item.rows.sum(row => row_prices[row]))
  var cheapest = List<Choice>(), slack = copy problem.budgets, floor = 0.0
  for index, item in problem.items {
    choice = item.choices[ranges[index].first..ranges[index].last + 1].min_by(
      each => each.cost + item_prices[index] * F64(each.load)
    ) else panic("a range is never empty")
    item.charge(edit slack, choice.load)
    floor += choice.cost
    cheapest.push(choice)
  }

  // Netting the loads against the budgets in integers first keeps the rounding error small.
  for row, price in row_prices { floor -= price * F64(slack[row]) }
  Bound { floor, item_prices, cheapest }
}

// Picks that fit cost at least the floor plus the penalties of all their choices.
pub fn Bound.penalty(self, item: Int, choice: Choice) -> F64 {
  choice.cost - @cheapest[item].cost + @item_prices[item] * F64(choice.load - @cheapest[item].load)
}

// Trims from each range's ends the choices that can't be part of picks that cost less than
// `target`.
pub fn Bound.narrow(self, problem: Problem, edit ranges: [Range], target: F64) {
  require @floor < target

  for index, item in problem.items {
    edit range = ranges[index]
    while @penalty(index, item.choices[range.first]) >= target - @floor { range.first += 1 }
    while @penalty(index, item.choices[range.last]) >= target - @floor { range.last -= 1 }
  }
}
