// Knapsack problems for the tests of the solver's modules.
import random
import ./knapsack { Choice, Item, Problem }

// It has few enough choices to try them all. Costs have ties, flat stretches and sudden drops.
pub fn small_problem(seed: Int) -> Problem {
  var rng = random.new(seed)
  row_count = 1 + rng.below(4)
  var items = List<Item>()
  for _ in 0..1 + rng.below(6) {
    var choices: List<Choice> = [Choice { load: 0, cost: 40.0 }]
    for at in 0..rng.below(5) {
      load = choices[at].load + 1 + rng.below(6)
      choices.push(Choice { load, cost: choices[at].cost - F64(rng.below(8)) })
    }

    rows = List.filled_by(row_count, row => row).filter(_ => rng.below(3) > 0)
    items.push(Item { choices, rows })
  }

  Problem { items, budgets: List.filled_by(row_count, _ => rng.below(25)) }
}

// Tries every way to pick.
pub fn least_cost(items: [Item], budgets: [Int]) -> F64 {
  if budgets.any(budget => budget < 0) { return F64.infinity() }
  item = items.first() else return 0.0
  var least = F64.infinity()
  for choice in item.choices {
    var left = copy budgets
    for row in item.rows { left[row] -= choice.load }
    least = min(least, choice.cost + least_cost(items[1..], left))
  }

  least
}
