// Works out what each row of a solved problem costs to keep, by solving again without it.
import ./groups
import ./knapsack { Problem }
import ./solver { Solution, solve }

// The true amount is within `margin` of this one. That's 0 unless a search was cut short.
pub data Estimate { amount: F64, margin: F64 }

pub data Expense {
  row: Int,
  if_dropped: Estimate,  // what would be saved without this row
  by_itself: Estimate,   // what it would add to the cost if it were the only row
}

// Returns the rows that cost anything, with those that would save the most first.
pub fn rank(problem: Problem, solution: Solution, max_work: Int) -> List<Expense> {
  all_groups = groups.split(problem)
  row_count = all_groups.sum(group => group.rows.size)
  var expenses = List<Expense>()
  for group in all_groups {
    picks = group.items.map(index => solution.picks[index])
    for at, row in group.rows {
      by_itself = cost_by_itself(group.problem, at, max_work / row_count)
      if in_printed_units(by_itself) == 0.0 { continue }
      var if_dropped = saving_without(group.problem, at, picks, max_work / row_count)
      if_dropped.margin = max(if_dropped.margin, solution.gap)
      expenses.push(Expense { row, if_dropped, by_itself })
    }
  }

  expenses.sorted_by(
    each => (-in_printed_units(each.if_dropped), -in_printed_units(each.by_itself), each.row)
  )
}

// Amounts that print the same count as a tie.
fn in_printed_units(estimate: Estimate) -> F64 { (estimate.amount * 10_000.0).round() }

fn saving_without(problem: Problem, dropped: Int, picks: [Int], max_work: Int) -> Estimate {
  every_item = List.filled_by(problem.items.size, index => index)
  rest = groups.extract(problem, every_item, row => row != dropped).problem
  solution = solve(rest, picks, max_work)
  Estimate { amount: max(rest.cost(picks) - rest.cost(solution.picks), 0.0), margin: solution.gap }
}

fn cost_by_itself(problem: Problem, kept: Int, max_work: Int) -> Estimate {
  members = List
    .filled_by(problem.items.size, index => index)
    .filter(index => problem.items[index].rows.has(kept))
  alone = groups.extract(problem, members, row => row == kept).problem
  solution = solve(alone, alone.tightest(), max_work)
  amount = alone.cost(solution.picks) - alone.cost(alone.loosest())
  Estimate { amount: max(amount, 0.0), margin: solution.gap }
}
