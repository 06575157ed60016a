// Ranks the rows of a solved problem by what each costs to keep.
import ./groups { Group }
import ./knapsack { Problem }
import ./savings { Saving, plain_savings }
import ./shift_savings { savings_with_shifts }
import ./shifting { Shifting }
import ./solver { Solution, solve }

// A figure as the report gives it. The true amount is within `margin` of this one, either way. The
// margin is 0 unless a search was cut short.
pub data Estimate { amount: F64, margin: F64 }

pub data Expense {
  clearance: Int,        // its position in the draft
  if_dropped: Estimate,  // what would be saved without this row
  by_itself: Estimate,   // what it would add to the cost if it were the only row
}

// What a row would add to the cost if it were the only one. A search that's cut short can only put
// this too high, so it's from `most` down to `margin` less.
data LoneCost { most: F64, margin: F64 }

// There's one of each for every row of a group.
data Figures { savings: List<Saving>, lone_costs: List<LoneCost> }

// Returns the rows that may cost anything, with those that would save the most first. `clearances`
// has each row's position in the draft, which orders those that tie.
pub fn rank(
  problem: Problem,
  solution: Solution,
  clearances: [Int],
  max_work: Int,
) -> List<Expense> {
  rank_groups(groups.split(problem), solution, clearances, max_work, plain_figures)
}

// The same, with the shifts chosen afresh for each figure.
pub fn rank_with_shifts(
  shifting: Shifting,
  solution: Solution,
  clearances: [Int],
  max_work: Int,
) -> List<Expense> {
  rank_groups(shifting.split(), solution, clearances, max_work, figures_with_shifts)
}

// `figures_of` is given a group's problem, its picks, and the work that each figure may take.
fn rank_groups<P>(
  all_groups: [Group<P>],
  solution: Solution,
  clearances: [Int],
  max_work: Int,
  figures_of: fn(P, [Int], Int) -> Figures,
) -> List<Expense> {
  row_count = all_groups.sum(group => group.rows.size)
  var expenses = List<Expense>()
  for group in all_groups {
    if group.rows.is_empty() { continue }
    picks = group.items.map(index => solution.picks[index])
    figures = figures_of(group.problem, picks, max_work / row_count)
    for at, row in group.rows {
      (saving, lone_cost) = (figures.savings[at], figures.lone_costs[at])
      if not is_printable(saving.most()) and not is_printable(lone_cost.most) { continue }

      // A saving is measured from the solution's cost, which may itself be too high by its gap.
      expenses.push(Expense {
        clearance: clearances[row],
        if_dropped: Estimate { amount: saving.least, margin: max(saving.margin, solution.gap) },
        by_itself: Estimate { amount: lone_cost.most, margin: lone_cost.margin },
      })
    }
  }

  dearest_first(expenses)
}

// Dropping a row can't save more than it costs by itself: taking the tighter of each item's picks,
// without the row and with it alone, fits every row. So most savings needn't be looked for.
fn plain_figures(problem: Problem, picks: [Int], max_work: Int) -> Figures {
  lone_costs = lone_costs_in(problem, max_work)
  found = plain_savings(problem, picks, max_work, row => is_printable(lone_costs[row].most))
  Figures { savings: found, lone_costs }
}

// Here a row that costs nothing by itself may still save something, since it held a shift back. By
// itself, a row has the shifts that suit it best.
fn figures_with_shifts(shifting: Shifting, picks: [Int], max_work: Int) -> Figures {
  Figures {
    savings: savings_with_shifts(shifting, picks, max_work),
    lone_costs: lone_costs_in(shifting.widest(), max_work),
  }
}

fn lone_costs_in(problem: Problem, max_work: Int) -> List<LoneCost> {
  every_item = List.filled_by(problem.items.size, index => index)
  List.filled_by(problem.budgets.size, kept => {
    members = every_item.filter(index => problem.items[index].rows.has(kept))
    alone = groups.extract(problem, members, row => row == kept).problem
    solution = solve(alone, alone.tightest(), max_work)
    added = alone.cost(solution.picks) - alone.cost(alone.loosest())
    LoneCost { most: max(added, 0.0), margin: solution.gap }
  })
}

// The report rounds to four places, so this is a count of 0.0001.
fn in_printed_units(amount: F64) -> F64 { (amount * 10_000.0).round() }

// Whether it prints as more than 0.0000, which it does from 0.00005 up.
pub fn is_printable(amount: F64) -> Bool { in_printed_units(amount) > 0.0 }

// Amounts that print the same count as a tie.
fn dearest_first(expenses: [Expense]) -> List<Expense> {
  expenses.sorted_by(
    each => (
      -in_printed_units(each.if_dropped.amount),
      -in_printed_units(each.by_itself.amount),
      each.clearance,
    )
  )
}
