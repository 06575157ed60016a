// Turns a draft into a knapsack problem, and its solution into a plan. Each dimension is an item,
// with a choice for each micrometer of its curve, and each clearance is a row. Both are in order of
// their names, so the same lines in any order make the same problem.
import ./chains { Step }
import ./conflicts { Conflict, are_in_conflict }
import ./drafts { Clearance, Draft, Stacking }
import ./expenses { Expense }
import ./knapsack { Item, Problem }
import ./lengths { Span }
import ./linkage { Linkage, Window }
import ./loads { choices_from_tightest, items_from_zero }
import ./loops { Loops, dimensions_on_loops, has_loop }
import ./name_order { NameOrder }
import ./plans { Plan }
import ./refusals { Refusals, can_be_kept, names_to_refuse }
import ./shift_choice { Shifted }
import ./solver { Solution }
import ./stacks
import ./ties
import ./windows { shifting_for, windows_for }

const work_per_effort = 200_000_000  // This takes about a second.

// How long the search may go on, as a multiple of the usual.
pub type Effort = Int where 0 <= it <= 1_000_000

pub data Allocation {
  plan: Plan,
  gap: F64,  // no limits are cheaper than the plan's by more than this
  expenses: List<Expense>,
  added_cost: F64,  // by all the clearances together
}

pub fn allocate(draft: Draft, effort: Effort = 1) -> Allocation {
  claim if succeeds { identical(result.plan.draft, draft) }
  claim (fails Refusals(_))
    == any clearance in draft.clearances { not can_be_kept(draft, clearance) }
  claim if fails Refusals(e) {
    e.all.map(refusal => refusal.clearance) == names_to_refuse(draft, draft.clearances)
  }

  // The only other grounds for refusal are a loop, and then a conflict over shifts.
  claim fails Refusals(_) or (fails Loops(_)) == has_loop(draft)
  claim if fails Loops(e) { e.dimensions == dimensions_on_loops(draft) }
  claim if fails Conflict(e) { draft.has_shifts() and are_in_conflict(draft, e.clearances) }

  chains = refusals.chains_to_keep(draft)
  loops.refuse_any(draft)
  items = NameOrder(draft.dimensions.map(each => each.name))
  rows = NameOrder(draft.clearances.map(each => each.name))
  var windows = List<Window>()
  if draft.has_shifts() {
    windows = windows_for(draft, chains, items, rows)
    conflicts.refuse_any(draft, chains, windows, rows.positions)
  }

  // Nothing shifts at first, unless the tightest tolerances need it to.
  dimensions = items.sorted(draft.dimensions)
  shifts = Linkage.with_least_shifts(windows, windows.map(_ => 0)).shifts(dimensions.size)
  tightest = limits_for(draft, items, shifts.map(_ => 0), shifts)
  problem = problem_for(draft, chains, tightest, items, rows)
  max_work = effort * work_per_effort
  var answer = Shifted { solution: solver.solve(problem, problem.tightest(), max_work), shifts }
  ties.even_out(problem, dimensions, edit answer.solution.picks)

  ranked = if draft.has_shifts() {
    from_zero = items_from_zero(draft.stacking, dimensions, problem.items)
    shifting = shifting_for(draft, rows.sorted(chains), windows, from_zero)
    answer = shift_choice.choose(shifting, dimensions, answer, max_work)
    expenses.rank_with_shifts(shifting, answer.solution, rows.positions, 2 * max_work)
  } else {
    expenses.rank(problem, answer.solution, rows.positions, 2 * max_work)
  }

  Solution { picks, gap, .. } = answer.solution
  limits = limits_for(draft, items, picks, answer.shifts)
  plan = Plan.checked(draft, chains, limits) else panic("the search's limits break a rule")
  Allocation { plan, gap, expenses: ranked, added_cost: problem.cost(picks) }
}

// The picks and the shifts are in order of the names, and the limits are in the draft's.
fn limits_for(draft: Draft, items: NameOrder, picks: [Int], shifts: [Int]) -> List<Span> {
  List.filled_by(picks.size, index => {
    rank = items.ranks[index]
    draft.dimensions[index].limits(picks[rank], shifts[rank])
  })
}

fn problem_for(
  draft: Draft,
  chains: [List<Step>],
  tightest: [Span],
  item_order: NameOrder,
  row_order: NameOrder,
) -> Problem {
  var items = item_order.positions.map(index => Item {
    choices: choices_from_tightest(draft.stacking, draft.dimensions[index]),
    rows: [],
  })

  var budgets = List<Int>()
  for row, at in row_order.positions {
    (clearance, chain) = (draft.clearances[at], chains[at])
    var loosest_load = 0
    for step in chain {
      :dimension(index) = step.link else continue
      edit item = items[item_order.ranks[index]]
      if item.choices.size > 1 { item.rows.push(row) }
      loosest_load += item.choices[item.choices.size - 1].load
    }

    // More room than the chain could ever use is of no interest, and may not fit in an Int.
    budgets.push(Int(min(room(draft.stacking, clearance, chain, tightest), loosest_load)))
  }

  Problem { items, budgets }
}

// The most load that the chain can take on before the clearance is lost.
fn room(stacking: Stacking, clearance: Clearance, chain: [Step], tightest: [Span]) -> i128 {
  // This works with whole widths, since a frozen dimension's center may be at half a micrometer.
  gap = stacks.extremes(chain, tightest)
  twice_center = gap.low + gap.high
  below = clearance.min.map(least => twice_center - 2 * least)
  above = clearance.max.map(most => 2 * most - twice_center)
  allowed_width = [below, above].filter_map(width => width).min() else return i128.max_value()

  match stacking {
    :worst_case => (allowed_width - (gap.high - gap.low)) / 2
    :statistical =>
      (i128(allowed_width) * allowed_width - stacks.sum_of_squared_widths(chain, tightest)) / 4
  }
}
