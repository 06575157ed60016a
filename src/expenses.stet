// Works out what each row of a solved problem costs to keep, by solving again without it.
import ./branches { least_worthwhile_saving }
import ./groups
import ./knapsack { Problem }
import ./relaxation { Relaxation }
import ./search { first_relaxation, search_from }
import ./shift_solver
import ./shifting { Shifting }
import ./solver { Solution, solve }

// Solving a group afresh takes up to three relaxations from nothing, and needs work for its search.
const relaxations_to_start_afresh = 4

// A second look has work for at least this many rows. With fewer than `many_rows`, each would get
// little more than it had at first.
const second_looks = 3
const many_rows = 48

// The true amount is within `margin` of this one. That's 0 unless a search was cut short.
pub data Estimate { amount: F64, margin: F64 }

fn Estimate.most(self) -> F64 { @amount + @margin }

pub data Expense {
  clearance: Int,        // its position in the draft
  if_dropped: Estimate,  // what would be saved without this row
  by_itself: Estimate,   // what it would add to the cost if it were the only row
}

// Returns the rows that cost anything, with those that would save the most first. `clearances`
// has each row's position in the draft, which orders those that tie.
pub fn rank(
  problem: Problem,
  solution: Solution,
  clearances: [Int],
  max_work: Int,
) -> List<Expense> {
  all_groups = groups.split(problem)
  row_count = all_groups.sum(group => group.rows.size)
  var expenses = List<Expense>()
  for group in all_groups {
    picks = group.items.map(index => solution.picks[index])
    (relaxation, relaxing_work) = first_relaxation(group.problem)
    for at, row in group.rows {
      share = max_work / row_count

      // A search that's cut short can only put this too high. Nor can dropping the row save more:
      // taking the tighter of each item's picks, without the row and with it alone, fits every row.
      by_itself = cost_by_itself(group.problem, at, share)
      if not is_printable(by_itself.amount) { continue }
      var if_dropped = if share >= relaxations_to_start_afresh * relaxing_work {
        saving_without(group.problem, at, picks, share)
      } else {
        quick_saving_without(copy group.problem, copy relaxation, at, picks, share)
      }

      if_dropped.margin = max(if_dropped.margin, solution.gap)
      expenses.push(Expense { clearance: clearances[row], if_dropped, by_itself })
    }
  }

  dearest_first(expenses)
}

// The same, with the shifts chosen afresh for each figure. A row that costs nothing by itself may
// now save something if it's dropped, since it held a shift back. So it's only left out if even the
// most that it might save wouldn't show.
pub fn rank_with_shifts(
  whole: Shifting,
  solution: Solution,
  clearances: [Int],
  max_work: Int,
) -> List<Expense> {
  parts = whole.split().filter(part => not part.rows.is_empty())
  row_count = parts.sum(part => part.rows.size)
  var expenses = List<Expense>()
  for part in parts {
    (share, widest) = (max_work / row_count, part.shifting.widest())
    picks = part.items.map(at => solution.picks[at])
    var savings = savings_with_shifts(part.shifting, picks, share)
    look_again(part.shifting, picks, edit savings, share * part.rows.size / 2)
    for at, row in part.rows {
      by_itself = cost_by_itself(widest, at, share)
      if_dropped = Estimate { ..savings[at], margin: max(savings[at].margin, solution.gap) }
      if is_printable(by_itself.amount) or is_printable(savings[at].most()) {
        expenses.push(Expense { clearance: clearances[row], if_dropped, by_itself })
      }
    }
  }

  dearest_first(expenses)
}

// What dropping each row would save, with up to `max_work` for each.
fn savings_with_shifts(shifting: Shifting, picks: [Int], max_work: Int) -> List<Estimate> {
  widest = shifting.widest()
  (widest_relaxation, relaxing_work) = first_relaxation(widest)
  if max_work >= relaxations_to_start_afresh * relaxing_work {
    return List.filled_by(
      shifting.rooms.size,
      row => saving_afresh(shifting, [row], picks, max_work).0,
    )
  }

  // It's at least what's saved with the shifts as they are, and at most what would be if each row
  // had the shifts that suit it best.
  has_tug = shifting.has_tug()
  held = shifting.held_for(picks)
  held_relaxation = if has_tug { first_relaxation(held).0 } else { none }
  List.filled_by(shifting.rooms.size, row => {
    best = quick_saving_without(copy widest, copy widest_relaxation, row, picks, max_work / 2)
    relaxation = copy held_relaxation else return best
    least = quick_saving_without(copy held, relaxation, row, picks, max_work / 2)
    between(least.amount, best.most())
  })
}

// Where many rows share the work, none gets enough to find what it saves by holding a shift back.
// So this spends `max_work` more on the unsettled savings, likeliest first.
fn look_again(shifting: Shifting, picks: [Int], edit savings: [Estimate], max_work: Int) {
  unsettled = List.filled_by(savings.size, row => row).filter(row => savings[row].margin > 0.0)
  if savings.size < many_rows or unsettled.is_empty() or not shifting.has_tug() { return }
  (share, relaxing_work) = (max_work / second_looks, first_relaxation(shifting.widest()).1)
  least_work = relaxations_to_start_afresh * relaxing_work
  if share < least_work { return }

  // No row saves more than dropping it with others would, and that's often nothing.
  blame = shifting.blame(picks, share)
  blameless = unsettled.filter(row => blame[row] == 0.0)
  var work = 0
  if not blameless.is_empty() {
    (together, spent) = saving_afresh(shifting, blameless, picks, share)
    for row in blameless { savings[row] = savings[row].within(0.0, together.most()) }
    work += spent
  }

  for row in unsettled.sorted_by(row => -blame[row]) {
    if work >= max_work { return }
    if savings[row].margin == 0.0 { continue }
    (saving, spent) = saving_afresh(shifting, [row], picks, share)
    savings[row] = savings[row].within(saving.amount, saving.most())
    work += max(spent, least_work)
  }
}

// What dropping all of these rows would save, and the work that it took to find.
fn saving_afresh(
  shifting: Shifting,
  dropped: [Int],
  picks: [Int],
  max_work: Int,
) -> (Estimate, Int) {
  solution = shift_solver.solve(shifting, picks, max_work, Set.of(dropped))
  (Estimate { amount: shifting.saving(picks, solution.picks), margin: solution.gap }, solution.work)
}

// Narrows down a saving, whose amount is the least that it can be.
fn Estimate.within(self, least: F64, most: F64) -> Estimate {
  between(max(@amount, least), min(@most(), most))
}

fn between(least: F64, most: F64) -> Estimate {
  Estimate {
    amount: least,
    margin: if most - least < least_worthwhile_saving { 0.0 } else { most - least },
  }
}

// Whether it comes to at least 0.0001 once it's rounded.
pub fn is_printable(amount: F64) -> Bool { (amount * 10_000.0).round() > 0.0 }

fn dearest_first(expenses: [Expense]) -> List<Expense> {
  expenses.sorted_by(
    each => (-in_printed_units(each.if_dropped), -in_printed_units(each.by_itself), each.clearance)
  )
}

// Amounts that print the same count as a tie.
fn in_printed_units(estimate: Estimate) -> F64 { (estimate.amount * 10_000.0).round() }

fn saving_without(problem: Problem, dropped: Int, picks: [Int], max_work: Int) -> Estimate {
  every_item = List.filled_by(problem.items.size, index => index)
  rest = groups.extract(problem, every_item, row => row != dropped).problem
  solution = solve(rest, picks, max_work)
  Estimate { amount: max(rest.cost(picks) - rest.cost(solution.picks), 0.0), margin: solution.gap }
}

// Goes on from the whole group's solved relaxation, which takes a few pivots and not thousands. The
// row stays, with a budget that even the loosest picks fit.
fn quick_saving_without(
  take problem: Problem,
  take relaxation: Relaxation,
  dropped: Int,
  picks: [Int],
  max_work: Int,
) -> Estimate {
  problem.budgets[dropped] -= problem.slack(problem.loosest())[dropped]
  relaxation.set_budget(dropped, problem.budgets[dropped])
  var loosened = copy picks
  problem.loosen(edit loosened)
  outcome = search_from(relaxation, problem, problem.cost(loosened), max_work)
  Estimate { amount: problem.cost(picks) - outcome.cost, margin: outcome.cost - outcome.floor }
}

fn cost_by_itself(problem: Problem, kept: Int, max_work: Int) -> Estimate {
  members = List
    .filled_by(problem.items.size, index => index)
    .filter(index => problem.items[index].rows.has(kept))
  alone = groups.extract(problem, members, row => row == kept).problem
  solution = solve(alone, alone.tightest(), max_work)
  amount = alone.cost(solution.picks) - alone.cost(alone.loosest())
  Estimate { amount: max(amount, 0.0), margin: solution.gap }
}
