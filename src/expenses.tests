import ./samples { least_cost, least_shifted_cost_keeping, small_problem, small_shifting }
import ./shift_solver

// A row's true figures, from trying every way.
data Truth { if_dropped: F64, by_itself: F64 }

// `least_keeping` gives the least cost if only the rows that it's given have to fit.
fn truths(rows: [Int], least_keeping: fn([Int]) -> F64) -> List<Truth> {
  (with_all, with_none) = (least_keeping(rows), least_keeping([]))
  rows.map(row => Truth {
    if_dropped: with_all - least_keeping(rows.filter(other => other != row)),
    by_itself: least_keeping([row]) - with_none,
  })
}

// Each figure is within its margin, and a row that's left out is worth nothing.
fn expect_true(expenses: [Expense], rows: [Truth]) {
  for row, truth in rows {
    if expenses.first_where(each => each.clearance == row) is some(expense) {
      expect expense.if_dropped.amount.is_near(truth.if_dropped, expense.if_dropped.margin + 1e-9)
      expect expense.by_itself.amount.is_near(truth.by_itself, expense.by_itself.margin + 1e-9)
    } else {
      expect truth.if_dropped == 0.0 and truth.by_itself == 0.0
    }
  }
}

fn least_cost_keeping(problem: Problem, kept: [Int]) -> F64 {
  var budgets = problem.budgets.map(_ => 1000)
  for row in kept { budgets[row] = problem.budgets[row] }
  least_cost(problem.items, budgets)
}

fn checked_expenses(problem: Problem, max_work: Int) -> List<Expense> {
  rows = List.filled_by(problem.budgets.size, row => row)
  expenses = rank(problem, solve(problem, problem.tightest(), max_work), rows, max_work)
  expect_true(expenses, truths(rows, kept => least_cost_keeping(problem, kept)))
  expenses
}

test "the expenses are those of trying every way, dearest first" (seed: Int) {
  expenses = checked_expenses(small_problem(seed), Int.max_value())
  expect expenses.all(each => each.if_dropped.margin == 0.0 and each.by_itself.margin == 0.0)
  for at in 1..expenses.size {
    expect expenses[at - 1].if_dropped.amount >= expenses[at].if_dropped.amount
  }
}

test "with no work allowed, they're within their margins" (seed: Int) {
  _ = checked_expenses(small_problem(seed), 0)
}

test "they're within their margins however the work is limited" (seed: Int, max_work: u16) {
  _ = checked_expenses(small_problem(seed), Int(max_work) / each(1, 8))
}

test "with shifts, each figure is within its margin of trying every way" (seed: Int) {
  (shifting, max_work) = (small_shifting(seed), each(0, 20_000, Int.max_value()))
  solution = shift_solver.solve(shifting, shifting.widest().tightest(), max_work)
  rows = List.filled_by(shifting.rooms.size, row => row)
  expenses = rank_with_shifts(shifting, solution, rows, max_work)
  exact = truths(rows, kept => least_shifted_cost_keeping(shifting, kept))
  expect_true(expenses, exact)
  if max_work < Int.max_value() { return }

  // With all the work that it wants, every figure is settled, and no row is ranked for nothing.
  for expense in expenses {
    expect expense.if_dropped.margin + expense.by_itself.margin == 0.0
    expect exact[expense.clearance].if_dropped + exact[expense.clearance].by_itself > 0.0
  }
}
