import ./samples { least_cost, least_shifted_cost, small_problem, small_shifting }

// The least cost if only some of the rows have to fit.
fn least_cost_keeping(problem: Problem, is_kept: fn(Int) -> Bool) -> F64 {
  budgets = List.filled_by(problem.budgets.size, row => if is_kept(row) {
    problem.budgets[row]
  } else {
    1000
  })

  least_cost(problem.items, budgets)
}

fn expect_true(problem: Problem, max_work: Int) -> List<Expense> {
  clearances = List.filled_by(problem.budgets.size, row => row)
  expenses = rank(problem, solve(problem, problem.tightest(), max_work), clearances, max_work)
  (with_all, with_none) =
    (least_cost_keeping(problem, _ => true), least_cost_keeping(problem, _ => false))
  for row in 0..problem.budgets.size {
    if_dropped = with_all - least_cost_keeping(problem, other => other != row)
    by_itself = least_cost_keeping(problem, other => other == row) - with_none
    if expenses.first_where(each => each.clearance == row) is some(expense) {
      expect expense.if_dropped.amount.is_near(if_dropped, expense.if_dropped.margin + 1e-9)
      expect expense.by_itself.amount.is_near(by_itself, expense.by_itself.margin + 1e-9)
    } else {
      expect if_dropped == 0.0 and by_itself == 0.0
    }
  }

  expenses
}

test "the expenses are those of trying every way, dearest first" (seed: Int) {
  expenses = expect_true(small_problem(seed), Int.max_value())
  expect expenses.all(each => each.if_dropped.margin == 0.0 and each.by_itself.margin == 0.0)
  for at in 1..expenses.size {
    expect expenses[at - 1].if_dropped.amount >= expenses[at].if_dropped.amount
  }
}

test "with no work allowed, they're within their margins" (seed: Int) {
  _ = expect_true(small_problem(seed), 0)
}

test "they're within their margins however the work is limited" (seed: Int, max_work: u16) {
  _ = expect_true(small_problem(seed), Int(max_work) / each(1, 8))
}

// The least cost, with any shifts, if only some of the rows have to fit.
fn least_shifted_cost_keeping(shifting: Shifting, is_kept: fn(Int) -> Bool) -> F64 {
  var eased = copy shifting
  for row, edit window in eased.windows {
    if not is_kept(row) { (window.least, window.most) = (-100, 100) }
  }

  least_shifted_cost(eased)
}

test "with shifts, each figure is within its margin of trying every way" (seed: Int) {
  (shifting, max_work) = (small_shifting(seed), each(0, 20_000, Int.max_value()))
  solution = shift_solver.solve(shifting, shifting.widest().tightest(), max_work)
  expenses = rank_with_shifts(shifting, solution, List.filled_by(9, row => row), max_work)
  with_all = least_shifted_cost(shifting)
  with_none = least_shifted_cost_keeping(shifting, _ => false)
  for row in 0..shifting.rooms.size {
    if_dropped = with_all - least_shifted_cost_keeping(shifting, other => other != row)
    by_itself = least_shifted_cost_keeping(shifting, other => other == row) - with_none
    expense = expenses.first_where(each => each.clearance == row) else {
      expect by_itself == 0.0 and if_dropped == 0.0
      continue
    }

    expect expense.if_dropped.amount.is_near(if_dropped, expense.if_dropped.margin + 1e-9)
    expect expense.by_itself.amount.is_near(by_itself, expense.by_itself.margin + 1e-9)
    if max_work == Int.max_value() {
      expect expense.if_dropped.margin + expense.by_itself.margin == 0.0
      expect if_dropped + by_itself > 0.0
    }
  }
}

// Repeats the last row until there are enough rows for a second look.
fn with_many_rows(take shifting: Shifting) -> Shifting {
  last = shifting.rooms.size - 1
  while 0 < shifting.rooms.size < many_rows {
    for edit item in shifting.items {
      if item.rows.has(last) { item.rows.push(shifting.rooms.size) }
    }

    shifting.rooms.push(shifting.rooms[last])
    shifting.windows.push(shifting.windows[last])
  }

  shifting
}

test "a second look keeps each saving within its margin, and settles it given the work" (
  seed: Int,
) {
  (few, max_work) = (small_shifting(seed), each(100_000, 1_000_000, 1_000_000_000))
  many = with_many_rows(few)
  picks = shift_solver.solve(many, many.widest().tightest(), Int.max_value()).picks
  var savings = savings_with_shifts(many, picks, 0)
  look_again(many, picks, edit savings, max_work)
  for row, saving in savings {
    exact = if row >= few.rooms.size - 1 {
      0.0
    } else {
      least_shifted_cost(few) - least_shifted_cost_keeping(few, other => other != row)
    }

    expect saving.amount - 1e-9 <= exact <= saving.most() + 1e-9
    if max_work == 1_000_000_000 and many.has_tug() { expect saving.margin == 0.0 }
  }
}
