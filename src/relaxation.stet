// Solves a knapsack problem as if an item could blend its choices, by the dual simplex method.
//
// It puts a price on each row's load. Each item takes the choice that's cheapest at those prices,
// and the prices move until the loads fit. Its answers only guide the search, which checks all that
// it relies on, so a rounding error here can cost time but can't give a wrong result.
import ./knapsack { Choice, Problem, Range }
import ./simplex { add_multiple, cheapest_corner, eliminate, gain_between, lower_hull, negligible }

const load_tolerance = 1e-6

// An item, or the slack of a row.
type Variable {
  rows: List<Int>,
  range: Range? = none,
  corners: List<Choice> = [],  // the lower convex hull of the choices in `range`
  price: F64 = 0.0,            // the sum of its rows' prices
  seat: Int = 0,               // the corner that's cheapest at that price
  is_basic: Bool = false,      // whether the basis sets its load, as an offset from its seat's
  is_blending: Bool = false,   // whether the next corner is as cheap, so that it may go that far
}

// The variables are the items and then the slacks. A position is an index into `basis`.
pub type Relaxation {
  variables: List<Variable>,
  members: List<List<Int>>,  // the variables in each row
  basis: List<Int>,
  inverse: List<List<F64>>,  // of the basis, by row and then by position
  offsets: List<F64>,        // by position
  unplaced: List<Int>,       // by row, the budget that's in neither a seat nor the offsets yet
}

// An item's load and cost in the relaxed solution.
pub data Blend { load: F64, cost: F64 }

// The point along a move of the prices at which a variable would leave its seat.
data Turn { distance: F64, variable: Int }

pub fn Relaxation.new(problem: Problem) -> Relaxation {
  size = problem.budgets.size
  var variables = problem.items.map(item => Variable { rows: item.rows })
  for row, budget in problem.budgets {
    corners = slack_corners(budget)
    variables.push(Variable { rows: [row], corners, is_basic: true, is_blending: true })
  }

  var members = List.filled(size, List<Int>())
  for index, variable in variables {
    for row in variable.rows { members[row].push(index) }
  }

  Relaxation {
    variables,
    members,
    basis: List.filled_by(size, row => problem.items.size + row),
    inverse: List.filled_by(size, row => List.filled_by(size, at => if at == row {
      1.0
    } else {
      0.0
    })),
    offsets: List.filled(size, 0.0),
    unplaced: List.filled(size, 0),
  }
}

// The upper corner is out of reach, so that no price ends up negative.
fn slack_corners(budget: Int) -> List<Choice> {
  [Choice { load: 0, cost: 0.0 }, Choice { load: budget + 1, cost: 0.0 }]
}

// Prepares for a problem with another budget in this row. The prices are still a valid start.
pub fn Relaxation.set_budget(edit self, row: Int, budget: Int) {
  @variables[@variables.size - @basis.size + row].corners = slack_corners(budget)
}

// Solves for these ranges, starting from the last solution's prices. Their first choices must fit.
// Returns the number of pivots that it took.
pub fn Relaxation.solve(edit self, problem: Problem, ranges: [Range]) -> Int {
  for index, range in ranges {
    @variables[index].restrict(problem.items[index].choices, range)
  }

  @unplaced = problem.budgets
  for variable in @variables {
    for row in variable.rows { @unplaced[row] -= variable.corners[variable.seat].load }
  }

  for edit offset in @offsets { offset = 0.0 }
  @update_offsets()

  // Ties between items could send the method in circles, so it doesn't go on forever.
  max_pivots = 20 * @variables.size
  for pivots in 0..max_pivots {
    position = @worst_position() else return pivots
    if not @pivot(position) { return pivots }
  }

  max_pivots
}

pub fn Relaxation.row_prices(self) -> List<F64> {
  @variables.last_items(@basis.size).map(slack => max(slack.price, 0.0))
}

pub fn Relaxation.blends(self) -> List<Blend> {
  item_count = @variables.size - @basis.size
  var blends = @variables[..item_count].map(variable => variable.blend(0.0))
  for position, index in @basis {
    if index < item_count { blends[index] = @variables[index].blend(@offsets[position]) }
  }

  blends
}

// The position whose variable is furthest outside the loads that are cheapest for it.
fn Relaxation.worst_position(self) -> Int? {
  var worst: Int? = none, worst_excess = load_tolerance
  for position, offset in @offsets {
    excess = max(-offset, offset - @variables[@basis[position]].width())
    if excess > worst_excess {
      worst = position
      worst_excess = excess
    }
  }

  worst
}

// Moves the prices until some variable can take over this position. Returns false if none can.
fn Relaxation.pivot(edit self, position: Int) -> Bool {
  leaving = @basis[position]
  is_too_high = @offsets[position] > 0.0
  if is_too_high and @variables[leaving].is_blending {
    @move_seat(leaving, 1)
    @update_offsets()
  }

  @variables[leaving].is_blending = false

  // How fast each variable's price changes along the move. The other basic ones stay as they are.
  var rates = List.filled(@variables.size, 0.0)
  for row, column in @inverse {
    rate = if is_too_high { -column[position] } else { column[position] }
    if rate == 0.0 { continue }
    for index in @members[row] {
      if index == leaving or not @variables[index].is_basic { rates[index] += rate }
    }
  }

  turn = @pass_turns(rates, @offsets[position].abs()) else return false
  for index, rate in rates { @variables[index].price += turn.distance * rate }
  @update_offsets()
  @exchange(position, turn.variable)
  true
}

// Reseats variables in the order that the move reaches them, until the next would make up all of
// the excess load. Returns that one's turn, and leaves it on the lower of its two corners.
fn Relaxation.pass_turns(edit self, rates: [F64], excess: F64) -> Turn? {
  var turns = Heap<Turn>(), remaining = excess
  for index, rate in rates {
    if @next_turn(index, rate) is some(turn) { turns.push(turn, is_sooner) }
  }

  loop {
    turn = try turns.pop(is_sooner)
    (index, rate) = (turn.variable, rates[turn.variable])
    remaining -= (rate * F64(@move_seat(index, if rate > 0.0 { -1 } else { 1 }))).abs()
    if @next_turn(index, rate) is some(next) { turns.push(next, is_sooner) }
    if remaining <= load_tolerance or turns.is_empty() {
      if rate < 0.0 { @move_seat(index, -1) }
      return turn
    }
  }
}

fn is_sooner(a: Turn, b: Turn) -> Bool { a.distance < b.distance }

fn Relaxation.next_turn(self, index: Int, rate: F64) -> Turn? {
  if rate.abs() < negligible { return none }
  variable = @variables[index]
  corner = if rate > 0.0 { variable.seat - 1 } else { variable.seat }
  if not 0 <= corner < variable.corners.size - 1 { return none }
  gain = gain_between(variable.corners[corner], variable.corners[corner + 1])
  Turn { distance: max((gain - variable.price) / rate, 0.0), variable: index }
}

// Returns the change in the variable's load.
fn Relaxation.move_seat(edit self, index: Int, step: Int) -> ignorable Int {
  edit variable = @variables[index]
  change = variable.corners[variable.seat + step].load - variable.corners[variable.seat].load
  variable.seat += step
  for row in variable.rows { @unplaced[row] -= change }
  change
}

// A pivot may move thousands of seats, so their changes are gathered and applied together.
fn Relaxation.update_offsets(edit self) {
  for row in 0..@unplaced.size {
    load = replace(edit @unplaced[row], 0)
    add_multiple(edit @offsets, @inverse[row], F64(load))
  }
}

fn Relaxation.exchange(edit self, position: Int, entering: Int) {
  var column = List.filled(@basis.size, 0.0)
  for row in @variables[entering].rows { add_multiple(edit column, @inverse[row], 1.0) }
  eliminate(edit @offsets, column, position)
  for edit entries in @inverse { eliminate(edit entries, column, position) }

  @variables[@basis[position]].is_basic = false
  @basis[position] = entering
  @variables[entering].is_basic = true
  @variables[entering].is_blending = true
}

// The price stays as it is, so the prices of the last solution are still a valid start.
fn Variable.restrict(edit self, choices: [Choice], range: Range) {
  if @range == range { return }
  @range = range
  @corners = lower_hull(choices[range.first..range.last + 1])
  @seat = cheapest_corner(@corners, @price)
  @is_blending = false
}

fn Variable.width(self) -> F64 {
  if @is_blending { F64(@corners[@seat + 1].load - @corners[@seat].load) } else { 0.0 }
}

fn Variable.blend(self, offset: F64) -> Blend {
  seat = @corners[@seat]
  Blend { load: F64(seat.load) + offset, cost: seat.cost - @price * offset }
}
