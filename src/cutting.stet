// Minimizes a sum of convex costs by the dual simplex method, under cuts that are made up as
// they're needed. Only the cuts that hold the solution in place are kept.
//
// It's like the relaxation, but a cut may weigh each variable differently. Its sizes only guide the
// search, and its floor is worked out afresh from the cuts' prices, so it's true whatever they are.
import ./simplex {
  Plotted, add_multiple, cheapest_corner, eliminate, gain_between, lower_hull, negligible,
}

const size_tolerance = 1e-6

pub data Corner { size: F64, cost: F64 }

Corner is Plotted {
  fn height(self) -> F64 { @cost }
  fn distance_to(self, larger: Corner) -> F64 { larger.size - @size }
}

// The sizes of these variables, times their weights, add up to no more than the limit.
pub data Cut { terms: List<(Int, F64)>, limit: F64 }

type Variable {
  corners: List<Corner> = [],  // the lower convex hull of its options
  price: F64 = 0.0,            // the sum of the cuts' prices, times its weight in each
  seat: Int = 0,               // the corner that's cheapest at that price
  is_blending: Bool = false,   // whether the next corner is as cheap, so that it may go that far
  position: Int?,              // where it's held on its seat. It's basic if there's none
  rates: List<F64> = [],       // if it's basic, how its size follows what's held at each position
}

// There are as many positions as variables, and what's held there fixes every size.
type Held = variable(Int) | cut(Cut, price: F64)

// The point along a move of the prices at which something would let go. It's what is held at
// `position`, or else the basic variable that's being seated.
data Turn { distance: F64, rate: F64, position: Int? }

pub type Cutting {
  variables: List<Variable>,
  held: List<Held>,
  pub readonly sizes: List<F64>,
  pub readonly work: Int = 0,
}

pub fn Cutting.new(count: Int) -> Cutting {
  Cutting {
    variables: List.filled_by(count, index => Variable { position: index }),
    held: List.filled_by(count, index => Held.variable(index)),
    sizes: List.filled(count, 0.0),
  }
}

pub fn Cut.excess(self, sizes: [F64]) -> F64 {
  @terms.sum(((index, weight)) => weight * sizes[index]) - @limit
}

// The options' sizes have to rise. The prices stay as they are, so they're still a valid start.
pub fn Cutting.offer(edit self, index: Int, options: [Corner]) {
  @work += 3 * options.size
  @variables[index].corners = lower_hull(options)
  @variables[index].reseat()
}

// Goes on from the last solution until `broken_cut` finds nothing wrong with the sizes, or its own
// work reaches `max_work`. Some sizes among the options have to meet every cut.
pub fn Cutting.solve(edit self, max_work: Int, broken_cut: fn([F64]) -> Cut?) {
  @find_sizes()
  if @has_drifted() { @start_afresh() }

  // Ties could send the method in circles, so it doesn't go on forever.
  for _ in 0..100 * @variables.size {
    if @work >= max_work { return }
    @work += 8 * @variables.size
    has_moved = if @worst_variable() is some(index) {
      @seat(index)
    } else {
      @hold(broken_cut(@sizes) else return)
    }

    if not has_moved { return }
  }
}

// What the variable costs at its size, on the line between two corners.
pub fn Cutting.cost(self, index: Int) -> F64 {
  variable = @variables[index]
  seat = variable.corners[variable.seat]
  seat.cost - variable.price * (@sizes[index] - seat.size)
}

// For each variable, what one more unit of its size would save in the cuts that it eases.
pub fn Cutting.worths(self) -> List<F64> {
  var worths = List.filled(@variables.size, 0.0)
  for held in @held {
    :cut(cut, price) = held else continue
    for (index, weight) in cut.terms { worths[index] += price * max(-weight, 0.0) }
  }

  worths
}

// No sizes that meet the cuts cost less than `cost` plus the penalties of their options.
pub type Floor { pub readonly cost: F64, prices: List<F64>, cheapest: List<Corner> }

pub fn Cutting.floor(self) -> Floor {
  var prices = List.filled(@variables.size, 0.0)
  for held in @held {
    :cut(cut, price) = held else continue
    for (index, weight) in cut.terms { prices[index] += price * weight }
  }

  cheapest = List.filled_by(prices.size, index => {
    @variables[index].corners.min_by(corner => corner.cost + prices[index] * corner.size)
      else panic("a variable has an option")
  })

  sizes = cheapest.map(corner => corner.size)
  charges =
    @held.sum(held => if held is :cut(cut, price) { price * cut.excess(sizes) } else { 0.0 })
  Floor { cost: cheapest.sum(corner => corner.cost) + charges, prices, cheapest }
}

pub fn Floor.penalty(self, index: Int, option: Corner) -> F64 {
  option.cost - @cheapest[index].cost + @prices[index] * (option.size - @cheapest[index].size)
}

fn Cutting.find_sizes(edit self) {
  levels = @held.map(held => match held {
    :variable(index) => @variables[index].seat_size()
    :cut(cut, _) => cut.limit
  })

  for index, variable in @variables {
    var size = if variable.position is some(position) { levels[position] } else { 0.0 }
    for position, rate in variable.rates { size += rate * levels[position] }
    @sizes[index] = size
    @work += 2 + variable.rates.size / 2
  }
}

// Whether rounding errors have piled up, so that a cut that's held is no longer met exactly.
fn Cutting.has_drifted(self) -> Bool {
  @held.any(held => held is :cut(cut, _) and not cut.excess(@sizes).abs() < size_tolerance)
}

fn Cutting.start_afresh(edit self) {
  for index, edit variable in @variables {
    variable = Variable { corners: variable.corners, position: index }
    variable.reseat()
    @held[index] = :variable(index)
  }

  @find_sizes()
}

// The variable that's furthest outside the sizes that are cheapest for it.
fn Cutting.worst_variable(self) -> Int? {
  var worst: Int? = none, worst_excess = size_tolerance
  for index, variable in @variables {
    if variable.position is not none { continue }
    top = variable.corners[variable.seat + if variable.is_blending { 1 } else { 0 }]
    excess = max(variable.seat_size() - @sizes[index], @sizes[index] - top.size)
    if excess > worst_excess {
      worst = index
      worst_excess = excess
    }
  }

  worst
}

// Moves the prices until a basic variable is at a size that's cheapest for it. Returns false if it
// can't be.
fn Cutting.seat(edit self, index: Int) -> Bool {
  edit variable = @variables[index]
  sign = if @sizes[index] > variable.seat_size() { 1.0 } else { -1.0 }
  if sign > 0.0 and variable.is_blending { variable.seat += 1 }
  variable.is_blending = false
  (rates, excess) = (copy variable.rates, (@sizes[index] - variable.seat_size()).abs())

  turn = @move_prices(rates.map(rate => sign * rate), excess, index, -sign) else return false
  position = turn.position else return true
  @variables[index].rates = []
  @variables[index].position = position
  @exchange(position, rates, :variable(index))
  @move_level(position, @variables[index].seat_size() - @sizes[index])
  true
}

// Raises the price of a broken cut until it's met. Returns false if it can't be.
fn Cutting.hold(edit self, cut: Cut) -> Bool {
  var rates = List.filled(@held.size, 0.0)
  for (index, weight) in cut.terms {
    variable = @variables[index]
    @work += variable.rates.size / 4
    if variable.position is some(position) {
      rates[position] += weight
    } else {
      add_multiple(edit rates, variable.rates, weight)
    }
  }

  turn = @move_prices(rates, cut.excess(@sizes), none, 0.0) else return false
  position = turn.position else panic("no variable was being seated")
  @exchange(position, rates, :cut(cut, turn.distance))
  @move_level(position, -cut.excess(@sizes))
  true
}

// Moves the prices of the held variables up at these rates, and those of the cuts down, until
// something lets go that can make up the rest of the excess. A variable that does is left blending.
fn Cutting.move_prices(
  edit self,
  rates: [F64],
  excess: F64,
  seating: Int?,
  own_rate: F64,
) -> Turn? {
  var turns = Heap<Turn>(), remaining = excess
  for position, rate in rates {
    if rate.abs() < negligible { continue }
    turn = match @held[position] {
      :variable(index) => @variables[index].next_turn(rate, position)
      :cut(_, price) => if rate > 0.0 {
        Turn { distance: price / rate, rate, position }
      } else {
        none
      }
    }

    if turn is some(first) { turns.push(first, is_sooner) }
  }

  if seating is some(index) and @variables[index].next_turn(own_rate, none) is some(first) {
    turns.push(first, is_sooner)
  }

  @work += 10 * turns.size
  var last = try turns.pop(is_sooner)
  while @variable_at(last, seating) is some(index) {
    edit variable = @variables[index]
    before = variable.seat_size()
    variable.seat += if last.rate > 0.0 { -1 } else { 1 }
    remaining -= (last.rate * (variable.seat_size() - before)).abs()
    if variable.next_turn(last.rate, last.position) is some(next) { turns.push(next, is_sooner) }
    if remaining <= size_tolerance or turns.is_empty() {
      if last.rate < 0.0 { variable.seat -= 1 }
      variable.is_blending = true
      break
    }

    last = try turns.pop(is_sooner)
  }

  if seating is some(index) { @variables[index].price += last.distance * own_rate }
  for position, rate in rates {
    if rate == 0.0 { continue }
    match edit @held[position] {
      :cut(_, price) => price = max(price - last.distance * rate, 0.0)
      :variable(index) => @variables[index].price += last.distance * rate
    }

    if @held[position] is :variable(index) {
      @move_level(position, @variables[index].seat_size() - @sizes[index])
    }
  }

  last
}

// Of turns that tie, the one with the greater rate makes the safer pivot.
fn is_sooner(a: Turn, b: Turn) -> Bool {
  a.distance < b.distance or (a.distance == b.distance and a.rate.abs() > b.rate.abs())
}

// There's none if it's a cut's turn.
fn Cutting.variable_at(self, turn: Turn, seating: Int?) -> Int? {
  position = turn.position else return seating
  if @held[position] is :variable(index) { index } else { none }
}

// Changes what's held at the position by this much, and the basic variables follow.
fn Cutting.move_level(edit self, position: Int, change: F64) {
  if change == 0.0 { return }
  @work += @variables.size
  if @held[position] is :variable(index) { @sizes[index] += change }
  for index, variable in @variables {
    if variable.position is none { @sizes[index] += change * variable.rates[position] }
  }
}

// Lets go of what's at the position, and holds something that follows the old ones at these rates.
fn Cutting.exchange(edit self, position: Int, rates: [F64], take held: Held) {
  if replace(edit @held[position], held) is :variable(index) {
    @variables[index].position = none
    @variables[index].rates = List.filled(rates.size, 0.0)
    @variables[index].rates[position] = 1.0
  }

  for edit variable in @variables {
    if variable.position is not none or variable.rates[position] == 0.0 { continue }
    eliminate(edit variable.rates, rates, position)
    @work += rates.size / 4
  }
}

fn Variable.seat_size(self) -> F64 { @corners[@seat].size }

fn Variable.reseat(edit self) {
  @seat = cheapest_corner(@corners, @price)
  @is_blending = false
}

fn Variable.next_turn(self, rate: F64, position: Int?) -> Turn? {
  corner = if rate > 0.0 { @seat - 1 } else { @seat }
  if not 0 <= corner < @corners.size - 1 { return none }
  gain = gain_between(@corners[corner], @corners[corner + 1])
  Turn { distance: max((gain - @price) / rate, 0.0), rate, position }
}
