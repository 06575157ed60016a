// A slow, plain model of SPEC.md, which calls nothing of the program's. It makes up a small
// connector, writes its draft, and finds the least cost by trying every tolerance and shift.
import random

// Surfaces are numbers, and sizes are micrometers.
pub data Part { from: Int, to: Int, kind: Kind, nominal: Int, shift: (Int, Int)? = none }

pub type Kind = mate | frozen(below: Int, above: Int) | free(points: List<(Int, Int)>)

// The parts along a path, each with 1 if it's crossed forward and -1 if backward.
pub type Route = List<(Int, Int)>

// `routes` has every path between the two surfaces that visits none twice.
pub data Gap { from: Int, to: Int, min: Int?, max: Int?, routes: List<Route> }

pub data Connector {
  is_statistical: Bool,
  sides: List<Int> = [0],  // for each surface
  parts: List<Part> = [],
  gaps: List<Gap> = [],
}

// A tangled connector may have loops, and surfaces that nothing joins.
pub type Shape = tree | tangled

pub fn Connector.new(seed: Int, shape: Shape, max_parts: Int = 5) -> Connector {
  var rng = random.new(seed)
  var connector = Connector { is_statistical: rng.chance(0.5) }
  for at in 0..2 + rng.below(max_parts - 1) {
    if shape == :tangled and at > 0 and rng.below(3) == 0 {
      connector.add_loop_or_island(edit rng)
    } else {
      connector.add_branch(edit rng, is_mate: at > 0 and rng.below(6) == 0)
    }
  }

  for _ in 0..1 + rng.below(3) { connector.add_gap(edit rng) }
  connector
}

// A tree whose dimensions may shift, with gaps that are often tight on one side only.
pub fn Connector.with_shifts(seed: Int) -> Connector {
  var rng = random.new(seed), connector = Connector { ..Connector(seed, :tree, 4), gaps: [] }
  for edit part in connector.parts {
    if part.kind is :free(_) and rng.below(3) > 0 { part.shift = (-rng.below(4), rng.below(4)) }
  }

  for _ in 0..2 + rng.below(6) { connector.add_gap(edit rng) }
  for edit gap in connector.gaps {
    offset = rng.below(7)
    gap.min = gap.min.map(least => least + offset)
    gap.max = gap.max.map(most => if gap.min is none { most - offset } else { most + offset })
  }

  // Most of them go without the gaps that would be refused, so that the rest count for something.
  if rng.below(8) > 0 {
    connector.gaps = connector.gaps.filter(gap => connector.refusal(gap) is none)
  }

  connector
}

pub fn Connector.without_shifts(self) -> Connector {
  Connector { ..self, parts: @parts.map(part => Part { ..part, shift: none }) }
}

// Joins a new surface to one of the last two. A mate begins a new side.
fn Connector.add_branch(edit self, edit rng: random.Rng, is_mate: Bool) {
  (parent, child) = (max(@sides.size - 1 - rng.below(2), 0), @sides.size)
  @sides.push(if is_mate { child } else { @sides[parent] })
  @join(edit rng, parent, child)
}

// Joins two surfaces that are there already, or adds one that's joined to nothing.
fn Connector.add_loop_or_island(edit self, edit rng: random.Rng) {
  (first, second) = (rng.below(@sides.size), rng.below(@sides.size))
  if first == second { @sides.push(rng.below(2)) } else { @join(edit rng, first, second) }
}

fn Connector.join(edit self, edit rng: random.Rng, first: Int, second: Int) {
  (from, to) = if rng.chance(0.5) { (first, second) } else { (second, first) }
  if @sides[from] != @sides[to] {
    @parts.push(Part { from, to, kind: :mate, nominal: 0 })
    return
  }

  kind: Kind = if rng.below(5) == 0 {
    :frozen(rng.below(4), rng.below(4))
  } else {
    :free(random_points(edit rng))
  }

  @parts.push(Part { from, to, kind, nominal: rng.below(2000) - 1000 })
}

fn Connector.add_gap(edit self, edit rng: random.Rng) {
  (from, to) = (rng.below(@sides.size), rng.below(@sides.size))
  if from == to { return }
  routes = @routes(from, to, visited: [])
  center = routes.first().map(route => route.sum(((at, sign)) => sign * @parts[at].nominal)) else 0
  (least, most) = (center - 3 - rng.below(14), center + 3 + rng.below(14))
  @gaps.push(match rng.below(3) {
    0 => Gap { from, to, min: least, max: none, routes }
    1 => Gap { from, to, min: none, max: most, routes }
    else => Gap { from, to, min: least, max: most, routes }
  })
}

fn random_points(edit rng: random.Rng) -> List<(Int, Int)> {
  var points: List<(Int, Int)> = [(1 + rng.below(2), 20)]
  for at in 0..rng.below(3) {
    points.push((points[at].0 + 1 + rng.below(4), points[at].1 - rng.below(10)))
  }

  points
}

fn Connector.routes(self, here: Int, goal: Int, visited: List<Int>) -> List<Route> {
  if here == goal { return [Route()] }
  var routes = List<Route>()
  for at, part in @parts {
    for (start, end, sign) in [(part.from, part.to, 1), (part.to, part.from, -1)] {
      if start != here or visited.has(end) { continue }
      for rest in @routes(end, goal, visited + [here]) { routes.push([(at, sign)] + rest) }
    }
  }

  routes
}

pub fn Connector.side(self, surface: Int) -> Text { "side{@sides[surface]}" }

pub fn Connector.surface(self, surface: Int) -> Text { "{@side(surface)}.s{surface}" }

// The route as the command writes a chain.
pub fn Connector.spell(self, route: Route) -> Text {
  steps = route.map(((at, sign)) => {
    (from, to) = (@surface(@parts[at].from), @surface(@parts[at].to))
    match (@parts[at].kind, sign) {
      (:mate, 1) => "({from} = {to})"
      (:mate, _) => "({to} = {from})"
      (_, 1) => "+d{at}"
      else => "-d{at}"
    }
  })

  steps.join(" ")
}

pub fn Connector.draft(self) -> Text {
  var text = if @is_statistical { "stacking statistical\n" } else { "" }
  for at, part in @parts {
    start = "dimension d{at} from {@surface(part.from)} to {@surface(part.to)}"
    shift = if part.shift is some((low, high)) { " shift {low}um {high}um" } else { "" }
    text += match part.kind {
      :mate => "mate {@surface(part.from)} {@surface(part.to)}\n"
      :frozen(below, above) => "{start} frozen {part.nominal - below}um {part.nominal + above}um\n"
      :free(points) => "{start} nominal {part.nominal}um curve c{at}{shift}\ncurve c{at} "
        + points.map(((tolerance, cost)) => "{tolerance}um={cost}").join(" ")
        + "\n"
    }
  }

  for at, gap in @gaps {
    text.add("clearance g{at} from {@surface(gap.from)} to {@surface(gap.to)}")
    if gap.min is some(least) { text.add(" min {least}um") }
    if gap.max is some(most) { text.add(" max {most}um") }
    text.add("\n")
  }

  text
}

// All the limits that the part may be given, each with its cost.
pub fn Part.offers(self) -> List<((Int, Int), F64)> {
  match @kind {
    :mate => [((0, 0), 0.0)]
    :frozen(below, above) => [((@nominal - below, @nominal + above), 0.0)]
    :free(points) => {
      var (tolerance, cost) = (points[0].0, F64(points[0].1))
      var offers: List<((Int, Int), F64)> = [((@nominal - tolerance, @nominal + tolerance), cost)]
      for (end, end_cost) in points {
        while tolerance < end {
          cost += (F64(end_cost) - cost) / F64(end - tolerance)
          tolerance += 1
          offers.push(((@nominal - tolerance, @nominal + tolerance), cost))
        }
      }

      offers.flat_map(
        (((low, high), price)) => @shifts().map(shift => ((low + shift, high + shift), price))
      )
    }
  }
}

fn Part.shifts(self) -> List<Int> {
  (low, high) = @shift else (0, 0)
  List.filled_by(high - low + 1, step => low + step)
}

// Of the shifts that keep every gap with the tolerances of these limits, those that add up to the
// least, and then the ones where the first part shifts least, and so on.
pub fn Connector.least_shifts(self, limits: [(Int, Int)]) -> List<Int> {
  var ways: List<List<Int>> = [[]]
  for part in @parts {
    ways = ways.flat_map(way => part.shifts().map(shift => way + [shift]))
  }

  ways.retain(way => {
    moved = List.filled_by(way.size, at => {
      change = way[at] - @parts[at].shift_in(limits[at])
      (limits[at].0 + change, limits[at].1 + change)
    })

    @gaps.all(gap => @keeps(gap, moved))
  })

  ways.min_by(way => (way.sum(shift => shift.abs()), way.map(shift => shift.abs())))
    else panic("the limits keep every gap")
}

pub fn Part.shift_in(self, limits: (Int, Int)) -> Int {
  if @kind is :free(_) { (limits.0 + limits.1) / 2 - @nominal } else { 0 }
}

// How the command's reason for refusing the gap begins, or none if it has to be kept.
pub fn Connector.refusal(self, gap: Gap) -> Text? {
  if gap.routes.size > 1 { return "has two competing chains" }
  if gap.routes.all(route => route.all(((at, _)) => @parts[at].kind is :mate)) {
    return "has no dimension chain"
  }

  if @least_cost([gap]).is_finite() { none } else { "can't be kept" }
}

// Whether the part is a mate, and an earlier mate has the same two surfaces.
pub fn Connector.is_repeat(self, at: Int) -> Bool {
  Part { from, to, kind, .. } = @parts[at]
  kind is :mate
    and @parts[..at].any(
      earlier => earlier.kind is :mate
        and [earlier.from, earlier.to].sorted() == [from, to].sorted()
    )
}

// The line of the draft that states the part. A curve takes a line too.
pub fn Connector.line_of(self, at: Int) -> Int {
  (if @is_statistical { 2 } else { 1 }) + at + @parts[..at].count(part => part.kind is :free(_))
}

// Each surface that just one mate names, and no dimension or gap, with that mate's line.
pub fn Connector.lone_surfaces(self) -> List<(Int, Text)> {
  var found = List<(Int, Text)>()
  for at, part in @parts {
    if part.kind is not :mate { continue }
    for end in [part.from, part.to] {
      uses = @parts.count(each => each.from == end or each.to == end)
        + @gaps.count(gap => gap.from == end or gap.to == end)
      if uses == 1 { found.push((@line_of(at), @surface(end))) }
    }
  }

  found
}

// The dimensions whose surfaces have some other route between them.
pub fn Connector.on_loops(self) -> List<Int> {
  List
    .filled_by(@parts.size, at => at)
    .filter(
      at => @parts[at].kind is not :mate and @routes(@parts[at].from, @parts[at].to, []).size > 1
    )
}

// The range of a gap that has one route. The numbers here are small enough for floats to get every
// comparison right.
pub fn Gap.range(self, limits: [(Int, Int)], is_statistical: Bool) -> (F64, F64) {
  var center = 0.0, sum = 0.0, sum_of_squares = 0.0
  for (at, sign) in @routes[0] {
    (low, high) = limits[at]
    stray = F64(high - low) / 2.0
    center += F64(sign * (low + high)) / 2.0
    sum += stray
    sum_of_squares += stray * stray
  }

  spread = if is_statistical { sum_of_squares.sqrt() } else { sum }
  (center - spread, center + spread)
}

pub fn Connector.keeps(self, gap: Gap, limits: [(Int, Int)]) -> Bool {
  (low, high) = gap.range(limits, @is_statistical)
  if gap.min is some(least) and low < F64(least) { return false }
  if gap.max is some(most) and high > F64(most) { return false }
  true
}

// The least and the greatest count of 0.0001 in that's within the limits, if there are any.
pub fn ticks_within(limits: (Int, Int)) -> List<Int> {
  inside = List
    .filled_by(1001, at => at - 500)
    .filter(ticks => 100 * limits.0 <= 254 * ticks <= 100 * limits.1)
  [inside.first(), inside.last()].filter_map(ticks => ticks)
}

// What's to be said of a part whose limits are these ticks in inches, or `mm only` if there are
// none.
pub fn Part.notes(self, limits: (Int, Int), ticks: [Int]) -> List<Text> {
  var notes = List<Text>()
  if ticks != ticks_within(limits) { notes.push("is narrowed in inches to keep a clearance.") }
  if @kind is :free(points) and ticks is [low, high] {
    (in_inches, in_mm) = (F64(high - low) * 2.54 / 2.0, F64(limits.1 - limits.0) / 2.0)
    if in_inches < F64(points[0].0) {
      notes.push("is tighter in inches than its curve covers.")
    } else {
      (dear, cheap) = (cost_at(points, in_inches), cost_at(points, in_mm))
      if dear > 2.0 * cheap {
        notes.push("costs {dear.to_fixed(4)} in inches, and {cheap.to_fixed(4)} in mm.")
      }
    }
  }

  notes
}

// It's rounded to four places.
fn cost_at(points: [(Int, Int)], tolerance: F64) -> F64 {
  [(start, start_cost), (end, end_cost), ..] = points else return F64(points[0].1)
  if tolerance > F64(end) { return cost_at(points[1..], tolerance) }
  part = (tolerance - F64(start)) / F64(end - start)
  ((F64(start_cost) + F64(end_cost - start_cost) * part) * 10_000.0).round() / 10_000.0
}

// Whether every gap is kept whichever sides are made to `inches`, which are hundredths of a µm.
pub fn Connector.keeps_in_any_units(self, limits: [(Int, Int)], inches: [(Int, Int)]) -> Bool {
  for mix in 0..2.pow(@sides.size) {
    made = List.filled_by(@parts.size, at => {
      is_in_inches = mix / 2.pow(@sides[@parts[at].from]) % 2 == 1
      if is_in_inches { inches[at] } else { (100 * limits[at].0, 100 * limits[at].1) }
    })

    for gap in @gaps {
      scaled = Gap { ..gap, min: gap.min.map(um => 100 * um), max: gap.max.map(um => 100 * um) }
      if not @keeps(scaled, made) { return false }
    }
  }

  true
}

// The least cost of keeping these gaps, or infinity, given the limits of the first few parts.
pub fn Connector.least_cost(self, gaps: [Gap], chosen: List<(Int, Int)> = []) -> F64 {
  part = @parts.get(chosen.size) else {
    return if gaps.all(gap => @keeps(gap, chosen)) { 0.0 } else { F64.infinity() }
  }

  var least = F64.infinity()
  for (limits, cost) in part.offers() {
    least = min(least, cost + @least_cost(gaps, chosen + [limits]))
  }

  least
}
