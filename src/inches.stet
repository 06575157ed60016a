// Gives a plan's limits in inches. Each Span of inches counts ticks, which are 0.0001 in.
import ./chains { Step }
import ./lengths { Span, micrometer, tick }
import ./plans { Plan }
import ./stacks

type Inches = Decimal(4)

// Whether this many ten-thousandths of an inch is within the limits, at 25,400 µm to the inch.
pub spec fn is_within(ticks: Int, limits: Span) -> Bool {
  10_000 * limits.low <= 25_400 * ticks <= 10_000 * limits.high
}

// Whether `inches` holds every four-place size that's within the limits, and no other.
pub spec fn holds_same_sizes(inches: Span?, limits: Span) -> Bool {
  every ticks: Int {
    is_within(ticks, limits) == (inches is some(span) and span.low <= ticks <= span.high)
  }
}

// Whether `inches` is none, or runs from one size within the limits up to another.
pub spec fn lies_within(inches: Span?, limits: Span) -> Bool {
  span = inches else return true
  span.low <= span.high and is_within(span.low, limits) and is_within(span.high, limits)
}

// Each dimension's limits in ticks, or none if it can only be made to those in mm. Every clearance
// is kept, whichever sides are made to them.
pub fn limits_in_inches(plan: Plan) -> List<Span?> {
  claim result.size == plan.limits.size
  claim every index, limits in plan.limits { lies_within(result[index], limits) }
  claim if plan.draft.stacking == :worst_case {
    every index, limits in plan.limits { holds_same_sizes(result[index], limits) }
  }

  var inches = plan.limits.map(limits => rounded_inward(limits))
  if plan.draft.stacking == :worst_case { return inches }

  // Rounding moves each center. Those moves add up, while the narrower widths only count by their
  // squares. Narrowing for one clearance may upset another, so this goes on until none needs it.
  loop {
    culprits = all_to_narrow(plan, inches)
    if culprits.is_empty() { return inches }
    for index in culprits {
      if inches[index] is some(span) { inches[index] = narrowed(span, plan.limits[index]) }
    }
  }
}

// The nearest tick may be outside the limits, where a part could lose a clearance. It's none if no
// tick is inside.
fn rounded_inward(limits: Span) -> Span? {
  claim holds_same_sizes(result, limits)
  claim if result is some(span) { span.low <= span.high }

  between((limits.low * micrometer).ceil_div(tick), (limits.high * micrometer).floor_div(tick))
}

// Whether `inches` leaves out some four-place size that's within the limits.
pub fn is_narrowed(inches: Span?, limits: Span) -> Bool {
  claim if lies_within(inches, limits) { result == not holds_same_sizes(inches, limits) }

  inches != rounded_inward(limits)
}

// Takes a tick off the end that it leans toward, so that it no longer does.
fn narrowed(inches: Span, limits: Span) -> Span? {
  claim if lies_within(inches, limits) { lies_within(result, limits) }

  if lean(inches, limits) > 0 {
    between(inches.low, inches.high - 1)
  } else {
    between(inches.low + 1, inches.high)
  }
}

fn between(low: Int, high: Int) -> Span? {
  if low <= high { Span { low, high } } else { none }
}

// Twice the distance that the center in inches is above the one in mm. As in `stacks`, centers and
// tolerances are doubled from here on, to stay in whole numbers.
fn lean(inches: Span, limits: Span) -> Int {
  (inches.low + inches.high) * tick - (limits.low + limits.high) * micrometer
}

// One of a clearance's two limits. `direction` is 1 for its max, and -1 for its min.
data Bound { length: Int, direction: Int }

// What it does to a gap if the dimension at `index` is made in inches.
data Drift {
  index: Size,
  lean: Int,     // toward the bound
  relief: i128,  // how much less its squared width is
}

// They're all judged by the same limits, so the order of the lines doesn't matter.
fn all_to_narrow(plan: Plan, inches: [Span?]) -> Set<Size> {
  var found = Set<Size>()
  for at, clearance in plan.draft.clearances {
    for (limit, direction) in [(clearance.min, -1), (clearance.max, 1)] {
      length = limit else continue
      found.extend(to_narrow(plan, inches, plan.chains[at], Bound { length, direction }))
    }
  }

  found
}

// Picks about enough dimensions to keep the gap within the bound. If it picks none, the bound holds
// statistically for every choice of sides to make in inches.
fn to_narrow(plan: Plan, inches: [Span?], chain: [Step], bound: Bound) -> List<Size> {
  gap = stacks.extremes(chain, plan.limits)
  room = i128(2 * bound.length - gap.low - gap.high) * bound.direction * micrometer
  squares = stacks.sum_of_squared_widths(chain, plan.limits) * micrometer * micrometer
  sides = drifts(plan, inches, chain, bound)
    .group_by(drift => plan.draft.dimensions[drift.index].from.side)
    .values()
  strains = strains_on(room, sides)

  // The sides with the most strain give it up first, each by its widest dimensions that lean.
  var picked = List<Size>(), excess = strains.sum() - (room * room - squares)
  for at in List.filled_by(sides.size, at => at).sorted_by(at => -strains[at]) {
    var owed = min(strains[at], excess)
    excess -= strains[at]
    for drift in sides[at].sorted_by(drift => reluctance(plan, drift.index)) {
      if owed > 0 and drift.lean > 0 {
        picked.push(drift.index)
        owed -= 2 * room * tick
      }
    }
  }

  picked
}

fn drifts(plan: Plan, inches: [Span?], chain: [Step], bound: Bound) -> List<Drift> {
  chain.filter_map(step => {
    :dimension(index) = step.link else return none
    (span, limits) = (try inches[index], plan.limits[index])
    before = i128(limits.high - limits.low) * micrometer
    after = i128(span.high - span.low) * tick
    Drift {
      index,
      lean: lean(span, limits) * if step.is_forward { bound.direction } else { -bound.direction },
      relief: before * before - after * after,
    }
  })
}

// How much of room² - squares each side may use up by going over to inches. A bound holds while
// (room - lean)² >= squares - relief, and lean <= room. Several sides together use no more than the
// sum of their strains. Where the leans could pass the room, no credit is taken for lean², which
// makes the first condition imply the second.
fn strains_on(room: i128, sides: [List<Drift>]) -> List<i128> {
  leans = sides.map(side => i128(max(side.sum(drift => drift.lean), 0)))
  stays_short = leans.sum() <= room
  List.filled_by(sides.size, at => {
    credit = if stays_short { leans[at] * leans[at] } else { 0 }
    max(2 * room * leans[at] - credit - sides[at].sum(drift => drift.relief), 0)
  })
}

// A frozen dimension is narrowed last. Of the others, the widest misses a tick least.
fn reluctance(plan: Plan, index: Size) -> (Bool, Int) {
  limits = plan.limits[index]
  (plan.draft.dimensions[index].sizing is :frozen(_), limits.low - limits.high)
}

// A length in inches, with exactly four decimal places.
pub spec fn inch_text(ticks: Int) -> [u8] { fixed_point_text(ticks, 4) }

pub fn in_inches(ticks: Int) -> Text {
  claim result == inch_text(ticks)

  Inches.units(ticks).text()
}
