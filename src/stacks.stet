// Stacks up the limits along a chain, in exact integers, to see whether a clearance is kept.
// Everywhere here, `limits` has a Span for each of the draft's dimensions.
import ./chains { Step }
import ./drafts { Clearance, Stacking }
import ./lengths { Span }

spec fn limits_at(limits: [Span], index: Int) -> Span {
  limits.get(index) else Span { low: 0, high: 0 }
}

pub spec fn least_added(step: Step, limits: [Span]) -> Int {
  :dimension(index) = step.link else return 0
  if step.is_forward { limits_at(limits, index).low } else { -limits_at(limits, index).high }
}

pub spec fn most_added(step: Step, limits: [Span]) -> Int {
  :dimension(index) = step.link else return 0
  if step.is_forward { limits_at(limits, index).high } else { -limits_at(limits, index).low }
}

spec fn squared_width(step: Step, limits: [Span]) -> Int {
  width = most_added(step, limits) - least_added(step, limits)
  width * width
}

pub spec fn least_gap(chain: [Step], limits: [Span]) -> Int {
  chain.sum(step => least_added(step, limits))
}

pub spec fn most_gap(chain: [Step], limits: [Span]) -> Int {
  chain.sum(step => most_added(step, limits))
}

pub spec fn squared_widths(chain: [Step], limits: [Span]) -> Int {
  chain.sum(step => squared_width(step, limits))
}

// Whether `width` is at least the root of `square`, said without taking a root.
spec fn reaches_root(width: Int, square: Int) -> Bool { width >= 0 and width * width >= square }

// Statistically, the distance from the gap's center to the bound has to be at least the root of the
// sum of the squared tolerances. Both are doubled here, to stay in whole numbers.
pub spec fn stays_above(stacking: Stacking, chain: [Step], limits: [Span], bound: Int) -> Bool {
  twice_center = least_gap(chain, limits) + most_gap(chain, limits)
  match stacking {
    :worst_case => least_gap(chain, limits) >= bound
    :statistical => reaches_root(twice_center - 2 * bound, squared_widths(chain, limits))
  }
}

pub spec fn stays_below(stacking: Stacking, chain: [Step], limits: [Span], bound: Int) -> Bool {
  twice_center = least_gap(chain, limits) + most_gap(chain, limits)
  match stacking {
    :worst_case => most_gap(chain, limits) <= bound
    :statistical => reaches_root(2 * bound - twice_center, squared_widths(chain, limits))
  }
}

// What it means for a clearance to survive assembly.
pub spec fn survives(
  stacking: Stacking,
  clearance: Clearance,
  chain: [Step],
  limits: [Span],
) -> Bool {
  (if clearance.min is some(least) { stays_above(stacking, chain, limits, least) })
    and (if clearance.max is some(most) { stays_below(stacking, chain, limits, most) })
}

// What a step may add to the gap.
fn contribution(step: Step, limits: [Span]) -> Span {
  claim result.low == least_added(step, limits) and result.high == most_added(step, limits)

  :dimension(index) = step.link else return Span { low: 0, high: 0 }
  span = limits[index]
  if step.is_forward { span } else { Span { low: -span.high, high: -span.low } }
}

// The gap when every dimension is at its least or its most favorable limit.
pub fn extremes(chain: [Step], limits: [Span]) -> Span {
  claim result.low == least_gap(chain, limits) and result.high == most_gap(chain, limits)

  var low = 0, high = 0
  for step in chain {
    span = contribution(step, limits)
    low += span.low
    high += span.high
  }

  Span { low, high }
}

pub fn sum_of_squared_widths(chain: [Step], limits: [Span]) -> i128 {
  claim result == squared_widths(chain, limits)

  var total: i128 = 0
  for step in chain {
    span = contribution(step, limits)
    width = i128(span.high) - span.low
    total += width * width
  }

  total
}

// The least whole number whose square is at least `square`.
fn root_rounded_up(square: i128) -> Int {
  require 0 <= square <= i128(Int.max_value()) * Int.max_value()
  claim every width: Int { reaches_root(width, square) == (width >= result) }

  var low = 0, high = Int.max_value()
  while low < high {
    invariant 0 <= low <= high and reaches_root(high, square) and not reaches_root(low - 1, square)

    middle = low + (high - low) / 2
    if i128(middle) * middle >= square { high = middle } else { low = middle + 1 }
  }

  low
}

// The range of the gap. A statistical one is rounded outward, so rounding never hides a miss.
pub fn stack_up(stacking: Stacking, chain: [Step], limits: [Span]) -> Span {
  claim every bound: Int {
    (result.low >= bound) == stays_above(stacking, chain, limits, bound)
  }

  claim every bound: Int {
    (result.high <= bound) == stays_below(stacking, chain, limits, bound)
  }

  worst = extremes(chain, limits)
  match stacking {
    :worst_case => worst
    :statistical => around(worst.low + worst.high, sum_of_squared_widths(chain, limits))
  }
}

// The narrowest span of whole numbers that has this center and is as wide as the root of `square`.
fn around(twice_center: Int, square: i128) -> Span {
  claim every bound: Int {
    (result.low >= bound) == reaches_root(twice_center - 2 * bound, square)
  }

  claim every bound: Int {
    (result.high <= bound) == reaches_root(2 * bound - twice_center, square)
  }

  width = root_rounded_up(square)
  Span { low: (twice_center - width).floor_div(2), high: (twice_center + width).ceil_div(2) }
}

pub fn is_kept(stacking: Stacking, clearance: Clearance, chain: [Step], limits: [Span]) -> Bool {
  claim result == survives(stacking, clearance, chain, limits)

  gap = stack_up(stacking, chain, limits)
  if clearance.min is some(least) and gap.low < least { return false }
  if clearance.max is some(most) and gap.high > most { return false }
  true
}
