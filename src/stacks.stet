// Stacks up the limits along a chain, in exact integers, to see whether a clearance is kept.
// Everywhere here, `limits` has a Span for each of the draft's dimensions.
import ./chains { Step }
import ./drafts { Clearance, Stacking }
import ./lengths { Span }

// What a step may add to the gap.
fn contribution(step: Step, limits: [Span]) -> Span {
  :dimension(index) = step.link else return Span { low: 0, high: 0 }
  span = limits[index]
  if step.is_forward { span } else { Span { low: -span.high, high: -span.low } }
}

// The gap when every dimension is at its least or its most favorable limit.
pub fn extremes(chain: [Step], limits: [Span]) -> Span {
  var low = 0, high = 0
  for step in chain {
    span = contribution(step, limits)
    low += span.low
    high += span.high
  }

  Span { low, high }
}

pub fn sum_of_squared_widths(chain: [Step], limits: [Span]) -> i128 {
  var total: i128 = 0
  for step in chain {
    span = contribution(step, limits)
    width = i128(span.high) - span.low
    total += width * width
  }

  total
}

// The least whole number whose square is at least `square`.
fn root_rounded_up(square: i128) -> Int {
  require 0 <= square <= i128(Int.max_value()) * Int.max_value()

  var low = 0, high = Int.max_value()
  while low < high {
    middle = low + (high - low) / 2
    if i128(middle) * middle >= square { high = middle } else { low = middle + 1 }
  }

  low
}

// The range of the gap. A statistical one is rounded outward, so rounding never hides a miss.
pub fn stack_up(stacking: Stacking, chain: [Step], limits: [Span]) -> Span {
  worst = extremes(chain, limits)
  match stacking {
    :worst_case => worst
    :statistical => {
      twice_center = worst.low + worst.high
      width = root_rounded_up(sum_of_squared_widths(chain, limits))
      Span { low: (twice_center - width).floor_div(2), high: (twice_center + width).ceil_div(2) }
    }
  }
}

pub fn is_kept(stacking: Stacking, clearance: Clearance, chain: [Step], limits: [Span]) -> Bool {
  gap = stack_up(stacking, chain, limits)
  if clearance.min is some(least) and gap.low < least { return false }
  if clearance.max is some(most) and gap.high > most { return false }
  true
}
