// Gives a plan's limits in inches. Each Span of inches counts ticks, which are 0.0001 in.
import ./ledger { trimmed }
import ./lengths { Span, between, micrometer, tick }
import ./narrowing
import ./plans { Plan }

type Inches = Decimal(4)

// Whether this many ten-thousandths of an inch is within the limits, at 25,400 µm to the inch.
pub spec fn is_within(ticks: Int, limits: Span) -> Bool {
  10_000 * limits.low <= 25_400 * ticks <= 10_000 * limits.high
}

// Whether `inches` holds every four-place size that's within the limits, and no other.
pub spec fn holds_same_sizes(inches: Span?, limits: Span) -> Bool {
  every ticks: Int {
    is_within(ticks, limits) == (inches is some(span) and span.low <= ticks <= span.high)
  }
}

// Whether `inches` is none, or runs from one size within the limits up to another.
pub spec fn lies_within(inches: Span?, limits: Span) -> Bool {
  span = inches else return true
  span.low <= span.high and is_within(span.low, limits) and is_within(span.high, limits)
}

// Each dimension's limits in ticks, or none if it can only be made to those in mm. Every clearance
// is kept, whichever sides are made to them.
pub fn limits_in_inches(plan: Plan) -> List<Span?> {
  claim result.size == plan.limits.size
  claim every index, limits in plan.limits { lies_within(result[index], limits) }
  claim if plan.draft.stacking == :worst_case {
    every index, limits in plan.limits { holds_same_sizes(result[index], limits) }
  }

  rounded = plan.limits.map(limits => rounded_inward(limits))
  if plan.draft.stacking == :worst_case { return rounded }
  trims = narrowing.trims(plan, rounded)
  List.filled_by(rounded.size, index => trimmed(rounded[index], trims[index]))
}

// The nearest tick may be outside the limits, where a part could lose a clearance. It's none if no
// tick is inside.
fn rounded_inward(limits: Span) -> Span? {
  claim holds_same_sizes(result, limits)
  claim if result is some(span) { span.low <= span.high }

  between((limits.low * micrometer).ceil_div(tick), (limits.high * micrometer).floor_div(tick))
}

// Whether `inches` leaves out some four-place size that's within the limits.
pub fn is_narrowed(inches: Span?, limits: Span) -> Bool {
  claim if lies_within(inches, limits) { result == not holds_same_sizes(inches, limits) }

  inches != rounded_inward(limits)
}

// A length in inches, with exactly four decimal places.
pub spec fn inch_text(ticks: Int) -> [u8] { fixed_point_text(ticks, 4) }

pub fn in_inches(ticks: Int) -> Text {
  claim result == inch_text(ticks)

  Inches.units(ticks).text()
}
