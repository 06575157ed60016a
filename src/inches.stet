// Gives a plan's limits in inches. Each Span of inches counts ticks, which are 0.0001 in.
import ./lengths { Span }

// Both units are whole numbers of hundredths of a micrometer, so comparing them is exact.
const micrometer = 100
const tick = 254

type Inches = Decimal(4)

// Whether this many ten-thousandths of an inch is within the limits, at 25,400 µm to the inch.
pub spec fn is_within(ticks: Int, limits: Span) -> Bool {
  10_000 * limits.low <= 25_400 * ticks <= 10_000 * limits.high
}

// Whether `inches` holds every four-place size that's within the limits, and no other.
pub spec fn holds_same_sizes(inches: Span?, limits: Span) -> Bool {
  every ticks: Int {
    is_within(ticks, limits) == (inches is some(span) and span.low <= ticks <= span.high)
  }
}

// The nearest tick may be outside the limits, where a part could lose a clearance. It's none if no
// tick is inside.
fn rounded_inward(limits: Span) -> Span? {
  claim holds_same_sizes(result, limits)
  claim if result is some(span) { span.low <= span.high }

  between((limits.low * micrometer).ceil_div(tick), (limits.high * micrometer).floor_div(tick))
}

fn between(low: Int, high: Int) -> Span? {
  if low <= high { Span { low, high } } else { none }
}

// A length in inches, with exactly four decimal places.
pub spec fn inch_text(ticks: Int) -> [u8] { fixed_point_text(ticks, 4) }

pub fn in_inches(ticks: Int) -> Text {
  claim result == inch_text(ticks)

  Inches.units(ticks).text()
}
