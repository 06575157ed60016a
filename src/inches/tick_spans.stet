// Limits in inches, and how they compare with those in mm. They count ticks, which are 0.0001 in.
import ../lengths { Span, micrometer }

// In hundredths of a micrometer, as `micrometer` is, so the two units can be compared exactly.
pub const tick = 254

// The sizes from `low` to `high` ticks, both included. A Span is always in micrometers. Where a
// dimension's TickSpan is none, it's made to its limits in mm, and its row says `mm only`.
pub data TickSpan { low: Int, high: Int }

type Inches = Decimal(4)

// Whether this many ten-thousandths of an inch is within the limits, at 25,400 µm to the inch.
pub spec fn is_within(ticks: Int, limits: Span) -> Bool {
  10_000 * limits.low <= 25_400 * ticks <= 10_000 * limits.high
}

// Whether `inches` holds every four-place size that's within the limits, and no other.
pub spec fn holds_same_sizes(inches: TickSpan?, limits: Span) -> Bool {
  every ticks: Int {
    is_within(ticks, limits) == (inches is some(span) and span.low <= ticks <= span.high)
  }
}

// Whether `inches` is none, or runs from one size within the limits up to another.
pub spec fn lies_within(inches: TickSpan?, limits: Span) -> Bool {
  span = inches else return true
  span.low <= span.high and is_within(span.low, limits) and is_within(span.high, limits)
}

// It's none if there are no such sizes.
fn between(low: Int, high: Int) -> TickSpan? {
  if low <= high { TickSpan { low, high } } else { none }
}

// The nearest tick may be outside the limits, where a part could lose a clearance. It's none if no
// tick is inside.
pub fn rounded_inward(limits: Span) -> TickSpan? {
  claim holds_same_sizes(result, limits)
  claim if result is some(span) { span.low <= span.high }

  between((limits.low * micrometer).ceil_div(tick), (limits.high * micrometer).floor_div(tick))
}

// Whether `inches` leaves out some four-place size that's within the limits.
pub fn is_narrowed(inches: TickSpan?, limits: Span) -> Bool {
  claim if lies_within(inches, limits) { result == not holds_same_sizes(inches, limits) }

  inches != rounded_inward(limits)
}

// How many ticks a dimension gives up at each end, once it's rounded inward.
pub data Trim { low: Size = 0, high: Size = 0 }

// Gives up a tick at the high end if `lean` is upward, and otherwise at the low end.
pub fn Trim.one_more(self, lean: Int) -> Trim {
  if lean > 0 { Trim { ..self, high: @high + 1 } } else { Trim { ..self, low: @low + 1 } }
}

// It's none if no tick is left.
pub fn trimmed(rounded: TickSpan?, trim: Trim) -> TickSpan? {
  claim every limits: Span {
    if lies_within(rounded, limits) { lies_within(result, limits) }
  }

  span = try rounded
  between(span.low + trim.low, span.high - trim.high)
}

// A length in inches, with exactly four decimal places.
pub spec fn inch_text(ticks: Int) -> [u8] { fixed_point_text(ticks, 4) }

pub fn in_inches(ticks: Int) -> Text {
  claim result == inch_text(ticks)

  Inches.units(ticks).text()
}
