// A draft of a connector standard: its dimensions, how its parts meet, and its clearances.
import ./curves { Curve }
import ./lengths { Length, Span, half_width, in_mm, mm_text }

pub table Stacking | word: Str {
  worst_case       | "worst-case"
  statistical      | "statistical"
}

// A side is a part that one maker produces, such as the plug.
pub data Surface { side: Text, name: Text }

Surface is Shown {
  fn text(self) -> Text { "{@side}.{@name}" }
}

// How far a dimension's limits may be centered off its nominal size. It may always stay put.
pub data Play { low: Length, high: Length } where low <= 0 <= high

pub type Sizing = free(nominal: Length, curve: Curve, shift: Play?) | frozen(limits: Span)

// How far `to` lies beyond `from`. Both are on one side, since no maker can control another's part.
pub data Dimension { name: Text, from: Surface, to: Surface, sizing: Sizing }

// Two surfaces that touch once the connector is assembled, and the line that says so.
pub data Mate { from: Surface, to: Surface, line: Int }

// How far `to` has to lie beyond `from` once the connector is assembled.
pub data Clearance { name: Text, from: Surface, to: Surface, min: Length?, max: Length? }

pub data Draft {
  stacking: Stacking = :worst_case,
  dimensions: List<Dimension> = [],
  mates: List<Mate> = [],
  clearances: List<Clearance> = [],
}

// The limits with a tolerance that's `loosening` micrometers above the tightest on its curve.
pub fn Dimension.limits(self, loosening: Int, shift: Int) -> Span {
  match @sizing {
    :frozen(limits) => limits
    :free(nominal, curve, _) => {
      tolerance = curve.tightest() + loosening
      Span { low: nominal + shift - tolerance, high: nominal + shift + tolerance }
    }
  }
}

// A dimension that's frozen, or has no shift, has no play at all.
pub fn Dimension.play(self) -> Play {
  if @sizing is :free(_, _, some(play)) { play } else { Play { low: 0, high: 0 } }
}

pub fn Draft.has_shifts(self) -> Bool {
  @dimensions.any(each => each.sizing is :free(_, _, some(_)))
}

// How far the limits are centered off the nominal.
pub spec fn Dimension.shift_in(self, limits: Span) -> Int {
  if @sizing is :free(nominal, _, _) { limits.low + half_width(limits) - nominal } else { 0 }
}

// A frozen dimension may only have its own limits. Any other is centered on its nominal plus a
// shift within its play, with a tolerance that its curve covers.
pub spec fn Dimension.allows(self, limits: Span) -> Bool {
  match @sizing {
    :frozen(earlier) => limits == earlier
    :free(_, curve, _) => limits.high - limits.low == 2 * half_width(limits)
      and @play().low <= @shift_in(limits) <= @play().high
      and curve.points[0].tolerance
        <= half_width(limits)
        <= curve.points[curve.points.size - 1].tolerance
  }
}

pub spec fn Draft.allows(self, limits: [Span]) -> Bool {
  limits.size == @dimensions.size
    and every index, dimension in @dimensions { dimension.allows(limits[index]) }
}

pub spec fn Draft.shift_at(self, limits: [Span], index: Int) -> Int {
  dimension = @dimensions.get(index) else return 0
  span = limits.get(index) else return 0
  dimension.shift_in(span)
}

// Whether nothing is shifted, and each tolerance is the first on its curve.
pub spec fn Draft.are_tightest(self, limits: [Span]) -> Bool {
  @allows(limits) and every index, dimension in @dimensions {
    if dimension.sizing is :free(nominal, curve, _) {
      limits[index].low == nominal - curve.points[0].tolerance
        and limits[index].high == nominal + curve.points[0].tolerance
    }
  }
}

pub fn Draft.tightest_limits(self) -> List<Span> {
  claim @are_tightest(result)

  @dimensions.map(each => each.limits(0, 0))
}

// The clearance's limits in millimeters, as in "at least 0.050".
pub fn Clearance.requirement(self) -> Text {
  claim if @min is some(least) and @max is some(most) {
    result == mm_text(least) + " to " + mm_text(most)
  }

  claim if @min is some(least) and @max is none { result == "at least " + mm_text(least) }
  claim if @min is none and @max is some(most) { result == "at most " + mm_text(most) }

  match (@min, @max) {
    (some(least), some(most)) => "{in_mm(least)} to {in_mm(most)}"
    (some(least), none) => "at least {in_mm(least)}"
    (none, some(most)) => "at most {in_mm(most)}"
    (none, none) => "any size"
  }
}
