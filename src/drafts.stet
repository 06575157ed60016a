// A draft of a connector standard: its dimensions, how its parts meet, and its clearances.
import ./curves { Curve }
import ./lengths { Length, Span, in_mm }

pub table Stacking | word: Str {
  worst_case       | "worst-case"
  statistical      | "statistical"
}

// A side is a part that one maker produces, such as the plug.
pub data Surface { side: Text, name: Text }

Surface is Shown {
  fn text(self) -> Text { "{@side}.{@name}" }
}

pub type Sizing = free(nominal: Length, curve: Curve) | frozen(limits: Span)

// How far `to` lies beyond `from`. Both are on one side, since no maker can control another's part.
pub data Dimension { name: Text, from: Surface, to: Surface, sizing: Sizing }

// Two surfaces that touch once the connector is assembled.
pub data Mate { from: Surface, to: Surface }

// How far `to` has to lie beyond `from` once the connector is assembled.
pub data Clearance { name: Text, from: Surface, to: Surface, min: Length?, max: Length? }

pub data Draft {
  stacking: Stacking = :worst_case,
  dimensions: List<Dimension> = [],
  mates: List<Mate> = [],
  clearances: List<Clearance> = [],
}

// The limits with a tolerance that's `loosening` micrometers above the tightest on its curve.
pub fn Dimension.limits(self, loosening: Int) -> Span {
  match @sizing {
    :frozen(limits) => limits
    :free(nominal, curve) => {
      tolerance = curve.tightest() + loosening
      Span { low: nominal - tolerance, high: nominal + tolerance }
    }
  }
}

pub fn Draft.tightest_limits(self) -> List<Span> { @dimensions.map(each => each.limits(0)) }

// The clearance's limits in millimeters, as in "at least 0.050".
pub fn Clearance.requirement(self) -> Text {
  match (@min, @max) {
    (some(least), some(most)) => "{in_mm(least)} to {in_mm(most)}"
    (some(least), none) => "at least {in_mm(least)}"
    (none, some(most)) => "at most {in_mm(most)}"
    (none, none) => "any size"
  }
}
