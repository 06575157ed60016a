// The notes under the table of inches, which tell a maker what's worse than it is in mm.
import ../curves { Cost }
import ../drafts { Dimension }
import ../lengths { Span, half_width, micrometer }
import ../plans { Plan }
import ./tick_spans { TickSpan, is_narrowed, tick }

type Penalty = off_curve | dearer(in_inches: Cost, in_mm: Cost)

// Each is a whole line, and they're in the draft's order.
pub fn inch_notes(plan: Plan, inches: [TickSpan?]) -> Text {
  var text = ""
  for index, dimension in plan.draft.dimensions {
    name = dimension.name
    if is_narrowed(inches[index], plan.limits[index]) {
      text.add("{name} is narrowed in inches to keep a clearance.\n")
    }

    match penalty(dimension, plan.limits[index], inches[index]) {
      none => {}
      some(:off_curve) => text.add("{name} is tighter in inches than its curve covers.\n")
      some(:dearer(dear, cheap)) =>
        text.add("{name} costs {dear.text()} in inches, and {cheap.text()} in mm.\n")
    }
  }

  text
}

// A frozen dimension has none, and nor does one that's only made in mm.
fn penalty(dimension: Dimension, limits: Span, inches: TickSpan?) -> Penalty? {
  claim if dimension.sizing is :free(_, curve, _) and inches is some(span) {
    // It's in hundredths of a micrometer, at 25,400 µm to the inch.
    tolerance = 100 * 25_400 * (span.high - span.low) / 10_000 / 2
    if tolerance < 100 * curve.points[0].tolerance {
      result is some(:off_curve)
    } else {
      any dear: Cost {
        any cheap: Cost {
          curve.gives(tolerance, dear)
            and curve.gives(100 * half_width(limits), cheap)
            and if dear.units > 2 * cheap.units {
              result == :dearer(dear, cheap)
            } else {
              result is none
            }
        }
      }
    }
  } else {
    result is none
  }

  :free(_, curve, _) = dimension.sizing else return none
  span = try inches
  tolerance = (span.high - span.low) * tick / 2
  if tolerance < micrometer * curve.tightest() { return :off_curve }
  (dear, cheap) = (curve.fine_cost(tolerance), curve.cost((limits.high - limits.low) / 2))
  if dear > cheap * 2 { :dearer(dear, cheap) } else { none }
}
