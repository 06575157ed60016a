// Gives a plan's limits in inches. The modules in this folder work in this order:
//
// 1. tick_spans.stet rounds each dimension's limits inward, to whole ticks of 0.0001 in. Under
//    worst-case stacking that keeps every clearance, and steps 2 and 3 are skipped.
// 2. Rounding moves centers, which can lose a statistical clearance. So narrowing.stet trims ticks
//    off until none is lost.
// 3. sparing.stet gives frozen dimensions their ticks back, where others can be trimmed instead.
// 4. notes.stet compares the result with the limits in mm, for the notes under the report's table.
//
// Steps 2 and 3 ask ledger.stet whether a clearance is kept, and allowances.stet has the inequality
// that decides it.
import ../plans { Plan }
import ./narrowing
import ./tick_spans { TickSpan, holds_same_sizes, lies_within, rounded_inward, trimmed }

// Each dimension's limits in ticks, or none if it can only be made to those in mm. Every clearance
// is kept, whichever sides are made to them.
pub fn limits_in_inches(plan: Plan) -> List<TickSpan?> {
  claim result.size == plan.limits.size
  claim every index, limits in plan.limits { lies_within(result[index], limits) }
  claim if plan.draft.stacking == :worst_case {
    every index, limits in plan.limits { holds_same_sizes(result[index], limits) }
  }

  rounded = plan.limits.map(limits => rounded_inward(limits))
  if plan.draft.stacking == :worst_case { return rounded }
  trims = narrowing.trims(plan, rounded)
  List.filled_by(rounded.size, index => trimmed(rounded[index], trims[index]))
}
