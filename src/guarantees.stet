// What a plan means for real parts, said without chains or stacks. Nothing here runs.
import ./allocation { Effort, allocate }
import ./chains { Step, leads, start_of }
import ./drafts { Draft, Surface }
import ./lengths { Span }
import ./plans { Plan }
import ./refusals { can_be_kept }
import ./stacks { least_gap, most_gap }

// Where each surface of one assembled connector really is, in micrometers along the axis.
type Places = Map<Surface, Int>

spec fn distance(places: Places, from: Surface, to: Surface) -> Int {
  (places.get(to) else 0) - (places.get(from) else 0)
}

// Each part was made within the limits, and the mated surfaces touch.
spec fn conforms(places: Places, draft: Draft, limits: [Span]) -> Bool {
  limits.size == draft.dimensions.size
    and (every index, dimension in draft.dimensions {
      limits[index].low <= distance(places, dimension.from, dimension.to) <= limits[index].high
    })
    and (every mate in draft.mates { distance(places, mate.from, mate.to) == 0 })
}

// Under worst-case stacking, any parts within the limits have every clearance, whoever made them.
pub proof fn conforming_parts_fit(plan: Plan, places: Map<Surface, Int>, index: Size) {
  require plan.draft.stacking == :worst_case and conforms(places, plan.draft, plan.limits)
  require index < plan.draft.clearances.size

  spec clearance = plan.draft.clearances[index]
  spec gap = distance(places, clearance.from, clearance.to)
  claim if clearance.min is some(least) { gap >= least }
  claim if clearance.max is some(most) { gap <= most }

  gap_is_within_stack(
    places,
    plan.draft,
    plan.limits,
    plan.chains[index],
    clearance.from,
    clearance.to,
  )
}

proof fn gap_is_within_stack(
  places: Places,
  draft: Draft,
  limits: [Span],
  chain: [Step],
  from: Surface,
  to: Surface,
) {
  require conforms(places, draft, limits) and leads(draft, chain, from, to)
  claim least_gap(chain, limits) <= distance(places, from, to) <= most_gap(chain, limits)

  if chain.last() is some(last) and start_of(draft, last) is some(before) {
    gap_is_within_stack(places, draft, limits, chain[..chain.size - 1], from, before)
  }
}

// A draft is refused only for a clearance that can't be kept, so never if it has any plan at all.
pub proof fn a_draft_with_a_plan_is_not_refused(plan: Plan, effort: Effort) {
  claim every clearance in plan.draft.clearances { can_be_kept(plan.draft, clearance) }
  claim not (allocate(plan.draft, effort) fails _)
}
