// What a plan means for real parts, said without chains or stacks. Nothing here runs.
import ./chains { Step, leads, start_of }
import ./drafts { Clearance, Draft, Stacking, Surface }
import ./lengths { Span }
import ./plans { Plan }
import ./stacks { least_added, least_gap, most_added, most_gap, squared_widths, survives }

// Where each surface of one assembled connector really is, in micrometers along the axis.
type Places = Map<Surface, Int>

spec fn distance(places: Places, from: Surface, to: Surface) -> Int {
  (places.get(to) else 0) - (places.get(from) else 0)
}

// Each part was made within the limits, and the mated surfaces touch.
spec fn conforms(places: Places, draft: Draft, limits: [Span]) -> Bool {
  limits.size == draft.dimensions.size
    and (every index, dimension in draft.dimensions {
      limits[index].low <= distance(places, dimension.from, dimension.to) <= limits[index].high
    })
    and (every mate in draft.mates { distance(places, mate.from, mate.to) == 0 })
}

// Under worst-case stacking, any parts within the limits have every clearance, whoever made them.
pub proof fn conforming_parts_fit(plan: Plan, places: Map<Surface, Int>, index: Size) {
  require plan.draft.stacking == :worst_case and conforms(places, plan.draft, plan.limits)
  require index < plan.draft.clearances.size

  spec clearance = plan.draft.clearances[index]
  spec gap = distance(places, clearance.from, clearance.to)
  claim if clearance.min is some(least) { gap >= least }
  claim if clearance.max is some(most) { gap <= most }

  gap_is_within_stack(
    places,
    plan.draft,
    plan.limits,
    plan.chains[index],
    clearance.from,
    clearance.to,
  )
}

proof fn gap_is_within_stack(
  places: Places,
  draft: Draft,
  limits: [Span],
  chain: [Step],
  from: Surface,
  to: Surface,
) {
  require conforms(places, draft, limits) and leads(draft, chain, from, to)
  claim least_gap(chain, limits) <= distance(places, from, to) <= most_gap(chain, limits)

  if chain.last() is some(last) and start_of(draft, last) is some(before) {
    gap_is_within_stack(places, draft, limits, chain[..chain.size - 1], from, before)
  }
}

// Each of the tight limits has the same center as its loose one, and lies within it.
spec fn is_tighter(tight: [Span], loose: [Span]) -> Bool {
  tight.size == loose.size and every index, span in tight {
    loose[index].low <= span.low <= span.high
      and span.low + span.high == loose[index].low + loose[index].high
  }
}

// So a clearance that the tightest tolerances miss can't be kept by any, and is rightly refused.
pub proof fn tightening_loses_no_clearance(
  stacking: Stacking,
  clearance: Clearance,
  chain: [Step],
  tight: [Span],
  loose: [Span],
) {
  require is_tighter(tight, loose) and survives(stacking, clearance, chain, loose)
  claim survives(stacking, clearance, chain, tight)

  tightening_narrows_stack(chain, tight, loose)
}

proof fn tightening_narrows_stack(chain: [Step], tight: [Span], loose: [Span]) {
  require is_tighter(tight, loose)
  claim least_gap(chain, tight) >= least_gap(chain, loose)
  claim least_gap(chain, tight) + most_gap(chain, tight)
    == least_gap(chain, loose) + most_gap(chain, loose)
  claim squared_widths(chain, tight) <= squared_widths(chain, loose)

  if chain.last() is some(last) {
    tightening_narrows_stack(chain[..chain.size - 1], tight, loose)
    squares_keep_order(
      most_added(last, tight) - least_added(last, tight),
      most_added(last, loose) - least_added(last, loose),
    )
  }
}

proof fn squares_keep_order(small: Int, large: Int) {
  require 0 <= small <= large
  claim small * small <= large * large
}
