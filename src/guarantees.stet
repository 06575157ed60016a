// What a plan means for real parts, said without chains or stacks. Nothing here runs.
import ./allocation { Effort, allocate }
import ./chains { Step, leads, start_of }
import ./conflicts { keeps }
import ./drafts { Draft, Surface }
import ./inches/tick_spans { TickSpan, lies_within }
import ./lengths { Span }
import ./loops { are_joined, links_of }
import ./plans { Plan }
import ./refusals { can_be_kept }
import ./stacks { least_gap, most_gap }

// Where each surface of one assembled connector really is, in micrometers along the axis.
type Places = Map<Surface, Int>

spec fn distance(places: Places, from: Surface, to: Surface) -> Int {
  (places.get(to) else 0) - (places.get(from) else 0)
}

// Each part was made within the limits, and the mated surfaces touch.
spec fn conforms(places: Places, draft: Draft, limits: [Span]) -> Bool {
  limits.size == draft.dimensions.size
    and (every index, dimension in draft.dimensions {
      limits[index].low <= distance(places, dimension.from, dimension.to) <= limits[index].high
    })
    and (every mate in draft.mates { distance(places, mate.from, mate.to) == 0 })
}

// Where a surface ends up if it starts at 0, and each link in turn is given its length by sliding
// all that's already joined to its far end.
spec fn place(links: [(Surface, Surface)], lengths: [Int], surface: Surface) -> Int {
  (from, to) = links.last() else return 0
  rest = links[..links.size - 1]
  slide = place(rest, lengths, from) + (lengths.get(rest.size) else 0) - place(rest, lengths, to)
  place(rest, lengths, surface) + if are_joined(rest, surface, to) { slide } else { 0 }
}

// Whatever sizes the parts were made to, there's a place for each surface that gives every
// dimension its size, with every mate touching.
pub proof fn any_parts_can_be_assembled(plan: Plan, sizes: [Int]) {
  require sizes.size == plan.draft.dimensions.size

  spec links = links_of(plan.draft)
  spec lengths = plan.draft.mates.map(_ => 0) + sizes
  claim every mate in plan.draft.mates {
    place(links, lengths, mate.to) == place(links, lengths, mate.from)
  }

  claim every index, dimension in plan.draft.dimensions {
    place(links, lengths, dimension.to) - place(links, lengths, dimension.from) == sizes[index]
  }

  spec mate_count = plan.draft.mates.size
  prove every at in mate_count..links.size {
    not are_joined(links[..at], links[at].0, links[at].1)
  } by {
    loops.more_links_keep_joined(links[..at], links.without(at), links[at].0, links[at].1)
  }

  places_fit_links(links, lengths, mate_count)
}

// Sliding a piece stretches none of the links that are in place. The mates come first, and move
// nothing, so they may make loops of their own.
proof fn places_fit_links(links: [(Surface, Surface)], lengths: [Int], mate_count: Int) {
  require 0 <= mate_count <= lengths.size and links.size <= lengths.size
  require every at in 0..mate_count { lengths[at] == 0 }
  require every at in mate_count..links.size {
    not are_joined(links[..at], links[at].0, links[at].1)
  }

  claim if links.size <= mate_count {
    every surface: Surface { place(links, lengths, surface) == 0 }
  }

  claim every at, link in links {
    place(links, lengths, link.1) - place(links, lengths, link.0) == lengths[at]
  }

  if not links.is_empty() {
    places_fit_links(links[..links.size - 1], lengths, mate_count)
    loops.links_join_their_ends(links[..links.size - 1])
  }
}

// Under worst-case stacking, any parts within the limits have every clearance, whoever made them.
pub proof fn conforming_parts_fit(plan: Plan, places: Map<Surface, Int>, index: Size) {
  require plan.draft.stacking == :worst_case and conforms(places, plan.draft, plan.limits)
  require index < plan.draft.clearances.size

  spec clearance = plan.draft.clearances[index]
  spec gap = distance(places, clearance.from, clearance.to)
  claim if clearance.min is some(least) { gap >= least }
  claim if clearance.max is some(most) { gap <= most }

  gap_is_within_stack(
    places,
    plan.draft,
    plan.limits,
    plan.chains[index],
    clearance.from,
    clearance.to,
  )
}

spec fn passes_either_gauge(size: Int, limits: Span, inches: TickSpan?) -> Bool {
  limits.low <= size <= limits.high
    or (inches is some(ticks) and 25_400 * ticks.low <= 10_000 * size <= 25_400 * ticks.high)
}

// So do parts that were gauged in inches, or some in inches and some in mm. What's required of
// `inches` is what `limits_in_inches` claims.
pub proof fn parts_gauged_in_either_unit_fit(
  plan: Plan,
  inches: [TickSpan?],
  places: Map<Surface, Int>,
  index: Size,
) {
  require plan.draft.stacking == :worst_case and index < plan.draft.clearances.size
  require inches.size == plan.limits.size
  require every at, limits in plan.limits { lies_within(inches[at], limits) }
  require every mate in plan.draft.mates { distance(places, mate.from, mate.to) == 0 }
  require every at, dimension in plan.draft.dimensions {
    passes_either_gauge(distance(places, dimension.from, dimension.to), plan.limits[at], inches[at])
  }

  spec clearance = plan.draft.clearances[index]
  spec gap = distance(places, clearance.from, clearance.to)
  claim if clearance.min is some(least) { gap >= least }
  claim if clearance.max is some(most) { gap <= most }

  conforming_parts_fit(plan, places, index)
}

proof fn gap_is_within_stack(
  places: Places,
  draft: Draft,
  limits: [Span],
  chain: [Step],
  from: Surface,
  to: Surface,
) {
  require conforms(places, draft, limits) and leads(draft, chain, from, to)
  claim least_gap(chain, limits) <= distance(places, from, to) <= most_gap(chain, limits)

  if chain.last() is some(last) and start_of(draft, last) is some(before) {
    gap_is_within_stack(places, draft, limits, chain[..chain.size - 1], from, before)
  }
}

// A draft is refused only for a loop, or for clearances that can't be kept, so never if it has any
// plan at all.
pub proof fn a_draft_with_a_plan_is_not_refused(plan: Plan, effort: Effort) {
  claim every clearance in plan.draft.clearances { can_be_kept(plan.draft, clearance) }
  claim not (allocate(plan.draft, effort) fails _)

  prove plan.draft.allows(plan.limits)
  prove every position in 0..plan.draft.clearances.size { keeps(plan.draft, position, plan.limits) }
}
