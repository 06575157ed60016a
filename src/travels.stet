// How far shifts move a clearance's gap, and how far they'd have to.
import ./chains { Step }
import ./drafts { Clearance, Draft }
import ./lengths { Span }
import ./stacks { stays_above, stays_below }

part proofs/travels

// How far the shifts in `limits` move the chain's gap.
pub spec fn travel(draft: Draft, chain: [Step], limits: [Span]) -> Int {
  chain.sum(step => step_travel(draft, step, limits))
}

pub spec fn step_travel(draft: Draft, step: Step, limits: [Span]) -> Int {
  :dimension(index) = step.link else return 0
  if step.is_forward { draft.shift_at(limits, index) } else { -draft.shift_at(limits, index) }
}

// The least and the most that shifts can move the chain's gap.
pub fn play_of(draft: Draft, chain: [Step]) -> Span {
  claim every limits: List<Span> {
    if draft.allows(limits) { result.low <= travel(draft, chain, limits) <= result.high }
  }

  var low = 0, high = 0
  for step in chain {
    :dimension(index) = step.link else continue
    play = draft.dimensions[index].play()
    low += if step.is_forward { play.low } else { -play.high }
    high += if step.is_forward { play.high } else { -play.low }
  }

  Span { low, high }
}

// The least and the most that the gap may move, for the tightest tolerances to keep the clearance.
pub fn window_of(
  draft: Draft,
  clearance: Clearance,
  chain: [Step],
  tightest: [Span],
) -> (Int?, Int?) {
  proved require draft.are_tightest(tightest)

  // No other tolerances keep it outside that window either.
  claim every limits: List<Span> {
    if draft.allows(limits) and stacks.survives(draft.stacking, clearance, chain, limits) {
      (if result.0 is some(least) { least <= travel(draft, chain, limits) })
        and (if result.1 is some(most) { travel(draft, chain, limits) <= most })
    }
  } by {
    if draft.allows(limits) and stacks.survives(draft.stacking, clearance, chain, limits) {
      tightening_loses_no_clearance(draft, clearance, chain, tightest, limits)
    }
  }

  gap = stacks.stack_up(draft.stacking, chain, tightest)
  (clearance.min.map(least => least - gap.low), clearance.max.map(most => most - gap.high))
}

// The tightest limits, with the chain's dimensions shifted to move its gap as near to `distance` as
// they can.
pub fn moved(draft: Draft, chain: [Step], distance: Int) -> List<Span> {
  claim draft.allows(result)

  var limits = draft.tightest_limits(), left = distance
  for step in chain {
    :dimension(index) = step.link else continue
    (dimension, sign) = (draft.dimensions[index], if step.is_forward { 1 } else { -1 })
    shift = (sign * left).clamp(dimension.play().low, dimension.play().high)
    limits[index] = dimension.limits(0, shift)
    left -= sign * shift
  }

  limits
}
