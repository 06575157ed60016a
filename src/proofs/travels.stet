// Why it's enough to try the tightest tolerances.
part of travels

// Limits that keep a clearance still do if they're tightened about their centers.
proof fn tightening_loses_no_clearance(
  draft: Draft,
  clearance: Clearance,
  chain: [Step],
  tight: [Span],
  loose: [Span],
) {
  require draft.are_tightest(tight) and draft.allows(loose)
  require stacks.survives(draft.stacking, clearance, chain, loose)
  claim if clearance.min is some(least) {
    stays_above(draft.stacking, chain, tight, least - travel(draft, chain, loose))
  }

  claim if clearance.max is some(most) {
    stays_below(draft.stacking, chain, tight, most - travel(draft, chain, loose))
  }

  tightening_narrows_stack(draft, chain, tight, loose)
}

proof fn tightening_narrows_stack(draft: Draft, chain: [Step], tight: [Span], loose: [Span]) {
  require draft.are_tightest(tight) and draft.allows(loose)

  spec distance = travel(draft, chain, loose)
  claim stacks.least_gap(chain, tight) + distance >= stacks.least_gap(chain, loose)
  claim stacks.least_gap(chain, tight) + stacks.most_gap(chain, tight) + 2 * distance
    == stacks.least_gap(chain, loose) + stacks.most_gap(chain, loose)
  claim stacks.squared_widths(chain, tight) <= stacks.squared_widths(chain, loose)

  if chain.last() is some(last) {
    tightening_narrows_stack(draft, chain[..chain.size - 1], tight, loose)
    squares_keep_order(
      stacks.most_added(last, tight) - stacks.least_added(last, tight),
      stacks.most_added(last, loose) - stacks.least_added(last, loose),
    )
  }
}

proof fn squares_keep_order(small: Int, large: Int) {
  require small == large or 0 <= small <= large
  claim small * small <= large * large
}
