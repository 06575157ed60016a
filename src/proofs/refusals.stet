// Why it's enough to try the tightest tolerances.
part of refusals

// So a clearance that the tightest tolerances miss can't be kept by any, and is rightly refused.
proof fn tightening_loses_no_clearance(
  stacking: Stacking,
  clearance: Clearance,
  chain: [Step],
  tight: [Span],
  loose: [Span],
) {
  require is_tighter(tight, loose) and stacks.survives(stacking, clearance, chain, loose)
  claim stacks.survives(stacking, clearance, chain, tight)

  tightening_narrows_stack(chain, tight, loose)
}

proof fn tightening_narrows_stack(chain: [Step], tight: [Span], loose: [Span]) {
  require is_tighter(tight, loose)
  claim stacks.least_gap(chain, tight) >= stacks.least_gap(chain, loose)
  claim stacks.least_gap(chain, tight) + stacks.most_gap(chain, tight)
    == stacks.least_gap(chain, loose) + stacks.most_gap(chain, loose)
  claim stacks.squared_widths(chain, tight) <= stacks.squared_widths(chain, loose)

  if chain.last() is some(last) {
    tightening_narrows_stack(chain[..chain.size - 1], tight, loose)
    squares_keep_order(
      stacks.most_added(last, tight) - stacks.least_added(last, tight),
      stacks.most_added(last, loose) - stacks.least_added(last, loose),
    )
  }
}

proof fn squares_keep_order(small: Int, large: Int) {
  require small == large or 0 <= small <= large
  claim small * small <= large * large
}
