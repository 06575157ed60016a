import ./drafts { Surface }

fn span(low: Int, high: Int) -> Span { Span { low, high } }

// The second dimension less the first, across a mate.
const gap_chain: List<Step> = [
  Step { link: :dimension(0), is_forward: false },
  Step { link: :mate(0), is_forward: true },
  Step { link: :dimension(1), is_forward: true },
]

fn keeps(stacking: Stacking, limits: [Span], min: Int?, max: Int?) -> Bool {
  surface = Surface { side: "p", name: "a" }
  clearance = Clearance { name: "gap", from: surface, to: surface, min, max }
  is_kept(stacking, clearance, gap_chain, limits)
}

test "tolerances of 30 and 40 stack to 70 at worst, and to 50 statistically" {
  limits = [span(7970, 8030), span(8160, 8240)]
  expect stack_up(:worst_case, gap_chain, limits) == span(130, 270)
  expect stack_up(:statistical, gap_chain, limits) == span(150, 250)
}

test "a clearance may be met exactly, but not missed by a micrometer" {
  limits = [span(7970, 8030), span(8160, 8240)]
  expect keeps(:worst_case, limits, 130, 270) and keeps(:statistical, limits, 150, 250)
  expect not keeps(:worst_case, limits, 131, none) and not keeps(:worst_case, limits, none, 269)
  expect not keeps(:statistical, limits, 151, none) and not keeps(:statistical, limits, none, 249)
}

test "a statistical range rounds outward, also below zero and around half a micrometer" {
  // It's -10.5, give or take 2.5 in the first case and 2.69 in the second.
  expect stack_up(:statistical, gap_chain, [span(9, 12), span(-2, 2)]) == span(-13, -8)
  expect stack_up(:statistical, gap_chain, [span(8, 13), span(-1, 1)]) == span(-14, -7)
}

test "the widest limits don't overflow" {
  widest = span(-1_000_000_000, 1_000_000_000)
  expect stack_up(:statistical, gap_chain, [widest, widest]) == span(-1_414_213_563, 1_414_213_563)
}
