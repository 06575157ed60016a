// Keeps every statistical clearance's allowances up to date as dimensions are trimmed, so that it's
// quick to ask whether one is kept. allowances.stet has the inequality, and its units.
import ../chains { Step }
import ../lengths { Span, micrometer }
import ../name_order { NameOrder }
import ../plans { Plan }
import ../stacks
import ./allowances { Allowance, Drift }
import ./tick_spans { TickSpan, Trim, tick, trimmed }

// `sign` is 1 if the dimension at `index` adds to the gap, and -1 if it takes from it.
pub data Member { index: Size, sign: Int }

// The dimensions that one side has in one clearance's chain. They go over to inches together.
pub data ChainSide { account: Int, members: List<Member> = [], drift: Drift = Drift {} }

// Where a dimension stands among the ledger's chain sides, and among that one's members.
pub data Membership { side: Int, member: Int }

// A clearance has an allowance for each of its limits. `sides` are positions in `chain_sides`.
pub data Account { allowances: List<Allowance>, sides: List<Int> }

pub type Ledger {
  limits: List<Span>,
  rounded: List<TickSpan?>,
  pub readonly trims: List<Trim>,
  pub readonly memberships: List<List<Membership>>,  // for each dimension
  // These are in order of the clearances' names, so the order of the lines doesn't matter.
  pub readonly accounts: List<Account> = [],
  pub readonly chain_sides: List<ChainSide> = [],
}

// `rounded` has each dimension's limits, rounded inward.
pub fn Ledger.new(plan: Plan, rounded: [TickSpan?]) -> Ledger {
  (trims, memberships) = (rounded.map(_ => Trim {}), rounded.map(_ => List<Membership>()))
  var ledger = Ledger { limits: plan.limits, rounded, trims, memberships }
  for at in NameOrder(plan.draft.clearances.map(each => each.name)).positions {
    sides = ledger.add_sides(plan, plan.chains[at])
    ledger.accounts.push(Account { allowances: allowances_of(plan, at), sides })
  }

  for index in 0..rounded.size { ledger.post(index, Drift {}, ledger.drift(index)) }
  ledger
}

fn Ledger.add_sides(edit self, plan: Plan, chain: [Step]) -> List<Int> {
  var by_name = Map<Text, Int>()
  for step in chain {
    :dimension(index) = step.link else continue
    side = by_name.get_or_insert(plan.draft.dimensions[index].from.side, @chain_sides.size)
    if side == @chain_sides.size { @chain_sides.push(ChainSide { account: @accounts.size }) }
    edit members = @chain_sides[side].members
    @memberships[index].push(Membership { side, member: members.size })
    members.push(Member { index, sign: if step.is_forward { 1 } else { -1 } })
  }

  by_name.values()
}

fn allowances_of(plan: Plan, at: Int) -> List<Allowance> {
  (clearance, chain) = (plan.draft.clearances[at], plan.chains[at])
  gap = stacks.extremes(chain, plan.limits)
  squares = stacks.sum_of_squared_widths(chain, plan.limits) * micrometer * micrometer
  [(clearance.min, -1), (clearance.max, 1)].filter_map(((limit, direction)) => {
    room = i128(2 * (try limit) - gap.low - gap.high) * direction * micrometer
    Allowance(direction, room, squares)
  })
}

// What making this one dimension in inches does to its own size.
pub fn Ledger.drift(self, index: Size) -> Drift {
  span = trimmed(@rounded[index], @trims[index]) else return Drift {}
  limits = @limits[index]
  before = i128(limits.high - limits.low) * micrometer
  after = i128(span.high - span.low) * tick
  Drift {
    lean: (span.low + span.high) * tick - (limits.low + limits.high) * micrometer,
    relief: before * before - after * after,
  }
}

// How many more ticks the dimension could give up, short of `mm only`.
pub fn Ledger.width(self, index: Size) -> Int {
  trimmed(@rounded[index], @trims[index]).map(span => span.high - span.low) else 0
}

// Whether the clearance that this chain side is part of is sure to be kept.
pub fn Ledger.is_kept(self, side: Int) -> Bool {
  @accounts[@chain_sides[side].account].allowances.all(allowance => allowance.excess() <= 0)
}

pub fn Ledger.set(edit self, index: Size, trim: Trim) {
  before = @drift(index)
  @trims[index] = trim
  @post(index, before, @drift(index))
}

// Enters a change in one dimension's drift for each chain that it's in.
fn Ledger.post(edit self, index: Size, before: Drift, after: Drift) {
  for membership in @memberships[index] {
    edit side = @chain_sides[membership.side]
    drift = Drift {
      lean: side.drift.lean + side.members[membership.member].sign * (after.lean - before.lean),
      relief: side.drift.relief + after.relief - before.relief,
    }

    for edit allowance in @accounts[side.account].allowances {
      allowance.recount(side.drift, drift)
    }

    side.drift = drift
  }
}
