// Keeps account of whether each statistical clearance holds, whichever sides are made in inches, as
// dimensions are narrowed. As in `stacks`, centers and tolerances are doubled to stay whole.
import ../chains { Step }
import ../lengths { Span, micrometer }
import ../name_order { NameOrder }
import ../plans { Plan }
import ../stacks
import ./tick_spans { TickSpan, Trim, tick, trimmed }

// `sign` is 1 if the dimension at `index` adds to the gap, and -1 if it takes from it.
pub data Member { index: Size, sign: Int }

// What it does to a gap if some dimensions are made in inches.
pub data Drift {
  lean: Int = 0,     // how far its center rises
  relief: i128 = 0,  // how much less its squared width is
}

// The dimensions that one side has in one clearance's chain.
pub data Leg { account: Int, members: List<Member> = [], drift: Drift = Drift {} }

// Where a dimension stands among the legs, and among that leg's members.
pub data Seat { leg: Int, member: Int }

// One of a clearance's two limits.
pub type Bound {
  pub readonly direction: Int,  // 1 for its max, and -1 for its min
  pub readonly room: i128,      // from the gap's center in mm
  spare: i128,                  // what the squared widths in mm leave of room²
  // These are added up over the clearance's legs.
  leans: i128 = 0,
  credits: i128 = 0,
  strains: i128 = 0,
}

pub data Account { bounds: List<Bound>, legs: List<Int> }

pub type Ledger {
  limits: List<Span>,
  rounded: List<TickSpan?>,
  pub readonly trims: List<Trim>,
  pub readonly seats: List<List<Seat>>,  // for each dimension
  // These are in order of the clearances' names, so the order of the lines doesn't matter.
  pub readonly accounts: List<Account> = [],
  pub readonly legs: List<Leg> = [],
}

// `rounded` has each dimension's limits, rounded inward.
pub fn Ledger.new(plan: Plan, rounded: [TickSpan?]) -> Ledger {
  (trims, seats) = (rounded.map(_ => Trim {}), rounded.map(_ => List<Seat>()))
  var ledger = Ledger { limits: plan.limits, rounded, trims, seats }
  for at in NameOrder(plan.draft.clearances.map(each => each.name)).positions {
    legs = ledger.add_legs(plan, plan.chains[at])
    ledger.accounts.push(Account { bounds: bounds_of(plan, at), legs })
  }

  for index in 0..rounded.size { ledger.post(index, Drift {}, ledger.drift(index)) }
  ledger
}

fn Ledger.add_legs(edit self, plan: Plan, chain: [Step]) -> List<Int> {
  var by_side = Map<Text, Int>()
  for step in chain {
    :dimension(index) = step.link else continue
    leg = by_side.get_or_insert(plan.draft.dimensions[index].from.side, @legs.size)
    if leg == @legs.size { @legs.push(Leg { account: @accounts.size }) }
    @seats[index].push(Seat { leg, member: @legs[leg].members.size })
    @legs[leg].members.push(Member { index, sign: if step.is_forward { 1 } else { -1 } })
  }

  by_side.values()
}

fn bounds_of(plan: Plan, at: Int) -> List<Bound> {
  (clearance, chain) = (plan.draft.clearances[at], plan.chains[at])
  gap = stacks.extremes(chain, plan.limits)
  squares = stacks.sum_of_squared_widths(chain, plan.limits) * micrometer * micrometer
  [(clearance.min, -1), (clearance.max, 1)].filter_map(((limit, direction)) => {
    room = i128(2 * (try limit) - gap.low - gap.high) * direction * micrometer
    Bound { direction, room, spare: room * room - squares }
  })
}

// What making this one dimension in inches does to its own size.
pub fn Ledger.drift(self, index: Size) -> Drift {
  span = trimmed(@rounded[index], @trims[index]) else return Drift {}
  limits = @limits[index]
  before = i128(limits.high - limits.low) * micrometer
  after = i128(span.high - span.low) * tick
  Drift {
    lean: (span.low + span.high) * tick - (limits.low + limits.high) * micrometer,
    relief: before * before - after * after,
  }
}

// How many more ticks the dimension could give up, short of `mm only`.
pub fn Ledger.width(self, index: Size) -> Int {
  trimmed(@rounded[index], @trims[index]).map(span => span.high - span.low) else 0
}

// Whether the clearance that this leg is part of is sure to be kept.
pub fn Ledger.is_kept(self, leg: Int) -> Bool {
  @accounts[@legs[leg].account].bounds.all(bound => bound.excess() <= 0)
}

pub fn Ledger.set(edit self, index: Size, trim: Trim) {
  before = @drift(index)
  @trims[index] = trim
  @post(index, before, @drift(index))
}

// Enters a change in one dimension's drift for each leg that it's in.
fn Ledger.post(edit self, index: Size, before: Drift, after: Drift) {
  for seat in @seats[index] {
    edit leg = @legs[seat.leg]
    for edit bound in @accounts[leg.account].bounds { bound.count(leg.drift, -1) }
    leg.drift.lean += leg.members[seat.member].sign * (after.lean - before.lean)
    leg.drift.relief += after.relief - before.relief
    for edit bound in @accounts[leg.account].bounds { bound.count(leg.drift, 1) }
  }
}

fn Bound.count(edit self, drift: Drift, times: Int) {
  @leans += times * @lean(drift)
  @strains += times * @strain_of(drift, false)
  @credits += times * (@strain_of(drift, false) - @strain_of(drift, true))
}

fn Bound.lean(self, drift: Drift) -> i128 { max(drift.lean * @direction, 0) }

// How much of `spare` a leg with this drift may use up by going over to inches. A bound holds while
// (room - lean)² >= squares - relief, and lean <= room. Several sides together use no more than the
// sum of their strains. Where the leans could pass the room, no credit is taken for lean², which
// makes the first condition imply the second.
pub fn Bound.strain(self, drift: Drift) -> i128 { @strain_of(drift, @leans <= @room) }

fn Bound.strain_of(self, drift: Drift, takes_credit: Bool) -> i128 {
  lean = @lean(drift)
  max(2 * @room * lean - (if takes_credit { lean * lean } else { 0 }) - drift.relief, 0)
}

// Unless this is above zero, the bound holds for every choice of sides to make in inches. With just
// one leg, it's above zero only if the bound is missed.
pub fn Bound.excess(self) -> i128 {
  @strains - (if @leans <= @room { @credits } else { 0 }) - @spare
}
