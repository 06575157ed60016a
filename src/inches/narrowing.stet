// Narrows limits in inches, where rounding them inward would lose a statistical clearance.
//
// Rounding moves each center. Those moves add up, while the narrower widths only count by their
// squares.
import ../plans { Plan }
import ./allowances { Allowance }
import ./ledger { Account, Ledger }
import ./sparing { spare_frozen }
import ./tick_spans { TickSpan, Trim, tick }

// What each dimension gives up of `rounded`, so that every clearance is kept whichever sides are
// made in inches.
pub fn trims(plan: Plan, rounded: [TickSpan?]) -> List<Trim> {
  var books = Ledger(plan, rounded)
  straighten(plan, edit books)
  spare_frozen(plan, books)
}

// Takes ticks off the ends that dimensions lean toward. Narrowing for one clearance may upset
// another, so this goes on until none needs it.
fn straighten(plan: Plan, edit books: Ledger) {
  loop {
    // They're all judged by the same limits, so the order of the lines doesn't matter.
    var culprits = Set<Size>()
    for account in books.accounts {
      for allowance in account.allowances {
        culprits.extend(to_narrow(plan, books, account, allowance))
      }
    }

    if culprits.is_empty() { return }
    for index in culprits {
      books.set(index, books.trims[index].one_more(books.drift(index).lean))
    }
  }
}

// Picks about enough dimensions to keep the gap within the limit, and none if it's already there.
fn to_narrow(plan: Plan, books: Ledger, account: Account, allowance: Allowance) -> List<Size> {
  // The sides with the greatest demand give way first, each by its widest dimensions that lean.
  var picked = List<Size>(), excess = allowance.excess()
  for at in account.sides.sorted_by(at => -allowance.demand(books.chain_sides[at].drift)) {
    if excess <= 0 { break }
    side = books.chain_sides[at]
    demand = allowance.demand(side.drift)
    var owed = min(demand, excess)
    excess -= demand
    for member in side.members.sorted_by(member => reluctance(plan, member.index)) {
      if owed > 0 and books.drift(member.index).lean * member.sign * allowance.direction > 0 {
        picked.push(member.index)
        owed -= 2 * allowance.room * tick
      }
    }
  }

  picked
}

// Of those that lean, a frozen dimension is narrowed last. Of the others, the widest misses a tick
// least.
fn reluctance(plan: Plan, index: Size) -> (Bool, Int) {
  limits = plan.limits[index]
  (plan.draft.dimensions[index].sizing is :frozen(_), limits.low - limits.high)
}
