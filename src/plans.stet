// A plan is a draft with limits that have passed the final check. Only a plan can be printed, so a
// fault in the search can't put out limits that don't fit.
import ./chains { Chain, are_behind_clearances, is_behind }
import ./curves { Cost }
import ./drafts { Dimension, Draft }
import ./lengths { Span, half_width }
import ./loops { has_loop }
import ./stacks

pub type Plan {
  pub readonly draft: Draft,
  pub readonly chains: List<Chain>,  // one for each clearance
  pub readonly limits: List<Span>,   // one for each dimension
}
  claim @limits.size == @draft.dimensions.size and @chains.size == @draft.clearances.size

  // A frozen dimension keeps its limits.
  claim every index, dimension in @draft.dimensions {
    if dimension.sizing is :frozen(earlier) { @limits[index] == earlier }
  }

  // Any other has a whole tolerance that its curve covers.
  claim every index, dimension in @draft.dimensions {
    if dimension.sizing is :free(_, curve, _) {
      @limits[index].high - @limits[index].low == 2 * half_width(@limits[index])
        and curve.points[0].tolerance <= half_width(@limits[index])
        and half_width(@limits[index]) <= curve.points[curve.points.size - 1].tolerance
    }
  }

  // It's centered on its nominal, or no further off than its line allows.
  claim every index, dimension in @draft.dimensions {
    if dimension.sizing is :free(nominal, _, shift) {
      if shift is some(play) {
        2 * (nominal + play.low)
          <= @limits[index].low + @limits[index].high
          <= 2 * (nominal + play.high)
      } else {
        @limits[index].low + @limits[index].high == 2 * nominal
      }
    }
  }

  // Each clearance has exactly one chain, and survives along it.
  claim every index, clearance in @draft.clearances {
    is_behind(@draft, @chains[index], clearance)
      and stacks.survives(@draft.stacking, clearance, @chains[index], @limits)
  }

  // No dimension is on a loop, so the parts can be assembled.
  claim not has_loop(@draft)

// Checks proposed limits, and returns none if they break a rule.
pub fn Plan.checked(take draft: Draft, take chains: List<Chain>, take limits: List<Span>) -> Plan? {
  proved require are_behind_clearances(draft, chains) and not has_loop(draft)
  claim if result is some(plan) {
    identical(plan.draft, old draft) and plan.chains == old chains and plan.limits == old limits
  }

  // It never rejects good limits.
  claim if (old draft).allows(old limits) and every index, clearance in (old draft).clearances {
    stacks.survives((old draft).stacking, clearance, (old chains)[index], old limits)
  } {
    result is not none
  }

  if limits.size != draft.dimensions.size { return none }
  for index, dimension in draft.dimensions {
    if not is_offered(dimension, limits[index]) { return none }
  }

  for index, clearance in draft.clearances {
    if not stacks.is_kept(draft.stacking, clearance, chains[index], limits) { return none }
  }

  Plan { draft, chains, limits }
}

fn is_offered(dimension: Dimension, limits: Span) -> Bool {
  match dimension.sizing {
    :frozen(earlier) => limits == earlier
    :free(nominal, curve, _) => {
      (tolerance, play) = ((limits.high - limits.low) / 2, dimension.play())
      limits.low + tolerance == limits.high - tolerance
        and curve.covers(tolerance)
        and play.low <= limits.low + tolerance - nominal <= play.high
    }
  }
}

// Whether this is what the dimension at `index` costs. A frozen one is charged to nobody.
pub spec fn Plan.costs(self, index: Int, cost: Cost) -> Bool {
  dimension = @draft.dimensions.get(index) else return false
  match dimension.sizing {
    :frozen(_) => cost == 0
    :free(_, curve, _) => curve.gives(100 * half_width(@limits[index]), cost)
  }
}

pub fn Plan.cost_of(self, index: Size) -> Cost {
  claim index < @limits.size and @costs(index, result)

  match @draft.dimensions[index].sizing {
    :frozen(_) => 0
    :free(_, curve, _) => curve.cost((@limits[index].high - @limits[index].low) / 2)
  }
}

pub data Charge { side: Text, cost: Cost }

// Each dimension is charged to the side that it's on.
pub fn Plan.charges(self) -> List<Charge> {
  claim result.size == @draft.dimensions.size
  claim every index, charge in result {
    charge.side == @draft.dimensions[index].from.side and @costs(index, charge.cost)
  }

  List.filled_by(@limits.size, index => Charge {
    side: @draft.dimensions[index].from.side,
    cost: @cost_of(index),
  })
}

pub fn total(charges: [Charge]) -> Cost {
  claim result == shares(charges).values().sum()

  charges.sum(charge => charge.cost)
}

// What each side pays, in the order that they first appear.
pub fn shares(charges: [Charge]) -> Map<Text, Cost> {
  claim result.values().sum() == charges.sum(charge => charge.cost)
  claim every side: Text {
    (result.get(side) else 0)
      == charges.filter(charge => charge.side == side).sum(charge => charge.cost)
  }

  var by_side = Map<Text, Cost>()
  for charge in charges { by_side.get_or_insert(charge.side, 0) += charge.cost }
  by_side
}
