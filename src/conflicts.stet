// Refuses clearances that can each be kept, but pull the shifts in opposite directions.
import ./chains { Chain, Step, are_behind_clearances, is_behind }
import ./drafts { Draft }
import ./lengths { Span }
import ./linkage { Window, jam_among, least_conflict }
import ./stacks
import ./travels { travel }

part proofs/conflicts

// Positions in the draft's clearances, in order.
pub data Conflict { clearances: List<Int> }

// The min or the max of the clearance at this position.
data Demand { clearance: Int, is_min: Bool }

pub spec fn keeps(draft: Draft, position: Int, limits: [Span]) -> Bool {
  clearance = draft.clearances.get(position) else return false
  any chain: Chain {
    is_behind(draft, chain, clearance) and stacks.survives(draft.stacking, clearance, chain, limits)
  }
}

// Whether any limits that the draft allows lose one of the clearances at these positions.
pub spec fn are_in_conflict(draft: Draft, positions: [Int]) -> Bool {
  (every position in positions { 0 <= position < draft.clearances.size })
    and every limits: List<Span> {
      if draft.allows(limits) {
        any position in positions { not keeps(draft, position, limits) }
      }
    }
}

// `positions` says where each window's clearance stands in the draft.
pub fn refuse_any(draft: Draft, chains: [Chain], windows: [Window], positions: [Int]) {
  proved require are_behind_clearances(draft, chains)
  claim if fails Conflict(e) { are_in_conflict(draft, e.clearances) }

  members = least_conflict(windows)
  jam = jam_among(members.map(member => windows[member])) else return
  demands = jam.stops
    .map(stop => Demand { clearance: positions[members[stop.window]], is_min: stop.is_min })
    .sorted_by(demand => demand.clearance)

  // The linkage isn't proved, so this checks it. A jam meets each clearance just once, since one
  // whose own min and max jam has already been refused.
  if not is_too_much(draft, chains, demands) { panic("a jam asks too much of the shifts") }
  fail Conflict { clearances: demands.map(demand => demand.clearance) }
}

// Adds up the demands on the gaps' travels, and sees whether the shifts fall short of the sum.
fn is_too_much(draft: Draft, chains: [Chain], demands: [Demand]) -> Bool {
  proved require are_behind_clearances(draft, chains)
  claim if result {
    are_in_conflict(draft, demands.map(demand => demand.clearance))
  }

  tightest = draft.tightest_limits()
  var weights = List.filled(draft.dimensions.size, 0), needed = 0
  for done, demand in demands {
    invariant every earlier in demands[..done] { 0 <= earlier.clearance < draft.clearances.size }
    invariant every limits: List<Span> {
      if draft.allows(limits) and meets(draft, demands, limits) {
        weighted_shifts(draft, weights, limits) >= needed
      }
    }

    (clearance, chain) = (draft.clearances[demand.clearance], chains[demand.clearance])
    (least, most) = travels.window_of(draft, clearance, chain, tightest)

    bound = (if demand.is_min { least } else { most }) else return false
    needed += if demand.is_min { bound } else { -bound }
    add_chain(draft, edit weights, chain, demand.is_min)
  }

  most_weighted_shifts(draft, weights) < needed
}

// Adds each of the chain's signs to its dimension's weight, or else subtracts it.
fn add_chain(draft: Draft, edit weights: List<Int>, chain: [Step], is_added: Bool) {
  claim every limits: List<Span> {
    weighted_shifts(draft, weights, limits) - weighted_shifts(draft, old weights, limits)
      == if is_added { travel(draft, chain, limits) } else { -travel(draft, chain, limits) }
  }

  for step in chain {
    :dimension(index) = step.link else continue
    spec before = weights
    weights[index] += if step.is_forward == is_added { 1 } else { -1 }
    proof one_weight_changes(draft, before, weights, index)
  }
}

fn most_weighted_shifts(draft: Draft, weights: [Int]) -> Int {
  claim every limits: List<Span> {
    if draft.allows(limits) { weighted_shifts(draft, weights, limits) <= result }
  }

  var most = 0
  for index, weight in weights {
    play = draft.dimensions[index].play()
    most += weight * if weight > 0 { play.high } else { play.low }
  }

  most
}

pub fn explain(draft: Draft, conflict: Conflict) -> Text {
  names = conflict.clearances.map(position => draft.clearances[position].name)
  "these clearances can't be kept together: {names.join(", ")}"
}
