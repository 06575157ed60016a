// Decides whether a draft can be given limits at all, and words the reasons if it can't.
import ./chains { Assembly, Chain, NoSingleChain, are_behind_clearances, describe, is_behind }
import ./drafts { Clearance, Draft }
import ./lengths { Span, in_mm, signed_mm }
import ./stacks
import ./travels

pub data Refusal { clearance: Text, reason: Text }
pub data Refusals { all: List<Refusal> }

// Whether the clearance has one chain, and survives along it with some limits that the draft
// allows.
pub spec fn can_be_kept(draft: Draft, clearance: Clearance) -> Bool {
  any chain: Chain {
    is_behind(draft, chain, clearance) and any limits: List<Span> {
      draft.allows(limits) and stacks.survives(draft.stacking, clearance, chain, limits)
    }
  }
}

// The names of those among `clearances` that can't be kept, in order.
pub spec fn names_to_refuse(draft: Draft, clearances: [Clearance]) -> [Text] {
  clearances.filter(each => not can_be_kept(draft, each)).map(each => each.name)
}

// Returns a chain for each clearance, or fails with every clearance that has no chain, has two, or
// isn't kept even by the tightest tolerances, however they're shifted.
pub fn chains_to_keep(draft: Draft) -> List<Chain> {
  claim succeeds == every clearance in draft.clearances { can_be_kept(draft, clearance) }
  claim if succeeds { are_behind_clearances(draft, result) }
  claim if fails Refusals(e) {
    e.all.map(refusal => refusal.clearance) == names_to_refuse(draft, draft.clearances)
  }

  assembly = Assembly(draft)
  tightest = draft.tightest_limits()
  var found = List<Chain>(), refused = List<Refusal>()
  for done, clearance in draft.clearances {
    invariant refused.map(refusal => refusal.clearance)
      == names_to_refuse(draft, draft.clearances[..done])
    invariant if refused.is_empty() {
      found.size == done
        and every index, chain in found { is_behind(draft, chain, draft.clearances[index]) }
    }

    chain = chain_to_keep(assembly, clearance, tightest) catch refusal {
      refused.push(refusal)
      continue
    }

    found.push(chain)
  }

  if not refused.is_empty() { fail Refusals { all: refused } }
  found
}

fn chain_to_keep(assembly: Assembly, clearance: Clearance, tightest: [Span]) -> Chain {
  proved require assembly.draft.are_tightest(tightest)
  claim succeeds == can_be_kept(assembly.draft, clearance)
  claim if succeeds { is_behind(assembly.draft, result, clearance) }
  claim if fails Refusal(refusal) { refusal.clearance == clearance.name }

  draft = assembly.draft
  chain = assembly.find_chain(clearance) catch e {
    fail Refusal { clearance: clearance.name, reason: explain(draft, clearance, e) }
  }

  if stacks.is_kept(draft.stacking, clearance, chain, tightest) { return chain }
  play = travels.play_of(draft, chain)
  (least, most) = travels.window_of(draft, clearance, chain, tightest)
  distance = max(play.low, least else play.low)
  if distance <= min(play.high, most else play.high) {
    limits = travels.moved(draft, chain, distance)
    if stacks.is_kept(draft.stacking, clearance, chain, limits) { return chain }
    panic("a gap that's moved into its window keeps the clearance")
  }

  gap = stacks.stack_up(draft.stacking, chain, tightest)
  var reason = "can't be kept: it must be {clearance.requirement()} mm, but at their tightest, "
    + "{describe(draft, chain)} give {in_mm(gap.low)} to {in_mm(gap.high)} mm"
  if play.low < play.high {
    reason.add(", which shifts can move by {signed_mm(play.low)} to {signed_mm(play.high)} mm")
  }

  fail Refusal { clearance: clearance.name, reason }
}

fn explain(draft: Draft, clearance: Clearance, problem: NoSingleChain) -> Text {
  ends = "{clearance.from} and {clearance.to}"
  match problem {
    :unknown_surface(surface) => "has no dimension chain: no dimension or mate names {surface}"
    :disconnected => "has no dimension chain: nothing joins {ends}"
    :only_mates => "has no dimension chain: {ends} touch"
    :competing(first, second) =>
      "has two competing chains: {describe(draft, first)}, and {describe(draft, second)}"
  }
}
