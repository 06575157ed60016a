// Decides whether a draft can be given limits at all, and words the reasons if it can't.
import ./chains { Assembly, Chain, NoSingleChain, are_behind_clearances, describe, is_behind }
import ./drafts { Clearance, Draft }
import ./lengths { in_mm }
import ./stacks

pub data Refusal { clearance: Text, reason: Text }
pub data Refusals { all: List<Refusal> }

// Returns a chain for each clearance, or fails with every clearance that has no chain, has two, or
// isn't kept even by the tightest tolerances.
pub fn chains_to_keep(draft: Draft) -> List<Chain> {
  claim if succeeds { are_behind_clearances(draft, result) }

  assembly = Assembly(draft)
  tightest = draft.tightest_limits()
  var found = List<Chain>(), refused = List<Refusal>()
  for done, clearance in draft.clearances {
    invariant if refused.is_empty() {
      found.size == done
        and every index, chain in found { is_behind(draft, chain, draft.clearances[index]) }
    }

    chain = assembly.find_chain(clearance) catch e {
      refused.push(Refusal { clearance: clearance.name, reason: explain(draft, clearance, e) })
      continue
    }

    if not stacks.is_kept(draft.stacking, clearance, chain, tightest) {
      gap = stacks.stack_up(draft.stacking, chain, tightest)
      reason = "can't be kept: it must be {clearance.requirement()} mm, but at their tightest, "
        + "{describe(draft, chain)} give {in_mm(gap.low)} to {in_mm(gap.high)} mm"
      refused.push(Refusal { clearance: clearance.name, reason })
    }

    found.push(chain)
  }

  if not refused.is_empty() { fail Refusals { all: refused } }
  found
}

fn explain(draft: Draft, clearance: Clearance, problem: NoSingleChain) -> Text {
  ends = "{clearance.from} and {clearance.to}"
  match problem {
    :unknown_surface(surface) => "has no dimension chain: no dimension or mate names {surface}"
    :disconnected => "has no dimension chain: nothing joins {ends}"
    :only_mates => "has no dimension chain: {ends} touch"
    :competing(first, second) =>
      "has two competing chains: {describe(draft, first)}, and {describe(draft, second)}"
  }
}
