// Solves a knapsack problem, a group at a time.
import ./bounds { Bound }
import ./branches { Outcome }
import ./bundles { Bundling }
import ./groups
import ./knapsack { Picks, Problem }
import ./relaxation { Relaxation }
import ./search { search }

// Each of these stages gets one part in so many of the work. They're rules of thumb, but changing
// one changes the answers of searches that are cut short.
const short_search_parts = 50  // It only has to get close, and each branch is quick.
const bundling_parts = 2       // of what's left, so that the long search has at least as much

// The picks fit, and no others that do are cheaper by more than `gap`.
pub data Solution { picks: Picks, gap: F64, work: Int }

// The picks that it returns cost no more than `start`, which has to fit.
pub fn solve(problem: Problem, start: [Int], max_work: Int) -> Solution {
  var solution = Solution { picks: start, gap: 0.0, work: 0 }
  all_groups = groups.split(problem)
  for done, group in all_groups {
    // What the small groups leave of their shares goes to the large ones.
    share = (max_work - solution.work) / (all_groups.size - done)
    part = solve_group(group.problem, group.items.map(index => start[index]), share)
    for at, index in group.items { solution.picks[index] = part.picks[at] }
    solution.gap += part.gap
    solution.work += part.work
  }

  problem.loosen(edit solution.picks)
  solution
}

// A short search settles most groups. Otherwise its answer is close enough to the least cost to
// rule out most choices, and a long search takes on bundles of the rest.
fn solve_group(problem: Problem, take start: Picks, max_work: Int) -> Solution {
  short = search(problem, problem.cost(start), max_work / short_search_parts)
  solution = Solution.of(short, start)
  if solution.gap == 0.0 or solution.work >= max_work { return solution }

  bound = bound_of(problem)
  if bound.floor >= short.cost { return Solution { ..solution, gap: 0.0 } }
  bundling = Bundling(problem, bound, short.cost, (max_work - solution.work) / bundling_parts)
  long = search(bundling.problem, short.cost, max_work - solution.work - bundling.work)
  solution.followed_by(bundling, long, known_floor: short.floor)
}

// What a search found, if it had to beat `start`.
pub fn Solution.of(outcome: Outcome, take start: Picks) -> Solution {
  Solution {
    picks: outcome.picks else start,
    gap: outcome.cost - outcome.floor,
    work: outcome.work,
  }
}

// Adds what a long search of the bundles found, if it had to beat this solution.
pub fn Solution.followed_by(
  take self,
  bundling: Bundling,
  long: Outcome,
  known_floor: F64,
) -> Solution {
  Solution {
    picks: long.picks.map(found => bundling.unpack(found)) else @picks,
    gap: max(long.cost - max(known_floor, long.floor), 0.0),
    work: @work + bundling.work + long.work,
  }
}

pub fn bound_of(problem: Problem) -> Bound {
  ranges = problem.full_ranges()
  var relaxation = Relaxation(problem)
  _ = relaxation.solve(problem, ranges)
  Bound(problem, ranges, relaxation.row_prices())
}
