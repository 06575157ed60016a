// Solves a knapsack problem, a group at a time.
import ./bounds { Bound }
import ./bundles { Bundling }
import ./groups
import ./knapsack { Picks, Problem }
import ./relaxation { Relaxation }
import ./search { search }

// The picks fit, and no others that do are cheaper by more than `gap`.
pub data Solution { picks: Picks, gap: F64, work: Int }

// The picks that it returns cost no more than `start`, which has to fit.
pub fn solve(problem: Problem, start: [Int], max_work: Int) -> Solution {
  var solution = Solution { picks: start, gap: 0.0, work: 0 }
  all_groups = groups.split(problem)
  for done, group in all_groups {
    // What the small groups leave of their shares goes to the large ones.
    share = (max_work - solution.work) / (all_groups.size - done)
    part = solve_group(group.problem, group.items.map(index => start[index]), share)
    for at, index in group.items { solution.picks[index] = part.picks[at] }
    solution.gap += part.gap
    solution.work += part.work
  }

  problem.loosen(edit solution.picks)
  solution
}

// A short search settles most groups. Otherwise its answer is close enough to the least cost to
// rule out most choices, and a long search takes on bundles of the rest.
fn solve_group(problem: Problem, take start: Picks, max_work: Int) -> Solution {
  short = search(problem, problem.cost(start), max_work / 50)
  picks = short.picks else start
  if short.floor == short.cost or short.work >= max_work {
    return Solution { picks, gap: short.cost - short.floor, work: short.work }
  }

  bound = bound_of(problem)
  if bound.floor >= short.cost { return Solution { picks, gap: 0.0, work: short.work } }
  bundling = Bundling(problem, bound, short.cost, (max_work - short.work) / 2)
  long = search(bundling.problem, short.cost, max_work - short.work - bundling.work)
  Solution {
    picks: long.picks.map(found => bundling.unpack(found)) else picks,
    gap: max(long.cost - max(short.floor, long.floor), 0.0),
    work: short.work + bundling.work + long.work,
  }
}

pub fn bound_of(problem: Problem) -> Bound {
  ranges = problem.full_ranges()
  var relaxation = Relaxation(problem)
  _ = relaxation.solve(problem, ranges)
  Bound(problem, ranges, relaxation.row_prices())
}
