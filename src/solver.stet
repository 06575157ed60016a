// Solves a knapsack problem, a group at a time.
import ./groups
import ./knapsack { Picks, Problem }
import ./search { search }

// The picks fit, and no others that do are cheaper by more than `gap`.
pub data Solution { picks: Picks, gap: F64, work: Int }

// The picks that it returns cost no more than `start`, which has to fit.
pub fn solve(problem: Problem, start: [Int], max_work: Int) -> Solution {
  var solution = Solution { picks: start, gap: 0.0, work: 0 }
  all_groups = groups.split(problem)
  for done, group in all_groups {
    // What the small groups leave of their shares goes to the large ones.
    share = (max_work - solution.work) / (all_groups.size - done)
    part = solve_group(group.problem, group.items.map(index => start[index]), share)
    for at, index in group.items { solution.picks[index] = part.picks[at] }
    solution.gap += part.gap
    solution.work += part.work
  }

  problem.loosen(edit solution.picks)
  solution
}

fn solve_group(problem: Problem, take start: Picks, max_work: Int) -> Solution {
  outcome = search(problem, problem.cost(start), max_work)
  Solution {
    picks: outcome.picks else start,
    gap: outcome.cost - outcome.floor,
    work: outcome.work,
  }
}
