// Solves a problem with shifts, a part at a time.
import ./branches { least_worthwhile_saving }
import ./bundles { Bundling }
import ./knapsack { Picks }
import ./shift_search
import ./shifting { Shifting }
import ./solver { Solution }

// `start` has to fit, and a part keeps those picks unless others are cheaper. The `dropped` rows
// are left out.
pub fn solve(
  shifting: Shifting,
  start: [Int],
  max_work: Int,
  dropped: Set<Int> = Set(),
) -> Solution {
  var solution = Solution { picks: start, gap: 0.0, work: 0 }
  parts = shifting.split(dropped)
  for done, part in parts {
    share = (max_work - solution.work) / (parts.size - done)
    own_start = part.items.map(index => start[index])
    var found = solve_part(part.shifting, copy own_start, share)
    part.shifting.trim(edit found.picks)
    if part.shifting.saving(own_start, found.picks) >= least_worthwhile_saving {
      for at, index in part.items { solution.picks[index] = found.picks[at] }
    }

    solution.gap += found.gap
    solution.work += found.work
  }

  solution
}

// Often each row can have the shifts that suit it best, and then the plain solver is enough.
fn solve_part(shifting: Shifting, take start: Picks, max_work: Int) -> Solution {
  widest = shifting.widest()
  has_tug = shifting.has_tug()
  var hopeful = solver.solve(widest, start, if has_tug { max_work / 20 } else { max_work })
  shifting.trim(edit hopeful.picks)
  fits = shifting.fits(hopeful.picks)
  if not has_tug or (fits and hopeful.gap == 0.0) { return hopeful }

  floor = widest.cost(hopeful.picks) - hopeful.gap
  found = solve_tug(shifting, if fits { hopeful.picks } else { start }, max_work - hopeful.work)
  gap = min(found.gap, max(widest.cost(found.picks) - floor, 0.0))
  Solution { picks: found.picks, gap, work: hopeful.work + found.work }
}

// As in the plain solver, a short search rules out most choices, and a long one takes on bundles of
// the rest.
fn solve_tug(shifting: Shifting, take start: Picks, max_work: Int) -> Solution {
  widest = shifting.widest()
  short = shift_search.search(shifting, widest.cost(start), max_work / 10, overtime: max_work)
  var solution = Solution {
    picks: short.picks else start,
    gap: short.cost - short.floor,
    work: short.work,
  }

  if solution.gap == 0.0 or solution.work >= max_work { return solution }
  polish(shifting, edit solution, max_work / 10)
  cost = widest.cost(solution.picks)
  bound = solver.bound_of(widest)
  if bound.floor >= cost { return Solution { ..solution, gap: 0.0 } }

  bundling = Bundling(widest, bound, cost, (max_work - solution.work) / 4)
  bundled = Shifting { ..shifting, items: bundling.problem.items }
  long = shift_search.search(bundled, cost, max_work - solution.work - bundling.work)
  Solution {
    picks: long.picks.map(found => bundling.unpack(found)) else solution.picks,
    gap: max(long.cost - max(short.floor, long.floor), 0.0),
    work: solution.work + bundling.work + long.work,
  }
}

// Holds some shifts that suit the picks, and lets the plain solver look for cheaper ones.
fn polish(shifting: Shifting, edit solution: Solution, max_work: Int) {
  polished = solver.solve(shifting.held_for(solution.picks), solution.picks, max_work)
  solution.picks = polished.picks
  solution.work += polished.work
}
