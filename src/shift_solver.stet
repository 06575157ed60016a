// Solves a problem with shifts, a part at a time.
import ./branches { least_worthwhile_saving }
import ./bundles { Bundling }
import ./knapsack { Picks }
import ./shift_search
import ./shifting { Shifting }
import ./solver { Solution }

// As in the plain solver, each stage gets one part in so many of the work, and changing one changes
// the answers that are cut short. A branch takes far more work here, so the short search needs a
// larger part to get close, and the long one keeps more of what's left.
const hopeful_parts = 20  // It's mostly wasted if the rows' best shifts turn out to jam.
const short_search_parts = 10
const polishing_parts = 10  // It's a plain search that only has to improve on the short one.
const bundling_parts = 4    // of what's left

// `start` has to fit, and a part keeps those picks unless others are cheaper. The `dropped` rows
// are left out.
pub fn solve(
  shifting: Shifting,
  start: [Int],
  max_work: Int,
  dropped: Set<Int> = Set(),
) -> Solution {
  var solution = Solution { picks: start, gap: 0.0, work: 0 }
  parts = shifting.split(dropped)
  for done, part in parts {
    share = (max_work - solution.work) / (parts.size - done)
    own_start = part.items.map(index => start[index])
    var found = solve_part(part.problem, copy own_start, share)
    part.problem.trim(edit found.picks)
    if part.problem.saving(own_start, found.picks) >= least_worthwhile_saving {
      for at, index in part.items { solution.picks[index] = found.picks[at] }
    }

    solution.gap += found.gap
    solution.work += found.work
  }

  solution
}

// Often each row can have the shifts that suit it best, and then the plain solver is enough.
fn solve_part(shifting: Shifting, take start: Picks, max_work: Int) -> Solution {
  widest = shifting.widest()
  has_tug = shifting.has_tug()
  hopeful_work = if has_tug { max_work / hopeful_parts } else { max_work }
  var hopeful = solver.solve(widest, start, hopeful_work)
  shifting.trim(edit hopeful.picks)
  fits = shifting.fits(hopeful.picks)
  if not has_tug or (fits and hopeful.gap == 0.0) { return hopeful }

  floor = widest.cost(hopeful.picks) - hopeful.gap
  found = solve_tug(shifting, if fits { hopeful.picks } else { start }, max_work - hopeful.work)
  gap = min(found.gap, max(widest.cost(found.picks) - floor, 0.0))
  Solution { picks: found.picks, gap, work: hopeful.work + found.work }
}

// As in the plain solver, a short search rules out most choices, and a long one takes on bundles of
// the rest. In between, the picks are polished, since the cheaper they are, the more they rule out.
fn solve_tug(shifting: Shifting, take start: Picks, max_work: Int) -> Solution {
  widest = shifting.widest()
  short_work = max_work / short_search_parts
  short = shift_search.search(shifting, widest.cost(start), short_work, overtime: max_work)
  var solution = Solution.of(short, start)
  if solution.gap == 0.0 or solution.work >= max_work { return solution }

  polish(shifting, edit solution, max_work / polishing_parts)
  cost = widest.cost(solution.picks)
  bound = solver.bound_of(widest)
  if bound.floor >= cost { return Solution { ..solution, gap: 0.0 } }

  bundling = Bundling(widest, bound, cost, (max_work - solution.work) / bundling_parts)
  bundled = Shifting { ..shifting, items: bundling.problem.items }
  long = shift_search.search(bundled, cost, max_work - solution.work - bundling.work)
  solution.followed_by(bundling, long, known_floor: short.floor)
}

// Holds some shifts that suit the picks, and lets the plain solver look for cheaper ones.
fn polish(shifting: Shifting, edit solution: Solution, max_work: Int) {
  polished = solver.solve(shifting.held_for(solution.picks), solution.picks, max_work)
  solution.picks = polished.picks
  solution.work += polished.work
}
