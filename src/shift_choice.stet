// Decides whether sizes are worth moving, and by how much.
import ./branches { least_worthwhile_saving }
import ./curves { Cost }
import ./drafts { Dimension }
import ./knapsack { Picks, Problem }
import ./linkage { Linkage }
import ./shift_solver
import ./shifting { Shifting }
import ./solver { Solution }
import ./ties

// There's a pick and a shift for each dimension, in order of their names.
pub data Shifted { solution: Solution, shifts: List<Int> }

// `start` is the answer with just the shifts that the clearances can't do without. If that's none,
// it stands unless shifting lowers the cost.
pub fn choose(
  shifting: Shifting,
  dimensions: [Dimension],
  take start: Shifted,
  max_work: Int,
) -> Shifted {
  var solution = shift_solver.solve(shifting, start.solution.picks, max_work)
  shifts = even_out(shifting, dimensions, edit solution.picks)
  if not are_zero(start.shifts) { return Shifted { solution, shifts } }

  saving = shifting.saving(start.solution.picks, solution.picks)
  if saving >= least_worthwhile_saving {
    looks_dearer = printed_saving(dimensions, start.solution.picks, solution.picks) < 0
    if not are_zero(shifts) and not looks_dearer { return Shifted { solution, shifts } }
    solution.gap += saving
  }

  Shifted { solution: Solution { ..solution, picks: start.solution.picks }, shifts: start.shifts }
}

fn are_zero(shifts: [Int]) -> Bool { shifts.all(shift => shift == 0) }

// Evens out the picks with the least shifts that suit them, and returns those. Evening out may let
// them be less again, and never makes them more, so this ends.
fn even_out(shifting: Shifting, dimensions: [Dimension], edit picks: Picks) -> List<Int> {
  var problem = Problem { items: shifting.items, budgets: [] }, before: List<Int>? = none
  loop {
    linkage = Linkage.with_least_shifts(shifting.windows, shifting.spreads_for(picks))
    shifts = linkage.shifts(picks.size)
    if before == shifts { return shifts }
    problem.budgets = shifting.budgets_at(linkage)
    ties.even_out(problem, dimensions, edit picks)
    before = shifts
  }
}

// How much lower the report's total is with the second picks. It adds up rounded costs.
fn printed_saving(dimensions: [Dimension], before: [Int], after: [Int]) -> Cost {
  var saving: Cost = 0
  for index, dimension in dimensions {
    :free(_, curve, _) = dimension.sizing else continue
    tightest = curve.tightest()
    saving += curve.cost(tightest + before[index]) - curve.cost(tightest + after[index])
  }

  saving
}
