// Works out what dropping a row would save, without shifts. shift_savings.stet allows for them.
import ./branches { least_worthwhile_saving }
import ./groups
import ./knapsack { Problem }
import ./relaxation { Relaxation }
import ./search { first_relaxation, search_from }
import ./solver { solve }

// Solving a group afresh takes up to three relaxations from nothing, and needs work for its search.
pub const relaxations_to_start_afresh = 4

// How much less some picks could cost without a row. A search that's cut short can only put this
// too low, so it's from `least` up to `margin` more.
pub data Saving { least: F64 = 0.0, margin: F64 = 0.0 }

pub fn Saving.between(least: F64, most: F64) -> Saving {
  Saving { least, margin: if most - least < least_worthwhile_saving { 0.0 } else { most - least } }
}

pub fn Saving.most(self) -> F64 { @least + @margin }

// Narrows it down by what else is known of it.
pub fn Saving.within(self, least: F64, most: F64) -> Saving {
  Saving.between(max(@least, least), min(@most(), most))
}

// A saving for each row, with up to `max_work` for each. It's nothing unless the row `may_save`.
pub fn plain_savings(
  problem: Problem,
  picks: [Int],
  max_work: Int,
  may_save: fn(Int) -> Bool,
) -> List<Saving> {
  (relaxation, relaxing_work) = first_relaxation(problem)
  List.filled_by(problem.budgets.size, row => {
    if not may_save(row) { return Saving {} }
    if max_work >= relaxations_to_start_afresh * relaxing_work {
      plain_saving_afresh(problem, row, picks, max_work)
    } else {
      plain_saving_resumed(copy problem, copy relaxation, row, picks, max_work)
    }
  })
}

fn plain_saving_afresh(problem: Problem, dropped: Int, picks: [Int], max_work: Int) -> Saving {
  every_item = List.filled_by(problem.items.size, index => index)
  rest = groups.extract(problem, every_item, row => row != dropped).problem
  solution = solve(rest, picks, max_work)
  Saving { least: max(rest.cost(picks) - rest.cost(solution.picks), 0.0), margin: solution.gap }
}

// Goes on from the whole group's solved relaxation, which takes a few pivots and not thousands. The
// row stays, with a budget that even the loosest picks fit.
pub fn plain_saving_resumed(
  take problem: Problem,
  take relaxation: Relaxation,
  dropped: Int,
  picks: [Int],
  max_work: Int,
) -> Saving {
  problem.budgets[dropped] -= problem.slack(problem.loosest())[dropped]
  relaxation.set_budget(dropped, problem.budgets[dropped])
  var loosened = copy picks
  problem.loosen(edit loosened)
  outcome = search_from(relaxation, problem, problem.cost(loosened), max_work)
  Saving { least: problem.cost(picks) - outcome.cost, margin: outcome.cost - outcome.floor }
}
