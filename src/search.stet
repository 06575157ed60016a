// Looks for the cheapest picks by branch and bound, within a limit on its work.
import ./bounds { Bound }
import ./branches { Branch, Outcome, Progress, halves }
import ./knapsack { Picks, Problem, Range }
import ./relaxation { Blend, Relaxation }

type Search { relaxation: Relaxation, progress: Progress, work: Int = 0 }

// It always examines the problem as a whole, however little work it's allowed.
pub fn search(problem: Problem, cost_to_beat: F64, max_work: Int) -> Outcome {
  search_from(Relaxation(problem), problem, cost_to_beat, max_work)
}

// The same, starting from the prices of a relaxation that has the problem's items and budgets.
pub fn search_from(
  take relaxation: Relaxation,
  problem: Problem,
  cost_to_beat: F64,
  max_work: Int,
) -> Outcome {
  var state = Search { relaxation, progress: Progress(cost_to_beat) }
  state.examine(problem, Branch { ranges: problem.full_ranges(), floor: 0.0 })
  while state.work < max_work and state.progress.next_branch() is some(branch) {
    state.examine(problem, branch)
  }

  state.progress.outcome(state.work)
}

// The relaxation as a search first solves it, and the work that this takes.
pub fn first_relaxation(problem: Problem) -> (Relaxation, Int) {
  var state = Search { relaxation: Relaxation(problem), progress: Progress(F64.infinity()) }
  var ranges = problem.full_ranges()
  _ = state.relax(problem, edit ranges)
  (state.relaxation, state.work)
}

fn Search.examine(edit self, problem: Problem, take branch: Branch) {
  Branch { ranges: given, floor: known_floor, .. } = take branch
  var ranges = given
  if not @relax(problem, edit ranges) { return }

  bound = Bound(problem, ranges, @relaxation.row_prices())
  floor = max(known_floor, bound.floor)
  if floor >= @progress.target() { return }

  blends = @relaxation.blends()
  @consider(problem, rounded_down(problem, ranges, blends))
  if floor >= @progress.target() { return }

  bound.narrow(problem, edit ranges, @progress.target())
  @divide(problem, Branch { ranges, floor }, blends)
}

// Trims the choices that can't fit from the ranges, and solves the relaxation for the rest. Returns
// false if nothing fits.
fn Search.relax(edit self, problem: Problem, edit ranges: [Range]) -> Bool {
  slack = problem.slack(ranges.map(range => range.first))
  @work += 10 * ranges.size
  if slack.any(left => left < 0) { return false }
  for index, item in problem.items {
    ranges[index].last = min(ranges[index].last, item.reach(ranges[index].first, slack))
  }

  pivots = @relaxation.solve(problem, ranges)
  size = ranges.size + slack.size
  @work += ranges.sum(range => range.last - range.first)
    + (40 + 4 * pivots) * size
    + slack.size * slack.size / 8
  true
}

// For each item, the last choice in its range whose load is no more than the blend's.
fn rounded_down(problem: Problem, ranges: [Range], blends: [Blend]) -> Picks {
  List.filled_by(ranges.size, index => {
    Range { first, last } = ranges[index]
    first + problem.items[index].choices[first + 1..last + 1].partition_point(
      choice => F64(choice.load) <= blends[index].load + 1e-6
    )
  })
}

fn Search.consider(edit self, problem: Problem, take picks: Picks) {
  if problem.slack(picks).all(left => left >= 0) { @progress.consider(problem, picks) }
}

// Splits the range of the item that loses the most by rounding, and goes on with the nearer half.
fn Search.divide(edit self, problem: Problem, take branch: Branch, blends: [Blend]) {
  picks = rounded_down(problem, branch.ranges, blends)
  losses = List.filled_by(picks.size, index => {
    if branch.ranges[index].first == branch.ranges[index].last { return F64.min_value() }
    problem.items[index].choices[picks[index]].cost - blends[index].cost
  })

  index = losses.find_max_by(loss => loss) else return
  range = branch.ranges[index]
  if range.first == range.last {
    @consider(problem, picks)
    return
  }

  last = min(picks[index], range.last - 1)
  choices = problem.items[index].choices
  is_upper_nearer = 2.0 * blends[index].load > F64(choices[last].load + choices[last + 1].load)
  (lower, upper) = halves(branch, index, last)
  @progress.open(lower, upper, is_upper_nearer)
}
