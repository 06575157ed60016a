// Looks for the cheapest picks by branch and bound, within a limit on its work.
import ./bounds { Bound }
import ./knapsack { Picks, Problem, Range }
import ./relaxation { Blend, Relaxation }

// A saving isn't worth looking for if it's less than this part of the cost, and too small to print.
const precision = 1e-9
pub const unprintable = 1e-6

// Past this the search goes depth first, to bound its memory.
pub const max_queued_ranges = 4_000_000

pub data Outcome {
  picks: Picks?,  // none if nothing was found that's cheaper than the cost to beat
  cost: F64,      // of those picks, or else the cost to beat
  floor: F64,     // no picks cost less. It equals `cost` if the search was finished
  work: Int,      // in steps of a few nanoseconds. Counting them keeps the results repeatable
}

// The picks within some ranges, none of which cost less than `floor`.
type Branch { ranges: List<Range>, floor: F64 }

type Search {
  relaxation: Relaxation,
  queued: Heap<Branch> = Heap(),
  urgent: List<Branch> = [],  // taken first, so that the search dives until it reaches an answer
  picks: Picks? = none,
  cost: F64,
  work: Int = 0,
}

// It always examines the problem as a whole, however little work it's allowed.
pub fn search(problem: Problem, cost_to_beat: F64, max_work: Int) -> Outcome {
  search_from(Relaxation(problem), problem, cost_to_beat, max_work)
}

// The same, starting from the prices of a relaxation that has the problem's items and budgets.
pub fn search_from(
  take relaxation: Relaxation,
  problem: Problem,
  cost_to_beat: F64,
  max_work: Int,
) -> Outcome {
  var state = Search { relaxation, cost: cost_to_beat }
  state.examine(problem, Branch { ranges: problem.full_ranges(), floor: 0.0 })
  while state.work < max_work {
    branch = state.urgent.pop() else state.queued.pop(is_lower) else break
    if branch.floor < state.target() { state.examine(problem, branch) }
  }

  var floor = state.cost
  for branch in state.urgent + state.queued.unordered() {
    if branch.floor < state.target() { floor = min(floor, branch.floor) }
  }

  Outcome { picks: state.picks, cost: state.cost, floor, work: state.work }
}

// The relaxation as a search first solves it, and the work that this takes.
pub fn first_relaxation(problem: Problem) -> (Relaxation, Int) {
  var state = Search { relaxation: Relaxation(problem), cost: F64.infinity() }
  var ranges = problem.full_ranges()
  _ = state.relax(problem, edit ranges)
  (state.relaxation, state.work)
}

fn is_lower(a: Branch, b: Branch) -> Bool { a.floor < b.floor }

// What picks have to cost less than, to be worth finding.
pub fn target_for(cost: F64) -> F64 { max(cost * (1.0 - precision), cost - unprintable) }

fn Search.target(self) -> F64 { target_for(@cost) }

fn Search.examine(edit self, problem: Problem, take branch: Branch) {
  Branch { ranges: given, floor: known_floor } = take branch
  var ranges = given
  if not @relax(problem, edit ranges) { return }

  bound = Bound(problem, ranges, @relaxation.row_prices())
  floor = max(known_floor, bound.floor)
  if floor >= @target() { return }

  blends = @relaxation.blends()
  @consider(problem, rounded_down(problem, ranges, blends))
  if floor >= @target() { return }

  bound.narrow(problem, edit ranges, @target())
  @divide(problem, Branch { ranges, floor }, blends)
}

// Trims the choices that can't fit from the ranges, and solves the relaxation for the rest. Returns
// false if nothing fits.
fn Search.relax(edit self, problem: Problem, edit ranges: [Range]) -> Bool {
  slack = problem.slack(ranges.map(range => range.first))
  @work += 10 * ranges.size
  if slack.any(left => left < 0) { return false }
  for index, item in problem.items {
    ranges[index].last = min(ranges[index].last, item.reach(ranges[index].first, slack))
  }

  pivots = @relaxation.solve(problem, ranges)
  size = ranges.size + slack.size
  @work += ranges.sum(range => range.last - range.first)
    + (40 + 4 * pivots) * size
    + slack.size * slack.size / 8
  true
}

// For each item, the last choice in its range whose load is no more than the blend's.
fn rounded_down(problem: Problem, ranges: [Range], blends: [Blend]) -> Picks {
  List.filled_by(ranges.size, index => {
    Range { first, last } = ranges[index]
    first + problem.items[index].choices[first + 1..last + 1].partition_point(
      choice => F64(choice.load) <= blends[index].load + 1e-6
    )
  })
}

fn Search.consider(edit self, problem: Problem, take picks: Picks) {
  if problem.slack(picks).any(left => left < 0) { return }
  problem.loosen(edit picks)
  cost = problem.cost(picks)
  if cost < @cost {
    @cost = cost
    @picks = picks
  }
}

// Splits the range of the item that loses the most by rounding, and goes on with the nearer half.
fn Search.divide(edit self, problem: Problem, take branch: Branch, blends: [Blend]) {
  picks = rounded_down(problem, branch.ranges, blends)
  losses = List.filled_by(picks.size, index => {
    if branch.ranges[index].first == branch.ranges[index].last { return F64.min_value() }
    problem.items[index].choices[picks[index]].cost - blends[index].cost
  })

  index = losses.find_max_by(loss => loss) else return
  range = branch.ranges[index]
  if range.first == range.last {
    @consider(problem, picks)
    return
  }

  split = min(picks[index], range.last - 1)
  var near = copy branch, far = branch
  near.ranges[index].last = split
  far.ranges[index].first = split + 1
  choices = problem.items[index].choices
  if 2.0 * blends[index].load > F64(choices[split].load + choices[split + 1].load) {
    swap(edit near, edit far)
  }

  if @queued.size * picks.size < max_queued_ranges {
    @queued.push(far, is_lower)
  } else {
    @urgent.push(far)
  }

  @urgent.push(near)
}
