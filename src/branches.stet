// The bookkeeping of branch and bound, which the plain search and the one with shifts share: the
// best picks so far, the branches that are still open, and which of them comes next.
//
// Each search examines a branch in its own way, since they relax different problems. They also
// count their own work, and an answer that's cut short depends on those counts.
import ./knapsack { Picks, Problem, Range }
import ./splits { Split }

// A saving isn't looked for if it's less than this, and also less than `precision` of the cost.
// The report can't show one that's under 0.00005, so this is well out of sight.
pub const least_worthwhile_saving = 1e-6
const precision = 1e-9

// Past this the search goes depth first, to bound its memory.
const max_queued_ranges = 4_000_000

pub data Outcome {
  picks: Picks?,  // none if nothing was found that's cheaper than the cost to beat
  cost: F64,      // of those picks, or else the cost to beat
  floor: F64,     // no picks cost less. It equals `cost` if the search was finished
  work: Int,      // in steps of a few nanoseconds. Counting them keeps the results repeatable
}

// The picks within some ranges, none of which cost less than `floor`.
pub data Branch {
  ranges: List<Range>,
  floor: F64,
  split: Split? = none,  // the one that made it, if the search learns from its splits
}

pub type Progress {
  picks: Picks? = none,
  pub readonly cost: F64,
  queued: Heap<Branch> = Heap(),
  urgent: List<Branch> = [],  // taken first, so that the search dives until it reaches an answer
}

pub fn Progress.new(cost_to_beat: F64) -> Progress { Progress { cost: cost_to_beat } }

// What picks have to cost less than, to be worth finding.
pub fn Progress.target(self) -> F64 {
  max(@cost * (1.0 - precision), @cost - least_worthwhile_saving)
}

// Spends the slack that the picks leave, and keeps them if they're the cheapest yet. They must fit.
pub fn Progress.consider(edit self, problem: Problem, take picks: Picks) {
  problem.loosen(edit picks)
  cost = problem.cost(picks)
  if cost < @cost {
    @cost = cost
    @picks = picks
  }
}

// Takes up the next branch that may still beat the target. There's none if the search is finished.
pub fn Progress.next_branch(edit self) -> Branch? {
  loop {
    branch = try (@urgent.pop() else @queued.pop(is_lower))
    if branch.floor < @target() { return branch }
  }
}

// The two halves of a branch, when the variable's range is divided after `last`.
pub fn halves(take branch: Branch, variable: Int, last: Int) -> (Branch, Branch) {
  var lower = copy branch, upper = branch
  lower.ranges[variable].last = last
  upper.ranges[variable].first = last + 1
  (lower, upper)
}

// Opens both halves. The one that's nearer to the relaxed solution comes next.
pub fn Progress.open(edit self, take lower: Branch, take upper: Branch, is_upper_nearer: Bool) {
  (near, far) = if is_upper_nearer { (upper, lower) } else { (lower, upper) }
  if @queued.size * far.ranges.size < max_queued_ranges {
    @queued.push(far, is_lower)
  } else {
    @urgent.push(far)
  }

  @urgent.push(near)
}

fn is_lower(a: Branch, b: Branch) -> Bool { a.floor < b.floor }

pub fn Progress.outcome(take self, work: Int) -> Outcome {
  var floor = @cost
  for open in [@urgent[..], @queued.unordered()] {
    for branch in open {
      if branch.floor < @target() { floor = min(floor, branch.floor) }
    }
  }

  Outcome { picks: @picks, cost: @cost, floor, work }
}
