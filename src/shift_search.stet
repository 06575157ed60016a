// Looks for the cheapest picks that some shifts suit, by branch and bound, within a limit on its
// work.
//
// Its variables are the items and then the rows' spreads. An item's size is its tolerance, in which
// either stacking is convex, so a row is cut off by its tangents. The shifts need no variables,
// since all that they do is rule out the spreads that jam.
import ./cutting { Corner, Cut, Cutting, Floor }
import ./knapsack { Picks, Problem, Range }
import ./linkage { Jam, Linkage }
import ./search { Branch, Outcome, is_lower, max_queued_ranges, target_for }
import ./shifting { Shifting }
import ./solver

const least_work = 2_000_000  // It's enough to relax a connector of a real size once.
const near_enough = 1e-3      // of a micrometer
const rounding_error = 1e-5

type Search {
  options: List<List<Corner>>,  // each item's choices
  members: List<List<Int>>,     // the items in each row
  cutting: Cutting,
  offered: List<Range?>,  // what the cutting has of each variable
  linkage: Linkage,
  jams: List<Cut> = [],  // those that have been met so far
  queued: Heap<Branch> = Heap(),
  urgent: List<Branch> = [],  // taken first, so that the search dives until it reaches an answer
  picks: Picks? = none,
  cost: F64,
  own_work: Int = 0,
  max_work: Int,
}

pub fn search(shifting: Shifting, cost_to_beat: F64, max_work: Int) -> Outcome {
  var state = Search(shifting, cost_to_beat, max(max_work, least_work))
  ranges = shifting.widest().full_ranges()
    + shifting.rooms.map(room => Range { first: max(room.spreads.low, 0), last: room.spreads.high })
  state.examine(shifting, Branch { ranges, floor: 0.0 }, is_first: true)
  while state.work() < max_work {
    branch = state.urgent.pop() else state.queued.pop(is_lower) else break
    if branch.floor < state.target() { state.examine(shifting, branch, is_first: false) }
  }

  var floor = state.cost
  for branch in state.urgent + state.queued.unordered() {
    if branch.floor < state.target() { floor = min(floor, branch.floor) }
  }

  Outcome { picks: state.picks, cost: state.cost, floor, work: state.work() }
}

fn Search.new(shifting: Shifting, cost: F64, max_work: Int) -> Search {
  is_statistical = shifting.rooms.any(room => room.width is not none)
  options = shifting.items.map(item => item.choices.map(choice => Corner {
    size: if is_statistical { F64(choice.load).sqrt() } else { F64(choice.load) },
    cost: choice.cost,
  }))

  var members = List.filled(shifting.rooms.size, List<Int>())
  for index, item in shifting.items {
    for row in item.rows { members[row].push(index) }
  }

  count = options.size + members.size
  Search {
    options,
    members,
    cutting: Cutting(count),
    offered: List.filled(count, none),
    linkage: Linkage(shifting.windows),
    cost,
    max_work,
  }
}

fn Search.work(self) -> Int { @own_work + @cutting.work + @linkage.work }

fn Search.target(self) -> F64 { target_for(@cost) }

fn Search.examine(edit self, shifting: Shifting, take branch: Branch, is_first: Bool) {
  Branch { ranges: given, floor: known_floor } = take branch
  var ranges = given
  if not @tighten(shifting, edit ranges) { return }

  @relax(shifting, ranges)
  bound = @cutting.floor()
  floor = max(known_floor, bound.cost)
  if floor >= @target() { return }

  picks = @rounded_down(ranges)
  if is_first { @solve_at_relaxed_shifts(shifting, ranges) }
  @consider(shifting, copy picks)
  if floor >= @target() { return }

  @narrow(bound, edit ranges)
  @divide(shifting, Branch { ranges, floor })
}

// Trims what can't fit from the ranges, and spreads that nothing could use. Returns false if
// nothing fits.
fn Search.tighten(edit self, shifting: Shifting, edit ranges: [Range]) -> Bool {
  count = @options.size
  @own_work += 60 * ranges.size
  loads = shifting.loads(ranges[..count].map(range => range.first))
  usable = shifting.spreads_for(ranges[..count].map(range => range.last))
  var slack = List<Int>()
  for row, room in shifting.rooms {
    edit range = ranges[count + row]
    range.first = max(range.first, room.spread_for(loads[row]))
    if range.first > range.last { return false }
    range.last = usable[row].clamp(range.first, range.last)
    slack.push(room.budget(range.last) - loads[row])
  }

  for index, item in shifting.items {
    ranges[index].last = min(ranges[index].last, item.reach(ranges[index].first, slack))
  }

  @settle(shifting, ranges[count..].map(range => range.first))
}

// Whether some shifts suit the spreads. If none do, it remembers the jam.
fn Search.settle(edit self, shifting: Shifting, spreads: [Int]) -> Bool {
  jam = @linkage.settle(shifting.windows, spreads) else return true
  terms = jam.stops.map(stop => stop.window).sorted().map(row => (@options.size + row, 1.0))
  @own_work += @jams.size
  @jams.push_unique(Cut { terms, limit: F64(jam.room) })
  false
}

fn Search.relax(edit self, shifting: Shifting, ranges: [Range]) {
  for index, range in ranges {
    if @offered[index] == range { continue }
    @offered[index] = range
    if index < @options.size {
      @cutting.offer(index, @options[index][range.first..range.last + 1])
    } else {
      var ends: List<Corner> = [spread_option(range.first), spread_option(range.last)]
      ends.dedup()
      @cutting.offer(index, ends)
    }
  }

  loop {
    @cutting.solve(@max_work - @own_work - @linkage.work, sizes => {
      @own_work += @members.sum(row => 4 + row.size) + @jams.size
      broken_tangent(shifting, @members, sizes) else broken_jam(@jams, sizes)
    })

    // Spreads that are rounded either way may show a jam that isn't known yet.
    known = @jams.size
    if not @settle(shifting, @spreads(ranges, 1.0 - near_enough)) {
      _ = @settle(shifting, @spreads(ranges, rounding_error))
    }

    is_met = @jams[known..].all(jam => jam.excess(@cutting.sizes) <= rounding_error)
    if is_met or @work() >= @max_work { return }
  }
}

fn spread_option(spread: Int) -> Corner { Corner { size: F64(spread), cost: 0.0 } }

// The relaxed spreads, rounded down after adding `bias`.
fn Search.spreads(self, ranges: [Range], bias: F64) -> List<Int> {
  List.filled_by(@members.size, row => {
    Range { first, last } = ranges[@options.size + row]
    (@cutting.sizes[@options.size + row] + bias).floor().to_int_clamped(first, last)
  })
}

// A tangent to the row whose spread is furthest short of what its items need.
fn broken_tangent(shifting: Shifting, members: [List<Int>], sizes: [F64]) -> Cut? {
  var worst: Cut? = none, worst_excess = near_enough
  for row, room in shifting.rooms {
    spread = shifting.items.size + row
    if room.width is some(width) {
      // The radius is half the gap's width. The rest is written so as not to subtract it, since a
      // frozen dimension may make it huge.
      load = members[row].sum(index => sizes[index] * sizes[index])
      radius = (F64(width) * F64(width) / 4.0 + load - F64(room.base)).sqrt()
      needed = (load - F64(room.base)) / (radius + F64(width) / 2.0)
      if needed - sizes[spread] > worst_excess {
        worst_excess = needed - sizes[spread]
        terms = members[row].map(index => (index, sizes[index] / radius)) + [(spread, -1.0)]
        worst = Cut { terms, limit: load / radius - needed }
      }
    } else {
      needed = members[row].sum(index => sizes[index]) - F64(room.base)
      if needed - sizes[spread] > worst_excess {
        worst_excess = needed - sizes[spread]
        terms = members[row].map(index => (index, 1.0)) + [(spread, -1.0)]
        worst = Cut { terms, limit: F64(room.base) }
      }
    }
  }

  worst
}

fn broken_jam(jams: [Cut], sizes: [F64]) -> Cut? {
  worst = try jams.max_by(jam => jam.excess(sizes))
  if worst.excess(sizes) > rounding_error { worst } else { none }
}

// For each item, the last choice in its range that's no larger than its relaxed size.
fn Search.rounded_down(self, ranges: [Range]) -> Picks {
  List.filled_by(@options.size, index => {
    Range { first, last } = ranges[index]
    first + @options[index][first + 1..last + 1].partition_point(
      option => option.size <= @cutting.sizes[index] + rounding_error
    )
  })
}

// Rounded picks often jam, but the relaxed spreads don't, and the plain solver can fill those.
fn Search.solve_at_relaxed_shifts(edit self, shifting: Shifting, ranges: [Range]) {
  if not @settle(shifting, @spreads(ranges, rounding_error)) { return }
  problem = Problem { items: shifting.items, budgets: shifting.budgets_at(@linkage) }
  solution = solver.solve(problem, problem.tightest(), 0)
  @own_work += solution.work
  @consider(shifting, solution.picks)
}

fn Search.consider(edit self, shifting: Shifting, take picks: Picks) {
  @own_work += 100 * picks.size
  if not @settle(shifting, shifting.spreads_for(picks)) { return }
  problem = Problem { items: shifting.items, budgets: shifting.budgets_at(@linkage) }
  problem.loosen(edit picks)
  cost = problem.cost(picks)
  if cost < @cost {
    @cost = cost
    @picks = picks
  }
}

// Trims from each range's ends what can't be part of picks that are worth finding.
fn Search.narrow(self, floor: Floor, edit ranges: [Range]) {
  allowance = @target() - floor.cost
  for index, edit range in ranges {
    while floor.penalty(index, @option(index, range.first)) >= allowance { range.first += 1 }
    while floor.penalty(index, @option(index, range.last)) >= allowance { range.last -= 1 }
  }
}

fn Search.option(self, index: Int, at: Int) -> Corner {
  if index < @options.size { @options[index][at] } else { spread_option(at) }
}

// Splits the range of the item that loses the most by rounding, and goes on with the nearer half.
fn Search.divide(edit self, shifting: Shifting, take branch: Branch) {
  picks = @rounded_down(branch.ranges)
  losses = List.filled_by(picks.size, index => {
    if branch.ranges[index].first == branch.ranges[index].last { return F64.min_value() }
    @options[index][picks[index]].cost - @cutting.cost(index)
  })

  index = losses.find_max_by(loss => loss) else return
  range = branch.ranges[index]
  if range.first == range.last {
    @consider(shifting, picks)
    return
  }

  split = min(picks[index], range.last - 1)
  var near = copy branch, far = branch
  near.ranges[index].last = split
  far.ranges[index].first = split + 1
  if 2.0 * @cutting.sizes[index] > @option(index, split).size + @option(index, split + 1).size {
    swap(edit near, edit far)
  }

  if @queued.size * far.ranges.size < max_queued_ranges {
    @queued.push(far, is_lower)
  } else {
    @urgent.push(far)
  }

  @urgent.push(near)
}
