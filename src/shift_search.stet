// Looks for the cheapest picks that some shifts suit, by branch and bound, within a limit on its
// work.
//
// Its variables are the items and then the rows' spreads. An item's size is its tolerance, in which
// either stacking is convex, so a row is cut off by its tangents. The shifts need no variables,
// since all that they do is rule out the spreads that jam.
import ./branches { Branch, Outcome, Progress, halves }
import ./cutting { Corner, Cut, Cutting, Floor }
import ./knapsack { Picks, Problem, Range }
import ./linkage { Jam, Linkage }
import ./shifting { Room, Shifting }
import ./solver
import ./splits { History, Split }

const least_work = 2_000_000  // It's enough to relax a connector of a real size once.
const rounding_error = 1e-5

// How far a spread may fall short in a relaxed solution, in micrometers.
const roughly = 0.5
const near_enough = 1e-3

type Search {
  options: List<List<Corner>>,  // each item's choices
  members: List<List<Int>>,     // the items in each row
  cutting: Cutting,
  offered: List<Range?>,  // what the cutting has of each variable
  linkage: Linkage,
  jams: List<Cut> = [],  // those that have been met so far
  history: History,
  progress: Progress,
  own_work: Int = 0,
  max_work: Int,
}

// It takes up no more branches after `max_work`, but may go on to `overtime` to finish relaxing
// one.
pub fn search(shifting: Shifting, cost_to_beat: F64, max_work: Int, overtime: Int = 0) -> Outcome {
  var state = Search(shifting, cost_to_beat, max(max(max_work, overtime), least_work))
  ranges = shifting.widest().full_ranges()
    + shifting.rooms.map(room => Range { first: max(room.spreads.low, 0), last: room.spreads.high })
  state.examine(shifting, Branch { ranges, floor: 0.0 })
  while state.work() < max_work and state.progress.next_branch() is some(branch) {
    state.examine(shifting, branch)
  }

  work = state.work()
  state.progress.outcome(work)
}

fn Search.new(shifting: Shifting, cost_to_beat: F64, max_work: Int) -> Search {
  is_statistical = shifting.rooms.any(room => room.width is not none)
  options = shifting.items.map(item => item.choices.map(choice => Corner {
    size: if is_statistical { F64(choice.load).sqrt() } else { F64(choice.load) },
    cost: choice.cost,
  }))

  var members = List.filled(shifting.rooms.size, List<Int>())
  for index, item in shifting.items {
    for row in item.rows { members[row].push(index) }
  }

  count = options.size + members.size
  Search {
    options,
    members,
    cutting: Cutting(count),
    offered: List.filled(count, none),
    linkage: Linkage(shifting.windows),
    history: History(count),
    progress: Progress(cost_to_beat),
    max_work,
  }
}

fn Search.work(self) -> Int { @own_work + @cutting.work + @linkage.work }

// Only the whole problem comes from no split.
fn Search.examine(edit self, shifting: Shifting, take branch: Branch) {
  Branch { ranges: given, floor: known_floor, split } = take branch
  var ranges = given
  if not @tighten(shifting, edit ranges) { return }

  @offer(ranges)

  // Tangents would be wasted on fine work while most of the jams are still unknown.
  if split is none { @relax(shifting, ranges, roughly) }
  @relax(shifting, ranges, near_enough)
  bound = @cutting.floor()
  if split is some(made) { @history.record(made, min(bound.cost, @progress.cost)) }
  floor = max(known_floor, bound.cost)
  if floor >= @progress.target() { return }

  if split is none { @solve_at_relaxed_shifts(shifting) }
  @consider(shifting, @rounded_down(ranges))
  if floor >= @progress.target() { return }

  @narrow(bound, edit ranges)
  @divide(shifting, ranges, floor, bound.cost)
}

// Trims what can't fit from the ranges, and spreads that nothing could use. Returns false if
// nothing fits.
fn Search.tighten(edit self, shifting: Shifting, edit ranges: [Range]) -> Bool {
  count = @options.size
  @own_work += 60 * ranges.size
  loads = shifting.loads(ranges[..count].map(range => range.first))
  usable = shifting.spreads_for(ranges[..count].map(range => range.last))
  var slack = List<Int>()
  for row, room in shifting.rooms {
    edit range = ranges[count + row]
    range.first = max(range.first, room.spread_for(loads[row]))
    if range.first > range.last { return false }
    range.last = usable[row].clamp(range.first, range.last)
    slack.push(room.budget(range.last) - loads[row])
  }

  for index, item in shifting.items {
    ranges[index].last = min(ranges[index].last, item.reach(ranges[index].first, slack))
  }

  @settle(shifting, ranges[count..].map(range => range.first)) is none
}

// Finds shifts that suit the spreads, or else remembers the jam.
fn Search.settle(edit self, shifting: Shifting, spreads: [Int]) -> Jam? {
  jam = try @linkage.settle(shifting.windows, spreads)
  terms = jam.stops.map(stop => stop.window).sorted().map(row => (@options.size + row, 1.0))
  @own_work += @jams.size
  @jams.push_unique(Cut { terms, limit: F64(jam.room) })
  jam
}

// Finds shifts for the relaxed spreads, rounded down, and lowered where they jam.
fn Search.settle_near(edit self, shifting: Shifting, ranges: [Range]) {
  var spreads = @spreads(ranges, rounding_error)
  while @settle(shifting, spreads) is some(jam) {
    share = (jam.stops.sum(stop => spreads[stop.window]) - jam.room).ceil_div(jam.stops.size)
    for stop in jam.stops {
      // The first spreads don't jam, so this ends.
      spreads[stop.window] =
        max(spreads[stop.window] - share, ranges[@options.size + stop.window].first)
    }
  }
}

fn Search.offer(edit self, ranges: [Range]) {
  for index, range in ranges {
    if @offered[index] == range { continue }
    @offered[index] = range
    if index < @options.size {
      @cutting.offer(index, @options[index][range.first..range.last + 1])
    } else {
      var ends: List<Corner> = [spread_option(range.first), spread_option(range.last)]
      ends.dedup()
      @cutting.offer(index, ends)
    }
  }
}

// It leaves the linkage settled near the relaxed spreads.
fn Search.relax(edit self, shifting: Shifting, ranges: [Range], tolerance: F64) {
  loop {
    @cutting.solve(@max_work - @own_work - @linkage.work, sizes => {
      @own_work += @members.sum(row => 4 + row.size) + @jams.size
      broken_tangent(shifting.rooms, @members, sizes, tolerance) else broken_jam(@jams, sizes)
    })

    // Spreads that are rounded either way may show a jam that isn't known yet.
    known = @jams.size
    _ = @settle(shifting, @spreads(ranges, 1.0 - near_enough))
    @settle_near(shifting, ranges)
    is_met = @jams[known..].all(jam => jam.excess(@cutting.sizes) <= rounding_error)
    if is_met or @work() >= @max_work { return }
  }
}

fn spread_option(spread: Int) -> Corner { Corner { size: F64(spread), cost: 0.0 } }

// The relaxed spreads, rounded down after adding `bias`.
fn Search.spreads(self, ranges: [Range], bias: F64) -> List<Int> {
  List.filled_by(@members.size, row => {
    Range { first, last } = ranges[@options.size + row]
    (@cutting.sizes[@options.size + row] + bias).floor().to_int_clamped(first, last)
  })
}

// A tangent to the row whose spread is furthest short of what its items need.
fn broken_tangent(rooms: [Room], members: [List<Int>], sizes: [F64], tolerance: F64) -> Cut? {
  first_spread = sizes.size - rooms.size
  shortfalls = List.filled_by(rooms.size, row => {
    needed_spread(rooms[row], members[row], sizes) - sizes[first_spread + row]
  })

  row = try shortfalls.find_max_by(shortfall => shortfall)
  if shortfalls[row] <= tolerance { return none }
  var terms: List<(Int, F64)> = [(first_spread + row, -1.0)]
  width = rooms[row].width else return Cut {
    terms: terms + members[row].map(index => (index, 1.0)),
    limit: F64(rooms[row].base),
  }

  radius = F64(width) / 2.0 + sizes[first_spread + row] + shortfalls[row]
  terms += members[row].map(index => (index, sizes[index] / radius))
  Cut { terms, limit: terms.sum(((index, weight)) => weight * sizes[index]) - shortfalls[row] }
}

// The spread whose budget is just these items' load, if it needn't be whole.
fn needed_spread(room: Room, members: [Int], sizes: [F64]) -> F64 {
  width = room.width else return members.sum(index => sizes[index]) - F64(room.base)
  if members.is_empty() { return 0.0 }

  // This is written so as not to subtract the half width, which a frozen dimension may make huge.
  (half, excess) = (F64(width) / 2.0, members.sum(index => sizes[index].powi(2)) - F64(room.base))
  excess / ((half * half + excess).sqrt() + half)
}

fn broken_jam(jams: [Cut], sizes: [F64]) -> Cut? {
  worst = try jams.max_by(jam => jam.excess(sizes))
  if worst.excess(sizes) > rounding_error { worst } else { none }
}

// For each item, the last choice in its range that's no larger than its relaxed size.
fn Search.rounded_down(self, ranges: [Range]) -> Picks {
  List.filled_by(@options.size, index => {
    Range { first, last } = ranges[index]
    first + @options[index][first + 1..last + 1].partition_point(
      option => option.size <= @cutting.sizes[index] + rounding_error
    )
  })
}

// Rounded picks often jam, but the plain solver can fill the room that any shifts leave.
fn Search.solve_at_relaxed_shifts(edit self, shifting: Shifting) {
  problem = Problem { items: shifting.items, budgets: shifting.budgets_at(@linkage) }
  solution = solver.solve(problem, problem.tightest(), 0)
  @own_work += solution.work
  @consider(shifting, solution.picks)
}

fn Search.consider(edit self, shifting: Shifting, take picks: Picks) {
  @own_work += 100 * picks.size
  if @settle(shifting, shifting.spreads_for(picks)) is not none { return }
  problem = Problem { items: shifting.items, budgets: shifting.budgets_at(@linkage) }
  @progress.consider(problem, picks)
}

// Trims from each range's ends what can't be part of picks that are worth finding.
fn Search.narrow(self, floor: Floor, edit ranges: [Range]) {
  allowance = @progress.target() - floor.cost
  for index, edit range in ranges {
    while floor.penalty(index, @option(index, range.first)) >= allowance { range.first += 1 }
    while floor.penalty(index, @option(index, range.last)) >= allowance { range.last -= 1 }
  }
}

fn Search.option(self, index: Int, at: Int) -> Corner {
  if index < @options.size { @options[index][at] } else { spread_option(at) }
}

// Splits the most promising range, and goes on with the nearer half. The plain search goes by what
// an item loses by rounding. Here a spread, which costs nothing itself, may be split too, so this
// also goes by how much earlier splits have raised the cost.
fn Search.divide(edit self, shifting: Shifting, ranges: [Range], floor: F64, relaxed_cost: F64) {
  count = @options.size
  rounded = @rounded_down(ranges) + @spreads(ranges, rounding_error)
  if ranges[..count].all(range => range.first == range.last) {
    @consider(shifting, copy rounded[..count])
    return
  }

  worths = @cutting.worths()
  promises = List.filled_by(ranges.size, index => {
    if ranges[index].first == ranges[index].last { return F64.min_value() }
    if index < count {
      loss = @options[index][rounded[index]].cost - @cutting.cost(index)
      return @history.promise(index, max(loss, 0.0))
    }

    // A spread that's already whole is never worth splitting.
    fraction = @cutting.sizes[index] - F64(rounded[index])
    if fraction < near_enough { -1.0 } else { @history.promise(index, worths[index] * fraction) }
  })

  variable = promises.find_max_by(promise => promise) else panic("some item has a choice left")
  last = min(rounded[variable], ranges[variable].last - 1)
  middle = (@option(variable, last).size + @option(variable, last + 1).size) / 2.0
  var (lower, upper) = halves(Branch { ranges, floor }, variable, last)
  lower.split = Split { variable, is_upper: false, cost_before: relaxed_cost }
  upper.split = Split { variable, is_upper: true, cost_before: relaxed_cost }
  @progress.open(lower, upper, is_upper_nearer: @cutting.sizes[variable] > middle)
}
