// Finds a standard's least cost by dynamic programming. It has no prices, bounds or branching, and
// only drops an option when another is as light and as cheap, so it can't share the search's
// faults.
import ./standards { Standard }

// A total weight, and what it costs. In a list of them the weight rises and the cost falls.
type Option = (Int, F64)

pub fn least_cost(standard: Standard) -> F64 {
  rooms = standard.clearances.map(clearance => standard.weight(clearance.room))
  groups = options_by_clearances(standard)
  shared = groups.keys().filter(clearances => clearances.size > 1)

  // Dimensions that are in just one clearance get what the shared ones leave of its room.
  own = List.filled_by(rooms.size, at => copy groups.get([at]) else [(0, 0.0)])
  var unshared_cost = cheapest(groups.get([]) else [(0, 0.0)], Int.max_value())
  for at, room in rooms {
    if not shared.any(clearances => clearances.has(at)) { unshared_cost += cheapest(own[at], room) }
  }

  // A clearance is open while only some of its shared dimensions are settled. `costs` has the least
  // cost so far of leaving the open ones each combination of rooms.
  var open = List<Int>(), costs = Map<List<Int>, F64>.of_pairs([([], unshared_cost)])
  for done, clearances in shared {
    involved = open + clearances.filter(at => not open.has(at))
    open = involved.filter(at => shared[done + 1..].any(later => later.has(at)))
    var next = Map<List<Int>, F64>()
    for before, cost_before in costs {
      for (weight, cost) in groups[clearances] {
        var after = List<Int>(), total = cost_before + cost
        for position, at in involved {
          left = (before.get(position) else rooms[at]) - if clearances.has(at) { weight } else { 0 }
          if left >= 0 and open.has(at) {
            after.push(left)
          } else {
            total += cheapest(own[at], left)
          }
        }

        if total < (next.get(after) else F64.infinity()) { next[after] = total }
      }
    }

    costs = next
  }

  costs.get([]) else F64.infinity()
}

// The same, trying every way to shift the dimensions that come after those in `shifts`.
pub fn least_shifted_cost(standard: Standard, shifts: List<Int> = []) -> F64 {
  dimension = standard.dimensions.get(shifts.size) else {
    clearances = standard.shifted(shifts)
    if clearances.any(clearance => clearance.room < 0) { return F64.infinity() }
    return least_cost(Standard { ..copy standard, clearances })
  }

  var least = F64.infinity()
  for shift in -dimension.play..=dimension.play {
    least = min(least, least_shifted_cost(standard, copy shifts + [shift]))
  }

  least
}

// Groups the dimensions by the clearances that they're in, and gives each group's options.
fn options_by_clearances(standard: Standard) -> Map<List<Int>, List<Option>> {
  var memberships = List.filled(standard.dimensions.size, List<Int>())
  for at, clearance in standard.clearances {
    for index in standard.chain(clearance) { memberships[index].push(at) }
  }

  var groups = Map<List<Int>, List<Option>>()
  for index, dimension in standard.dimensions {
    offers = dimension.offers()
    room = memberships[index].map(at => standard.weight(standard.clearances[at].room)).min()
    edit options = groups.get_or_insert(memberships[index], [(0, 0.0)])
    var costs = Map<Int, F64>()
    for (weight, cost) in options {
      for (tolerance, price) in offers {
        // In no clearance, a tolerance weighs nothing.
        total = if room is none { 0 } else { weight + standard.weight(tolerance) }
        if total > (room else 0) { break }
        if cost + price < (costs.get(total) else F64.infinity()) { costs[total] = cost + price }
      }
    }

    options.clear()
    for weight in costs.keys().sorted() {
      if costs[weight] < cheapest(options, weight) { options.push((weight, costs[weight])) }
    }
  }

  groups
}

// The cost of the last option that fits, or infinity.
fn cheapest(options: [Option], room: Int) -> F64 {
  count = options.partition_point(((weight, _)) => weight <= room)
  if count == 0 { F64.infinity() } else { options[count - 1].1 }
}
