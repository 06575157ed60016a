// Runs the built program on standards far larger than a real connector's. Its limits are stacked up
// again, and its cost is judged by answers that it didn't supply.
import ./exact { least_cost }
import ./reports { check }
import ./standards { Clearance, Dimension, Point, Standard }

fn main() {
  for is_statistical in [false, true] {
    // About 600 dimensions that are all linked, but loosely enough to solve exactly.
    linked = standards.with_arms(1, is_statistical, arm_count: 110, is_ring: false)
    least = least_cost(linked)
    for effort in [0, 1] { reports.run(linked, effort).check_against(least) }

    // This one is too crowded for that. A floor takes no account of the steps in a curve, which
    // leaves it about 1.1% below the program's cost here.
    row = crowded_row(is_statistical)
    report = reports.run(row, effort: 1)
    floor = floor_under(row, report.cost)
    check(floor <= report.cost <= 1.015 * floor, "the cost is {report.cost}, and the floor {floor}")
    check(report.gap <= report.cost / 100.0, "the cost may be {report.gap} too high")

    // Where a search is cut short, any change in its course would show.
    reversed = reports.run(row, effort: 1, is_reversed: true)
    check(reversed.lines.sorted() == report.lines.sorted(), "the order of the lines matters")
  }
}

// A row of 600 dimensions, with 300 overlapping clearances of three to nine dimensions each.
fn crowded_row(is_statistical: Bool) -> Standard {
  curves: List<List<Point>> = [
    [(5, 0.90), (10, 0.52), (25, 0.24), (50, 0.14), (100, 0.10)],
    [(5, 2.00), (15, 1.90), (16, 0.60), (60, 0.12), (200, 0.08)],
    [(2, 1.40), (5, 0.62), (10, 0.35), (20, 0.25), (10_000, 0.01)],
  ]

  dimensions = List.filled_by(600, at => Dimension {
    parent: at,
    points: curves[if at % 50 == 0 { 2 } else { at % 3 % 2 }],
  })

  clearances = List.filled_by(300, at => {
    count = 3 + at % 7
    from = min(at * 2, 600 - count)
    Clearance { from, to: from + count, room: 60 + at * 37 % 90 }
  })

  Standard { is_statistical, dimensions, clearances }
}

// A cost that no limits can beat. Put any price on each clearance's room, let every dimension buy
// what suits it best, and refund all the room: limits that fit cost at least that much. `aim` only
// sets how fast the prices move, so the floor is true whatever it is.
fn floor_under(standard: Standard, aim: F64) -> F64 {
  offers = standard.dimensions.map(dimension => dimension.offers())
  chains = standard.clearances.map(clearance => standard.chain(clearance))
  rooms = standard.clearances.map(clearance => F64(standard.weight(clearance.room)))
  var prices = List.filled(rooms.size, 0.0), floor = 0.0  // Each price is for a whole room.
  for round in 0..1000 {
    var rates = List.filled(offers.size, 0.0)
    for at, chain in chains {
      for index in chain { rates[index] += prices[at] / rooms[at] }
    }

    var total = -prices.sum(), weights = List<F64>()
    for index, own in offers {
      (tolerance, cost) = own.min_by(
        ((each, price)) => price + rates[index] * F64(standard.weight(each))
      ) else panic("a curve has a point")
      weights.push(F64(standard.weight(tolerance)))
      total += cost + rates[index] * weights[index]
    }

    floor = max(floor, total)

    // Raise the price of each room that's overdrawn, and lower the others.
    excesses = List.filled_by(rooms.size, at => {
      excess = min(chains[at].sum(index => weights[index]) / rooms[at] - 1.0, 1.0)
      if prices[at] > 0.0 { excess } else { max(excess, 0.0) }
    })

    step = 0.995.powi(round) * (aim - total) / excesses.sum(excess => excess * excess)
    for at, excess in excesses { prices[at] = max(prices[at] + step * excess, 0.0) }
  }

  floor
}
