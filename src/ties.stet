// Breaks ties toward even tolerances. Along a straight stretch of a curve many allocations cost the
// same, and the search returns a lopsided one, which would put the cost on one side for no reason.
import ./knapsack { Picks, Problem }

// Evens out the picks, and spends the room that's left. An item's tolerance is its entry in
// `tightest` plus its pick.
pub fn even_out(problem: Problem, tightest: [Int], edit picks: Picks) {
  // Under statistical stacking, evening out frees room, and spending that may be lopsided again.
  // Only spending changes the sum of the tolerances, and it raises it, so this ends.
  loop {
    level(problem, tightest, edit picks)
    leveled = copy picks
    problem.loosen(edit picks)
    if picks == leveled { return }
  }
}

// Moves micrometers from looser items to tighter ones in the same row, while that fits and costs
// nothing.
fn level(problem: Problem, tightest: [Int], edit picks: Picks) {
  var slack = problem.slack(picks), members = List.filled(problem.budgets.size, List<Int>())
  for index, item in problem.items {
    for row in item.rows { members[row].push(index) }
  }

  // Each move lowers the sum of the tolerances' squares, so this ends.
  var has_moved = true
  while has_moved {
    has_moved = false
    for row in members {
      for giver in row {
        for taker in row {
          while tightest[giver] + picks[giver] > tightest[taker] + picks[taker] + 1
              and try_move(problem, giver, taker, edit picks, edit slack) {
            has_moved = true
          }
        }
      }
    }
  }
}

fn try_move(
  problem: Problem,
  giver: Int,
  taker: Int,
  edit picks: Picks,
  edit slack: [Int],
) -> Bool {
  (from, to) = (problem.items[giver], problem.items[taker])
  tighter = from.choices.get(picks[giver] - 1) else return false
  looser = to.choices.get(picks[taker] + 1) else return false
  (given, taken) = (from.choices[picks[giver]], to.choices[picks[taker]])

  // Equal slopes may differ by a rounding error.
  if tighter.cost + looser.cost > (given.cost + taken.cost) * (1.0 + 1e-15) { return false }

  (freed, needed) = (given.load - tighter.load, looser.load - taken.load)
  if to.rows.any(row => needed > slack[row] + if from.rows.has(row) { freed } else { 0 }) {
    return false
  }

  from.charge(edit slack, -freed)
  to.charge(edit slack, needed)
  picks[giver] -= 1
  picks[taker] += 1
  true
}
