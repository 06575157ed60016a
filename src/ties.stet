// Breaks ties toward even tolerances. Along a straight stretch of a curve many allocations cost the
// same, and the search returns a lopsided one, which would put the cost on one side for no reason.
import ./curves { Curve }
import ./drafts { Dimension }
import ./knapsack { Picks, Problem }

// Evens out the picks, and spends the room that's left. There's an item for each dimension, and
// they're in order of their names.
pub fn even_out(problem: Problem, dimensions: [Dimension], edit picks: Picks) {
  // Under statistical stacking, evening out frees room, and spending that may be lopsided again.
  // Only spending changes the sum of the tolerances, and it raises it, so this ends.
  loop {
    level(problem, dimensions, edit picks)
    leveled = copy picks
    problem.loosen(edit picks)
    if picks == leveled { break }
  }

  settle_by_name(problem, dimensions, edit picks)
}

// Gives the tighter picks to the earlier names, among items with the same rows and the same curve.
// Swapping their picks changes no load and no total, and leaves nothing more to even out.
fn settle_by_name(problem: Problem, dimensions: [Dimension], edit picks: Picks) {
  var alike = Map<(List<Int>, List<(Int, Int)>), List<Int>>()
  for index, item in problem.items {
    if item.rows.is_empty() { continue }
    kind = (copy item.rows, curve_of(dimensions[index]).shape())
    alike.get_or_insert(kind, []).push(index)
  }

  for _, members in alike {
    for at, pick in members.map(index => picks[index]).sorted() { picks[members[at]] = pick }
  }
}

// Moves micrometers from looser items to tighter ones in the same row, while that fits and costs
// nothing.
fn level(problem: Problem, dimensions: [Dimension], edit picks: Picks) {
  var slack = problem.slack(picks), members = List.filled(problem.budgets.size, List<Int>())
  for index, item in problem.items {
    for row in item.rows { members[row].push(index) }
  }

  // Each move lowers the sum of the tolerances' squares, so this ends.
  var has_moved = true
  while has_moved {
    has_moved = false
    for row in members {
      for giver in row {
        for taker in row {
          (from, to) = (curve_of(dimensions[giver]), curve_of(dimensions[taker]))
          while is_worth_moving(from, picks[giver], to, picks[taker])
              and try_move(problem, giver, taker, edit picks, edit slack) {
            has_moved = true
          }
        }
      }
    }
  }
}

fn curve_of(dimension: Dimension) -> read Curve {
  :free(_, curve, _) = dimension.sizing else panic("a frozen dimension is in no row")
  curve
}

// Whether both curves allow the move, and it makes the tolerances more alike at no cost. The slopes
// are compared exactly, since an allowance for rounding would add up over thousands of moves.
fn is_worth_moving(from: Curve, from_pick: Int, to: Curve, to_pick: Int) -> Bool {
  (looser, tighter) = (from.tightest() + from_pick, to.tightest() + to_pick)
  looser > tighter + 1
    and from.covers(looser - 1)
    and to.covers(tighter + 1)
    and not from.slope_after(looser - 1).is_steeper_than(to.slope_after(tighter))
}

// Moves one micrometer, if that fits.
fn try_move(
  problem: Problem,
  giver: Int,
  taker: Int,
  edit picks: Picks,
  edit slack: [Int],
) -> Bool {
  (from, to) = (problem.items[giver], problem.items[taker])
  freed = from.choices[picks[giver]].load - from.choices[picks[giver] - 1].load
  needed = to.choices[picks[taker] + 1].load - to.choices[picks[taker]].load
  if to.rows.any(row => needed > slack[row] + if from.rows.has(row) { freed } else { 0 }) {
    return false
  }

  from.charge(edit slack, -freed)
  to.charge(edit slack, needed)
  picks[giver] -= 1
  picks[taker] += 1
  true
}
