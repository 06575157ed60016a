// Makes a knapsack problem smaller by bundling the items that are in the same rows.
//
// Only their total load matters, so for each total it's enough to know the cheapest way to reach
// it. That spares the search from trying every way to trade micrometers between similar dimensions.
import ./bounds { Bound }
import ./knapsack { Choice, Item, Picks, Problem }

const work_per_combination = 10
const max_combinations = 2_000_000  // for adding one item, to bound the memory

// A pick for one member of a bundle, on top of the combination at `previous` for the earlier ones.
data Combination { total: Choice, penalty: F64, pick: Int, previous: Int }

// layers[i] has the combinations of members[0] to members[i] that are worth keeping, by load.
type Bundle { members: List<Int> = [], layers: List<List<Combination>> = [] }

pub type Bundling {
  pub readonly problem: Problem,  // with an item for each bundle
  pub readonly work: Int,
  bundles: List<Bundle>,
}

// For any picks that fit and cost less than `target`, the new problem has some that are as cheap.
pub fn Bundling.new(problem: Problem, bound: Bound, target: F64, max_work: Int) -> Bundling {
  require bound.floor < target

  max_penalty = target - bound.floor
  var bundles = List<Bundle>(), latest = Map<List<Int>, Int>(), work = 0
  for index, item in problem.items {
    options = options_of(item, choice => bound.penalty(index, choice), max_penalty)
    if latest.get(item.rows) is some(at) {
      count = bundles[at].combinations().size * options.size
      if count <= max_combinations and work + work_per_combination * count <= max_work {
        work += work_per_combination * count
        bundles[at].add(index, options, max_penalty)
        continue
      }
    }

    latest[item.rows] = bundles.size
    bundles.push(Bundle { members: [index], layers: [options] })
  }

  items = bundles.map(bundle => Item {
    choices: bundle.combinations().map(each => each.total),
    rows: problem.items[bundle.members[0]].rows,
  })

  Bundling { problem: Problem { items, budgets: problem.budgets }, work, bundles }
}

// Turns picks for the bundles into picks for the original items.
pub fn Bundling.unpack(self, bundle_picks: [Int]) -> Picks {
  var picks = List.filled(@bundles.sum(bundle => bundle.members.size), 0)
  for index, bundle in @bundles {
    var at = bundle_picks[index]
    for member, layer in reverse bundle.layers {
      picks[bundle.members[member]] = layer[at].pick
      at = layer[at].previous
    }
  }

  picks
}

fn options_of(item: Item, penalty_of: fn(Choice) -> F64, max_penalty: F64) -> List<Combination> {
  var options = List<Combination>()
  for pick, choice in item.choices {
    penalty = penalty_of(choice)
    if penalty < max_penalty {
      options.push(Combination { total: choice, penalty, pick, previous: 0 })
    }
  }

  frontier(options)
}

fn Bundle.combinations(self) -> [Combination] { @layers[@layers.size - 1] }

fn Bundle.add(edit self, member: Int, options: [Combination], max_penalty: F64) {
  var combined = List<Combination>()
  for option in options {
    for previous, earlier in @combinations() {
      penalty = earlier.penalty + option.penalty
      if penalty >= max_penalty { continue }
      total = Choice {
        load: earlier.total.load + option.total.load,
        cost: earlier.total.cost + option.total.cost,
      }

      combined.push(Combination { total, penalty, pick: option.pick, previous })
    }
  }

  @members.push(member)
  @layers.push(frontier(combined))
}

// Keeps the combinations that are cheaper than every other with no more load.
fn frontier(take combinations: List<Combination>) -> List<Combination> {
  combinations.sort_by_int(each => each.total.load)
  var kept = List<Combination>()
  for each in combinations {
    if kept.last() is some(last) {
      if each.total.cost >= last.total.cost { continue }
      if each.total.load == last.total.load { kept.truncate(kept.size - 1) }
    }

    kept.push(each)
  }

  kept
}
