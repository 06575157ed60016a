// The allocation as a knapsack problem: pick one choice for each item, at the least total cost, so
// that in each row the items' loads add up to no more than its budget.
import ./simplex { Plotted }

// loads.stet says what a dimension's load is, and where it's counted from.
pub data Choice { load: Int, cost: F64 }

pub Choice is Plotted {
  fn height(self) -> F64 { @cost }
  fn distance_to(self, larger: Choice) -> F64 { F64(larger.load - @load) }
}

// Along `choices`, the load rises and the cost never does. An item has the same load in each row.
pub data Item { choices: List<Choice>, rows: List<Int> }

// No load or budget is negative.
pub data Problem { items: List<Item>, budgets: List<Int> }

// A position in each item's choices.
pub type Picks = List<Int>

pub fn Problem.tightest(self) -> Picks { List.filled(@items.size, 0) }
pub fn Problem.loosest(self) -> Picks { @items.map(item => item.choices.size - 1) }

pub fn Problem.cost(self, picks: [Int]) -> F64 {
  var total = 0.0
  for index, item in @items { total += item.choices[picks[index]].cost }
  total
}

// What's left of each row's budget, which is negative where the picks don't fit.
pub fn Problem.slack(self, picks: [Int]) -> List<Int> {
  var slack = copy @budgets
  for index, item in @items { item.charge(edit slack, item.choices[picks[index]].load) }
  slack
}

pub fn Item.charge(self, edit slack: [Int], load: Int) {
  for row in @rows { slack[row] -= load }
}

// The last choice that fits if only this item changes from `pick`. No slack may be negative.
pub fn Item.reach(self, pick: Int, slack: [Int]) -> Int {
  var room = @choices[@choices.size - 1].load - @choices[pick].load
  for row in @rows { room = min(room, slack[row]) }
  @choices.partition_point(choice => choice.load <= @choices[pick].load + room) - 1
}

// Spends the slack that's left by picks that fit, first on the items that would save the most.
pub fn Problem.loosen(self, edit picks: Picks) {
  var slack = @slack(picks)
  savings = List.filled_by(@items.size, index => {
    item = @items[index]
    item.choices[picks[index]].cost - item.choices[item.reach(picks[index], slack)].cost
  })

  for index in List.filled_by(@items.size, index => index).sorted_by(index => -savings[index]) {
    item = @items[index]
    pick = item.reach(picks[index], slack)
    item.charge(edit slack, item.choices[pick].load - item.choices[picks[index]].load)
    picks[index] = pick
  }
}

// The choices that an item may still take, from `first` to `last`, both included.
pub data Range { first: Int, last: Int }

pub fn Problem.full_ranges(self) -> List<Range> {
  @items.map(item => Range { first: 0, last: item.choices.size - 1 })
}
