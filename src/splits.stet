// Learns from a search's earlier splits which variable is most worth splitting next.

// One half of a variable's range, and the relaxed cost before the range was split.
pub data Split { variable: Int, is_upper: Bool, cost_before: F64 }

// How much splits have raised the relaxed cost.
data Rises { total: F64 = 0.0, count: F64 = 0.0 }

// For each variable, those of its lower halves and of its upper ones.
pub type History { rises: List<[Rises; 2]> }

pub fn History.new(variable_count: Int) -> History {
  History { rises: List.filled(variable_count, [Rises {}, Rises {}]) }
}

pub fn History.record(edit self, split: Split, cost_after: F64) {
  edit rises = @rises[split.variable][if split.is_upper { 1 } else { 0 }]
  rises.total += max(cost_after - split.cost_before, 0.0)
  rises.count += 1.0
}

// A split is only as good as its weaker half, hence the product. `loss` is what rounding the
// variable down would cost now, and counts as one more rise of each half.
pub fn History.promise(self, variable: Int, loss: F64) -> F64 {
  var promise = loss
  for rises in @rises[variable] { promise *= (rises.total + loss) / (rises.count + 1.0) }
  promise
}

test "a variable whose splits have raised both halves is preferred" {
  var history = History(2)
  for (variable, is_upper, cost_after) in [(0, false, 0.0), (0, true, 9.0), (1, false, 3.0)] {
    history.record(Split { variable, is_upper, cost_before: 0.0 }, cost_after)
  }

  expect history.promise(1, 1.0) == 2.0 and history.promise(0, 1.0) == 2.5
  history.record(Split { variable: 1, is_upper: true, cost_before: 1.0 }, 4.0)
  expect history.promise(1, 1.0) == 4.0
}
