// Splits a knapsack problem into groups of items that can be solved apart. Searching them together
// would multiply their work, where this adds it.
import graph { UnionFind }
import ./knapsack { Item, Problem }

// A problem of its own, with or without shifts. `items` and `rows` say where its own stand in the
// whole problem.
pub data Group<P> { problem: P, items: List<Int>, rows: List<Int> }

// Returns the smallest groups first. Rows that even the loosest picks fit are left out.
pub fn split(problem: Problem) -> List<Group<Problem>> {
  slack = problem.slack(problem.loosest())
  var sets = UnionFind.new(), first_member = Map<Int, Int>()
  for index, item in problem.items {
    for row in item.rows.filter(row => slack[row] < 0) {
      _ = sets.union(index, first_member.get_or_insert(row, index))
    }
  }

  var members = Map<Int, List<Int>>()
  for index, label in sets.labels(problem.items.size) {
    members.get_or_insert(label, []).push(index)
  }

  members
    .map((_, items) => extract(problem, items, row => slack[row] < 0))
    .sorted_by(group => group.items.size)
}

// The problem of just these items, and those of their rows that are wanted.
pub fn extract(problem: Problem, items: [Int], is_wanted: fn(Int) -> Bool) -> Group<Problem> {
  var renumbered = Map<Int, Int>(), own_items = List<Item>()
  for index in items {
    var rows = List<Int>()
    for row in problem.items[index].rows.filter(is_wanted) {
      rows.push(renumbered.get_or_insert(row, renumbered.size))
    }

    own_items.push(Item { choices: problem.items[index].choices, rows })
  }

  rows = renumbered.keys()
  Group {
    problem: Problem { items: own_items, budgets: rows.map(row => problem.budgets[row]) },
    items,
    rows,
  }
}
