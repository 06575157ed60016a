// Turns a dimension's tolerances into an item's choices. This is the only place that sets a load.
//
// A load is what a tolerance adds to a stack, and only matters against a budget that's counted from
// the same origin. The plain problem counts from each dimension's tightest tolerance. The problem
// with shifts counts from zero, since its search works back from a load to the tolerance.
//
// Either origin would serve for both, and find the same least cost. But the searches round floats
// differently with each, so about one answer in a thousand would change.
import ./drafts { Dimension, Stacking }
import ./knapsack { Choice, Item }

// Counted from zero.
fn load_of(stacking: Stacking, tolerance: Int) -> Int {
  match stacking {
    :worst_case => tolerance
    :statistical => tolerance * tolerance
  }
}

// A choice for each micrometer of the dimension's curve. A frozen one has a single, empty choice.
pub fn choices_from_tightest(stacking: Stacking, dimension: Dimension) -> List<Choice> {
  :free(_, curve, _) = dimension.sizing else return [Choice { load: 0, cost: 0.0 }]
  tightest = curve.tightest()
  origin = load_of(stacking, tightest)
  List.filled_by(curve.loosest() - tightest + 1, loosening => Choice {
    load: load_of(stacking, tightest + loosening) - origin,
    cost: curve.extra_cost(tightest + loosening),
  })
}

// The plain problem's items for these dimensions, with their loads counted from zero instead.
pub fn items_from_zero(
  stacking: Stacking,
  dimensions: [Dimension],
  take items: List<Item>,
) -> List<Item> {
  for index, edit item in items {
    :free(_, curve, _) = dimensions[index].sizing else continue
    origin = load_of(stacking, curve.tightest())
    for edit choice in item.choices { choice.load += origin }
  }

  items
}
