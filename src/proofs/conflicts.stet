// Why the travels of several gaps add up to a weighted sum of the shifts.
part of conflicts

spec fn meets(draft: Draft, demands: [Demand], limits: [Span]) -> Bool {
  every demand in demands { keeps(draft, demand.clearance, limits) }
}

spec fn weighted_shifts(draft: Draft, weights: [Int], limits: [Span]) -> Int {
  last = weights.last() else return 0
  weighted_shifts(draft, weights[..weights.size - 1], limits)
    + last * draft.shift_at(limits, weights.size - 1)
}

proof fn one_weight_changes(draft: Draft, before: [Int], after: [Int], index: Int) {
  require 0 <= index and before.size == after.size
  require every at in 0..before.size { at == index or before[at] == after[at] }
  claim every limits: List<Span> {
    weighted_shifts(draft, after, limits) - weighted_shifts(draft, before, limits)
      == if index < before.size {
        (after[index] - before[index]) * draft.shift_at(limits, index)
      } else {
        0
      }
  }

  if not before.is_empty() {
    one_weight_changes(draft, before[..before.size - 1], after[..after.size - 1], index)
  }
}
