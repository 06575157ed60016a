import ./samples { least_shifted_cost, least_shifted_cost_keeping, small_shifting }

// Repeats the last row until there are enough rows for a second look.
fn with_many_rows(take shifting: Shifting) -> Shifting {
  last = shifting.rooms.size - 1
  while 0 < shifting.rooms.size < many_rows {
    for edit item in shifting.items {
      if item.rows.has(last) { item.rows.push(shifting.rooms.size) }
    }

    shifting.rooms.push(shifting.rooms[last])
    shifting.windows.push(shifting.windows[last])
  }

  shifting
}

test "a second look keeps each saving within its margin, and settles it given the work" (
  seed: Int,
) {
  (few, max_work) = (small_shifting(seed), each(100_000, 1_000_000, 1_000_000_000))
  many = with_many_rows(few)
  picks = shift_solver.solve(many, many.widest().tightest(), Int.max_value()).picks
  var found = first_look(many, picks, 0)
  second_look(many, picks, edit found, max_work)
  for row, saving in found {
    exact = if row >= few.rooms.size - 1 {
      0.0
    } else {
      others = List.filled_by(few.rooms.size, other => other).filter(other => other != row)
      least_shifted_cost(few) - least_shifted_cost_keeping(few, others)
    }

    expect saving.least - 1e-9 <= exact <= saving.most() + 1e-9
    if max_work == 1_000_000_000 and many.has_tug() { expect saving.margin == 0.0 }
  }
}
