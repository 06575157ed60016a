import ./knapsack { Choice }

test "a hull leaves out choices that are above or on a line between others" {
  choices = [(0, 9.0), (1, 8.5), (2, 5.0), (3, 4.0), (4, 3.0), (9, 3.0)].map(
    ((load, cost)) => Choice { load, cost }
  )
  expect lower_hull(choices).map(corner => corner.load) == [0, 2, 4, 9]
}
