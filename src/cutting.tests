import random { Rng }

fn random_options(edit rng: Rng) -> List<Corner> {
  var options: List<Corner> = [Corner { size: F64(rng.below(3)), cost: 40.0 }]
  for at in 0..rng.below(5) {
    size = options[at].size + F64(1 + rng.below(6))
    options.push(Corner { size, cost: options[at].cost - F64(rng.below(8)) })
  }

  options
}

// Sizes are the best there are if they meet the cuts, and cost no more than the floor.
test "it's optimal at first, and again each time that the options change" (seed: Int) {
  var rng = random.new(seed)
  var offers = List.filled_by(1 + rng.below(8), _ => random_options(edit rng))
  inside = offers.map(options => options[rng.below(options.size)])
  cuts = List.filled_by(rng.below(12), _ => {
    terms = List.filled_by(offers.size, index => (index, F64(rng.below(7) - 2) / 2.0))
    Cut { terms, limit: terms.sum(((at, weight)) => weight * inside[at].size) + F64(rng.below(4)) }
  })

  var cutting = Cutting(offers.size)
  for index, options in offers { cutting.offer(index, options) }
  for _ in 0..10 {
    cutting.solve(Int.max_value(), sizes => copy cuts.first_where(cut => cut.excess(sizes) > 1e-6))
    expect cuts.all(cut => cut.excess(cutting.sizes) <= 1e-6)

    floor = cutting.floor()
    var cost = 0.0, penalties = 0.0
    for index, options in offers {
      (first, last) = (options[0], options[options.size - 1])
      expect first.size - 1e-6 <= cutting.sizes[index] <= last.size + 1e-6
      cost += cutting.cost(index)
      penalties += floor.penalty(index, inside[index])
    }

    expect cost.is_near(floor.cost, 1e-6)
    expect floor.cost + penalties <= inside.sum(option => option.cost) + 1e-6

    index = rng.below(offers.size)
    offers[index] = offers[index].filter(option => option == inside[index] or rng.chance(0.5))
    cutting.offer(index, offers[index])
  }
}

test "tangents close in on a circle" {
  var cutting = Cutting(2)
  cutting.offer(0, [Corner { size: 0.0, cost: 300.0 }, Corner { size: 100.0, cost: 0.0 }])
  cutting.offer(1, [Corner { size: 0.0, cost: 400.0 }, Corner { size: 100.0, cost: 0.0 }])
  cutting.solve(Int.max_value(), sizes => {
    radius = sizes[0].hypot(sizes[1])
    terms: List<(Int, F64)> = [(0, sizes[0] / radius), (1, sizes[1] / radius)]
    if radius > 50.00001 { Cut { terms, limit: 50.0 } } else { none }
  })

  expect cutting.sizes[0].is_near(30.0, 0.1) and cutting.sizes[1].is_near(40.0, 0.1)
  expect 449.999 <= cutting.floor().cost <= 450.0
}
