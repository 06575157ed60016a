import random
import ./samples { all_picks, all_shifts, fits_with, small_shifting }

test "a statistical budget grows with the square of the gap's width" {
  // A tolerance of 30 beside a frozen one of 40 makes a gap that's 100 wide.
  room = Room { base: 900, width: 100, spreads: Span { low: 0, high: 50 } }
  expect room.budget(8) == 42 * 42
  expect [0, 900, 901, 1764, 1765].map(load => room.spread_for(load)) == [0, 0, 1, 8, 9]
}

test "picks fit just when some shifts suit them, and then they fit the widest budgets" (seed: Int) {
  var rng = random.new(seed)
  shifting = small_shifting(seed)
  ways = all_shifts(shifting.windows, shifting.items.size)
  for _ in 0..10 {
    picks = shifting.items.map(item => rng.below(item.choices.size))
    expect shifting.fits(picks) == ways.any(shifts => fits_with(shifting, picks, shifts))
    if shifting.fits(picks) { expect shifting.widest().slack(picks).all(left => left >= 0) }
  }
}

test "picks fit the whole just when they fit each part" (seed: Int) {
  shifting = small_shifting(seed)
  parts = shifting.split()
  expect parts.flat_map(part => part.items).sorted()
    == List.filled_by(shifting.items.size, at => at)
  for picks in all_picks(shifting.items) {
    expect shifting.fits(picks)
      == parts.all(part => part.problem.fits(part.items.map(index => picks[index])))
  }
}
