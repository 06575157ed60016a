// Knapsack problems, windows and curves for the tests of the solver's modules.
import random
import ./drafts { Play }
import ./knapsack { Choice, Item, Problem }
import ./lengths { Span }
import ./linkage { Slide, Window }
import ./shifting { Room, Shifting }

// It has few enough choices to try them all. Costs have ties, flat stretches and sudden drops.
pub fn small_problem(seed: Int) -> Problem {
  var rng = random.new(seed)
  row_count = 1 + rng.below(4)
  var items = List<Item>()
  for _ in 0..1 + rng.below(6) {
    var choices: List<Choice> = [Choice { load: 0, cost: 40.0 }]
    for at in 0..rng.below(5) {
      load = choices[at].load + 1 + rng.below(6)
      choices.push(Choice { load, cost: choices[at].cost - F64(rng.below(8)) })
    }

    rows = List.filled_by(row_count, row => row).filter(_ => rng.below(3) > 0)
    items.push(Item { choices, rows })
  }

  Problem { items, budgets: List.filled_by(row_count, _ => rng.below(25)) }
}

// Tries every way to pick.
pub fn least_cost(items: [Item], budgets: [Int]) -> F64 {
  if budgets.any(budget => budget < 0) { return F64.infinity() }
  item = items.first() else return 0.0
  var least = F64.infinity()
  for choice in item.choices {
    var left = copy budgets
    for row in item.rows { left[row] -= choice.load }
    least = min(least, choice.cost + least_cost(items[1..], left))
  }

  least
}

// Windows between pieces of a tree. Item i is a slide between piece i + 1 and an earlier one.
pub fn small_windows(edit rng: random.Rng, item_count: Int, count: Int) -> List<Window> {
  var slides = List<Slide>(), paths: List<List<Int>> = [[]]
  for item in 0..item_count {
    parent = rng.below(item + 1)
    (from, to) = if rng.chance(0.5) { (parent, item + 1) } else { (item + 1, parent) }
    slides.push(Slide { item, from, to, play: Play { low: -rng.below(4), high: rng.below(4) } })
    paths.push(paths[parent] + [item])
  }

  List.filled_by(count, _ => {
    (from, to) = (rng.below(paths.size), rng.below(paths.size))
    (center, kind) = (rng.below(7) - 3, rng.below(3))
    Window {
      from,
      to,
      least: if kind == 0 { none } else { center - rng.below(6) },
      most: if kind == 1 { none } else { center + rng.below(6) },
      slides: slides.filter(slide => paths[from].has(slide.item) != paths[to].has(slide.item)),
    }
  })
}

// Every way to shift the windows' slides.
pub fn all_shifts(windows: [Window], item_count: Int) -> List<List<Int>> {
  var ways: List<List<Int>> = [[]]
  for item in 0..item_count {
    slide = windows.flat_map(window => window.slides).first_where(each => each.item == item)
    (low, high) = (slide?.play.low else 0, slide?.play.high else 0)
    ways = ways.flat_map(way => List.filled_by(high - low + 1, step => way + [low + step]))
  }

  ways
}

// How far the window's gap may spread with these shifts, which is negative if it's missed.
pub fn allowed_spread(window: Window, shifts: [Int]) -> Int {
  var travel = 0, here = window.from, rest = copy window.slides
  while rest.find_where(slide => slide.from == here or slide.to == here) is some(at) {
    slide = rest.remove(at)
    travel += if slide.from == here { shifts[slide.item] } else { -shifts[slide.item] }
    here = slide.from + slide.to - here
  }

  min(travel - (window.least else -1000), (window.most else 1000) - travel)
}

// Its tightest picks fit, and it has few enough choices and shifts to try them all.
pub fn small_shifting(seed: Int) -> Shifting {
  var rng = random.new(seed), windows = List<Window>()
  (is_statistical, size) = (rng.chance(0.5), 2 + rng.below(3))
  for window in small_windows(edit rng, size, 2 + rng.below(5)) {
    more = windows + [window]
    if all_shifts(more, size).any(way => more.all(each => allowed_spread(each, way) >= 0)) {
      windows = more
    }
  }

  items = List.filled_by(size, _ => {
    var choices = List<Choice>(), cost = 40.0
    tightest = 1 + rng.below(3)
    for tolerance in tightest..=tightest + rng.below(5) {
      choices.push(Choice { load: if is_statistical { tolerance.pow(2) } else { tolerance }, cost })
      cost -= F64(rng.below(8))
    }

    Item { choices, rows: List.filled_by(windows.size, row => row).filter(_ => rng.below(3) > 0) }
  })

  ways = all_shifts(windows, size)
  rooms = List.filled_by(windows.size, row => {
    base = items.filter(item => item.rows.has(row)).sum(item => item.choices[0].load)
    allowed = ways.map(way => allowed_spread(windows[row], way)).sorted()
    Room {
      base,
      width: if is_statistical { 2 * base.isqrt() + 2 + rng.below(3) } else { none },
      spreads: Span { low: allowed[0], high: allowed[allowed.size - 1] },
    }
  })

  Shifting { items, rooms, windows }
}

pub fn all_picks(items: [Item]) -> List<List<Int>> {
  var ways: List<List<Int>> = [[]]
  for item in items {
    ways = ways.flat_map(way => List.filled_by(item.choices.size, pick => way + [pick]))
  }

  ways
}

pub fn fits_with(shifting: Shifting, picks: [Int], shifts: [Int]) -> Bool {
  loads = shifting.loads(picks)
  for row, window in shifting.windows {
    spread = allowed_spread(window, shifts)
    if spread < 0 or shifting.rooms[row].budget(spread) < loads[row] { return false }
  }

  true
}

// Tries every way to pick, with every way to shift.
pub fn least_shifted_cost(shifting: Shifting) -> F64 {
  (problem, ways) = (shifting.widest(), all_shifts(shifting.windows, shifting.items.size))
  var least = F64.infinity()
  for picks in all_picks(shifting.items) {
    if problem.cost(picks) < least and ways.any(shifts => fits_with(shifting, picks, shifts)) {
      least = problem.cost(picks)
    }
  }

  least
}

// The least cost, with any shifts, if only these rows have to fit.
pub fn least_shifted_cost_keeping(shifting: Shifting, kept: [Int]) -> F64 {
  var eased = copy shifting
  for row, edit window in eased.windows {
    if not kept.has(row) { (window.least, window.most) = (-100, 100) }
  }

  least_shifted_cost(eased)
}

// Besides stretches of equal slope, a curve has sudden drops in price, or many flat stretches.
pub type Ties = with_steps | with_flats

// The line for a curve on which many allocations cost the same. Every price has `overhead` added.
pub fn curve_with_ties(edit rng: random.Rng, name: Str, ties: Ties, overhead: Int = 0) -> Text {
  var tolerance = 1 + rng.below(5), price = overhead + 100, line = "curve {name}"
  for _ in 0..2 + rng.below(3) {
    line.add(" {tolerance}um={price}")
    run = match ties {
      :with_steps => if rng.chance(0.3) { 1 } else { 1 + rng.below(12) }
      :with_flats => 1 + rng.below(16)
    }

    tolerance += run
    price -= match ties {
      :with_steps if run == 1 => 10
      :with_flats if rng.chance(0.5) => 0
      else => run * rng.below(3)
    }
  }

  line
}
