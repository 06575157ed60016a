// Makes up standards of a real connector's size, and writes their drafts. Like the scripts' other
// helpers, it uses nothing of the program's. Sizes are micrometers.
import random { Rng }

// A tolerance and its cost.
pub type Point = (Int, F64)

// Dimension i is 1 mm long, and runs from the surface `parent` to surface i + 1. It may shift by
// `play` either way.
pub data Dimension { parent: Int, points: List<Point>, is_frozen: Bool = false, play: Int = 0 }

// The gap between the two surfaces may stray this far above its nominal size.
pub data Clearance { from: Int, to: Int, room: Int }

pub data Standard {
  is_statistical: Bool,
  dimensions: List<Dimension> = [],
  clearances: List<Clearance> = [],
}

// The dimensions between the clearance's surfaces.
pub fn Standard.chain(self, clearance: Clearance) -> List<Int> {
  (first, second) = (@descent(clearance.from), @descent(clearance.to))
  first.filter(at => not second.has(at)) + second.filter(at => not first.has(at))
}

// The clearances with the room that these shifts leave them, which may be negative.
pub fn Standard.shifted(self, shifts: [Int]) -> List<Clearance> {
  @clearances.map(clearance => {
    travel =
      @descent(clearance.to).sum(at => shifts[at]) - @descent(clearance.from).sum(at => shifts[at])
    Clearance { ..clearance, room: clearance.room - travel }
  })
}

// The dimensions between the surface and surface 0.
fn Standard.descent(self, surface: Int) -> List<Int> {
  var found = List<Int>(), here = surface
  while here > 0 {
    found.push(here - 1)
    here = @dimensions[here - 1].parent
  }

  found
}

// A clearance is kept if the weights of its tolerances add up to no more than that of its room.
pub fn Standard.weight(self, tolerance: Int) -> Int {
  if @is_statistical { tolerance * tolerance } else { tolerance }
}

// Every whole tolerance on the curve, with its cost.
pub fn Dimension.offers(self) -> List<Point> {
  var offers: List<Point> = [@points[0]]
  for at in 1..@points.size {
    ((start, start_cost), (end, end_cost)) = (@points[at - 1], @points[at])
    for tolerance in start + 1..=end {
      part = F64(tolerance - start) / F64(end - start)
      offers.push((tolerance, start_cost + (end_cost - start_cost) * part))
    }
  }

  offers
}

// The same standard, with a fixed cost added to every point of its curves.
pub fn Standard.with_overhead(self, overhead: F64) -> Standard {
  var dearer = copy self
  for edit dimension in dearer.dimensions {
    if dimension.is_frozen { continue }
    for edit point in dimension.points { point.1 += overhead }
  }

  dearer
}

// The same standard, with every other clearance turned around, so that they pull the shifts both
// ways. Up to `count` dimensions may shift, starting with those that are in the most chains.
pub fn Standard.with_shifts(self, count: Int, play: Int) -> Standard {
  var standard = copy self, uses = List.filled(@dimensions.size, 0)
  for at, edit clearance in standard.clearances {
    if at % 2 == 1 {
      (clearance.from, clearance.to) = (clearance.to, clearance.from)
    }

    for index in @chain(clearance) { uses[index] += 1 }
  }

  free = List.filled_by(uses.size, at => at).filter(at => not @dimensions[at].is_frozen)
  for at in free.sorted_by(at => -uses[at]).first_items(count) {
    standard.dimensions[at].play = play
  }

  standard
}

pub fn Standard.draft(self) -> Text {
  var text = if @is_statistical { "stacking statistical\n" } else { "" }
  for at, dimension in @dimensions {
    text.add("dimension d{at} from p.{dimension.parent} to p.{at + 1} ")
    if dimension.is_frozen {
      text.add("frozen {1000 - dimension.points[0].0}um {1000 + dimension.points[0].0}um\n")
    } else {
      points = dimension.points.map(((tolerance, cost)) => "{tolerance}um={cost.to_fixed(2)}")
      shift = if dimension.play > 0 { " shift -{dimension.play}um {dimension.play}um" } else { "" }
      text.add("nominal 1mm curve c{at}{shift}\ncurve c{at} {points.join(" ")}\n")
    }
  }

  for at, clearance in @clearances {
    nominal = 1000 * (@descent(clearance.to).size - @descent(clearance.from).size)
    text.add("clearance g{at} from p.{clearance.from} to p.{clearance.to} ")
    text.add("max {nominal + clearance.room}um\n")
  }

  text
}

// Each arm is a stem that forks into two tails, and a clearance joins the end of a tail to one on
// the next arm. So each stem is in two clearances, and in a ring the last arm joins the first.
pub fn with_arms(seed: Int, is_statistical: Bool, arm_count: Int, is_ring: Bool) -> Standard {
  var rng = random.new(seed), standard = Standard { is_statistical }, tips = List<(Int, Int)>()
  curves = List.filled_by(6, _ => sloping_curve(edit rng))
  for _ in 0..arm_count {
    stem_size = if is_ring or is_statistical { 1 } else { 1 + rng.below(2) }
    fork = standard.add_run(edit rng, curves, 0, stem_size)
    left = standard.add_run(edit rng, curves, fork, 1 + rng.below(3))
    tips.push((left, standard.add_run(edit rng, curves, fork, 2 + rng.below(2))))
  }

  for arm in 0..if is_ring { arm_count } else { arm_count - 1 } {
    standard.add_clearance(edit rng, tips[arm].1, tips[(arm + 1) % arm_count].0)
  }

  standard
}

// Three clearances to every four dimensions, crossing each other on a tree. Each curve is a few
// flat steps, which leaves few enough tolerances worth having to try them all.
pub fn entangled(seed: Int, is_statistical: Bool, size: Int) -> Standard {
  var rng = random.new(seed), standard = Standard { is_statistical }
  curves = List.filled_by(6, _ => stepped_curve(edit rng))
  for at in 0..size {
    _ = standard.add_run(edit rng, curves, max(at - rng.below(2), 0), 1)
  }

  for _ in 0..size * 3 / 4 {
    from = rng.below(size - 2)
    standard.add_clearance(edit rng, from, min(from + 3 + rng.below(12), size))
  }

  standard
}

// Six clearances that cross each other on a row of ten dimensions. The curves slope, and are short
// enough to try every micrometer.
pub fn crossing(seed: Int, is_statistical: Bool) -> Standard {
  var rng = random.new(seed), standard = Standard { is_statistical }
  curves = List.filled_by(4, _ => short_curve(edit rng))
  _ = standard.add_run(edit rng, curves, 0, 10)
  for from in 0..6 {
    standard.add_clearance(edit rng, from, from + 3 + rng.below(3))
  }

  standard
}

// Adds clearances between any two surfaces.
pub fn Standard.add_clearances(edit self, seed: Int, count: Int) {
  var rng = random.new(seed)
  for _ in 0..count {
    (from, surfaces) = (rng.below(@dimensions.size + 1), @dimensions.size + 1)
    @add_clearance(edit rng, from, (from + 1 + rng.below(surfaces - 1)) % surfaces)
  }
}

// Adds dimensions end to end, and returns the last one's surface.
fn Standard.add_run(
  edit self,
  edit rng: Rng,
  curves: [List<Point>],
  start: Int,
  count: Int,
) -> Int {
  var parent = start
  for _ in 0..count {
    @dimensions.push(
      if rng.below(10) == 0 {
        Dimension { parent, points: [(5 + rng.below(20), 0.0)], is_frozen: true }
      } else {
        Dimension { parent, points: curves[rng.below(curves.size)] }
      }
    )

    parent = @dimensions.size
  }

  parent
}

// Its room is between what the tightest and the loosest tolerances need.
fn Standard.add_clearance(edit self, edit rng: Rng, from: Int, to: Int) {
  chain = @chain(Clearance { from, to, room: 0 })
  percent = 10 + rng.below(50)
  needed = chain.sum(at => {
    points = @dimensions[at].points
    @weight(points[0].0 + (points[points.size - 1].0 - points[0].0) * percent / 100)
  })

  room = if @is_statistical { needed.isqrt() + 1 } else { needed }
  @clearances.push(Clearance { from, to, room })
}

// It runs to about 100 µm, and may have a step where the process changes.
fn sloping_curve(edit rng: Rng) -> List<Point> {
  var tolerance = 2 + rng.below(8), cents = 200 + rng.below(400), points = List<Point>()
  while tolerance < 100 {
    points.push((tolerance, F64(cents) / 100.0))
    tolerance += if rng.below(4) == 0 { 1 } else { 3 + rng.below(tolerance + 10) }
    cents -= cents * rng.below(50) / 100
  }

  points + [(100 + rng.below(20), F64(cents) / 100.0)]
}

// It covers about ten micrometers, and may bend either way.
fn short_curve(edit rng: Rng) -> List<Point> {
  var tolerance = 2 + rng.below(8), cents = 200 + rng.below(400), points = List<Point>()
  for _ in 0..4 {
    points.push((tolerance, F64(cents) / 100.0))
    tolerance += 1 + rng.below(5)
    cents -= cents * (1 + rng.below(50)) / 100
  }

  points
}

fn stepped_curve(edit rng: Rng) -> List<Point> {
  var tolerance = 2 + rng.below(8), cents = 200 + rng.below(400), points = List<Point>()
  for _ in 0..3 + rng.below(3) {
    end = tolerance + 5 + rng.below(35)
    points.extend([(tolerance, F64(cents) / 100.0), (end, F64(cents) / 100.0)])
    tolerance = end + 1
    cents -= cents * (10 + rng.below(40)) / 100
  }

  points
}
