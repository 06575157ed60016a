// Cost curves, which say what it costs to machine a dimension to each tolerance.
import ./lengths { micrometer }

const max_tolerance = 10_000                // The search weighs every micrometer of a curve.
const max_price_units = 10_000_000_000_000  // A billion, which keeps interpolation exact.

// How far a dimension may stray to either side of its nominal size, in micrometers.
pub type Tolerance = Int where 1 <= it <= max_tolerance

pub type Cost = Decimal(4)
pub type Price = Cost where 0 <= it.units <= max_price_units
pub data Point { tolerance: Tolerance, price: Price }

// The cost runs in a straight line from each point to the next, and never rises.
pub type Curve { pub readonly points: List<Point> } where points.size > 0
  claim every later, looser in @points {
    every tighter in @points[..later] {
      tighter.tolerance < looser.tolerance and tighter.price >= looser.price
    }
  }

pub type BadCurve { pub reason: Text }

spec fn spells_point(word: Str, point: Point) -> Bool {
  word.size <= Size.max_items()
    and word.cut('=') is (length, some(amount))
    and lengths.spells(length, point.tolerance)
    and Cost.read(amount) == point.price
}

// Whether the curve has just the points that these words give.
pub spec fn spell_curve(words: [Str], curve: Curve) -> Bool {
  opaque
  (every word in words {
    any point in curve.points { spells_point(word, point) }
  })
    and every point in curve.points {
      any word in words { spells_point(word, point) }
    }
}

// Reads points such as "10um=2.50", in any order.
pub fn Curve.read(words: [Str]) -> Curve {
  claim if succeeds { spell_curve(words, result) }

  points = words.map(word => read_point(word)).sorted_by(point => point.tolerance)
  if points.is_empty() {
    fail BadCurve { reason: "a curve needs a point, such as 10um=2.50" }
  }

  for i in 1..points.size {
    (tighter, looser) = (points[i - 1], points[i])
    if tighter.tolerance == looser.tolerance {
      fail BadCurve { reason: "the curve has two costs for {looser.tolerance}um" }
    }

    if tighter.price < looser.price {
      fail BadCurve {
        reason: "{looser.tolerance}um costs more than {tighter.tolerance}um, which is tighter",
      }
    }
  }

  Curve { points }
}

fn read_point(word: Str) -> Point {
  claim if succeeds { spells_point(word, result) }

  (length, some(amount)) = word.cut('=')
    else fail BadCurve { reason: "expected a point such as 10um=2.50, but found '{word}'" }
  tolerance = read_tolerance(length)
    else fail BadCurve { reason: "'{length}' isn't a whole tolerance from 1um to 10000um" }
  price = read_price(amount) else fail BadCurve {
    reason: "'{amount}' isn't a cost from 0 to a billion, with at most four decimal places",
  }

  Point { tolerance, price }
}

fn read_tolerance(word: Str) -> Tolerance? { Tolerance.of(try lengths.read(word)) }
fn read_price(word: Str) -> Price? { Price.of(try Cost.read(word)) }

pub fn Curve.tightest(self) -> Tolerance { @points[0].tolerance }
pub fn Curve.loosest(self) -> Tolerance { @points[@points.size - 1].tolerance }
pub fn Curve.covers(self, tolerance: Int) -> Bool { @tightest() <= tolerance <= @loosest() }

// Here and below, `scale` is how many of a tolerance's units make a micrometer.
spec fn run_between(tighter: Point, looser: Point, scale: Int) -> Int {
  scale * (looser.tolerance - tighter.tolerance)
}

// The cost on the straight line between two points. It's multiplied by their run, to stay whole.
spec fn cost_times_run(tighter: Point, looser: Point, tolerance: Int, scale: Int) -> Int {
  tighter.price.units * run_between(tighter, looser, scale)
    - (tighter.price.units - looser.price.units) * (tolerance - scale * tighter.tolerance)
}

// Whether the cost is on that line, rounded half up to four places.
spec fn is_on_line(tighter: Point, looser: Point, hundredths: Int, cost: Cost) -> Bool {
  run = run_between(tighter, looser, 100)
  -run < 2 * (cost.units * run - cost_times_run(tighter, looser, hundredths, 100)) <= run
}

// Whether the curve gives this cost for a tolerance that it covers, in hundredths of a micrometer.
pub spec fn Curve.gives(self, hundredths: Int, cost: Cost) -> Bool {
  (if hundredths == 100 * @points[0].tolerance { cost == @points[0].price })
    and every at in 1..@points.size {
      if 100 * @points[at - 1].tolerance < hundredths <= 100 * @points[at].tolerance {
        is_on_line(@points[at - 1], @points[at], hundredths, cost)
      }
    }
}

// The cost of a whole tolerance as it's printed, rounded to four places.
pub fn Curve.cost(self, tolerance: Int) -> Cost {
  claim @gives(100 * tolerance, result)

  @fine_cost(micrometer * tolerance)
}

// The same, for a tolerance in hundredths of a micrometer, as one in inches is.
pub fn Curve.fine_cost(self, hundredths: Int) -> Cost {
  claim @gives(hundredths, result)

  (numerator, denominator) = @exact_cost(hundredths, scale: micrometer)
  Cost.units(Int((2 * numerator + denominator) / (2 * denominator)))
}

type Scale = Int where it == 1 or it == micrometer

// The cost in a Cost's units, as a numerator and a denominator.
inline fn Curve.exact_cost(self, tolerance: Int, scale: Scale) -> (i128, Int) {
  require scale * @tightest() <= tolerance <= scale * @loosest()
  claim if tolerance == scale * @points[0].tolerance {
    result.0 == @points[0].price.units and result.1 == 1
  }

  claim result.0 >= 0 and every at in 1..@points.size {
    if scale * @points[at - 1].tolerance < tolerance <= scale * @points[at].tolerance {
      result.1 == run_between(@points[at - 1], @points[at], scale)
        and result.0 == cost_times_run(@points[at - 1], @points[at], tolerance, scale)
    }
  }

  next = @points.partition_point(point => scale * point.tolerance < tolerance)
  if next == 0 { return (@points[0].price.units, 1) }
  (tighter, looser) = (@points[next - 1], @points[next])
  (start, end) = (scale * tighter.tolerance, scale * looser.tolerance)
  numerator =
    i128(tighter.price.units) * (end - tolerance) + i128(looser.price.units) * (tolerance - start)
  (numerator, end - start)
}

// How much more this tolerance costs than the loosest. The search uses this: it isn't rounded,
// which would put bumps in a straight line, and a fixed cost takes up none of the float's digits.
pub fn Curve.extra_cost(self, tolerance: Int) -> F64 {
  (numerator, denominator) = @exact_cost(tolerance, scale: 1)
  fixed = @points[@points.size - 1].price.units
  F64(Int(numerator) - fixed * denominator) / (F64(denominator) * 10_000.0)
}

// Each point's tolerance, and how many of a Cost's units it costs above the loosest. It's the same
// for curves that differ only by a fixed cost, which mustn't change any limits.
pub fn Curve.shape(self) -> List<(Int, Int)> {
  fixed = @points[@points.size - 1].price.units
  @points.map(point => (Int(point.tolerance), point.price.units - fixed))
}

// The cost falls by `fall` of a Cost's units over `run` micrometers.
pub type Slope { fall: Int, run: Int }

// The slope from this tolerance to the next, which the curve has to cover too.
pub fn Curve.slope_after(self, tolerance: Int) -> Slope {
  next = @points.partition_point(point => point.tolerance <= tolerance)
  (tighter, looser) = (@points[next - 1], @points[next])
  Slope {
    fall: tighter.price.units - looser.price.units,
    run: looser.tolerance - tighter.tolerance,
  }
}

pub fn Slope.is_steeper_than(self, other: Slope) -> Bool { @fall * other.run > other.fall * @run }
