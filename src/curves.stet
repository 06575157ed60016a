// Cost curves, which say what it costs to machine a dimension to each tolerance.
import ./lengths

const max_tolerance = 10_000                // The search weighs every micrometer of a curve.
const max_price_units = 10_000_000_000_000  // A billion, which keeps interpolation exact.

// How far a dimension may stray to either side of its nominal size, in micrometers.
pub type Tolerance = Int where 1 <= it <= max_tolerance

pub type Cost = Decimal(4)
pub type Price = Cost where 0 <= it.units <= max_price_units
pub data Point { tolerance: Tolerance, price: Price }

// The cost runs in a straight line from each point to the next, and never rises.
pub type Curve { pub readonly points: List<Point> } where points.size > 0
  claim every later, looser in @points {
    every tighter in @points[..later] {
      tighter.tolerance < looser.tolerance and tighter.price >= looser.price
    }
  }

pub type BadCurve { pub reason: Text }

// Reads points such as "10um=2.50", in any order.
pub fn Curve.read(words: [Str]) -> Curve {
  points = words.map(word => read_point(word)).sorted_by(point => point.tolerance)
  if points.is_empty() {
    fail BadCurve { reason: "a curve needs a point, such as 10um=2.50" }
  }

  for i in 1..points.size {
    invariant every later in 0..i {
      every earlier in 0..later {
        points[earlier].tolerance < points[later].tolerance
          and points[earlier].price >= points[later].price
      }
    }

    (tighter, looser) = (points[i - 1], points[i])
    if tighter.tolerance == looser.tolerance {
      fail BadCurve { reason: "the curve has two costs for {looser.tolerance}um" }
    }

    if tighter.price < looser.price {
      fail BadCurve {
        reason: "{looser.tolerance}um costs more than {tighter.tolerance}um, which is tighter",
      }
    }
  }

  Curve { points }
}

fn read_point(word: Str) -> Point {
  (length, some(amount)) = word.cut('=')
    else fail BadCurve { reason: "expected a point such as 10um=2.50, but found '{word}'" }
  tolerance = read_tolerance(length)
    else fail BadCurve { reason: "'{length}' isn't a whole tolerance from 1um to 10000um" }
  price = read_price(amount) else fail BadCurve {
    reason: "'{amount}' isn't a cost from 0 to a billion, with at most four decimal places",
  }

  Point { tolerance, price }
}

fn read_tolerance(word: Str) -> Tolerance? { Tolerance.of(try lengths.read(word)) }
fn read_price(word: Str) -> Price? { Price.of(try Cost.read(word)) }

pub fn Curve.tightest(self) -> Tolerance { @points[0].tolerance }
pub fn Curve.loosest(self) -> Tolerance { @points[@points.size - 1].tolerance }
pub fn Curve.covers(self, tolerance: Int) -> Bool { @tightest() <= tolerance <= @loosest() }

// Returns the cost in a Cost's units, as a numerator and a denominator.
fn Curve.fraction(self, tolerance: Int) -> (Int, Int) {
  require @covers(tolerance)

  next = @points.partition_point(point => point.tolerance < tolerance)
  if next == 0 { return (@points[0].price.units, 1) }
  (tighter, looser) = (@points[next - 1], @points[next])
  numerator = tighter.price.units * (looser.tolerance - tolerance)
    + looser.price.units * (tolerance - tighter.tolerance)
  (numerator, looser.tolerance - tighter.tolerance)
}

// The cost as it's printed, rounded to four places.
pub fn Curve.cost(self, tolerance: Int) -> Cost {
  (numerator, denominator) = @fraction(tolerance)
  Cost.units(numerator).div(denominator, :half_up)
}

// The search uses this, since rounding would put bumps in a straight line.
pub fn Curve.unrounded_cost(self, tolerance: Int) -> F64 {
  (numerator, denominator) = @fraction(tolerance)
  F64(numerator) / (F64(denominator) * 10_000.0)
}
