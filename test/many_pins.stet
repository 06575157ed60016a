// Runs the built program on standards where a few clearances among hundreds account for most of the
// cost, by holding a shift back. They have to be ranked first, with what deleting them saves.
import error
import random
import ./reports { check, numbers_after }
import ./standards { Clearance, Dimension, Point, Standard }

fn main() {
  for seed in 0..4 {
    (standard, dearest) = pins_on_a_body(seed)
    report = reports.run(standard, effort: 1, timeout: 60s)
    heading = report.lines.find("Clearances that are most expensive to keep")
      else fail error.other("seed {seed}: nothing is ranked")
    first_two = report.lines[heading + 2..].first_items(2).map(line => line.replace("~", ""))

    // The two are mirror images, so deleting either saves the same.
    others = standard.clearances[..dearest[0]] + standard.clearances[dearest[0] + 1..]
    without = reports.run(Standard { ..standard, clearances: others }, effort: 1, timeout: 60s)
    saved = report.cost - without.cost
    for at in dearest {
      figure = numbers_after(first_two, "g{at} ").first()
        else fail error.other("seed {seed}: g{at} isn't ranked first")
      check(figure.is_near(saved, 0.01 * saved), "seed {seed}: g{at} saves {saved}, not {figure}")
    }
  }
}

// Also returns the positions of the two clearances that hold the body. In half of the standards,
// each pin has a second clearance, which costs a little.
fn pins_on_a_body(seed: Int) -> (Standard, List<Int>) {
  turned: List<Point> = [(5, 0.90), (10, 0.52), (25, 0.24), (50, 0.14)]
  molded: List<Point> = [(10, 50.0), (20, 20.0), (100, 5.0)]
  var rng = random.new(seed), standard = Standard { is_statistical: seed % 2 == 1 }
  standard.dimensions.push(Dimension { parent: 0, points: molded, play: 200 })
  for _ in 0..250 + rng.below(100) {
    standard.dimensions.push(Dimension { parent: 1, points: turned })
    (tip, room) = (standard.dimensions.size, 100 + rng.below(100))
    standard.clearances.push(Clearance { from: 0, to: tip, room })
    standard.clearances.push(Clearance { from: tip, to: 0, room })
    if seed >= 2 {
      standard.clearances.push(Clearance { from: 1, to: tip, room: 30 + rng.below(20) })
    }
  }

  at = rng.below(standard.clearances.size)
  standard.clearances.insert(at, Clearance { from: 0, to: 1, room: 20 })
  standard.clearances.insert(at, Clearance { from: 1, to: 0, room: 20 })
  (standard, [at, at + 1])
}
