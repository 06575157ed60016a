// Runs the built program on standards with 1,000 linked clearances, which mustn't take minutes. The
// limit is several times what they need, so that a slow machine passes too.
import random
import ./reports
import ./standards { Clearance, Dimension, Point, Standard }

fn main() {
  for is_statistical in [true, false] {
    // In one, every clearance shares a dimension with every other. In the other, with just two.
    ring = standards.with_arms(1, is_statistical, arm_count: 1000, is_ring: true)
    for standard in [pins(is_statistical), ring] {
      _ = reports.run(standard, effort: 1, timeout: 90s)
    }
  }
}

// Each of 1,000 pins has a clearance to its contact, by way of the two housings that all share.
fn pins(is_statistical: Bool) -> Standard {
  turned: List<Point> = [(5, 0.90), (10, 0.52), (25, 0.24), (50, 0.14), (100, 0.10)]
  molded: List<Point> = [(5, 2.00), (15, 1.90), (16, 0.60), (60, 0.12), (100, 0.08)]
  var rng = random.new(1), standard = Standard { is_statistical }
  standard.dimensions.push(Dimension { parent: 0, points: turned })
  standard.dimensions.push(Dimension { parent: 0, points: molded })
  for _ in 0..1000 {
    standard.dimensions.push(Dimension { parent: 1, points: turned })
    standard.dimensions.push(Dimension { parent: 2, points: molded })
    contact = standard.dimensions.size
    standard.clearances.push(Clearance { from: contact - 1, to: contact, room: 80 + rng.below(20) })
  }

  standard
}
