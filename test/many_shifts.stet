// Runs the built program on standards with too many shifts to solve exactly. Each limit on time is
// several times what's needed, so that a slow machine passes too.
import ./reports { check }
import ./standards { Standard }

fn main() {
  for is_statistical in [false, true] {
    // 40 dimensions and 20 clearances take seconds, and get close to the least cost.
    for seed in 0..2 {
      var standard = standards.with_arms(seed, is_statistical, arm_count: 7, is_ring: true)
      standard.add_clearances(seed, 13)
      check_standard(standard, timeout: 30s, max_gap: 0.01)
    }

    large = standards.with_arms(1, is_statistical, arm_count: 110, is_ring: true)
    check_standard(large, timeout: 60s, max_gap: 0.1)
  }
}

// `max_gap` is a part of the cost.
fn check_standard(plain: Standard, timeout: Duration, max_gap: F64) {
  standard = plain.with_shifts(plain.dimensions.size, play: 5)
  (hasty, usual) = (reports.run(standard, 0, timeout), reports.run(standard, 1, timeout))
  check(usual.gap <= max_gap * usual.cost, "{usual.cost} may be {usual.gap} too high")
  check(hasty.cost - hasty.gap <= usual.cost + 1e-6, "the hasty gap is too small")
  for effort, report in [hasty, usual] {
    check(report.cost < reports.run(plain, effort).cost, "shifting saves nothing")
  }

  reversed = reports.run(standard, 1, timeout, is_reversed: true)
  check(reversed.lines.sorted() == usual.lines.sorted(), "the order of the lines matters")
}
