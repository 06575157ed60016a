// Checks what the built program says of its costs against exact answers, on standards of 10 to 40
// dimensions with curves to about 100 µm. Given a number, it tries that many seeds.
import ./reports { check }
import ./standards { Standard }
import ./verdicts { Tally, check_samples }

fn main() {
  Tally { count, dearer } = check_samples(usual_seed_count: 40, samples)
  check(dearer > count / 2, "only {dearer} of {count} hasty answers put their gaps to the test")
}

fn samples(seed: Int, is_statistical: Bool) -> List<Standard> {
  [
    standards.with_arms(seed, is_statistical, arm_count: 3 + seed % 3, is_ring: true),
    standards.with_arms(seed, is_statistical, arm_count: 3 + seed % 3, is_ring: false),
    standards.entangled(seed, is_statistical, size: 10 + seed * 7 % 31),
    standards.entangled(seed, is_statistical, size: 20).with_overhead(10_000_000.0),
    standards.with_arms(seed, is_statistical, arm_count: 3, is_ring: true)
      .with_overhead(10_000_000.0),
    standards.crossing(seed, is_statistical),
  ]
}
