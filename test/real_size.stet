// Checks what the built program says of its costs against exact answers, on standards of 10 to 40
// dimensions with curves to about 100 µm. Given a number, it tries that many seeds.
import error
import system
import ./reports { check }
import ./standards { Standard }
import ./verdicts { check_standard }

fn main() {
  seed_count = Env.args().first()?.to_int() else 40
  var count = 0, dearer = 0
  for seed in 0..seed_count {
    for is_statistical in [false, true] {
      for shape, standard in samples(seed, is_statistical) {
        was_dearer = check_standard(standard) catch e {
          fail error.other("seed {seed}, shape {shape}, statistical {is_statistical}: {e}")
        }

        count += 1
        if was_dearer { dearer += 1 }
      }
    }
  }

  check(dearer > count / 2, "only {dearer} of {count} hasty answers put their gaps to the test")
}

fn samples(seed: Int, is_statistical: Bool) -> List<Standard> {
  [
    standards.with_arms(seed, is_statistical, arm_count: 3 + seed % 3, is_ring: true),
    standards.with_arms(seed, is_statistical, arm_count: 3 + seed % 3, is_ring: false),
    standards.entangled(seed, is_statistical, size: 10 + seed * 7 % 31),
    standards.entangled(seed, is_statistical, size: 20).with_overhead(10_000_000.0),
    standards.with_arms(seed, is_statistical, arm_count: 3, is_ring: true)
      .with_overhead(10_000_000.0),
    standards.crossing(seed, is_statistical),
  ]
}
