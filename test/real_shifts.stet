// Like real_size.stet, but two dimensions of each standard may shift a little. The exact answer
// tries every way to shift them. Given a number, it tries that many seeds.
import error
import system
import ./standards { Standard }
import ./verdicts { check_standard }

fn main() {
  seed_count = Env.args().first()?.to_int() else 4
  for seed in 0..seed_count {
    for is_statistical in [false, true] {
      for shape, standard in samples(seed, is_statistical) {
        _ = check_standard(standard) catch e {
          fail error.other("seed {seed}, shape {shape}, statistical {is_statistical}: {e}")
        }
      }
    }
  }
}

fn samples(seed: Int, is_statistical: Bool) -> List<Standard> {
  [
    standards.with_arms(seed, is_statistical, arm_count: 3, is_ring: true).with_shifts(2, play: 1),
    standards.entangled(seed, is_statistical, size: 20).with_shifts(2, play: 3),
    standards.crossing(seed, is_statistical).with_shifts(2, play: 1),
  ]
}
