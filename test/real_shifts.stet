// Like real_size.stet, but two dimensions of each standard may shift a little. The exact answer
// tries every way to shift them. Given a number, it tries that many seeds.
import ./standards { Standard }
import ./verdicts { check_samples }

fn main() { _ = check_samples(usual_seed_count: 4, samples) }

fn samples(seed: Int, is_statistical: Bool) -> List<Standard> {
  [
    standards.with_arms(seed, is_statistical, arm_count: 3, is_ring: true).with_shifts(2, play: 1),
    standards.entangled(seed, is_statistical, size: 20).with_shifts(2, play: 3),
    standards.crossing(seed, is_statistical).with_shifts(2, play: 1),
  ]
}
