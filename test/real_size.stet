// Checks what the built program says of its costs against exact answers, on standards of 10 to 40
// dimensions with curves to about 100 µm. Given a number, it tries that many seeds.
import error
import system
import ./exact { least_shifted_cost }
import ./reports { Report, check, numbers_after }
import ./standards { Standard }

fn main() {
  seed_count = Env.args().first()?.to_int() else 40
  var count = 0, dearer = 0
  for seed in 0..seed_count {
    for is_statistical in [false, true] {
      var drawn = samples(seed, is_statistical)
      if seed % 10 == 0 { drawn.append(samples_with_shifts(seed, is_statistical)) }
      for shape, standard in drawn {
        was_dearer = check_standard(standard) catch e {
          fail error.other("seed {seed}, shape {shape}, statistical {is_statistical}: {e}")
        }

        count += 1
        if was_dearer { dearer += 1 }
      }
    }
  }

  check(dearer > count / 2, "only {dearer} of {count} hasty answers put their gaps to the test")
}

fn samples(seed: Int, is_statistical: Bool) -> List<Standard> {
  [
    standards.with_arms(seed, is_statistical, arm_count: 3 + seed % 3, is_ring: true),
    standards.with_arms(seed, is_statistical, arm_count: 3 + seed % 3, is_ring: false),
    standards.entangled(seed, is_statistical, size: 10 + seed * 7 % 31),
    standards.entangled(seed, is_statistical, size: 20).with_overhead(10_000_000.0),
    standards.with_arms(seed, is_statistical, arm_count: 3, is_ring: true)
      .with_overhead(10_000_000.0),
    standards.crossing(seed, is_statistical),
  ]
}

// Each takes an exact answer for every way to shift.
fn samples_with_shifts(seed: Int, is_statistical: Bool) -> List<Standard> {
  [
    standards.with_arms(seed, is_statistical, arm_count: 3, is_ring: true).with_shifts(2, play: 1),
    standards.entangled(seed, is_statistical, size: 20).with_shifts(2, play: 3),
    standards.crossing(seed, is_statistical).with_shifts(2, play: 1),
  ]
}

// With no effort the search is cut short, so that it has a gap to tell the truth about. Returns
// whether that answer was dearer than the least.
fn check_standard(standard: Standard) -> Bool {
  least = least_shifted_cost(standard)
  (hasty, usual) = (reports.run(standard, effort: 0), reports.run(standard, effort: 1))
  for report in [hasty, usual] {
    report.check_against(least)
    check_dearest_clearance(standard, report, least)
  }

  check(usual.gap == 0.0, "the usual effort didn't settle the least cost")
  hasty.cost > least + 0.0001
}

fn check_dearest_clearance(standard: Standard, report: Report, least: F64) {
  heading = report.lines.find("Clearances that are most expensive to keep")
    else panic("every sample has a clearance that costs something")
  line = report.lines[heading + 2]
  at = line.cut(' ').0.trim_prefix("g").to_int() else panic("the line begins with a name")
  others = standard.clearances[..at] + standard.clearances[at + 1..]
  saved = least - least_shifted_cost(Standard { ..standard, clearances: others })
  by_itself = least_shifted_cost(Standard { ..standard, clearances: [standard.clearances[at]] })
    - least_shifted_cost(Standard { ..standard, clearances: [] })

  margin = numbers_after(report.lines, "A figure marked").first() else 0.0
  for position, exact in [saved, by_itself] {
    word = line.words().list()[1 + position]
    figure = word.trim_prefix("~").to_float() else panic("the line has two figures")
    allowed = 0.00005 + 1e-6 + if word.starts_with("~") { margin } else { 0.0 }
    check(figure.is_near(exact, allowed), "g{at} is said to cost {word}, and not {exact}")
  }
}
