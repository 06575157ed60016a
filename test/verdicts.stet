// Checks what the built program says of a standard's costs against exact answers.
import error
import system
import ./exact { least_shifted_cost }
import ./reports { Report, check, numbers_after }
import ./standards { Standard }

// How many standards were checked, and how many got an answer above the least cost with no effort.
pub data Tally { count: Int = 0, dearer: Int = 0 }

// Checks the samples for each seed, under each stacking. If the script was given a number, it tries
// that many seeds.
pub fn check_samples(usual_seed_count: Int, samples: fn(Int, Bool) -> List<Standard>) -> Tally {
  var tally = Tally {}
  seed_count = Env.args().first()?.to_int() else usual_seed_count
  for seed in 0..seed_count {
    for is_statistical in [false, true] {
      for shape, standard in samples(seed, is_statistical) {
        was_dearer = check_standard(standard) catch e {
          fail error.other("seed {seed}, shape {shape}, statistical {is_statistical}: {e}")
        }

        tally.count += 1
        if was_dearer { tally.dearer += 1 }
      }
    }
  }

  tally
}

// With no effort the search is cut short, so that it has a gap to tell the truth about. Returns
// whether that answer was dearer than the least.
fn check_standard(standard: Standard) -> Bool {
  least = least_shifted_cost(standard)
  (hasty, usual) = (reports.run(standard, effort: 0), reports.run(standard, effort: 1))
  for report in [hasty, usual] {
    report.check_against(least)
    check_dearest_clearance(standard, report, least)
  }

  check(usual.gap == 0.0, "the usual effort didn't settle the least cost")
  hasty.cost > least + 0.0001
}

fn check_dearest_clearance(standard: Standard, report: Report, least: F64) {
  heading = report.lines.find("Clearances that are most expensive to keep")
    else panic("every sample has a clearance that costs something")
  line = report.lines[heading + 2]
  at = line.cut(' ').0.trim_prefix("g").to_int() else panic("the line begins with a name")
  others = standard.clearances[..at] + standard.clearances[at + 1..]
  saved = least - least_shifted_cost(Standard { ..standard, clearances: others })
  by_itself = least_shifted_cost(Standard { ..standard, clearances: [standard.clearances[at]] })
    - least_shifted_cost(Standard { ..standard, clearances: [] })

  margin = numbers_after(report.lines, "A figure marked").first() else 0.0
  for position, exact in [saved, by_itself] {
    word = line.words().list()[1 + position]
    figure = word.trim_prefix("~").to_float() else panic("the line has two figures")
    allowed = 0.00005 + 1e-6 + if word.starts_with("~") { margin } else { 0.0 }
    check(figure.is_near(exact, allowed), "g{at} is said to cost {word}, and not {exact}")
  }
}
