// Runs the built program, $PROGRAM, on a standard, and checks its limits and its total.
import error
import exec
import system
import ./standards { Standard }

pub data Report {
  cost: F64,  // of the printed limits, worked out again from the curves
  gap: F64,   // how far above the least it says that may be
  lines: List<Text>,
}

pub fn check(holds: Bool, problem: LogLine) {
  if not holds { fail error.other(problem) }
}

pub fn run(
  standard: Standard,
  effort: Int,
  timeout: Duration = 5m,
  is_reversed: Bool = false,
) -> Report {
  program = Env.get("PROGRAM") else fail error.other("PROGRAM isn't set")
  command = exec.any_program(program, ["-", "--effort", "{effort}"])
  draft = if is_reversed {
    standard.draft().lines().reversed().join("\n")
  } else {
    standard.draft()
  }

  result = exec.run(command, timeout: timeout, input: draft.bytes)
  output = result.output_if_ok() else fail error.other("the program failed, or took too long")
  lines = output.utf8_lossy().lines().map(line => Text(line))

  var tolerances = List<Int>(), shifts = List<Int>(), cost = 0.0
  for at, dimension in standard.dimensions {
    limits = numbers_after(lines, "d{at} ").map(mm => (mm * 1000.0).round())
    center = ((limits[0] + limits[1]) / 2.0).to_int() else panic("it's a small number")
    check((center - 1000).abs() <= dimension.play, "d{at} is centered on {center}")
    shifts.push(center - 1000)
    (tolerance, price) = dimension.offers().first_where(
      ((each, _)) => limits[0] == F64(center - each) and limits[1] == F64(center + each)
    ) else fail error.other("d{at} has limits that it can't have")
    tolerances.push(tolerance)
    cost += price
  }

  for at, clearance in standard.shifted(shifts) {
    weight = standard.chain(clearance).sum(index => standard.weight(tolerances[index]))
    check(clearance.room >= 0 and weight <= standard.weight(clearance.room), "g{at} is lost")
  }

  // Each dimension's cost is rounded to four places.
  total = numbers_after(lines, "total ")[0]
  check(total.is_near(cost, 0.00005 * F64(tolerances.size)), "the total is {total}, not {cost}")
  is_settled = lines.has("That is the least possible cost.")
  Report {
    cost,
    gap: if is_settled { 0.0 } else { numbers_after(lines, "That is at most ")[0] },
    lines,
  }
}

// The numbers on the first line that begins with `start`.
pub fn numbers_after(lines: [Text], start: Str) -> List<F64> {
  line = lines.first_where(each => each.starts_with(start)) else return []
  line.words().filter_map(word => word.trim_suffix(".").to_float())
}

// The allowance is for the rounding of floats, and is far below what's printed.
pub fn Report.check_against(self, least: F64) {
  check(@cost >= least - 1e-6, "it found {@cost}, so the reference's {least} isn't the least")
  check(@cost - @gap <= least + 1e-6, "it says that {@cost} is within {@gap} of the least, {least}")
}
