// Compares what the command prints with the model's answers, on small connectors drawn at random.
import server/scenarios { CommandResult }
import ../model { Connector, Gap, ticks_within }
import ./printed
import ./tool { failure, on_loop, run, warning }

with scenarios

// The line has what's required, the ranges that the limits give, rounded outward, and the chain.
fn expect_clearance(connector: Connector, gap: Gap, limits: [(Int, Int)], line: Str) {
  var expected = [gap.min, gap.max].filter_map(bound => bound).map(bound => F64(bound))
  for is_statistical in [true, false] {
    if is_statistical and not connector.is_statistical { continue }
    (low, high) = gap.range(limits, is_statistical)
    expected.extend([low.floor(), high.ceil()])
  }

  expect printed.lengths_on(line).map(length => F64(length)) == expected
  expect line.ends_with("  {connector.spell(gap.routes[0])}")
}

// Each is its side's part of the total, rounded up or down so that they add up to 100.
fn expect_percentages(shares: Map<Text, F64>, total: F64, report: Str) {
  var sum = 0.0
  for side, share in shares {
    percent = printed.percent(report, side)
    expect percent.is_near(100.0 * share / total, 0.1)
    sum += percent
  }

  expect sum.is_near(100.0, 1e-9)
}

fn printed_limits(connector: Connector, report: Str) -> List<(Int, Int)> {
  List.filled_by(connector.parts.size, at => {
    if connector.parts[at].kind is :mate { (0, 0) } else { printed.limits(report, "d{at}") }
  })
}

fn expect_report(connector: Connector, report: Str) {
  expect printed.sections(report) is [:limits, :clearances, :shares]
    | [:limits, :clearances, :shares, :ranking]

  limits = printed_limits(connector, report)
  var shares = Map<Text, F64>(), total = 0.0
  for at, part in connector.parts {
    (_, cost) = part.offers().first_where(offer => offer.0 == limits[at])
      else panic("the limits have to be frozen ones, or on the curve")
    if part.kind is not :mate { shares.get_or_insert(connector.side(part.from), 0.0) += cost }
    total += cost
  }

  least = connector.least_cost(connector.gaps)
  expect connector.gaps.all(gap => connector.keeps(gap, limits))
  expect total.is_near(least, 1e-9) and report.contains("That is the least possible cost.")

  // Each of up to five printed costs is rounded to four places.
  expect printed.total(report).is_near(total, 0.00025)
  for side, share in shares { expect printed.share(report, side).is_near(share, 0.00025) }

  if total > 0.0 { expect_percentages(shares, total, report) }

  for at, gap in connector.gaps {
    expect_clearance(connector, gap, limits, printed.lines(report, :clearances)[at])
  }

  expect not report.contains("~")
  expect_honest_ranking(connector, report)
}

// A gap is only left out if neither figure would show, and only a figure marked ~ may be off.
fn expect_honest_ranking(connector: Connector, report: Str) {
  (with_all, with_none) = (connector.least_cost(connector.gaps), connector.least_cost([]))
  for at, gap in connector.gaps {
    without_it = connector.least_cost(connector.gaps[..at] + connector.gaps[at + 1..])
    with_just_it = connector.least_cost([gap])
    (if_dropped, by_itself) = printed.figures(report, "g{at}")
    expect if_dropped.amount.is_near(with_all - without_it, 0.00005 + if_dropped.margin)
    expect by_itself.amount.is_near(with_just_it - with_none, 0.00005 + by_itself.margin)
  }
}

// Just the parts that have a shift print one, and those are the least.
fn expect_least_shifts(connector: Connector, report: Str) {
  limits = printed_limits(connector, report)
  for at, shift in connector.least_shifts(limits) {
    part = connector.parts[at]
    expect part.shift_in(limits[at]) == shift
    expect printed.shift(report, "d{at}") == part.shift.map(_ => shift)
  }
}

// It never costs more than it would without its shifts, and has the same limits unless it's
// cheaper.
fn expect_worth_shifting(connector: Connector, report: Str, effort: Int) {
  plain = run(connector.without_shifts().draft(), "--effort {effort}")
  if plain.exit_code != 0 { return }
  limits = printed_limits(connector, report)
  has_shifted = connector.least_shifts(limits).any(shift => shift != 0)
  expect if has_shifted {
    printed.total(report) < printed.total(plain.stdout)
  } else {
    limits == printed_limits(connector, plain.stdout)
  }
}

// The gaps that it names, in order, can't be kept together, but could be without any one.
fn expect_conflict(connector: Connector, result: CommandResult) {
  names = result.stderr.cut_last(':').1 else panic("the message has a list")
  members = names.split(',').map(name => name.trim()[1..].to_int() else panic("it's a gap's name"))
  listed = members.sorted().map(at => "g{at}").join(", ")
  expect result == failure(1, ["these clearances can't be kept together: {listed}"])

  gaps = members.map(at => connector.gaps[at])
  expect not connector.least_cost(gaps).is_finite()
  for at in 0..gaps.size {
    expect connector.least_cost(gaps[..at] + gaps[at + 1..]).is_finite()
  }
}

fn expect_refusals(connector: Connector, refusals: [(Int, Text)], lines: [Str]) {
  expect lines.size == refusals.size
  for index, (at, reason) in refusals {
    (start, details) = lines[index].cut_text("{reason}: ")
    expect start == "tolerances: clearance g{at} " and details is not none

    // The two chains that it shows may be any two of the routes.
    routes = connector.gaps[at].routes.map(route => connector.spell(route))
    if routes.size > 1 {
      shown = (details else "").split_text(", and ").list()
      expect shown.size == 2 and shown.all(chain => routes.has(chain))
      expect shown[0] != shown[1]
    }
  }
}

fn refusal_for_loops(connector: Connector) -> CommandResult {
  messages = connector.on_loops().map(at => {
    part = connector.parts[at]
    on_loop("d{at}", connector.surface(part.from), connector.surface(part.to))
  })

  failure(1, messages.map(message => message[..]))
}

fn repeated_mates(connector: Connector) -> List<Text> {
  var messages = List<Text>()
  for at, part in connector.parts {
    if not connector.is_repeat(at) { continue }
    ends = "{connector.surface(part.from)} and {connector.surface(part.to)}"
    messages.push("line {connector.line_of(at)}: the mate of {ends} is declared twice")
  }

  messages
}

fn warnings_for(connector: Connector) -> Text {
  connector.lone_surfaces().map(((line, surface)) => warning(line, surface)).join("")
}

fn expect_agreement(connector: Connector) {
  var refusals = List<(Int, Text)>()
  for at, gap in connector.gaps {
    if connector.refusal(gap) is some(reason) { refusals.push((at, reason)) }
  }

  result = run(connector.draft())
  repeats = repeated_mates(connector)
  if not repeats.is_empty() {
    expect result == failure(2, repeats.map(message => message[..]))
    return
  }

  if refusals.is_empty() and not connector.on_loops().is_empty() {
    expect result == refusal_for_loops(connector)
    return
  }

  if refusals.is_empty() and not connector.least_cost(connector.gaps).is_finite() {
    expect_conflict(connector, result)
    return
  }

  if refusals.is_empty() {
    expect result.exit_code == 0 and result.stderr == warnings_for(connector)
    expect_report(connector, result.stdout)
  } else {
    expect_refusals(connector, refusals, result.stderr.lines())
    expect result.exit_code == 1 and result.stdout == ""
  }
}

test "the report and the refusals agree with the model" (seed: Int) {
  expect_agreement(Connector(seed, :tree))
}

test "they agree too with loops, and with surfaces that nothing joins" (seed: Int) {
  expect_agreement(Connector(seed, :tangled))
}

test "with no clearances, just repeated mates and then loops are refused" (seed: Int) {
  var connector = Connector { ..Connector(seed, :tangled, max_parts: 24), gaps: [] }
  if not repeated_mates(connector).is_empty() { expect_agreement(connector) }
  for at in reverse 0..connector.parts.size {
    if connector.is_repeat(at) { _ = connector.parts.remove(at) }
  }

  result = run(connector.draft())
  if connector.on_loops().is_empty() {
    expect result.exit_code == 0 and result.stderr == warnings_for(connector)
  } else {
    expect result == refusal_for_loops(connector)
  }
}

test "the tangled connectors meet every outcome" {
  var errors = ""
  for seed in 0..200 {
    connector = Connector(seed, :tangled)
    expect_agreement(connector)
    errors.add(run(connector.draft()).stderr)
  }

  expect errors.contains("is on a loop") and errors.contains("is declared twice")
  expect errors.contains("no other line names")
  for words in ["two competing chains", "nothing joins", "mate names", "touch", "can't be kept"] {
    expect errors.contains(words)
  }
}

fn expect_agreement_on_shifts(connector: Connector) -> CommandResult {
  expect_agreement(connector)
  (usual, hasty) = (run(connector.draft()), run(connector.draft(), "--effort 0"))
  expect hasty.exit_code == usual.exit_code and hasty.stderr == usual.stderr
  if usual.exit_code != 0 { return usual }
  for effort, result in [hasty, usual] {
    expect_least_shifts(connector, result.stdout)
    expect_worth_shifting(connector, result.stdout, effort)
  }

  expect_honest_ranking(connector, hasty.stdout)
  usual
}

test "with shifts, the report and the refusals agree with the model" (seed: Int) {
  _ = expect_agreement_on_shifts(Connector.with_shifts(seed))
}

test "the connectors with shifts meet every outcome" {
  var text = ""
  for seed in 0..200 {
    result = expect_agreement_on_shifts(Connector.with_shifts(seed))
    text.add(result.stdout + result.stderr)
  }

  for words in ["kept together", "shifts can move", "  +0.003\n", "  -0.003\n", "  0.000\n"] {
    expect text.contains(words)
  }
}

fn expect_inches(connector: Connector, report: Str) {
  expect printed.sections(report) is [:limits, :inches, :clearances, ..]

  limits = printed_limits(connector, report)
  var inches = limits.map(((low, high)) => (100 * low, 100 * high)), names = List<Text>()
  var notes = List<Text>()
  for at, part in connector.parts {
    if part.kind is :mate { continue }
    names.push("d{at} {connector.side(part.from)}")
    ticks = printed.limits_in_ticks(report, "d{at}")
    if not connector.is_statistical { expect ticks == ticks_within(limits[at]) }
    if ticks is [low, high] {
      expect inches[at].0 <= 254 * low <= 254 * high <= inches[at].1
      inches[at] = (254 * low, 254 * high)
    }

    notes += part.notes(limits[at], ticks).map(note => "d{at} {note}")
  }

  rows = printed.lines(report, :inches)
  expect rows[..names.size].map(row => row.words().list()[..2].join(" ")) == names
  expect rows[names.size..].join("\n") == notes.join("\n")
  expect connector.keeps_in_any_units(limits, inches)
}

test "--inches adds a table that agrees with the model, and changes nothing else" (seed: Int) {
  connector = if each(false, true) {
    Connector.with_shifts(seed)
  } else {
    Connector(seed, :tangled)
  }

  options = "--effort {each(0, 1)}"
  result = run(connector.draft(), "{options} --inches")
  if result.exit_code == 0 { expect_inches(connector, result.stdout) }
  expect result.exit_code == 0 or result.stdout == ""
  expect run(connector.draft(), options)
    == CommandResult { ..result, stdout: printed.without(result.stdout, :inches) }
}

test "the drawn connectors meet every note on inches" {
  var text = ""
  for seed in 0..600 {
    connector = Connector(seed, :tree, max_parts: 8)
    result = run(connector.draft(), "--inches --effort 0")
    if result.exit_code == 0 { expect_inches(connector, result.stdout) }
    text.add(result.stdout)
  }

  for words in ["is narrowed", "is tighter in inches", "in inches, and"] {
    expect text.contains(words)
  }
}
