import random { Rng }
import ../allocation { allocate }
import ../drafts { Clearance }
import ../lengths { Span }
import ../parsing { read_draft }
import ../stacks
import ./tick_spans { shown }

fn plan_for(lines: [Text]) -> Plan { allocate(read_draft(lines.join("\n")), 0).plan }

fn just_rounded(plan: Plan) -> List<TickSpan?> { plan.limits.map(limits => rounded_inward(limits)) }

// A tick is 2.54 µm, so both units are whole numbers of fiftieths of a micrometer. These are worked
// out apart from the program's own constants.
const fiftieths_per_tick = 127
const fiftieths_per_um = 50

fn in_fiftieths(limits: Span, inches: TickSpan?) -> Span {
  if inches is some(span) {
    Span { low: span.low * fiftieths_per_tick, high: span.high * fiftieths_per_tick }
  } else {
    Span { low: limits.low * fiftieths_per_um, high: limits.high * fiftieths_per_um }
  }
}

// Whether every clearance is kept if just these sides are made in inches. It's judged by the plan's
// own check, which works in any one unit, so every length is scaled to fiftieths.
fn fits(plan: Plan, inches: [TickSpan?], sides: [Str]) -> Bool {
  made = List.filled_by(inches.size, index => {
    is_in_inches = sides.has(plan.draft.dimensions[index].from.side)
    in_fiftieths(plan.limits[index], if is_in_inches { inches[index] } else { none })
  })

  for at, clearance in plan.draft.clearances {
    scaled = Clearance {
      ..clearance,
      min: clearance.min.map(um => um * fiftieths_per_um),
      max: clearance.max.map(um => um * fiftieths_per_um),
    }

    if not stacks.is_kept(plan.draft.stacking, scaled, plan.chains[at], made) { return false }
  }

  true
}

fn fits_in_any_units(plan: Plan, inches: [TickSpan?]) -> Bool {
  mixes: List<List<Str>> = [
    ["a"],
    ["b"],
    ["c"],
    ["a", "b"],
    ["a", "c"],
    ["b", "c"],
    ["a", "b", "c"],
  ]
  mixes.all(sides => fits(plan, inches, sides))
}

// Both are 996 to 1,016 µm, whose center rises by 1.11 µm when they're rounded inward.
const free = "nominal 1006um curve c"
const frozen = "frozen 996um 1016um"

// The dimensions lie end to end, under one statistical clearance.
fn in_a_row(sizings: [Str], limit: Str) -> Plan {
  var lines: List<Text> = ["stacking statistical", "curve c 10um=1"]
  for at, sizing in sizings {
    lines.push("dimension d{at} from a.{at} to a.{at + 1} {sizing}")
  }

  plan_for(lines + ["clearance g from a.0 to a.{sizings.size} {limit}"])
}

fn highs(plan: Plan) -> List<Int> {
  limits_in_inches(plan).map(inches => (inches else panic("it has ticks to spare")).high)
}

test "just enough dimensions are narrowed to keep a statistical clearance" {
  // The gap reaches 4,044 µm in mm, 4,046.2 once they're rounded, and 4,044.3 with one narrowed.
  expect highs(in_a_row([free, free, free, free], "max 4044um")) == [399, 399, 400, 400]
  expect highs(in_a_row([free, free, free, free], "max 4047um")) == [400, 400, 400, 400]
  expect highs(in_a_row([free, free, free, free], "min 4004um")) == [400, 400, 400, 400]
}

test "a frozen dimension is narrowed only if the others on its side aren't enough" {
  expect highs(in_a_row([frozen, free, frozen, free], "max 4044um")) == [400, 399, 400, 399]
  expect highs(in_a_row([frozen, frozen, frozen, free], "max 4044um")) == [400, 400, 400, 398]
}

test "a dimension that can't be narrowed enough stays in mm" {
  // The one tick in each of the first two is 0.76 µm above its center, and there's 0.98 to spare.
  plan = in_a_row(["frozen 999um 1001um", "frozen 999um 1001um", "frozen 0um 127um"], "max 2128um")
  expect limits_in_inches(plan).map(each => shown(each))
    == ["none", "0.0394 0.0394", "0.0000 0.0050"]
}

test "a long chain's centers may move by more than all its room" {
  plan = in_a_row(List.filled(400, "frozen 999um 1001um"), "max 400020um")
  expect not fits(plan, just_rounded(plan), ["a"]) and fits(plan, limits_in_inches(plan), ["a"])
}

test "a clearance is kept if only one side's maker works in inches" {
  plan = plan_for([
    "stacking statistical",
    "dimension pin from a.0 to a.1 {frozen}",
    "dimension bore from b.0 to b.1 {frozen}",
    "dimension seat from b.1 to b.2 frozen 0um 127um",
    "mate a.0 b.0",
    "clearance g from a.1 to b.2 min -2um max 129um",
  ])

  expect fits(plan, just_rounded(plan), ["a", "b"]) and not fits(plan, just_rounded(plan), ["b"])
  expect fits_in_any_units(plan, limits_in_inches(plan))
}

// Sides mated end to end, under clearances that overlap and leave little room. Sizes often repeat,
// so that their rounding adds up.
fn drawn_lines(edit rng: Rng, sides: [Str]) -> List<Text> {
  var lines: List<Text> = ["stacking statistical", "curve c 1um=9 6um=3 40um=1"]
  var ends = List<(Text, Text)>(), sizes = List<Int>(), size = 0
  for side in sides {
    if ends.last() is some((_, last)) { lines.push("mate {last} {side}.0") }
    for at in 0..1 + rng.below(18 / sides.size) {
      if rng.chance(0.3) { size = rng.below(4000) - 2000 }
      (near, far) = ("{side}.{at}", "{side}.{at + 1}")
      (between, nominal) = if rng.chance(0.7) {
        ("from {near} to {far}", size)
      } else {
        ("from {far} to {near}", -size)
      }

      sizing = match rng.below(5) {
        0 => "frozen {nominal - rng.below(3)}um {nominal + rng.below(3)}um"
        1 => "nominal {nominal}um curve c shift -3um 3um"
        else => "nominal {nominal}um curve c"
      }

      lines.push("dimension {side}{at} {between} {sizing}")
      ends.push((near, far))
      sizes.push(size)
    }
  }

  for at in 0..1 + rng.below(4) {
    first = rng.below(ends.size)
    count = 1 + rng.below(ends.size - first)
    (center, room) = (sizes[first..first + count].sum(), 2 * count + rng.below(30))
    (least, most) = ("min {center - room}um", "max {center + room}um")
    limits = [least, most, "{least} {most}"][rng.below(3)]
    lines.push("clearance g{at} from {ends[first].0} to {ends[first + count - 1].1} {limits}")
  }

  lines
}

test "every clearance is kept, whichever sides are made in inches" (seed: Int) {
  var rng = random.new(seed)
  plan = plan_for(drawn_lines(edit rng, ["a", "b", "c"]))
  expect fits_in_any_units(plan, limits_in_inches(plan))
}

test "with one side, limits are narrowed just when rounding loses a clearance" {
  var lost = 0
  for seed in 0..300 {
    var rng = random.new(seed)
    plan = plan_for(drawn_lines(edit rng, ["a"]))
    is_enough = fits(plan, just_rounded(plan), ["a"])
    expect (limits_in_inches(plan) == just_rounded(plan)) == is_enough
    if not is_enough { lost += 1 }
  }

  expect lost >= 10
}

// One side's chain, with up to two dimensions that aren't frozen, under clearances that have next
// to nothing to spare. The first spans it all. Sizes often repeat, so that their rounding adds up.
fn tight_chain(seed: Int, clearance_count: Int) -> Plan {
  var rng = random.new(seed), lines: List<Text> = ["stacking statistical"], limits = ""
  size = 2 + rng.below(9)
  free_ones = [rng.below(size), rng.below(size)]
  for at in 0..size {
    nominal = rng.below(4000)
    if at == 0 or rng.chance(0.3) {
      limits = "{nominal}um {nominal + rng.below([8, 30, 300][rng.below(3)])}um"
    }

    ends = if rng.chance(0.85) { "a.{at} to a.{at + 1}" } else { "a.{at + 1} to a.{at}" }
    lines.push("curve c{at} {1 + rng.below(1 + rng.below(10))}um=1")
    sizing = if free_ones.has(at) { "nominal {nominal}um curve c{at}" } else { "frozen {limits}" }
    lines.push("dimension d{at} from {ends} {sizing}")
  }

  clearances = List.filled_by(clearance_count, at => {
    first = if at == 0 { 0 } else { rng.below(size) }
    last = if at == 0 { size } else { first + 1 + rng.below(size - first) }
    "clearance g{at} from a.{first} to a.{last}"
  })

  loose = plan_for(lines + clearances.map(clearance => "{clearance} max 1000mm"))
  for at, clearance in clearances {
    gap = stacks.stack_up(:statistical, loose.chains[at], loose.limits)
    (least, most) = ("min {gap.low - rng.below(2)}um", "max {gap.high}um")
    bounds = if rng.chance(0.5) { "{least} {most}" } else if rng.chance(0.5) { least } else { most }
    lines.push("{clearance} {bounds}")
  }

  plan_for(lines)
}

// Tries every way to narrow the dimensions from `first` on that aren't frozen, short of `mm only`.
fn others_can_keep(plan: Plan, inches: [TickSpan?], first: Int = 0) -> Bool {
  dimension = plan.draft.dimensions.get(first) else return fits(plan, inches, ["a"])
  if dimension.sizing is :free(_, _, _) and inches[first] is some(span) {
    var tried = copy inches
    for low in span.low..=span.high {
      for high in low..=span.high {
        tried[first] = TickSpan { low, high }
        if others_can_keep(plan, tried, first + 1) { return true }
      }
    }

    return false
  }

  others_can_keep(plan, inches, first + 1)
}

fn narrowed_frozen(plan: Plan, inches: [TickSpan?]) -> List<Int> {
  List
    .filled_by(inches.size, index => index)
    .filter(
      index => plan.draft.dimensions[index].sizing is :frozen(_)
        and inches[index] != rounded_inward(plan.limits[index])
    )
}

fn giving_back(plan: Plan, take inches: List<TickSpan?>, index: Int) -> List<TickSpan?> {
  inches[index] = rounded_inward(plan.limits[index])
  inches
}

test "in a lone chain, a frozen dimension is narrowed only if no narrowing of the others will do" {
  var spared = 0, needed = 0
  for seed in 0..4000 {
    plan = tight_chain(seed, clearance_count: 1)
    inches = limits_in_inches(plan)
    expect fits(plan, inches, ["a"])
    for index in narrowed_frozen(plan, inches) {
      expect not others_can_keep(plan, just_rounded(plan))
      expect not others_can_keep(plan, giving_back(plan, inches, index))
      needed += 1
    }

    if narrowed_frozen(plan, inches).is_empty() and inches != just_rounded(plan) { spared += 1 }
  }

  expect spared >= 100 and needed >= 20
}

test "where chains overlap, no frozen dimension could just be given its inches back" {
  var needed = 0
  for seed in 0..2000 {
    var rng = random.new(seed)
    for plan in [plan_for(drawn_lines(edit rng, ["a"])), tight_chain(seed, clearance_count: 4)] {
      inches = limits_in_inches(plan)
      expect fits(plan, inches, ["a"])
      for index in narrowed_frozen(plan, inches) {
        expect not fits(plan, giving_back(plan, inches, index), ["a"])
        needed += 1
      }
    }
  }

  expect needed >= 20
}

test "a side's other dimensions go first in chains that are shared, or cross to another side" {
  more: List<Text> = each(
    [
      "dimension second from a.step to a.second nominal 5.4mm curve turned",
      "clearance reach from a.face to a.floor min 6.67mm max 6.73mm",
      "clearance second from a.face to a.second min 6.67mm max 6.73mm",
    ],
    [
      "clearance long from a.face to a.floor min 6.67mm",
      "clearance short from a.face to a.floor max 6.73mm",
    ],
    [
      "dimension shim from b.0 to b.1 frozen 127um 127um",
      "mate a.floor b.0",
      "clearance reach from a.face to b.1 min 6.797mm max 6.857mm",
    ],
  )

  plan = plan_for(
    more + [
      "stacking statistical",
      "curve turned 5um=0.90 10um=0.52 25um=0.24 50um=0.14",
      "dimension recess from a.face to a.step frozen 1.29mm 1.31mm",
      "dimension depth from a.step to a.floor nominal 5.4mm curve turned",
    ]
  )

  expect shown(by_name(plan)["recess"]) == "0.0508 0.0515"
  expect shown(by_name(plan)["depth"]) == "0.2116 0.2137"
  expect fits_in_any_units(plan, limits_in_inches(plan))
}

fn by_name(plan: Plan) -> Map<Text, TickSpan?> {
  inches = limits_in_inches(plan)
  Map.of_pairs(List.filled_by(inches.size, at => (plan.draft.dimensions[at].name, inches[at])))
}

test "shuffling the lines changes no limits in inches" (seed: Int) {
  var rng = random.new(seed), lines = drawn_lines(edit rng, ["a", "b", "c"])
  before = by_name(plan_for(lines))
  rng.shuffle(edit lines)
  expect by_name(plan_for(lines)) == before
}
