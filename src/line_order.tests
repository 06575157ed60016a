// Names settle ties, and the order of a draft's lines only sets the order of the report's rows.
import random { Rng }
import ./allocation { allocate }
import ./command/printed
import ./conflicts { Conflict }
import ./parsing { read_draft }
import ./report { report }
import ./samples { curve_with_ties }

// In order of their code points, which isn't that of a dictionary or of UTF-16.
const names: List<Text> = ["10", "9", "Z", "a", "a-b", "ab", "z", "é", "ﬁ", "🔌"]

// Three sides mated end to end, with up to 24 dimensions under clearances that overlap. There are
// just two curves, with steps and equal slopes, so that many allocations tie.
fn lines_with_ties(edit rng: Rng, stacking: Str) -> List<Text> {
  var lines: List<Text> = ["stacking {stacking}"]
  for at in 0..2 { lines.push(curve_with_ties(edit rng, "c{at}", :with_steps)) }

  // Each dimension is listed by its two surfaces.
  var ends = List<(Text, Text)>()
  for side in ["socket", "plug", "seal"] {
    if ends.last() is some((_, last)) { lines.push("mate {last} {side}.0") }
    for at in 0..1 + rng.below(8) { ends.push(("{side}.{at}", "{side}.{at + 1}")) }
  }

  for at, (from, to) in ends {
    name = "{names[rng.below(names.size)]}/{at}"
    lines.push("dimension {name} from {from} to {to} nominal 0um curve c{rng.below(2)}")
  }

  for at in 0..1 + rng.below(6) {
    first = rng.below(ends.size - 1)
    count = 2 + rng.below(min(ends.size - first - 1, 8))
    room = if stacking == "statistical" { 16 + rng.below(20) } else { 5 * count + rng.below(40) }
    (from, to) = (ends[first].0, ends[first + count - 1].1)
    lines.push("clearance {names[at]} from {from} to {to} max {room}um")
  }

  rng.shuffle(edit lines)
  lines
}

// Lets half of the dimensions shift, and opposes each clearance with one that has a min. If
// `may_conflict`, some of those mins are too much.
fn with_shifts(edit rng: Rng, lines: [Text], may_conflict: Bool) -> List<Text> {
  var changed = List<Text>()
  for line in lines {
    if line.starts_with("dimension") and rng.chance(0.5) {
      changed.push("{line} shift -{rng.below(40)}um {rng.below(40)}um")
      continue
    }

    changed.push(line)
    if line.words().list() is ["clearance", name, "from", from, "to", to, "max", most] {
      least = if may_conflict and rng.chance(0.5) { most } else { "-{45 + rng.below(25)}um" }
      changed.push("clearance {name}' from {from} to {to} min {least}")
    }
  }

  changed
}

fn report_for(lines: [Text], effort: allocation.Effort = 1) -> Text {
  report(allocate(read_draft(lines.join("\n")), effort))
}

test "shuffling the lines changes nothing but the order of the rows" (seed: Int) {
  var rng = random.new(seed), lines = lines_with_ties(edit rng, each("worst-case", "statistical"))
  effort = each(0, 1)
  before = report_for(lines, effort)
  rng.shuffle(edit lines)
  expect report_for(lines, effort).lines().sorted() == before.lines().sorted()
}

// The report's lines, or the names that it's refused for, in no particular order.
fn outcome_for(lines: [Text], effort: allocation.Effort) -> List<Text> {
  draft = read_draft(lines.join("\n"))
  allocation = allocate(draft, effort) catch e {
    return match e {
      Conflict(conflict) => conflict.clearances.map(at => draft.clearances[at].name).sorted()
      else => ["refused"]
    }
  }

  report(allocation).lines().map(line => Text(line)).sorted()
}

test "with shifts too, shuffling changes no number, and no conflict" (seed: Int) {
  var rng = random.new(seed)
  plain = lines_with_ties(edit rng, each("worst-case", "statistical"))
  var lines = with_shifts(edit rng, plain, may_conflict: rng.chance(0.3))
  effort = each(0, 1)
  before = outcome_for(lines, effort)
  rng.shuffle(edit lines)
  expect outcome_for(lines, effort) == before
}

test "of two like dimensions, the first name never gets the looser tolerance" (seed: Int) {
  var rng = random.new(seed), lines = lines_with_ties(edit rng, each("worst-case", "statistical"))
  if each(false, true) { lines = with_shifts(edit rng, lines, may_conflict: false) }
  plan = allocate(read_draft(lines.join("\n")), each(0, 1)).plan
  widths = plan.limits.map(limits => limits.high - limits.low)
  is_in = List.filled_by(
    plan.limits.size,
    index => plan.chains.map(chain => chain.any(step => step.link == :dimension(index))),
  )

  for a, first in plan.draft.dimensions {
    for b, second in plan.draft.dimensions {
      (:free(_, curve, _), :free(_, other, _)) = (first.sizing, second.sizing) else continue
      are_alike = curve == other and is_in[a] == is_in[b]
      if are_alike and first.name.char_list() < second.name.char_list() {
        expect widths[a] <= widths[b]
      }
    }
  }
}

test "the spare tenths of a percent go to the sides that lose most, and then by name" (seed: Int) {
  var rng = random.new(seed), lines = List<Text>()
  costs = List.filled_by(1 + rng.below(names.size), _ => 1 + rng.below(4))
  for at, cost in costs {
    lines.push("curve c{at} 1um={cost}")
    lines.push("dimension d{at} from {names[at]}.a to {names[at]}.b nominal 1mm curve c{at}")
  }

  rng.shuffle(edit lines)
  shares = printed.rows(report_for(lines), :shares)
  total = costs.sum()
  losses = costs.map(cost => 1000 * cost % total)
  for at, cost in costs {
    ahead = losses.count(loss => loss > losses[at]) + losses[..at].count(loss => loss == losses[at])
    tenths = 1000 * cost / total + if ahead < losses.sum() / total { 1 } else { 0 }
    expect shares.has("{names[at]} {cost}.0000 {tenths / 10}.{tenths % 10}%")
  }
}

test "clearances that cost the same are ranked in the draft's order" {
  lines: List<Text> = [
    "curve c 10um=2 50um=1",
    "dimension d from p.a to p.b nominal 0mm curve c",
    "clearance b from p.a to p.b max 30um",
    "clearance c from p.a to p.b max 30um",
    "clearance a from p.a to p.b max 30um",
  ]

  expect printed.rows(report_for(lines), :ranking)
    == ["b 0.0000 0.5000", "c 0.0000 0.5000", "a 0.0000 0.5000"]
}
