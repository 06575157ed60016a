// A slow, plain model of SPEC.md, which calls nothing of the program's. It makes up a small
// connector, writes its draft, and finds the least cost by trying every tolerance.
import random

// Part i joins surface i + 1 to an earlier one, so the surfaces form a tree. Sizes are micrometers.
pub data Part { parent: Int, kind: Kind, nominal: Int, is_backward: Bool }

pub type Kind = mate | frozen(below: Int, above: Int) | free(points: List<(Int, Int)>)

pub data Gap { from: Int, to: Int, min: Int?, max: Int? }
pub data Connector { is_statistical: Bool, parts: List<Part>, gaps: List<Gap> }

pub fn Connector.new(seed: Int) -> Connector {
  var rng = random.new(seed)
  var connector = Connector { is_statistical: rng.chance(0.5), parts: [], gaps: [] }
  for at in 0..2 + rng.below(4) {
    kind: Kind = match rng.below(6) {
      0 if at > 0 => :mate
      1 => :frozen(rng.below(4), rng.below(4))
      else => :free(random_points(edit rng))
    }

    nominal = if kind is :mate { 0 } else { rng.below(2000) - 1000 }
    parent = max(at - rng.below(2), 0)
    connector.parts.push(Part { parent, kind, nominal, is_backward: rng.chance(0.5) })
  }

  for _ in 0..1 + rng.below(3) {
    (from, to) = (rng.below(connector.parts.size + 1), rng.below(connector.parts.size + 1))
    if from == to { continue }
    var center = 0
    for at, part in connector.parts { center += connector.sign(at, from, to) * part.nominal }
    (least, most) = (center - 3 - rng.below(14), center + 3 + rng.below(14))
    connector.gaps.push(match rng.below(3) {
      0 => Gap { from, to, min: least, max: none }
      1 => Gap { from, to, min: none, max: most }
      else => Gap { from, to, min: least, max: most }
    })
  }

  connector
}

fn random_points(edit rng: random.Rng) -> List<(Int, Int)> {
  var points: List<(Int, Int)> = [(1 + rng.below(2), 20)]
  for at in 0..rng.below(3) {
    points.push((points[at].0 + 1 + rng.below(4), points[at].1 - rng.below(10)))
  }

  points
}

// Whether the part lies between the surface and surface 0.
fn Connector.carries(self, part: Int, surface: Int) -> Bool {
  surface == part + 1 or (surface > 0 and @carries(part, @parts[surface - 1].parent))
}

// How the gap changes when the part grows by one: by 1, by -1 or not at all.
fn Connector.sign(self, part: Int, from: Int, to: Int) -> Int {
  outward = (if @carries(part, to) { 1 } else { 0 }) - (if @carries(part, from) { 1 } else { 0 })
  if @parts[part].is_backward { -outward } else { outward }
}

// Each mate begins a new side.
pub fn Connector.side(self, surface: Int) -> Text {
  if surface == 0 or @parts[surface - 1].kind is :mate { return "side{surface}" }
  @side(@parts[surface - 1].parent)
}

fn Connector.surface(self, surface: Int) -> Text { "{@side(surface)}.s{surface}" }

pub fn Connector.draft(self) -> Text {
  var text = if @is_statistical { "stacking statistical\n" } else { "" }
  for at, part in @parts {
    (from, to) = if part.is_backward { (at + 1, part.parent) } else { (part.parent, at + 1) }
    start = "dimension d{at} from {@surface(from)} to {@surface(to)}"
    text += match part.kind {
      :mate => "mate {@surface(from)} {@surface(to)}\n"
      :frozen(below, above) => "{start} frozen {part.nominal - below}um {part.nominal + above}um\n"
      :free(points) => "{start} nominal {part.nominal}um curve c{at}\ncurve c{at} "
        + points.map(((tolerance, cost)) => "{tolerance}um={cost}").join(" ")
        + "\n"
    }
  }

  for at, gap in @gaps {
    text.add("clearance g{at} from {@surface(gap.from)} to {@surface(gap.to)}")
    if gap.min is some(least) { text.add(" min {least}um") }
    if gap.max is some(most) { text.add(" max {most}um") }
    text.add("\n")
  }

  text
}

// All the limits that the part may be given, each with its cost.
pub fn Part.offers(self) -> List<((Int, Int), F64)> {
  match @kind {
    :mate => [((0, 0), 0.0)]
    :frozen(below, above) => [((@nominal - below, @nominal + above), 0.0)]
    :free(points) => {
      var (tolerance, cost) = (points[0].0, F64(points[0].1))
      var offers: List<((Int, Int), F64)> = [((@nominal - tolerance, @nominal + tolerance), cost)]
      for (end, end_cost) in points {
        while tolerance < end {
          cost += (F64(end_cost) - cost) / F64(end - tolerance)
          tolerance += 1
          offers.push(((@nominal - tolerance, @nominal + tolerance), cost))
        }
      }

      offers
    }
  }
}

pub fn Connector.has_dimension(self, gap: Gap) -> Bool {
  @parts.size.any_below(at => @sign(at, gap.from, gap.to) != 0 and @parts[at].kind is not :mate)
}

// The numbers here are small enough for floats to get every comparison right.
pub fn Connector.keeps(self, gap: Gap, limits: [(Int, Int)]) -> Bool {
  var center = 0.0, sum = 0.0, sum_of_squares = 0.0
  for at, (low, high) in limits {
    sign = F64(@sign(at, gap.from, gap.to))
    stray = sign.abs() * F64(high - low) / 2.0
    center += sign * F64(low + high) / 2.0
    sum += stray
    sum_of_squares += stray * stray
  }

  spread = if @is_statistical { sum_of_squares.sqrt() } else { sum }
  if gap.min is some(least) and center - spread < F64(least) { return false }
  if gap.max is some(most) and center + spread > F64(most) { return false }
  true
}

// The least cost of keeping these gaps, or infinity, given the limits of the first few parts.
pub fn Connector.least_cost(self, gaps: [Gap], chosen: List<(Int, Int)> = []) -> F64 {
  part = @parts.get(chosen.size) else {
    return if gaps.all(gap => @keeps(gap, chosen)) { 0.0 } else { F64.infinity() }
  }

  var least = F64.infinity()
  for (limits, cost) in part.offers() {
    least = min(least, cost + @least_cost(gaps, chosen + [limits]))
  }

  least
}
