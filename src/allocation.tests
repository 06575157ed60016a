import random
import ./curves { Cost }
import ./parsing { read_draft }
import ./samples { curve_with_ties }

fn tolerances(text: Str) -> List<Int> {
  allocate(read_draft(text)).plan.limits.map(limits => (limits.high - limits.low) / 2)
}

const pin_in_frozen_bore = """
  curve turned 10um=5 100um=2
  dimension pin from plug.a to plug.b nominal 8mm curve turned
  dimension bore from socket.a to socket.b frozen 8.07mm 8.13mm
  mate plug.a socket.a
  clearance fit from plug.b to socket.b
  """

test "a dimension gets all the room that a frozen one leaves, up to the nearer limit" {
  expect tolerances("{pin_in_frozen_bore} min 50um") == [20, 30]
  expect tolerances("{pin_in_frozen_bore} min 50um max 145um") == [15, 30]
  expect tolerances("{pin_in_frozen_bore} min 50um\nstacking statistical") == [40, 30]
}

test "a statistical tolerance is rounded down to a whole micrometer" {
  // The root of 49^2 - 30^2 is 38.7.
  expect tolerances("{pin_in_frozen_bore} min 51um\nstacking statistical") == [38, 30]
}

test "a dimension that nothing holds back gets the loosest tolerance on its curve" {
  expect tolerances("{pin_in_frozen_bore} max 1000000mm\nstacking statistical") == [100, 30]
  expect tolerances("curve c 5um=2 9um=1 20um=1\ndimension d from p.a to p.b nominal 1mm curve c")
    == [20]
}

test "a long statistical chain of like dimensions is solved exactly" {
  var text = "stacking statistical\ncurve c 10um=10 110um=0\n"
  for at in 0..20 {
    text.add("dimension d{at} from p.{at} to p.{at + 1} nominal 1mm curve c\n")
  }

  allocation = allocate(read_draft("{text}clearance all from p.0 to p.20 max 20.15mm"))

  // Ten of 33 and ten of 34 have squares that add up to 22,450, and one more would pass 150^2.
  expect plans.total(allocation.plan.charges()) == 153 and allocation.gap == 0.0
}

test "a plug and a socket with the same curve share the tolerance evenly" {
  like_parts = """
    curve turned 10um=5 100um=2
    dimension pin from plug.a to plug.b nominal 8mm curve turned
    dimension bore from socket.a to socket.b nominal 8.1mm curve turned
    mate plug.a socket.a
    clearance fit from plug.b to socket.b min 20um
    """
  expect tolerances(like_parts) == [40, 40]
  expect tolerances("{like_parts}\nclearance pin from plug.a to plug.b max 8.025mm") == [25, 55]
}

test "a saving counts however large the costs are" {
  allocation = allocate(read_draft("""
    curve a 10um=1000000000 13um=1000000000 14um=999999999
    curve b 10um=1000000000 15um=1000000000 16um=999999998
    dimension a from p.a to p.b nominal 1mm curve a
    dimension b from p.b to p.c nominal 1mm curve b
    dimension c from p.c to p.d nominal 1mm curve b
    clearance all from p.a to p.d max 3.04mm
    """))

  // There's just room for the first to take its cheaper process along with one of the others.
  expect plans.total(allocation.plan.charges()) == 2_999_999_997 and allocation.gap == 0.0
}

test "like parts share a statistical clearance evenly where their curve is flat" {
  like_parts = """
    stacking statistical
    curve step 10um=5 19um=5 20um=1 100um=1
    dimension pin from plug.a to plug.b nominal 8mm curve step
    dimension bore from socket.a to socket.b nominal 8.1mm curve step
    mate plug.a socket.a
    clearance fit from plug.b to socket.b min 0um
    """

  // Two of 71 have squares that add up to 10,082, which would pass 100^2.
  expect tolerances(like_parts).sorted() == [70, 71]
}

// A row of dimensions under clearances that overlap. Their curves have flat stretches and equal
// slopes, so that many allocations tie. Every price has `overhead` added.
fn draft_with_ties(seed: Int, overhead: Int = 0, has_shifts: Bool = false) -> Draft {
  var rng = random.new(seed), text = if rng.chance(0.5) { "stacking statistical\n" } else { "" }
  for at in 0..2 {
    text.add(curve_with_ties(edit rng, "c{at}", :with_flats, overhead) + "\n")
  }

  size = 2 + rng.below(5)
  for at in 0..size {
    text.add("dimension d{at} from p.{at} to p.{at + 1} nominal 0um curve c{rng.below(2)}")
    if has_shifts and rng.chance(0.5) { text.add(" shift -{rng.below(20)}um {rng.below(20)}um") }
    text.add("\n")
  }

  for at in 0..1 + rng.below(3) {
    from = rng.below(size - 1)
    count = 2 + rng.below(size - from - 1)
    room = 5 * count + rng.below(40)
    text.add("clearance g{at} from p.{from} to p.{from + count} max {room}um\n")
    if has_shifts {
      text.add("clearance h{at} from p.{from + 1} to p.{size} min -{25 + room}um\n")
    }
  }

  read_draft(text)
}

// What the plan would cost with some tolerances changed, or none if that would break a rule.
fn cost_after(plan: Plan, changes: [(Int, Int)]) -> Cost? {
  var limits = copy plan.limits
  for (index, change) in changes {
    limits[index] = Span { low: limits[index].low - change, high: limits[index].high + change }
  }

  chains = refusals.chains_to_keep(plan.draft) catch _ { panic("the draft has a plan") }
  plans.total((try Plan.checked(plan.draft, chains, limits)).charges())
}

test "no room is left, and no chain could be evened out for free" (seed: Int) {
  plan = allocate(draft_with_ties(seed, has_shifts: each(false, true))).plan
  for index in 0..plan.limits.size { expect cost_after(plan, [(index, 1)]) is none }

  widths = plan.limits.map(limits => limits.high - limits.low)
  for chain in plan.chains {
    members = chain.filter_map(step => if step.link is :dimension(index) { index } else { none })
    for looser in members {
      for tighter in members {
        if widths[looser] <= widths[tighter] + 2 { continue }
        cost = cost_after(plan, [(looser, -1), (tighter, 1)]) else continue
        expect cost > plans.total(plan.charges())
      }
    }
  }
}

test "evening out doesn't give away a small saving on a large cost" {
  allocation = allocate(read_draft("""
    curve a 1um=1000000000 10mm=999999999.99
    curve b 1um=1000000000 10mm=1000000000
    dimension a from p.a to p.b nominal 0mm curve a
    dimension b from p.b to p.c nominal 0mm curve b
    clearance all from p.a to p.c max 10.001mm
    """))

  expect plans.total(allocation.plan.charges()) == 1_999_999_999.99 and allocation.gap == 0.0
}

test "a clearance's cost is right to four places among many large costs" {
  var text = "curve c 1um=1000000000 2um=999999999.9999\n"
  for at in 0..300 {
    text.add("dimension d{at} from p.{at} to p.{at + 1} nominal 0mm curve c\n")
  }

  // It holds every dimension to 1 µm, which costs each of them 0.0001 more.
  expense = allocate(read_draft("{text}clearance all from p.0 to p.300 max 300um")).expenses[0]
  expect expense.by_itself.amount.to_fixed(4) == "0.0300"
  expect expense.if_dropped.amount.to_fixed(4) == "0.0300"
}

type Overhead = Int where 0 <= it <= 999_999_900

test "a fixed cost on every curve changes no limit and no figure" (seed: Int, overhead: Overhead) {
  (effort, has_shifts) = (each(0, 1), each(false, true))
  plain = allocate(draft_with_ties(seed, 0, has_shifts), effort)
  dear = allocate(draft_with_ties(seed, overhead, has_shifts), effort)
  expect dear.plan.limits == plain.plan.limits
  expect dear.gap == plain.gap and dear.expenses == plain.expenses
}

test "a fixed cost on just one of two like curves changes no limit" {
  overhead = each(0, 7)
  expect tolerances("""
    curve plain 10um=5 19um=5 20um=1
    curve dear 10um={5 + overhead} 19um={5 + overhead} 20um={1 + overhead}
    dimension a from p.0 to p.1 nominal 0mm curve plain
    dimension b from p.1 to p.2 nominal 0mm curve dear
    clearance all from p.0 to p.2 max 30um
    """)
    == [10, 20]
}

test "the cost is the least on long, gentle slopes at any price" (seed: Int, price: Overhead) {
  // The cheap process is out of reach, so the price isn't just a fixed cost.
  var rng = random.new(seed), text = "clearance all from p.0 to p.2 max 1001um\n"
  falls = List.filled_by(2, _ => Cost.units(rng.below(20)))
  for at, fall in falls {
    text.add("curve c{at} 1um={Cost(price) + fall} 1000um={price} 1001um=0\n")
    text.add("dimension d{at} from p.{at} to p.{at + 1} nominal 0mm curve c{at}\n")
  }

  // The steeper one should get all of the room. Each of the two costs is rounded.
  least = Cost(2 * price) + min(falls[0], falls[1])
  expect plans.total(allocate(read_draft(text)).plan.charges()) <= least + 0.0001
}

test "no size moves for a looser tolerance that saves nothing" {
  plan = allocate(read_draft("""
    curve c 10um=2 20um=1 50um=1
    dimension pin from p.a to p.b nominal 0mm curve c shift -100um 100um
    clearance short from p.a to p.b max 15um
    """)).plan
  expect plan.limits == [Span { low: -25, high: 15 }]
}

test "a fit that gains nothing by shifting stays put, though another gains" {
  plan = allocate(read_draft("""
    curve c 10um=2 50um=1
    dimension a from p.0 to p.1 nominal 0mm curve c shift -9um 9um
    dimension b from p.1 to p.2 nominal 0mm curve c shift -9um 9um
    clearance both from p.0 to p.2 min -60um max 60um
    clearance first from p.0 to p.1 max 25um
    dimension other from q.0 to q.1 nominal 0mm curve c shift -9um 9um
    clearance other from q.0 to q.1 max 25um
    """)).plan
  expect plan.limits.map(limits => (limits.low, limits.high)) == [(-25, 25), (-35, 35), (-43, 25)]
}

test "shifts of a kilometer are exact, beside the widest frozen limits" {
  plan = allocate(read_draft("""
    stacking {each("worst-case", "statistical")}
    curve c 1um=2 10mm=1
    dimension a from p.0 to p.1 nominal 1000000mm curve c shift -1000000mm 1000000mm
    dimension b from p.1 to p.2 frozen -999000mm 999000mm
    clearance all from p.0 to p.2 min -1000000mm max 1000000mm
    clearance low from p.0 to p.1 min 0mm
    clearance high from p.0 to p.1 max 7mm
    """)).plan
  expect plan.limits[0] == Span { low: 0, high: 7000 }
}
