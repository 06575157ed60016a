import ./parsing { read_draft }
import ./refusals { chains_to_keep }

const connector = """
  curve turned 10um=5 40um=2
  dimension nose from plug.shoulder to plug.tip nominal 8mm curve turned
  dimension wall from socket.floor to socket.back frozen 0.99mm 1.005mm
  dimension body from socket.face to socket.back nominal 9.2mm curve turned
  dimension grip from plug.back to plug.shoulder nominal 5mm curve turned
  mate plug.shoulder socket.face
  clearance tip-gap from plug.tip to socket.floor min 0.145mm
  """

const good: List<(Int, Int)> = [(7980, 8020), (990, 1005), (9170, 9230), (4960, 5040)]

fn check(limits: [(Int, Int)]) -> Plan? {
  draft = read_draft(connector)
  Plan.checked(draft, chains_to_keep(draft), limits.map(((low, high)) => Span { low, high }))
}

fn is_rejected(index: Size, limits: (Int, Int)) -> Bool {
  var changed = copy good
  changed[index] = limits
  check(changed) is none
}

test "each side pays for its own dimensions" {
  plan = check(good) else panic("those limits just fit")
  expect total(plan.charges()) == 9
  expect shares(plan.charges()) == Map<Text, Cost>.of_pairs([("plug", 6), ("socket", 3)])
}

test "the check rejects limits that break a rule" {
  expect is_rejected(0, (7979, 8021))  // It misses the clearance by a micrometer.
  expect is_rejected(1, (991, 1004))  // Even tightening a frozen dimension changes it.
  expect is_rejected(3, (4959, 5041)) and is_rejected(3, (4991, 5009))  // These are off the curve.
  expect is_rejected(3, (4961, 5040))  // This moves the nominal.
  expect check(good[..3]) is none
}

test "the check lets a dimension shift just as far as its line allows" {
  draft =
    read_draft("curve c 5um=1\ndimension d from p.a to p.b nominal 0mm curve c shift -2um 3um")
  (low, high) = (each(-9..=0), each(1..=10))
  is_allowed = high - low == 10 and -7 <= low <= -2
  expect (Plan.checked(draft, [], [Span { low, high }]) is not none) == is_allowed
}
