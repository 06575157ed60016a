import ./parsing { read_draft }

fn tolerances(text: Str) -> List<Int> {
  allocate(read_draft(text)).plan.limits.map(limits => (limits.high - limits.low) / 2)
}

const pin_in_frozen_bore = """
  curve turned 10um=5 100um=2
  dimension pin from plug.a to plug.b nominal 8mm curve turned
  dimension bore from socket.a to socket.b frozen 8.07mm 8.13mm
  mate plug.a socket.a
  clearance fit from plug.b to socket.b
  """

test "a dimension gets all the room that a frozen one leaves, up to the nearer limit" {
  expect tolerances("{pin_in_frozen_bore} min 50um") == [20, 30]
  expect tolerances("{pin_in_frozen_bore} min 50um max 145um") == [15, 30]
  expect tolerances("{pin_in_frozen_bore} min 50um\nstacking statistical") == [40, 30]
}

test "a statistical tolerance is rounded down to a whole micrometer" {
  // The root of 49^2 - 30^2 is 38.7.
  expect tolerances("{pin_in_frozen_bore} min 51um\nstacking statistical") == [38, 30]
}

test "a dimension that nothing holds back gets the loosest tolerance on its curve" {
  expect tolerances("{pin_in_frozen_bore} max 1000000mm\nstacking statistical") == [100, 30]
  expect tolerances("curve c 5um=2 9um=1 20um=1\ndimension d from p.a to p.b nominal 1mm curve c")
    == [20]
}
