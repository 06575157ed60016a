import ./parsing { read_draft }

const connector = """
  curve turned 10um=5 40um=2
  dimension nose from plug.shoulder to plug.tip nominal 8mm curve turned
  dimension bore from socket.face to socket.floor frozen 8.19mm 8.21mm
  dimension cap from cap.a to cap.b frozen 1mm 1mm
  dimension cap-again from cap.b to cap.a frozen -1mm -1mm
  mate plug.shoulder socket.face
  """

fn reasons(more: Str) -> List<Text> {
  draft = read_draft("{connector}\n{more}")
  _ = chains_to_keep(draft) catch e {
    return e.all.map(refusal => "{refusal.clearance} {refusal.reason}")
  }

  []
}

test "every bad clearance is refused by name, and no good one" {
  expect reasons("""
    clearance typo from plug.tip to socket.flor min 0mm
    clearance good from plug.tip to socket.floor min 0.18mm max 0.22mm
    clearance apart from plug.tip to cap.a min 0mm
    clearance seat from plug.shoulder to socket.face min 0mm
    clearance twice from cap.a to cap.b min 0mm
    clearance snug from plug.tip to socket.floor max 0.219mm
    """)
    == [
      "typo has no dimension chain: no dimension or mate names socket.flor",
      "apart has no dimension chain: nothing joins plug.tip and cap.a",
      "seat has no dimension chain: plug.shoulder and socket.face touch",
      "twice has two competing chains: +cap, and -cap-again",
      "snug can't be kept: it must be at most 0.219 mm, but at their tightest, "
        + "-nose (plug.shoulder = socket.face) +bore give 0.180 to 0.220 mm",
    ]
}

test "statistical stacking keeps a clearance that worst-case stacking can't" {
  snug = "clearance snug from plug.tip to socket.floor min 0.185mm"
  expect reasons(snug).size == 1
  expect reasons("{snug}\nstacking statistical") == []
}

const shifting = """
  dimension lip from socket.floor to socket.lip nominal 1mm curve turned shift -5um 20um
  dimension pin from plug.shoulder to plug.pin nominal 9mm curve turned shift -30um 10um
  clearance fit from plug.pin to socket.lip
  """

test "a clearance is kept if its chain can shift far enough, either way" {
  // At their tightest they give 0.170 to 0.230 mm.
  expect reasons("{shifting} {each("min 220um", "max 215um", "min 190um max 250um")}") == []
  expect reasons("{shifting} {each("min 221um", "max 214um", "min 190um max 249um")}").size == 1
}

test "a refusal says how far the chain can shift" {
  expect reasons("{shifting} min 0.3mm") == [
    "fit can't be kept: it must be at least 0.300 mm, but at their tightest, "
      + "-pin (plug.shoulder = socket.face) +bore +lip give 0.170 to 0.230 mm, "
      + "which shifts can move by -0.015 to +0.050 mm",
  ]
}
