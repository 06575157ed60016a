import ./parsing { read_draft }

const connector = """
  curve turned 10um=5 40um=2
  dimension nose from plug.shoulder to plug.tip nominal 8mm curve turned
  dimension bore from socket.face to socket.floor frozen 8.19mm 8.21mm
  dimension cap from cap.a to cap.b frozen 1mm 1mm
  dimension cap-again from cap.b to cap.a frozen -1mm -1mm
  mate plug.shoulder socket.face
  """

fn reasons(more: Str) -> List<Text> {
  draft = read_draft("{connector}\n{more}")
  _ = chains_to_keep(draft) catch e {
    return e.all.map(refusal => "{refusal.clearance} {refusal.reason}")
  }

  []
}

test "every bad clearance is refused by name, and no good one" {
  expect reasons("""
    clearance typo from plug.tip to socket.flor min 0mm
    clearance good from plug.tip to socket.floor min 0.18mm max 0.22mm
    clearance apart from plug.tip to cap.a min 0mm
    clearance seat from plug.shoulder to socket.face min 0mm
    clearance twice from cap.a to cap.b min 0mm
    clearance snug from plug.tip to socket.floor max 0.219mm
    """)
    == [
      "typo has no dimension chain: no dimension or mate names socket.flor",
      "apart has no dimension chain: nothing joins plug.tip and cap.a",
      "seat has no dimension chain: plug.shoulder and socket.face touch",
      "twice has two competing chains: +cap, and -cap-again",
      "snug can't be kept: it must be at most 0.219 mm, but at their tightest, "
        + "-nose (plug.shoulder = socket.face) +bore give 0.180 to 0.220 mm",
    ]
}

test "statistical stacking keeps a clearance that worst-case stacking can't" {
  snug = "clearance snug from plug.tip to socket.floor min 0.185mm"
  expect reasons(snug).size == 1
  expect reasons("{snug}\nstacking statistical") == []
}
