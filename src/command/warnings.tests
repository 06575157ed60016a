// Warnings of surfaces that only one mate names.
import server/scenarios { CommandResult }
import ./tool { failure, on_loop, run, warning }

with scenarios

const mistyped_mate = """
  dimension a from plug.0 to plug.1 frozen 8mm 8.1mm
  dimension b from socket.0 to socket.1 frozen 7mm 7.1mm
  mate plug.0 socket.0
  mate plug.1 socket.l
  """

test "a mistyped surface in a mate gets a warning, and the same report" {
  stdout = """
    Limits in mm, under worst-case stacking
    dimension  side      low   high  tolerance  cost
    a          plug    8.000  8.100     frozen
    b          socket  7.000  7.100     frozen

    Clearances in mm, checked with those limits
    clearance  required  at worst  chain

    Shares of the cost
    side      cost  share
    plug    0.0000      -
    socket  0.0000      -
    total   0.0000
    That is the least possible cost.

    No clearance adds to the cost.

    """
  expect run(mistyped_mate) == CommandResult { stdout, stderr: warning(4, "socket.l") }
}

test "warnings come in the order written, and only a surface's own place in a line counts" {
  input = """
    # cap.b is only named here, and as a curve, a dimension and a clearance.
    mate seal.z cap.b

    curve cap.b 10um=1
    dimension cap.b from plug.0 to plug.1 nominal 1mm curve cap.b
    mate socket.0 plug.1
    mate ring.0 plug.0
    mate ring.0 cap.a  # seal.z
    clearance cap.b from plug.0 to socket.0 min 0mm
    """
  expect run(input.replace("\n", each("\n", "\r\n", "\u{2028}"))).stderr
    == warning(2, "seal.z") + warning(2, "cap.b") + warning(8, "cap.a")
}

test "a draft that gets no report gets no warning" {
  expect run("{mistyped_mate}\nmate plug.1 socket.1")
    == failure(1, [on_loop("a", "plug.0", "plug.1"), on_loop("b", "socket.0", "socket.1")])
  expect run("{mistyped_mate}\nmate") == failure(2, ["line 5: expected: mate SURFACE SURFACE"])
  expect run("mate a.0 b.0") == failure(2, ["the draft has no dimensions"])
}
