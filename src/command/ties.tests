// How names settle ties in the limits and the shares.
import server/scenarios { CommandResult }
import ./sample_drafts { three_at_one_face }
import ./tool { run }

with scenarios

test "of two like parts, the later name gets the cheap process, whichever is written first" {
  input = """
    curve c 10um=5 19um=5 20um=1
    dimension pin from plug.left to plug.right nominal 4.5mm curve c
    dimension bore from socket.left to socket.right nominal 4.55mm curve c
    mate plug.left socket.left
    clearance slide from plug.right to socket.right min 20um
    """
  stdout = """
    Limits in mm, under worst-case stacking
    dimension  side      low   high  tolerance    cost
    pin        plug    4.480  4.520     ±0.020  1.0000
    bore       socket  4.540  4.560     ±0.010  5.0000

    Clearances in mm, checked with those limits
    clearance  required        at worst        chain
    slide      at least 0.020  0.020 to 0.080  -pin (plug.left = socket.left) +bore

    Shares of the cost
    side      cost  share
    plug    1.0000  16.7%
    socket  5.0000  83.3%
    total   6.0000
    That is the least possible cost.

    Clearances that are most expensive to keep
    clearance  saved if dropped  cost by itself
    slide                4.0000          4.0000

    """
  reversed_stdout = """
    Limits in mm, under worst-case stacking
    dimension  side      low   high  tolerance    cost
    bore       socket  4.540  4.560     ±0.010  5.0000
    pin        plug    4.480  4.520     ±0.020  1.0000

    Clearances in mm, checked with those limits
    clearance  required        at worst        chain
    slide      at least 0.020  0.020 to 0.080  -pin (plug.left = socket.left) +bore

    Shares of the cost
    side      cost  share
    socket  5.0000  83.3%
    plug    1.0000  16.7%
    total   6.0000
    That is the least possible cost.

    Clearances that are most expensive to keep
    clearance  saved if dropped  cost by itself
    slide                4.0000          4.0000

    """
  expect run(input) == CommandResult { stdout }
  expect run(input.lines().reversed().join("\n")) == CommandResult { stdout: reversed_stdout }
}

test "of two like parts, the later name gets a spare micrometer" {
  input = """
    curve c 10um=2 50um=1
    dimension pin from plug.face to plug.tip nominal 4.5mm curve c
    dimension bore from socket.face to socket.floor nominal 4.6mm curve c
    mate plug.face socket.face
    clearance gap from plug.tip to socket.floor min 39um
    """
  stdout = """
    Limits in mm, under worst-case stacking
    dimension  side      low   high  tolerance    cost
    pin        plug    4.469  4.531     ±0.031  1.4750
    bore       socket  4.570  4.630     ±0.030  1.5000

    Clearances in mm, checked with those limits
    clearance  required        at worst        chain
    gap        at least 0.039  0.039 to 0.161  -pin (plug.face = socket.face) +bore

    Shares of the cost
    side      cost  share
    plug    1.4750  49.6%
    socket  1.5000  50.4%
    total   2.9750
    That is the least possible cost.

    Clearances that are most expensive to keep
    clearance  saved if dropped  cost by itself
    gap                  0.9750          0.9750

    """
  expect run(input) == CommandResult { stdout }
}

test "of sides that tie, the first name gets the spare tenth of a percent" {
  stdout = """
    Limits in mm, under worst-case stacking
    dimension  side      low   high  tolerance    cost
    depth      socket  2.950  3.050     ±0.050  1.0000
    thickness  seal    0.950  1.050     ±0.050  1.0000
    nose       plug    1.950  2.050     ±0.050  1.0000

    Clearances in mm, checked with those limits
    clearance  required  at worst  chain

    Shares of the cost
    side      cost  share
    socket  1.0000  33.3%
    seal    1.0000  33.3%
    plug    1.0000  33.4%
    total   3.0000
    That is the least possible cost.

    No clearance adds to the cost.

    """
  expect run(three_at_one_face) == CommandResult { stdout }
}
