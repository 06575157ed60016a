// Which sizes shift, and by how much.
import server/scenarios { CommandResult }
import ./sample_drafts { tug_of_war }
import ./tool { run }

with scenarios

test "a fit that's drafted at one basic size gets its clearance by shifting" {
  input = """
    curve ground 2um=1.40 5um=0.62 10um=0.35 20um=0.25
    curve turned 5um=0.90 10um=0.52 25um=0.24 50um=0.14
    dimension barrel from plug.left to plug.right nominal 4.6mm curve ground
    dimension bore from socket.left to socket.right nominal 4.6mm curve turned shift 0um 100um
    mate plug.left socket.left
    clearance slide from plug.right to socket.right min 10um max 80um
    """
  stdout = """
    Limits in mm, under worst-case stacking
    dimension  side      low   high  tolerance    cost   shift
    barrel     plug    4.590  4.610     ±0.010  0.3500
    bore       socket  4.620  4.670     ±0.025  0.2400  +0.045

    Clearances in mm, checked with those limits
    clearance  required        at worst        chain
    slide      0.010 to 0.080  0.010 to 0.080  -barrel (plug.left = socket.left) +bore

    Shares of the cost
    side      cost  share
    plug    0.3500  59.3%
    socket  0.2400  40.7%
    total   0.5900
    That is the least possible cost.

    Clearances that are most expensive to keep
    clearance  saved if dropped  cost by itself
    slide                0.2000          0.2000

    """
  expect run(input) == CommandResult { stdout }
}

test "a size moves as little as it must to keep a clearance" {
  expect run(tug_of_war.replace("max 1mm", "max 2mm")).stdout
    .contains("pin        plug  1.000  1.020     ±0.010  1.0000  +0.010\n")
}

test "a clearance across one dimension keeps its low limit at its basic size" {
  input = """
    curve ground 2um=1.40 5um=0.62 10um=0.35 20um=0.25
    curve turned 5um=0.90 10um=0.52 25um=0.24 50um=0.14
    dimension pin from plug.left to plug.right nominal 4.6mm curve ground shift -100um 0um
    dimension bore from socket.left to socket.right nominal 4.6mm curve turned shift 0um 100um
    mate plug.left socket.left
    clearance slide from plug.right to socket.right min 10um max 80um
    """
  guard = "clearance basic from socket.left to socket.right min 4.6mm"
  expect run(input).stdout.contains("""
    pin        plug    4.545  4.565     ±0.010  0.3500  -0.045
    bore       socket  4.575  4.625     ±0.025  0.2400   0.000
    """)
  expect run("{input}\n{guard}").stdout.contains("""
    pin        plug    4.570  4.590     ±0.010  0.3500  -0.020
    bore       socket  4.600  4.650     ±0.025  0.2400  +0.025
    """)
}

test "shifts and tolerances are chosen together under statistical stacking" {
  input = """
    curve turned 5um=0.90 10um=0.52 25um=0.24 50um=0.14
    dimension pin from plug.face to plug.tip nominal 4.5mm curve turned shift -15um 15um
    dimension depth from socket.face to socket.floor frozen 4.53mm 4.561mm
    mate plug.face socket.face
    clearance tip-gap from plug.tip to socket.floor min 20um max 120um
    """
  stdout = """
    Limits in mm, under statistical stacking
    dimension  side      low   high  tolerance    cost   shift
    pin        plug    4.448  4.522     ±0.037  0.1920  -0.015
    depth      socket  4.530  4.561     frozen

    Clearances in mm, checked with those limits
    clearance  required        statistically   at worst        chain
    tip-gap    0.020 to 0.120  0.020 to 0.101  0.008 to 0.113  -pin (plug.face = socket.face) +depth

    Shares of the cost
    side      cost   share
    plug    0.1920  100.0%
    socket  0.0000    0.0%
    total   0.1920
    That is the least possible cost.

    Clearances that are most expensive to keep
    clearance  saved if dropped  cost by itself
    tip-gap              0.0520          0.0520

    """
  expect run(input, "--stacking statistical") == CommandResult { stdout }
}

test "where shifts tie, the first name shifts least" {
  input = """
    curve ground 2um=1.40 5um=0.62 10um=0.35 20um=0.25
    curve turned 5um=0.90 10um=0.52 25um=0.24 50um=0.14
    dimension barrel from plug.left to plug.right nominal 4.6mm curve ground shift -0.05mm 0mm
    dimension bore from socket.left to socket.right nominal 4.6mm curve turned shift 0um +30um
    mate plug.left socket.left
    clearance slide from plug.right to socket.right min 10um max 80um
    """
  stdout = """
    Limits in mm, under worst-case stacking
    dimension  side      low   high  tolerance    cost   shift
    barrel     plug    4.575  4.595     ±0.010  0.3500  -0.015
    bore       socket  4.605  4.655     ±0.025  0.2400  +0.030

    Clearances in mm, checked with those limits
    clearance  required        at worst        chain
    slide      0.010 to 0.080  0.010 to 0.080  -barrel (plug.left = socket.left) +bore

    Shares of the cost
    side      cost  share
    plug    0.3500  59.3%
    socket  0.2400  40.7%
    total   0.5900
    That is the least possible cost.

    Clearances that are most expensive to keep
    clearance  saved if dropped  cost by itself
    slide                0.2000          0.2000

    """
  expect run(input) == CommandResult { stdout }
}

test "the shifts add up to the least, where one can serve two clearances" {
  input = """
    curve c 10um=2 20um=1
    dimension base from plug.face to plug.root nominal 1mm curve c shift -15um 0um
    dimension ground-pin from plug.root to plug.ground nominal 4mm curve c shift -20um 0um
    dimension signal-pin from plug.root to plug.signal nominal 3mm curve c shift -20um 0um
    dimension ground-well from socket.face to socket.ground frozen 5.07mm 5.1mm
    dimension signal-well from socket.face to socket.signal frozen 4.078mm 4.1mm
    mate plug.face socket.face
    clearance ground-gap from plug.ground to socket.ground min 50um
    clearance signal-gap from plug.signal to socket.signal min 50um
    """
  stdout = """
    Limits in mm, under worst-case stacking
    dimension    side      low   high  tolerance    cost   shift
    base         plug    0.968  1.008     ±0.020  1.0000  -0.012
    ground-pin   plug    3.972  4.012     ±0.020  1.0000  -0.008
    signal-pin   plug    2.980  3.020     ±0.020  1.0000   0.000
    ground-well  socket  5.070  5.100     frozen
    signal-well  socket  4.078  4.100     frozen

    Clearances in mm, checked with those limits
    clearance   required        at worst        chain
    ground-gap  at least 0.050  0.050 to 0.160  -ground-pin -base (plug.face = socket.face) +ground-well
    signal-gap  at least 0.050  0.050 to 0.152  -signal-pin -base (plug.face = socket.face) +signal-well

    Shares of the cost
    side      cost   share
    plug    3.0000  100.0%
    socket  0.0000    0.0%
    total   3.0000
    That is the least possible cost.

    No clearance adds to the cost.

    """
  expect run(input) == CommandResult { stdout }
}

test "a shift that saves nothing is printed as 0, and the limits stay as they were" {
  input = """
    curve c 10um=2 20um=1 50um=1
    dimension pin from plug.face to plug.tip nominal 4.5mm curve c shift -100um 100um
    dimension depth from socket.face to socket.floor frozen 4.58mm 4.62mm
    mate plug.face socket.face
    clearance tip-gap from plug.tip to socket.floor min 50um
    """
  stdout = """
    Limits in mm, under worst-case stacking
    dimension  side      low   high  tolerance    cost  shift
    pin        plug    4.470  4.530     ±0.030  1.0000  0.000
    depth      socket  4.580  4.620     frozen

    Clearances in mm, checked with those limits
    clearance  required        at worst        chain
    tip-gap    at least 0.050  0.050 to 0.150  -pin (plug.face = socket.face) +depth

    Shares of the cost
    side      cost   share
    plug    1.0000  100.0%
    socket  0.0000    0.0%
    total   1.0000
    That is the least possible cost.

    No clearance adds to the cost.

    """
  expect run(input) == CommandResult { stdout }
}

test "a shift that would raise the printed total isn't made, and the gap says so" {
  // With a shift, 5 and 10 would cost 0.000067 and 0, which prints as 0.0001. Without, 6 and 8 cost
  // 0.000033 and 0.000044, which both print as nothing.
  input = """
    curve a 1um=0.0002 7um=0
    curve b 1um=0.0002 10um=0
    dimension a from p.0 to p.1 nominal 0mm curve a shift -9um 9um
    dimension b from p.1 to p.2 nominal 0mm curve b
    clearance all from p.0 to p.2 max 14um
    clearance a from p.0 to p.1 min -6um
    """
  stdout = run(input).stdout
  expect stdout.contains("±0.006  0.0000  0.000\n") and stdout.contains("±0.008  0.0000\n")
  expect stdout.contains("total  0.0000\nThat is at most 0.0001 above the least possible cost.")
}
