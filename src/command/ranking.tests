// The clearances that are most expensive to keep, and what a search that's cut short says.
import server/scenarios { CommandResult }
import ./sample_drafts { small }
import ./tool { run }

with scenarios

test "a clearance that hides behind another still shows what it costs by itself" {
  input = """
    {small}
    clearance easy from plug.b to socket.b max 9mm
    clearance hidden from plug.b to socket.b min 47um
    clearance thick from socket.b to socket.c min 0.93mm
    """
  expect run(input).stdout.ends_with("""
    clearance  saved if dropped  cost by itself
    thick                1.0000          1.0000
    fit                  0.1000          2.6667
    hidden               0.0000          2.5667

    """)
}

test "clearances are ranked by what they save, and one that costs nothing is left out" {
  input = """
    curve c 10um=2 50um=1
    dimension pin from plug.face to plug.tip nominal 4.5mm curve c
    dimension depth from socket.face to socket.floor frozen 4.58mm 4.62mm
    dimension wall from socket.floor to socket.back nominal 1mm curve c
    mate plug.face socket.face
    clearance easy from plug.tip to socket.floor max 1mm
    clearance creepage from plug.tip to socket.floor min 56um
    clearance tip-gap from plug.tip to socket.floor min 60um
    clearance solid from socket.floor to socket.back min 0.96mm
    """
  stdout = """
    Limits in mm, under worst-case stacking
    dimension  side      low   high  tolerance    cost
    pin        plug    4.480  4.520     ±0.020  1.7500
    depth      socket  4.580  4.620     frozen
    wall       socket  0.960  1.040     ±0.040  1.2500

    Clearances in mm, checked with those limits
    clearance  required        at worst        chain
    easy       at most 1.000   0.060 to 0.140  -pin (plug.face = socket.face) +depth
    creepage   at least 0.056  0.060 to 0.140  -pin (plug.face = socket.face) +depth
    tip-gap    at least 0.060  0.060 to 0.140  -pin (plug.face = socket.face) +depth
    solid      at least 0.960  0.960 to 1.040  +wall

    Shares of the cost
    side      cost  share
    plug    1.7500  58.3%
    socket  1.2500  41.7%
    total   3.0000
    That is the least possible cost.

    Clearances that are most expensive to keep
    clearance  saved if dropped  cost by itself
    solid                0.2500          0.2500
    tip-gap              0.1000          0.7500
    creepage             0.0000          0.6500

    """
  expect run(input) == CommandResult { stdout }
}

test "two clearances may cost nothing by themselves, and much together" {
  input = """
    curve c 10um=2 25um=1 50um=0.6
    dimension pin from plug.face to plug.tip nominal 4.5mm curve c shift -100um 100um
    dimension depth from socket.face to socket.floor nominal 4.6mm curve c
    dimension contact from socket.face to socket.spring frozen 2.44mm 2.48mm
    mate plug.face socket.face
    clearance tip-gap from plug.tip to socket.floor min 50um
    clearance engagement from socket.spring to plug.tip min 2mm
    """
  stdout = """
    Limits in mm, under worst-case stacking
    dimension  side      low   high  tolerance    cost   shift
    pin        plug    4.480  4.524     ±0.022  1.2000  +0.002
    depth      socket  4.574  4.626     ±0.026  0.9840
    contact    socket  2.440  2.480     frozen

    Clearances in mm, checked with those limits
    clearance   required        at worst        chain
    tip-gap     at least 0.050  0.050 to 0.146  -pin (plug.face = socket.face) +depth
    engagement  at least 2.000  2.000 to 2.084  -contact (socket.face = plug.face) +pin

    Shares of the cost
    side      cost  share
    plug    1.2000  54.9%
    socket  0.9840  45.1%
    total   2.1840
    That is the least possible cost.

    Clearances that are most expensive to keep
    clearance   saved if dropped  cost by itself
    tip-gap               0.9840          0.0000
    engagement            0.9840          0.0000

    """
  expect run(input) == CommandResult { stdout }
}

test "clearances that stand in for each other may leave none to rank" {
  input = """
    curve c 10um=2 50um=1
    dimension pin from plug.a to plug.b nominal 1mm curve c shift -50um 50um
    clearance short from plug.a to plug.b max 1.03mm
    clearance short-too from plug.a to plug.b max 1.03mm
    clearance long from plug.a to plug.b min 0.97mm
    clearance long-too from plug.a to plug.b min 0.97mm
    """
  expect run(input).stdout.ends_with(
    "total  1.5000\nThat is the least possible cost.\n\nNo one clearance accounts for the cost.\n"
  )
}

test "clearances that stand in for each other may do so across a mate" {
  input = """
    curve c 10um=2 50um=1
    dimension pin from plug.face to plug.tip nominal 4.5mm curve c shift -50um 50um
    dimension depth from socket.face to socket.floor frozen 4.58mm 4.62mm
    mate plug.face socket.face
    clearance tip-gap from plug.tip to socket.floor min 50um
    clearance short from plug.face to plug.tip max 4.53mm
    clearance play from plug.tip to socket.floor max 150um
    clearance long from plug.face to plug.tip min 4.47mm
    """
  stdout = """
    Limits in mm, under worst-case stacking
    dimension  side      low   high  tolerance    cost  shift
    pin        plug    4.470  4.530     ±0.030  1.5000  0.000
    depth      socket  4.580  4.620     frozen

    Clearances in mm, checked with those limits
    clearance  required        at worst        chain
    tip-gap    at least 0.050  0.050 to 0.150  -pin (plug.face = socket.face) +depth
    short      at most 4.530   4.470 to 4.530  +pin
    play       at most 0.150   0.050 to 0.150  -pin (plug.face = socket.face) +depth
    long       at least 4.470  4.470 to 4.530  +pin

    Shares of the cost
    side      cost   share
    plug    1.5000  100.0%
    socket  0.0000    0.0%
    total   1.5000
    That is the least possible cost.

    No one clearance accounts for the cost.

    """
  expect run(input) == CommandResult { stdout }
}

test "a search that's cut short says how far from the least cost it may be" {
  // Only one of the two can afford the cheaper process, though a blend of them would seem to.
  input = """
    curve step 10um=5 19um=5 20um=1
    dimension a from p.a to p.b nominal 1mm curve step
    dimension b from p.b to p.c nominal 1mm curve step
    clearance c from p.a to p.c max 2.035mm
    """
  expect run(input, "--effort 0").stdout
    .contains("total  6.0000\nThat is at most 2.0000 above the least possible cost.")
  expect run(input, "--effort 0").stdout
    .ends_with("~4.0000         ~4.0000\nA figure marked ~ may be off by up to 2.0000.\n")
  expect run(input).stdout.contains("total  6.0000\nThat is the least possible cost.")
}

test "with no effort, the report has its gap and marks both figures" {
  input = """
    curve step 10um=5 19um=5 20um=1
    dimension pin from plug.left to plug.right nominal 4.5mm curve step
    dimension bore from socket.left to socket.right nominal 4.555mm curve step
    mate plug.left socket.left
    clearance slide from plug.right to socket.right min 20um
    """
  stdout = """
    Limits in mm, under worst-case stacking
    dimension  side      low   high  tolerance    cost
    pin        plug    4.480  4.520     ±0.020  1.0000
    bore       socket  4.540  4.570     ±0.015  5.0000

    Clearances in mm, checked with those limits
    clearance  required        at worst        chain
    slide      at least 0.020  0.020 to 0.090  -pin (plug.left = socket.left) +bore

    Shares of the cost
    side      cost  share
    plug    1.0000  16.7%
    socket  5.0000  83.3%
    total   6.0000
    That is at most 2.0000 above the least possible cost. A larger --effort searches longer.

    Clearances that are most expensive to keep
    clearance  saved if dropped  cost by itself
    slide               ~4.0000         ~4.0000
    A figure marked ~ may be off by up to 2.0000.

    """
  expect run(input, "--effort 0") == CommandResult { stdout }
}

const pin_held_both_ways = """
  curve turned 5um=0.90 10um=0.52 25um=0.24 50um=0.14
  dimension pin from plug.0 to plug.tip nominal 8mm curve turned shift -100um 100um
  clearance reach from plug.0 to plug.tip min 7.99mm
  clearance fit from plug.0 to plug.tip max 8.01mm
  """

test "a clearance whose saving is unsettled is ranked, and marked" {
  head = """
    Limits in mm, under worst-case stacking
    dimension  side    low   high  tolerance    cost  shift
    pin        plug  7.990  8.010     ±0.010  0.5200  0.000

    Clearances in mm, checked with those limits
    clearance  required        at worst        chain
    reach      at least 7.990  7.990 to 8.010  +pin
    fit        at most 8.010   7.990 to 8.010  +pin

    Shares of the cost
    side     cost   share
    plug   0.5200  100.0%
    total  0.5200
    That is the least possible cost.

    Clearances that are most expensive to keep
    clearance  saved if dropped  cost by itself

    """
  usual = """
    reach                0.3800          0.0000
    fit                  0.3800          0.0000

    """
  hasty = """
    reach               ~0.0000          0.0000
    fit                 ~0.0000          0.0000
    A figure marked ~ may be off by up to 0.3800.

    """
  expect run(pin_held_both_ways) == CommandResult { stdout: head + usual }
  expect run(pin_held_both_ways, "--effort 0") == CommandResult { stdout: head + hasty }
}
