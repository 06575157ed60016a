// The clearances that are most expensive to keep, and what a search that's cut short says.
import server/scenarios { CommandResult }
import ./sample_drafts { small }
import ./tool { run }

with scenarios

test "a clearance that hides behind another still shows what it costs by itself" {
  input = """
    {small}
    clearance easy from plug.b to socket.b max 9mm
    clearance hidden from plug.b to socket.b min 47um
    clearance thick from socket.b to socket.c min 0.93mm
    """
  expect run(input).stdout.ends_with("""
    clearance  saved if dropped  cost by itself
    thick                1.0000          1.0000
    fit                  0.1000          2.6667
    hidden               0.0000          2.5667

    """)
}

test "two clearances may cost nothing by themselves, and much together" {
  input = """
    curve c 10um=2 25um=1 50um=0.6
    dimension pin from plug.face to plug.tip nominal 4.5mm curve c shift -100um 100um
    dimension depth from socket.face to socket.floor nominal 4.6mm curve c
    dimension contact from socket.face to socket.spring frozen 2.44mm 2.48mm
    mate plug.face socket.face
    clearance tip-gap from plug.tip to socket.floor min 50um
    clearance engagement from socket.spring to plug.tip min 2mm
    """
  stdout = """
    Limits in mm, under worst-case stacking
    dimension  side      low   high  tolerance    cost   shift
    pin        plug    4.480  4.524     ±0.022  1.2000  +0.002
    depth      socket  4.574  4.626     ±0.026  0.9840
    contact    socket  2.440  2.480     frozen

    Clearances in mm, checked with those limits
    clearance   required        at worst        chain
    tip-gap     at least 0.050  0.050 to 0.146  -pin (plug.face = socket.face) +depth
    engagement  at least 2.000  2.000 to 2.084  -contact (socket.face = plug.face) +pin

    Shares of the cost
    side      cost  share
    plug    1.2000  54.9%
    socket  0.9840  45.1%
    total   2.1840
    That is the least possible cost.

    Clearances that are most expensive to keep
    clearance   saved if dropped  cost by itself
    tip-gap               0.9840          0.0000
    engagement            0.9840          0.0000

    """
  expect run(input) == CommandResult { stdout }
}

test "clearances that stand in for each other may leave none to rank" {
  input = """
    curve c 10um=2 50um=1
    dimension pin from plug.a to plug.b nominal 1mm curve c shift -50um 50um
    clearance short from plug.a to plug.b max 1.03mm
    clearance short-too from plug.a to plug.b max 1.03mm
    clearance long from plug.a to plug.b min 0.97mm
    clearance long-too from plug.a to plug.b min 0.97mm
    """
  expect run(input).stdout.ends_with(
    "total  1.5000\nThat is the least possible cost.\n\nNo one clearance accounts for the cost.\n"
  )
}

test "a search that's cut short says how far from the least cost it may be" {
  // Only one of the two can afford the cheaper process, though a blend of them would seem to.
  input = """
    curve step 10um=5 19um=5 20um=1
    dimension a from p.a to p.b nominal 1mm curve step
    dimension b from p.b to p.c nominal 1mm curve step
    clearance c from p.a to p.c max 2.035mm
    """
  expect run(input, "--effort 0").stdout
    .contains("total  6.0000\nThat is at most 2.0000 above the least possible cost.")
  expect run(input, "--effort 0").stdout
    .ends_with("~4.0000         ~4.0000\nA figure marked ~ may be off by up to 2.0000.\n")
  expect run(input).stdout.contains("total  6.0000\nThat is the least possible cost.")
}

const pin_held_both_ways = """
  curve turned 5um=0.90 10um=0.52 25um=0.24 50um=0.14
  dimension pin from plug.0 to plug.tip nominal 8mm curve turned shift -100um 100um
  clearance reach from plug.0 to plug.tip min 7.99mm
  clearance fit from plug.0 to plug.tip max 8.01mm
  """

test "a clearance whose saving is unsettled is ranked, and marked" {
  head = """
    Limits in mm, under worst-case stacking
    dimension  side    low   high  tolerance    cost  shift
    pin        plug  7.990  8.010     ±0.010  0.5200  0.000

    Clearances in mm, checked with those limits
    clearance  required        at worst        chain
    reach      at least 7.990  7.990 to 8.010  +pin
    fit        at most 8.010   7.990 to 8.010  +pin

    Shares of the cost
    side     cost   share
    plug   0.5200  100.0%
    total  0.5200
    That is the least possible cost.

    Clearances that are most expensive to keep
    clearance  saved if dropped  cost by itself

    """
  usual = """
    reach                0.3800          0.0000
    fit                  0.3800          0.0000

    """
  hasty = """
    reach               ~0.0000          0.0000
    fit                 ~0.0000          0.0000
    A figure marked ~ may be off by up to 0.3800.

    """
  expect run(pin_held_both_ways) == CommandResult { stdout: head + usual }
  expect run(pin_held_both_ways, "--effort 0") == CommandResult { stdout: head + hasty }
}
