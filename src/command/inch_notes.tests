// The notes under the table of inches, and the narrowing that they explain.
import server/scenarios { CommandResult }
import ./tool { run }

with scenarios

test "notes say where limits in inches are off the curve, or far dearer" {
  input = """
    curve fine 2um=1.4
    curve step 10um=5 19um=5 20um=1
    dimension pitch from plug.0 to plug.1 nominal 1.27mm curve fine
    dimension pin from plug.1 to plug.2 nominal 8mm curve step
    """
  stdout = """
    Limits in mm, under worst-case stacking
    dimension  side    low   high  tolerance    cost
    pitch      plug  1.268  1.272     ±0.002  1.4000
    pin        plug  7.980  8.020     ±0.020  1.0000

    The same limits in inches
    dimension  side     low    high
    pitch      plug  0.0500  0.0500
    pin        plug  0.3142  0.3157
    pitch is tighter in inches than its curve covers.
    pin costs 4.8000 in inches, and 1.0000 in mm.

    Clearances in mm, checked with those limits
    clearance  required  at worst  chain

    Shares of the cost
    side     cost   share
    plug   2.4000  100.0%
    total  2.4000
    That is the least possible cost.

    No clearance adds to the cost.

    """
  expect run(input, "--inches") == CommandResult { stdout }
}

test "just twice the cost gets no note, and nor does just the first point" {
  input = """
    curve twice 10um=2 19um=2 20um=1
    curve over 10um=2.0001 19um=2.0001 20um=1
    curve one 127um=1
    dimension lip from plug.0 to plug.1 nominal 1.27mm curve twice
    dimension rim from plug.1 to plug.2 nominal 1.27mm curve over
    dimension row from plug.2 to plug.3 nominal 2.54mm curve one
    dimension key from plug.3 to plug.4 nominal 2.541mm curve one
    """
  stdout = """
    Limits in mm, under worst-case stacking
    dimension  side    low   high  tolerance    cost
    lip        plug  1.250  1.290     ±0.020  1.0000
    rim        plug  1.250  1.290     ±0.020  1.0000
    row        plug  2.413  2.667     ±0.127  1.0000
    key        plug  2.414  2.668     ±0.127  1.0000

    The same limits in inches
    dimension  side     low    high
    lip        plug  0.0493  0.0507
    rim        plug  0.0493  0.0507
    row        plug  0.0950  0.1050
    key        plug  0.0951  0.1050
    rim costs 2.0001 in inches, and 1.0000 in mm.
    key is tighter in inches than its curve covers.

    Clearances in mm, checked with those limits
    clearance  required  at worst  chain

    Shares of the cost
    side     cost   share
    plug   4.0000  100.0%
    total  4.0000
    That is the least possible cost.

    No clearance adds to the cost.

    """
  expect run(input, "--inches") == CommandResult { stdout }
}

test "a note says why a dimension with room for inches is mm only" {
  input = """
    stacking statistical
    curve turned 5um=0.90 10um=0.52 25um=0.24 50um=0.14
    dimension depth from socket.0 to socket.1 nominal 8.7mm curve turned
    dimension a from plug.0 to plug.1 frozen 0.34mm 0.64mm
    dimension b from plug.1 to plug.2 frozen 0.62mm 1.12mm
    mate plug.0 socket.0
    clearance gap from plug.2 to socket.1 min 7.048mm max 7.632mm
    """
  stdout = """
    Limits in mm, under statistical stacking
    dimension  side      low   high  tolerance    cost
    depth      socket  8.684  8.716     ±0.016  0.4080
    a          plug    0.340  0.640     frozen
    b          plug    0.620  1.120     frozen

    The same limits in inches
    dimension  side        low     high
    depth      socket  mm only  mm only
    a          plug     0.0134   0.0251
    b          plug     0.0245   0.0440
    depth is narrowed in inches to keep a clearance.

    Clearances in mm, checked with those limits
    clearance  required        statistically   at worst        chain
    gap        7.048 to 7.632  7.048 to 7.632  6.924 to 7.756  -b -a (plug.0 = socket.0) +depth

    Shares of the cost
    side      cost   share
    socket  0.4080  100.0%
    plug    0.0000    0.0%
    total   0.4080
    That is the least possible cost.

    Clearances that are most expensive to keep
    clearance  saved if dropped  cost by itself
    gap                  0.2680          0.2680

    """
  expect run(input, "--inches") == CommandResult { stdout }
}

test "a frozen dimension keeps its inches if another can give up a step" {
  input = """
    stacking statistical
    curve turned 5um=0.90 10um=0.52 25um=0.24 50um=0.14
    dimension recess from socket.face to socket.step frozen 1.29mm 1.31mm
    dimension depth from socket.step to socket.floor nominal 5.4mm curve turned
    clearance reach from socket.face to socket.floor min 6.67mm max 6.73mm
    """
  stdout = """
    Limits in mm, under statistical stacking
    dimension  side      low   high  tolerance    cost
    recess     socket  1.290  1.310     frozen
    depth      socket  5.372  5.428     ±0.028  0.2280

    The same limits in inches
    dimension  side       low    high
    recess     socket  0.0508  0.0515
    depth      socket  0.2116  0.2137
    depth is narrowed in inches to keep a clearance.

    Clearances in mm, checked with those limits
    clearance  required        statistically   at worst        chain
    reach      6.670 to 6.730  6.670 to 6.730  6.662 to 6.738  +recess +depth

    Shares of the cost
    side      cost   share
    socket  0.2280  100.0%
    total   0.2280
    That is the least possible cost.

    Clearances that are most expensive to keep
    clearance  saved if dropped  cost by itself
    reach                0.0880          0.0880

    """
  expect run(input, "--inches") == CommandResult { stdout }
}

test "a frozen dimension keeps its inches if another has given up enough" {
  input = """
    stacking statistical
    curve turned 5um=0.90 10um=0.52 25um=0.24 50um=0.14
    dimension a from plug.0 to plug.1 frozen 4.2mm 4.6mm
    dimension b from plug.1 to plug.2 nominal 4.9mm curve turned
    dimension c from plug.2 to plug.3 frozen 8.39mm 8.41mm
    clearance g from plug.0 to plug.3 min 17.495mm max 17.905mm
    """
  stdout = """
    Limits in mm, under statistical stacking
    dimension  side    low   high  tolerance    cost
    a          plug  4.200  4.600     frozen
    b          plug  4.857  4.943     ±0.043  0.1680
    c          plug  8.390  8.410     frozen

    The same limits in inches
    dimension  side     low    high
    a          plug  0.1654  0.1811
    b          plug  0.1913  0.1945
    c          plug  0.3304  0.3311
    b is narrowed in inches to keep a clearance.

    Clearances in mm, checked with those limits
    clearance  required          statistically     at worst          chain
    g          17.495 to 17.905  17.495 to 17.905  17.447 to 17.953  +a +b +c

    Shares of the cost
    side     cost   share
    plug   0.1680  100.0%
    total  0.1680
    That is the least possible cost.

    Clearances that are most expensive to keep
    clearance  saved if dropped  cost by itself
    g                    0.0280          0.0280

    """
  expect run(input, "--inches") == CommandResult { stdout }
}

test "the note on narrowing comes before the one on cost" {
  input = """
    stacking statistical
    curve turned 10um=5 27um=5 28um=1
    dimension recess from socket.face to socket.step frozen 1.29mm 1.31mm
    dimension depth from socket.step to socket.floor nominal 5.4mm curve turned
    clearance reach from socket.face to socket.floor min 6.67mm max 6.73mm
    """
  stdout = """
    Limits in mm, under statistical stacking
    dimension  side      low   high  tolerance    cost
    recess     socket  1.290  1.310     frozen
    depth      socket  5.372  5.428     ±0.028  1.0000

    The same limits in inches
    dimension  side       low    high
    recess     socket  0.0508  0.0515
    depth      socket  0.2116  0.2137
    depth is narrowed in inches to keep a clearance.
    depth costs 5.0000 in inches, and 1.0000 in mm.

    Clearances in mm, checked with those limits
    clearance  required        statistically   at worst        chain
    reach      6.670 to 6.730  6.670 to 6.730  6.662 to 6.738  +recess +depth

    Shares of the cost
    side      cost   share
    socket  1.0000  100.0%
    total   1.0000
    That is the least possible cost.

    No clearance adds to the cost.

    """
  expect run(input, "--inches") == CommandResult { stdout }
}
