// The table that --inches adds.
import server/scenarios { CommandResult }
import ./tool { run, run_with }

with scenarios

test "--inches adds a table after the limits in mm" {
  input = """
    curve turned 10um=0.52 25um=0.24 50um=0.14
    dimension pin from plug.shoulder to plug.tip nominal 8mm curve turned
    dimension bore from socket.face to socket.floor nominal 8.18mm curve turned
    mate plug.shoulder socket.face
    clearance tip-gap from plug.tip to socket.floor min 50um max 0.3mm
    """
  stdout = """
    Limits in mm, under worst-case stacking
    dimension  side      low   high  tolerance    cost
    pin        plug    7.950  8.050     ±0.050  0.1400
    bore       socket  8.130  8.230     ±0.050  0.1400

    The same limits in inches
    dimension  side       low    high
    pin        plug    0.3130  0.3169
    bore       socket  0.3201  0.3240

    Clearances in mm, checked with those limits
    clearance  required        at worst        chain
    tip-gap    0.050 to 0.300  0.080 to 0.280  -pin (plug.shoulder = socket.face) +bore

    Shares of the cost
    side      cost  share
    plug    0.1400  50.0%
    socket  0.1400  50.0%
    total   0.2800
    That is the least possible cost.

    No clearance adds to the cost.

    """
  expect run(input, "--inches") == CommandResult { stdout }
}

test "a frozen dimension has a row in inches too" {
  input = """
    curve molded 30um=0.60 300um=0.06
    dimension recess from socket.face to socket.insulator frozen 6.223mm 6.477mm
    dimension nose from plug.shoulder to plug.insulator nominal 5.969mm curve molded
    mate plug.shoulder socket.face
    clearance air-gap from plug.insulator to socket.insulator min 0.127mm
    """
  stdout = """
    Limits in mm, under worst-case stacking
    dimension  side      low   high  tolerance    cost
    recess     socket  6.223  6.477     frozen
    nose       plug    5.842  6.096     ±0.127  0.4060

    The same limits in inches
    dimension  side       low    high
    recess     socket  0.2450  0.2550
    nose       plug    0.2300  0.2400

    Clearances in mm, checked with those limits
    clearance  required        at worst        chain
    air-gap    at least 0.127  0.127 to 0.635  -nose (plug.shoulder = socket.face) +recess

    Shares of the cost
    side      cost   share
    socket  0.0000    0.0%
    plug    0.4060  100.0%
    total   0.4060
    That is the least possible cost.

    Clearances that are most expensive to keep
    clearance  saved if dropped  cost by itself
    air-gap              0.3460          0.3460

    """
  expect run(input, "--inches") == CommandResult { stdout }
}

test "limits in inches round inward, and a row with no room for any says so" {
  input = """
    curve c 24um=1
    dimension pin from plug.a to plug.b nominal 8mm curve c
    dimension gauge from plug.a to plug.c frozen 1mm 1mm
    """

  // The pin's limits are 0.314016 and 0.315906 in, and the gauge is 0.039370 in.
  rows = """
    dimension  side      low     high
    pin        plug   0.3141   0.3159
    gauge      plug  mm only  mm only
    pin is tighter in inches than its curve covers.
    """
  expect run(input, "--inches").stdout.contains("inches\n{rows}\n\n")
}

test "frozen limits that are 2 µm apart have one size in inches, or none" {
  input = """
    curve turned 10um=0.52 24um=0.25
    dimension pin from plug.face to plug.tip nominal 8mm curve turned
    dimension gauge from plug.face to plug.mark frozen 1.001mm 1.003mm
    dimension key from plug.face to plug.key frozen 0.999mm 1.001mm
    """
  stdout = """
    Limits in mm, under worst-case stacking
    dimension  side    low   high  tolerance    cost
    pin        plug  7.976  8.024     ±0.024  0.2500
    gauge      plug  1.001  1.003     frozen
    key        plug  0.999  1.001     frozen

    The same limits in inches
    dimension  side      low     high
    pin        plug   0.3141   0.3159
    gauge      plug  mm only  mm only
    key        plug   0.0394   0.0394

    Clearances in mm, checked with those limits
    clearance  required  at worst  chain

    Shares of the cost
    side     cost   share
    plug   0.2500  100.0%
    total  0.2500
    That is the least possible cost.

    No clearance adds to the cost.

    """
  expect run(input, "--inches") == CommandResult { stdout }
}

test "negative inches have a minus sign, and zero has none" {
  input = """
    curve turned 10um=0.52 50um=0.14
    curve coarse 127um=0.05
    curve fine 5um=0.90 20um=0.30
    dimension undercut from plug.shoulder to plug.groove nominal -2.48mm curve turned
    dimension flush from plug.shoulder to plug.rim nominal -0.127mm curve coarse
    dimension proud from plug.shoulder to plug.insulator nominal 19um curve fine
    """
  stdout = """
    Limits in mm, under worst-case stacking
    dimension  side     low    high  tolerance    cost
    undercut   plug  -2.530  -2.430     ±0.050  0.1400
    flush      plug  -0.254   0.000     ±0.127  0.0500
    proud      plug  -0.001   0.039     ±0.020  0.3000

    The same limits in inches
    dimension  side      low     high
    undercut   plug  -0.0996  -0.0957
    flush      plug  -0.0100   0.0000
    proud      plug   0.0000   0.0015

    Clearances in mm, checked with those limits
    clearance  required  at worst  chain

    Shares of the cost
    side     cost   share
    plug   0.4900  100.0%
    total  0.4900
    That is the least possible cost.

    No clearance adds to the cost.

    """
  expect run(input, "--inches") == CommandResult { stdout }
}

test "a dimension that has shifted shows its shifted limits in inches" {
  input = """
    curve molded 30um=0.60 254um=0.04
    dimension pin from plug.left to plug.right frozen 12.573mm 12.7mm
    dimension bore from socket.left to socket.right nominal 12.7mm curve molded shift 0um 1mm
    mate plug.left socket.left
    clearance slide from plug.right to socket.right min 0.127mm max 0.508mm
    """
  stdout = """
    Limits in mm, under worst-case stacking
    dimension  side       low    high  tolerance    cost   shift
    pin        plug    12.573  12.700     frozen
    bore       socket  12.827  13.081     ±0.127  0.3575  +0.254

    The same limits in inches
    dimension  side       low    high
    pin        plug    0.4950  0.5000
    bore       socket  0.5050  0.5150

    Clearances in mm, checked with those limits
    clearance  required        at worst        chain
    slide      0.127 to 0.508  0.127 to 0.508  -pin (plug.left = socket.left) +bore

    Shares of the cost
    side      cost   share
    plug    0.0000    0.0%
    socket  0.3575  100.0%
    total   0.3575
    That is the least possible cost.

    Clearances that are most expensive to keep
    clearance  saved if dropped  cost by itself
    slide                0.3175          0.3175

    """
  expect run(input, "--inches") == CommandResult { stdout }
}

test "inches are given under statistical stacking" {
  input = """
    curve turned 10um=0.52 25um=0.24 50um=0.14
    dimension nose from plug.shoulder to plug.insulator nominal 1.98mm curve turned
    dimension pin from plug.insulator to plug.tip nominal 8mm curve turned
    dimension bore from socket.face to socket.floor frozen 10.033mm 10.287mm
    mate plug.shoulder socket.face
    clearance tip-gap from plug.tip to socket.floor min 20um
    """
  stdout = """
    Limits in mm, under statistical stacking
    dimension  side       low    high  tolerance    cost
    nose       plug     1.930   2.030     ±0.050  0.1400
    pin        plug     7.950   8.050     ±0.050  0.1400
    bore       socket  10.033  10.287     frozen

    The same limits in inches
    dimension  side       low    high
    nose       plug    0.0760  0.0799
    pin        plug    0.3130  0.3169
    bore       socket  0.3950  0.4050

    Clearances in mm, checked with those limits
    clearance  required        statistically   at worst         chain
    tip-gap    at least 0.020  0.034 to 0.326  -0.047 to 0.407  -pin -nose (plug.shoulder = socket.face) +bore

    Shares of the cost
    side      cost   share
    plug    0.2800  100.0%
    socket  0.0000    0.0%
    total   0.2800
    That is the least possible cost.

    No clearance adds to the cost.

    """
  expect run(input, "--inches --stacking statistical") == CommandResult { stdout }
}

test "long lengths line up in inches" {
  input = """
    curve turned 10um=0.52 50um=0.14
    dimension rail from rack.left to rack.right frozen 2540mm 2540.254mm
    dimension shell from plug.left to plug.right nominal 306mm curve turned
    """
  stdout = """
    Limits in mm, under worst-case stacking
    dimension  side       low      high  tolerance    cost
    rail       rack  2540.000  2540.254     frozen
    shell      plug   305.950   306.050     ±0.050  0.1400

    The same limits in inches
    dimension  side       low      high
    rail       rack  100.0000  100.0100
    shell      plug   12.0453   12.0492

    Clearances in mm, checked with those limits
    clearance  required  at worst  chain

    Shares of the cost
    side     cost   share
    rack   0.0000    0.0%
    plug   0.1400  100.0%
    total  0.1400
    That is the least possible cost.

    No clearance adds to the cost.

    """
  expect run_with("--inches -", input: input) == CommandResult { stdout }
}

test "a draft that's refused or can't be read gets the same answer with --inches" {
  input = """
    curve turned 10um=0.52 50um=0.14
    dimension pin from plug.shoulder to plug.tip nominal 8mm curve turned
    dimension bore from socket.face to socket.floor nominal 8mm curve turned
    mate plug.shoulder socket.face
    clearance tip-gap from plug.tip to socket.floor min 50um
    """
  result = run(input, "--inches")
  expect result.exit_code == 1 and result.stdout == "" and result.stderr.contains("tip-gap")
  for draft in [input, "", "curve c 1in=1"] { expect run(draft, "--inches") == run(draft) }

  expect run_with("missing --inches") == run_with("missing")
}

test "--help describes --inches" {
  expect run_with("--help").stdout.contains("--inches         also give the limits in inches")
}
