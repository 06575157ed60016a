// These tests run the real main on a simulated machine.
import server/scenarios { CommandResult, start_command }
import ./command/sample_drafts { small }
import ./command/tool { failure, run, run_with }

with scenarios

fn run_beside_small(arguments: Str) -> CommandResult {
  run_with(arguments, files: [("small", small)])
}

test "prints the whole report" {
  stdout = """
    Limits in mm, under worst-case stacking
    dimension  side      low   high  tolerance    cost
    pin        plug    7.980  8.020     ±0.020  4.6667
    grip       plug    4.900  5.100     ±0.100  2.0000
    bore       socket  8.070  8.130     frozen
    wall       socket  0.900  1.100     ±0.100  2.0000

    Clearances in mm, checked with those limits
    clearance  required        at worst        chain
    fit        at least 0.050  0.050 to 0.150  -pin (plug.a = socket.a) +bore

    Shares of the cost
    side      cost  share
    plug    6.6667  76.9%
    socket  2.0000  23.1%
    total   8.6667
    That is the least possible cost.

    Clearances that are most expensive to keep
    clearance  saved if dropped  cost by itself
    fit                  2.6667          2.6667

    """
  expect run_beside_small("small") == CommandResult { stdout }
  expect run(small) == CommandResult { stdout }
}

test "the option overrides the draft's stacking" {
  stdout = run_beside_small("small --stacking statistical").stdout
  expect stdout.contains("pin        plug    7.960  8.040")
  expect stdout.contains("at least 0.050  0.050 to 0.150  0.030 to 0.170")
  expect run("{small}\nstacking statistical", "--stacking worst-case") == run_beside_small("small")
}

test "a draft with only frozen dimensions is checked, and costs nothing" {
  input = "dimension d from p.a to p.b frozen 1mm 2mm\nclearance c from p.a to p.b min 1mm"
  expect run(input).stdout.contains("p      0.0000      -\ntotal  0.0000\n")
  expect run("{input} max 1.999mm").exit_code == 1
}

test "a low limit may be negative, and a clearance across a wall guards it" {
  input = """
    curve molded 10um=2 510um=1
    dimension wall from plug.inside to plug.outside nominal 0.1mm curve molded
    dimension offset from plug.face to plug.rim nominal 0.1mm curve molded
    clearance solid from plug.inside to plug.outside min 40um
    """
  stdout = """
    Limits in mm, under worst-case stacking
    dimension  side     low   high  tolerance    cost
    wall       plug   0.040  0.160     ±0.060  1.9000
    offset     plug  -0.410  0.610     ±0.510  1.0000

    Clearances in mm, checked with those limits
    clearance  required        at worst        chain
    solid      at least 0.040  0.040 to 0.160  +wall

    Shares of the cost
    side     cost   share
    plug   2.9000  100.0%
    total  2.9000
    That is the least possible cost.

    Clearances that are most expensive to keep
    clearance  saved if dropped  cost by itself
    solid                0.9000          0.9000

    """
  expect run(input) == CommandResult { stdout }
}

test "input that can't be read ends with 2" {
  expect run_with("x") == failure(2, ["x: no such file or folder"])
  expect run("# Nothing yet") == failure(2, ["the draft has no dimensions"])
  expect run("\nmate") == failure(2, ["line 2: expected: mate SURFACE SURFACE"])
  expect run_with("latin", files: [("latin", [u8(0xb5)])])
    == failure(2, ["the draft isn't UTF-8 text"])
  expect run_beside_small("small --stacking rss").exit_code == 2
}

test "a reader that goes away ends the tool with 141" {
  scenarios.run(main, autostart: false, files: [("small", small)], () => {
    process = start_command("small")
    process.close_output()
    expect process.wait_for_exit(1m) == 141
  })
}

test "--inches adds a table after the limits in mm" {
  input = """
    curve turned 10um=0.52 25um=0.24 50um=0.14
    dimension pin from plug.shoulder to plug.tip nominal 8mm curve turned
    dimension bore from socket.face to socket.floor nominal 8.18mm curve turned
    mate plug.shoulder socket.face
    clearance tip-gap from plug.tip to socket.floor min 50um max 0.3mm
    """
  stdout = """
    Limits in mm, under worst-case stacking
    dimension  side      low   high  tolerance    cost
    pin        plug    7.950  8.050     ±0.050  0.1400
    bore       socket  8.130  8.230     ±0.050  0.1400

    The same limits in inches
    dimension  side       low    high
    pin        plug    0.3130  0.3169
    bore       socket  0.3201  0.3240

    Clearances in mm, checked with those limits
    clearance  required        at worst        chain
    tip-gap    0.050 to 0.300  0.080 to 0.280  -pin (plug.shoulder = socket.face) +bore

    Shares of the cost
    side      cost  share
    plug    0.1400  50.0%
    socket  0.1400  50.0%
    total   0.2800
    That is the least possible cost.

    No clearance adds to the cost.

    """
  expect run(input, "--inches") == CommandResult { stdout }
}

test "a frozen dimension has a row in inches too" {
  input = """
    curve molded 30um=0.60 300um=0.06
    dimension recess from socket.face to socket.insulator frozen 6.223mm 6.477mm
    dimension nose from plug.shoulder to plug.insulator nominal 5.969mm curve molded
    mate plug.shoulder socket.face
    clearance air-gap from plug.insulator to socket.insulator min 0.127mm
    """
  stdout = """
    Limits in mm, under worst-case stacking
    dimension  side      low   high  tolerance    cost
    recess     socket  6.223  6.477     frozen
    nose       plug    5.842  6.096     ±0.127  0.4060

    The same limits in inches
    dimension  side       low    high
    recess     socket  0.2450  0.2550
    nose       plug    0.2300  0.2400

    Clearances in mm, checked with those limits
    clearance  required        at worst        chain
    air-gap    at least 0.127  0.127 to 0.635  -nose (plug.shoulder = socket.face) +recess

    Shares of the cost
    side      cost   share
    socket  0.0000    0.0%
    plug    0.4060  100.0%
    total   0.4060
    That is the least possible cost.

    Clearances that are most expensive to keep
    clearance  saved if dropped  cost by itself
    air-gap              0.3460          0.3460

    """
  expect run(input, "--inches") == CommandResult { stdout }
}

test "negative inches have a minus sign, and zero has none" {
  input = """
    curve turned 10um=0.52 50um=0.14
    curve coarse 127um=0.05
    curve fine 5um=0.90 20um=0.30
    dimension undercut from plug.shoulder to plug.groove nominal -2.48mm curve turned
    dimension flush from plug.shoulder to plug.rim nominal -0.127mm curve coarse
    dimension proud from plug.shoulder to plug.insulator nominal 19um curve fine
    """
  stdout = """
    Limits in mm, under worst-case stacking
    dimension  side     low    high  tolerance    cost
    undercut   plug  -2.530  -2.430     ±0.050  0.1400
    flush      plug  -0.254   0.000     ±0.127  0.0500
    proud      plug  -0.001   0.039     ±0.020  0.3000

    The same limits in inches
    dimension  side      low     high
    undercut   plug  -0.0996  -0.0957
    flush      plug  -0.0100   0.0000
    proud      plug   0.0000   0.0015

    Clearances in mm, checked with those limits
    clearance  required  at worst  chain

    Shares of the cost
    side     cost   share
    plug   0.4900  100.0%
    total  0.4900
    That is the least possible cost.

    No clearance adds to the cost.

    """
  expect run(input, "--inches") == CommandResult { stdout }
}

test "a dimension that has shifted shows its shifted limits in inches" {
  input = """
    curve molded 30um=0.60 254um=0.04
    dimension pin from plug.left to plug.right frozen 12.573mm 12.7mm
    dimension bore from socket.left to socket.right nominal 12.7mm curve molded shift 0um 1mm
    mate plug.left socket.left
    clearance slide from plug.right to socket.right min 0.127mm max 0.508mm
    """
  stdout = """
    Limits in mm, under worst-case stacking
    dimension  side       low    high  tolerance    cost   shift
    pin        plug    12.573  12.700     frozen
    bore       socket  12.827  13.081     ±0.127  0.3575  +0.254

    The same limits in inches
    dimension  side       low    high
    pin        plug    0.4950  0.5000
    bore       socket  0.5050  0.5150

    Clearances in mm, checked with those limits
    clearance  required        at worst        chain
    slide      0.127 to 0.508  0.127 to 0.508  -pin (plug.left = socket.left) +bore

    Shares of the cost
    side      cost   share
    plug    0.0000    0.0%
    socket  0.3575  100.0%
    total   0.3575
    That is the least possible cost.

    Clearances that are most expensive to keep
    clearance  saved if dropped  cost by itself
    slide                0.3175          0.3175

    """
  expect run(input, "--inches") == CommandResult { stdout }
}

test "inches are given under statistical stacking" {
  input = """
    curve turned 10um=0.52 25um=0.24 50um=0.14
    dimension nose from plug.shoulder to plug.insulator nominal 1.98mm curve turned
    dimension pin from plug.insulator to plug.tip nominal 8mm curve turned
    dimension bore from socket.face to socket.floor frozen 10.033mm 10.287mm
    mate plug.shoulder socket.face
    clearance tip-gap from plug.tip to socket.floor min 20um
    """
  stdout = """
    Limits in mm, under statistical stacking
    dimension  side       low    high  tolerance    cost
    nose       plug     1.930   2.030     ±0.050  0.1400
    pin        plug     7.950   8.050     ±0.050  0.1400
    bore       socket  10.033  10.287     frozen

    The same limits in inches
    dimension  side       low    high
    nose       plug    0.0760  0.0799
    pin        plug    0.3130  0.3169
    bore       socket  0.3950  0.4050

    Clearances in mm, checked with those limits
    clearance  required        statistically   at worst         chain
    tip-gap    at least 0.020  0.034 to 0.326  -0.047 to 0.407  -pin -nose (plug.shoulder = socket.face) +bore

    Shares of the cost
    side      cost   share
    plug    0.2800  100.0%
    socket  0.0000    0.0%
    total   0.2800
    That is the least possible cost.

    No clearance adds to the cost.

    """
  expect run(input, "--inches --stacking statistical") == CommandResult { stdout }
}

test "long lengths line up in inches" {
  input = """
    curve turned 10um=0.52 50um=0.14
    dimension rail from rack.left to rack.right frozen 2540mm 2540.254mm
    dimension shell from plug.left to plug.right nominal 306mm curve turned
    """
  stdout = """
    Limits in mm, under worst-case stacking
    dimension  side       low      high  tolerance    cost
    rail       rack  2540.000  2540.254     frozen
    shell      plug   305.950   306.050     ±0.050  0.1400

    The same limits in inches
    dimension  side       low      high
    rail       rack  100.0000  100.0100
    shell      plug   12.0453   12.0492

    Clearances in mm, checked with those limits
    clearance  required  at worst  chain

    Shares of the cost
    side     cost   share
    rack   0.0000    0.0%
    plug   0.1400  100.0%
    total  0.1400
    That is the least possible cost.

    No clearance adds to the cost.

    """
  expect run_with("--inches -", input: input) == CommandResult { stdout }
}

test "a draft that's refused or can't be read gets the same answer with --inches" {
  input = """
    curve turned 10um=0.52 50um=0.14
    dimension pin from plug.shoulder to plug.tip nominal 8mm curve turned
    dimension bore from socket.face to socket.floor nominal 8mm curve turned
    mate plug.shoulder socket.face
    clearance tip-gap from plug.tip to socket.floor min 50um
    """
  result = run(input, "--inches")
  expect result.exit_code == 1 and result.stdout == "" and result.stderr.contains("tip-gap")
  for draft in [input, "", "curve c 1in=1"] { expect run(draft, "--inches") == run(draft) }

  expect run_with("missing --inches") == run_with("missing")
}

test "limits in inches round inward, and a row with no room for any says so" {
  input = """
    curve c 24um=1
    dimension pin from plug.a to plug.b nominal 8mm curve c
    dimension gauge from plug.a to plug.c frozen 1mm 1mm
    """

  // The pin's limits are 0.314016 and 0.315906 in, and the gauge is 0.039370 in.
  rows = """
    dimension  side      low     high
    pin        plug   0.3141   0.3159
    gauge      plug  mm only  mm only
    pin is tighter in inches than its curve covers.
    """
  expect run(input, "--inches").stdout.contains("inches\n{rows}\n\n")
}

test "notes say where limits in inches are off the curve, or far dearer" {
  input = """
    curve fine 2um=1.4
    curve step 10um=5 19um=5 20um=1
    dimension pitch from plug.0 to plug.1 nominal 1.27mm curve fine
    dimension pin from plug.1 to plug.2 nominal 8mm curve step
    """
  stdout = """
    Limits in mm, under worst-case stacking
    dimension  side    low   high  tolerance    cost
    pitch      plug  1.268  1.272     ±0.002  1.4000
    pin        plug  7.980  8.020     ±0.020  1.0000

    The same limits in inches
    dimension  side     low    high
    pitch      plug  0.0500  0.0500
    pin        plug  0.3142  0.3157
    pitch is tighter in inches than its curve covers.
    pin costs 4.8000 in inches, and 1.0000 in mm.

    Clearances in mm, checked with those limits
    clearance  required  at worst  chain

    Shares of the cost
    side     cost   share
    plug   2.4000  100.0%
    total  2.4000
    That is the least possible cost.

    No clearance adds to the cost.

    """
  expect run(input, "--inches") == CommandResult { stdout }
}

test "just twice the cost gets no note, and nor does just the first point" {
  input = """
    curve twice 10um=2 19um=2 20um=1
    curve over 10um=2.0001 19um=2.0001 20um=1
    curve one 127um=1
    dimension lip from plug.0 to plug.1 nominal 1.27mm curve twice
    dimension rim from plug.1 to plug.2 nominal 1.27mm curve over
    dimension row from plug.2 to plug.3 nominal 2.54mm curve one
    dimension key from plug.3 to plug.4 nominal 2.541mm curve one
    """
  stdout = """
    Limits in mm, under worst-case stacking
    dimension  side    low   high  tolerance    cost
    lip        plug  1.250  1.290     ±0.020  1.0000
    rim        plug  1.250  1.290     ±0.020  1.0000
    row        plug  2.413  2.667     ±0.127  1.0000
    key        plug  2.414  2.668     ±0.127  1.0000

    The same limits in inches
    dimension  side     low    high
    lip        plug  0.0493  0.0507
    rim        plug  0.0493  0.0507
    row        plug  0.0950  0.1050
    key        plug  0.0951  0.1050
    rim costs 2.0001 in inches, and 1.0000 in mm.
    key is tighter in inches than its curve covers.

    Clearances in mm, checked with those limits
    clearance  required  at worst  chain

    Shares of the cost
    side     cost   share
    plug   4.0000  100.0%
    total  4.0000
    That is the least possible cost.

    No clearance adds to the cost.

    """
  expect run(input, "--inches") == CommandResult { stdout }
}

test "a note says why a dimension with room for inches is mm only" {
  input = """
    stacking statistical
    curve turned 5um=0.90 10um=0.52 25um=0.24 50um=0.14
    dimension depth from socket.0 to socket.1 nominal 8.7mm curve turned
    dimension a from plug.0 to plug.1 frozen 0.34mm 0.64mm
    dimension b from plug.1 to plug.2 frozen 0.62mm 1.12mm
    mate plug.0 socket.0
    clearance gap from plug.2 to socket.1 min 7.048mm max 7.632mm
    """
  stdout = """
    Limits in mm, under statistical stacking
    dimension  side      low   high  tolerance    cost
    depth      socket  8.684  8.716     ±0.016  0.4080
    a          plug    0.340  0.640     frozen
    b          plug    0.620  1.120     frozen

    The same limits in inches
    dimension  side        low     high
    depth      socket  mm only  mm only
    a          plug     0.0134   0.0251
    b          plug     0.0245   0.0440
    depth is narrowed in inches to keep a clearance.

    Clearances in mm, checked with those limits
    clearance  required        statistically   at worst        chain
    gap        7.048 to 7.632  7.048 to 7.632  6.924 to 7.756  -b -a (plug.0 = socket.0) +depth

    Shares of the cost
    side      cost   share
    socket  0.4080  100.0%
    plug    0.0000    0.0%
    total   0.4080
    That is the least possible cost.

    Clearances that are most expensive to keep
    clearance  saved if dropped  cost by itself
    gap                  0.2680          0.2680

    """
  expect run(input, "--inches") == CommandResult { stdout }
}

test "a frozen dimension keeps its inches if another can give up a step" {
  input = """
    stacking statistical
    curve turned 5um=0.90 10um=0.52 25um=0.24 50um=0.14
    dimension recess from socket.face to socket.step frozen 1.29mm 1.31mm
    dimension depth from socket.step to socket.floor nominal 5.4mm curve turned
    clearance reach from socket.face to socket.floor min 6.67mm max 6.73mm
    """
  stdout = """
    Limits in mm, under statistical stacking
    dimension  side      low   high  tolerance    cost
    recess     socket  1.290  1.310     frozen
    depth      socket  5.372  5.428     ±0.028  0.2280

    The same limits in inches
    dimension  side       low    high
    recess     socket  0.0508  0.0515
    depth      socket  0.2116  0.2137
    depth is narrowed in inches to keep a clearance.

    Clearances in mm, checked with those limits
    clearance  required        statistically   at worst        chain
    reach      6.670 to 6.730  6.670 to 6.730  6.662 to 6.738  +recess +depth

    Shares of the cost
    side      cost   share
    socket  0.2280  100.0%
    total   0.2280
    That is the least possible cost.

    Clearances that are most expensive to keep
    clearance  saved if dropped  cost by itself
    reach                0.0880          0.0880

    """
  expect run(input, "--inches") == CommandResult { stdout }
}

test "a frozen dimension keeps its inches if another has given up enough" {
  input = """
    stacking statistical
    curve turned 5um=0.90 10um=0.52 25um=0.24 50um=0.14
    dimension a from plug.0 to plug.1 frozen 4.2mm 4.6mm
    dimension b from plug.1 to plug.2 nominal 4.9mm curve turned
    dimension c from plug.2 to plug.3 frozen 8.39mm 8.41mm
    clearance g from plug.0 to plug.3 min 17.495mm max 17.905mm
    """
  stdout = """
    Limits in mm, under statistical stacking
    dimension  side    low   high  tolerance    cost
    a          plug  4.200  4.600     frozen
    b          plug  4.857  4.943     ±0.043  0.1680
    c          plug  8.390  8.410     frozen

    The same limits in inches
    dimension  side     low    high
    a          plug  0.1654  0.1811
    b          plug  0.1913  0.1945
    c          plug  0.3304  0.3311
    b is narrowed in inches to keep a clearance.

    Clearances in mm, checked with those limits
    clearance  required          statistically     at worst          chain
    g          17.495 to 17.905  17.495 to 17.905  17.447 to 17.953  +a +b +c

    Shares of the cost
    side     cost   share
    plug   0.1680  100.0%
    total  0.1680
    That is the least possible cost.

    Clearances that are most expensive to keep
    clearance  saved if dropped  cost by itself
    g                    0.0280          0.0280

    """
  expect run(input, "--inches") == CommandResult { stdout }
}

test "the note on narrowing comes before the one on cost" {
  input = """
    stacking statistical
    curve turned 10um=5 27um=5 28um=1
    dimension recess from socket.face to socket.step frozen 1.29mm 1.31mm
    dimension depth from socket.step to socket.floor nominal 5.4mm curve turned
    clearance reach from socket.face to socket.floor min 6.67mm max 6.73mm
    """
  stdout = """
    Limits in mm, under statistical stacking
    dimension  side      low   high  tolerance    cost
    recess     socket  1.290  1.310     frozen
    depth      socket  5.372  5.428     ±0.028  1.0000

    The same limits in inches
    dimension  side       low    high
    recess     socket  0.0508  0.0515
    depth      socket  0.2116  0.2137
    depth is narrowed in inches to keep a clearance.
    depth costs 5.0000 in inches, and 1.0000 in mm.

    Clearances in mm, checked with those limits
    clearance  required        statistically   at worst        chain
    reach      6.670 to 6.730  6.670 to 6.730  6.662 to 6.738  +recess +depth

    Shares of the cost
    side      cost   share
    socket  1.0000  100.0%
    total   1.0000
    That is the least possible cost.

    No clearance adds to the cost.

    """
  expect run(input, "--inches") == CommandResult { stdout }
}

test "--help describes --inches" {
  expect run_with("--help").stdout.contains("--inches         also give the limits in inches")
}
