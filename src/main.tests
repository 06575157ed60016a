// These tests run the real main on a simulated machine.
import server/scenarios { CommandResult, start_command }
import ./command/sample_drafts { small, tug_of_war }
import ./command/tool { failure, run, run_with }

with scenarios

fn run_beside_small(arguments: Str) -> CommandResult {
  run_with(arguments, files: [("small", small)])
}

test "prints the whole report" {
  stdout = """
    Limits in mm, under worst-case stacking
    dimension  side      low   high  tolerance    cost
    pin        plug    7.980  8.020     ±0.020  4.6667
    grip       plug    4.900  5.100     ±0.100  2.0000
    bore       socket  8.070  8.130     frozen
    wall       socket  0.900  1.100     ±0.100  2.0000

    Clearances in mm, checked with those limits
    clearance  required        at worst        chain
    fit        at least 0.050  0.050 to 0.150  -pin (plug.a = socket.a) +bore

    Shares of the cost
    side      cost  share
    plug    6.6667  76.9%
    socket  2.0000  23.1%
    total   8.6667
    That is the least possible cost.

    Clearances that are most expensive to keep
    clearance  saved if dropped  cost by itself
    fit                  2.6667          2.6667

    """
  expect run_beside_small("small") == CommandResult { stdout }
  expect run(small) == CommandResult { stdout }
}

test "the option overrides the draft's stacking" {
  stdout = run_beside_small("small --stacking statistical").stdout
  expect stdout.contains("pin        plug    7.960  8.040")
  expect stdout.contains("at least 0.050  0.050 to 0.150  0.030 to 0.170")
  expect run("{small}\nstacking statistical", "--stacking worst-case") == run_beside_small("small")
}

test "a draft with only frozen dimensions is checked, and costs nothing" {
  input = "dimension d from p.a to p.b frozen 1mm 2mm\nclearance c from p.a to p.b min 1mm"
  expect run(input).stdout.contains("p      0.0000      -\ntotal  0.0000\n")
  expect run("{input} max 1.999mm").exit_code == 1
}

test "a low limit may be negative, and a clearance across a wall guards it" {
  input = """
    curve molded 10um=2 510um=1
    dimension wall from plug.inside to plug.outside nominal 0.1mm curve molded
    dimension offset from plug.face to plug.rim nominal 0.1mm curve molded
    clearance solid from plug.inside to plug.outside min 40um
    """
  stdout = """
    Limits in mm, under worst-case stacking
    dimension  side     low   high  tolerance    cost
    wall       plug   0.040  0.160     ±0.060  1.9000
    offset     plug  -0.410  0.610     ±0.510  1.0000

    Clearances in mm, checked with those limits
    clearance  required        at worst        chain
    solid      at least 0.040  0.040 to 0.160  +wall

    Shares of the cost
    side     cost   share
    plug   2.9000  100.0%
    total  2.9000
    That is the least possible cost.

    Clearances that are most expensive to keep
    clearance  saved if dropped  cost by itself
    solid                0.9000          0.9000

    """
  expect run(input) == CommandResult { stdout }
}

test "input that can't be read ends with 2" {
  expect run_with("x") == failure(2, ["x: no such file or folder"])
  expect run("# Nothing yet") == failure(2, ["the draft has no dimensions"])
  expect run("\nmate") == failure(2, ["line 2: expected: mate SURFACE SURFACE"])
  expect run_with("latin", files: [("latin", [u8(0xb5)])])
    == failure(2, ["the draft isn't UTF-8 text"])
  expect run_beside_small("small --stacking rss").exit_code == 2
}

test "a reader that goes away ends the tool with 141" {
  scenarios.run(main, autostart: false, files: [("small", small)], () => {
    process = start_command("small")
    process.close_output()
    expect process.wait_for_exit(1m) == 141
  })
}

test "a search that's cut short says how far from the least cost it may be" {
  // Only one of the two can afford the cheaper process, though a blend of them would seem to.
  input = """
    curve step 10um=5 19um=5 20um=1
    dimension a from p.a to p.b nominal 1mm curve step
    dimension b from p.b to p.c nominal 1mm curve step
    clearance c from p.a to p.c max 2.035mm
    """
  expect run(input, "--effort 0").stdout
    .contains("total  6.0000\nThat is at most 2.0000 above the least possible cost.")
  expect run(input, "--effort 0").stdout
    .ends_with("~4.0000         ~4.0000\nA figure marked ~ may be off by up to 2.0000.\n")
  expect run(input).stdout.contains("total  6.0000\nThat is the least possible cost.")
}

test "a clearance that hides behind another still shows what it costs by itself" {
  input = """
    {small}
    clearance easy from plug.b to socket.b max 9mm
    clearance hidden from plug.b to socket.b min 47um
    clearance thick from socket.b to socket.c min 0.93mm
    """
  expect run(input).stdout.ends_with("""
    clearance  saved if dropped  cost by itself
    thick                1.0000          1.0000
    fit                  0.1000          2.6667
    hidden               0.0000          2.5667

    """)
}

test "a shift that saves nothing is printed as 0, and the limits stay as they were" {
  input = """
    curve c 10um=2 20um=1 50um=1
    dimension pin from plug.face to plug.tip nominal 4.5mm curve c shift -100um 100um
    dimension depth from socket.face to socket.floor frozen 4.58mm 4.62mm
    mate plug.face socket.face
    clearance tip-gap from plug.tip to socket.floor min 50um
    """
  stdout = """
    Limits in mm, under worst-case stacking
    dimension  side      low   high  tolerance    cost  shift
    pin        plug    4.470  4.530     ±0.030  1.0000  0.000
    depth      socket  4.580  4.620     frozen

    Clearances in mm, checked with those limits
    clearance  required        at worst        chain
    tip-gap    at least 0.050  0.050 to 0.150  -pin (plug.face = socket.face) +depth

    Shares of the cost
    side      cost   share
    plug    1.0000  100.0%
    socket  0.0000    0.0%
    total   1.0000
    That is the least possible cost.

    No clearance adds to the cost.

    """
  expect run(input) == CommandResult { stdout }
}

test "a size moves as little as it must to keep a clearance" {
  expect run(tug_of_war.replace("max 1mm", "max 2mm")).stdout
    .contains("pin        plug  1.000  1.020     ±0.010  1.0000  +0.010\n")
}

test "a fit that's drafted at one basic size gets its clearance by shifting" {
  input = """
    curve ground 2um=1.40 5um=0.62 10um=0.35 20um=0.25
    curve turned 5um=0.90 10um=0.52 25um=0.24 50um=0.14
    dimension barrel from plug.left to plug.right nominal 4.6mm curve ground
    dimension bore from socket.left to socket.right nominal 4.6mm curve turned shift 0um 100um
    mate plug.left socket.left
    clearance slide from plug.right to socket.right min 10um max 80um
    """
  stdout = """
    Limits in mm, under worst-case stacking
    dimension  side      low   high  tolerance    cost   shift
    barrel     plug    4.590  4.610     ±0.010  0.3500
    bore       socket  4.620  4.670     ±0.025  0.2400  +0.045

    Clearances in mm, checked with those limits
    clearance  required        at worst        chain
    slide      0.010 to 0.080  0.010 to 0.080  -barrel (plug.left = socket.left) +bore

    Shares of the cost
    side      cost  share
    plug    0.3500  59.3%
    socket  0.2400  40.7%
    total   0.5900
    That is the least possible cost.

    Clearances that are most expensive to keep
    clearance  saved if dropped  cost by itself
    slide                0.2000          0.2000

    """
  expect run(input) == CommandResult { stdout }
}

test "where shifts tie, the first name shifts least" {
  input = """
    curve ground 2um=1.40 5um=0.62 10um=0.35 20um=0.25
    curve turned 5um=0.90 10um=0.52 25um=0.24 50um=0.14
    dimension barrel from plug.left to plug.right nominal 4.6mm curve ground shift -0.05mm 0mm
    dimension bore from socket.left to socket.right nominal 4.6mm curve turned shift 0um +30um
    mate plug.left socket.left
    clearance slide from plug.right to socket.right min 10um max 80um
    """
  stdout = """
    Limits in mm, under worst-case stacking
    dimension  side      low   high  tolerance    cost   shift
    barrel     plug    4.575  4.595     ±0.010  0.3500  -0.015
    bore       socket  4.605  4.655     ±0.025  0.2400  +0.030

    Clearances in mm, checked with those limits
    clearance  required        at worst        chain
    slide      0.010 to 0.080  0.010 to 0.080  -barrel (plug.left = socket.left) +bore

    Shares of the cost
    side      cost  share
    plug    0.3500  59.3%
    socket  0.2400  40.7%
    total   0.5900
    That is the least possible cost.

    Clearances that are most expensive to keep
    clearance  saved if dropped  cost by itself
    slide                0.2000          0.2000

    """
  expect run(input) == CommandResult { stdout }
}

test "shifts and tolerances are chosen together under statistical stacking" {
  input = """
    curve turned 5um=0.90 10um=0.52 25um=0.24 50um=0.14
    dimension pin from plug.face to plug.tip nominal 4.5mm curve turned shift -15um 15um
    dimension depth from socket.face to socket.floor frozen 4.53mm 4.561mm
    mate plug.face socket.face
    clearance tip-gap from plug.tip to socket.floor min 20um max 120um
    """
  stdout = """
    Limits in mm, under statistical stacking
    dimension  side      low   high  tolerance    cost   shift
    pin        plug    4.448  4.522     ±0.037  0.1920  -0.015
    depth      socket  4.530  4.561     frozen

    Clearances in mm, checked with those limits
    clearance  required        statistically   at worst        chain
    tip-gap    0.020 to 0.120  0.020 to 0.101  0.008 to 0.113  -pin (plug.face = socket.face) +depth

    Shares of the cost
    side      cost   share
    plug    0.1920  100.0%
    socket  0.0000    0.0%
    total   0.1920
    That is the least possible cost.

    Clearances that are most expensive to keep
    clearance  saved if dropped  cost by itself
    tip-gap              0.0520          0.0520

    """
  expect run(input, "--stacking statistical") == CommandResult { stdout }
}

test "two clearances may cost nothing by themselves, and much together" {
  input = """
    curve c 10um=2 25um=1 50um=0.6
    dimension pin from plug.face to plug.tip nominal 4.5mm curve c shift -100um 100um
    dimension depth from socket.face to socket.floor nominal 4.6mm curve c
    dimension contact from socket.face to socket.spring frozen 2.44mm 2.48mm
    mate plug.face socket.face
    clearance tip-gap from plug.tip to socket.floor min 50um
    clearance engagement from socket.spring to plug.tip min 2mm
    """
  stdout = """
    Limits in mm, under worst-case stacking
    dimension  side      low   high  tolerance    cost   shift
    pin        plug    4.480  4.524     ±0.022  1.2000  +0.002
    depth      socket  4.574  4.626     ±0.026  0.9840
    contact    socket  2.440  2.480     frozen

    Clearances in mm, checked with those limits
    clearance   required        at worst        chain
    tip-gap     at least 0.050  0.050 to 0.146  -pin (plug.face = socket.face) +depth
    engagement  at least 2.000  2.000 to 2.084  -contact (socket.face = plug.face) +pin

    Shares of the cost
    side      cost  share
    plug    1.2000  54.9%
    socket  0.9840  45.1%
    total   2.1840
    That is the least possible cost.

    Clearances that are most expensive to keep
    clearance   saved if dropped  cost by itself
    tip-gap               0.9840          0.0000
    engagement            0.9840          0.0000

    """
  expect run(input) == CommandResult { stdout }
}

test "the shifts add up to the least, where one can serve two clearances" {
  input = """
    curve c 10um=2 20um=1
    dimension base from plug.face to plug.root nominal 1mm curve c shift -15um 0um
    dimension ground-pin from plug.root to plug.ground nominal 4mm curve c shift -20um 0um
    dimension signal-pin from plug.root to plug.signal nominal 3mm curve c shift -20um 0um
    dimension ground-well from socket.face to socket.ground frozen 5.07mm 5.1mm
    dimension signal-well from socket.face to socket.signal frozen 4.078mm 4.1mm
    mate plug.face socket.face
    clearance ground-gap from plug.ground to socket.ground min 50um
    clearance signal-gap from plug.signal to socket.signal min 50um
    """
  stdout = """
    Limits in mm, under worst-case stacking
    dimension    side      low   high  tolerance    cost   shift
    base         plug    0.968  1.008     ±0.020  1.0000  -0.012
    ground-pin   plug    3.972  4.012     ±0.020  1.0000  -0.008
    signal-pin   plug    2.980  3.020     ±0.020  1.0000   0.000
    ground-well  socket  5.070  5.100     frozen
    signal-well  socket  4.078  4.100     frozen

    Clearances in mm, checked with those limits
    clearance   required        at worst        chain
    ground-gap  at least 0.050  0.050 to 0.160  -ground-pin -base (plug.face = socket.face) +ground-well
    signal-gap  at least 0.050  0.050 to 0.152  -signal-pin -base (plug.face = socket.face) +signal-well

    Shares of the cost
    side      cost   share
    plug    3.0000  100.0%
    socket  0.0000    0.0%
    total   3.0000
    That is the least possible cost.

    No clearance adds to the cost.

    """
  expect run(input) == CommandResult { stdout }
}

test "clearances that stand in for each other may leave none to rank" {
  input = """
    curve c 10um=2 50um=1
    dimension pin from plug.a to plug.b nominal 1mm curve c shift -50um 50um
    clearance short from plug.a to plug.b max 1.03mm
    clearance short-too from plug.a to plug.b max 1.03mm
    clearance long from plug.a to plug.b min 0.97mm
    clearance long-too from plug.a to plug.b min 0.97mm
    """
  expect run(input).stdout.ends_with(
    "total  1.5000\nThat is the least possible cost.\n\nNo one clearance accounts for the cost.\n"
  )
}

const pin_held_both_ways = """
  curve turned 5um=0.90 10um=0.52 25um=0.24 50um=0.14
  dimension pin from plug.0 to plug.tip nominal 8mm curve turned shift -100um 100um
  clearance reach from plug.0 to plug.tip min 7.99mm
  clearance fit from plug.0 to plug.tip max 8.01mm
  """

test "a clearance whose saving is unsettled is ranked, and marked" {
  head = """
    Limits in mm, under worst-case stacking
    dimension  side    low   high  tolerance    cost  shift
    pin        plug  7.990  8.010     ±0.010  0.5200  0.000

    Clearances in mm, checked with those limits
    clearance  required        at worst        chain
    reach      at least 7.990  7.990 to 8.010  +pin
    fit        at most 8.010   7.990 to 8.010  +pin

    Shares of the cost
    side     cost   share
    plug   0.5200  100.0%
    total  0.5200
    That is the least possible cost.

    Clearances that are most expensive to keep
    clearance  saved if dropped  cost by itself

    """
  usual = """
    reach                0.3800          0.0000
    fit                  0.3800          0.0000

    """
  hasty = """
    reach               ~0.0000          0.0000
    fit                 ~0.0000          0.0000
    A figure marked ~ may be off by up to 0.3800.

    """
  expect run(pin_held_both_ways) == CommandResult { stdout: head + usual }
  expect run(pin_held_both_ways, "--effort 0") == CommandResult { stdout: head + hasty }
}

test "a shift that would raise the printed total isn't made, and the gap says so" {
  // With a shift, 5 and 10 would cost 0.000067 and 0, which prints as 0.0001. Without, 6 and 8 cost
  // 0.000033 and 0.000044, which both print as nothing.
  input = """
    curve a 1um=0.0002 7um=0
    curve b 1um=0.0002 10um=0
    dimension a from p.0 to p.1 nominal 0mm curve a shift -9um 9um
    dimension b from p.1 to p.2 nominal 0mm curve b
    clearance all from p.0 to p.2 max 14um
    clearance a from p.0 to p.1 min -6um
    """
  stdout = run(input).stdout
  expect stdout.contains("±0.006  0.0000  0.000\n") and stdout.contains("±0.008  0.0000\n")
  expect stdout.contains("total  0.0000\nThat is at most 0.0001 above the least possible cost.")
}

test "a clearance across one dimension keeps its low limit at its basic size" {
  input = """
    curve ground 2um=1.40 5um=0.62 10um=0.35 20um=0.25
    curve turned 5um=0.90 10um=0.52 25um=0.24 50um=0.14
    dimension pin from plug.left to plug.right nominal 4.6mm curve ground shift -100um 0um
    dimension bore from socket.left to socket.right nominal 4.6mm curve turned shift 0um 100um
    mate plug.left socket.left
    clearance slide from plug.right to socket.right min 10um max 80um
    """
  guard = "clearance basic from socket.left to socket.right min 4.6mm"
  expect run(input).stdout.contains("""
    pin        plug    4.545  4.565     ±0.010  0.3500  -0.045
    bore       socket  4.575  4.625     ±0.025  0.2400   0.000
    """)
  expect run("{input}\n{guard}").stdout.contains("""
    pin        plug    4.570  4.590     ±0.010  0.3500  -0.020
    bore       socket  4.600  4.650     ±0.025  0.2400  +0.025
    """)
}

test "--inches adds a table after the limits in mm" {
  input = """
    curve turned 10um=0.52 25um=0.24 50um=0.14
    dimension pin from plug.shoulder to plug.tip nominal 8mm curve turned
    dimension bore from socket.face to socket.floor nominal 8.18mm curve turned
    mate plug.shoulder socket.face
    clearance tip-gap from plug.tip to socket.floor min 50um max 0.3mm
    """
  stdout = """
    Limits in mm, under worst-case stacking
    dimension  side      low   high  tolerance    cost
    pin        plug    7.950  8.050     ±0.050  0.1400
    bore       socket  8.130  8.230     ±0.050  0.1400

    The same limits in inches
    dimension  side       low    high
    pin        plug    0.3130  0.3169
    bore       socket  0.3201  0.3240

    Clearances in mm, checked with those limits
    clearance  required        at worst        chain
    tip-gap    0.050 to 0.300  0.080 to 0.280  -pin (plug.shoulder = socket.face) +bore

    Shares of the cost
    side      cost  share
    plug    0.1400  50.0%
    socket  0.1400  50.0%
    total   0.2800
    That is the least possible cost.

    No clearance adds to the cost.

    """
  expect run(input, "--inches") == CommandResult { stdout }
}

test "a frozen dimension has a row in inches too" {
  input = """
    curve molded 30um=0.60 300um=0.06
    dimension recess from socket.face to socket.insulator frozen 6.223mm 6.477mm
    dimension nose from plug.shoulder to plug.insulator nominal 5.969mm curve molded
    mate plug.shoulder socket.face
    clearance air-gap from plug.insulator to socket.insulator min 0.127mm
    """
  stdout = """
    Limits in mm, under worst-case stacking
    dimension  side      low   high  tolerance    cost
    recess     socket  6.223  6.477     frozen
    nose       plug    5.842  6.096     ±0.127  0.4060

    The same limits in inches
    dimension  side       low    high
    recess     socket  0.2450  0.2550
    nose       plug    0.2300  0.2400

    Clearances in mm, checked with those limits
    clearance  required        at worst        chain
    air-gap    at least 0.127  0.127 to 0.635  -nose (plug.shoulder = socket.face) +recess

    Shares of the cost
    side      cost   share
    socket  0.0000    0.0%
    plug    0.4060  100.0%
    total   0.4060
    That is the least possible cost.

    Clearances that are most expensive to keep
    clearance  saved if dropped  cost by itself
    air-gap              0.3460          0.3460

    """
  expect run(input, "--inches") == CommandResult { stdout }
}

test "negative inches have a minus sign, and zero has none" {
  input = """
    curve turned 10um=0.52 50um=0.14
    curve coarse 127um=0.05
    curve fine 5um=0.90 20um=0.30
    dimension undercut from plug.shoulder to plug.groove nominal -2.48mm curve turned
    dimension flush from plug.shoulder to plug.rim nominal -0.127mm curve coarse
    dimension proud from plug.shoulder to plug.insulator nominal 19um curve fine
    """
  stdout = """
    Limits in mm, under worst-case stacking
    dimension  side     low    high  tolerance    cost
    undercut   plug  -2.530  -2.430     ±0.050  0.1400
    flush      plug  -0.254   0.000     ±0.127  0.0500
    proud      plug  -0.001   0.039     ±0.020  0.3000

    The same limits in inches
    dimension  side      low     high
    undercut   plug  -0.0996  -0.0957
    flush      plug  -0.0100   0.0000
    proud      plug   0.0000   0.0015

    Clearances in mm, checked with those limits
    clearance  required  at worst  chain

    Shares of the cost
    side     cost   share
    plug   0.4900  100.0%
    total  0.4900
    That is the least possible cost.

    No clearance adds to the cost.

    """
  expect run(input, "--inches") == CommandResult { stdout }
}

test "a dimension that has shifted shows its shifted limits in inches" {
  input = """
    curve molded 30um=0.60 254um=0.04
    dimension pin from plug.left to plug.right frozen 12.573mm 12.7mm
    dimension bore from socket.left to socket.right nominal 12.7mm curve molded shift 0um 1mm
    mate plug.left socket.left
    clearance slide from plug.right to socket.right min 0.127mm max 0.508mm
    """
  stdout = """
    Limits in mm, under worst-case stacking
    dimension  side       low    high  tolerance    cost   shift
    pin        plug    12.573  12.700     frozen
    bore       socket  12.827  13.081     ±0.127  0.3575  +0.254

    The same limits in inches
    dimension  side       low    high
    pin        plug    0.4950  0.5000
    bore       socket  0.5050  0.5150

    Clearances in mm, checked with those limits
    clearance  required        at worst        chain
    slide      0.127 to 0.508  0.127 to 0.508  -pin (plug.left = socket.left) +bore

    Shares of the cost
    side      cost   share
    plug    0.0000    0.0%
    socket  0.3575  100.0%
    total   0.3575
    That is the least possible cost.

    Clearances that are most expensive to keep
    clearance  saved if dropped  cost by itself
    slide                0.3175          0.3175

    """
  expect run(input, "--inches") == CommandResult { stdout }
}

test "inches are given under statistical stacking" {
  input = """
    curve turned 10um=0.52 25um=0.24 50um=0.14
    dimension nose from plug.shoulder to plug.insulator nominal 1.98mm curve turned
    dimension pin from plug.insulator to plug.tip nominal 8mm curve turned
    dimension bore from socket.face to socket.floor frozen 10.033mm 10.287mm
    mate plug.shoulder socket.face
    clearance tip-gap from plug.tip to socket.floor min 20um
    """
  stdout = """
    Limits in mm, under statistical stacking
    dimension  side       low    high  tolerance    cost
    nose       plug     1.930   2.030     ±0.050  0.1400
    pin        plug     7.950   8.050     ±0.050  0.1400
    bore       socket  10.033  10.287     frozen

    The same limits in inches
    dimension  side       low    high
    nose       plug    0.0760  0.0799
    pin        plug    0.3130  0.3169
    bore       socket  0.3950  0.4050

    Clearances in mm, checked with those limits
    clearance  required        statistically   at worst         chain
    tip-gap    at least 0.020  0.034 to 0.326  -0.047 to 0.407  -pin -nose (plug.shoulder = socket.face) +bore

    Shares of the cost
    side      cost   share
    plug    0.2800  100.0%
    socket  0.0000    0.0%
    total   0.2800
    That is the least possible cost.

    No clearance adds to the cost.

    """
  expect run(input, "--inches --stacking statistical") == CommandResult { stdout }
}

test "long lengths line up in inches" {
  input = """
    curve turned 10um=0.52 50um=0.14
    dimension rail from rack.left to rack.right frozen 2540mm 2540.254mm
    dimension shell from plug.left to plug.right nominal 306mm curve turned
    """
  stdout = """
    Limits in mm, under worst-case stacking
    dimension  side       low      high  tolerance    cost
    rail       rack  2540.000  2540.254     frozen
    shell      plug   305.950   306.050     ±0.050  0.1400

    The same limits in inches
    dimension  side       low      high
    rail       rack  100.0000  100.0100
    shell      plug   12.0453   12.0492

    Clearances in mm, checked with those limits
    clearance  required  at worst  chain

    Shares of the cost
    side     cost   share
    rack   0.0000    0.0%
    plug   0.1400  100.0%
    total  0.1400
    That is the least possible cost.

    No clearance adds to the cost.

    """
  expect run_with("--inches -", input: input) == CommandResult { stdout }
}

test "a draft that's refused or can't be read gets the same answer with --inches" {
  input = """
    curve turned 10um=0.52 50um=0.14
    dimension pin from plug.shoulder to plug.tip nominal 8mm curve turned
    dimension bore from socket.face to socket.floor nominal 8mm curve turned
    mate plug.shoulder socket.face
    clearance tip-gap from plug.tip to socket.floor min 50um
    """
  result = run(input, "--inches")
  expect result.exit_code == 1 and result.stdout == "" and result.stderr.contains("tip-gap")
  for draft in [input, "", "curve c 1in=1"] { expect run(draft, "--inches") == run(draft) }

  expect run_with("missing --inches") == run_with("missing")
}

test "limits in inches round inward, and a row with no room for any says so" {
  input = """
    curve c 24um=1
    dimension pin from plug.a to plug.b nominal 8mm curve c
    dimension gauge from plug.a to plug.c frozen 1mm 1mm
    """

  // The pin's limits are 0.314016 and 0.315906 in, and the gauge is 0.039370 in.
  rows = """
    dimension  side      low     high
    pin        plug   0.3141   0.3159
    gauge      plug  mm only  mm only
    pin is tighter in inches than its curve covers.
    """
  expect run(input, "--inches").stdout.contains("inches\n{rows}\n\n")
}

test "notes say where limits in inches are off the curve, or far dearer" {
  input = """
    curve fine 2um=1.4
    curve step 10um=5 19um=5 20um=1
    dimension pitch from plug.0 to plug.1 nominal 1.27mm curve fine
    dimension pin from plug.1 to plug.2 nominal 8mm curve step
    """
  stdout = """
    Limits in mm, under worst-case stacking
    dimension  side    low   high  tolerance    cost
    pitch      plug  1.268  1.272     ±0.002  1.4000
    pin        plug  7.980  8.020     ±0.020  1.0000

    The same limits in inches
    dimension  side     low    high
    pitch      plug  0.0500  0.0500
    pin        plug  0.3142  0.3157
    pitch is tighter in inches than its curve covers.
    pin costs 4.8000 in inches, and 1.0000 in mm.

    Clearances in mm, checked with those limits
    clearance  required  at worst  chain

    Shares of the cost
    side     cost   share
    plug   2.4000  100.0%
    total  2.4000
    That is the least possible cost.

    No clearance adds to the cost.

    """
  expect run(input, "--inches") == CommandResult { stdout }
}

test "just twice the cost gets no note, and nor does just the first point" {
  input = """
    curve twice 10um=2 19um=2 20um=1
    curve over 10um=2.0001 19um=2.0001 20um=1
    curve one 127um=1
    dimension lip from plug.0 to plug.1 nominal 1.27mm curve twice
    dimension rim from plug.1 to plug.2 nominal 1.27mm curve over
    dimension row from plug.2 to plug.3 nominal 2.54mm curve one
    dimension key from plug.3 to plug.4 nominal 2.541mm curve one
    """
  stdout = """
    Limits in mm, under worst-case stacking
    dimension  side    low   high  tolerance    cost
    lip        plug  1.250  1.290     ±0.020  1.0000
    rim        plug  1.250  1.290     ±0.020  1.0000
    row        plug  2.413  2.667     ±0.127  1.0000
    key        plug  2.414  2.668     ±0.127  1.0000

    The same limits in inches
    dimension  side     low    high
    lip        plug  0.0493  0.0507
    rim        plug  0.0493  0.0507
    row        plug  0.0950  0.1050
    key        plug  0.0951  0.1050
    rim costs 2.0001 in inches, and 1.0000 in mm.
    key is tighter in inches than its curve covers.

    Clearances in mm, checked with those limits
    clearance  required  at worst  chain

    Shares of the cost
    side     cost   share
    plug   4.0000  100.0%
    total  4.0000
    That is the least possible cost.

    No clearance adds to the cost.

    """
  expect run(input, "--inches") == CommandResult { stdout }
}

test "a note says why a dimension with room for inches is mm only" {
  input = """
    stacking statistical
    curve turned 5um=0.90 10um=0.52 25um=0.24 50um=0.14
    dimension depth from socket.0 to socket.1 nominal 8.7mm curve turned
    dimension a from plug.0 to plug.1 frozen 0.34mm 0.64mm
    dimension b from plug.1 to plug.2 frozen 0.62mm 1.12mm
    mate plug.0 socket.0
    clearance gap from plug.2 to socket.1 min 7.048mm max 7.632mm
    """
  stdout = """
    Limits in mm, under statistical stacking
    dimension  side      low   high  tolerance    cost
    depth      socket  8.684  8.716     ±0.016  0.4080
    a          plug    0.340  0.640     frozen
    b          plug    0.620  1.120     frozen

    The same limits in inches
    dimension  side        low     high
    depth      socket  mm only  mm only
    a          plug     0.0134   0.0251
    b          plug     0.0245   0.0440
    depth is narrowed in inches to keep a clearance.

    Clearances in mm, checked with those limits
    clearance  required        statistically   at worst        chain
    gap        7.048 to 7.632  7.048 to 7.632  6.924 to 7.756  -b -a (plug.0 = socket.0) +depth

    Shares of the cost
    side      cost   share
    socket  0.4080  100.0%
    plug    0.0000    0.0%
    total   0.4080
    That is the least possible cost.

    Clearances that are most expensive to keep
    clearance  saved if dropped  cost by itself
    gap                  0.2680          0.2680

    """
  expect run(input, "--inches") == CommandResult { stdout }
}

test "a frozen dimension keeps its inches if another can give up a step" {
  input = """
    stacking statistical
    curve turned 5um=0.90 10um=0.52 25um=0.24 50um=0.14
    dimension recess from socket.face to socket.step frozen 1.29mm 1.31mm
    dimension depth from socket.step to socket.floor nominal 5.4mm curve turned
    clearance reach from socket.face to socket.floor min 6.67mm max 6.73mm
    """
  stdout = """
    Limits in mm, under statistical stacking
    dimension  side      low   high  tolerance    cost
    recess     socket  1.290  1.310     frozen
    depth      socket  5.372  5.428     ±0.028  0.2280

    The same limits in inches
    dimension  side       low    high
    recess     socket  0.0508  0.0515
    depth      socket  0.2116  0.2137
    depth is narrowed in inches to keep a clearance.

    Clearances in mm, checked with those limits
    clearance  required        statistically   at worst        chain
    reach      6.670 to 6.730  6.670 to 6.730  6.662 to 6.738  +recess +depth

    Shares of the cost
    side      cost   share
    socket  0.2280  100.0%
    total   0.2280
    That is the least possible cost.

    Clearances that are most expensive to keep
    clearance  saved if dropped  cost by itself
    reach                0.0880          0.0880

    """
  expect run(input, "--inches") == CommandResult { stdout }
}

test "a frozen dimension keeps its inches if another has given up enough" {
  input = """
    stacking statistical
    curve turned 5um=0.90 10um=0.52 25um=0.24 50um=0.14
    dimension a from plug.0 to plug.1 frozen 4.2mm 4.6mm
    dimension b from plug.1 to plug.2 nominal 4.9mm curve turned
    dimension c from plug.2 to plug.3 frozen 8.39mm 8.41mm
    clearance g from plug.0 to plug.3 min 17.495mm max 17.905mm
    """
  stdout = """
    Limits in mm, under statistical stacking
    dimension  side    low   high  tolerance    cost
    a          plug  4.200  4.600     frozen
    b          plug  4.857  4.943     ±0.043  0.1680
    c          plug  8.390  8.410     frozen

    The same limits in inches
    dimension  side     low    high
    a          plug  0.1654  0.1811
    b          plug  0.1913  0.1945
    c          plug  0.3304  0.3311
    b is narrowed in inches to keep a clearance.

    Clearances in mm, checked with those limits
    clearance  required          statistically     at worst          chain
    g          17.495 to 17.905  17.495 to 17.905  17.447 to 17.953  +a +b +c

    Shares of the cost
    side     cost   share
    plug   0.1680  100.0%
    total  0.1680
    That is the least possible cost.

    Clearances that are most expensive to keep
    clearance  saved if dropped  cost by itself
    g                    0.0280          0.0280

    """
  expect run(input, "--inches") == CommandResult { stdout }
}

test "the note on narrowing comes before the one on cost" {
  input = """
    stacking statistical
    curve turned 10um=5 27um=5 28um=1
    dimension recess from socket.face to socket.step frozen 1.29mm 1.31mm
    dimension depth from socket.step to socket.floor nominal 5.4mm curve turned
    clearance reach from socket.face to socket.floor min 6.67mm max 6.73mm
    """
  stdout = """
    Limits in mm, under statistical stacking
    dimension  side      low   high  tolerance    cost
    recess     socket  1.290  1.310     frozen
    depth      socket  5.372  5.428     ±0.028  1.0000

    The same limits in inches
    dimension  side       low    high
    recess     socket  0.0508  0.0515
    depth      socket  0.2116  0.2137
    depth is narrowed in inches to keep a clearance.
    depth costs 5.0000 in inches, and 1.0000 in mm.

    Clearances in mm, checked with those limits
    clearance  required        statistically   at worst        chain
    reach      6.670 to 6.730  6.670 to 6.730  6.662 to 6.738  +recess +depth

    Shares of the cost
    side      cost   share
    socket  1.0000  100.0%
    total   1.0000
    That is the least possible cost.

    No clearance adds to the cost.

    """
  expect run(input, "--inches") == CommandResult { stdout }
}

test "--help describes --inches" {
  expect run_with("--help").stdout.contains("--inches         also give the limits in inches")
}
