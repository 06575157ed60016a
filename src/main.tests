// The command's plain report, its options and its input. Other subjects are in command/.
import server/scenarios { CommandResult, start_command }
import ./command/sample_drafts { small }
import ./command/tool { failure, run, run_with }

with scenarios

fn run_beside_small(arguments: Str) -> CommandResult {
  run_with(arguments, files: [("small", small)])
}

test "prints the whole report" {
  stdout = """
    Limits in mm, under worst-case stacking
    dimension  side      low   high  tolerance    cost
    pin        plug    7.980  8.020     ±0.020  4.6667
    grip       plug    4.900  5.100     ±0.100  2.0000
    bore       socket  8.070  8.130     frozen
    wall       socket  0.900  1.100     ±0.100  2.0000

    Clearances in mm, checked with those limits
    clearance  required        at worst        chain
    fit        at least 0.050  0.050 to 0.150  -pin (plug.a = socket.a) +bore

    Shares of the cost
    side      cost  share
    plug    6.6667  76.9%
    socket  2.0000  23.1%
    total   8.6667
    That is the least possible cost.

    Clearances that are most expensive to keep
    clearance  saved if dropped  cost by itself
    fit                  2.6667          2.6667

    """
  expect run_beside_small("small") == CommandResult { stdout }
  expect run(small) == CommandResult { stdout }
}

test "the option overrides the draft's stacking" {
  stdout = run_beside_small("small --stacking statistical").stdout
  expect stdout.contains("pin        plug    7.960  8.040")
  expect stdout.contains("at least 0.050  0.050 to 0.150  0.030 to 0.170")
  expect run("{small}\nstacking statistical", "--stacking worst-case") == run_beside_small("small")
}

test "a file from Windows may have comments, micro signs, and its lines in any order" {
  draft = """
    # Edition 2, saved on Windows
    stacking statistical

    clearance tip-gap from plug.tip to socket.floor min 50µm  # The pin mustn't bottom out.
    dimension pin from plug.face to plug.tip nominal 4.5mm curve turned
    dimension depth from socket.face to socket.floor frozen 4.58mm 4.62mm
    mate plug.face socket.face
    curve turned 50um=0.14 10um=0.52 25um=0.24

    """
  stdout = """
    Limits in mm, under worst-case stacking
    dimension  side      low   high  tolerance    cost
    pin        plug    4.470  4.530     ±0.030  0.2200
    depth      socket  4.580  4.620     frozen

    Clearances in mm, checked with those limits
    clearance  required        at worst        chain
    tip-gap    at least 0.050  0.050 to 0.150  -pin (plug.face = socket.face) +depth

    Shares of the cost
    side      cost   share
    plug    0.2200  100.0%
    socket  0.0000    0.0%
    total   0.2200
    That is the least possible cost.

    Clearances that are most expensive to keep
    clearance  saved if dropped  cost by itself
    tip-gap              0.0800          0.0800

    """
  saved = draft.replace("\n", "\r\n")
  expect run_with("plug.draft --stacking worst-case", files: [("plug.draft", saved)])
    == CommandResult { stdout }
}

test "a draft with only frozen dimensions is checked, and costs nothing" {
  input = "dimension d from p.a to p.b frozen 1mm 2mm\nclearance c from p.a to p.b min 1mm"
  expect run(input).stdout.contains("p      0.0000      -\ntotal  0.0000\n")
  expect run("{input} max 1.999mm").exit_code == 1
}

test "a low limit may be negative, and a clearance across a wall guards it" {
  input = """
    curve molded 10um=2 510um=1
    dimension wall from plug.inside to plug.outside nominal 0.1mm curve molded
    dimension offset from plug.face to plug.rim nominal 0.1mm curve molded
    clearance solid from plug.inside to plug.outside min 40um
    """
  stdout = """
    Limits in mm, under worst-case stacking
    dimension  side     low   high  tolerance    cost
    wall       plug   0.040  0.160     ±0.060  1.9000
    offset     plug  -0.410  0.610     ±0.510  1.0000

    Clearances in mm, checked with those limits
    clearance  required        at worst        chain
    solid      at least 0.040  0.040 to 0.160  +wall

    Shares of the cost
    side     cost   share
    plug   2.9000  100.0%
    total  2.9000
    That is the least possible cost.

    Clearances that are most expensive to keep
    clearance  saved if dropped  cost by itself
    solid                0.9000          0.9000

    """
  expect run(input) == CommandResult { stdout }
}

test "input that can't be read ends with 2" {
  expect run_with("x") == failure(2, ["x: no such file or folder"])
  expect run("# Nothing yet") == failure(2, ["the draft has no dimensions"])
  expect run("\nmate") == failure(2, ["line 2: expected: mate SURFACE SURFACE"])
  expect run_with("latin", files: [("latin", [u8(0xb5)])])
    == failure(2, ["the draft isn't UTF-8 text"])
  expect run_beside_small("small --stacking rss").exit_code == 2
}

test "a reader that goes away ends the tool with 141" {
  scenarios.run(main, autostart: false, files: [("small", small)], () => {
    process = start_command("small")
    process.close_output()
    expect process.wait_for_exit(1m) == 141
  })
}
