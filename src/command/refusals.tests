// Drafts that get no report, and which reason is given first.
import server/scenarios
import ./sample_drafts { small, three_at_one_face, tug_of_war }
import ./tool { failure, on_loop, run }

with scenarios

test "a repeated mate is a bad line, and not two competing chains" {
  input = """
    curve c 10um=2 50um=1
    dimension pin from plug.face to plug.tip nominal 4.5mm curve c
    dimension bore from socket.face to socket.floor nominal 4.6mm curve c
    mate plug.face socket.face
    mate socket.face plug.face
    clearance gap from plug.tip to socket.floor min 20um
    """
  expect run(input)
    == failure(2, ["line 5: the mate of socket.face and plug.face is declared twice"])
}

test "a frozen dimension with a shift is a bad line" {
  input = """
    curve c 10um=2 50um=1
    dimension pin from plug.face to plug.tip nominal 4.5mm curve c shift -20um 20um
    dimension depth from socket.face to socket.floor frozen 4.58mm 4.62mm shift 0um 50um
    mate plug.face socket.face
    clearance tip-gap from plug.tip to socket.floor min 50um
    """
  expect run(input) == failure(2, ["line 3: a frozen dimension can't shift"])
}

test "a refusal names each clearance, and prints no limits" {
  input = "{small}\nmate plug.c socket.c\nclearance lost from plug.a to cap.a min 0mm"
  expect run(input) == failure(1, [
    "clearance fit has two competing chains: -pin (plug.a = socket.a) +bore, "
      + "and -pin -grip (plug.c = socket.c) -wall",
    "clearance lost has no dimension chain: no dimension or mate names cap.a",
  ])
}

test "a second pair of mated faces makes a competing chain, though the sizes agree" {
  input = """
    curve c 10um=2 50um=1
    dimension pin from plug.face to plug.tip nominal 4.5mm curve c
    dimension flange from plug.rim to plug.face frozen 0.99mm 1.01mm
    dimension depth from socket.face to socket.floor nominal 4.6mm curve c
    dimension lip from socket.rim to socket.face frozen 0.99mm 1.01mm
    mate plug.face socket.face
    mate plug.rim socket.rim
    clearance tip-gap from plug.tip to socket.floor min 20um
    """
  expect run(input) == failure(1, [
    "clearance tip-gap has two competing chains: -pin (plug.face = socket.face) +depth, and "
      + "-pin -flange (plug.rim = socket.rim) +lip +depth",
  ])
}

test "sides that aren't mated leave a clearance with no chain" {
  input = """
    curve c 10um=2 50um=1
    dimension pin from plug.face to plug.tip nominal 4.5mm curve c
    dimension depth from socket.face to socket.floor nominal 4.6mm curve c
    clearance tip-gap from plug.tip to socket.floor min 20um
    """
  expect run(input) == failure(1, [
    "clearance tip-gap has no dimension chain: nothing joins plug.tip and socket.floor",
  ])
}

test "a clearance that no shift can keep says how far its chain can move" {
  input = """
    curve c 10um=2 50um=1
    dimension pin from plug.face to plug.tip nominal 4.5mm curve c shift -20um 5um
    dimension depth from socket.face to socket.floor frozen 4.539mm 4.56mm
    mate plug.face socket.face
    clearance tip-gap from plug.tip to socket.floor min 50um
    """
  expect run(input) == failure(1, [
    "clearance tip-gap can't be kept: it must be at least 0.050 mm, but at their tightest, "
      + "-pin (plug.face = socket.face) +depth give 0.029 to 0.070 mm, which shifts can move by "
      + "-0.005 to +0.020 mm",
  ])
}

const step_in_pocket = """
  curve c 10um=2 50um=1
  dimension step from plug.front to plug.back nominal 1mm curve c
  dimension pocket from socket.front to socket.back nominal 5mm curve c
  mate plug.front socket.front
  mate plug.back socket.back
  dimension barrel from plug.left to plug.right nominal 4.5mm curve c
  dimension bore from socket.left to socket.right nominal 4.6mm curve c
  mate plug.left socket.left
  clearance slide from plug.right to socket.right min 20um
  """

test "a plug that can't seat gets no limits, though no clearance crosses it" {
  expect run(step_in_pocket) == failure(1, [
    "dimension step is on a loop: something else also joins plug.front and plug.back",
    "dimension pocket is on a loop: something else also joins socket.front and socket.back",
  ])
}

test "a loop is refused even if its sizes agree or are frozen" {
  input = """
    curve turned 10um=2 50um=1
    dimension collar from plug.back to plug.shoulder frozen 2.95mm 3.05mm
    dimension nose from plug.shoulder to plug.tip nominal 2mm curve turned
    dimension overall from plug.back to plug.tip frozen 4.9mm 5.1mm
    """
  expect run(input) == failure(1, [
    on_loop("collar", "plug.back", "plug.shoulder"),
    on_loop("nose", "plug.shoulder", "plug.tip"),
    on_loop("overall", "plug.back", "plug.tip"),
  ])
}

test "a draft with a bad line or a refused clearance hears nothing of its loops" {
  expect run("{step_in_pocket}\nmate") == failure(2, ["line 10: expected: mate SURFACE SURFACE"])
  expect run("{step_in_pocket}\nclearance lost from plug.back to cap.a min 0mm")
    == failure(1, ["clearance lost has no dimension chain: no dimension or mate names cap.a"])
}

test "a loop of mates alone is accepted, unless a clearance crosses it" {
  input = "{three_at_one_face}\nclearance gap from plug.tip to socket.floor min 0mm"
  expect run(three_at_one_face).exit_code == 0
  expect run(input).stderr.contains("clearance gap has two competing chains")
}

test "clearances that pull a size both ways are refused together" {
  input = """
    curve c 10um=2 25um=1 50um=0.6
    dimension pin from plug.face to plug.tip nominal 4.5mm curve c shift -100um 100um
    dimension depth from socket.face to socket.floor nominal 4.55mm curve c
    dimension contact from socket.face to socket.spring frozen 2.44mm 2.48mm
    mate plug.face socket.face
    clearance tip-gap from plug.tip to socket.floor min 50um
    clearance reach from plug.face to plug.tip max 4.7mm
    clearance engagement from socket.spring to plug.tip min 2mm
    """
  expect run(input) == failure(1, ["these clearances can't be kept together: tip-gap, engagement"])
}

test "bad lines, refused clearances and loops are reported instead of a conflict" {
  expect run(tug_of_war) == failure(1, ["these clearances can't be kept together: short, long"])
  expect run("{tug_of_war}\nmate") == failure(2, ["line 5: expected: mate SURFACE SURFACE"])
  expect run("{tug_of_war}\nclearance lost from plug.a to cap.a min 0mm")
    == failure(1, ["clearance lost has no dimension chain: no dimension or mate names cap.a"])
  loop_lines =
    "dimension x from q.a to q.b frozen 1mm 1mm\ndimension y from q.a to q.b frozen 1mm 1mm"
  expect run("{tug_of_war}\n{loop_lines}")
    == failure(1, [on_loop("x", "q.a", "q.b"), on_loop("y", "q.a", "q.b")])
}
