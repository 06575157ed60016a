fn curve(text: Str) -> Curve { Curve.read(text.words().list()) }

fn reason(text: Str) -> Text {
  _ = curve(text) catch e { return e.reason }
  "accepted"
}

test "the cost runs straight between points, which may be in any order" {
  turned = curve("0.04mm=1 10um=5 25um=2")
  expect turned.tightest() == 10 and turned.loosest() == 40
  expect [10, 11, 25, 26, 40].map(t => turned.cost(t).text())
    == ["5.0000", "4.8000", "2.0000", "1.9333", "1.0000"]
  expect turned.cost(27) == 1.8667
  expect turned.extra_cost(26).is_near(14.0 / 15.0, 1e-12)
  expect not turned.covers(9) and not turned.covers(41)
}

test "a curve of one point offers one tolerance" {
  expect curve("7um=3").cost(7) == 3 and not curve("7um=3").covers(8)
}

test "the widest and dearest curve doesn't overflow" {
  expect curve("1um=1000000000 10mm=1000000000").cost(5000) == 1_000_000_000
}

test "a cost between whole micrometers is on the same line, and rounds half up" {
  expect curve("10um=5 19um=5 20um=1").fine_cost(1905) == 4.8
  expect [100, 150, 151, 200].map(at => curve("1um=0.0001 2um=0").fine_cost(at).units)
    == [1, 1, 0, 0]
  expect curve("1um=1000000000 10mm=1000000000").fine_cost(500_050) == 1_000_000_000
}

test "a bad curve is refused" {
  expect reason("") == "a curve needs a point, such as 10um=2.50"
  expect reason("10um") == "expected a point such as 10um=2.50, but found '10um'"
  expect reason("10um=1 0.01mm=2") == "the curve has two costs for 10um"
  expect reason("10um=1 20um=2") == "20um costs more than 10um, which is tighter"
  expect reason("{each("0um", "-1um", "2.5um", "10001um", "10")}=1").contains("a whole tolerance")
  expect reason("1um={each("-1", "0.00001", "1000000001", "x")}").contains("isn't a cost")
}
