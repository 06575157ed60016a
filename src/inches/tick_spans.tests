import ../lengths { Length }

pub fn shown(inches: TickSpan?) -> Text {
  span = inches else return "none"
  "{in_inches(span.low)} {in_inches(span.high)}"
}

fn rounded(low: Int, high: Int) -> Text { shown(rounded_inward(Span { low, high })) }

test "limits that are whole ticks stay as they are" {
  expect rounded(6223, 6477) == "0.2450 0.2550"
  expect rounded(-254, 0) == "-0.0100 0.0000"
  expect rounded(25_400, 25_400) == "1.0000 1.0000"
}

test "others round inward, though a tick outside is nearer" {
  expect rounded(7980, 8021) == "0.3142 0.3157"  // 0.31417 and 0.31579
  expect rounded(-8021, -7980) == "-0.3157 -0.3142"
  expect rounded(1, 10) == "0.0001 0.0003"  // 0.00004 and 0.00039
  expect rounded(-2, 2) == "0.0000 0.0000"
}

test "close limits may have one tick between them, or none" {
  expect rounded(999, 1001) == "0.0394 0.0394"
  expect rounded(1001, 1003) == "none" and rounded(1000, 1000) == "none"
}

test "limits that are 3 µm apart always have a tick between them" (low: Length) {
  expect rounded(low, low + 3) != "none"
}
