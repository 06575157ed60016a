import random

const sample = """
  stacking statistical  # A comment
  dimension nose from plug.shoulder to plug.tip nominal 8mm curve turned

  dimension bore from socket.face to socket.floor frozen 8.2mm 8255um
  mate plug.shoulder socket.face
  clearance tip-gap from plug.tip to socket.floor min 0.05mm max 0.4mm
  curve turned 10um=5 40um=1
  """

fn mistakes(text: Str) -> List<Text> {
  _ = read_draft(text) catch e { return e.all.map(each => "{each.line}: {each.reason}") }
  []
}

fn is_refused(line: Str, reason: Str) -> Bool {
  mistakes("{sample}\n{line}") is [mistake] and mistake.starts_with("8: {reason}")
}

test "reads every kind of statement" {
  draft = read_draft(sample)
  expect draft.stacking == :statistical
  expect draft.dimensions.map(each => "{each.name} {each.from} {each.to}")
    == ["nose plug.shoulder plug.tip", "bore socket.face socket.floor"]
  expect draft.dimensions[0].sizing is :free(8000, curve, _) and curve.loosest() == 40
  expect draft.dimensions[1].sizing == :frozen(Span { low: 8200, high: 8255 })
  expect draft.mates.map(mate => "{mate.line}: {mate.from} {mate.to}")
    == ["5: plug.shoulder socket.face"]
  expect draft.clearances is [gap] and gap.name == "tip-gap" and gap.min == 50 and gap.max == 400
}

test "a clearance may have just one limit, and stacking is worst-case unless it's given" {
  draft = read_draft("clearance a from p.a to s.a min -1um\nclearance b from p.a to s.a max 2um")
  expect draft.clearances.map(each => (each.min, each.max)) == [(-1, none), (none, 2)]
  expect draft.stacking == :worst_case
}

test "a dimension with a curve may end with a shift" {
  line = "curve shift 1um=1\ndimension d from p.a to p.b nominal 1mm curve shift"
  expect read_draft(line).dimensions[0].sizing is :free(1000, _, none)
  expect read_draft("{line} shift -0.05mm {each("30um", "+30um", "+0.03mm")}").dimensions[0].sizing
    is :free(1000, _, some(Play { low: -50, high: 30 }))
}

test "a shift needs a curve, and two lengths that include zero" {
  free = "dimension d from p.a to p.b nominal 1mm curve turned"
  frozen = "dimension d from p.a to p.b frozen 1mm 2mm"
  range = each("1um 5um", "-5um -1um", "5um -5um")
  expect is_refused("{free} shift {range}", "the shift's range must include zero")
  expect is_refused("{frozen} shift 0um 0um", "a frozen dimension can't shift")
  expect is_refused("{free} shift 0um 0.5um", "'0.5um' isn't a length")
  expect is_refused("{free} shift{each("", " 0um", " 0um 1um 2um")}", "expected: shift LOW HIGH")
  expect is_refused("{free} drift 0um 1um", "expected: dimension NAME")
}

test "a file from Windows reads the same" {
  expect read_draft("\u{feff}" + sample.replace("\n", "\r\n")) == read_draft(sample)
}

test "each kind of mistake is refused" {
  expect is_refused("stacking worst-case", "the stacking is declared twice")
  expect is_refused("curve turned 1um=1", "curve turned is declared twice")
  expect is_refused("dimension bore from p.a to p.b frozen 1mm 1mm", "dimension bore is declared")
  expect is_refused("clearance tip-gap from p.a to p.b min 0mm", "clearance tip-gap is declared")
  expect is_refused("dimension d from p.a to s.a frozen 1mm 2mm", "dimension d spans two sides")
  expect is_refused("dimension d from p.a to p.a frozen 1mm 2mm", "both ends are p.a")
  expect is_refused("dimension d from p.a to p.b frozen 2mm 1mm", "the low limit is above")
  expect is_refused("dimension d from p.a to p.b nominal 1mm curve x", "there's no curve x")
  expect is_refused("dimension d from p.a to p.b nominal 1 curve turned", "'1' isn't a length")
  expect is_refused("dimension d from p.a to p.b", "expected: dimension NAME")
  expect is_refused("mate p.a p.b", "a mate joins two different sides")
  expect is_refused("mate p.a {each("s", "s.", ".a")}", "expected a surface")
  expect is_refused("clearance c from p.a to p.b", "expected: clearance NAME")
  expect is_refused("clearance c from p.a to p.b min 2um max 1um", "the min is above the max")
  expect is_refused("mate p.a s.\u{1b}a", "the line has a control character")
  expect is_refused("gap", "expected stacking, curve, dimension, mate or clearance")
  expect mistakes("stacking rss") == ["1: expected: stacking worst-case, or stacking statistical"]
}

test "all the mistakes are listed in order, and a bad curve is blamed once" {
  expect mistakes("mate\ndimension d from p.a to p.b nominal 1mm curve c\ncurve c")
    == ["1: expected: mate SURFACE SURFACE", "3: a curve needs a point, such as 10um=2.50"]
}

test "each repeat of a mate is listed among the other bad lines, as it's written" {
  expect mistakes("mate p.a s.a\nmate p.a s.a\nmate\nmate p.a s.b\nmate s.a p.a") == [
    "2: the mate of p.a and s.a is declared twice",
    "3: expected: mate SURFACE SURFACE",
    "5: the mate of s.a and p.a is declared twice",
  ]
}

test "damaged text is read or refused, and never panics" (position: u16, new_byte: u8?) {
  var bytes = copy sample.bytes
  index = Int(position) % bytes.size
  if new_byte is some(byte) { bytes[index] = byte } else { bytes.truncate(index) }
  _ = mistakes(bytes.utf8_lossy())
}

test "spacing, comments and line endings don't change the draft" (seed: Int) {
  var rng = random.new(seed), text = "", mate_line = 0
  spaces = [" ", "\t", "   ", "\u{a0}"]
  ends = ["\n", "\r\n", "\r", "\n\n", " # mate a.b c.d\n", "# one # two\r\n", " #\r"]
  for line in sample.replace("# A comment", "").lines() {
    if line.starts_with("mate") {
      mate_line = 1 + text.count("\n") + text.count("\r") - text.count("\r\n")
    }

    for word in line.words() { text.add("{spaces[rng.below(spaces.size)]}{word}") }
    text.add(ends[rng.below(ends.size)])
  }

  // Blank lines move the mate down, and its line is the only thing that may differ.
  var expected = read_draft(sample)
  expected.mates[0].line = mate_line
  expect read_draft(text) == expected
}

test "a comment ends at a lone carriage return, and doesn't hide the clearance after it" {
  text = "dimension d from p.a to p.b frozen 1mm 2mm # old\rclearance c from p.a to p.b min 5mm"
  expect read_draft(text).clearances.size == 1
  expect mistakes("# one\r# two\r\nmate") == ["3: expected: mate SURFACE SURFACE"]
}

test "a comment ends at a line separator, and doesn't hide the clearance after it" {
  text = "# Pasted from a word processor\u{2028}clearance c from p.a to p.b min 5mm"
  expect read_draft(text).clearances.size == 1
}

// These are all the breaks that Unicode makes mandatory (UAX #14).
test "every line break ends a statement or a comment, and counts as one line" {
  end = each("\n", "\r\n", "\r", "\u{b}", "\u{c}", "\u{85}", "\u{2028}", "\u{2029}")
  text = sample.replace("\n", each("", " # A note") + end)
  expect mistakes(text) == [] and read_draft(text) == read_draft(sample)
  expect mistakes("{text}{end}mate") == ["8: expected: mate SURFACE SURFACE"]
}

test "a bad curve doesn't hide a mistake in a dimension that uses it" {
  expect mistakes("curve c\ndimension d from p.a to s.b nominal 1mm curve c") == [
    "1: a curve needs a point, such as 10um=2.50",
    "2: dimension d spans two sides, so no one maker can hold it",
  ]
}

test "the lines that are listed are just the bad ones, whatever else is bad" (seed: Int) {
  // Each has a good line, and then some ways to get it wrong.
  spellings: List<List<Text>> = [
    ["stacking statistical", "stacking rss"],
    ["curve c 1um=2 5um=1", "curve c", "curve c 1um=1 5um=2", "curve c 1um=2\u{1b}"],
    [
      "dimension d from p.a to p.b nominal 1mm curve c",
      "dimension d from p.a to s.b nominal 1mm curve c",
      "dimension d from p.a to p.a nominal 1mm curve c",
      "dimension d from p.a to b nominal 1mm curve c",
      "dimension d from p.a to p.b nominal 1 curve c",
      "dimension d from p.a to p.b nominal 1mm curve other",
      "dimension d from p.a to p.b nominal 1mm curve c shift 1um 2um",
      "dimension d from p.a to p.b frozen 1mm 2mm shift 0um 2um",
    ],
    ["dimension e from s.a to s.b frozen 1mm 2mm", "dimension e from s.a to s.b frozen 2mm 1mm"],
    ["mate p.a s.a", "mate p.a p.b"],
    ["clearance g from p.b to s.b min 0mm", "clearance g from p.b to s.b min 0"],
  ]

  var rng = random.new(seed), text = "", bad = List<Text>(), line = 0
  for ways in spellings {
    var is_declared = false
    for _ in 0..1 + rng.below(2) {
      way = if rng.chance(0.5) { 0 } else { rng.below(ways.size) }
      line += 1
      text.add("{ways[way]}\n")
      if way > 0 or is_declared { bad.push("{line}") }

      // A bad line still declares its name, but a bad mate here has other surfaces.
      is_declared = way == 0 or not ways[0].starts_with("mate")
    }
  }

  expect mistakes(text).map(mistake => Text(mistake.cut(':').0)) == bad
}
