// Lengths, which are whole micrometers.

const max_length = 1_000_000_000  // A kilometer. It keeps sums and squares exact.

// A distance along the connector's axis. It's negative if it runs backward.
pub type Length = Int where -max_length <= it <= max_length

// How many hundredths a micrometer has. Tolerances in inches are whole numbers of those too.
pub const micrometer = 100

// The sizes from `low` to `high`, both included.
pub data Span { low: Int, high: Int }

// The tolerance of limits that are centered on a whole micrometer.
pub spec fn half_width(span: Span) -> Int { (span.high - span.low) / 2 }

type Millimeters = Decimal(3)

// Whether the word is a number and its unit that come to this many micrometers.
pub spec fn spells(word: Str, micrometers: Int) -> Bool {
  opaque
  if word.size > Size.max_items() { return false }  // A proof's words may be longer than code's.
  if word.strip_suffix("mm") is some(number) {
    return Millimeters.read(number) is some(mm) and mm.units == micrometers
  }

  (word.ends_with("um") and parsed_int(word.bytes[..word.size - 2]) == micrometers)
    or ((word.ends_with("\u{b5}m") or word.ends_with("\u{3bc}m"))
      and parsed_int(word.bytes[..word.size - 3]) == micrometers)
}

// Reads a length with its unit, such as "8.25mm" or "20um". It never rounds.
pub fn read(word: Str) -> Length? {
  claim if result is some(length) { spells(word, length) }

  if word.strip_suffix("mm") is some(number) {
    return Length.of((try Millimeters.read(number)).units)
  }

  // The micro sign and the Greek letter look alike, and keyboards have either.
  number = try (word.strip_suffix("um")
    else word.strip_suffix("\u{b5}m")
    else word.strip_suffix("\u{3bc}m"))
  Length.of(try number.to_int())
}

// A length in millimeters, with exactly three decimal places.
pub spec fn mm_text(micrometers: Int) -> [u8] { fixed_point_text(micrometers, 3) }

pub fn in_mm(micrometers: Int) -> Text {
  claim result == mm_text(micrometers)

  Millimeters.units(micrometers).text()
}

// The same, with a plus sign if it's above zero.
pub spec fn signed_mm_text(micrometers: Int) -> [u8] {
  if micrometers > 0 { "+" + mm_text(micrometers) } else { mm_text(micrometers) }
}

pub fn signed_mm(micrometers: Int) -> Text {
  claim result == signed_mm_text(micrometers)

  if micrometers > 0 { "+{in_mm(micrometers)}" } else { in_mm(micrometers) }
}

// So printed limits can be copied into the next edition's draft as frozen ones.
pub proof fn printed_lengths_read_back(length: Length, word: Str) {
  require word == mm_text(length) + "mm"
  claim read(word) == length
}

expect read("8.25mm") == 8250 and read("-0.001mm") == -1 and read("12mm") == 12_000
expect read("20um") == 20 and read("20\u{b5}m") == 20 and read("20\u{3bc}m") == 20
expect read("0.0005mm") is none and read("2.5um") is none
expect read("8.25") is none and read("mm") is none and read("1000000.001mm") is none
expect in_mm(8250) == "8.250" and in_mm(-7) == "-0.007"
expect signed_mm(45) == "+0.045" and signed_mm(-15) == "-0.015" and signed_mm(0) == "0.000"

test "a length reads back as it's printed" (length: Length) {
  expect read("{in_mm(length)}mm") == length
}
