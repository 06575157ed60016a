// Reads a draft from its text, which has one statement on each line. README.md has the format.
import unicode
import ./curves { BadCurve, Curve }
import ./drafts { Clearance, Dimension, Draft, Mate, Play, Stacking, Surface }
import ./lengths { Length, Span }
import ./statements { Statement, begins, is_stated, is_written, names, state_bounds, state_shift }

part proofs/parsing

pub data Mistake { line: Int, reason: Text }
pub data Mistakes { all: List<Mistake> }

type BadLine { reason: Text }

type Reader {
  draft: Draft = Draft {},
  // A curve that has a mistake is none, so that its dimensions aren't blamed for it too.
  curves: Map<Text, Curve?> = Map(),
  declared: Set<Text> = Set(),
  mistakes: List<Mistake> = [],
}

// Besides LF and CR LF. An editor may show any of them as a new line, so a comment mustn't run past
// one.
const line_breaks: List<Text> = ["\r", "\u{b}", "\u{c}", "\u{85}", "\u{2028}", "\u{2029}"]

// The words of each line, up to its comment.
pub fn split(text: Str) -> List<Statement> {
  var lines = text.trim_prefix("\u{feff}").lines()
  for line_break in line_breaks { lines = lines.flat_map(line => line.split_text(line_break)) }
  lines.map(line => unicode.words(line.cut('#').0))
}

// Fails with every line that has a mistake, in order.
pub fn read_draft(text: Str) -> Draft {
  claim if succeeds {
    is_written(split(text), result) and is_stated(split(text), result.stacking)
  }

  lines = split(text)
  var reader = Reader {}

  // Curves are read first, so that they may stand anywhere.
  for index, words in lines {
    invariant has_read(lines, [], reader.draft)
    invariant reader.has_stated_curves(lines)

    if words.first() == "curve" { reader.read_line(index + 1, words) }
  }

  for index, words in lines {
    invariant reader.has_stated_curves(lines)
    invariant if reader.mistakes.is_empty() { has_read(lines, lines[..index], reader.draft) }

    if words.first() is some(keyword) and keyword != "curve" { reader.read_line(index + 1, words) }
  }

  if not reader.mistakes.is_empty() {
    fail Mistakes { all: reader.mistakes.sorted_by(mistake => mistake.line) }
  }

  reader.draft
}

fn Reader.read_line(edit self, line: Int, words: [Str]) {
  claim @mistakes.size >= (old @mistakes).size
  claim if begins(words, "curve") {
    identical(@draft, old @draft) and adds_curve(old @curves, words, @curves, @mistakes.is_empty())
  } else {
    identical(@curves, old @curves)
  }

  claim if @mistakes.is_empty() and are_all_good(old @curves) {
    adds(old @draft, words, @draft, @curves)
  }

  var problem: Text? = none
  @read_statement(line, words) catch e {
    problem = match e {
      BadLine(bad) => bad.reason
      BadCurve(bad) => bad.reason
    }
  }

  // Such a line is still read, so that the other lines know of the name that it declares.
  if words.any(word => word.chars.any(char => char.is_unsafe_to_print())) {
    problem = "the line has a control character"
  }

  if problem is some(reason) { @mistakes.push(Mistake { line, reason }) }
}

fn Reader.read_statement(edit self, line: Int, words: [Str]) {
  claim if begins(words, "curve") {
    identical(@draft, old @draft) and adds_curve(old @curves, words, @curves, succeeds)
  } else {
    identical(@curves, old @curves)
  }

  claim if succeeds and are_all_good(old @curves) { adds(old @draft, words, @draft, @curves) }

  match words {
    ["stacking", word] => {
      @declare("the stacking")
      @draft.stacking = Stacking.all.first_where(stacking => stacking.word == word)
        else fail BadLine { reason: usage("stacking") }
    }
    ["curve", name, ..] => {
      @declare("curve {name}")
      @curves[name] = none
      @curves[name] = Curve.read(words[2..])
    }
    ["dimension", name, "from", first, "to", second, "nominal", size, "curve", curve_name, ..]
        if words[10..] is [] | ["shift", ..] => {
      (from, to) = @declare_dimension(name, first, second)
      nominal = read_length(size)
      shift = read_shift(words[10..])
      found = @curves.get(curve_name) else fail BadLine { reason: "there's no curve {curve_name}" }
      if copy found is some(curve) {
        @draft.dimensions.push(Dimension { name, from, to, sizing: :free(nominal, curve, shift) })
      }
    }
    ["dimension", name, "from", first, "to", second, "frozen", low, high] => {
      (from, to) = @declare_dimension(name, first, second)
      limits = Span { low: read_length(low), high: read_length(high) }
      if limits.low > limits.high {
        fail BadLine { reason: "the low limit is above the high one" }
      }

      @draft.dimensions.push(Dimension { name, from, to, sizing: :frozen(limits) })
    }
    ["dimension", name, "from", first, "to", second, "frozen", _, _, "shift", ..] => {
      _ = @declare_dimension(name, first, second)
      fail BadLine { reason: "a frozen dimension can't shift" }
    }
    ["mate", first, second] => {
      (from, to) = read_ends(first, second)
      if from.side == to.side { fail BadLine { reason: "a mate joins two different sides" } }
      @declare("the mate of {first} and {second}")
      @declared.add("the mate of {second} and {first}")  // It's the same mate either way round.
      @draft.mates.push(Mate { from, to, line })
    }
    ["clearance", name, "from", first, "to", second, ..] => {
      @declare("clearance {name}")
      (from, to) = read_ends(first, second)
      (min, max) = read_bounds(words[6..])
      @draft.clearances.push(Clearance { name, from, to, min, max })
    }
    else => fail BadLine { reason: usage(words[0]) }
  }
}

fn Reader.declare(edit self, what: Str) {
  if @declared.has(what) { fail BadLine { reason: "{what} is declared twice" } }
  @declared.add(what)
}

// Returns the dimension's two surfaces.
fn Reader.declare_dimension(edit self, name: Str, first: Str, second: Str) -> (Surface, Surface) {
  claim if succeeds {
    names(first, result.0) and names(second, result.1) and result.0.side == result.1.side
  }

  @declare("dimension {name}")
  (from, to) = read_ends(first, second)
  if from.side != to.side {
    fail BadLine { reason: "dimension {name} spans two sides, so no one maker can hold it" }
  }

  (from, to)
}

fn read_ends(first: Str, second: Str) -> (Surface, Surface) {
  claim if succeeds { names(first, result.0) and names(second, result.1) }

  ends = (read_surface(first), read_surface(second))
  if first == second { fail BadLine { reason: "both ends are {first}" } }
  ends
}

fn read_surface(word: Str) -> Surface {
  if word.cut('.') is (side, some(name)) and not side.is_empty() and not name.is_empty() {
    return Surface { side, name }
  }

  fail BadLine { reason: "expected a surface such as plug.tip, but found '{word}'" }
}

fn read_bounds(words: [Str]) -> (Length?, Length?) {
  claim if succeeds { state_bounds(words, result.0, result.1) }

  match words {
    ["min", low] => (read_length(low), none)
    ["max", high] => (none, read_length(high))
    ["min", low, "max", high] => {
      (least, most) = (read_length(low), read_length(high))
      if least > most { fail BadLine { reason: "the min is above the max" } }
      (least, most)
    }
    else => fail BadLine { reason: usage("clearance") }
  }
}

fn read_shift(words: [Str]) -> Play? {
  claim if succeeds { state_shift(words, result) }

  if words.is_empty() { return none }
  ["shift", first, second] = words else fail BadLine { reason: "expected: shift LOW HIGH" }
  (low, high) = (read_length(first), read_length(second))
  if not low <= 0 <= high {
    fail BadLine { reason: "the shift's range must include zero" }
  }

  Play { low, high }
}

fn read_length(word: Str) -> Length {
  lengths.read(word) else fail BadLine {
    reason: "'{word}' isn't a length such as 8.25mm or 20um, in whole micrometers up to 1 km",
  }
}

fn usage(keyword: Str) -> Text {
  match keyword {
    "stacking" => "expected: stacking worst-case, or stacking statistical"
    "curve" => "expected: curve NAME TOLERANCE=COST ..."
    "dimension" => "expected: dimension NAME from SURFACE to SURFACE, "
      + "then nominal LENGTH curve NAME, or frozen LOW HIGH"
    "mate" => "expected: mate SURFACE SURFACE"
    "clearance" =>
      "expected: clearance NAME from SURFACE to SURFACE, " + "then min LENGTH, max LENGTH or both"
    else => "expected stacking, curve, dimension, mate or clearance, but found '{keyword}'"
  }
}
