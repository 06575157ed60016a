// What it means for a draft to be the one that was written. Nothing here runs.
import ./curves { Curve, spell_curve }
import ./drafts { Clearance, Dimension, Draft, Mate, Play, Stacking, Surface }
import ./lengths { spells }

// The words of one line.
pub type Statement = List<Str>

pub spec fn begins(words: [Str], keyword: Str) -> Bool { words.size > 0 and words[0] == keyword }

pub spec fn of_kind(statements: [Statement], keyword: Str) -> [Statement] {
  statements.filter(words => begins(words, keyword))
}

pub spec fn names(word: Str, surface: Surface) -> Bool {
  word.cut('.') is (side, some(name)) and side == surface.side and name == surface.name
}

pub spec fn states_curve(words: [Str], name: Str, curve: Curve) -> Bool {
  words is ["curve", own_name, ..] and own_name == name and spell_curve(words[2..], curve)
}

pub spec fn state_shift(words: [Str], shift: Play?) -> Bool {
  play = shift else return words.is_empty()
  words is ["shift", low, high] and spells(low, play.low) and spells(high, play.high)
}

pub spec fn states_dimension(words: [Str], dimension: Dimension) -> Bool {
  words is ["dimension", name, "from", from, "to", to, ..]
    and name == dimension.name
    and names(from, dimension.from)
    and names(to, dimension.to)
    and dimension.from.side == dimension.to.side
    and match dimension.sizing {
      :frozen(limits) => words is [_, _, _, _, _, _, "frozen", low, high]
        and spells(low, limits.low)
        and spells(high, limits.high)
      :free(nominal, _, shift) => words is [_, _, _, _, _, _, "nominal", size, "curve", _, ..]
        and spells(size, nominal)
        and state_shift(words[10..], shift)
    }
}

// A dimension's curve is stated on a line of its own, under the name that follows `curve`.
pub spec fn has_named_curve(statements: [Statement], words: [Str], dimension: Dimension) -> Bool {
  :free(_, curve, _) = dimension.sizing else return true
  words.get(9) is some(name) and any other in statements { states_curve(other, name, curve) }
}

pub spec fn states_mate(words: [Str], mate: Mate) -> Bool {
  words is ["mate", from, to] and names(from, mate.from) and names(to, mate.to)
}

pub spec fn state_bounds(words: [Str], min: Int?, max: Int?) -> Bool {
  match (min, max) {
    (some(least), some(most)) =>
      words is ["min", low, "max", high] and spells(low, least) and spells(high, most)
    (some(least), none) => words is ["min", low] and spells(low, least)
    (none, some(most)) => words is ["max", high] and spells(high, most)
    (none, none) => false
  }
}

pub spec fn states_clearance(words: [Str], clearance: Clearance) -> Bool {
  words is ["clearance", name, "from", from, "to", to, ..]
    and name == clearance.name
    and names(from, clearance.from)
    and names(to, clearance.to)
    and state_bounds(words[6..], clearance.min, clearance.max)
}

pub spec fn states_stacking(words: [Str], stacking: Stacking) -> Bool {
  match stacking {
    :worst_case => words is ["stacking", "worst-case"]
    :statistical => words is ["stacking", "statistical"]
  }
}

// Whether the line is blank, or begins with a word that the format knows.
pub spec fn is_known(words: [Str]) -> Bool {
  words is []
    | ["stacking", ..]
    | ["curve", ..]
    | ["dimension", ..]
    | ["mate", ..]
    | ["clearance", ..]
}

pub spec fn state_dimensions(
  statements: [Statement],
  lines: [Statement],
  dimensions: [Dimension],
) -> Bool {
  lines.size == dimensions.size and every at, words in lines {
    states_dimension(words, dimensions[at]) and has_named_curve(statements, words, dimensions[at])
  }
}

pub spec fn state_mates(lines: [Statement], mates: [Mate]) -> Bool {
  lines.size == mates.size and every at, words in lines { states_mate(words, mates[at]) }
}

pub spec fn state_clearances(lines: [Statement], clearances: [Clearance]) -> Bool {
  lines.size == clearances.size
    and every at, words in lines { states_clearance(words, clearances[at]) }
}

// The draft has a dimension, a mate or a clearance for each line of that kind, in order, and each
// is as its line says. No line is passed over.
pub spec fn is_written(statements: [Statement], draft: Draft) -> Bool {
  (every words in statements { is_known(words) })
    and state_dimensions(statements, of_kind(statements, "dimension"), draft.dimensions)
    and state_mates(of_kind(statements, "mate"), draft.mates)
    and state_clearances(of_kind(statements, "clearance"), draft.clearances)
}

// The stacking is the one that's stated, or else worst-case.
pub spec fn is_stated(statements: [Statement], stacking: Stacking) -> Bool {
  words = of_kind(statements, "stacking").last() else return stacking == :worst_case
  states_stacking(words, stacking)
}
