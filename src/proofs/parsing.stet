// Why reading a line at a time gives the draft that was written.
part of parsing

type Curves = Map<Text, Curve?>

spec fn are_all_good(curves: Curves) -> Bool {
  every _, entry in curves { entry is not none }
}

spec fn are_stated(lines: [Statement], curves: Curves) -> Bool {
  every name, entry in curves {
    if entry is some(curve) {
      any words in lines { statements.states_curve(words, name, curve) }
    }
  }
}

spec fn Reader.has_stated_curves(self, lines: [Statement]) -> Bool {
  are_stated(lines, @curves) and (are_all_good(@curves) or not @mistakes.is_empty())
}

// Any entry that's new is the curve that the words state, or is none because they have a mistake.
spec fn adds_curve(before: Curves, words: [Str], after: Curves, is_good: Bool) -> Bool {
  every name, entry in after {
    (before.has(name) and identical(before[name], entry))
      or if entry is some(curve) {
        statements.states_curve(words, name, curve)
      } else {
        not is_good
      }
  }
}

spec fn has_curve(curves: Curves, words: [Str], dimension: Dimension) -> Bool {
  :free(_, curve, _) = dimension.sizing else return true
  words.get(9) is some(name) and curves.get(name) is some(some(named)) and named == curve
}

// Whether `after` is `before` with what one line states.
spec fn adds(before: Draft, words: [Str], after: Draft, curves: Curves) -> Bool {
  statements.is_known(words)
    and (if begins(words, "dimension") {
      after.dimensions.last() is some(added)
        and after.dimensions == before.dimensions + [added]
        and statements.states_dimension(words, added)
        and has_curve(curves, words, added)
    } else {
      after.dimensions == before.dimensions
    })
    and (if begins(words, "mate") {
      after.mates.last() is some(added)
        and after.mates == before.mates + [added]
        and statements.states_mate(words, added)
    } else {
      after.mates == before.mates
    })
    and (if begins(words, "clearance") {
      after.clearances.last() is some(added)
        and after.clearances == before.clearances + [added]
        and statements.states_clearance(words, added)
    } else {
      after.clearances == before.clearances
    })
    and if begins(words, "stacking") {
      statements.states_stacking(words, after.stacking)
    } else {
      after.stacking == before.stacking
    }
}

// Whether the draft has just what the lines that are done state.
spec fn has_read(lines: [Statement], done: [Statement], draft: Draft) -> Bool {
  (every words in done { statements.is_known(words) })
    and statements.state_dimensions(lines, statements.of_kind(done, "dimension"), draft.dimensions)
    and statements.state_mates(statements.of_kind(done, "mate"), draft.mates)
    and statements.state_clearances(statements.of_kind(done, "clearance"), draft.clearances)
    and is_stated(done, draft.stacking)
}
