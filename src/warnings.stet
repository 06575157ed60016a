// Finds likely slips in a draft that are no grounds for refusing it.
import ./drafts { Draft, Surface }
import ./parsing

// A mate with a surface that nothing else names joins nothing, so a mistyped one can hide a loop.
// There's a message for each such surface, in the order written. `draft` was read from `text`.
pub fn warnings(text: Str, draft: Draft) -> List<Text> {
  lone = lone_surfaces(draft)
  if lone.is_empty() { return [] }

  var messages = List<Text>()
  for at, line in lines_of_mates(text) {
    for surface in [draft.mates[at].from, draft.mates[at].to] {
      if lone.has(surface) {
        messages.push("line {line}: warning: no other line names {surface}")
      }
    }
  }

  messages
}

// The surfaces that one mate names, and no other statement does.
fn lone_surfaces(draft: Draft) -> Set<Surface> {
  var mated = Set<Surface>(), lone = Set<Surface>()
  for mate in draft.mates {
    for surface in [mate.from, mate.to] {
      if mated.add(surface) { lone.add(surface) } else { lone.swap_remove(surface) }
    }
  }

  for dimension in draft.dimensions {
    lone.swap_remove(dimension.from)
    lone.swap_remove(dimension.to)
  }

  for clearance in draft.clearances {
    lone.swap_remove(clearance.from)
    lone.swap_remove(clearance.to)
  }

  lone
}

fn lines_of_mates(text: Str) -> List<Int> {
  var lines = List<Int>()
  for index, words in parsing.split(text) {
    if words.first() == "mate" { lines.push(index + 1) }
  }

  lines
}
