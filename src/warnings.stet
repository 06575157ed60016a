// Finds likely slips in a draft that are no grounds for refusing it.
import ./drafts { Draft, Surface }

// A mate with a surface that nothing else names joins nothing, so a mistyped one can hide a loop.
// There's a message for each such surface, in the order written.
pub fn warnings(draft: Draft) -> List<Text> {
  lone = lone_surfaces(draft)
  var messages = List<Text>()
  for mate in draft.mates {
    for surface in [mate.from, mate.to] {
      if lone.has(surface) {
        messages.push("line {mate.line}: warning: no other line names {surface}")
      }
    }
  }

  messages
}

// The surfaces that one mate names, and no other statement does.
fn lone_surfaces(draft: Draft) -> Set<Surface> {
  var mated = Set<Surface>(), lone = Set<Surface>()
  for mate in draft.mates {
    for surface in [mate.from, mate.to] {
      if mated.add(surface) { lone.add(surface) } else { lone.swap_remove(surface) }
    }
  }

  for dimension in draft.dimensions {
    lone.swap_remove(dimension.from)
    lone.swap_remove(dimension.to)
  }

  for clearance in draft.clearances {
    lone.swap_remove(clearance.from)
    lone.swap_remove(clearance.to)
  }

  lone
}
