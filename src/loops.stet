// Says which dimensions are on loops. Parts with such a dimension may not go together, since the
// rest of the loop fixes its size too.
import ./drafts { Draft, Surface }

part proofs/loops

// The two ends of each mate, and then of each dimension.
pub spec fn links_of(draft: Draft) -> [(Surface, Surface)] {
  draft.mates.map(each => (each.from, each.to)) + draft.dimensions.map(each => (each.from, each.to))
}

// One of the ends that the links join to `end`, which stands for all of them. Each link merges the
// piece that it goes to into the one that it comes from.
pub spec fn piece<T: Exact>(links: [(T, T)], end: T) -> T {
  (from, to) = links.last() else return end
  rest = links[..links.size - 1]
  if identical(piece(rest, end), piece(rest, to)) { piece(rest, from) } else { piece(rest, end) }
}

pub spec fn are_joined<T: Exact>(links: [(T, T)], first: T, second: T) -> Bool {
  identical(piece(links, first), piece(links, second))
}

// Whether the other links also join the ends of this one.
pub spec fn is_bypassed<T: Exact>(links: [(T, T)], at: Int) -> Bool {
  (from, to) = links.get(at) else return false
  are_joined(links.without(at), from, to)
}

// Whether other dimensions or mates, or both, also join the surfaces of the dimension at `index`.
pub spec fn is_on_loop(draft: Draft, index: Int) -> Bool {
  is_bypassed(links_of(draft), draft.mates.size + index)
}

pub spec fn has_loop(draft: Draft) -> Bool {
  any index in 0..draft.dimensions.size { is_on_loop(draft, index) }
}
