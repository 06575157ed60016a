// Why a chain has no competitor if cutting its links leaves each of its surfaces in its own piece,
// and why there's no chain between two pieces.
part of chains

spec fn lists_every_link(draft: Draft, links: [Link]) -> Bool {
  links.size == draft.dimensions.size + draft.mates.size and every edge, link in links {
    match link {
      :dimension(index) => index == edge and index < draft.dimensions.size
      :mate(index) => draft.dimensions.size + index == edge
    }
  }
}

spec fn is_node_for(nodes: Map<Surface, Size>, surface: Surface, node: Int) -> Bool {
  nodes.get(surface) is some(number) and number == node
}

spec fn is_edge_for(draft: Draft, nodes: Map<Surface, Size>, link: Link, edge: (Int, Int)) -> Bool {
  match link {
    :dimension(index) => index < draft.dimensions.size
      and is_node_for(nodes, draft.dimensions[index].from, edge.0)
      and is_node_for(nodes, draft.dimensions[index].to, edge.1)
    :mate(index) => index < draft.mates.size
      and is_node_for(nodes, draft.mates[index].from, edge.0)
      and is_node_for(nodes, draft.mates[index].to, edge.1)
  }
}

spec fn piece_of(nodes: Map<Surface, Size>, pieces: [Size], surface: Surface) -> Int {
  node = nodes.get(surface) else return -1
  pieces.get(node) else -1
}

// Each link that isn't cut has both of its ends in one piece.
spec fn holds_together(
  draft: Draft,
  nodes: Map<Surface, Size>,
  pieces: [Size],
  cut: [Step],
) -> Bool {
  (every index, dimension in draft.dimensions {
    piece_of(nodes, pieces, dimension.from) == piece_of(nodes, pieces, dimension.to)
      or any step in cut { step.link is :dimension(at) and at == index }
  })
    and (every index, mate in draft.mates {
      piece_of(nodes, pieces, mate.from) == piece_of(nodes, pieces, mate.to)
        or any step in cut { step.link is :mate(at) and at == index }
    })
}

// The surface that a chain to `end` has reached after `count` steps.
spec fn stop(draft: Draft, chain: [Step], end: Surface, count: Int) -> Surface {
  step = chain.get(count) else return end
  start_of(draft, step) else end
}

// Each of the chain's surfaces is in a piece of its own.
spec fn is_apart(
  draft: Draft,
  nodes: Map<Surface, Size>,
  pieces: [Size],
  chain: [Step],
  end: Surface,
) -> Bool {
  every later in 0..=chain.size {
    every earlier in 0..later {
      piece_of(nodes, pieces, stop(draft, chain, end, earlier))
        != piece_of(nodes, pieces, stop(draft, chain, end, later))
    }
  }
}

proof fn steps_join_stops(draft: Draft, chain: [Step], start: Surface, end: Surface) {
  require leads(draft, chain, start, end)
  claim stop(draft, chain, end, 0) == start
  claim every at, step in chain {
    joins(draft, step, stop(draft, chain, end, at), stop(draft, chain, end, at + 1))
  }

  if chain.last() is some(last) and start_of(draft, last) is some(before) {
    steps_join_stops(draft, chain[..chain.size - 1], start, before)
  }
}

proof fn stops_are_distinct(draft: Draft, chain: [Step], start: Surface, end: Surface, count: Int) {
  require is_chain(draft, chain, start, end)
  claim if 0 <= count < chain.size { stop(draft, chain, end, count) != end }
}

// A chain that has come to the piece of this one's stop number `count` began with the same steps,
// and has passed that stop, or is at it.
proof fn other_chains_follow(
  draft: Draft,
  nodes: Map<Surface, Size>,
  pieces: [Size],
  chain: [Step],
  start: Surface,
  end: Surface,
  other: [Step],
  here: Surface,
  count: Int,
) {
  require leads(draft, chain, start, end) and is_chain(draft, other, start, here)
  require holds_together(draft, nodes, pieces, chain) and is_apart(draft, nodes, pieces, chain, end)
  require 0 <= count <= chain.size
  require piece_of(nodes, pieces, here) == piece_of(nodes, pieces, stop(draft, chain, end, count))
  decreases other.size
  claim count <= other.size and other[..count] == chain[..count]
  claim stop(draft, other, here, count) == stop(draft, chain, end, count)

  steps_join_stops(draft, chain, start, end)
  if other.last() is some(last) and start_of(draft, last) is some(before) {
    rest = other[..other.size - 1]
    if chain.find_where(step => step.link == last.link) is some(at) {
      prove joins(draft, chain[at], stop(draft, chain, end, at), stop(draft, chain, end, at + 1))
      if last.is_forward == chain[at].is_forward {
        // It has just gone the chain's way, from one stop to the next.
        prove here == stop(draft, chain, end, at + 1) and before == stop(draft, chain, end, at)
        other_chains_follow(draft, nodes, pieces, chain, start, end, rest, before, at)
        stops_are_distinct(draft, rest, start, before, at)

        // It can't have been at that stop before, so it has taken no detour.
        prove rest.size == at
      } else {
        // Going back along the chain would visit a surface twice.
        prove here == stop(draft, chain, end, at) and before == stop(draft, chain, end, at + 1)
        other_chains_follow(draft, nodes, pieces, chain, start, end, rest, before, at + 1)
      }
    } else {
      other_chains_follow(draft, nodes, pieces, chain, start, end, rest, before, count)
    }
  }
}

proof fn chain_between_pieces_is_the_only_one(
  draft: Draft,
  nodes: Map<Surface, Size>,
  pieces: [Size],
  chain: [Step],
  clearance: Clearance,
) {
  spec start = clearance.from
  spec end = clearance.to

  require is_chain(draft, chain, start, end)
  require holds_together(draft, nodes, pieces, chain) and is_apart(draft, nodes, pieces, chain, end)

  claim is_only_chain(draft, chain, clearance)

  prove every other: Chain {
    if is_chain(draft, other, start, end) { other == chain }
  } by {
    other_chains_follow(draft, nodes, pieces, chain, start, end, other, end, chain.size)
    stops_are_distinct(draft, other, start, end, chain.size)
  }
}

proof fn chains_stay_in_one_piece(
  draft: Draft,
  nodes: Map<Surface, Size>,
  pieces: [Size],
  chain: [Step],
  start: Surface,
  end: Surface,
) {
  require holds_together(draft, nodes, pieces, []) and leads(draft, chain, start, end)
  claim piece_of(nodes, pieces, start) == piece_of(nodes, pieces, end)

  if chain.last() is some(last) and start_of(draft, last) is some(before) {
    chains_stay_in_one_piece(draft, nodes, pieces, chain[..chain.size - 1], start, before)
  }
}

proof fn chains_end_at_nodes(assembly: Assembly, chain: [Step], clearance: Clearance) {
  claim if is_behind(assembly.draft, chain, clearance) {
    assembly.nodes.has(clearance.from) and assembly.nodes.has(clearance.to)
  }

  if is_behind(assembly.draft, chain, clearance) {
    steps_join_stops(assembly.draft, chain, clearance.from, clearance.to)
    steps_join_nodes(
      assembly,
      chain[0],
      clearance.from,
      stop(assembly.draft, chain, clearance.to, 1),
    )
  }
}

proof fn steps_join_nodes(assembly: Assembly, step: Step, start: Surface, end: Surface) {
  require joins(assembly.draft, step, start, end)
  claim assembly.nodes.has(start) and assembly.nodes.has(end)

  edge = match step.link {
    :dimension(index) => index
    :mate(index) => assembly.draft.dimensions.size + index
  }

  prove assembly.links[edge] == step.link
}
