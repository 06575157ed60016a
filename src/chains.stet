// Finds the chain of dimensions behind a clearance.
import graph { Network, ShortestPath, UnionFind }
import ./drafts { Clearance, Draft, Surface }

part proofs/chains

// Each holds a position in the draft's list.
pub type Link = dimension(Size) | mate(Size)

// A step is forward if it goes from its link's `from` surface to its `to` surface.
pub data Step { link: Link, is_forward: Bool }

pub type Chain = List<Step>

pub type NoSingleChain =
  | unknown_surface(Surface)
  | disconnected
  | only_mates
  | competing(Chain, Chain)

// The surfaces, joined by the dimensions and the mates. Edge number i is links[i].
pub type Assembly {
  pub readonly draft: Draft,
  nodes: Map<Surface, Size>,
  links: List<Link>,
  edges: List<(Int, Int)>,
  network: Network,
}
  claim lists_every_link(@draft, @links) and @edges.size == @links.size
  claim every edge, link in @links { is_edge_for(@draft, @nodes, link, @edges[edge]) }
  claim every edge in @edges { 0 <= edge.0 < @nodes.size and 0 <= edge.1 < @nodes.size }

pub fn Assembly.new(draft: Draft) -> Assembly {
  claim identical(result.draft, draft)

  links = List.filled_by(draft.dimensions.size, index => Link.dimension(index))
    + List.filled_by(draft.mates.size, index => Link.mate(index))

  var nodes = Map<Surface, Size>()
  for link in links {
    (from, to) = link.ends(draft)
    for surface in [from, to] {
      if not nodes.has(surface) { nodes[surface] = nodes.size }
    }
  }

  edges = links.map(link => link.edge(draft, nodes))
  network = Network.undirected(nodes.size, edges) else panic("every edge joins two nodes")
  Assembly { draft, nodes, links, edges, network }
}

fn Link.edge(self, draft: Draft, nodes: Map<Surface, Size>) -> (Int, Int) {
  claim is_edge_for(draft, nodes, self, result)

  (from, to) = @ends(draft)
  (nodes[from], nodes[to])
}

fn Link.ends(self, draft: Draft) -> (Surface, Surface) {
  match self {
    :dimension(index) => (draft.dimensions[index].from, draft.dimensions[index].to)
    :mate(index) => (draft.mates[index].from, draft.mates[index].to)
  }
}

// Returns the only chain from the clearance's first surface to its second.
pub fn Assembly.find_chain(self, clearance: Clearance) -> Chain {
  claim if succeeds { is_behind(@draft, result, clearance) }
  claim if fails {
    every chain: Chain { not is_behind(@draft, chain, clearance) }
  }

  claim if fails :competing(first, second) {
    is_chain(@draft, first, clearance.from, clearance.to)
      and is_chain(@draft, second, clearance.from, clearance.to)
      and first != second
  }

  start = @node(clearance.from, clearance)
  goal = @node(clearance.to, clearance)
  path = @network.shortest_path(start, goal, List.filled(@links.size, u32(1))) else {
    if not @is_disconnected(clearance) { panic("joined surfaces have a shortest path") }
    fail NoSingleChain.disconnected
  }

  chain = @chain_along(path, clearance)
  if not @has_no_bypass(chain, clearance) {
    // Any other chain leaves out a link of this one, so it's cheaper if only those links cost.
    var costs = List.filled(@links.size, u32(0))
    for edge in path.edges { costs[edge] = 1 }
    detour = @network.shortest_path(start, goal, costs) else panic("a path was just found")
    rival = @chain_along(detour, clearance)
    if rival == chain { panic("a bypass makes a cheaper path") }
    fail NoSingleChain.competing(chain, rival)
  }

  if chain.all(step => step.link is :mate(_)) { fail NoSingleChain.only_mates }
  chain
}

// The node for one of the clearance's surfaces.
fn Assembly.node(self, surface: Surface, clearance: Clearance) -> Size {
  proved require surface == clearance.from or surface == clearance.to
  claim if fails {
    fails :unknown_surface(_) and every chain: Chain { not is_behind(@draft, chain, clearance) }
  }

  @nodes.get(surface) else {
    prove every chain: Chain { not is_behind(@draft, chain, clearance) } by {
      chains_end_at_nodes(self, chain, clearance)
    }

    fail NoSingleChain.unknown_surface(surface)
  }
}

// The library doesn't claim that a path is right, so this checks it.
fn Assembly.chain_along(self, path: ShortestPath, clearance: Clearance) -> Chain {
  claim is_chain(@draft, result, clearance.from, clearance.to)

  chain = List.filled_by(path.edges.size, at => {
    link = @links[path.edges[at]]
    Step { link, is_forward: @nodes[link.ends(@draft).0] == path.nodes[at] }
  })

  if not is_path(@draft, chain, clearance) { panic("a shortest path is a chain") }
  chain
}

fn Assembly.is_disconnected(self, clearance: Clearance) -> Bool {
  claim if result {
    every chain: Chain { not leads(@draft, chain, clearance.from, clearance.to) }
  }

  pieces = @pieces_without([])
  prove every chain: Chain {
    if leads(@draft, chain, clearance.from, clearance.to) {
      piece_of(@nodes, pieces, clearance.from) == piece_of(@nodes, pieces, clearance.to)
    }
  } by {
    chains_stay_in_one_piece(@draft, @nodes, pieces, chain, clearance.from, clearance.to)
  }

  pieces[@nodes[clearance.from]] != pieces[@nodes[clearance.to]]
}

// Whether cutting the chain's links would leave no two of its surfaces joined.
fn Assembly.has_no_bypass(self, chain: [Step], clearance: Clearance) -> Bool {
  proved require is_chain(@draft, chain, clearance.from, clearance.to)
  claim if result { is_only_chain(@draft, chain, clearance) }

  proof steps_join_stops(@draft, chain, clearance.from, clearance.to)
  pieces = @pieces_without(chain)
  var seen = Set<Int>()
  seen.add(pieces[@nodes[clearance.to]])
  for done, step in chain {
    invariant seen.has(piece_of(@nodes, pieces, clearance.to))
    invariant every at in 0..done {
      seen.has(piece_of(@nodes, pieces, stop(@draft, chain, clearance.to, at)))
    }

    invariant every at in 0..done {
      piece_of(@nodes, pieces, stop(@draft, chain, clearance.to, at))
        != piece_of(@nodes, pieces, clearance.to)
    }

    invariant every at in 0..done {
      every before in 0..at {
        piece_of(@nodes, pieces, stop(@draft, chain, clearance.to, at))
          != piece_of(@nodes, pieces, stop(@draft, chain, clearance.to, before))
      }
    }

    piece = pieces[@nodes[step.ends(@draft).0]]
    if seen.has(piece) { return false }
    seen.add(piece)
  }

  proof chain_between_pieces_is_the_only_one(@draft, @nodes, pieces, chain, clearance)
  true
}

// Numbers the pieces that the assembly falls into if these links are cut, and gives each node's.
fn Assembly.pieces_without(self, cut: [Step]) -> List<Size> {
  proved require every step in cut { start_of(@draft, step) is not none }
  claim holds_together(@draft, @nodes, result, cut)

  var is_cut = List.filled(@links.size, false), sets = UnionFind.new()
  for done, step in cut {
    invariant every edge, link in @links {
      if is_cut[edge] { cut.any(each => each.link == link) }
    }

    is_cut[step.link.edge_number(@draft)] = true
  }

  for done, (from, to) in @edges {
    invariant every edge in 0..done {
      is_cut[edge] or sets.smallest_in_set(@edges[edge].0) == sets.smallest_in_set(@edges[edge].1)
    }

    if not is_cut[done] { _ = sets.union(from, to) }
  }

  pieces = sets.labels(@nodes.size)
  prove every index, mate in @draft.mates {
    piece_of(@nodes, pieces, mate.from) == piece_of(@nodes, pieces, mate.to)
      or is_cut[@draft.dimensions.size + index]
  }

  pieces
}

fn Link.edge_number(self, draft: Draft) -> Int {
  match self {
    :dimension(index) => index
    :mate(index) => draft.dimensions.size + index
  }
}

// Whether the step goes from `start` to `end`, along one of the draft's links.
spec fn joins(draft: Draft, step: Step, start: Surface, end: Surface) -> Bool {
  (from, to) = if step.is_forward { (start, end) } else { (end, start) }
  match step.link {
    :dimension(index) => index < draft.dimensions.size
      and draft.dimensions[index].from == from
      and draft.dimensions[index].to == to
    :mate(index) =>
      index < draft.mates.size and draft.mates[index].from == from and draft.mates[index].to == to
  }
}

pub spec fn start_of(draft: Draft, step: Step) -> Surface? {
  match step.link {
    :dimension(index) => {
      dimension = try draft.dimensions.get(index)
      if step.is_forward { dimension.from } else { dimension.to }
    }
    :mate(index) => {
      mate = try draft.mates.get(index)
      if step.is_forward { mate.from } else { mate.to }
    }
  }
}

// Whether the chain goes from `start` to `end`, with each step beginning where the last one ended.
pub spec fn leads(draft: Draft, chain: [Step], start: Surface, end: Surface) -> Bool {
  last = chain.last() else return start == end
  before = start_of(draft, last) else return false
  joins(draft, last, before, end) and leads(draft, chain[..chain.size - 1], start, before)
}

// Whether it leads there without visiting any surface twice, which is what makes it a chain.
pub spec fn is_chain(draft: Draft, chain: [Step], start: Surface, end: Surface) -> Bool {
  claim if result { leads(draft, chain, start, end) }

  last = chain.last() else return start == end
  before = start_of(draft, last) else return false
  joins(draft, last, before, end)
    and (every step in chain { start_of(draft, step) != end })
    and is_chain(draft, chain[..chain.size - 1], start, before)
}

// Whether this is a chain between the clearance's surfaces, and no other is.
spec fn is_only_chain(draft: Draft, chain: [Step], clearance: Clearance) -> Bool {
  is_chain(draft, chain, clearance.from, clearance.to) and every other: Chain {
    if is_chain(draft, other, clearance.from, clearance.to) { other == chain }
  }
}

// Whether this is the chain behind the clearance: its only one, with a dimension in it.
pub spec fn is_behind(draft: Draft, chain: [Step], clearance: Clearance) -> Bool {
  is_only_chain(draft, chain, clearance) and any step in chain { step.link is :dimension(_) }
}

// Whether the list has the chain behind each clearance, in order.
pub spec fn are_behind_clearances(draft: Draft, chains: [Chain]) -> Bool {
  chains.size == draft.clearances.size
    and every index, clearance in draft.clearances { is_behind(draft, chains[index], clearance) }
}

fn is_path(draft: Draft, chain: [Step], clearance: Clearance) -> Bool {
  claim if result { is_chain(draft, chain, clearance.from, clearance.to) }

  var here = clearance.from, visited = Set<Surface>()
  for at, step in chain {
    invariant is_chain(draft, chain[..at], clearance.from, here)
    invariant every earlier in chain[..at] {
      start_of(draft, earlier) is some(surface) and visited.has(surface)
    }

    (start, end) = step.ends(draft)
    visited.add(start)
    if start != here or visited.has(end) { return false }
    here = end
  }

  here == clearance.to
}

fn Step.ends(self, draft: Draft) -> (Surface, Surface) {
  claim joins(draft, self, result.0, result.1) and start_of(draft, self) == result.0

  (from, to) = @link.ends(draft)
  if @is_forward { (from, to) } else { (to, from) }
}

// Writes a chain as a sum, such as "-nose (plug.shoulder = socket.face) +bore".
pub fn describe(draft: Draft, chain: [Step]) -> Text {
  chain.map(step => step.describe(draft)).join(" ")
}

fn Step.describe(self, draft: Draft) -> Text {
  (start, end) = @ends(draft)
  match @link {
    :dimension(index) => (if @is_forward { "+" } else { "-" }) + draft.dimensions[index].name
    :mate(_) => "({start} = {end})"
  }
}
