// Finds the chain of dimensions behind a clearance.
import graph { Network, ShortestPath }
import ./drafts { Clearance, Draft, Surface }

// Each holds a position in the draft's list.
pub type Link = dimension(Size) | mate(Size)

// A step is forward if it goes from its link's `from` surface to its `to` surface.
pub data Step { link: Link, is_forward: Bool }

pub type Chain = List<Step>

pub type NoSingleChain =
  | unknown_surface(Surface)
  | disconnected
  | only_mates
  | competing(Chain, Chain)

// The surfaces, joined by the dimensions and the mates. Edge number i is links[i].
pub type Assembly { nodes: Map<Surface, Size>, links: List<Link>, network: Network }

pub fn Assembly.new(draft: Draft) -> Assembly {
  var links = List<Link>(), nodes = Map<Surface, Size>(), edges = List<(Int, Int)>()
  for index in 0..draft.dimensions.size { links.push(:dimension(index)) }
  for index in 0..draft.mates.size { links.push(:mate(index)) }

  for link in links {
    (from, to) = link.ends(draft)
    for surface in [from, to] {
      if not nodes.has(surface) { nodes[surface] = nodes.size }
    }

    edges.push((nodes[from], nodes[to]))
  }

  network = Network.undirected(nodes.size, edges) else panic("every edge joins two nodes")
  Assembly { nodes, links, network }
}

fn Link.ends(self, draft: Draft) -> (Surface, Surface) {
  match self {
    :dimension(index) => (draft.dimensions[index].from, draft.dimensions[index].to)
    :mate(index) => (draft.mates[index].from, draft.mates[index].to)
  }
}

// Returns the only chain from the clearance's first surface to its second.
pub fn Assembly.find_chain(self, draft: Draft, clearance: Clearance) -> Chain {
  start = @nodes.get(clearance.from) else fail NoSingleChain.unknown_surface(clearance.from)
  goal = @nodes.get(clearance.to) else fail NoSingleChain.unknown_surface(clearance.to)
  path = @network.shortest_path(start, goal, List.filled(@links.size, u32(1)))
    else fail NoSingleChain.disconnected
  chain = @steps_along(draft, path)

  // Any other chain leaves out a link of this one, so it's cheaper if only those links cost.
  var costs = List.filled(@links.size, u32(0))
  for edge in path.edges { costs[edge] = 1 }
  rival = @network.shortest_path(start, goal, costs) else panic("a path was just found")
  if rival.cost < path.cost {
    fail NoSingleChain.competing(chain, @steps_along(draft, rival))
  }

  if chain.all(step => step.link is :mate(_)) { fail NoSingleChain.only_mates }
  chain
}

fn Assembly.steps_along(self, draft: Draft, path: ShortestPath) -> Chain {
  List.filled_by(path.edges.size, at => {
    link = @links[path.edges[at]]
    Step { link, is_forward: @nodes[link.ends(draft).0] == path.nodes[at] }
  })
}

// Whether the step goes from `start` to `end`, along one of the draft's links.
spec fn joins(draft: Draft, step: Step, start: Surface, end: Surface) -> Bool {
  (from, to) = if step.is_forward { (start, end) } else { (end, start) }
  match step.link {
    :dimension(index) => index < draft.dimensions.size
      and draft.dimensions[index].from == from
      and draft.dimensions[index].to == to
    :mate(index) =>
      index < draft.mates.size and draft.mates[index].from == from and draft.mates[index].to == to
  }
}

pub spec fn start_of(draft: Draft, step: Step) -> Surface? {
  match step.link {
    :dimension(index) => {
      dimension = try draft.dimensions.get(index)
      if step.is_forward { dimension.from } else { dimension.to }
    }
    :mate(index) => {
      mate = try draft.mates.get(index)
      if step.is_forward { mate.from } else { mate.to }
    }
  }
}

// Whether the chain goes from `start` to `end`, with each step beginning where the last one ended.
pub spec fn leads(draft: Draft, chain: [Step], start: Surface, end: Surface) -> Bool {
  last = chain.last() else return start == end
  before = start_of(draft, last) else return false
  joins(draft, last, before, end) and leads(draft, chain[..chain.size - 1], start, before)
}

pub fn is_unbroken(draft: Draft, chain: [Step], clearance: Clearance) -> Bool {
  claim if result { leads(draft, chain, clearance.from, clearance.to) }

  var here = clearance.from
  for at, step in chain {
    invariant leads(draft, chain[..at], clearance.from, here)

    (start, end) = step.ends(draft)
    if start != here { return false }
    here = end
  }

  here == clearance.to
}

fn Step.ends(self, draft: Draft) -> (Surface, Surface) {
  claim joins(draft, self, result.0, result.1) and start_of(draft, self) == result.0

  (from, to) = @link.ends(draft)
  if @is_forward { (from, to) } else { (to, from) }
}

// Writes a chain as a sum, such as "-nose (plug.shoulder = socket.face) +bore".
pub fn describe(draft: Draft, chain: [Step]) -> Text {
  chain.map(step => step.describe(draft)).join(" ")
}

fn Step.describe(self, draft: Draft) -> Text {
  (start, end) = @ends(draft)
  match @link {
    :dimension(index) => (if @is_forward { "+" } else { "-" }) + draft.dimensions[index].name
    :mate(_) => "({start} = {end})"
  }
}
