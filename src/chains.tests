import ./parsing { read_draft }

const connector = """
  dimension nose from plug.shoulder to plug.tip frozen 8mm 8mm
  dimension grip from plug.back to plug.shoulder frozen 5mm 5mm
  dimension bore from socket.face to socket.floor frozen 9mm 9mm
  mate socket.face plug.shoulder
  """

fn chain_of(ends: Str, more: Str = "") -> Text {
  draft = read_draft("{connector}\n{more}\nclearance gap {ends} min 0mm")
  chain = Assembly(draft).find_chain(draft.clearances[0]) catch :competing(first, second) {
    return "{describe(draft, first)} or {describe(draft, second)}"
  }

  describe(draft, chain)
}

test "a chain crosses the mate, and signs each dimension by its direction" {
  expect chain_of("from plug.tip to socket.floor") == "-nose (plug.shoulder = socket.face) +bore"
  expect chain_of("from socket.floor to plug.back") == "-bore (socket.face = plug.shoulder) -grip"
  expect chain_of("from plug.back to plug.tip") == "+grip +nose"
}

test "a clearance with no chain is refused" {
  expect chain_of("from plug.tip to socket.flor") fails NoSingleChain.unknown_surface(_)
  expect chain_of(
    "from plug.tip to cap.a",
    "dimension d from cap.a to cap.b frozen 1mm 1mm",
  ) fails NoSingleChain.disconnected
  expect chain_of("from plug.shoulder to socket.face") fails NoSingleChain.only_mates
}

test "a second chain competes, even if it's longer, but only for the clearances that it joins" {
  overall = "dimension overall from plug.back to plug.tip frozen 13mm 13mm"
  expect chain_of("from plug.shoulder to plug.tip", overall) == "+nose or -grip +overall"
  expect chain_of("from plug.shoulder to socket.floor", overall)
    == "(plug.shoulder = socket.face) +bore"
}

test "a second mate makes a second chain" {
  expect chain_of("from plug.tip to socket.floor", "mate plug.tip socket.floor")
    == "(plug.tip = socket.floor) or -nose (plug.shoulder = socket.face) +bore"
}

test "a chain that lacks a step doesn't join the clearance's surfaces" {
  draft = read_draft("{connector}\nclearance gap from plug.back to socket.floor min 0mm")
  var chain = Assembly(draft).find_chain(draft.clearances[0])
  expect is_path(draft, chain, draft.clearances[0])
  _ = chain.remove(each(0..3))
  expect not is_path(draft, chain, draft.clearances[0])
}

test "a walk that turns back isn't a chain" {
  draft = read_draft("{connector}\nclearance gap from plug.back to plug.shoulder min 0mm")
  out = Step { link: :dimension(1), is_forward: true }
  expect is_path(draft, [out], draft.clearances[0])
  expect not is_path(draft, [out, Step { ..out, is_forward: false }, out], draft.clearances[0])
}

type Node = Int where 0 <= it < 6

// Tries every walk that visits no surface twice.
fn count_paths(edges: [(Int, Int)], visited: List<Int>, goal: Int) -> Int {
  here = visited[visited.size - 1]
  if here == goal { return 1 }
  edges.sum(((a, b)) => {
    next = if a == here { b } else if b == here { a } else { here }
    if visited.has(next) { 0 } else { count_paths(edges, visited + [next], goal) }
  })
}

test "a chain is found exactly when there's one path, and it adds up" (pairs: List<(Node, Node)>) {
  edges: List<(Int, Int)> = pairs.filter(((a, b)) => a != b).first_items(9).map(((a, b)) => (a, b))
  var text = "clearance gap from p.0 to p.5 min 0mm\n"
  for index, (a, b) in edges {
    text.add("dimension d{index} from p.{a} to p.{b} frozen 1um 1um\n")
  }

  draft = read_draft(text)
  path_count = count_paths(edges, [0], 5)
  chain = Assembly(draft).find_chain(draft.clearances[0]) catch e {
    expect if e is :competing(first, second) {
      path_count > 1 and first != second
    } else {
      path_count == 0
    }

    return
  }

  // With surface n standing at 10^n, the signed lengths have to reach from p.0 to p.5.
  expect path_count == 1
  expect 99_999 == chain.sum(step => {
    :dimension(index) = step.link else panic("there are no mates")
    length = 10.pow(edges[index].1) - 10.pow(edges[index].0)
    if step.is_forward { length } else { -length }
  })
}
