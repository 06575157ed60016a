// Why the order of the links doesn't matter to what they join.
part of loops

pub proof fn links_join_their_ends<T: Exact>(links: [(T, T)]) {
  claim every link in links { are_joined(links, link.0, link.1) }

  if not links.is_empty() { links_join_their_ends(links[..links.size - 1]) }
}

pub proof fn more_links_keep_joined<T: Exact>(few: [(T, T)], many: [(T, T)], first: T, second: T) {
  require every link in few {
    any other in many { identical(link, other) }
  }

  claim if are_joined(few, first, second) { are_joined(many, first, second) }

  links_join_their_ends(many)
  pieces_stay_joined(few, many, first)
  pieces_stay_joined(few, many, second)
}

proof fn pieces_stay_joined<T: Exact>(few: [(T, T)], many: [(T, T)], end: T) {
  require every link in few { are_joined(many, link.0, link.1) }
  claim are_joined(many, piece(few, end), end)

  if few.last() is some((from, to)) {
    rest = few[..few.size - 1]
    pieces_stay_joined(rest, many, end)
    pieces_stay_joined(rest, many, from)
    pieces_stay_joined(rest, many, to)
  }
}
