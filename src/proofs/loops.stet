// Why neither the order of the links nor the names of their ends matter to what they join.
part of loops

pub proof fn links_join_their_ends<T: Exact>(links: [(T, T)]) {
  claim every link in links { are_joined(links, link.0, link.1) }

  if not links.is_empty() { links_join_their_ends(links[..links.size - 1]) }
}

pub proof fn more_links_keep_joined<T: Exact>(few: [(T, T)], many: [(T, T)], first: T, second: T) {
  require every link in few {
    any other in many { identical(link, other) }
  }

  claim if are_joined(few, first, second) { are_joined(many, first, second) }

  links_join_their_ends(many)
}

proof fn halves_can_swap<T: Exact>(first: [(T, T)], second: [(T, T)]) {
  claim every at in 0..first.size {
    is_bypassed(first + second, at) == is_bypassed(second + first, second.size + at)
  }

  prove every at in 0..first.size {
    is_bypassed(first + second, at) == is_bypassed(second + first, second.size + at)
  } by {
    rest = first.without(at)
    more_links_keep_joined(rest + second, second + rest, first[at].0, first[at].1)
    more_links_keep_joined(second + rest, rest + second, first[at].0, first[at].1)
  }
}

// Giving the ends new names, with one for all that `others` join, does the job of those links.
proof fn renaming_keeps_bypasses<T: Copy>(
  others: [(T, T)],
  links: [(T, T)],
  renamed: [(Int, Int)],
  name: fn(T) -> Int,
  has_name: fn(T) -> Bool,
) {
  require is_renaming(others, links, renamed, name, has_name)
  claim every at in 0..links.size {
    is_bypassed(renamed, at) == is_bypassed(others + links, others.size + at)
  }

  prove every at in 0..links.size {
    is_bypassed(renamed, at) == is_bypassed(others + links, others.size + at)
  } by {
    (from, to) = links[at]
    renaming_keeps_pieces(others, links.without(at), renamed.without(at), name, has_name, from, to)
  }
}

spec fn is_renaming<T: Copy>(
  others: [(T, T)],
  links: [(T, T)],
  renamed: [(Int, Int)],
  name: fn(T) -> Int,
  has_name: fn(T) -> Bool,
) -> Bool {
  renamed.size == links.size
    and (every at, (from, to) in links {
      has_name(from) and has_name(to) and renamed[at] == (name(from), name(to))
    })
    and every a: T, b: T {
      if has_name(a) and has_name(b) { (name(a) == name(b)) == are_joined(others, a, b) }
    }
}

proof fn renaming_keeps_pieces<T: Copy>(
  others: [(T, T)],
  links: [(T, T)],
  renamed: [(Int, Int)],
  name: fn(T) -> Int,
  has_name: fn(T) -> Bool,
  first: T,
  second: T,
) {
  require is_renaming(others, links, renamed, name, has_name)
  require has_name(first) and has_name(second)
  decreases links.size
  claim are_joined(renamed, name(first), name(second)) == are_joined(others + links, first, second)

  if links.last() is some((from, to)) {
    (rest, renamed_rest) = (links[..links.size - 1], renamed[..links.size - 1])
    renaming_keeps_pieces(others, rest, renamed_rest, name, has_name, first, second)
    renaming_keeps_pieces(others, rest, renamed_rest, name, has_name, first, from)
    renaming_keeps_pieces(others, rest, renamed_rest, name, has_name, first, to)
    renaming_keeps_pieces(others, rest, renamed_rest, name, has_name, second, from)
    renaming_keeps_pieces(others, rest, renamed_rest, name, has_name, second, to)
  }
}
