// Finds the dimensions that are on loops. Parts with such a dimension may not go together, since
// the rest of the loop fixes its size too.
import graph { UnionFind }
import ./drafts { Dimension, Draft, Surface }

part proofs/loops

pub data Loops { dimensions: List<Dimension> }

// The two ends of each mate, and then of each dimension.
pub spec fn links_of(draft: Draft) -> [(Surface, Surface)] {
  draft.mates.map(each => (each.from, each.to)) + draft.dimensions.map(each => (each.from, each.to))
}

// One of the ends that the links join to `end`, which stands for all of them. Each link merges the
// piece that it goes to into the one that it comes from.
pub spec fn piece<T: Exact>(links: [(T, T)], end: T) -> T {
  (from, to) = links.last() else return end
  rest = links[..links.size - 1]
  if identical(piece(rest, end), piece(rest, to)) { piece(rest, from) } else { piece(rest, end) }
}

pub spec fn are_joined<T: Exact>(links: [(T, T)], first: T, second: T) -> Bool {
  identical(piece(links, first), piece(links, second))
}

// Whether the other links also join the ends of this one.
pub spec fn is_bypassed<T: Exact>(links: [(T, T)], at: Int) -> Bool {
  (from, to) = links.get(at) else return false
  are_joined(links.without(at), from, to)
}

// Whether other dimensions or mates, or both, also join the surfaces of the dimension at `index`.
pub spec fn is_on_loop(draft: Draft, index: Int) -> Bool {
  is_bypassed(links_of(draft), draft.mates.size + index)
}

pub spec fn has_loop(draft: Draft) -> Bool {
  any index in 0..draft.dimensions.size { is_on_loop(draft, index) }
}

// In the draft's order.
pub spec fn dimensions_on_loops(draft: Draft) -> [Dimension] {
  range_list(0, draft.dimensions.size)
    .filter(index => is_on_loop(draft, index))
    .map(index => draft.dimensions[index])
}

// Fails with every dimension that's on a loop.
pub fn refuse_any(draft: Draft) {
  claim fails == has_loop(draft)
  claim if fails Loops(e) { e.dimensions == dimensions_on_loops(draft) }

  links = draft.mates.map(each => (each.from, each.to))
    + draft.dimensions.map(each => (each.from, each.to))
  has_bypass = find_bypasses(numbered(links))
  var found = List<Dimension>()
  for index, dimension in draft.dimensions {
    invariant found
      == range_list(0, index).filter(at => is_on_loop(draft, at)).map(at => draft.dimensions[at])

    if has_bypass[draft.mates.size + index] { found.push(dimension) }
  }

  if not found.is_empty() { fail Loops { dimensions: found } }
}

pub fn explain(dimension: Dimension) -> Text {
  claim result.starts_with("dimension " + dimension.name + " is on a loop")

  "dimension {dimension.name} is on a loop: "
    + "something else also joins {dimension.from} and {dimension.to}"
}

// Says for each link whether the others also join its ends. To settle half of the links, it's
// enough to know what the other half join. So this takes n log n steps, where cutting each link in
// turn would take n squared.
fn find_bypasses(links: [(Int, Int)]) -> List<Bool> {
  claim result.size == links.size
  claim every at, has_bypass in result { has_bypass == is_bypassed(links, at) }

  if links.size <= 1 { return links.map(((from, to)) => from == to) }
  (first, second) = (links[..links.size / 2], links[links.size / 2..])
  proof halves_can_swap(first, second)
  find_bypasses(merged(first, second)) + find_bypasses(merged(second, first))
}

// The links, with all the ends that `others` join made into one. The two lists were numbered
// together.
fn merged(links: [(Int, Int)], others: [(Int, Int)]) -> List<(Int, Int)> {
  claim result.size == links.size
  claim every at in 0..links.size {
    is_bypassed(result, at) == is_bypassed(others + links, others.size + at)
  }

  var sets = UnionFind.new()
  for done, (from, to) in others {
    invariant every a: Int, b: Int {
      (sets.smallest_in_set(a) == sets.smallest_in_set(b)) == are_joined(others[..done], a, b)
    }

    _ = sets.union(from, to)
  }

  pieces = sets.labels(2 * (links.size + others.size))
  renamed = links.map(((from, to)) => (Int(pieces[from]), Int(pieces[to])))
  proof renaming_keeps_bypasses(others, links, renamed, end => sets.smallest_in_set(end), _ => true)
  numbered(renamed)
}

// The same links, with their ends numbered from 0 and no number left out.
fn numbered<T: Key + Copy + Owned>(links: [(T, T)]) -> List<(Int, Int)> {
  claim result.size == links.size
  claim every at in 0..links.size { is_bypassed(result, at) == is_bypassed(links, at) }

  var numbers = Map<T, Int>(), renamed = List<(Int, Int)>()
  for done, (from, to) in links {
    invariant every _, number in numbers { 0 <= number < numbers.size }
    invariant every a: T, b: T {
      if numbers.has(a) and numbers.has(b) { (numbers[a] == numbers[b]) == identical(a, b) }
    }

    invariant renamed.size == done and every at, link in links[..done] {
      numbers.get(link.0) == renamed[at].0 and numbers.get(link.1) == renamed[at].1
    }

    start = numbers.get_or_insert(from, numbers.size)
    renamed.push((start, numbers.get_or_insert(to, numbers.size)))
  }

  proof renaming_keeps_bypasses(
    [],
    links,
    renamed,
    end => numbers.get(end) else 0,
    end => numbers.has(end),
  )
  renamed
}
