// Describes a draft's clearances as a linkage's windows.
import graph { UnionFind }
import ./chains { Chain }
import ./drafts { Draft, Surface }
import ./linkage { Slide, Window }
import ./name_order { NameOrder }
import ./travels

// There's a window for each clearance, in the order of `rows`. No dimension may be on a loop.
pub fn windows_for(
  draft: Draft,
  chains: [Chain],
  items: NameOrder,
  rows: NameOrder,
) -> List<Window> {
  (pieces, tightest) = (rigid_pieces(draft), draft.tightest_limits())
  rows.positions.map(at => {
    clearance = draft.clearances[at]
    var slides = List<Slide>()
    for step in chains[at] {
      :dimension(index) = step.link else continue
      dimension = draft.dimensions[index]
      (from, to) = (pieces[dimension.from], pieces[dimension.to])
      if from != to {
        slides.push(Slide { item: items.ranks[index], from, to, play: dimension.play() })
      }
    }

    (least, most) = travels.window_of(draft, clearance, chains[at], tightest)
    Window { from: pieces[clearance.from], to: pieces[clearance.to], least, most, slides }
  })
}

// Gives the same number to surfaces that are joined by mates, and by dimensions with no play.
fn rigid_pieces(draft: Draft) -> Map<Surface, Int> {
  var pieces = Map<Surface, Int>(), sets = UnionFind.new()
  links = draft.mates.map(mate => (mate.from, mate.to, true))
    + draft.dimensions.map(each => (each.from, each.to, each.play().low == each.play().high))
  for (from, to, is_rigid) in links {
    start = pieces.get_or_insert(from, pieces.size)
    end = pieces.get_or_insert(to, pieces.size)
    if is_rigid { _ = sets.union(start, end) }
  }

  for _, edit piece in pieces { piece = sets.find(piece) }
  pieces
}
