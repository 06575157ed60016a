// Describes a draft's clearances by how their gaps may move and spread.
import graph { UnionFind }
import ./chains { Chain }
import ./drafts { Draft, Surface }
import ./knapsack { Item }
import ./lengths { Span }
import ./linkage { Slide, Window }
import ./name_order { NameOrder }
import ./shifting { Room, Shifting }
import ./stacks
import ./travels

// There's a window for each clearance, in the order of `rows`. No dimension may be on a loop.
pub fn windows_for(
  draft: Draft,
  chains: [Chain],
  items: NameOrder,
  rows: NameOrder,
) -> List<Window> {
  (pieces, tightest) = (rigid_pieces(draft), draft.tightest_limits())
  rows.positions.map(at => {
    clearance = draft.clearances[at]
    var slides = List<Slide>()
    for step in chains[at] {
      :dimension(index) = step.link else continue
      dimension = draft.dimensions[index]
      (from, to) = (pieces[dimension.from], pieces[dimension.to])
      if from != to {
        slides.push(Slide { item: items.ranks[index], from, to, play: dimension.play() })
      }
    }

    (least, most) = travels.window_of(draft, clearance, chains[at], tightest)
    Window { from: pieces[clearance.from], to: pieces[clearance.to], least, most, slides }
  })
}

// Gives the same number to surfaces that are joined by mates, and by dimensions with no play.
fn rigid_pieces(draft: Draft) -> Map<Surface, Int> {
  var pieces = Map<Surface, Int>(), sets = UnionFind.new()
  links = draft.mates.map(mate => (mate.from, mate.to, true))
    + draft.dimensions.map(each => (each.from, each.to, each.play().low == each.play().high))
  for (from, to, is_rigid) in links {
    start = pieces.get_or_insert(from, pieces.size)
    end = pieces.get_or_insert(to, pieces.size)
    if is_rigid { _ = sets.union(start, end) }
  }

  for _, edit piece in pieces { piece = sets.find(piece) }
  pieces
}

// The items' loads are counted from zero, and `chains` has the windows'.
pub fn shifting_for(
  draft: Draft,
  chains: [Chain],
  take windows: List<Window>,
  take items: List<Item>,
) -> Shifting {
  var bases = List.filled(windows.size, 0), loosest_loads = copy bases
  for item in items {
    item.charge(edit bases, -item.choices[0].load)
    item.charge(edit loosest_loads, -item.choices[item.choices.size - 1].load)
  }

  tightest = draft.tightest_limits()
  rooms = List.filled_by(windows.size, row => {
    var room = Room { base: bases[row], width: none, spreads: Span { low: 0, high: 0 } }
    if draft.stacking == :statistical {
      // The tightest gap is rounded outward, which leaves a little room in it.
      gap = stacks.stack_up(draft.stacking, chains[row], tightest)
      width = gap.high - gap.low
      room.width = width
      room.base += Int(
        (i128(width) * width - stacks.sum_of_squared_widths(chains[row], tightest)) / 4
      )
    }

    play = travels.play_of(draft, chains[row])
    room.spreads = spreads_in(windows[row], play, room.spread_for(loosest_loads[row]))
    room
  })

  Shifting { items, rooms, windows }
}

// The spreads that the window has room for at the worst and the best place in its play.
fn spreads_in(window: Window, play: Span, usable: Int) -> Span {
  var worst = usable, best = usable
  if window.least is some(least) {
    (worst, best) = (min(worst, play.low - least), min(best, play.high - least))
  }

  if window.most is some(most) {
    (worst, best) = (min(worst, most - play.high), min(best, most - play.low))
    if window.least is some(least) { best = min(best, (most - least) / 2) }
  }

  Span { low: worst, high: best }
}
