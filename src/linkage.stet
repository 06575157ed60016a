// Finds shifts that keep some clearances, in exact integers.
//
// Surfaces that no shift can part make up a rigid piece. A shift's range, and a clearance's min or
// max, each limit how far one piece may move beyond another. So they're the arcs of a graph, and
// shifts exist unless some cycle's lengths add up to less than zero.
import ./drafts { Play }

const unlimited = 1 << 60

// A dimension that can shift, and the two pieces that it joins.
pub data Slide { item: Int, from: Int, to: Int, play: Play }

// With the tightest tolerances, the clearance is kept if its `to` piece moves from `least` to
// `most` beyond its `from` piece. Looser ones spread its gap, which comes off both ends of the
// window.
pub data Window { from: Int, to: Int, least: Int?, most: Int?, slides: List<Slide> }

// One end of a window.
pub data Stop { window: Int, is_min: Bool }

// No shifts clear all of these stops if their windows' spreads add up to more than `room`.
pub data Jam { stops: List<Stop>, room: Int }

// While it has capacity, `to` may move at most `length` beyond `from`. Arcs come in pairs, and the
// second runs back along the first once something flows there.
data Arc { from: Int, to: Int, length: Int, capacity: Int }

data Visit { piece: Int, distance: Int, by_arc: Int? }

pub type Linkage {
  slides: List<Slide>,
  pieces: Map<Int, Int> = Map(),  // numbers them from 0
  moves: List<Int> = [],          // how far each has moved
  leaving: List<List<Int>> = [],  // the arcs from each
  arcs: List<Arc> = [],
  stops: Map<Int, Stop> = Map(),  // by arc
  pub readonly work: Int = 0,
}

pub fn Linkage.new(windows: [Window]) -> Linkage {
  var linkage = Linkage { slides: slides_of(windows) }
  for slide in copy linkage.slides {
    linkage.add_arc(slide.from, slide.to, slide.play.high, unlimited)
    linkage.add_arc(slide.to, slide.from, -slide.play.low, unlimited)
  }

  for at, window in windows {
    if window.least is not none {
      arc = linkage.add_arc(window.to, window.from, 0, unlimited)
      linkage.stops[arc] = Stop { window: at, is_min: true }
    }

    if window.most is not none {
      arc = linkage.add_arc(window.from, window.to, 0, unlimited)
      linkage.stops[arc] = Stop { window: at, is_min: false }
    }
  }

  linkage
}

// Each just once, in order of the items.
fn slides_of(windows: [Window]) -> List<Slide> {
  var slides = windows.flat_map(window => window.slides).sorted_by(slide => slide.item)
  slides.dedup()
  slides
}

// Moves the pieces so that each of the linkage's windows has room for its spread, or else says why
// they can't be.
pub fn Linkage.settle(edit self, windows: [Window], spreads: [Int]) -> Jam? {
  @work += 2 * @arcs.size
  for arc, stop in @stops {
    window = windows[stop.window]
    limit = if stop.is_min { window.least.map(least => -least) } else { window.most }
    @arcs[arc].length = (limit else panic("a stop has a limit")) - spreads[stop.window]
    @arcs[arc + 1].length = -@arcs[arc].length
  }

  for arc in @stops.keys() {
    cycle = @pull(arc) else continue
    stops = cycle.filter_map(each => copy @stops.get(each))
    room = cycle.sum(each => @arcs[each].length) + stops.sum(stop => spreads[stop.window])
    return Jam { stops, room }
  }

  none
}

// How far the piece `to` has moved beyond `from`.
pub fn Linkage.travel(self, from: Int, to: Int) -> Int {
  @moves[@pieces[to]] - @moves[@pieces[from]]
}

// The shift of each item, with the pieces where they are now.
pub fn Linkage.shifts(self, item_count: Int) -> List<Int> {
  var shifts = List.filled(item_count, 0)
  for slide in @slides { shifts[slide.item] = @travel(slide.from, slide.to) }
  shifts
}

// Of the shifts that leave room for the spreads, finds those that add up to the least, ignoring
// signs. Where that ties, the first item shifts least, then the next, and so on.
pub fn Linkage.with_least_shifts(windows: [Window], spreads: [Int]) -> Linkage {
  var linkage = Linkage(windows)
  if linkage.settle(windows, spreads) is not none { panic("some shifts leave room for them") }
  slides = copy linkage.slides

  // This is the dual of a least-cost flow. Each slide pulls toward zero with a force of 1, and one
  // that can't get there sends that force around the cycle that holds it back.
  for slide in slides {
    for (from, to) in [(slide.from, slide.to), (slide.to, slide.from)] {
      cycle = linkage.pull(linkage.add_arc(from, to, 0, 1)) else continue
      for arc in cycle {
        linkage.arcs[arc].capacity -= 1
        linkage.arcs[arc ^ 1].capacity += 1
      }
    }
  }

  // Now the arcs allow just the moves with the least sum. Each slide in turn goes as near to zero
  // as they let it, and is held there.
  for slide in slides {
    for (from, to) in [(slide.from, slide.to), (slide.to, slide.from)] {
      arc = linkage.add_arc(from, to, 0, unlimited)
      if linkage.pull(arc) is not none { linkage.arcs[arc].length = linkage.travel(from, to) }
    }
  }

  linkage
}

fn Linkage.add_arc(edit self, from: Int, to: Int, length: Int, capacity: Int) -> ignorable Int {
  (start, end, arc) = (@number(from), @number(to), @arcs.size)
  @arcs.push(Arc { from: start, to: end, length, capacity })
  @arcs.push(Arc { from: end, to: start, length: -length, capacity: 0 })
  @leaving[start].push(arc)
  @leaving[end].push(arc + 1)
  arc
}

fn Linkage.number(edit self, piece: Int) -> Int {
  number = @pieces.get_or_insert(piece, @moves.size)
  @moves.grow_to(@pieces.size, 0)
  @leaving.grow_to(@pieces.size, [])
  number
}

fn Linkage.slack(self, arc: Arc) -> Int { arc.length + @moves[arc.from] - @moves[arc.to] }

// Draws the arc's far end back until it has no excess, dragging other pieces along so that no arc
// that holds is broken. If that would drag the near end too, it stops there and returns the cycle.
fn Linkage.pull(edit self, pulled: Int) -> List<Int>? {
  Arc { from: anchor, to: start, .. } = @arcs[pulled]
  var reach = -@slack(@arcs[pulled])
  if reach <= 0 { return none }

  // This is Dijkstra's search. A piece's distance is the slack that's taken up before it moves.
  var visits = Map<Int, Visit>(), queue = Heap<Visit>()
  queue.push(Visit { piece: start, distance: 0, by_arc: none }, is_nearer)
  while queue.pop(is_nearer) is some(visit) {
    if visits.has(visit.piece) { continue }
    visits[visit.piece] = visit
    if visit.piece == anchor {
      reach = visit.distance
      break
    }

    @work += 20 + 3 * @leaving[visit.piece].size
    for index in @leaving[visit.piece] {
      arc = @arcs[index]
      if arc.capacity > 0 and 0 <= @slack(arc) < reach - visit.distance {
        distance = visit.distance + @slack(arc)
        queue.push(Visit { piece: arc.to, distance, by_arc: index }, is_nearer)
      }
    }
  }

  for piece, visit in visits { @moves[piece] -= reach - visit.distance }
  if not visits.has(anchor) { return none }
  var cycle: List<Int> = [pulled], here = anchor
  while visits[here].by_arc is some(index) {
    cycle.push(index)
    here = @arcs[index].from
  }

  cycle
}

fn is_nearer(a: Visit, b: Visit) -> Bool { a.distance < b.distance }

// Some of the windows that no shifts can suit at once, but could without any one of them. There are
// none if all can be suited.
pub fn least_conflict(windows: [Window]) -> List<Int> {
  jam = jam_among(windows) else return []
  suspects = Set.of(jam.stops.map(stop => stop.window)).keys().sorted()
  own = suspects.map(suspect => windows[suspect])

  // A window is left out by a spread so far below zero that it limits nothing.
  var linkage = Linkage(own), spreads = own.map(_ => 0), members = List<Int>()
  for at, suspect in suspects {
    spreads[at] = -unlimited
    if linkage.settle(own, spreads) is none {
      spreads[at] = 0
      members.push(suspect)
    }
  }

  members
}

// What stands in the way of the windows with no spread at all, if anything does.
pub fn jam_among(windows: [Window]) -> Jam? {
  var linkage = Linkage(windows)
  linkage.settle(windows, windows.map(_ => 0))
}
