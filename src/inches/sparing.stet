// Gives frozen dimensions their inches back, where others on their side can be narrowed instead.
//
// Every clearance is kept before and after each attempt. So one that's lost during an attempt is
// lost by that side's leg, at the bound that the leg leans toward.
import ../plans { Plan }
import ./ledger { Ledger, Member, Seat }
import ./tick_spans { Trim }

// A member of a leg that has `width` ticks to give. It's stale if that has since changed.
data Offer { width: Int, member: Int }

type Sparing {
  books: Ledger,
  is_frozen: List<Bool>,
  offers: List<Heap<Offer>>,  // for each leg
}

// The ledger has to keep every clearance, and so do the trims that this returns.
pub fn spare_frozen(plan: Plan, take books: Ledger) -> List<Trim> {
  is_frozen = plan.draft.dimensions.map(dimension => dimension.sizing is :frozen(_))
  legs = books.legs.map(leg => leg.members.map(member => member.index))
  var state = Sparing { books, is_frozen, offers: legs.map(_ => Heap<Offer>()) }
  for index in 0..is_frozen.size { state.offer(index) }

  // Each leg starts again from plain rounding, apart from what it shares with one that already has.
  var restarted = Set<Size>()
  for leg in legs {
    own = leg.filter(index => not restarted.has(index))
    if own.any(index => state.is_narrowed_frozen(index)) {
      restarted.extend(own)
      _ = state.attempt(own)
    }
  }

  // Where they can't all be spared, some may be. Sparing one can make room for another.
  var left = Set.of(legs.flat_map(leg => leg.filter(index => state.is_narrowed_frozen(index))))
  loop {
    count = left.size
    left.retain(index => not state.attempt([index]))
    if left.size == count { return state.books.trims }
  }
}

fn Sparing.is_narrowed_frozen(self, index: Size) -> Bool {
  @is_frozen[index] and @books.trims[index] != Trim {}
}

// Rounds these dimensions of one side plainly, and narrows those that aren't frozen until every
// clearance is kept again. If they run out of ticks, it changes nothing and returns false.
//
// For a clearance that's by itself on one side, this fails only if no such narrowing keeps it. Each
// tick moves the gap's center away from its nearer limit, so by the last two the center is as good
// as it can be, with the least spread that it can have there.
fn Sparing.attempt(edit self, indexes: [Size]) -> Bool {
  var before = Map<Size, Trim>(), unchecked = List<Seat>()
  for index in indexes {
    before[index] = @books.trims[index]
    @set(index, Trim {})
    unchecked.extend(@books.seats[index])
  }

  while unchecked.pop() is some(Seat { leg, .. }) {
    if @books.is_kept(leg) { continue }
    widest = @widest(leg) else {
      for index, trim in before { @set(index, trim) }
      return false
    }

    Member { index, sign } = @books.legs[leg].members[widest]
    trim = @books.trims[index]
    _ = before.get_or_insert(index, trim)
    @set(index, trim.one_more(sign * @books.legs[leg].drift.lean))
    unchecked.extend(@books.seats[index])
  }

  true
}

fn Sparing.set(edit self, index: Size, trim: Trim) {
  @books.set(index, trim)
  @offer(index)
}

fn Sparing.offer(edit self, index: Size) {
  width = @books.width(index)
  if @is_frozen[index] or width == 0 { return }
  for seat in @books.seats[index] {
    @offers[seat.leg].push(Offer { width, member: seat.member }, is_wider)
  }
}

// Takes up the leg's best offer, and returns its member.
fn Sparing.widest(edit self, leg: Int) -> Int? {
  loop {
    Offer { width, member } = try @offers[leg].pop(is_wider)
    if width == @books.width(@books.legs[leg].members[member].index) { return member }
  }
}

fn is_wider(a: Offer, b: Offer) -> Bool { (-a.width, a.member) < (-b.width, b.member) }
