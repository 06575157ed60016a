// Gives frozen dimensions their inches back, where others on their side can be narrowed instead.
//
// Every clearance is kept before and after each attempt. So one that's lost during an attempt is
// lost by that side's dimensions, at the limit that they lean toward.
import ../plans { Plan }
import ./ledger { Ledger, Member, Membership }
import ./tick_spans { Trim }

// A member of a chain side that has `width` ticks to give. It's stale if that has since changed.
data Offer { width: Int, member: Int }

type Sparing {
  books: Ledger,
  is_frozen: List<Bool>,
  offers: List<Heap<Offer>>,  // for each chain side
}

// The ledger has to keep every clearance, and so do the trims that this returns.
pub fn spare_frozen(plan: Plan, take books: Ledger) -> List<Trim> {
  is_frozen = plan.draft.dimensions.map(dimension => dimension.sizing is :frozen(_))
  sides = books.chain_sides.map(side => side.members.map(member => member.index))
  var state = Sparing { books, is_frozen, offers: sides.map(_ => Heap<Offer>()) }
  for index in 0..is_frozen.size { state.offer(index) }

  // Each side of a chain starts again from plain rounding, apart from what it shares with one that
  // already has.
  var restarted = Set<Size>()
  for side in sides {
    own = side.filter(index => not restarted.has(index))
    if own.any(index => state.is_narrowed_frozen(index)) {
      restarted.extend(own)
      _ = state.attempt(own)
    }
  }

  // Where they can't all be spared, some may be. Sparing one can make room for another.
  var left = Set.of(sides.flat_map(side => side.filter(index => state.is_narrowed_frozen(index))))
  loop {
    count = left.size
    left.retain(index => not state.attempt([index]))
    if left.size == count { return state.books.trims }
  }
}

fn Sparing.is_narrowed_frozen(self, index: Size) -> Bool {
  @is_frozen[index] and @books.trims[index] != Trim {}
}

// Rounds these dimensions of one side plainly, and narrows those that aren't frozen until every
// clearance is kept again. If they run out of ticks, it changes nothing and returns false.
//
// For a clearance that's by itself on one side, this fails only if no such narrowing keeps it. Each
// tick moves the gap's center away from its nearer limit, so by the last two the center is as good
// as it can be, with the least spread that it can have there.
fn Sparing.attempt(edit self, indexes: [Size]) -> Bool {
  var before = Map<Size, Trim>(), unchecked = List<Membership>()
  for index in indexes {
    before[index] = @books.trims[index]
    @set(index, Trim {})
    unchecked.extend(@books.memberships[index])
  }

  while unchecked.pop() is some(Membership { side, .. }) {
    if @books.is_kept(side) { continue }
    widest = @widest(side) else {
      for index, trim in before { @set(index, trim) }
      return false
    }

    Member { index, sign } = @books.chain_sides[side].members[widest]
    trim = @books.trims[index]
    _ = before.get_or_insert(index, trim)
    @set(index, trim.one_more(sign * @books.chain_sides[side].drift.lean))
    unchecked.extend(@books.memberships[index])
  }

  true
}

fn Sparing.set(edit self, index: Size, trim: Trim) {
  @books.set(index, trim)
  @offer(index)
}

fn Sparing.offer(edit self, index: Size) {
  width = @books.width(index)
  if @is_frozen[index] or width == 0 { return }
  for membership in @books.memberships[index] {
    @offers[membership.side].push(Offer { width, member: membership.member }, is_wider)
  }
}

// Takes up the chain side's best offer, and returns its member.
fn Sparing.widest(edit self, side: Int) -> Int? {
  loop {
    Offer { width, member } = try @offers[side].pop(is_wider)
    if width == @books.width(@books.chain_sides[side].members[member].index) { return member }
  }
}

fn is_wider(a: Offer, b: Offer) -> Bool { (-a.width, a.member) < (-b.width, b.member) }
