// Whether a statistical gap stays within one of its clearance's two limits, whichever sides are
// made in inches. It comes down to one inequality.
//
// In mm, the gap's center is `room` from the limit, and the squared widths of its dimensions add up
// to `squares`. Making a side in inches moves the center toward the limit by some `lean`, and takes
// some `relief` off the squares. The gap stays within the limit if lean <= room, and
//
//     (room - lean)² >= squares - relief
//
// which is the same as
//
//     2 × room × lean - lean² - relief <= room² - squares
//
// The left is the side's *demand*, and the right is what's *spare*. Several sides together demand
// no more than the sum of their demands, so it's enough that this sum is no more than what's spare.
//
// Lengths are in hundredths of a micrometer. As in stacks.stet, they're doubled to stay whole.

// What it does to a gap if some dimensions are made in inches.
pub data Drift {
  lean: Int = 0,     // how far its center rises
  relief: i128 = 0,  // how much less its squared width is
}

pub type Allowance {
  pub readonly direction: Int,  // 1 for a max, and -1 for a min
  pub readonly room: i128,
  spare: i128,
  // These are added up over the sides in the chain.
  leans: i128 = 0,
  exact_demands: i128 = 0,
  cautious_demands: i128 = 0,
}

// No side is counted yet.
pub fn Allowance.new(direction: Int, room: i128, squares: i128) -> Allowance {
  Allowance { direction, room, spare: room * room - squares }
}

// Unless this is above zero, the gap stays within the limit for every choice of sides to make in
// inches. With just one side, it's above zero only if the gap doesn't.
pub fn Allowance.excess(self) -> i128 {
  (if @must_be_cautious() { @cautious_demands } else { @exact_demands }) - @spare
}

// The part of the sum that's down to a side with this drift.
pub fn Allowance.demand(self, drift: Drift) -> i128 {
  if @must_be_cautious() { @cautious_demand(drift) } else { @exact_demand(drift) }
}

// Counts a side with the drift `after`, in place of `before`. One that isn't counted yet has none.
pub fn Allowance.recount(edit self, before: Drift, after: Drift) {
  @leans += @lean(after) - @lean(before)
  @exact_demands += @exact_demand(after) - @exact_demand(before)
  @cautious_demands += @cautious_demand(after) - @cautious_demand(before)
}

// Whether the leans could carry the center past the limit, where the inequality would hold again.
fn Allowance.must_be_cautious(self) -> Bool { @leans > @room }

// A side that helps may stay in mm, so neither its lean nor its demand counts as less than nothing.
fn Allowance.lean(self, drift: Drift) -> i128 { max(drift.lean * @direction, 0) }

fn Allowance.exact_demand(self, drift: Drift) -> i128 {
  lean = @lean(drift)
  max(2 * @room * lean - lean * lean - drift.relief, 0)
}

// This leaves out lean², and then the inequality also implies that lean <= room.
fn Allowance.cautious_demand(self, drift: Drift) -> i128 {
  max(2 * @room * @lean(drift) - drift.relief, 0)
}
