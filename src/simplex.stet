// What the two dual simplex methods share: the convex hull of a variable's options, and the
// arithmetic of a pivot.
//
// The methods themselves stay apart. In relaxation.stet the rows are known from the start, and each
// takes a whole load at a weight of 1, so it keeps an inverse and nets loads in exact integers. In
// cutting.stet the cuts come and go, with any weights, so it keeps just those that hold the
// solution in place.

// A rate or a factor that's smaller than this is a zero with a rounding error.
pub const negligible = 1e-9

// The part of a cost that may be rounding error. That's some 50 times a float's precision.
const cost_error = 1e-14

// One of a variable's options, as a point on the graph of its cost against its size.
pub trait Plotted {
  height(self) -> F64
  distance_to(self, larger: Self) -> F64
}

// What each unit of size saves.
pub fn gain_between<T: Plotted>(smaller: T, larger: T) -> F64 {
  (smaller.height() - larger.height()) / smaller.distance_to(larger)
}

// The corners of the lower convex hull of options whose sizes rise.
pub fn lower_hull<T: Plotted + Copy>(options: [T]) -> List<T> {
  var hull = List<T>()
  for option in options {
    while hull.last_items(2) is [before, middle] and not is_corner(before, middle, option) {
      hull.truncate(hull.size - 1)
    }

    hull.push(option)
  }

  hull
}

// An option that's only below the line by a rounding error isn't a corner.
fn is_corner<T: Plotted>(before: T, middle: T, after: T) -> Bool {
  on_line = before.height() - gain_between(before, after) * before.distance_to(middle)
  middle.height() < on_line - cost_error * before.height()
}

// The position of the first corner that's cheapest when each unit of size has this price.
pub fn cheapest_corner<T: Plotted>(corners: [T], price: F64) -> Int {
  (corners.size - 1).partition_point(at => gain_between(corners[at], corners[at + 1]) > price)
}

// Rewrites `entries` for a basis that has `column` at `position`.
pub fn eliminate(edit entries: [F64], column: [F64], position: Int) {
  factor = entries[position] / column[position]
  if factor.abs() < negligible {
    entries[position] = 0.0
    return
  }

  add_multiple(edit entries, column, -factor)
  entries[position] = factor
}

pub fn add_multiple(edit totals: [F64], terms: [F64], factor: F64) {
  require totals.size == terms.size

  if factor == 0.0 { return }
  for at in 0..totals.size { totals[at] += factor * terms[at] }
}
