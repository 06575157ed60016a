// Puts things in order of their names, and back again. Whatever may have a tie to settle is worked
// out in that order, so that the order of a draft's lines changes no number.

pub type NameOrder {
  pub readonly positions: List<Int>,  // where each stands in the draft, from the first name on
  pub readonly ranks: List<Int>,      // where each of the draft's stands among the names
}

// Names are compared by their UTF-8 bytes, which puts them in order of their code points.
pub fn NameOrder.new(names: [Text]) -> NameOrder {
  positions = List.filled_by(names.size, at => at).sorted_by(at => names[at][..])
  var ranks = List.filled(names.size, 0)
  for rank, position in positions { ranks[position] = rank }
  NameOrder { positions, ranks }
}

pub fn NameOrder.sorted<T: Copy>(self, written: [T]) -> List<T> {
  @positions.map(position => written[position])
}

pub fn NameOrder.unsorted<T: Copy>(self, sorted: [T]) -> List<T> {
  @ranks.map(rank => sorted[rank])
}
