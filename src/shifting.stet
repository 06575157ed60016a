// The allocation as a knapsack problem whose budgets depend on the shifts.
//
// The loads in a row spread its clearance's gap by some whole micrometers, at each end. Picks fit
// if some shifts leave room for all of those spreads at once.
import graph { UnionFind }
import ./groups { Group }
import ./knapsack { Item, Picks, Problem }
import ./lengths { Span }
import ./linkage { Linkage, Window }

// The load that a row can take for each spread.
pub data Room {
  base: Int,      // with no spread
  width: Int?,    // of the tightest gap, if the stacking is statistical
  spreads: Span,  // what its worst and its best shifts leave room for, up to what it could use
}

// There's a room and a window for each row. Loads here are counted from zero (see loads.stet).
pub data Shifting { items: List<Item>, rooms: List<Room>, windows: List<Window> }

pub fn Room.budget(self, spread: Int) -> Int {
  @base + if @width is some(width) { spread * (width + spread) } else { spread }
}

// The least spread whose budget has room for the load.
pub fn Room.spread_for(self, load: Int) -> Int {
  excess = max(load - @base, 0)
  if @width is none { return excess }
  (excess.isqrt() + 1).partition_point(spread => @budget(spread) < load)
}

pub fn Shifting.loads(self, picks: [Int]) -> List<Int> {
  var loads = List.filled(@rooms.size, 0)
  for index, item in @items { item.charge(edit loads, -item.choices[picks[index]].load) }
  loads
}

pub fn Shifting.spreads_for(self, picks: [Int]) -> List<Int> {
  loads = @loads(picks)
  List.filled_by(loads.size, row => @rooms[row].spread_for(loads[row]))
}

fn Shifting.has_room_for(self, spreads: [Int]) -> Bool {
  var linkage = Linkage(@windows)
  linkage.settle(@windows, spreads) is none
}

pub fn Shifting.fits(self, picks: [Int]) -> Bool { @has_room_for(@spreads_for(picks)) }

// Whether some rows can't all have the shifts that suit them best.
pub fn Shifting.has_tug(self) -> Bool { not @has_room_for(@rooms.map(room => room.spreads.high)) }

// It's added up an item at a time, so that large costs that don't change can't blur it.
pub fn Shifting.saving(self, before: [Int], after: [Int]) -> F64 {
  var saving = 0.0
  for index, item in @items {
    saving += item.choices[before[index]].cost - item.choices[after[index]].cost
  }

  saving
}

// Each row as if the shifts were chosen for it alone. Any picks that fit, fit this.
pub fn Shifting.widest(self) -> Problem {
  Problem { items: @items, budgets: @rooms.map(room => room.budget(room.spreads.high)) }
}

// The budgets with the pieces where the linkage has settled them.
pub fn Shifting.budgets_at(self, linkage: Linkage) -> List<Int> {
  List.filled_by(@rooms.size, row => {
    (room, window) = (@rooms[row], @windows[row])
    var spread = room.spreads.high
    travel = linkage.travel(window.from, window.to)
    if window.least is some(least) { spread = min(spread, travel - least) }
    if window.most is some(most) { spread = min(spread, most - travel) }
    room.budget(spread)
  })
}

// The plain problem with the least shifts that suit these picks, which have to fit.
pub fn Shifting.held_for(self, picks: [Int]) -> Problem {
  linkage = Linkage.with_least_shifts(@windows, @spreads_for(picks))
  Problem { items: @items, budgets: @budgets_at(linkage) }
}

// Guesses how much of the picks' cost is down to each row. An item's cost is shared among the rows
// that keep it from its next cheaper choice, dearest items first, until the work runs out.
pub fn Shifting.blame(self, picks: [Int], max_work: Int) -> List<F64> {
  (loads, spreads) = (@loads(picks), @spreads_for(picks))
  picked = List.filled_by(picks.size, index => @items[index].choices[picks[index]])
  var linkage = Linkage(@windows), blame = List.filled(@rooms.size, 0.0)
  for index in List.filled_by(picks.size, index => index).sorted_by(index => -picked[index].cost) {
    (item, choice) = (@items[index], picked[index])
    cheaper = item.choices.first_where(each => each.cost < choice.cost) else continue
    var wanted = copy spreads, culprits = List<Int>()
    for row in item.rows {
      wanted[row] = @rooms[row].spread_for(loads[row] + cheaper.load - choice.load)
    }

    while linkage.work < max_work and linkage.settle(@windows, wanted) is some(jam) {
      for stop in jam.stops {
        wanted[stop.window] = spreads[stop.window]
        culprits.push(stop.window)
      }
    }

    for row in culprits { blame[row] += choice.cost / F64(culprits.size) }
  }

  blame
}

// Gives up each micrometer that saves nothing, so that no size has to move for it.
pub fn Shifting.trim(self, edit picks: Picks) {
  for index, item in @items {
    cost = item.choices[picks[index]].cost
    while picks[index] > 0 and item.choices[picks[index] - 1].cost <= cost { picks[index] -= 1 }
  }
}

// Splits it into parts that can be solved apart, smallest first. It leaves out the `dropped` rows,
// and rows that the loosest picks fit with any shifts.
pub fn Shifting.split(self, dropped: Set<Int> = Set()) -> List<Group<Shifting>> {
  needed = @spreads_for(@items.map(item => item.choices.size - 1))
  is_kept = List.filled_by(needed.size, row => {
    not dropped.has(row) and @rooms[row].spreads.low < needed[row]
  })

  // Rows are numbered after the items.
  var sets = UnionFind.new()
  for index, item in @items {
    for row in item.rows.filter(row => is_kept[row]) { _ = sets.union(index, @items.size + row) }
  }

  for row, window in @windows {
    if not is_kept[row] { continue }
    for slide in window.slides { _ = sets.union(slide.item, @items.size + row) }
  }

  var members = Map<Int, (List<Int>, List<Int>)>()
  for at, label in sets.labels(@items.size + @rooms.size) {
    if at < @items.size {
      members.get_or_insert(label, ([], [])).0.push(at)
    } else if is_kept[at - @items.size] {
      members.get_or_insert(label, ([], [])).1.push(at - @items.size)
    }
  }

  members.map((_, (items, rows)) => @part(items, rows)).sorted_by(part => part.items.size)
}

fn Shifting.part(self, items: [Int], rows: [Int]) -> Group<Shifting> {
  item_numbers = Map.of_pairs(List.filled_by(items.size, at => (items[at], at)))
  row_numbers = Map.of_pairs(List.filled_by(rows.size, at => (rows[at], at)))
  var windows = rows.map(row => @windows[row])
  for edit window in windows {
    for edit slide in window.slides { slide.item = item_numbers[slide.item] }
  }

  own_items = items.map(index => Item {
    choices: @items[index].choices,
    rows: @items[index].rows.filter_map(row => row_numbers.get(row)),
  })

  shifting = Shifting { items: own_items, rooms: rows.map(row => @rooms[row]), windows }
  Group { problem: shifting, items, rows }
}
