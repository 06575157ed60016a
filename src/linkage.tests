import random
import ./samples { all_shifts, allowed_spread, small_windows }

const item_count = 4

fn suits(windows: [Window], spreads: [Int], shifts: [Int]) -> Bool {
  List
    .filled_by(windows.size, at => at)
    .all(at => allowed_spread(windows[at], shifts) >= spreads[at])
}

fn can_be_suited(windows: [Window]) -> Bool {
  all_shifts(windows, item_count).any(shifts => suits(windows, windows.map(_ => 0), shifts))
}

test "it settles just when some shifts will do, however often the spreads change" (seed: Int) {
  var rng = random.new(seed)
  windows = small_windows(edit rng, item_count, 1 + rng.below(4))
  ways = all_shifts(windows, item_count)
  var linkage = Linkage(windows)
  for _ in 0..5 {
    spreads = windows.map(_ => rng.below(3))
    jam = linkage.settle(windows, spreads) else {
      shifts = linkage.shifts(item_count)
      expect ways.has(shifts) and suits(windows, spreads, shifts)
      continue
    }

    expect jam.stops.sum(stop => spreads[stop.window]) > jam.room
    for shifts in ways {
      expect jam.stops.sum(stop => allowed_spread(windows[stop.window], shifts)) <= jam.room
    }
  }
}

test "the least shifts are those of trying every way" (seed: Int) {
  var rng = random.new(seed)
  for _ in 0..10 {
    windows = small_windows(edit rng, item_count, 1 + rng.below(4))
    spreads = windows.map(_ => rng.below(2))
    ways = all_shifts(windows, item_count).filter(shifts => suits(windows, spreads, shifts))
    least = ways.min_by(way => (way.sum(shift => shift.abs()), way.map(shift => shift.abs())))
      else continue
    expect Linkage.with_least_shifts(windows, spreads).shifts(item_count) == least
  }
}

test "a conflict can't be suited, but could be without any one member" (seed: Int) {
  var rng = random.new(seed)
  windows = small_windows(edit rng, item_count, 12).filter(window => can_be_suited([window]))
  members = least_conflict(windows).map(at => windows[at])
  expect members.is_empty() == can_be_suited(windows)
  expect members.is_empty() == can_be_suited(members)
  for at in 0..members.size { expect can_be_suited(members[..at] + members[at + 1..]) }
}
