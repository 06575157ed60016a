// Works out what dropping a row would save, if the shifts were then chosen afresh.
//
// Every row gets a first look, with an equal share of the work. Where many rows share it, none gets
// enough to find what it saves by holding a shift back, so the likeliest get a second look.
import ./savings { Saving, plain_saving_resumed, relaxations_to_start_afresh }
import ./search { first_relaxation }
import ./shift_solver
import ./shifting { Shifting }

// A second look has work for at least this many rows. With fewer than `many_rows`, each would get
// little more than it had at first.
const second_looks = 3
const many_rows = 48

// A saving for each row, with up to `max_work` for each, and half as much again for second looks.
pub fn savings_with_shifts(shifting: Shifting, picks: [Int], max_work: Int) -> List<Saving> {
  var found = first_look(shifting, picks, max_work)
  second_look(shifting, picks, edit found, max_work * found.size / 2)
  found
}

fn first_look(shifting: Shifting, picks: [Int], max_work: Int) -> List<Saving> {
  widest = shifting.widest()
  (widest_relaxation, relaxing_work) = first_relaxation(widest)
  if max_work >= relaxations_to_start_afresh * relaxing_work {
    return List.filled_by(
      shifting.rooms.size,
      row => saving_with_shifts(shifting, [row], picks, max_work).0,
    )
  }

  // Two plain problems share the work instead. A row saves at least what it would with the shifts
  // held as they are, and at most what it would if each row had the shifts that suit it best.
  has_tug = shifting.has_tug()
  held = shifting.held_for(picks)
  held_relaxation = if has_tug { first_relaxation(held).0 } else { none }
  List.filled_by(shifting.rooms.size, row => {
    at_best = plain_saving_resumed(copy widest, copy widest_relaxation, row, picks, max_work / 2)
    relaxation = copy held_relaxation else return at_best
    as_held = plain_saving_resumed(copy held, relaxation, row, picks, max_work / 2)
    Saving.between(as_held.least, at_best.most())
  })
}

// Spends `max_work` in all on the unsettled savings, likeliest first.
fn second_look(shifting: Shifting, picks: [Int], edit found: [Saving], max_work: Int) {
  unsettled = List.filled_by(found.size, row => row).filter(row => found[row].margin > 0.0)
  if found.size < many_rows or unsettled.is_empty() or not shifting.has_tug() { return }
  (share, relaxing_work) = (max_work / second_looks, first_relaxation(shifting.widest()).1)
  least_work = relaxations_to_start_afresh * relaxing_work
  if share < least_work { return }

  // No row saves more than dropping it with others would, and that's often nothing.
  blame = shifting.blame(picks, share)
  blameless = unsettled.filter(row => blame[row] == 0.0)
  var work = 0
  if not blameless.is_empty() {
    (together, spent) = saving_with_shifts(shifting, blameless, picks, share)
    for row in blameless { found[row] = found[row].within(0.0, together.most()) }
    work += spent
  }

  for row in unsettled.sorted_by(row => -blame[row]) {
    if work >= max_work { return }
    if found[row].margin == 0.0 { continue }
    (saving, spent) = saving_with_shifts(shifting, [row], picks, share)
    found[row] = found[row].within(saving.least, saving.most())
    work += max(spent, least_work)
  }
}

// What dropping all of these rows would save, and the work that it took to find.
fn saving_with_shifts(
  shifting: Shifting,
  dropped: [Int],
  picks: [Int],
  max_work: Int,
) -> (Saving, Int) {
  solution = shift_solver.solve(shifting, picks, max_work, Set.of(dropped))
  (Saving { least: shifting.saving(picks, solution.picks), margin: solution.gap }, solution.work)
}
