// Refuses clearances that can each be kept, but pull the shifts in opposite directions.
import ./drafts { Draft }
import ./linkage { Window, least_conflict }

// Positions in the draft's clearances, in order.
pub data Conflict { clearances: List<Int> }

// `positions` says where each window's clearance stands in the draft.
pub fn refuse_any(windows: [Window], positions: [Int]) {
  members = least_conflict(windows)
  if members.is_empty() { return }
  fail Conflict { clearances: members.map(member => positions[member]).sorted() }
}

pub fn explain(draft: Draft, conflict: Conflict) -> Text {
  names = conflict.clearances.map(position => draft.clearances[position].name)
  "these clearances can't be kept together: {names.join(", ")}"
}
