// Which of the recorded edits can be undone, and by whom.
import ./access { Viewer }
import ./refusing
import ./rubric { Refusal, Reversal }
import ./state { opened, State }

// Returns what it takes to undo the edit that made this version, or refuses to.
pub fn reversal_for(state: State, viewer: Viewer, version: Int) -> Reversal {
  spec target = opened(state.edits.row((viewer.assignment(), version)), viewer.assignment())
  claim if succeeds {
    target is some(found) and viewer.oversees(found) and identical(found.reversal, some(result))
  }

  id = viewer.assignment()
  if not state.edits.has((id, version)) {
    fail refusing.refusal(400, "No edit made that version.", code: "unknown_edit")
  }

  record = viewer.edit_record(state, version)
  if not viewer.oversees(record) {
    fail refusing.refusal(
      403,
      "Only its author or the instructor may undo an edit.",
      code: "may_not_undo",
    )
  }

  reversal = record.reversal else fail Refusal.cannot_undo.error()
  if state.undone_by(id, version) is not none {
    fail refusing.refusal(409, "That edit has already been undone.", code: "already_undone")
  }

  for later in reverse version + 1..state.version(id) + 1 {
    if is_in_the_way(state, viewer, later, reversal) {
      fail refusing.refusal(
        409,
        "Edit {later} came later, and concerns the same item or cap.",
        code: "edited_since",
      )
    }
  }

  reversal
}

// A reversal also says what its edit concerns. None of the three kinds of edit that lack one is in
// the way. An addition makes something that no earlier edit concerned, and an undo only cancels
// another edit. One from before the service had an undo is older than any that can be undone.
fn is_in_the_way(state: State, viewer: Viewer, later: Int, reversal: Reversal) -> Bool {
  state.undone_by(viewer.assignment(), later) is none
    and viewer.edit_record(state, later).reversal is some(other)
    and other.overlaps(reversal)
}
