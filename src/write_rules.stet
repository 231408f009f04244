// The rules that every write has to pass. Each is proved of every route, and checked as it runs.
part of state

pub State is saved_state.Stored {
  keeps_members = true

  fn rules(before: State, after: State, edit tx: Tx) {
    // A new table won't compile until it's listed here.
    State {
      assignments: _,
      rubrics: _,
      seats: _,
      edits: _,
      submissions: _,
      score_changes: _,
      password_keys: _,
    } = after

    check_what_is_kept(before, after, edit tx)
    check_staff(before, after, edit tx)
    check_who_edits(before, after, edit tx)
    check_edit_records(before, after, edit tx)
    check_markings(before, after, edit tx)

    // These two are proved, but not checked as well, since that would score every submission again.
    if not tx.skips_proof {
      proved require after.records_every_move(before)
      proved require after.records_only_what_happened(before)
    }
  }
}

fn check_what_is_kept(before: State, after: State, edit tx: Tx) {
  is_fixed = after.assignments.all_old_rows(before.assignments, _ => false)
  kept_is_fixed = tx.keeps_rule("an assignment is kept", is_fixed)
  proved require kept_is_fixed

  only_grows = after.edits.all_old_rows(before.edits, _ => false)
    and after.score_changes.all_old_rows(before.score_changes, _ => false)

  kept_only_grows = tx.keeps_rule("the record is never rewritten", only_grows)
  proved require kept_only_grows
}

fn check_staff(before: State, after: State, edit tx: Tx) {
  by_instructor = after.seats.all_changes(before.seats, ((id, _), _, _) => {
    not before.assignments.has(id) or before.role(id, tx.user_id) == :instructor
  })

  kept_by_instructor = tx.keeps_rule("only the instructor chooses the staff", by_instructor)
  proved require kept_by_instructor

  only_graders = after.seats.all_changes(before.seats, ((id, member), _, _) => {
    is_instructor = before.role(id, member) == :instructor or after.role(id, member) == :instructor
    not (is_instructor and before.assignments.has(id))
  })

  kept_only_graders = tx.keeps_rule("an assignment keeps its one instructor", only_graders)
  proved require kept_only_graders
}

fn check_who_edits(before: State, after: State, edit tx: Tx) {
  by_right = after.edits.all_changes(before.edits, ((id, _), _, stored) => {
    role = before.role(id, tx.user_id)
    is_settling = open(stored, id)?.change is some(:settle(_))
    if is_settling { role == :instructor } else { role is not none }
  })

  kept_by_right =
    tx.keeps_rule("only staff edit a rubric, and only the instructor settles", by_right)
  proved require kept_by_right

  by_author = after.edits.all_changes(before.edits, ((id, _), _, stored) => {
    record = open(stored, id) else return false
    target = before.target_of(id, record.change) else return true
    seat = before.seat(id, tx.user_id) else return false
    seat.role is :instructor or seat.name == target.by
  })

  kept_by_author = tx.keeps_rule("only its author or the instructor undoes an edit", by_author)
  proved require kept_by_author
}

fn check_edit_records(before: State, after: State, edit tx: Tx) {
  is_recorded = after.rubrics.all_changes(before.rubrics, (id, was, _) => {
    was is none or after.version(id) == before.version(id) + 1
  })

  kept_is_recorded = tx.keeps_rule("each change to a rubric is on record", is_recorded)
  proved require kept_is_recorded

  // This is what ties the stored rubrics to the claims about `Edit.applied_to`.
  is_as_recorded = after.edits.all_changes(before.edits, ((id, version), _, stored) => {
    record = open(stored, id) else return false
    was = before.rubric(id) else return false
    instructor = open(some(before.instructors_seat(id)), id)?.name else return false
    undone = before.target_of(id, record.change)?.reversal
    due = record.change.applied_to(was, record.by, instructor, undone) catch _ { return false }
    version == before.version(id) + 1
      and before.seat(id, tx.user_id)?.name == record.by
      and after.rubric(id) == due
  })

  kept_is_as_recorded =
    tx.keeps_rule("a rubric changes as its record says, in its author's name", is_as_recorded)
  proved require kept_is_as_recorded

  // Only an edit that the rubric accepts has a reversal to compare with.
  is_true = is_as_recorded and after.edits.all_changes(before.edits, ((id, _), _, stored) => {
    record = open(stored, id) else return false
    was = before.rubric(id) else return false
    record.reversal == record.change.reversal(was)
  })

  kept_is_true = tx.keeps_rule("an edit's record has what it replaced", is_true)
  proved require kept_is_true
}

fn check_markings(before: State, after: State, edit tx: Tx) {
  by_staff = after.submissions.all_changes(before.submissions, ((id, _), _, _) => {
    before.role(id, tx.user_id) is not none
  })

  kept_by_staff = tx.keeps_rule("only staff mark a submission", by_staff)
  proved require kept_by_staff

  // A grader is refused unless they send the latest revision, so each marking has to make a new
  // one.
  is_next = after.submissions.all_changes(before.submissions, ((id, _), was, now) => {
    open(now, id)?.revision == (open(was, id)?.revision else 0) + 1
  })

  kept_is_next = tx.keeps_rule("each marking makes the next revision", is_next)
  proved require kept_is_next

  is_recorded = after.submissions.all_changes(before.submissions, ((id, student), _, stored) => {
    Submission { marks, revision, by } = open(stored, id) else return false
    key = (id, student, after.version(id), revision)
    not before.score_changes.has(key)
      and before.seat(id, tx.user_id)?.name == by
      and open(after.score_changes.get(key), id)?.cause == :marked(by, tx.now, marks)
  })

  kept_is_recorded = tx.keeps_rule("each marking is on record", is_recorded)
  proved require kept_is_recorded
}

// This needs no seat, so a claim in main.stet keeps it, and the lookups below, to these rules.
fn open<T>(stored: Private<T>?, assignment: Str) -> read T? {
  from stored

  (try stored).read(private_rows.read_as(assignment))
}

fn State.rubric(self, assignment: Str) -> Rubric? { open(@rubrics.get(assignment), assignment) }

fn State.seat(self, assignment: Str, member: Str) -> Seat? {
  open(@seats.get((assignment, member)), assignment)
}

fn State.role(self, assignment: Str, member: Str) -> Role? { @seat(assignment, member)?.role }

// The record of the edit that this one undoes, if it's an undo.
fn State.target_of(self, assignment: Str, change: Edit) -> EditRecord? {
  :undo(undo) = change else return none
  open(@edits.get((assignment, undo.target)), assignment)
}
