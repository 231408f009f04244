// The stored data, and the rules that every change to it has to pass.
import json { Json }
import server/private_rows { Private }
import server/saved_state { Tx }
import server/store
import ./edits { Edit }
import ./rubric { ItemId, Reversal, Rubric }
import ./scoring { GroupId, Points }

pub type Title = Text where not it.is_blank() and it.size <= 200, "must have 1 to 200 bytes of text"

pub data Assignment { title: Title }

pub type Role = instructor | grader
pub Role is Json

// A member's place on an assignment's staff.
pub data Seat { name: Text, role: Role }

// Only an instructor's seat is in the last two, under her id and under her assignment's.
pub data SeatIndexes {
  member: store.Index<Text>,
  instructor: store.Index<Text>,
  taught_assignment: store.Index<Text>,
}

pub SeatIndexes is store.Indexes<(Text, Text), Private<Seat>> {
  fn add_keys(edit self, key: (Text, Text), stored: Private<Seat>) {
    @member.add(key.1)
    if stored.read_for_index(@instructor).role is :instructor {
      @instructor.add(key.1)
      @taught_assignment.add_unique(key.0)
    }
  }
}

pub data EditRecord {
  by: Text,
  at: Moment,
  change: Edit,
  new_items: List<ItemId>,
  new_group: GroupId?,

  // What it takes to undo the edit. Three kinds have none, and so can't be undone: an addition of
  // an item or a group, an undo, and any edit that was stored before the service had an undo.
  reversal: Reversal?,
}

// An undo is found by its assignment and the version that it undid.
pub data EditIndexes { undone: store.Index<(Text, Int)> }

pub EditIndexes is store.Indexes<(Text, Int), Private<EditRecord>> {
  fn add_keys(edit self, key: (Text, Int), stored: Private<EditRecord>) {
    if stored.read_for_index(@undone).change is :undo(undo) {
      @undone.add_unique((key.0, undo.target))
    }
  }
}

// `marks` are as the grader gave them, so they may name items that have since been replaced.
// `revision` counts how often the submission has been marked.
pub data Submission { marks: List<ItemId>, revision: Size, by: Text }

pub type Cause = edited | marked(by: Text, at: Moment, marks: List<ItemId>)

// Every marking has one of these, and an edit has one for each score that it moved. `from` is none
// for a submission's first marking.
pub data ScoreChange { from: Points?, to: Points, cause: Cause }

// The assignment, the student, the rubric's version and the submission's revision. Each change
// raises one of the last two, so a student's changes are in the order that they happened.
pub type ChangeKey = (Text, Text, Int, Int)

pub data ChangeIndexes { by_edit: store.Index<(Text, Int)> }

pub ChangeIndexes is store.Indexes<ChangeKey, Private<ScoreChange>> {
  fn add_keys(edit self, key: ChangeKey, stored: Private<ScoreChange>) {
    (assignment, _, version, _) = key
    if stored.read_for_index(@by_edit).cause is :edited { @by_edit.add((assignment, version)) }
  }
}

// How long an idempotency key lasts.
pub const key_days = 14

// The key of each `Private` row begins with an assignment's id, which is also the row's owner.
pub type State {
  pub assignments: store.Table<Text, Private<Assignment>> = store.Table(),
  pub rubrics: store.Table<Text, Private<Rubric>> = store.Table(),

  // By assignment and member.
  pub seats: store.Table<(Text, Text), Private<Seat>, store.InMemory, SeatIndexes> = store.Table(),

  // By assignment and the version of the rubric that the edit made.
  pub edits: store.Table<(Text, Int), Private<EditRecord>, store.InMemory, EditIndexes> =
    store.Table(),

  // By assignment and student.
  pub submissions: store.Table<(Text, Text), Private<Submission>> = store.Table(),

  pub score_changes: store.Table<ChangeKey, Private<ScoreChange>, store.InMemory, ChangeIndexes> =
    store.Table(),

  // When each key of a change of password expires, by member and the key's hash.
  pub password_keys: store.Table<(Text, [u8; 32]), Moment> = store.Table(),
}

pub State is store.Tables

// A new rubric is version 0, and each edit adds 1.
pub fn State.version(self, assignment: Str) -> Int { @edits.count_under(assignment) }

// The version of this edit's undo, if it has been undone.
pub fn State.undone_by(self, assignment: Str, version: Int) -> Int? {
  ((_, undo), _) = try @edits.find(it => it.undone, (assignment, version))
  undo
}

// The record of the edit that this one undoes, if it's an undo.
fn State.target_of(self, assignment: Str, change: Edit) -> EditRecord? {
  :undo(undo) = change else return none
  stored = try @edits.get((assignment, undo.target))
  stored.read(private_rows.read_as(assignment))
}

fn State.seat(self, assignment: Str, member: Str) -> Seat? {
  stored = try @seats.get((assignment, member))
  stored.read(private_rows.read_as(assignment))
}

fn State.role(self, assignment: Str, member: Str) -> Role? { @seat(assignment, member)?.role }

pub fn State.instructors_seat(self, assignment: Str) -> Private<Seat> {
  claim any member: Text { identical(@seats.row((assignment, member)), some(result)) }
  claim if opened(some(result), assignment) is some(seat) { seat.role is :instructor }

  (_, stored) = @seats.find(it => it.taught_assignment, assignment)
    else panic("an assignment keeps its instructor")
  stored
}

fn State.rubric(self, assignment: Str) -> Rubric? {
  stored = try @rubrics.get(assignment)
  stored.read(private_rows.read_as(assignment))
}

// The spec functions from here on are for the two rules about scores, at the end of `State.rules`.
pub spec fn opened<T: Copy + Owned>(stored: Private<T>?, assignment: Str) -> T? {
  (try stored).read(private_rows.read_as(assignment))
}

pub spec fn State.edit_count(self, id: Str) -> Int { @edits.count_in(:under(id)) }

// The student's score in hundredths of a point, if they've been marked.
spec fn State.due_score(self, id: Str, student: Str) -> Int? {
  rubric = try opened(@rubrics.row(id), id)
  submission = try opened(@submissions.row((id, student)), id)
  rubric.due_score(submission.marks)
}

// Whether the key has today's version of the rubric, and today's revision of the submission.
spec fn State.is_latest(self, key: ChangeKey) -> Bool {
  (id, student, version, revision) = key
  version == @edit_count(id)
    and revision == (opened(@submissions.row((id, student)), id)?.revision else 0)
}

spec fn State.has_new_entry(self, before: State, key: ChangeKey) -> Bool {
  @score_changes.row(key) is not none and before.score_changes.row(key) is none
}

// Whether every score that has moved since `before` has a new entry in its student's history.
pub spec fn State.records_every_move(self, before: State) -> Bool {
  every key: ChangeKey {
    (id, student, _, _) = key
    has_moved = @due_score(id, student) != before.due_score(id, student)
    if before.rubrics.row(id) is not none and has_moved and @is_latest(key) {
      @has_new_entry(before, key)
    }
  }
}

// Whether each new entry has the scores from before and after. One that's put down to an edit needs
// a new edit and a score that moved, and any other needs a new marking.
pub spec fn State.records_only_what_happened(self, before: State) -> Bool {
  every key: ChangeKey {
    (id, student, _, _) = key
    if @has_new_entry(before, key) {
      @is_latest(key)
        and opened(@score_changes.row(key), id) is some(entry)
        and entry.from?.units == before.due_score(id, student)
        and entry.to.units == @due_score(id, student)
        and if entry.cause is :edited {
          entry.from != entry.to and @edit_count(id) > before.edit_count(id)
        } else {
          @submissions.row((id, student)) != before.submissions.row((id, student))
        }
    }
  }
}

pub const database = saved_state.Database<State>.new()

pub State is saved_state.Stored {
  keeps_members = true

  fn rules(before: State, after: State, edit tx: Tx) {
    // A new table won't compile until it's listed here.
    State { assignments, rubrics, seats, edits, submissions, score_changes, password_keys: _ } =
      after

    is_fixed = assignments.all_old_rows(before.assignments, _ => false)
    kept_is_fixed = tx.keeps_rule("an assignment is kept", is_fixed)
    proved require kept_is_fixed

    only_grows = edits.all_old_rows(before.edits, _ => false)
      and score_changes.all_old_rows(before.score_changes, _ => false)

    kept_only_grows = tx.keeps_rule("the record is never rewritten", only_grows)
    proved require kept_only_grows

    by_instructor = seats.all_changes(before.seats, ((id, _), _, _) => {
      not before.assignments.has(id) or before.role(id, tx.user_id) == :instructor
    })

    kept_by_instructor = tx.keeps_rule("only the instructor chooses the staff", by_instructor)
    proved require kept_by_instructor

    only_graders = seats.all_changes(before.seats, ((id, member), _, _) => {
      is_instructor =
        before.role(id, member) == :instructor or after.role(id, member) == :instructor
      not (is_instructor and before.assignments.has(id))
    })

    kept_only_graders = tx.keeps_rule("an assignment keeps its one instructor", only_graders)
    proved require kept_only_graders

    by_right = edits.all_changes(before.edits, ((id, _), _, stored) => {
      role = before.role(id, tx.user_id)
      is_settling = stored?.read(private_rows.read_as(id))?.change is some(:settle(_))
      if is_settling { role == :instructor } else { role is not none }
    })

    kept_by_right =
      tx.keeps_rule("only staff edit a rubric, and only the instructor settles", by_right)
    proved require kept_by_right

    by_author = edits.all_changes(before.edits, ((id, _), _, stored) => {
      record = stored?.read(private_rows.read_as(id)) else return false
      target = before.target_of(id, record.change) else return true
      seat = before.seat(id, tx.user_id) else return false
      seat.role is :instructor or seat.name == target.by
    })

    kept_by_author = tx.keeps_rule("only its author or the instructor undoes an edit", by_author)
    proved require kept_by_author

    is_recorded = rubrics.all_changes(before.rubrics, (id, was, _) => {
      was is none or after.version(id) == before.version(id) + 1
    })

    kept_is_recorded = tx.keeps_rule("each change to a rubric is on record", is_recorded)
    proved require kept_is_recorded

    // This is what ties the stored rubrics to the claims about `Edit.applied_to`.
    is_as_recorded = edits.all_changes(before.edits, ((id, version), _, stored) => {
      record = stored?.read(private_rows.read_as(id)) else return false
      was = before.rubric(id) else return false
      instructor =
        before.instructors_seat(id).read(private_rows.read_as(id))?.name else return false
      undone = before.target_of(id, record.change)?.reversal
      due = record.change.applied_to(was, record.by, instructor, undone) catch _ { return false }
      version == before.version(id) + 1
        and before.seat(id, tx.user_id)?.name == record.by
        and after.rubric(id) == due
    })

    kept_is_as_recorded =
      tx.keeps_rule("a rubric changes as its record says, in its author's name", is_as_recorded)
    proved require kept_is_as_recorded

    // Only an edit that the rubric accepts has a reversal to compare with.
    is_true_reversal = is_as_recorded and edits.all_changes(before.edits, ((id, _), _, stored) => {
      record = stored?.read(private_rows.read_as(id)) else return false
      was = before.rubric(id) else return false
      record.reversal == record.change.reversal(was)
    })

    kept_is_true_reversal = tx.keeps_rule("an edit's record has what it replaced", is_true_reversal)
    proved require kept_is_true_reversal

    by_staff = submissions.all_changes(before.submissions, ((id, _), _, _) => {
      before.role(id, tx.user_id) is not none
    })

    kept_by_staff = tx.keeps_rule("only staff mark a submission", by_staff)
    proved require kept_by_staff

    // A grader is refused unless they send the latest revision, so each marking has to make a new
    // one.
    is_next = submissions.all_changes(before.submissions, ((id, _), was, now) => {
      reader = private_rows.read_as(id)
      now?.read(reader)?.revision == (was?.read(reader)?.revision else 0) + 1
    })

    kept_is_next = tx.keeps_rule("each marking makes the next revision", is_next)
    proved require kept_is_next

    marking_is_recorded = submissions.all_changes(
      before.submissions,
      ((id, student), _, stored) => {
        reader = private_rows.read_as(id)
        Submission { marks, revision, by } = stored?.read(reader) else return false
        key = (id, student, after.version(id), revision)
        entry = score_changes.get(key) else return false
        not before.score_changes.has(key)
          and before.seat(id, tx.user_id)?.name == by
          and entry.read(reader)?.cause == :marked(by, tx.now, marks)
      },
    )

    kept_marking_is_recorded = tx.keeps_rule("each marking is on record", marking_is_recorded)
    proved require kept_marking_is_recorded

    // These two are proved, but not checked as well, since that would score every submission again.
    if not tx.skips_proof {
      proved require after.records_every_move(before)
      proved require after.records_only_what_happened(before)
    }
  }
}
