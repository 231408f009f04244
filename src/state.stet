// The stored data. This module's two parts have the rules that every change to it has to pass.
part score_rules, write_rules

import json { Json }
import server/private_rows { Private }
import server/saved_state { Tx }
import server/store
import ./edits { Edit }
import ./rubric { ItemId, Reversal, Rubric }
import ./scoring { GroupId, Points }

pub type Title = Text where not it.is_blank() and it.size <= 200, "must have 1 to 200 bytes of text"

pub data Assignment { title: Title }

pub type Role = instructor | grader
pub Role is Json

// A member's place on an assignment's staff.
pub data Seat { name: Text, role: Role }

// Only an instructor's seat is in the last two, under her id and under her assignment's.
pub data SeatIndexes {
  member: store.Index<Text>,
  instructor: store.Index<Text>,
  taught_assignment: store.Index<Text>,
}

pub SeatIndexes is store.Indexes<(Text, Text), Private<Seat>> {
  fn add_keys(edit self, key: (Text, Text), stored: Private<Seat>) {
    @member.add(key.1)
    if stored.read_for_index(@instructor).role is :instructor {
      @instructor.add(key.1)
      @taught_assignment.add_unique(key.0)
    }
  }
}

pub data EditRecord {
  by: Text,
  at: Moment,
  change: Edit,
  new_items: List<ItemId>,
  new_group: GroupId?,

  // What it takes to undo the edit. Three kinds have none, and so can't be undone: an addition of
  // an item or a group, an undo, and any edit that was stored before the service had an undo.
  reversal: Reversal?,
}

// An undo is found by its assignment and the version that it undid.
pub data EditIndexes { undone: store.Index<(Text, Int)> }

pub EditIndexes is store.Indexes<(Text, Int), Private<EditRecord>> {
  fn add_keys(edit self, key: (Text, Int), stored: Private<EditRecord>) {
    if stored.read_for_index(@undone).change is :undo(undo) {
      @undone.add_unique((key.0, undo.target))
    }
  }
}

// `marks` are as the grader gave them, so they may name items that have since been replaced.
// `revision` counts how often the submission has been marked.
pub data Submission { marks: List<ItemId>, revision: Size, by: Text }

pub type Cause = edited | marked(by: Text, at: Moment, marks: List<ItemId>)

// Every marking has one of these, and an edit has one for each score that it moved. `from` is none
// for a submission's first marking.
pub data ScoreChange { from: Points?, to: Points, cause: Cause }

// The assignment, the student, the rubric's version and the submission's revision. Each change
// raises one of the last two, so a student's changes are in the order that they happened.
pub type ChangeKey = (Text, Text, Int, Int)

pub data ChangeIndexes { by_edit: store.Index<(Text, Int)> }

pub ChangeIndexes is store.Indexes<ChangeKey, Private<ScoreChange>> {
  fn add_keys(edit self, key: ChangeKey, stored: Private<ScoreChange>) {
    (assignment, _, version, _) = key
    if stored.read_for_index(@by_edit).cause is :edited { @by_edit.add((assignment, version)) }
  }
}

// How long an idempotency key lasts.
pub const key_days = 14

// The key of each `Private` row begins with an assignment's id, which is also the row's owner.
pub type State {
  pub assignments: store.Table<Text, Private<Assignment>> = store.Table(),
  pub rubrics: store.Table<Text, Private<Rubric>> = store.Table(),

  // By assignment and member.
  pub seats: store.Table<(Text, Text), Private<Seat>, store.InMemory, SeatIndexes> = store.Table(),

  // By assignment and the version of the rubric that the edit made.
  pub edits: store.Table<(Text, Int), Private<EditRecord>, store.InMemory, EditIndexes> =
    store.Table(),

  // By assignment and student.
  pub submissions: store.Table<(Text, Text), Private<Submission>> = store.Table(),

  pub score_changes: store.Table<ChangeKey, Private<ScoreChange>, store.InMemory, ChangeIndexes> =
    store.Table(),

  // When each key of a change of password expires, by member and the key's hash.
  pub password_keys: store.Table<(Text, [u8; 32]), Moment> = store.Table(),
}

pub State is store.Tables

// A new rubric is version 0, and each edit adds 1.
pub fn State.version(self, assignment: Str) -> Int { @edits.count_under(assignment) }

// The same as `version`, for claims.
pub spec fn State.edit_count(self, id: Str) -> Int { @edits.count_in(:under(id)) }

// The version of this edit's undo, if it has been undone.
pub fn State.undone_by(self, assignment: Str, version: Int) -> Int? {
  ((_, undo), _) = try @edits.find(it => it.undone, (assignment, version))
  undo
}

pub fn State.instructors_seat(self, assignment: Str) -> Private<Seat> {
  claim any member: Text { identical(@seats.row((assignment, member)), some(result)) }
  claim if opened(some(result), assignment) is some(seat) { seat.role is :instructor }

  (_, stored) = @seats.find(it => it.taught_assignment, assignment)
    else panic("an assignment keeps its instructor")
  stored
}

// Looks inside an assignment's row, for claims. Routes do that through an `access.Viewer`.
pub spec fn opened<T: Copy + Owned>(stored: Private<T>?, assignment: Str) -> T? {
  (try stored).read(private_rows.read_as(assignment))
}

pub const database = saved_state.Database<State>.new()
