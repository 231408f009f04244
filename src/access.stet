// Who may do what. Handlers look inside rows only through a Viewer, and don't test the caller
// themselves.
import error
import server/http { Request, Response, SignedIn }
import server/marks
import server/private_rows { Private, Reader }
import server/saved_state { Tx }
import ./refusing
import ./rubric { Rubric }
import ./state { database, EditRecord, Role, Seat, State, Submission }

// Someone on one assignment's staff.
pub check Viewer { reader: Reader, seat: Seat }

pub fn viewer_for(state: State, caller: SignedIn<Text>, assignment: Str) -> Viewer {
  admit(state, caller.id, assignment)
}

// The same for a write. The store's rules are about `tx.user_id`, so their proofs need this one.
pub fn writer_for(state: State, tx: Tx, assignment: Str) -> Viewer {
  claim if succeeds {
    state.seats.row((result.assignment(), tx.user_id)) is not none
  }

  admit(state, tx.user_id, assignment)
}

pub type Change = pure fn(edit State, Tx, Viewer) -> Response fails error.Error allowing marks.InTx

// Makes a change to an assignment for someone on its staff, and gives the change their Viewer.
pub fn write(
  request: Request,
  caller: SignedIn<Text>,
  assignment: Str,
  change: Change,
) -> Response {
  claim before saved_state.Database.write(_, _, _, _) {
    admit(member: caller.id, assignment: assignment) returned _
  }

  refuse_outsider(caller, assignment)
  database.write(request, caller, (state, tx) => {
    viewer = writer_for(state, tx, assignment)
    change(edit state, tx, viewer)
  })
}

// A repeat gets its stored answer without running the change, so this has to come before the write.
// The change can't rely on it, since the caller may lose their seat in between.
fn refuse_outsider(caller: SignedIn<Text>, assignment: Str) {
  _ = admit(database.state(), caller.id, assignment)
}

// Anyone who isn't on the staff gets 404, as if the assignment didn't exist.
fn admit(state: State, member: Str, assignment: Str) -> Viewer {
  claim succeeds == (state.seats.row((assignment, member)) is not none)
  claim if succeeds { result.reader.owner == assignment }
  claim if fails refusal { identical(refusal, error.not_found()) }

  stored = error.found(state.seats.get((assignment, member)))
  reader = private_rows.read_as(assignment)
  seat = stored.read(reader) else panic("a seat belongs to the assignment in its key")
  Viewer { reader, seat }
}

pub fn Viewer.assignment(self) -> Str { @reader.owner }

pub fn Viewer.name(self) -> Str { @seat.name }

pub fn Viewer.role(self) -> Role { @seat.role }

// Looks inside a row that was found under this viewer's assignment.
pub fn Viewer.open<T>(self, stored: Private<T>) -> read T {
  from stored

  stored.read(@reader) else panic("a row belongs to the assignment in its key")
}

pub fn Viewer.rubric(self, state: State) -> Rubric {
  @open(state.rubrics.get(@assignment()) else panic("every assignment has a rubric"))
}

pub fn Viewer.instructor(self, state: State) -> Text {
  @open(state.instructors_seat(@assignment())).name
}

pub fn Viewer.edit_record(self, state: State, version: Int) -> EditRecord {
  @open(state.edits.get((@assignment(), version)) else panic("every version has its edit"))
}

pub fn Viewer.submission(self, state: State, student: Str) -> Submission? {
  @open(try state.submissions.get((@assignment(), student)))
}

// The instructor may list and undo everyone's edits, and a grader only their own.
pub fn Viewer.oversees(self, record: EditRecord) -> Bool {
  @seat.role is :instructor or @seat.name == record.by
}

// What else a grader may not do. All of the staff may do the rest.
pub type Privilege = choose_staff | settle | see_history

pub fn Viewer.permit(self, privilege: Privilege) {
  claim succeeds == (@seat.role is :instructor)

  if @seat.role is not :instructor {
    fail refusing.refusal(403, "Only the instructor may do this.", code: "may_not_{privilege}")
  }
}
