// The routes for assignments and their staff.
import error
import json { Json }
import server/http { Created, Reply, Request, Response, SignedIn }
import server/private_rows { Private }
import server/verbs { Verbs }
import ./access { Viewer }
import ./paging { Page, Wanted }
import ./refusing
import ./rubric { Rubric }
import ./scoring { Points }
import ./state { Assignment, database, Role, Seat, State, Title }

const max_assignments = 100  // for one instructor
const max_staff = 100

pub fn add_routes(edit router: http.Router<Text>) {
  router.write("POST /assignments", create)
  router.read("GET /assignments", list)
  router.read("GET /assignments/:id", show)
  router.write("POST /assignments/:id/graders", add_grader)
  router.write("DELETE /assignments/:id/graders/:name", remove_grader)
}

data StaffView is Json { name: Text, role: Role }
data AssignmentView is Json { id: Text, title: Text, your_role: Role, staff: List<StaffView> }

fn view(state: State, viewer: Viewer) -> AssignmentView {
  id = viewer.assignment()
  stored = state.assignments.get(id) else panic("a seat's assignment exists")
  staff = state.seats.all().under(id).values().map(row => {
    seat = viewer.open(row)
    StaffView { name: seat.name, role: seat.role }
  })

  AssignmentView {
    id,
    title: viewer.open(stored).title,
    your_role: viewer.role(),
    staff: staff.sorted_by(person => person.name[..]),
  }
}

data NewAssignment is Json { title: Title, maximum: Points }

fn create(caller: SignedIn<Text>, request: Request, new: NewAssignment) -> Response {
  database.write(request, caller, (state, tx) => {
    if state.seats.count_by(it => it.instructor, tx.user_id) >= max_assignments {
      fail refusing.refusal(
        409,
        "An instructor may have at most {max_assignments} assignments.",
        code: "too_many_assignments",
      )
    }

    member = tx.members.get(tx.user_id) else panic("accounts aren't deleted")
    id = tx.new_id()
    state.assignments.insert(id, Private(id, Assignment { title: new.title }))
    state.rubrics.insert(id, Private(id, Rubric(new.maximum)))
    state.seats.insert((id, member.id), Private(id, Seat { name: member.name, role: :instructor }))
    Created(view(state, access.writer_for(state, tx, id))).respond()
  })
}

fn list(caller: SignedIn<Text>, request: Request, wanted: Wanted) -> Page<AssignmentView> {
  database.read(request, state => {
    seats = state.seats.all_with_key(it => it.member, caller.id)
    Page(seats.page(wanted.from, wanted.limit, ((id, _), _) => {
      view(state, access.viewer_for(state, caller, id))
    }))
  })
}

fn show(caller: SignedIn<Text>, request: Request, id: Str) -> AssignmentView {
  database.read(request, state => view(state, access.viewer_for(state, caller, id)))
}

data NewGrader is Json { name: Text }

fn add_grader(caller: SignedIn<Text>, request: Request, id: Str, new: NewGrader) -> Response {
  access.write(request, caller, id, (state, tx, viewer) => {
    viewer.permit(:choose_staff)
    member = error.check_field("name", tx.members.by_name(new.name), "has no account")
    assignment = viewer.assignment()
    if state.seats.has((assignment, member.id)) {
      fail refusing.refusal(
        409,
        "That person is already on this assignment's staff.",
        code: "already_on_staff",
      )
    }

    if state.seats.count_under(assignment) >= max_staff {
      fail refusing.refusal(
        409,
        "An assignment may have at most {max_staff} staff, counting its instructor.",
        code: "too_many_graders",
      )
    }

    seat = Seat { name: member.name, role: :grader }
    state.seats.insert((assignment, member.id), Private(assignment, seat))
    Created(view(state, viewer)).respond()
  })
}

fn remove_grader(caller: SignedIn<Text>, request: Request, id: Str, name: Str) -> Response {
  access.write(request, caller, id, (state, tx, viewer) => {
    viewer.permit(:choose_staff)
    member = error.found(tx.members.by_name(name))
    key = (viewer.assignment(), member.id)
    stored = error.found(state.seats.get(key))
    if viewer.open(stored).role is :instructor {
      fail refusing.refusal(
        409,
        "The instructor isn't a grader, and can't be removed.",
        code: "not_a_grader",
      )
    }

    state.seats.remove(key)
    http.empty(204)
  })
}
