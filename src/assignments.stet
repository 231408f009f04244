// The routes for assignments.
import json { Json }
import server/http { Created, Reply, Request, Response, SignedIn }
import server/private_rows { Private }
import server/verbs { Verbs }
import ./state { Assignment, database, Title }

pub fn add_routes(edit router: http.Router<Text>) { router.write("POST /assignments", create) }

data NewAssignment is Json { title: Title }
data AssignmentView is Json { id: Text, title: Text }

fn create(caller: SignedIn<Text>, request: Request, new: NewAssignment) -> Response {
  database.write(request, caller, (state, tx) => {
    id = tx.new_id()
    state.assignments.insert(id, Private(id, Assignment { title: new.title }))
    Created(AssignmentView { id, title: new.title }).respond()
  })
}
