// Writes that are repeated with their idempotency keys.
import server/scenarios { as_user, Call, Reply, served_routes, wait }
import ../main { restart, Stop, with_server }
import ./helpers/changes { merging }
import ./helpers/course { Course }
import ./helpers/people { change_password, log_in, opens_account, sign_up }
import ./helpers/replies { expect_refusal, expect_same_answer }

with scenarios

// These begin or end a session, so they have no answer to give again.
const session_routes: List<Text> = ["/join", "/login", "/logout", "/password"]

// Sends each of the other writes with a key of its own, and returns it with its first answer.
fn send_every_write(course: Course) -> List<(Call, Reply)> {
  Course { path, ines, ann, .. } = course
  _ = sign_up("cy")
  served_routes()
    .filter(((method, route)) => method != "GET" and not session_routes.has(route))
    .map(((method, route)) => {
      (person, address, body) = match route {
        "/assignments" => (ines, copy route, `{"title":"Trees","maximum":20}`)
        "/assignments/:id/graders" => (ines, "{path}/graders", `{"name":"cy"}`)
        "/assignments/:id/graders/:name" => (ines, "{path}/graders/bo", "")
        "/assignments/:id/edits" => (ann, "{path}/edits", `{"type":"add_group","name":"Style"}`)
        "/assignments/:id/submissions/:student*" => (ann, "{path}/submissions/sam", `{"marks":[]}`)
        else => panic("a new route that writes needs a request here")
      }

      call = person.with_header("idempotency-key", route).new_request(method, address, body)
      first = call.send()
      expect first.status() < 300
      (call, first)
    })
}

// All that those writes change, as the instructor sees it.
fn written_pages(course: Course) -> List<Text> {
  paths: List<Text> = [
    "/assignments",
    "{course.path}/edits",
    "{course.path}/submissions/sam/history",
  ]
  paths.map(path => copy course.ines.get(path).body)
}

type Hour = Int where 0 <= it < 14 * 24
type Retries = List<(Hour, Stop?)> where it.size <= 3

type Staffing = leaves | comes_back | joins_elsewhere | leaves_elsewhere | server_restarts
type Staffings = List<Staffing> where it.size <= 8

test "an undone edit and its undo get their first answers when they're repeated with their keys" {
  with_server(() => {
    course = Course()
    course.add_items([8, 3])
    merger = course.bo.with_header("idempotency-key", "merge")
    undoer = course.bo.with_header("idempotency-key", "undo")
    (merge, undo) = (course.revise(merger, merging([0, 1])), course.undo(undoer, 3))
    expect course.revise(merger, merging([0, 1])).body == merge.body
    expect course.undo(undoer, 3).body == undo.body
    expect course.bo.get("{course.path}/rubric").int_at("version") == 4
  })
}

test "a cap that's repeated with its key days later doesn't replace a newer one" {
  with_server(() => {
    course = Course()
    Course { path, ines, ann, .. } = course
    _ = course.revise(ann, `{"type":"add_group","name":"Style"}`)
    _ = course.revise(ann, `{"type":"add_item","description":"Slip","points":5,"group":0}`)
    _ = course.mark(ann, "sam", [0])

    capping = ann.with_header("idempotency-key", "k1")
      .new_request("POST", "{path}/edits", `{"type":"set_cap","group":0,"cap":2}`)
    first = capping.send()
    expect first.status() == 201 and first.int_at("version") == 3
    _ = course.revise(ines, `{"type":"set_cap","group":0,"cap":5}`)

    for pause in [25h, 13 * 24h - 25h] {
      wait(pause)
      if pause > 25h { restart() }

      expect_same_answer(capping.send(), first)
      expect ines.get("{path}/rubric").int_at("version") == 4
      course.expect_scores([15])
    }
  })
}

test "a repeat gets its first answer if its caller is on the staff now, whatever a stranger does" {
  with_server(() => {
    course = Course()
    Course { path, ines, ann, .. } = course
    eve = sign_up("eve")
    item = `{"type":"add_item","description":"Slip","points":1}`
    adding = ann.with_header("idempotency-key", "k2").new_request("POST", "{path}/edits", item)
    first = adding.send()
    expect first.status() == 201
    expect first.int_at("version") == 1 and first.json_at("new_items") == "[0]"

    id = eve.post("/assignments", `{"title":"Trees","maximum":20}`).text_at("id")
    expect eve.post("/assignments/{id}/graders", `{"name":"ann"}`).status() == 201
    expect eve.delete("/assignments/{id}/graders/ann").status() == 204
    expect_same_answer(adding.send(), first)

    _ = ines.delete("{path}/graders/ann")
    outsiders = course.revise(eve.with_header("idempotency-key", "k2"), item)
    expect outsiders.status() == 404
    expect_same_answer(adding.send(), outsiders)

    _ = course.add_grader("ann")
    expect_same_answer(adding.send(), first)
    expect ines.get("{path}/rubric").int_at("version") == 1
  })
}

test "a key outlasts a change of password, but only for the new token" {
  with_server(() => {
    course = Course()
    group = `{"type":"add_group","name":"Style"}`
    earlier = course.ann.with_header("idempotency-key", "group")
    first = course.revise(earlier, group)
    renewed = as_user("ann")
      .with_login(change_password(course.ann, "ann password", "her new password"), "token")
    expect course.revise(earlier, group).status() == 401
    expect_same_answer(course.revise(renewed.with_header("idempotency-key", "group"), group), first)
  })
}

test "a change of password that's repeated with its key is done once" {
  with_server(() => {
    (first, second) = ("ines password", "her new password")
    changed = change_password(sign_up("ines").with_header("idempotency-key", "k"), first, second)
    restored = change_password(as_user("ines").with_login(changed, "token"), second, first)
    ines = as_user("ines").with_login(restored, "token")

    wait(14 * 24h - 1m)
    restart()
    repeater = ines.with_header("idempotency-key", "k")
    expect_refusal(change_password(repeater, first, second), 409, "already_done")
    expect opens_account(restored) and opens_account(log_in("ines", first))

    // The key is hers alone, and ends as any other does. A refusal doesn't use it.
    ann = sign_up("ann lovelace").with_header("idempotency-key", "k")
    expect change_password(ann, "ann lovelace password", "ann lovelace").status() == 400
    expect change_password(ann, "ann lovelace password", second).status() == 200
    wait(2m)
    expect change_password(repeater, first, second).status() == 200
  })
}

test "any write that's repeated within 14 days gets its first answer, and changes nothing" (
  retries: Retries,
) {
  with_server(() => {
    course = Course()
    writes = send_every_write(course)
    _ = course.add_grader("bo")  // so that removing him again would show
    before = written_pages(course)

    // Each retry is a minute before the end of its hour, so the last is in the keys' last minute.
    var waited = 0s
    for (hour, stop) in retries.sorted_by(retry => retry.0) + [(14 * 24 - 1, none)] {
      due = hour * 1h + 59m
      wait(due - waited)
      waited = due
      if stop is some(how) { restart(how) }
      for (call, first) in writes { expect_same_answer(call.send(), first) }
      expect written_pages(course) == before
    }
  })
}

test "what a grader's repeat gets depends only on whether she has her seat now" (steps: Staffings) {
  with_server(() => {
    (course, other) = (Course(), Course("other"))
    writes = send_every_write(course)
    outsiders = other.ines.get(course.path)
    var is_seated = true
    for step in steps {
      match step {
        :leaves => _ = course.ines.delete("{course.path}/graders/ann")
        :comes_back => _ = course.add_grader("ann")
        :joins_elsewhere => _ = other.add_grader("ann")
        :leaves_elsewhere => _ = other.ines.delete("{other.path}/graders/ann")
        :server_restarts => restart()
      }

      if step is :leaves | :comes_back { is_seated = step is :comes_back }
      before = written_pages(course)
      for (call, first) in writes {
        expect_same_answer(
          call.send(),
          if is_seated or call.client != "ann" { first } else { outsiders },
        )
      }

      expect written_pages(course) == before
    }
  })
}
