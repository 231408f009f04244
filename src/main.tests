// The tests in scenes/ use these to run the real server on a simulated network, disk and clock.
import json
import tasks
import server/scenarios { as_user, Call, kill, power_loss, Reply, served_routes, start, wait }
import ./scenes/helpers/changes { at_version, halving, merging, merging_at, reweighting }
import ./scenes/helpers/course { Course, course_with_two_items }
import ./scenes/helpers/people { change_password, log_in, opens_account, sign_up }
import ./scenes/helpers/replies { column, expect_edited_since, expect_refusal, expect_same_answer }

pub fn with_server(scene: fn()) { scenarios.run(main, scene) }

pub type Stop = killed | lost_power

pub fn restart(stop: Stop = :killed) {
  if stop is :killed { kill() } else { power_loss() }
  start([])
}

test "an undone edit and its undo get their first answers when they're repeated with their keys"
    with scenarios {
  with_server(() => {
    course = Course()
    course.add_items([8, 3])
    merger = course.bo.with_header("idempotency-key", "merge")
    undoer = course.bo.with_header("idempotency-key", "undo")
    (merge, undo) = (course.revise(merger, merging([0, 1])), course.undo(undoer, 3))
    expect course.revise(merger, merging([0, 1])).body == merge.body
    expect course.undo(undoer, 3).body == undo.body
    expect course.bo.get("{course.path}/rubric").int_at("version") == 4
  })
}

test "a cap that's repeated with its key days later doesn't replace a newer one" with scenarios {
  with_server(() => {
    course = Course()
    Course { path, ines, ann, .. } = course
    _ = course.revise(ann, `{"type":"add_group","name":"Style"}`)
    _ = course.revise(ann, `{"type":"add_item","description":"Slip","points":5,"group":0}`)
    _ = course.mark(ann, "sam", [0])

    capping = ann.with_header("idempotency-key", "k1")
      .new_request("POST", "{path}/edits", `{"type":"set_cap","group":0,"cap":2}`)
    first = capping.send()
    expect first.status() == 201 and first.int_at("version") == 3
    _ = course.revise(ines, `{"type":"set_cap","group":0,"cap":5}`)

    for pause in [25h, 13 * 24h - 25h] {
      wait(pause)
      if pause > 25h { restart() }

      expect_same_answer(capping.send(), first)
      expect ines.get("{path}/rubric").int_at("version") == 4
      course.expect_scores([15])
    }
  })
}

test "a repeat gets its first answer if its caller is on the staff now, whatever a stranger does"
    with scenarios {
  with_server(() => {
    course = Course()
    Course { path, ines, ann, .. } = course
    eve = sign_up("eve")
    item = `{"type":"add_item","description":"Slip","points":1}`
    adding = ann.with_header("idempotency-key", "k2").new_request("POST", "{path}/edits", item)
    first = adding.send()
    expect first.status() == 201
    expect first.int_at("version") == 1 and first.json_at("new_items") == "[0]"

    id = eve.post("/assignments", `{"title":"Trees","maximum":20}`).text_at("id")
    expect eve.post("/assignments/{id}/graders", `{"name":"ann"}`).status() == 201
    expect eve.delete("/assignments/{id}/graders/ann").status() == 204
    expect_same_answer(adding.send(), first)

    _ = ines.delete("{path}/graders/ann")
    outsiders = course.revise(eve.with_header("idempotency-key", "k2"), item)
    expect outsiders.status() == 404
    expect_same_answer(adding.send(), outsiders)

    _ = course.add_grader("ann")
    expect_same_answer(adding.send(), first)
    expect ines.get("{path}/rubric").int_at("version") == 1
  })
}

test "a key outlasts a change of password, but only for the new token" with scenarios {
  with_server(() => {
    course = Course()
    group = `{"type":"add_group","name":"Style"}`
    earlier = course.ann.with_header("idempotency-key", "group")
    first = course.revise(earlier, group)
    renewed = as_user("ann")
      .with_login(change_password(course.ann, "ann password", "her new password"), "token")
    expect course.revise(earlier, group).status() == 401
    expect_same_answer(course.revise(renewed.with_header("idempotency-key", "group"), group), first)
  })
}

test "a change of password that's repeated with its key is done once" with scenarios {
  with_server(() => {
    (first, second) = ("ines password", "her new password")
    changed = change_password(sign_up("ines").with_header("idempotency-key", "k"), first, second)
    restored = change_password(as_user("ines").with_login(changed, "token"), second, first)
    ines = as_user("ines").with_login(restored, "token")

    wait(14 * 24h - 1m)
    restart()
    repeater = ines.with_header("idempotency-key", "k")
    expect_refusal(change_password(repeater, first, second), 409, "already_done")
    expect opens_account(restored) and opens_account(log_in("ines", first))

    // The key is hers alone, and ends as any other does. A refusal doesn't use it.
    ann = sign_up("ann lovelace").with_header("idempotency-key", "k")
    expect change_password(ann, "ann lovelace password", "ann lovelace").status() == 400
    expect change_password(ann, "ann lovelace password", second).status() == 200
    wait(2m)
    expect change_password(repeater, first, second).status() == 200
  })
}

// These begin or end a session, so they have no answer to give again.
const session_routes: List<Text> = ["/join", "/login", "/logout", "/password"]

// Sends each of the other writes with a key of its own, and returns it with its first answer.
fn send_every_write(course: Course) -> List<(Call, Reply)> {
  Course { path, ines, ann, .. } = course
  _ = sign_up("cy")
  served_routes()
    .filter(((method, route)) => method != "GET" and not session_routes.has(route))
    .map(((method, route)) => {
      (person, address, body) = match route {
        "/assignments" => (ines, copy route, `{"title":"Trees","maximum":20}`)
        "/assignments/:id/graders" => (ines, "{path}/graders", `{"name":"cy"}`)
        "/assignments/:id/graders/:name" => (ines, "{path}/graders/bo", "")
        "/assignments/:id/edits" => (ann, "{path}/edits", `{"type":"add_group","name":"Style"}`)
        "/assignments/:id/submissions/:student*" => (ann, "{path}/submissions/sam", `{"marks":[]}`)
        else => panic("a new route that writes needs a request here")
      }

      call = person.with_header("idempotency-key", route).new_request(method, address, body)
      first = call.send()
      expect first.status() < 300
      (call, first)
    })
}

// All that those writes change, as the instructor sees it.
fn written_pages(course: Course) -> List<Text> {
  paths: List<Text> = [
    "/assignments",
    "{course.path}/edits",
    "{course.path}/submissions/sam/history",
  ]
  paths.map(path => copy course.ines.get(path).body)
}

type Hour = Int where 0 <= it < 14 * 24
type Retries = List<(Hour, Stop?)> where it.size <= 3

test "any write that's repeated within 14 days gets its first answer, and changes nothing" (
  retries: Retries,
) with scenarios {
  with_server(() => {
    course = Course()
    writes = send_every_write(course)
    _ = course.add_grader("bo")  // so that removing him again would show
    before = written_pages(course)

    // Each retry is a minute before the end of its hour, so the last is in the keys' last minute.
    var waited = 0s
    for (hour, stop) in retries.sorted_by(retry => retry.0) + [(14 * 24 - 1, none)] {
      due = hour * 1h + 59m
      wait(due - waited)
      waited = due
      if stop is some(how) { restart(how) }
      for (call, first) in writes { expect_same_answer(call.send(), first) }
      expect written_pages(course) == before
    }
  })
}

type Staffing = leaves | comes_back | joins_elsewhere | leaves_elsewhere | server_restarts
type Staffings = List<Staffing> where it.size <= 8

test "what a grader's repeat gets depends only on whether she has her seat now" (steps: Staffings)
    with scenarios {
  with_server(() => {
    (course, other) = (Course(), Course("other"))
    writes = send_every_write(course)
    outsiders = other.ines.get(course.path)
    var is_seated = true
    for step in steps {
      match step {
        :leaves => _ = course.ines.delete("{course.path}/graders/ann")
        :comes_back => _ = course.add_grader("ann")
        :joins_elsewhere => _ = other.add_grader("ann")
        :leaves_elsewhere => _ = other.ines.delete("{other.path}/graders/ann")
        :server_restarts => restart()
      }

      if step is :leaves | :comes_back { is_seated = step is :comes_back }
      before = written_pages(course)
      for (call, first) in writes {
        expect_same_answer(
          call.send(),
          if is_seated or call.client != "ann" { first } else { outsiders },
        )
      }

      expect written_pages(course) == before
    }
  })
}

test "when two graders mark one submission at once, one of them is told" with scenarios {
  with_server(() => {
    course = Course()
    course.add_items([1, 2])
    graders = [course.ann, course.bo]
    statuses = simulate(
      only: [],
      () => tasks.map_index(2, i => course.mark(graders[i], "sam", [i]).status()),
    )
    expect statuses.sorted() == [200, 409]
    expect course.submission("sam").json_at("marks")
      == if statuses[0] == 200 { "[0]" } else { "[1]" }
  })
}

test "when several people edit one version at once, one edit is made and the others are told"
    with scenarios {
  with_server(() => {
    course = Course()
    Course { path, ines, ann, bo } = course
    _ = course.revise(ann, `{"type":"add_group","name":"Style","cap":4}`)
    people = [ines, ann, bo]
    replies = simulate(only: [], () => tasks.map_index(3, i => {
      capping = json.object().put("type", "set_cap").put("group", 0).put("cap", i).finish()
      course.revise(people[i], at_version(1, capping))
    }))

    expect replies.map(reply => reply.status()).sorted() == [201, 409, 409]
    shown = ines.get("{path}/rubric")
    expect shown.int_at("version") == 2
    for i, reply in replies {
      if reply.status() == 201 {
        expect shown.text_at("groups.0.cap") == "{i}.00"
      } else {
        expect_refusal(reply, 409, "stale_version")
      }
    }
  })
}

test "when an item is split, merged and marked at once, the mark follows the edit that won"
    with scenarios {
  with_server(() => {
    course = Course()
    course.add_items([4, 4])
    (split, merge, marking) = simulate(
      only: [],
      () => tasks.all(
        () => course.revise(course.ann, halving(0)).status(),
        () => course.revise(course.ines, merging([0, 1])).status(),
        () => course.mark(course.bo, "sam", [0, 1]).status(),
      ),
    )

    expect marking == 200 and [split, merge].sorted() == [201, 409]
    sam = course.submission("sam")
    expect sam.json_at("needs_second_look") == "{split == 201}"
    expect sam.text_at("score") == if split == 201 { "12.00" } else { "16.00" }
  })
}

test "when a merge with points races another grader's value, that value isn't overruled"
    with scenarios {
  with_server(() => {
    course = course_with_two_items()
    (merge, reweighting) = simulate(
      only: [],
      () => tasks.all(
        () => course.revise(course.ann, merging_at([0, 1], "5")),
        () => course.revise(course.bo, reweighting(1, 3)),
      ),
    )

    expect merge.status() == 201
    if reweighting.status() == 201 {
      course.expect_dispute(2, "3.00", `[{"by":"bo","points":3.00},{"by":"ann","points":5.00}]`)
      expect column(course.history("tia"), "results", "to") == "17.00"
    } else {
      expect_refusal(reweighting, 409, "replaced_item")
      course.expect_only_item(2, "5.00")
      expect column(course.history("tia"), "results", "to") == "17.00 15.00"
    }
  })
}

test "when two people undo a merge while a third edits its item, just one of them succeeds"
    with scenarios {
  with_server(() => {
    course = Course()
    Course { path, ines, ann, bo } = course
    course.add_items([8, 3])
    _ = course.mark(ann, "sam", [0])
    _ = course.revise(bo, merging([0, 1]))
    (first, second, reweighting) = simulate(
      only: [],
      () => tasks.all(
        () => course.undo(bo, 3),
        () => course.undo(ines, 3),
        () => course.revise(ann, reweighting(2, 1)),
      ),
    )

    expect ines.get("{path}/rubric").int_at("version") == 4
    if reweighting.status() == 201 {
      for undo in [first, second] { expect_edited_since(undo, 4) }
      course.expect_scores([19])
    } else {
      expect_refusal(reweighting, 409, "replaced_item")
      expect_refusal(if first.status() == 201 { second } else { first }, 409, "already_undone")
      course.expect_scores([12])
    }
  })
}

test "when a write, its repeat and its author's removal come at once, it's done once at most"
    with scenarios {
  with_server(() => {
    course = Course()
    Course { path, ines, ann, .. } = course
    grouping = ann.with_header("idempotency-key", "group")
      .new_request("POST", "{path}/edits", `{"type":"add_group","name":"Style"}`)
    (first, second, removal) = simulate(
      only: [],
      () => tasks.all(
        () => grouping.send(),
        () => grouping.send(),
        () => ines.delete("{path}/graders/ann"),
      ),
    )

    expect removal.status() == 204 and grouping.send().status() == 404
    answered = [first, second].filter(reply => reply.status() != 404)
    expect answered.all(reply => reply.int_at("version") == 1)
    expect ines.get("{path}/rubric").int_at("version") == min(answered.size, 1)
  })
}

// Ann merges two items while Bo marks Tia with them, each under an idempotency key.
fn merge_and_mark(course: Course) -> (Reply, Reply) {
  tasks.all(
    () => course.revise(course.ann.with_header("idempotency-key", "merge"), merging([0, 1])),
    () => course.mark(course.bo.with_header("idempotency-key", "mark"), "tia", [0, 1]),
  )
}

test "whatever fails, acknowledged work is kept with its history, and a retry is done once"
    with scenarios {
  with_server(() => {
    course = Course()
    Course { path, ines, .. } = course
    course.add_items([4, 4])
    _ = course.mark(course.bo, "sam", [0, 1])
    (merge, marking) = simulate(() => merge_and_mark(course))

    is_merged = course.submission("sam").text_at("score") == "16.00"
    expect course.history("sam").int_at("results.size") == if is_merged { 2 } else { 1 }
    if merge.end is :status(201) { expect is_merged }
    if marking.end is :status(200) { expect course.submission("tia").status() == 200 }

    retries = merge_and_mark(course)
    expect retries.0.int_at("version") == 3 and retries.1.int_at("revision") == 1
    course.expect_scores([16, 16])
  })
}

test "whatever fails, an undo is kept whole or not at all, and a retry is done once"
    with scenarios {
  with_server(() => {
    course = Course()
    Course { path, ines, bo, .. } = course
    course.add_items([8, 3])
    _ = course.mark(bo, "sam", [0, 1])
    _ = course.revise(bo, merging([0, 1]))
    with_key = bo.with_header("idempotency-key", "undo")
    undo = simulate(() => course.undo(with_key, 3))

    is_undone = course.submission("sam").text_at("score") == "9.00"
    if undo.end is :status(201) { expect is_undone }
    shown = course.history("sam")
    expect shown.int_at("results.size") == if is_undone { 3 } else { 2 }
    expect shown.body.contains("undone_by") == is_undone

    expect course.undo(with_key, 3).int_at("version") == 4
    course.expect_scores([9])
  })
}
