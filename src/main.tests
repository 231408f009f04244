// The tests in scenes/ use these to run the real server on a simulated network, disk and clock.
import json
import tasks
import server/scenarios { as_user, Call, kill, power_loss, Reply, served_routes, start, wait }
import ./model { students }
import ./scenes/helpers/changes {
  at_version, halving, merging, merging_at, reweighting, settling, undoing,
}
import ./scenes/helpers/course { Course, course_with_rival_items, course_with_two_items }
import ./scenes/helpers/people { change_password, log_in, opens_account, sign_up }
import ./scenes/helpers/replies { column, expect_edited_since, expect_refusal, expect_same_answer }

pub fn with_server(scene: fn()) { scenarios.run(main, scene) }

pub type Stop = killed | lost_power

pub fn restart(stop: Stop = :killed) {
  if stop is :killed { kill() } else { power_loss() }
  start([])
}

test "undoing a merge brings back its sources and their scores, and keeps a later edit"
    with scenarios {
  with_server(() => {
    course = course_with_two_items()
    Course { path, ines, ann, bo } = course
    _ = course.revise(bo, merging([0, 1]))
    course.expect_scores([17, 17, 17])
    course.add_item(ann, 1)

    undo = course.undo(bo, 3)
    expect undo.status() == 201 and undo.json_at("change") == `{"type":"undo","edit":3}`
    expect undo.int_at("version") == 5 and undo.int_at("scores_changed") == 2
    course.expect_scores([12, 17, 9])
    expect column(ines.get("{path}/rubric"), "items", "id") == "0 1 3"
    expect course.disputed() == "" and course.flagged() == ""
    expect course.submission("uma").int_at("revision") == 1

    uma = course.history("uma")
    expect column(uma, "results", "to") == "9.00 17.00 9.00"
    expect uma.int_at("results.1.edited.undone_by") == 5
    listed = ines.get("{path}/edits")
    expect listed.int_at("results.2.undone_by") == 5 and listed.body.count("undone_by") == 1
  })
}

test "marks of an undone merge's own item need a second look" with scenarios {
  with_server(() => {
    course = Course()
    Course { ines, ann, bo, .. } = course
    course.add_items([8, 3])
    _ = course.mark(ann, "sam", [0])
    _ = course.revise(bo, merging([0, 1]))
    _ = course.mark(ann, "sam", [2], revision: 1)
    _ = course.mark(ann, "tia", [2])

    expect course.undo(ines, 3).status() == 201
    course.expect_scores([17, 17])
    expect course.flagged() == "sam tia" and course.disputed() == ""
    expect course.submission("sam").json_at("undecided") == `[{"item":2,"candidates":[0,1]}]`
    expect_refusal(course.revise(ines, settling(2, 1)), 409, "replaced_item")
    expect course.mark(ann, "sam", [0], revision: 2).text_at("score") == "12.00"

    _ = course.revise(ann, reweighting(1, 6))
    _ = course.revise(ann, merging([0, 1]))
    course.expect_dispute(3, "6.00", `[{"by":"ann","points":8.00},{"by":"ann","points":6.00}]`)
    course.expect_scores([14, 14])
    expect course.flagged() == ""
  })
}

test "undoing a split brings back its item, and keeps a second look that chose no part"
    with scenarios {
  with_server(() => {
    course = Course()
    Course { path, ann, bo, .. } = course
    course.add_items([5])
    for student in students { _ = course.mark(ann, student, [0]) }
    _ = course.revise(bo, halving(0, 2, 4))
    _ = course.mark(ann, "tia", [1, 2], revision: 1)
    _ = course.mark(ann, "uma", [], revision: 1)
    course.expect_scores([15, 14, 20])

    expect course.undo(bo, 2).int_at("scores_changed") == 1
    shown = bo.get("{path}/rubric")
    expect column(shown, "items", "id") == "0" and shown.text_at("items.0.points") == "5.00"
    expect shown.json_at("items.0.proposals") == `[{"by":"ann","points":5.00}]`
    expect column(shown, "replaced", "merged_into") == "0 0"
    course.expect_scores([15, 15, 20])
    expect course.flagged() == ""
  })
}

test "a chain of values is undone from its end, and the refusals come in order" with scenarios {
  with_server(() => {
    course = Course()
    Course { path, ines, ann, bo } = course
    course.add_items([3])
    _ = course.mark(ann, "sam", [0])
    _ = course.revise(bo, reweighting(0, 4))
    _ = course.revise(ines, settling(0, 5))
    expect_edited_since(course.undo(bo, 2), 3)
    expect_refusal(course.undo(bo, 3), 403, "may_not_undo")

    expect course.undo(ines, 3).status() == 201
    course.expect_dispute(0, "3.00", `[{"by":"ann","points":3.00},{"by":"bo","points":4.00}]`)
    course.expect_scores([17])
    expect course.undo(bo, 2).int_at("version") == 5 and course.disputed() == ""

    before = ines.get("{path}/rubric").body
    expect_refusal(course.undo(bo, 2), 409, "already_undone")
    expect_refusal(course.undo(bo, 5), 409, "cannot_undo")
    expect_refusal(course.undo(ann, 1), 409, "cannot_undo")
    for version in [9, 6, 0, -1, Int.max_value()] {
      expect_refusal(course.undo(ann, version), 400, "unknown_edit")
    }

    expect_refusal(course.revise(ann, at_version(4, undoing(9))), 409, "stale_version")
    for version in [2, 5] {
      expect_refusal(course.undo(ann, version), 403, "may_not_undo")
    }

    expect course.revise(ann, `{"type":"undo"}`).status() == 400
    expect ines.get("{path}/rubric").body == before

    _ = course.revise(ann, `{"type":"reword","item":0,"description":"Slip"}`)
    expect_refusal(course.undo(bo, 2), 409, "already_undone")
  })
}

test "undoing a merge splits the item that it took back" with scenarios {
  with_server(() => {
    course = Course()
    Course { ines, ann, bo, .. } = course
    course.add_item(ines, 5)
    _ = course.mark(ann, "sam", [0])
    _ = course.revise(bo, halving(0, 2, 3))
    _ = course.revise(ines, settling(0, 6))
    _ = course.revise(ann, merging([1, 2]))
    for version in [2, 3] { expect_edited_since(course.undo(ines, version), 4) }

    expect course.undo(ann, 4).status() == 201
    course.expect_scores([14])
    expect course.flagged() == "sam" and course.disputed() == ""
    expect course.submission("sam").json_at("undecided") == `[{"item":0,"candidates":[1,2]}]`
  })
}

test "a cap and a regrouping are undone after a restart, and their author sees that"
    with scenarios {
  with_server(() => {
    course = Course()
    Course { path, ines, ann, bo } = course
    _ = course.revise(ann, `{"type":"add_group","name":"Style","cap":4}`)
    for _ in 0..2 {
      _ = course.revise(ann, `{"type":"add_item","description":"Slip","points":3,"group":0}`)
    }

    expect course.mark(ann, "sam", [0, 1]).text_at("score") == "16.00"
    _ = course.revise(bo, `{"type":"set_cap","group":0}`)
    _ = course.revise(bo, `{"type":"regroup","item":1}`)
    restart()

    expect course.undo(ines, 4).status() == 201
    expect bo.get("{path}/rubric").text_at("groups.0.cap") == "4.00"
    course.expect_scores([14])
    expect course.undo(bo, 5).status() == 201
    course.expect_scores([16])

    own = bo.get("{path}/edits")
    expect column(own, "results", "version") == "4 5 7"
    expect own.int_at("results.0.undone_by") == 6 and own.int_at("results.1.undone_by") == 7
    expect column(bo.get("{path}/edits?changed_scores=true"), "results", "version") == "4 7"
    expect bo.get("{path}/edits/7/scores").status() == 403
  })
}

test "a wrong merge that was split again is mended by undoing both" with scenarios {
  with_server(() => {
    course = Course()
    Course { ann, bo, .. } = course
    course.add_items([8, 3])
    _ = course.mark(ann, "sam", [0])
    _ = course.mark(ann, "uma", [0, 1])
    _ = course.revise(bo, merging([0, 1]))
    _ = course.revise(bo, halving(2, 8, 3))
    expect course.mark(ann, "tia", [3]).text_at("score") == "12.00"
    expect_edited_since(course.undo(bo, 3), 4)

    expect course.undo(bo, 4).status() == 201
    course.expect_scores([17, 17, 17])
    expect course.undo(bo, 3).status() == 201
    course.expect_scores([12, 17, 9])
    expect course.flagged() == "tia"
    expect course.submission("tia").json_at("undecided") == `[{"item":2,"candidates":[0,1]}]`
  })
}

test "an undone edit and its undo get their first answers when they're repeated with their keys"
    with scenarios {
  with_server(() => {
    course = Course()
    course.add_items([8, 3])
    merger = course.bo.with_header("idempotency-key", "merge")
    undoer = course.bo.with_header("idempotency-key", "undo")
    (merge, undo) = (course.revise(merger, merging([0, 1])), course.undo(undoer, 3))
    expect course.revise(merger, merging([0, 1])).body == merge.body
    expect course.undo(undoer, 3).body == undo.body
    expect course.bo.get("{course.path}/rubric").int_at("version") == 4
  })
}

test "a merge with points costs those points, and moves each score once" with scenarios {
  with_server(() => {
    course = course_with_two_items()
    merge = course.revise(course.ann, merging_at([0, 1], "5"))
    expect merge.status() == 201
    expect merge.int_at("version") == 3 and merge.int_at("scores_changed") == 3
    change = `{"type":"merge","items":[0,1],"description":"Merged","points":5.00}`
    expect merge.json_at("change") == change

    course.expect_only_item(2, "5.00")
    course.expect_scores([15, 15, 15])
    uma = course.history("uma")
    expect column(uma, "results", "to") == "9.00 15.00"
    expect uma.json_at("results.1.edited.change") == change
  })
}

test "a merge with points leaves no entry for a score that stays, and can be undone"
    with scenarios {
  with_server(() => {
    course = course_with_two_items()
    Course { path, ann, .. } = course
    expect course.revise(ann, merging_at([0, 1], "8")).int_at("scores_changed") == 2
    course.expect_scores([12, 12, 12])
    expect column(course.history("sam"), "results", "marked.revision") == "1"
    _ = course.mark(ann, "vic", [2])

    expect course.undo(ann, 3).status() == 201
    shown = ann.get("{path}/rubric")
    expect column(shown, "items", "id") == "0 1" and column(shown, "items", "points") == "8.00 3.00"
    course.expect_scores([12, 17, 9])
    expect course.submission("vic").text_at("score") == "12.00" and course.flagged() == "vic"
  })
}

test "a merge's points may be below or above what its sources cost" with scenarios {
  with_server(() => {
    course = course_with_two_items()
    expect course.revise(course.ann, merging_at([0, 1], "0")).text_at("change.points") == "0.00"
    course.expect_scores([20, 20, 20])

    _ = course.undo(course.ann, 3)
    _ = course.revise(course.ann, merging_at([0, 1], "25"))
    course.expect_only_item(3, "25.00")
    course.expect_scores([0, 0, 0])
  })
}

test "a merge's points have the form of any item's, and null is the same as none" with scenarios {
  with_server(() => {
    course = course_with_two_items()
    Course { path, ann, .. } = course
    for points in ["-1", "1.005", "10000.01", `"lots"`] {
      expect course.revise(ann, merging_at([0, 1], points)).status() == 400
    }

    expect_refusal(course.revise(ann, at_version(1, merging_at([0, 1], "5"))), 409, "stale_version")
    expect ann.get("{path}/rubric").int_at("version") == 2

    expect course.revise(ann, merging_at([0, 1], "null")).json_at("change") == merging([0, 1])
    course.expect_dispute(2, "3.00", `[{"by":"ann","points":8.00},{"by":"ann","points":3.00}]`)
    course.expect_scores([17, 17, 17])
  })
}

test "a merge's points are under its group's cap, and outlast a restart" with scenarios {
  with_server(() => {
    course = Course()
    Course { path, ines, .. } = course
    _ = course.revise(ines, `{"type":"add_group","name":"Style","cap":4}`)
    for _ in 0..2 {
      _ = course.revise(ines, `{"type":"add_item","description":"Slip","points":1,"group":0}`)
    }

    expect course.mark(ines, "sam", [0, 1]).text_at("score") == "18.00"
    expect course.revise(ines, merging_at([0, 1], "6.5")).int_at("version") == 4
    course.expect_scores([16])
    restart()

    expect ines.get("{path}/edits").text_at("results.3.change.points") == "6.50"
    _ = course.revise(ines, `{"type":"set_cap","group":0}`)
    expect course.submission("sam").text_at("score") == "13.50"
  })
}

test "a merge that takes back its author's split item costs its points" with scenarios {
  with_server(() => {
    course = Course()
    ann = course.ann
    course.add_items([5])
    _ = course.mark(ann, "sam", [0])
    _ = course.revise(ann, halving(0, 2, 4))
    _ = course.mark(ann, "tia", [1, 2])
    course.expect_scores([15, 14])
    expect course.flagged() == "sam"

    expect course.revise(ann, merging_at([1, 2], "3")).int_at("scores_changed") == 2
    course.expect_only_item(3, "3.00")
    course.expect_scores([17, 17])
    expect course.flagged() == ""
  })
}

test "a grader can't get round a settled value by naming the points in a merge" with scenarios {
  with_server(() => {
    course = course_with_two_items()
    Course { ines, ann, .. } = course
    _ = course.revise(ines, settling(0, 6))
    expect course.revise(ann, merging_at([0, 1], "1")).text_at("change.points") == "1.00"
    course.expect_dispute(2, "6.00", `[{"by":"ines","points":6.00},{"by":"ann","points":1.00}]`)
    course.expect_scores([14, 14, 14])

    // The instructor's own points do take effect.
    _ = course.undo(ann, 4)
    _ = course.revise(ines, merging_at([0, 1], "7"))
    course.expect_dispute(3, "7.00", `[{"by":"ann","points":3.00},{"by":"ines","points":7.00}]`)
    course.expect_scores([13, 13, 13])
  })
}

test "a merged item doesn't cost the value that its author withdrew" with scenarios {
  with_server(() => {
    course = course_with_rival_items()
    expect course.revise(course.ann, merging_at([0, 1], "10")).int_at("scores_changed") == 1
    course.expect_dispute(2, "8.00", `[{"by":"bo","points":8.00},{"by":"ann","points":10.00}]`)
    course.expect_scores([12, 12])

    _ = course.revise(course.bo, reweighting(2, 10))
    course.expect_scores([10, 10])
    expect column(course.history("sam"), "results", "to") == "12.00 10.00"
  })
}

test "a grader's own item counts toward the least only in a merge with no points" with scenarios {
  with_server(() => {
    course = course_with_rival_items()
    Course { path, ines, ann, bo } = course
    for (person, change, points) in [
      (ann, merging_at([0, 1], "3"), "8.00"),
      (bo, merging_at([0, 1], "10"), "3.00"),
      (ann, merging([0, 1]), "3.00"),
    ] {
      version = course.revise(person, change).int_at("version")
      expect column(ines.get("{path}/disputes"), "items", "points") == points
      expect course.undo(person, version).status() == 201
      course.expect_scores([12, 17])
    }
  })
}

test "the instructor's value comes first when a grader's points are only a proposal"
    with scenarios {
  with_server(() => {
    course = course_with_rival_items()
    course.add_item(course.ines, 9)
    _ = course.revise(course.ann, merging_at([0, 1, 2], "10"))
    proposals =
      `[{"by":"bo","points":8.00},{"by":"ines","points":9.00},{"by":"ann","points":10.00}]`
    course.expect_dispute(3, "9.00", proposals)
    course.expect_scores([11])
  })
}

test "a cap that's repeated with its key days later doesn't replace a newer one" with scenarios {
  with_server(() => {
    course = Course()
    Course { path, ines, ann, .. } = course
    _ = course.revise(ann, `{"type":"add_group","name":"Style"}`)
    _ = course.revise(ann, `{"type":"add_item","description":"Slip","points":5,"group":0}`)
    _ = course.mark(ann, "sam", [0])

    capping = ann.with_header("idempotency-key", "k1")
      .new_request("POST", "{path}/edits", `{"type":"set_cap","group":0,"cap":2}`)
    first = capping.send()
    expect first.status() == 201 and first.int_at("version") == 3
    _ = course.revise(ines, `{"type":"set_cap","group":0,"cap":5}`)

    for pause in [25h, 13 * 24h - 25h] {
      wait(pause)
      if pause > 25h { restart() }

      expect_same_answer(capping.send(), first)
      expect ines.get("{path}/rubric").int_at("version") == 4
      course.expect_scores([15])
    }
  })
}

test "a repeat gets its first answer if its caller is on the staff now, whatever a stranger does"
    with scenarios {
  with_server(() => {
    course = Course()
    Course { path, ines, ann, .. } = course
    eve = sign_up("eve")
    item = `{"type":"add_item","description":"Slip","points":1}`
    adding = ann.with_header("idempotency-key", "k2").new_request("POST", "{path}/edits", item)
    first = adding.send()
    expect first.status() == 201
    expect first.int_at("version") == 1 and first.json_at("new_items") == "[0]"

    id = eve.post("/assignments", `{"title":"Trees","maximum":20}`).text_at("id")
    expect eve.post("/assignments/{id}/graders", `{"name":"ann"}`).status() == 201
    expect eve.delete("/assignments/{id}/graders/ann").status() == 204
    expect_same_answer(adding.send(), first)

    _ = ines.delete("{path}/graders/ann")
    outsiders = course.revise(eve.with_header("idempotency-key", "k2"), item)
    expect outsiders.status() == 404
    expect_same_answer(adding.send(), outsiders)

    _ = course.add_grader("ann")
    expect_same_answer(adding.send(), first)
    expect ines.get("{path}/rubric").int_at("version") == 1
  })
}

test "a key outlasts a change of password, but only for the new token" with scenarios {
  with_server(() => {
    course = Course()
    group = `{"type":"add_group","name":"Style"}`
    earlier = course.ann.with_header("idempotency-key", "group")
    first = course.revise(earlier, group)
    renewed = as_user("ann")
      .with_login(change_password(course.ann, "ann password", "her new password"), "token")
    expect course.revise(earlier, group).status() == 401
    expect_same_answer(course.revise(renewed.with_header("idempotency-key", "group"), group), first)
  })
}

test "a change of password that's repeated with its key is done once" with scenarios {
  with_server(() => {
    (first, second) = ("ines password", "her new password")
    changed = change_password(sign_up("ines").with_header("idempotency-key", "k"), first, second)
    restored = change_password(as_user("ines").with_login(changed, "token"), second, first)
    ines = as_user("ines").with_login(restored, "token")

    wait(14 * 24h - 1m)
    restart()
    repeater = ines.with_header("idempotency-key", "k")
    expect_refusal(change_password(repeater, first, second), 409, "already_done")
    expect opens_account(restored) and opens_account(log_in("ines", first))

    // The key is hers alone, and ends as any other does. A refusal doesn't use it.
    ann = sign_up("ann lovelace").with_header("idempotency-key", "k")
    expect change_password(ann, "ann lovelace password", "ann lovelace").status() == 400
    expect change_password(ann, "ann lovelace password", second).status() == 200
    wait(2m)
    expect change_password(repeater, first, second).status() == 200
  })
}

// These begin or end a session, so they have no answer to give again.
const session_routes: List<Text> = ["/join", "/login", "/logout", "/password"]

// Sends each of the other writes with a key of its own, and returns it with its first answer.
fn send_every_write(course: Course) -> List<(Call, Reply)> {
  Course { path, ines, ann, .. } = course
  _ = sign_up("cy")
  served_routes()
    .filter(((method, route)) => method != "GET" and not session_routes.has(route))
    .map(((method, route)) => {
      (person, address, body) = match route {
        "/assignments" => (ines, copy route, `{"title":"Trees","maximum":20}`)
        "/assignments/:id/graders" => (ines, "{path}/graders", `{"name":"cy"}`)
        "/assignments/:id/graders/:name" => (ines, "{path}/graders/bo", "")
        "/assignments/:id/edits" => (ann, "{path}/edits", `{"type":"add_group","name":"Style"}`)
        "/assignments/:id/submissions/:student*" => (ann, "{path}/submissions/sam", `{"marks":[]}`)
        else => panic("a new route that writes needs a request here")
      }

      call = person.with_header("idempotency-key", route).new_request(method, address, body)
      first = call.send()
      expect first.status() < 300
      (call, first)
    })
}

// All that those writes change, as the instructor sees it.
fn written_pages(course: Course) -> List<Text> {
  paths: List<Text> = [
    "/assignments",
    "{course.path}/edits",
    "{course.path}/submissions/sam/history",
  ]
  paths.map(path => copy course.ines.get(path).body)
}

type Hour = Int where 0 <= it < 14 * 24
type Retries = List<(Hour, Stop?)> where it.size <= 3

test "any write that's repeated within 14 days gets its first answer, and changes nothing" (
  retries: Retries,
) with scenarios {
  with_server(() => {
    course = Course()
    writes = send_every_write(course)
    _ = course.add_grader("bo")  // so that removing him again would show
    before = written_pages(course)

    // Each retry is a minute before the end of its hour, so the last is in the keys' last minute.
    var waited = 0s
    for (hour, stop) in retries.sorted_by(retry => retry.0) + [(14 * 24 - 1, none)] {
      due = hour * 1h + 59m
      wait(due - waited)
      waited = due
      if stop is some(how) { restart(how) }
      for (call, first) in writes { expect_same_answer(call.send(), first) }
      expect written_pages(course) == before
    }
  })
}

type Staffing = leaves | comes_back | joins_elsewhere | leaves_elsewhere | server_restarts
type Staffings = List<Staffing> where it.size <= 8

test "what a grader's repeat gets depends only on whether she has her seat now" (steps: Staffings)
    with scenarios {
  with_server(() => {
    (course, other) = (Course(), Course("other"))
    writes = send_every_write(course)
    outsiders = other.ines.get(course.path)
    var is_seated = true
    for step in steps {
      match step {
        :leaves => _ = course.ines.delete("{course.path}/graders/ann")
        :comes_back => _ = course.add_grader("ann")
        :joins_elsewhere => _ = other.add_grader("ann")
        :leaves_elsewhere => _ = other.ines.delete("{other.path}/graders/ann")
        :server_restarts => restart()
      }

      if step is :leaves | :comes_back { is_seated = step is :comes_back }
      before = written_pages(course)
      for (call, first) in writes {
        expect_same_answer(
          call.send(),
          if is_seated or call.client != "ann" { first } else { outsiders },
        )
      }

      expect written_pages(course) == before
    }
  })
}

test "when two graders mark one submission at once, one of them is told" with scenarios {
  with_server(() => {
    course = Course()
    course.add_items([1, 2])
    graders = [course.ann, course.bo]
    statuses = simulate(
      only: [],
      () => tasks.map_index(2, i => course.mark(graders[i], "sam", [i]).status()),
    )
    expect statuses.sorted() == [200, 409]
    expect course.submission("sam").json_at("marks")
      == if statuses[0] == 200 { "[0]" } else { "[1]" }
  })
}

test "when several people edit one version at once, one edit is made and the others are told"
    with scenarios {
  with_server(() => {
    course = Course()
    Course { path, ines, ann, bo } = course
    _ = course.revise(ann, `{"type":"add_group","name":"Style","cap":4}`)
    people = [ines, ann, bo]
    replies = simulate(only: [], () => tasks.map_index(3, i => {
      capping = json.object().put("type", "set_cap").put("group", 0).put("cap", i).finish()
      course.revise(people[i], at_version(1, capping))
    }))

    expect replies.map(reply => reply.status()).sorted() == [201, 409, 409]
    shown = ines.get("{path}/rubric")
    expect shown.int_at("version") == 2
    for i, reply in replies {
      if reply.status() == 201 {
        expect shown.text_at("groups.0.cap") == "{i}.00"
      } else {
        expect_refusal(reply, 409, "stale_version")
      }
    }
  })
}

test "when an item is split, merged and marked at once, the mark follows the edit that won"
    with scenarios {
  with_server(() => {
    course = Course()
    course.add_items([4, 4])
    (split, merge, marking) = simulate(
      only: [],
      () => tasks.all(
        () => course.revise(course.ann, halving(0)).status(),
        () => course.revise(course.ines, merging([0, 1])).status(),
        () => course.mark(course.bo, "sam", [0, 1]).status(),
      ),
    )

    expect marking == 200 and [split, merge].sorted() == [201, 409]
    sam = course.submission("sam")
    expect sam.json_at("needs_second_look") == "{split == 201}"
    expect sam.text_at("score") == if split == 201 { "12.00" } else { "16.00" }
  })
}

test "when a merge with points races another grader's value, that value isn't overruled"
    with scenarios {
  with_server(() => {
    course = course_with_two_items()
    (merge, reweighting) = simulate(
      only: [],
      () => tasks.all(
        () => course.revise(course.ann, merging_at([0, 1], "5")),
        () => course.revise(course.bo, reweighting(1, 3)),
      ),
    )

    expect merge.status() == 201
    if reweighting.status() == 201 {
      course.expect_dispute(2, "3.00", `[{"by":"bo","points":3.00},{"by":"ann","points":5.00}]`)
      expect column(course.history("tia"), "results", "to") == "17.00"
    } else {
      expect_refusal(reweighting, 409, "replaced_item")
      course.expect_only_item(2, "5.00")
      expect column(course.history("tia"), "results", "to") == "17.00 15.00"
    }
  })
}

test "when two people undo a merge while a third edits its item, just one of them succeeds"
    with scenarios {
  with_server(() => {
    course = Course()
    Course { path, ines, ann, bo } = course
    course.add_items([8, 3])
    _ = course.mark(ann, "sam", [0])
    _ = course.revise(bo, merging([0, 1]))
    (first, second, reweighting) = simulate(
      only: [],
      () => tasks.all(
        () => course.undo(bo, 3),
        () => course.undo(ines, 3),
        () => course.revise(ann, reweighting(2, 1)),
      ),
    )

    expect ines.get("{path}/rubric").int_at("version") == 4
    if reweighting.status() == 201 {
      for undo in [first, second] { expect_edited_since(undo, 4) }
      course.expect_scores([19])
    } else {
      expect_refusal(reweighting, 409, "replaced_item")
      expect_refusal(if first.status() == 201 { second } else { first }, 409, "already_undone")
      course.expect_scores([12])
    }
  })
}

test "when a write, its repeat and its author's removal come at once, it's done once at most"
    with scenarios {
  with_server(() => {
    course = Course()
    Course { path, ines, ann, .. } = course
    grouping = ann.with_header("idempotency-key", "group")
      .new_request("POST", "{path}/edits", `{"type":"add_group","name":"Style"}`)
    (first, second, removal) = simulate(
      only: [],
      () => tasks.all(
        () => grouping.send(),
        () => grouping.send(),
        () => ines.delete("{path}/graders/ann"),
      ),
    )

    expect removal.status() == 204 and grouping.send().status() == 404
    answered = [first, second].filter(reply => reply.status() != 404)
    expect answered.all(reply => reply.int_at("version") == 1)
    expect ines.get("{path}/rubric").int_at("version") == min(answered.size, 1)
  })
}

// Ann merges two items while Bo marks Tia with them, each under an idempotency key.
fn merge_and_mark(course: Course) -> (Reply, Reply) {
  tasks.all(
    () => course.revise(course.ann.with_header("idempotency-key", "merge"), merging([0, 1])),
    () => course.mark(course.bo.with_header("idempotency-key", "mark"), "tia", [0, 1]),
  )
}

test "whatever fails, acknowledged work is kept with its history, and a retry is done once"
    with scenarios {
  with_server(() => {
    course = Course()
    Course { path, ines, .. } = course
    course.add_items([4, 4])
    _ = course.mark(course.bo, "sam", [0, 1])
    (merge, marking) = simulate(() => merge_and_mark(course))

    is_merged = course.submission("sam").text_at("score") == "16.00"
    expect course.history("sam").int_at("results.size") == if is_merged { 2 } else { 1 }
    if merge.end is :status(201) { expect is_merged }
    if marking.end is :status(200) { expect course.submission("tia").status() == 200 }

    retries = merge_and_mark(course)
    expect retries.0.int_at("version") == 3 and retries.1.int_at("revision") == 1
    course.expect_scores([16, 16])
  })
}

test "whatever fails, an undo is kept whole or not at all, and a retry is done once"
    with scenarios {
  with_server(() => {
    course = Course()
    Course { path, ines, bo, .. } = course
    course.add_items([8, 3])
    _ = course.mark(bo, "sam", [0, 1])
    _ = course.revise(bo, merging([0, 1]))
    with_key = bo.with_header("idempotency-key", "undo")
    undo = simulate(() => course.undo(with_key, 3))

    is_undone = course.submission("sam").text_at("score") == "9.00"
    if undo.end is :status(201) { expect is_undone }
    shown = course.history("sam")
    expect shown.int_at("results.size") == if is_undone { 3 } else { 2 }
    expect shown.body.contains("undone_by") == is_undone

    expect course.undo(with_key, 3).int_at("version") == 4
    course.expect_scores([9])
  })
}
