// Nobody off an assignment's staff sees or changes it, by any route or run of requests.
import server/access_test { Customer }
import server/request_search
import server/scenarios { anonymous }
import server/two_worlds
import ../main { with_server }
import ./helpers/changes { every_kind_of_edit, halving }
import ./helpers/course { Course }
import ./helpers/people { change_password, sign_up }

with scenarios

// The last two tests find each route by themselves. If one can't make a request work, send that
// route one here.
fn set_up_customer(name: Str) -> Customer {
  course = Course(name)
  Course { path, ines, ann, bo } = course
  course.add_items([2, 3, 4, 4, 4])
  expect course.mark(ann, "{name}sam", [0, 2, 3, 4]).status() == 200
  for change in every_kind_of_edit() { expect course.revise(ines, change).status() == 201 }

  // This ends its caller's sessions, so it's sent by someone who isn't needed again.
  spare = sign_up("{name}cy")
  expect change_password(spare, "{name}cy password", "{name}cy's new password").status() == 200

  Customer {
    people: [ines, ann],
    refused: [
      (ann, "POST DELETE /assignments/:id/graders/*"),
      (ann, "GET /assignments/:id/edits/:version/*"),
      (ann, "GET /assignments/:id/submissions/:student*/history"),
    ],
    leavers: [(bo, ines.new_request("DELETE", "{path}/graders/{bo.name}", ""))],
  }
}

// The access test below misses a kind of edit, since it can't repeat one that replaces its items.
test "nobody off the staff can make any kind of edit" {
  with_server(() => {
    (course, other) = (Course(), Course("other"))
    course.add_items([2, 2, 2, 2, 2])
    _ = course.ines.delete("{course.path}/graders/bo")
    for made, change in every_kind_of_edit() {
      for outsider in [course.bo, other.ines] {
        expect course.revise(outsider, change).status() == 404
      }

      expect course.revise(course.ines, change).int_at("version") == 6 + made
    }
  })
}

test "nobody off the staff can tell what's been done in an assignment" {
  set_time_limit(5m)

  secret = each("marking", "edit")
  two_worlds.run(with_server, worlds => {
    (course, other) = (Course(), Course("other"))
    course.add_items([2, 3])
    other.add_items([2, 3])
    expect course.ines.delete("{course.path}/graders/bo").status() == 204
    _ = course.mark(course.ann, "tia", [0])
    _ = worlds.secretly(owner: course.ines, outsiders: [course.bo, other.ines, anonymous()], () => {
      if secret == "edit" {
        course.revise(course.ann, halving(0))
      } else {
        course.mark(course.ann, "sam", [1])
      }
    })

    for outsider in [course.bo, other.ines] {
      _ = change_password(outsider, "a wrong password", "another long password")
    }

    worlds.also_get(["{course.path}/submissions/sam", "{other.path}/submissions/sam/history"])
  })
}

test "nobody off the staff can tell that an assignment exists" {
  set_time_limit(5m)

  two_worlds.run(with_server, worlds => {
    (ines, eve) = (sign_up("ines"), sign_up("eve"))
    created = worlds.secretly(
      owner: ines,
      outsiders: [eve, anonymous()],
      () => ines.post("/assignments", `{"title":"Lists","maximum":20}`),
    )
    _ = change_password(eve, "a wrong password", "another long password")
    worlds.also_get(["/assignments/{created.text_at("id")}"])
  })
}

test "each route keeps assignments apart" {
  set_time_limit(5m)

  access_test.run(with_server, set_up_customer, [
    // An instructor may name any account as a grader, since people grade for several courses.
    :shared_input("POST /assignments/:id/graders", "name"),

    // Each rubric numbers its own groups from 0, so two rubrics have the same ids.
    :shared_input("POST /assignments/:id/edits", "group"),
  ])
}

test "no sequence of requests breaks a rule" (seed: request_search.Seed) {
  request_search.run(with_server, seed, set_up_customer)
}
