// These tests run the real server on a simulated network, disk and clock.
import server/access_test { Customer }
import server/request_search
import server/scenarios { anonymous }
import ./course { Course, sign_up }

fn with_server(scene: fn()) { scenarios.run(main, scene) }

test "anyone who is signed in can create an assignment" with scenarios {
  with_server(() => {
    expect anonymous().post("/assignments", `{"title":"Lists"}`).status() == 401

    ines = sign_up("ines")
    expect ines.post("/assignments", `{"title":" "}`).status() == 400
    expect ines.post("/assignments", `{"title":"Lists"}`).text_at("your_role") == "instructor"
    expect ines.get("/assignments").text_at("results.0.title") == "Lists"
  })
}

test "the instructor chooses the graders" with scenarios {
  with_server(() => {
    course = Course()
    Course { path, ines, ann, .. } = course
    expect ann.get(path).text_at("your_role") == "grader"
    expect ann.get(path).json_at("staff.2") == `{"name":"ines","role":"instructor"}`
    expect ann.delete("{path}/graders/bo").status() == 403

    expect course.add_grader("nobody").status() == 400
    expect course.add_grader("INES").text_at("error") == "already_on_staff"
    expect ines.delete("{path}/graders/ines").text_at("error") == "not_a_grader"

    expect ines.delete("{path}/graders/ann").status() == 204
    expect ann.get(path).status() == 404
    expect ann.get("/assignments").int_at("results.size") == 0
  })
}

// The next two tests find each route by themselves. If one can't make a request work, send that
// route one here.
fn set_up_customer(name: Str) -> Customer {
  Course { path, ines, ann, bo } = Course(name)
  Customer {
    people: [ines, ann],
    refused: [(ann, "POST DELETE /assignments/:id/graders/*")],
    leavers: [(bo, ines.new_request("DELETE", "{path}/graders/{bo.name}", ""))],
  }
}

test "each route keeps assignments apart" with scenarios {
  set_time_limit(5m)

  // An instructor may name any account as a grader, since people grade for several courses.
  access_test.run(with_server, set_up_customer, [
    :shared_input("POST /assignments/:id/graders", "name"),
  ])
}

test "no sequence of requests breaks a rule" (seed: request_search.Seed) with scenarios {
  request_search.run(with_server, seed, set_up_customer)
}
