// Making an assignment, and choosing its graders.
import json
import server/scenarios { anonymous, as_user }
import ../main { with_server }
import ./helpers/changes { reweighting }
import ./helpers/course { Course }
import ./helpers/people { sign_up }
import ./helpers/replies { expect_limit, expect_refusal }

with scenarios

test "anyone who is signed in can create an assignment" {
  with_server(() => {
    expect anonymous().post("/assignments", `{"title":"Lists","maximum":20}`).status() == 401

    ines = sign_up("ines")
    expect ines.post("/assignments", `{"title":" ","maximum":20}`).status() == 400
    expect ines.post("/assignments", `{"title":"Lists","maximum":20}`).text_at("your_role")
      == "instructor"
    expect ines.get("/assignments").text_at("results.0.title") == "Lists"
  })
}

test "the instructor chooses the graders" {
  with_server(() => {
    course = Course()
    Course { path, ines, ann, .. } = course
    expect ann.get(path).text_at("your_role") == "grader"
    expect ann.get(path).json_at("staff.2") == `{"name":"ines","role":"instructor"}`
    expect ann.delete("{path}/graders/bo").status() == 403

    expect course.add_grader("nobody").status() == 400
    for name in ["ann", "INES"] {
      expect_refusal(course.add_grader(name), 409, "already_on_staff")
    }

    expect_refusal(ines.delete("{path}/graders/ines"), 409, "not_a_grader")

    expect ines.delete("{path}/graders/ann").status() == 204
    expect ann.get(path).status() == 404
    expect ann.get("/assignments").int_at("results.size") == 0
  })
}

test "a removed grader's marks and proposals stay, and the instructor can undo his edit" {
  with_server(() => {
    course = Course()
    Course { path, ines, bo, .. } = course
    course.add_items([3])
    _ = course.mark(bo, "sam", [0])
    _ = course.revise(bo, reweighting(0, 5))
    expect ines.delete("{path}/graders/bo").status() == 204

    course.expect_scores([17])
    expect course.submission("sam").text_at("marked_by") == "bo"
    course.expect_dispute(0, "3.00", `[{"by":"ann","points":3.00},{"by":"bo","points":5.00}]`)
    expect course.undo(ines, 2).status() == 201 and course.disputed() == ""
  })
}

test "whoever can join can be made a grader, and removed again" (rest: Text) {
  name = "cy{rest}{each("", "@", "@example.edu")}"
  with_server(() => {
    course = Course()
    login = json.object().put("name", name).put("password", "a long password").finish()
    joined = anonymous().post("/join", login)
    if joined.status() != 200 {
      expect joined.text_at("error") == "bad_name"
      return
    }

    newcomer = as_user("newcomer").with_login(joined)
    expect course.add_grader(name).status() == 201
    expect newcomer.get(course.path).text_at("your_role") == "grader"
    expect course.ines.delete("{course.path}/graders/{name.percent_encode()}").status() == 204
    expect newcomer.get(course.path).status() == 404
  })
}

test "an instructor has at most 100 assignments, which don't count against a grader" {
  with_server(() => {
    Course { ines, ann, .. } = Course()
    new = `{"title":"Trees","maximum":20}`
    for _ in 1..100 { expect ines.post("/assignments", new).status() == 201 }
    expect_limit(ines.post("/assignments", new), "too_many_assignments", 100)
    for _ in 0..100 { expect ann.post("/assignments", new).status() == 201 }
  })
}

test "an assignment has at most 100 staff, counting its instructor" {
  with_server(() => {
    course = Course()
    for number in 3..100 {
      expect course.add_grader(sign_up("grader{number}").name).status() == 201
    }

    last = sign_up("last")
    expect_limit(course.add_grader("last"), "too_many_graders", 100)
    expect last.get(course.path).status() == 404

    // Another assignment has its own limit, and a removed grader makes room.
    expect Course("other").add_grader("last").status() == 201
    _ = course.ines.delete("{course.path}/graders/bo")
    expect course.add_grader("last").int_at("staff.size") == 100
  })
}
