// Fills an assignment's history on the built server, and tries to go past the limit.
import exec
import json
import ../test/course {
  check, Course, max_entries, max_submissions, new_item, rewording, start, undoing,
}

fn reweighting(item: Int, points: Int) -> Text {
  json.object().put("type", "reweight").put("item", item).put("points", points).finish()
}

fn rubric_of(course: Course) -> json.Tree { course.get("/assignments/{course.id}/rubric") }

fn history_of(course: Course, student: Int) -> json.Tree {
  course.get("/assignments/{course.id}/submissions/{student}/history?limit=500")
}

fn fill_history(course: Course) {
  for _ in 0..2 { _ = course.revise(new_item) }
  course.mark_all([0, 1])

  // These leave room for one entry for each student.
  for points in 1..max_entries / max_submissions - 1 {
    check(
      "a reweighting moves every score",
      course.revise(reweighting(0, points)) == max_submissions,
    )
  }

  check("a marking takes one of them", course.mark(0, [0], revision: 1) is none)
  (rubric, history) = (rubric_of(course), history_of(course, 1))
  check(
    "an edit is refused if one of its scores doesn't fit",
    course.try_to_revise(reweighting(0, 0)) == "history_is_full",
  )
  check("that edit isn't made", rubric_of(course) == rubric)
  check("none of its scores is recorded", history_of(course, 1) == history)
  check("an edit that just fits is made", course.revise(reweighting(1, 1)) == max_submissions - 1)
  latest = rubric_of(course).at("version").int()
  check("its undo doesn't fit", course.try_to_revise(undoing(latest)) == "history_is_full")
}

fn check_history_is_full(course: Course) {
  check("a marking is refused", course.mark(1, [], revision: 1) == "history_is_full")
  check(
    "that marking isn't kept",
    course.get("/assignments/{course.id}/submissions/1").at("revision").int() == 1,
  )
  check("an edit that moves no score is still made", course.revise(rewording) == 0)
}

fn main() {
  var server = start()
  course = Course.open("ines")
  fill_history(course)
  check_history_is_full(course)

  _ = exec.stop(server, :kill, 0s)
  server = start()
  check_history_is_full(course)
  check("another assignment has its own limit", Course.open("jo").mark(0, []) is none)
  check("the server stops cleanly", exec.stop(server, :term, 10s) is :exited(0))
}
