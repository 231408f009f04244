// Writes that meet a crash, a failing disk or a lost reply.
import tasks
import server/scenarios { Reply }
import ../main { with_server }
import ./helpers/changes { merging }
import ./helpers/course { Course }

with scenarios

// Ann merges two items while Bo marks Tia with them, each under an idempotency key.
fn merge_and_mark(course: Course) -> (Reply, Reply) {
  tasks.all(
    () => course.revise(course.ann.with_header("idempotency-key", "merge"), merging([0, 1])),
    () => course.mark(course.bo.with_header("idempotency-key", "mark"), "tia", [0, 1]),
  )
}

test "whatever fails, acknowledged work is kept with its history, and a retry is done once" {
  with_server(() => {
    course = Course()
    Course { path, ines, .. } = course
    course.add_items([4, 4])
    _ = course.mark(course.bo, "sam", [0, 1])
    (merge, marking) = simulate(() => merge_and_mark(course))

    is_merged = course.submission("sam").text_at("score") == "16.00"
    expect course.history("sam").int_at("results.size") == if is_merged { 2 } else { 1 }
    if merge.end is :status(201) { expect is_merged }
    if marking.end is :status(200) { expect course.submission("tia").status() == 200 }

    retries = merge_and_mark(course)
    expect retries.0.int_at("version") == 3 and retries.1.int_at("revision") == 1
    course.expect_scores([16, 16])
  })
}

test "whatever fails, an undo is kept whole or not at all, and a retry is done once" {
  with_server(() => {
    course = Course()
    Course { path, ines, bo, .. } = course
    course.add_items([8, 3])
    _ = course.mark(bo, "sam", [0, 1])
    _ = course.revise(bo, merging([0, 1]))
    with_key = bo.with_header("idempotency-key", "undo")
    undo = simulate(() => course.undo(with_key, 3))

    is_undone = course.submission("sam").text_at("score") == "9.00"
    if undo.end is :status(201) { expect is_undone }
    shown = course.history("sam")
    expect shown.int_at("results.size") == if is_undone { 3 } else { 2 }
    expect shown.body.contains("undone_by") == is_undone

    expect course.undo(with_key, 3).int_at("version") == 4
    course.expect_scores([9])
  })
}
