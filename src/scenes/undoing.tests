// Undoing an edit.
import server/scenarios
import ../main { restart, with_server }
import ../model { students }
import ./helpers/changes { at_version, halving, merging, reweighting, settling, undoing }
import ./helpers/course { Course, course_with_two_items }
import ./helpers/replies { column, expect_edited_since, expect_refusal }

with scenarios

test "undoing a merge brings back its sources and their scores, and keeps a later edit" {
  with_server(() => {
    course = course_with_two_items()
    Course { path, ines, ann, bo } = course
    _ = course.revise(bo, merging([0, 1]))
    course.expect_scores([17, 17, 17])
    course.add_item(ann, 1)

    undo = course.undo(bo, 3)
    expect undo.status() == 201 and undo.json_at("change") == `{"type":"undo","edit":3}`
    expect undo.int_at("version") == 5 and undo.int_at("scores_changed") == 2
    course.expect_scores([12, 17, 9])
    expect column(ines.get("{path}/rubric"), "items", "id") == "0 1 3"
    expect course.disputed() == "" and course.flagged() == ""
    expect course.submission("uma").int_at("revision") == 1

    uma = course.history("uma")
    expect column(uma, "results", "to") == "9.00 17.00 9.00"
    expect uma.int_at("results.1.edited.undone_by") == 5
    listed = ines.get("{path}/edits")
    expect listed.int_at("results.2.undone_by") == 5 and listed.body.count("undone_by") == 1
  })
}

test "marks of an undone merge's own item need a second look" {
  with_server(() => {
    course = Course()
    Course { ines, ann, bo, .. } = course
    course.add_items([8, 3])
    _ = course.mark(ann, "sam", [0])
    _ = course.revise(bo, merging([0, 1]))
    _ = course.mark(ann, "sam", [2], revision: 1)
    _ = course.mark(ann, "tia", [2])

    expect course.undo(ines, 3).status() == 201
    course.expect_scores([17, 17])
    expect course.flagged() == "sam tia" and course.disputed() == ""
    expect course.submission("sam").json_at("undecided") == `[{"item":2,"candidates":[0,1]}]`
    expect_refusal(course.revise(ines, settling(2, 1)), 409, "replaced_item")
    expect course.mark(ann, "sam", [0], revision: 2).text_at("score") == "12.00"

    _ = course.revise(ann, reweighting(1, 6))
    _ = course.revise(ann, merging([0, 1]))
    course.expect_dispute(3, "6.00", `[{"by":"ann","points":8.00},{"by":"ann","points":6.00}]`)
    course.expect_scores([14, 14])
    expect course.flagged() == ""
  })
}

test "undoing a split brings back its item, and keeps a second look that chose no part" {
  with_server(() => {
    course = Course()
    Course { path, ann, bo, .. } = course
    course.add_items([5])
    for student in students { _ = course.mark(ann, student, [0]) }
    _ = course.revise(bo, halving(0, 2, 4))
    _ = course.mark(ann, "tia", [1, 2], revision: 1)
    _ = course.mark(ann, "uma", [], revision: 1)
    course.expect_scores([15, 14, 20])

    expect course.undo(bo, 2).int_at("scores_changed") == 1
    shown = bo.get("{path}/rubric")
    expect column(shown, "items", "id") == "0" and shown.text_at("items.0.points") == "5.00"
    expect shown.json_at("items.0.proposals") == `[{"by":"ann","points":5.00}]`
    expect column(shown, "replaced", "merged_into") == "0 0"
    course.expect_scores([15, 15, 20])
    expect course.flagged() == ""
  })
}

test "a chain of values is undone from its end, and the refusals come in order" {
  with_server(() => {
    course = Course()
    Course { path, ines, ann, bo } = course
    course.add_items([3])
    _ = course.mark(ann, "sam", [0])
    _ = course.revise(bo, reweighting(0, 4))
    _ = course.revise(ines, settling(0, 5))
    expect_edited_since(course.undo(bo, 2), 3)
    expect_refusal(course.undo(bo, 3), 403, "may_not_undo")

    expect course.undo(ines, 3).status() == 201
    course.expect_dispute(0, "3.00", `[{"by":"ann","points":3.00},{"by":"bo","points":4.00}]`)
    course.expect_scores([17])
    expect course.undo(bo, 2).int_at("version") == 5 and course.disputed() == ""

    before = ines.get("{path}/rubric").body
    expect_refusal(course.undo(bo, 2), 409, "already_undone")
    expect_refusal(course.undo(bo, 5), 409, "cannot_undo")
    expect_refusal(course.undo(ann, 1), 409, "cannot_undo")
    for version in [9, 6, 0, -1, Int.max_value()] {
      expect_refusal(course.undo(ann, version), 400, "unknown_edit")
    }

    expect_refusal(course.revise(ann, at_version(4, undoing(9))), 409, "stale_version")
    for version in [2, 5] {
      expect_refusal(course.undo(ann, version), 403, "may_not_undo")
    }

    expect course.revise(ann, `{"type":"undo"}`).status() == 400
    expect ines.get("{path}/rubric").body == before

    _ = course.revise(ann, `{"type":"reword","item":0,"description":"Slip"}`)
    expect_refusal(course.undo(bo, 2), 409, "already_undone")
  })
}

test "undoing a merge splits the item that it took back" {
  with_server(() => {
    course = Course()
    Course { ines, ann, bo, .. } = course
    course.add_item(ines, 5)
    _ = course.mark(ann, "sam", [0])
    _ = course.revise(bo, halving(0, 2, 3))
    _ = course.revise(ines, settling(0, 6))
    _ = course.revise(ann, merging([1, 2]))
    for version in [2, 3] { expect_edited_since(course.undo(ines, version), 4) }

    expect course.undo(ann, 4).status() == 201
    course.expect_scores([14])
    expect course.flagged() == "sam" and course.disputed() == ""
    expect course.submission("sam").json_at("undecided") == `[{"item":0,"candidates":[1,2]}]`
  })
}

test "a cap and a regrouping are undone after a restart, and their author sees that" {
  with_server(() => {
    course = Course()
    Course { path, ines, ann, bo } = course
    _ = course.revise(ann, `{"type":"add_group","name":"Style","cap":4}`)
    for _ in 0..2 {
      _ = course.revise(ann, `{"type":"add_item","description":"Slip","points":3,"group":0}`)
    }

    expect course.mark(ann, "sam", [0, 1]).text_at("score") == "16.00"
    _ = course.revise(bo, `{"type":"set_cap","group":0}`)
    _ = course.revise(bo, `{"type":"regroup","item":1}`)
    restart()

    expect course.undo(ines, 4).status() == 201
    expect bo.get("{path}/rubric").text_at("groups.0.cap") == "4.00"
    course.expect_scores([14])
    expect course.undo(bo, 5).status() == 201
    course.expect_scores([16])

    own = bo.get("{path}/edits")
    expect column(own, "results", "version") == "4 5 7"
    expect own.int_at("results.0.undone_by") == 6 and own.int_at("results.1.undone_by") == 7
    expect column(bo.get("{path}/edits?changed_scores=true"), "results", "version") == "4 7"
    expect bo.get("{path}/edits/7/scores").status() == 403
  })
}

test "a wrong merge that was split again is mended by undoing both" {
  with_server(() => {
    course = Course()
    Course { ann, bo, .. } = course
    course.add_items([8, 3])
    _ = course.mark(ann, "sam", [0])
    _ = course.mark(ann, "uma", [0, 1])
    _ = course.revise(bo, merging([0, 1]))
    _ = course.revise(bo, halving(2, 8, 3))
    expect course.mark(ann, "tia", [3]).text_at("score") == "12.00"
    expect_edited_since(course.undo(bo, 3), 4)

    expect course.undo(bo, 4).status() == 201
    course.expect_scores([17, 17, 17])
    expect course.undo(bo, 3).status() == 201
    course.expect_scores([12, 17, 9])
    expect course.flagged() == "tia"
    expect course.submission("tia").json_at("undecided") == `[{"item":2,"candidates":[0,1]}]`
  })
}
