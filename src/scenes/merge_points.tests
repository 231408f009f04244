// A merge that names its `points`.
import server/scenarios
import ../main { restart, with_server }
import ./helpers/changes { at_version, halving, merging, merging_at, reweighting, settling }
import ./helpers/course { Course, course_with_rival_items, course_with_two_items }
import ./helpers/replies { column, expect_refusal }

with scenarios

test "a merge with points costs those points, and moves each score once" {
  with_server(() => {
    course = course_with_two_items()
    merge = course.revise(course.ann, merging_at([0, 1], "5"))
    expect merge.status() == 201
    expect merge.int_at("version") == 3 and merge.int_at("scores_changed") == 3
    change = `{"type":"merge","items":[0,1],"description":"Merged","points":5.00}`
    expect merge.json_at("change") == change

    course.expect_only_item(2, "5.00")
    course.expect_scores([15, 15, 15])
    uma = course.history("uma")
    expect column(uma, "results", "to") == "9.00 15.00"
    expect uma.json_at("results.1.edited.change") == change
  })
}

test "a merge with points leaves no entry for a score that stays, and can be undone" {
  with_server(() => {
    course = course_with_two_items()
    Course { path, ann, .. } = course
    expect course.revise(ann, merging_at([0, 1], "8")).int_at("scores_changed") == 2
    course.expect_scores([12, 12, 12])
    expect column(course.history("sam"), "results", "marked.revision") == "1"
    _ = course.mark(ann, "vic", [2])

    expect course.undo(ann, 3).status() == 201
    shown = ann.get("{path}/rubric")
    expect column(shown, "items", "id") == "0 1" and column(shown, "items", "points") == "8.00 3.00"
    course.expect_scores([12, 17, 9])
    expect course.submission("vic").text_at("score") == "12.00" and course.flagged() == "vic"
  })
}

test "a merge's points may be below or above what its sources cost" {
  with_server(() => {
    course = course_with_two_items()
    expect course.revise(course.ann, merging_at([0, 1], "0")).text_at("change.points") == "0.00"
    course.expect_scores([20, 20, 20])

    _ = course.undo(course.ann, 3)
    _ = course.revise(course.ann, merging_at([0, 1], "25"))
    course.expect_only_item(3, "25.00")
    course.expect_scores([0, 0, 0])
  })
}

test "a merge's points have the form of any item's, and null is the same as none" {
  with_server(() => {
    course = course_with_two_items()
    Course { path, ann, .. } = course
    for points in ["-1", "1.005", "10000.01", `"lots"`] {
      expect course.revise(ann, merging_at([0, 1], points)).status() == 400
    }

    expect_refusal(course.revise(ann, at_version(1, merging_at([0, 1], "5"))), 409, "stale_version")
    expect ann.get("{path}/rubric").int_at("version") == 2

    expect course.revise(ann, merging_at([0, 1], "null")).json_at("change") == merging([0, 1])
    course.expect_dispute(2, "3.00", `[{"by":"ann","points":8.00},{"by":"ann","points":3.00}]`)
    course.expect_scores([17, 17, 17])
  })
}

test "a merge's points are under its group's cap, and outlast a restart" {
  with_server(() => {
    course = Course()
    Course { path, ines, .. } = course
    _ = course.revise(ines, `{"type":"add_group","name":"Style","cap":4}`)
    for _ in 0..2 {
      _ = course.revise(ines, `{"type":"add_item","description":"Slip","points":1,"group":0}`)
    }

    expect course.mark(ines, "sam", [0, 1]).text_at("score") == "18.00"
    expect course.revise(ines, merging_at([0, 1], "6.5")).int_at("version") == 4
    course.expect_scores([16])
    restart()

    expect ines.get("{path}/edits").text_at("results.3.change.points") == "6.50"
    _ = course.revise(ines, `{"type":"set_cap","group":0}`)
    expect course.submission("sam").text_at("score") == "13.50"
  })
}

test "a merge that takes back its author's split item costs its points" {
  with_server(() => {
    course = Course()
    ann = course.ann
    course.add_items([5])
    _ = course.mark(ann, "sam", [0])
    _ = course.revise(ann, halving(0, 2, 4))
    _ = course.mark(ann, "tia", [1, 2])
    course.expect_scores([15, 14])
    expect course.flagged() == "sam"

    expect course.revise(ann, merging_at([1, 2], "3")).int_at("scores_changed") == 2
    course.expect_only_item(3, "3.00")
    course.expect_scores([17, 17])
    expect course.flagged() == ""
  })
}

test "a grader can't get round a settled value by naming the points in a merge" {
  with_server(() => {
    course = course_with_two_items()
    Course { ines, ann, .. } = course
    _ = course.revise(ines, settling(0, 6))
    expect course.revise(ann, merging_at([0, 1], "1")).text_at("change.points") == "1.00"
    course.expect_dispute(2, "6.00", `[{"by":"ines","points":6.00},{"by":"ann","points":1.00}]`)
    course.expect_scores([14, 14, 14])

    // The instructor's own points do take effect.
    _ = course.undo(ann, 4)
    _ = course.revise(ines, merging_at([0, 1], "7"))
    course.expect_dispute(3, "7.00", `[{"by":"ann","points":3.00},{"by":"ines","points":7.00}]`)
    course.expect_scores([13, 13, 13])
  })
}

test "a merged item doesn't cost the value that its author withdrew" {
  with_server(() => {
    course = course_with_rival_items()
    expect course.revise(course.ann, merging_at([0, 1], "10")).int_at("scores_changed") == 1
    course.expect_dispute(2, "8.00", `[{"by":"bo","points":8.00},{"by":"ann","points":10.00}]`)
    course.expect_scores([12, 12])

    _ = course.revise(course.bo, reweighting(2, 10))
    course.expect_scores([10, 10])
    expect column(course.history("sam"), "results", "to") == "12.00 10.00"
  })
}

test "a grader's own item counts toward the least only in a merge with no points" {
  with_server(() => {
    course = course_with_rival_items()
    Course { path, ines, ann, bo } = course
    for (person, change, points) in [
      (ann, merging_at([0, 1], "3"), "8.00"),
      (bo, merging_at([0, 1], "10"), "3.00"),
      (ann, merging([0, 1]), "3.00"),
    ] {
      version = course.revise(person, change).int_at("version")
      expect column(ines.get("{path}/disputes"), "items", "points") == points
      expect course.undo(person, version).status() == 201
      course.expect_scores([12, 17])
    }
  })
}

test "the instructor's value comes first when a grader's points are only a proposal" {
  with_server(() => {
    course = course_with_rival_items()
    course.add_item(course.ines, 9)
    _ = course.revise(course.ann, merging_at([0, 1, 2], "10"))
    proposals =
      `[{"by":"bo","points":8.00},{"by":"ines","points":9.00},{"by":"ann","points":10.00}]`
    course.expect_dispute(3, "9.00", proposals)
    course.expect_scores([11])
  })
}

test "an item that someone else has disputed counts toward the least at its value in force" {
  with_server(() => {
    course = Course()
    course.add_items([3, 1])
    _ = course.revise(course.bo, reweighting(0, 8))
    _ = course.revise(course.ann, merging_at([0, 1], "10"))
    course.expect_dispute(2, "3.00", `[{"by":"bo","points":8.00},{"by":"ann","points":10.00}]`)
  })
}
