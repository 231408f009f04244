// Competing point values, and what becomes of them in a split or a merge without `points`.
import server/scenarios
import ../main { with_server }
import ./helpers/changes { halving, merging, reweighting, settling }
import ./helpers/course { Course }

with scenarios

test "the instructor settles competing values" {
  with_server(() => {
    course = Course()
    Course { path, ines, ann, bo } = course
    course.add_items([2, 2])
    _ = course.revise(bo, reweighting(1, 5))

    course.expect_dispute(1, "2.00", `[{"by":"ann","points":2.00},{"by":"bo","points":5.00}]`)

    settlement = `{"type":"settle","item":1,"points":3.5}`
    expect course.revise(ann, settlement).status() == 403
    expect course.revise(ines, settlement).status() == 201
    expect course.disputed() == ""
    expect ann.get("{path}/rubric").text_at("items.1.points") == "3.50"
  })
}

test "a grader can't get round a settled value by splitting the item and merging the parts" {
  with_server(() => {
    course = Course()
    Course { path, ines, ann, .. } = course
    course.add_items([2])
    _ = course.revise(ines, settling(0, 5))
    expect course.mark(ann, "sam", [0]).text_at("score") == "15.00"

    expect course.revise(ann, halving(0, 0, 0)).status() == 201
    expect course.revise(ann, merging([1, 2])).status() == 201

    course.expect_scores([15])
    expect course.flagged() == ""
    course.expect_dispute(3, "5.00", `[{"by":"ines","points":5.00},{"by":"ann","points":0.00}]`)
  })
}

test "a merge with a cheaper item keeps the instructor's value" {
  with_server(() => {
    course = Course()
    Course { ines, ann, bo, .. } = course
    course.add_item(ann, 3)
    _ = course.revise(ines, settling(0, 5))
    course.add_item(bo, 0)
    expect course.mark(ann, "sam", [0]).text_at("score") == "15.00"
    expect course.mark(ann, "tia", [1]).text_at("score") == "20.00"

    merge = course.revise(bo, merging([1, 0]))
    course.expect_dispute(2, "5.00", `[{"by":"bo","points":0.00},{"by":"ines","points":5.00}]`)
    course.expect_scores([15, 15])

    expect merge.int_at("scores_changed") == 1
  })
}

test "a merge of parts that the instructor has settled keeps her value" {
  with_server(() => {
    course = Course()
    Course { ines, ann, .. } = course
    course.add_item(ann, 10)
    _ = course.mark(ann, "sam", [0])
    _ = course.revise(ann, halving(0, 4, 6))
    _ = course.revise(ines, settling(1, 1))
    _ = course.revise(ines, settling(2, 1))

    _ = course.revise(ines, merging([1, 2]))
    course.expect_dispute(3, "1.00", `[{"by":"ann","points":10.00},{"by":"ines","points":1.00}]`)
    sam = course.submission("sam")
    expect sam.text_at("score") == "19.00" and sam.json_at("needs_second_look") == "false"
  })
}

test "a merge that takes back a split keeps the instructor's value, whoever sends it" {
  with_server(() => {
    course = Course()
    Course { ines, ann, bo, .. } = course
    course.add_item(ines, 5)
    _ = course.mark(ann, "sam", [0])
    _ = course.revise(bo, halving(0, 2, 3))

    merge = course.revise(if each(true, false) { ann } else { ines }, merging([1, 2]))
    disputes = ines.get("{course.path}/disputes")
    expect disputes.int_at("items.0.id") == 3 and disputes.text_at("items.0.points") == "5.00"
    expect disputes.int_at("items.0.proposals.size") == 3
    course.expect_scores([15])
    expect merge.int_at("scores_changed") == 0
  })
}

test "a merge costs the least of the instructor's values" {
  with_server(() => {
    course = Course()
    Course { ines, ann, bo, .. } = course
    course.add_item(ines, 5)
    course.add_item(ines, 4)
    course.add_item(ann, 1)
    expect course.mark(ann, "sam", [0, 1, 2]).text_at("score") == "10.00"

    _ = course.revise(bo, merging([2, 0, 1]))
    proposals =
      `[{"by":"ann","points":1.00},{"by":"ines","points":5.00},{"by":"ines","points":4.00}]`
    course.expect_dispute(3, "4.00", proposals)
    course.expect_scores([16])
  })
}

test "a merge doesn't favor a proposal of the instructor's that isn't in force" {
  with_server(() => {
    course = Course()
    Course { ines, ann, bo, .. } = course
    course.add_item(ann, 3)
    _ = course.revise(ines, reweighting(0, 6))
    course.expect_dispute(0, "3.00", `[{"by":"ann","points":3.00},{"by":"ines","points":6.00}]`)
    course.add_item(bo, 2)

    _ = course.revise(bo, merging([0, 1]))
    proposals = `[{"by":"ann","points":3.00},{"by":"ines","points":6.00},{"by":"bo","points":2.00}]`
    course.expect_dispute(2, "2.00", proposals)
  })
}

test "a merge keeps the value of its own assignment's instructor, and not another's" {
  with_server(() => {
    course = Course()
    Course { ines, ann, .. } = course
    id = ann.post("/assignments", `{"title":"Trees","maximum":20}`).text_at("id")
    swapped = Course { ..course, path: "/assignments/{id}", ines: ann, ann: ines }
    expect swapped.add_grader("ines").status() == 201

    for (taught, score) in [(course, "15.00"), (swapped, "17.00")] {
      taught.add_item(ines, 5)
      taught.add_item(ann, 3)
      _ = taught.revise(ines, merging([0, 1]))
      expect taught.mark(ann, "sam", [0]).text_at("score") == score
    }
  })
}

test "a split doesn't hide a dispute, or keep the instructor from settling it" {
  with_server(() => {
    course = Course()
    Course { path, ines, ann, .. } = course
    course.add_items([2, 0])
    _ = course.revise(ines, settling(0, 5))
    _ = course.mark(ann, "sam", [0])
    _ = course.revise(ann, merging([0, 1]))
    _ = course.revise(ann, halving(2))

    // Sam is still charged the value that Ines settled, and Ann's still competes with it.
    course.expect_scores([15])
    course.expect_dispute(2, "5.00", `[{"by":"ines","points":5.00},{"by":"ann","points":0.00}]`)
    expect ines.get("{path}/disputes").json_at("items.0.candidates") == "[3,4]"

    settlement = settling(2, 4)
    expect course.revise(ann, settlement).status() == 403
    expect course.revise(ines, settlement).int_at("scores_changed") == 1
    expect course.disputed() == ""

    // That doesn't decide which half applies, or what the halves cost.
    sam = course.submission("sam")
    expect sam.text_at("score") == "16.00" and sam.json_at("needs_second_look") == "true"
    expect ines.get("{path}/rubric").text_at("items.1.points") == "6.00"
  })
}
