// Marking submissions, and taking a second look.
import server/scenarios
import ../main { with_server }
import ./helpers/changes { halving, merging }
import ./helpers/course { Course }
import ./helpers/replies { expect_refusal }

with scenarios

test "marks are carried through a merge and a reweighting" {
  with_server(() => {
    course = Course()
    course.add_items([2, 2, 4])
    expect course.mark(course.bo, "sam", [0, 1, 2]).text_at("score") == "12.00"

    _ = course.revise(course.ann, merging([0, 1]))
    _ = course.revise(course.ann, `{"type":"reweight","item":2,"points":4.5}`)
    sam = course.submission("sam")
    expect sam.json_at("marks") == "[2,3]"
    expect sam.json_at("deductions") == `[{"item":2,"points":4.50},{"item":3,"points":2.00}]`
    expect sam.text_at("score") == "13.50"

    // Bo hasn't seen the merge, and goes on marking with the old items.
    tia = course.mark(course.bo, "tia", [0, 1])
    expect tia.json_at("marks") == "[3]" and tia.text_at("score") == "18.00"
  })
}

test "a split lists its submissions until a grader has chosen" {
  with_server(() => {
    course = Course()
    Course { path, ann, bo, .. } = course
    course.add_items([4, 1])
    _ = course.mark(ann, "sam", [0, 1])
    _ = course.mark(ann, "tia", [1])
    _ = course.revise(bo, halving(0))
    _ = course.mark(ann, "uma", [0])

    first = bo.get("{path}/second-look?limit=1")
    expect first.text_at("results.0.student") == "sam"
    expect first.json_at("results.0.undecided") == `[{"item":0,"candidates":[2,3]}]`
    expect first.text_at("results.0.score") == "15.00"
    second = bo.get("{path}/second-look?limit=1&from={first.text_at("next")}")
    expect second.text_at("results.0.student") == "uma" and second.json_at("next") == "null"

    // Changing some other mark isn't a second look.
    expect course.mark(bo, "sam", [0], revision: 1).json_at("needs_second_look") == "true"

    expect course.mark(bo, "sam", [3], revision: 2).text_at("score") == "14.00"
    expect course.mark(bo, "uma", [], revision: 1).text_at("score") == "20.00"
    expect bo.get("{path}/second-look").int_at("results.size") == 0
    expect bo.get("{path}/submissions").int_at("results.size") == 3
  })
}

test "a split item follows its group's cap, and can't be regrouped" {
  with_server(() => {
    course = Course()
    Course { ann, bo, .. } = course
    _ = course.revise(ann, `{"type":"add_group","name":"Style","cap":4}`)
    _ = course.revise(ann, `{"type":"add_item","description":"Slip","points":6,"group":0}`)
    expect course.mark(ann, "sam", [0]).text_at("score") == "16.00"
    _ = course.revise(bo, halving(0, 1, 2))

    expect course.revise(bo, `{"type":"set_cap","group":0,"cap":5}`).int_at("scores_changed") == 1
    course.expect_scores([15])
    expect course.flagged() == "sam"
    expect_refusal(course.revise(bo, `{"type":"regroup","item":0}`), 409, "replaced_item")
  })
}

test "marks have to name known items, and the revision that they replace" {
  with_server(() => {
    course = Course()
    course.add_items([4, 1])
    expect_refusal(course.mark(course.ann, "sam", [2]), 400, "unknown_item")
    expect course.mark(course.ann, "sam", [0], revision: 1).status() == 409
    expect course.submission("sam").status() == 404

    expect course.mark(course.ann, "sam", [0]).int_at("revision") == 1
    expect_refusal(course.mark(course.bo, "sam", [1]), 409, "stale_revision")
    expect course.submission("sam").json_at("marks") == "[0]"
  })
}
