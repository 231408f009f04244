// Several people act at once, in every order.
import json
import tasks
import server/scenarios
import ../main { with_server }
import ./helpers/changes { at_version, halving, merging, merging_at, reweighting }
import ./helpers/course { Course, course_with_two_items }
import ./helpers/replies { column, expect_edited_since, expect_refusal }

with scenarios

test "when two graders mark one submission at once, one of them is told" {
  with_server(() => {
    course = Course()
    course.add_items([1, 2])
    graders = [course.ann, course.bo]
    statuses = simulate(
      only: [],
      () => tasks.map_index(2, i => course.mark(graders[i], "sam", [i]).status()),
    )
    expect statuses.sorted() == [200, 409]
    expect course.submission("sam").json_at("marks")
      == if statuses[0] == 200 { "[0]" } else { "[1]" }
  })
}

test "when several people edit one version at once, one edit is made and the others are told" {
  with_server(() => {
    course = Course()
    Course { path, ines, ann, bo } = course
    _ = course.revise(ann, `{"type":"add_group","name":"Style","cap":4}`)
    people = [ines, ann, bo]
    replies = simulate(only: [], () => tasks.map_index(3, i => {
      capping = json.object().put("type", "set_cap").put("group", 0).put("cap", i).finish()
      course.revise(people[i], at_version(1, capping))
    }))

    expect replies.map(reply => reply.status()).sorted() == [201, 409, 409]
    shown = ines.get("{path}/rubric")
    expect shown.int_at("version") == 2
    for i, reply in replies {
      if reply.status() == 201 {
        expect shown.text_at("groups.0.cap") == "{i}.00"
      } else {
        expect_refusal(reply, 409, "stale_version")
      }
    }
  })
}

test "when an item is split, merged and marked at once, the mark follows the edit that won" {
  with_server(() => {
    course = Course()
    course.add_items([4, 4])
    (split, merge, marking) = simulate(
      only: [],
      () => tasks.all(
        () => course.revise(course.ann, halving(0)).status(),
        () => course.revise(course.ines, merging([0, 1])).status(),
        () => course.mark(course.bo, "sam", [0, 1]).status(),
      ),
    )

    expect marking == 200 and [split, merge].sorted() == [201, 409]
    sam = course.submission("sam")
    expect sam.json_at("needs_second_look") == "{split == 201}"
    expect sam.text_at("score") == if split == 201 { "12.00" } else { "16.00" }
  })
}

test "when a merge with points races another grader's value, that value isn't overruled" {
  with_server(() => {
    course = course_with_two_items()
    (merge, reweighting) = simulate(
      only: [],
      () => tasks.all(
        () => course.revise(course.ann, merging_at([0, 1], "5")),
        () => course.revise(course.bo, reweighting(1, 3)),
      ),
    )

    expect merge.status() == 201
    if reweighting.status() == 201 {
      course.expect_dispute(2, "3.00", `[{"by":"bo","points":3.00},{"by":"ann","points":5.00}]`)
      expect column(course.history("tia"), "results", "to") == "17.00"
    } else {
      expect_refusal(reweighting, 409, "replaced_item")
      course.expect_only_item(2, "5.00")
      expect column(course.history("tia"), "results", "to") == "17.00 15.00"
    }
  })
}

test "when two people undo a merge while a third edits its item, just one of them succeeds" {
  with_server(() => {
    course = Course()
    Course { path, ines, ann, bo } = course
    course.add_items([8, 3])
    _ = course.mark(ann, "sam", [0])
    _ = course.revise(bo, merging([0, 1]))
    (first, second, reweighting) = simulate(
      only: [],
      () => tasks.all(
        () => course.undo(bo, 3),
        () => course.undo(ines, 3),
        () => course.revise(ann, reweighting(2, 1)),
      ),
    )

    expect ines.get("{path}/rubric").int_at("version") == 4
    if reweighting.status() == 201 {
      for undo in [first, second] { expect_edited_since(undo, 4) }
      course.expect_scores([19])
    } else {
      expect_refusal(reweighting, 409, "replaced_item")
      expect_refusal(if first.status() == 201 { second } else { first }, 409, "already_undone")
      course.expect_scores([12])
    }
  })
}

test "when a write, its repeat and its author's removal come at once, it's done once at most" {
  with_server(() => {
    course = Course()
    Course { path, ines, ann, .. } = course
    grouping = ann.with_header("idempotency-key", "group")
      .new_request("POST", "{path}/edits", `{"type":"add_group","name":"Style"}`)
    (first, second, removal) = simulate(
      only: [],
      () => tasks.all(
        () => grouping.send(),
        () => grouping.send(),
        () => ines.delete("{path}/graders/ann"),
      ),
    )

    expect removal.status() == 204 and grouping.send().status() == 404
    answered = [first, second].filter(reply => reply.status() != 404)
    expect answered.all(reply => reply.int_at("version") == 1)
    expect ines.get("{path}/rubric").int_at("version") == min(answered.size, 1)
  })
}
