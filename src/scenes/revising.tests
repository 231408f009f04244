// Making edits to a rubric, and the version that an edit may carry.
import server/scenarios
import ../main { with_server }
import ./helpers/changes { at_version, every_kind_of_edit, halving, merging, reweighting, settling }
import ./helpers/course { Course }
import ./helpers/replies { expect_refusal }

with scenarios

test "graders revise one rubric" {
  with_server(() => {
    course = Course()
    Course { path, ann, bo, .. } = course
    course.add_items([2, 2, 4])
    expect course.revise(bo, `{"type":"add_group","name":"Style"}`).int_at("new_group") == 0
    for change in [
      `{"type":"set_cap","group":0,"cap":2.5}`,
      `{"type":"regroup","item":2,"group":0}`,
      `{"type":"merge","items":[0,1],"description":"Of by one"}`,
      `{"type":"reword","item":3,"description":"Off by one"}`,
    ] {
      expect course.revise(bo, change).status() == 201
    }

    expect course.revise(ann, halving(2)).json_at("new_items") == "[4,5]"

    shown = bo.get("{path}/rubric")
    expect shown.int_at("version") == 9
    expect shown.text_at("groups.0.cap") == "2.50"
    expect shown.int_at("items.size") == 3
    expect shown.text_at("items.0.description") == "Off by one"
    expect shown.int_at("items.2.group") == 0
    expect shown.int_at("replaced.1.merged_into") == 3
    expect shown.json_at("replaced.2.candidates") == "[4,5]"
  })
}

test "an edit that's refused changes nothing" {
  with_server(() => {
    course = Course()
    course.add_items([2, 2])
    _ = course.revise(course.ann, halving(0))
    before = course.ann.get("{course.path}/rubric").body

    for (change, status) in [
      (`{"type":"reweight","item":1,"points":-1}`, 400),
      (`{"type":"reweight","item":1,"points":0.001}`, 400),
      (`{"type":"reweight","item":1,"points":10000.01}`, 400),
      (`{"type":"reweight","item":-1,"points":1}`, 400),
      (`{"type":"reweight","item":4,"points":1}`, 400),
      (`{"type":"regroup","item":1,"group":0}`, 400),
      (`{"type":"delete","item":1}`, 400),
      (merging([1, 0]), 409),
    ] {
      expect course.revise(course.bo, change).status() == status
    }

    expect_refusal(course.revise(course.bo, halving(0)), 409, "replaced_item")
    expect course.ann.get("{course.path}/rubric").body == before
  })
}

test "a cap isn't replaced by someone who read an older version" {
  with_server(() => {
    course = Course()
    Course { path, ines, ann, bo } = course
    added = course.revise(ann, `{"type":"add_group","name":"Style","cap":4,"version":0}`)
    expect added.status() == 201 and added.int_at("version") == 1
    expect added.json_at("change") == `{"type":"add_group","name":"Style","cap":4.00}`
    expect course.mark(ann, "sam", []).status() == 200
    expect course.revise(ann, `{"type":"set_cap","group":0,"cap":2,"version":1}`).status() == 201

    raising = `{"type":"set_cap","group":0,"cap":6}`
    for version in [1, 9] {
      refused = course.revise(bo, at_version(version, raising))
      expect_refusal(refused, 409, "stale_version")
      expect refused.text_at("message").contains("Read the rubric again.")
    }

    expect course.revise(bo, at_version(-1, raising)).status() == 400
    expect bo.get("{path}/rubric").text_at("groups.0.cap") == "2.00"
    expect ines.get("{path}/edits").int_at("results.size") == 2

    expect course.revise(bo, at_version(2, raising)).status() == 201
    expect bo.get("{path}/rubric").text_at("groups.0.cap") == "6.00"
  })
}

test "a settlement doesn't end a proposal that came after the version that it names" {
  with_server(() => {
    course = Course()
    Course { path, ines, ann, bo } = course
    course.add_item(ann, 3)
    _ = course.revise(bo, reweighting(0, 4))
    expect ines.get("{path}/disputes").int_at("version") == 2
    _ = course.revise(ann, reweighting(0, 1))

    settlement = `{"type":"settle","item":0,"points":4,"version":2}`
    expect_refusal(course.revise(ines, settlement), 409, "stale_version")
    course.expect_dispute(0, "3.00", `[{"by":"bo","points":4.00},{"by":"ann","points":1.00}]`)
    expect course.revise(bo, settlement).status() == 403
  })
}

test "an edit that's repeated with its key gets its first answer, though its version is now stale" {
  with_server(() => {
    course = Course()
    course.add_items([3, 3])
    merge = at_version(2, merging([0, 1]))
    with_key = course.ann.with_header("idempotency-key", "merge")
    first = course.revise(with_key, merge)
    expect first.status() == 201 and first.int_at("version") == 3

    again = course.revise(with_key, merge)
    expect again.status() == 201 and again.body == first.body
    expect course.ines.get("{course.path}/edits").int_at("results.size") == 3

    expect_refusal(course.revise(course.ann, merge), 409, "stale_version")
  })
}

test "every kind of edit is made on its own version, and on no other" {
  with_server(() => {
    course = Course()
    Course { path, ines, ann, .. } = course
    course.add_items([2, 2, 2, 2, 2])
    _ = course.mark(ann, "sam", [0, 1, 2, 3, 4])
    shown = ["{path}/rubric", "{path}/edits", "{path}/submissions/sam/history"]
    for made, change in every_kind_of_edit() {
      current = 5 + made
      before = shown.map(page => copy ines.get(page).body)
      for version in [0, current - 1, current + 1, Int.max_value()] {
        expect_refusal(course.revise(ines, at_version(version, change)), 409, "stale_version")
      }

      expect shown.map(page => copy ines.get(page).body) == before
      accepted = course.revise(ines, at_version(current, change))
      expect accepted.int_at("version") == current + 1
      expect not accepted.json_at("change").contains("version")
    }
  })
}

test "a stale version is refused after a bad body or caller, and before anything else" {
  with_server(() => {
    (course, other) = (Course(), Course("other"))
    course.add_items([2, 2])
    settlement = at_version(0, settling(0, 1))
    expect course.revise(other.ines, settlement).status() == 404
    expect course.revise(course.ann, settlement).status() == 403
    expect course.revise(course.ann, at_version(0, `{"type":"reweight","item":0}`)).status() == 400
    expect course.revise(course.ann, `{"type":"add_group","name":"Style","verison":0}`).status()
      == 400
    for version in ["-1", "1.5", `"2"`, "null", "true", "[2]"] {
      change = "\{\"type\":\"add_group\",\"name\":\"Style\",\"version\":{version}}"
      expect course.revise(course.ann, change).status() == 400
    }

    for (change, code) in [
      (merging([0, 9]), "unknown_item"),
      (merging([0, 0]), "too_few_items"),
      (`{"type":"set_cap","group":0,"cap":null}`, "unknown_group"),
      (`{"type":"split","item":0,"parts":[]}`, "too_few_parts"),
    ] {
      expect_refusal(course.revise(course.ann, at_version(1, change)), 409, "stale_version")
      expect_refusal(course.revise(course.ann, at_version(2, change)), 400, code)
    }
  })
}
