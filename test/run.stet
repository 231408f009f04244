// Runs the built server on the largest assignment that the limits allow, with the rubric that's
// slowest to score, and then kills it to see that everything is on the disk.
import exec
import json { Json }
import ./course { check, Course, max_submissions, start, undoing }

const items = 500

// Each split divides a half of the one before, so every split item has many candidates.
const chained_splits = 165

data Part is Json { description: Text, points: Int }

fn split(course: Course, item: Int, count: Int, description: Str) {
  parts = List.filled(count, Part { description, points: 1 })
  _ = course.revise(
    json.object().put("type", "split").put("item", item).put("parts", parts).finish()
  )
}

// Leaves room for one more item. Item 0 is in group 0, and is never split.
fn fill_rubric(course: Course) {
  longest = "a".repeat(500)
  for _ in 0..100 {
    _ = course.revise(json.object().put("type", "add_group").put("name", longest).finish())
  }

  _ = course.revise(`{"type":"add_item","description":"Kept","points":1,"group":0}`)
  _ = course.revise(`{"type":"add_item","description":"Split","points":1}`)
  for at in 0..chained_splits { split(course, 2 * at + 1, 2, longest) }

  used = 2 + 2 * chained_splits
  split(course, used - 1, items - 1 - used, "Part")
}

fn largest_course(instructor: Str) -> Course {
  course = Course.open(instructor)
  fill_rubric(course)
  course.mark_all(List.filled_by(items - 1, id => id))
  course
}

// A full rubric has room for one merge, so this needs an assignment of its own.
fn merge_every_item_at_the_most_points() {
  course = largest_course("jo")
  current = course.get("/assignments/{course.id}/rubric")
    .at("items")
    .items()
    .map(item => item.at("id").int())
  merge = json.object()
    .put("type", "merge")
    .put("items", current)
    .put("description", "Everything")
    .put("points", 10_000)
  check("a merge with points moves every score", course.revise(merge.finish()) == max_submissions)
  check(
    "a score is then zero",
    course.get("/assignments/{course.id}/submissions/0").at("score").float() == 0.0,
  )
  check("that merge is undone", course.revise(undoing(course.count("edits"))) == max_submissions)
}

fn main() {
  var server = start()
  merge_every_item_at_the_most_points()

  course = largest_course("ines")
  check(
    "one submission too many is refused",
    course.mark(max_submissions, []) == "too_many_submissions",
  )

  check(
    "a reweighting moves every score",
    course.revise(`{"type":"reweight","item":0,"points":2}`) == max_submissions,
  )
  _ = course.revise(`{"type":"merge","items":[0,2],"description":"Merged"}`)

  _ = exec.stop(server, :kill, 0s)
  server = start()
  page = course.get("/assignments/{course.id}/second-look?limit=500")
  check("the flags are kept", page.at("results").item(0).at("needs_second_look").bool())
  merge = 100 + 2 + chained_splits + 1 + 2
  check("every edit is kept", course.count("edits") == merge)

  check("a full rubric's merge is undone", course.revise(undoing(merge)) == max_submissions)
  check("the reweighting is undone", course.revise(undoing(merge - 1)) == max_submissions)
  check("the largest split is undone", course.revise(undoing(merge - 2)) == max_submissions)
  check("the server stops cleanly", exec.stop(server, :term, 10s) is :exited(0))
}
