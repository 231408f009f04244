// Makes as many edits as an assignment may have on the built server, and goes past the limit.
import exec
import tasks
import ./course { check, Course, max_edits, new_item, rewording, start, undoing }

// Ten tasks race to make ten edits too many.
fn fill_edits(course: Course) {
  _ = course.revise(new_item)
  refusals = tasks.map_index(10, first => {
    var codes = List<Text>()
    for _ in 1 + first..max_edits + 10 by 10 {
      if course.try_to_revise(rewording) is some(code) { codes.push(code) }
    }

    codes
  })

  check(
    "only the edits past the limit are refused",
    refusals.flat_map(codes => copy codes) == List.filled(10, Text("too_many_edits")),
  )
}

fn check_edits_are_full(course: Course) {
  check("an edit is refused", course.try_to_revise(rewording) == "too_many_edits")
  check("so is an undo", course.try_to_revise(undoing(max_edits)) == "too_many_edits")
  stale = `{"type":"reword","item":0,"description":"Slip","version":0}`
  check("a stale version is refused first", course.try_to_revise(stale) == "stale_version")
  check("the edits stop at the limit", course.count("edits") == max_edits)
  check("a submission can still be marked", course.mark(0, [0]) is none)
}

fn main() {
  var server = start()
  course = Course.open("ines")
  fill_edits(course)

  _ = exec.stop(server, :kill, 0s)
  server = start()
  check_edits_are_full(course)
  check("another assignment has its own limit", Course.open("jo").try_to_revise(new_item) is none)
  check("the server stops cleanly", exec.stop(server, :term, 10s) is :exited(0))
}
