// Which names a student may have, and how they're sent in a path.
import server/scenarios
import ../main { with_server }
import ../students { Student }
import ./helpers/course { Course }
import ./helpers/people { sign_up }
import ./helpers/replies { column, expect_refusal, expect_same_answer }

with scenarios

// The server refuses any path with a control character, or with a part that's `.` or `..`.
fn is_ambiguous_in_a_path(name: Str) -> Bool {
  name.bytes.any(byte => byte < ' ' or byte == 127)
    or name.split_in(ascii_set("/\\;")).any(part => part == "." or part == "..")
}

// The server puts this in place of a parameter that it can't read.
const unreadable = "\u{FFFD}"

type Padding = Int where 0 <= it <= 101

test "a student's number may have slashes" {
  with_server(() => {
    course = Course()
    course.add_items([4])
    expect course.mark(course.ann, "2027%2FCS%2F001", [0]).status() == 200
    expect course.submission("2027%2FCS%2F001").text_at("student") == "2027/CS/001"
  })
}

test "names that differ only in case are two students" {
  with_server(() => {
    course = Course()
    Course { path, ann, .. } = course
    _ = course.revise(ann, `{"type":"add_item","description":"Slip","points":2.25}`)
    _ = course.mark(ann, "Sam", [0])
    _ = course.mark(ann, "sam", [])

    listed = ann.get("{path}/submissions")
    expect column(listed, "results", "student") == "Sam sam"
    expect column(listed, "results", "score") == "17.75 20.00"
  })
}

test "a student's name can't be blank, too long or unreadable" {
  with_server(() => {
    course = Course()
    eve = sign_up("eve")
    for name in ["%20", "x".repeat(101)] {
      refused = course.mark(course.ann, name, [])
      expect_refusal(refused, 400, "bad_student")
      expect refused.text_at("message").contains("100 bytes")
      expect course.mark(eve, name, []).status() == 404
      expect course.ann.get("{course.path}/submissions/{name}").status() == 404
    }

    expect course.mark(course.ann, unreadable.percent_encode(), []).status() == 404
    expect course.mark(course.ann, "x".repeat(4_096), []).status() == 414
    expect course.mark(course.ann, "x".repeat(100), []).status() == 200
    expect course.ines.get("{course.path}/submissions").int_at("results.size") == 1
  })
}

test "staff are told if a name can't be a student's, and outsiders learn nothing" (
  text: Text,
  spaces: Padding,
) {
  name = " {text}{" ".repeat(spaces)}"
  if is_ambiguous_in_a_path(name) { return }  // The test below has these.

  with_server(() => {
    (course, eve) = (Course(), sign_up("eve"))
    student = name.percent_encode()
    if "{course.path}/submissions/{student}".size > 4_096 {
      for person in [course.ann, eve] { expect course.mark(person, student, []).status() == 414 }
      return
    }

    expect_same_answer(course.mark(eve, student, []), eve.get(course.path))
    marking = course.mark(course.ann, student, [])
    if name.is_blank() or name.size > 100 {
      expect_refusal(marking, 400, "bad_student")
      expect course.submission(student).status() == 404 and course.history(student).status() == 404
    } else {
      expect marking.text_at("student") == name
    }
  })
}

test "any student can be marked and found again, under exactly their name" (student: Student) {
  with_server(() => {
    course = Course()
    Course { path, ines, ann, .. } = course
    course.add_items([4])
    if is_ambiguous_in_a_path(student) {
      expect course.mark(ann, student.percent_encode(), [0]).text_at("error") == "odd_path"
      return
    }

    if student == unreadable { return }  // The test above has this one.

    // The longer name has to be a different submission, and not a way into the first one's history.
    var names: List<Student> = [student]
    if Student.of("{student}/history") is some(longer) { names.push(longer) }
    for name in names {
      expect course.mark(ann, name.percent_encode(), [0]).status() == 200
    }

    listed = ines.get("{path}/submissions")
    expect listed.int_at("results.size") == names.size
    for at, name in names {
      expect listed.text_at("results.{at}.student") == name
      expect course.submission(name.percent_encode()).text_at("student") == name
      expect course.history(name.percent_encode()).int_at("results.size") == 1
    }
  })
}
