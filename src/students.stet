// A student's name, and how it's read from a path. Routes take it as `:student*`, since a number
// such as 2027/CS/001 has slashes.
import error
import server/http
import ./refusing

// Whatever the course calls a student, such as a login or a number.
pub type Student = Text where not it.is_blank() and it.size <= 100

// A name that no student can have is a mistake in a marking, and in a lookup it just isn't found.
pub type Purpose = marking | lookup

pub fn student_named(segment: http.WithSlashes, purpose: Purpose) -> Student {
  Student.of(segment.text) else fail match purpose {
    :lookup => error.not_found()
    :marking => refusing.refusal(
      400,
      "A student's name may have up to 100 bytes of text, and can't be blank.",
      code: "bad_student",
    )
  }
}
