// An assignment with its staff, and what they do with it.
import json
import server/scenarios { Reply, TestClient }
import /src/model { students }
import ./changes { undoing }
import ./people { sign_up }
import ./replies { column }

// An assignment at `path`. Ines is its instructor, and Ann and Bo are its graders.
pub data Course { path: Text, ines: TestClient, ann: TestClient, bo: TestClient }

// `prefix` begins each name, so that one server can have several courses.
pub fn Course.new(prefix: Str = "") -> Course {
  ines = sign_up("{prefix}ines")
  body = json.object().put("title", "{prefix}Lists").put("maximum", 20).finish()
  path = "/assignments/{ines.post("/assignments", body).text_at("id")}"
  course = Course { path, ines, ann: sign_up("{prefix}ann"), bo: sign_up("{prefix}bo") }
  for grader in [course.ann, course.bo] { expect course.add_grader(grader.name).status() == 201 }
  course
}

// Ann has added items at 8 and 3. Sam carries the first, Tia the second, and Uma both.
pub fn course_with_two_items() -> Course {
  course = Course()
  course.add_items([8, 3])
  _ = course.mark(course.ann, "sam", [0])
  _ = course.mark(course.ann, "tia", [1])
  _ = course.mark(course.ann, "uma", [0, 1])
  course.expect_scores([12, 17, 9])
  course
}

// Ann has added an item at 3, and Bo one at 8. Sam carries Bo's, and Tia Ann's.
pub fn course_with_rival_items() -> Course {
  course = Course()
  course.add_item(course.ann, 3)
  course.add_item(course.bo, 8)
  _ = course.mark(course.ann, "sam", [1])
  _ = course.mark(course.ann, "tia", [0])
  course.expect_scores([12, 17])
  course
}

pub fn Course.add_grader(self, name: Str) -> Reply {
  @ines.post("{@path}/graders", json.object().put("name", name).finish())
}

pub fn Course.revise(self, person: TestClient, change: Str) -> Reply {
  person.post("{@path}/edits", change)
}

pub fn Course.undo(self, person: TestClient, version: Int) -> Reply {
  @revise(person, undoing(version))
}

// On a new rubric, the items' ids count from 0.
pub fn Course.add_item(self, person: TestClient, points: Int) {
  item = json.object().put("type", "add_item").put("description", "Mistake").put("points", points)
  expect @revise(person, item.finish()).status() == 201
}

// Ann adds an item for each of these values.
pub fn Course.add_items(self, values: [Int]) {
  for points in values { @add_item(@ann, points) }
}

pub fn Course.mark(
  self,
  person: TestClient,
  student: Str,
  marks: [Int],
  revision: Int = 0,
) -> Reply {
  body = json.object().put("marks", marks).put("revision", revision).finish()
  person.put("{@path}/submissions/{student}", body)
}

pub fn Course.submission(self, student: Str) -> Reply { @ines.get("{@path}/submissions/{student}") }

pub fn Course.history(self, student: Str) -> Reply {
  @ines.get("{@path}/submissions/{student}/history")
}

pub fn Course.flagged(self) -> Text {
  column(@ines.get("{@path}/second-look"), "results", "student")
}

pub fn Course.disputed(self) -> Text { column(@ines.get("{@path}/disputes"), "items", "id") }

// The scores of Sam, Tia and Uma, or of the first few.
pub fn Course.expect_scores(self, scores: [Int]) {
  for at, score in scores {
    expect @submission(students[at]).text_at("score") == "{score}.00"
  }
}

// Expects this item to be the only one in dispute. `proposals` is in JSON.
pub fn Course.expect_dispute(self, item: Int, points: Str, proposals: Str) {
  disputes = @ines.get("{@path}/disputes")
  expect disputes.int_at("items.size") == 1 and disputes.int_at("items.0.id") == item
  expect disputes.text_at("items.0.points") == points
  expect disputes.json_at("items.0.proposals") == proposals
}

// Expects this to be the only current item, with Ann's value as its only proposal.
pub fn Course.expect_only_item(self, id: Int, points: Str) {
  shown = @ines.get("{@path}/rubric")
  expect column(shown, "items", "id") == "{id}" and shown.text_at("items.0.points") == points
  expect shown.json_at("items.0.proposals") == "[\{\"by\":\"ann\",\"points\":{points}}]"
  expect @disputed() == ""
}
