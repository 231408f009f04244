// What the scenario tests share: people, and an assignment for them to work on.
import json
import server/scenarios { Reply, TestClient, anonymous, as_user }

pub fn sign_up(name: Str) -> TestClient {
  as_user(name).with_login(anonymous().post("/join", "name={name}&password={name}+password", :form))
}

// An assignment at `path`. Ines is its instructor, and Ann and Bo are its graders.
pub data Course { path: Text, ines: TestClient, ann: TestClient, bo: TestClient }

// `prefix` begins each name, so that one server can have several courses.
pub fn Course.new(prefix: Str = "") -> Course {
  ines = sign_up("{prefix}ines")
  body = json.object().put("title", "{prefix}Lists").put("maximum", 20).finish()
  path = "/assignments/{ines.post("/assignments", body).text_at("id")}"
  course = Course { path, ines, ann: sign_up("{prefix}ann"), bo: sign_up("{prefix}bo") }
  for grader in [course.ann, course.bo] { expect course.add_grader(grader.name).status() == 201 }
  course
}

pub fn Course.add_grader(self, name: Str) -> Reply {
  @ines.post("{@path}/graders", json.object().put("name", name).finish())
}

pub fn Course.revise(self, person: TestClient, change: Str) -> Reply {
  person.post("{@path}/edits", change)
}

// On a new rubric, the items' ids count from 0.
pub fn Course.add_item(self, person: TestClient, points: Int) {
  item = json.object().put("type", "add_item").put("description", "Mistake").put("points", points)
  expect @revise(person, item.finish()).status() == 201
}

// Ann adds an item for each of these values.
pub fn Course.add_items(self, values: [Int]) {
  for points in values { @add_item(@ann, points) }
}

data Half is json.Json { description: Text, points: Int }

// Splits an item into halves with these values.
pub fn halving(item: Int, mild: Int = 1, grave: Int = 6) -> Text {
  parts = [Half { description: "Mild", points: mild }, Half { description: "Grave", points: grave }]
  json.object().put("type", "split").put("item", item).put("parts", parts).finish()
}

pub fn merging(items: [Int]) -> Text {
  json.object().put("type", "merge").put("items", items).put("description", "Merged").finish()
}

// `points` is in JSON, so that it can be malformed.
pub fn merging_at(items: [Int], points: Str) -> Text {
  "{merging(items).trim_suffix("}")},\"points\":{points}}"
}

pub fn undoing(version: Int) -> Text {
  json.object().put("type", "undo").put("edit", version).finish()
}

// The same edit, from someone who read this version of the rubric.
pub fn at_version(version: Int, change: Str) -> Text {
  "{change.trim_suffix("}")},\"version\":{version}}"
}

pub fn Course.mark(
  self,
  person: TestClient,
  student: Str,
  marks: [Int],
  revision: Int = 0,
) -> Reply {
  body = json.object().put("marks", marks).put("revision", revision).finish()
  person.put("{@path}/submissions/{student}", body)
}

pub fn Course.submission(self, student: Str) -> Reply { @ines.get("{@path}/submissions/{student}") }
