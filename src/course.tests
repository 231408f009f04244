// What the scenario tests share: people, and an assignment for them to work on.
import json
import server/scenarios { Reply, TestClient, anonymous, as_user }

pub fn sign_up(name: Str) -> TestClient {
  as_user(name).with_login(anonymous().post("/join", "name={name}&password={name}+password", :form))
}

// An assignment at `path`. Ines is its instructor, and Ann and Bo are its graders.
pub data Course { path: Text, ines: TestClient, ann: TestClient, bo: TestClient }

// `prefix` begins each name, so that one server can have several courses.
pub fn Course.new(prefix: Str = "") -> Course {
  ines = sign_up("{prefix}ines")
  body = json.object().put("title", "{prefix}Lists").finish()
  path = "/assignments/{ines.post("/assignments", body).text_at("id")}"
  course = Course { path, ines, ann: sign_up("{prefix}ann"), bo: sign_up("{prefix}bo") }
  for grader in [course.ann, course.bo] { expect course.add_grader(grader.name).status() == 201 }
  course
}

pub fn Course.add_grader(self, name: Str) -> Reply {
  @ines.post("{@path}/graders", json.object().put("name", name).finish())
}
