// Accounts and their sessions.
import json
import server/scenarios { Reply, TestClient, anonymous, as_user }

pub fn sign_up(name: Str) -> TestClient {
  as_user(name).with_login(anonymous().post("/join", "name={name}&password={name}+password", :form))
}

pub fn log_in(name: Str, password: Str) -> Reply {
  anonymous().post("/login", json.object().put("name", name).put("password", password).finish())
}

pub fn change_password(person: TestClient, from: Str, to: Str) -> Reply {
  person.post("/password", json.object().put("old_password", from).put("new_password", to).finish())
}

pub fn opens_account(login: Reply) -> Bool {
  login.end is :status(200)
    and as_user("holder").with_login(login, "token").get("/assignments").status() == 200
}
