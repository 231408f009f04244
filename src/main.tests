// These tests run the real server on a simulated network, disk and clock.
import server/scenarios { TestClient, anonymous, as_user }

fn with_server(scene: fn()) { scenarios.run(main, scene) }

fn sign_up(name: Str) -> TestClient {
  as_user(name).with_login(anonymous().post("/join", "name={name}&password={name}+password", :form))
}

test "anyone who is signed in can create an assignment" with scenarios {
  with_server(() => {
    expect anonymous().post("/assignments", `{"title":"Lists"}`).status() == 401

    ines = sign_up("ines")
    expect ines.post("/assignments", `{"title":" "}`).status() == 400
    expect ines.post("/assignments", `{"title":"Lists"}`).text_at("title") == "Lists"
  })
}
