// Joining, logging in and out, and changing a password.
import json
import tasks
import server/scenarios { anonymous, as_user, wait }
import ../main { restart, with_server }
import ./helpers/course { Course }
import ./helpers/people { change_password, log_in, opens_account, sign_up }

with scenarios

test "nobody joins under an email address, which no instructor could add as a grader" {
  with_server(() => {
    form = "name=cy@example.edu&password=a+long+password"
    expect anonymous().post("/join", form, :form).status() == 400
    expect anonymous().post("/login", form, :form).status() == 401
  })
}

test "logging out ends that session, and no other" {
  with_server(() => {
    Course { path, ines, .. } = Course()
    other = as_user("ines").with_login(log_in("ines", "ines password"))
    expect ines.post("/logout", "").status() == 204
    for restarts in [false, true] {
      if restarts { restart() }
      expect ines.get(path).status() == 401
      expect other.get(path).text_at("title") == "Lists"
    }
  })
}

test "changing a password ends the account's earlier sessions, and keeps its roles" {
  with_server(() => {
    Course { path, ines, ann, .. } = Course()
    (leaked, new) = ("ines password", "another long password")
    earlier = [ines, as_user("ines").with_login(log_in("ines", leaked))]
    expect change_password(anonymous(), leaked, new).status() == 401
    guess = change_password(ines, "a wrong password", new)
    expect guess.status() == 403 and guess.text_at("error") == "bad_password"
    expect change_password(ines, leaked, "abc").status() == 400
    for person in earlier { expect person.get(path).status() == 200 }

    changed = change_password(ines, leaked, new)
    expect changed.status() == 200
    renewed = as_user("ines").with_login(changed, "token")
    for restarts in [false, true] {
      if restarts { restart() }

      for person in earlier { expect person.get(path).status() == 401 }
      expect renewed.get(path).text_at("your_role") == "instructor"
      expect log_in("ines", leaked).status() == 401 and log_in("ines", new).status() == 200
      expect ann.get(path).status() == 200
    }
  })
}

test "a new password is refused exactly if joining would refuse it" (drawn: Text) {
  name = "Inés Silva"
  odd: List<Text> = [
    "7 chars",
    "8 chars.",
    "password",
    "x".repeat(4_097),
    name,
    " INE\u{301}S silva",
  ]
  for tried in [drawn] + odd {
    with_server(() => {
      joining = json.object().put("name", name).put("password", tried).finish()
      due = anonymous().post("/join", joining).status()
      current = if due == 200 { copy tried } else { "{sign_up(name).name} password" }
      ines = as_user("ines").with_login(log_in(name, current))
      expect change_password(ines, current, tried).status() == due
      expect ines.get("/assignments").status() == if due == 200 { 401 } else { 200 }
      expect log_in(name, current).status() == 200
    })
  }
}

test "guesses at the old password are slowed, even from several sessions" {
  with_server(() => {
    sessions = [sign_up("ines"), as_user("ines").with_login(log_in("ines", "ines password"))]
    began = Clock.monotonic()
    for guess in 0..12 {
      refused = change_password(sessions[guess % 2], "guess {guess}", "another long password")
      expect refused.status() == if guess < 10 { 403 } else { 429 }
    }

    expect Clock.monotonic() - began >= 5 * 1.5s
    wait(30s)
    expect change_password(sessions[0], "ines password", "another long password").status() == 200
  })
}

test "when a password is changed twice and used at once, just one change's token is left" {
  with_server(() => {
    ines = sign_up("ines")
    thief = as_user("thief").with_login(log_in("ines", "ines password"))
    (hers, theirs, login) = simulate(
      only: [],
      () => tasks.all(
        () => change_password(ines, "ines password", "her new password"),
        () => change_password(thief, "ines password", "their new password"),
        () => log_in("ines", "ines password"),
      ),
    )

    expect (hers.status() == 200) != (theirs.status() == 200)
    for (change, password) in [(hers, "her new password"), (theirs, "their new password")] {
      expect opens_account(change) == (change.status() == 200)
      expect opens_account(log_in("ines", password)) == (change.status() == 200)
    }

    expect not opens_account(login)
    for earlier in [ines, thief] { expect earlier.get("/assignments").status() == 401 }
  })
}

test "whatever fails, a password and its sessions end together or not at all" {
  with_server(() => {
    ines = sign_up("ines")
    change = simulate(() => change_password(ines, "ines password", "her new password"))

    is_changed = opens_account(log_in("ines", "her new password"))
    if change.end is :status(200) { expect is_changed and opens_account(change) }
    expect opens_account(log_in("ines", "ines password")) == not is_changed
    expect ines.get("/assignments").status() == if is_changed { 401 } else { 200 }
  })
}
