// Signing up, logging in and out, and changing a password. An account can't be renamed or deleted,
// so a name in a rubric or in a score's history always means the same person.
import json { Json }
import sha256
import unicode
import server/account { Password }
import server/http { Anyone, NoLimit, Request, Response, SignedIn }
import server/members
import server/saved_state { Tx }
import server/verbs { Verbs }
import ./refusing
import ./state { database, key_days, State }

pub fn add_routes(edit router: http.Router<Text>) {
  router.write("POST /logout", log_out)

  // These hash a password, so they get a longer time limit.
  router.with(members.slow, group => {
    group.write("POST /join", join)
    group.write("POST /login", log_in)
    group.write("POST /password", change_password)
  })
}

// server/members limits the rate of these two itself.
fn join(_: Anyone<NoLimit>, request: Request) -> Response {
  members.sign_up_and_log_in(request, members.login_in(request, "name"), database, (_, member) => {
    // We send no mail, so an address would stay unconfirmed, and couldn't be added as a grader.
    if member.unconfirmed {
      fail refusing.refusal(400, "Choose a name that isn't an email address.", code: "bad_name")
    }

    member.to_member().to_response()
  })
}

fn log_in(_: Anyone<NoLimit>, request: Request) -> Response {
  members.log_in_by_name(request, database)
}

fn log_out(caller: SignedIn<Text>, request: Request) -> Response {
  members.log_out(request, caller, database)
}

// The new one is a Text, since a Password can't be compared with a name.
data PasswordChange is Json { old_password: Password, new_password: Text }

// Ends all of the account's sessions, and answers as a login does, with a new one.
fn change_password(caller: SignedIn<Text>, request: Request, sent: PasswordChange) -> Response {
  new = Password(sent.new_password)
  key = request.header("idempotency-key")
  members.new_password(request, caller, sent.old_password, new, database, (draft, member) => {
    // server/members applies its other rules for passwords here, but this one only at joining.
    if unicode.name_key(sent.new_password) == unicode.name_key(member.name) {
      fail refusing.refusal(400, "The password can't be your name.", code: "bad_password")
    }

    if key is some(text) { use_password_key(edit draft.state, draft.tx, text) }
    member.to_response()
  })
}

// The store keeps the keys of our other writes, but not those of server/members.
fn use_password_key(edit state: State, tx: Tx, key: Str) {
  for (used, expires) in state.password_keys.all().under(tx.user_id).to_list() {
    if expires < tx.now { state.password_keys.remove(used) }
  }

  hash = sha256.sha256(key)
  if state.password_keys.has((tx.user_id, hash)) {
    fail refusing.refusal(
      409,
      "The password was already changed with this key.",
      code: "already_done",
    )
  }

  state.password_keys.insert((tx.user_id, hash), tx.now + key_days * 24h)
}
