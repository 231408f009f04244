// Reading the server's replies, and what to expect of them.
import server/scenarios { Reply }

// One field of each of a list's entries, as in "0 1 3".
pub fn column(reply: Reply, list: Str, field: Str) -> Text {
  List.filled_by(reply.int_at("{list}.size"), at => reply.text_at("{list}.{at}.{field}")).join(" ")
}

pub fn expect_refusal(reply: Reply, status: Int, code: Str) {
  expect reply.status() == status and reply.text_at("error") == code
  expect reply.text_at("message").ends_with(".")
}

pub fn expect_limit(reply: Reply, code: Str, limit: Int) {
  expect_refusal(reply, 409, code)
  expect reply.text_at("message").contains(" {limit} ")
}

pub fn expect_edited_since(reply: Reply, version: Int) {
  expect_refusal(reply, 409, "edited_since")
  expect reply.text_at("message").starts_with("Edit {version} ")
}

pub fn expect_same_answer(again: Reply, first: Reply) {
  expect (again.status(), again.body) == (first.status(), first.body)
}
