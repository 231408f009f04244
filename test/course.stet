// What the scripts share: the built server, and an instructor's assignment on it.
import exec
import json { Json }
import settings
import tasks
import web

pub const max_submissions = 5_000
pub const max_edits = 10_000
pub const max_entries = 1_000_000

pub const new_item = `{"type":"add_item","description":"Slip","points":0}`
pub const rewording = `{"type":"reword","item":0,"description":"Another slip"}`

pub fn undoing(version: Int) -> Text {
  json.object().put("type", "undo").put("edit", version).finish()
}

// Starts the server, and waits until it says that it's ready.
pub fn start() -> exec.Child {
  program = settings.program("PROGRAM") else panic("PROGRAM isn't set")
  options = exec.Start { output: :pipe, error: :discard, overrides: exec.any_environment() }
  :started(server) = exec.start(program, options) else panic("the server didn't start")
  if Exec.stream(server, :output)?.next() is none { panic("the server didn't start") }
  server
}

pub fn check(what: Literal, holds: Bool) {
  if not holds { panic("it isn't true that {what}") }
}

data Login is Json { name: Text, password: Text }

pub data Course { api: web.Client, id: Text }

pub fn Course.open(instructor: Str) -> Course {
  url = settings.url("URL") else panic("URL isn't set")
  var api = web.Client { site: web.site(url), timeout: 60s }
  login = Login { name: instructor, password: "a long password" }
  token = api.post_json<json.Tree>("/join", json.encode(login)).at("token").text()
  api.auth = web.bearer_from_secret(token, url)
  created = api.post_json<json.Tree>("/assignments", `{"title":"Lists","maximum":10000}`)
  Course { api, id: created.at("id").text() }
}

pub fn Course.get(self, path: Url) -> json.Tree { @api.get_json<json.Tree>(path) }

// Returns how many scores the edit changed.
pub fn Course.revise(self, change: Str) -> Int {
  @api.post_json<json.Tree>("/assignments/{@id}/edits", change).at("scores_changed").int()
}

table limit_behind(code: Str) -> Int? {
  "too_many_submissions" => max_submissions
  "too_many_edits"       => max_edits
  "history_is_full"      => max_entries
  else                   => none
}

// Returns the code of the 409 that refuses this write, or none if it's accepted.
fn Course.conflict(self, method: Literal, path: Url, body: Str) -> Text? {
  :response(response) =
    @api.send(path, web.Request { method, body: :json(body) }) else panic("no response")
  if response.status is 200 | 201 { return none }
  check("a write is accepted or gets 409", response.status == 409)
  refusal = json.parse(response.body)
  (code, message) = (refusal.at("error").text(), refusal.at("message").text())
  check("a refusal has a sentence", message.ends_with("."))
  if limit_behind(code) is some(limit) {
    check("a refusal gives its limit", message.contains(" {limit} "))
  }

  code
}

pub fn Course.try_to_revise(self, change: Str) -> Text? {
  @conflict("POST", "/assignments/{@id}/edits", change)
}

pub fn Course.mark(self, student: Int, marks: [Int], revision: Int = 0) -> Text? {
  body = json.object().put("marks", marks).put("revision", revision).finish()
  @conflict("PUT", "/assignments/{@id}/submissions/{student}", body)
}

// Gives these marks to as many students as an assignment may have, numbering them from 0.
pub fn Course.mark_all(self, marks: [Int]) {
  _ = tasks.map_index(10, first => {
    for student in first..max_submissions by 10 {
      check("a submission is marked", @mark(student, marks) is none)
    }
  })
}

pub fn Course.count(self, list: Str) -> Int {
  var count = 0, from = ""
  loop {
    page = @get("/assignments/{@id}/{list}?limit=500&from={from}")
    count += page.at("results").items().count()
    from = page.at("next").opt_text() else return count
  }
}
