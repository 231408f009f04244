// Runs the built server on the largest assignment that the limits allow, with the rubric that's
// slowest to score, and then kills it to see that everything is on the disk.
import exec
import json { Json }
import settings
import tasks
import web

const items = 500
const submissions = 5_000

// Each split divides a half of the one before, so every split item has many candidates.
const chained_splits = 165

data Login is Json { name: Text, password: Text }
data Part is Json { description: Text, points: Int }

// Starts the server, and waits until it says that it's ready.
fn start() -> exec.Child {
  program = settings.program("PROGRAM") else panic("PROGRAM isn't set")
  options = exec.Start { output: :pipe, error: :discard, overrides: exec.any_environment() }
  :started(server) = exec.start(program, options) else panic("the server didn't start")
  if Exec.stream(server, :output)?.next() is none { panic("the server didn't start") }
  server
}

fn check(what: Literal, holds: Bool) {
  if not holds { panic("it isn't true that {what}") }
}

type Course { api: web.Client, id: Text }

fn Course.open(url: Url) -> Course {
  var api = web.Client { site: web.site(url), timeout: 60s }
  login = Login { name: "ines", password: "a long password" }
  token = api.post_json<json.Tree>("/join", json.encode(login)).at("token").text()
  api.auth = web.bearer_from_secret(token, url)
  created = api.post_json<json.Tree>("/assignments", `{"title":"Lists","maximum":10000}`)
  Course { api, id: created.at("id").text() }
}

// Returns how many scores the edit changed.
fn Course.revise(self, change: Str) -> Int {
  @api.post_json<json.Tree>("/assignments/{@id}/edits", change).at("scores_changed").int()
}

fn Course.split(self, item: Int, count: Int, description: Str) {
  parts = List.filled(count, Part { description, points: 1 })
  _ = @revise(json.object().put("type", "split").put("item", item).put("parts", parts).finish())
}

// Leaves room for one more item. Item 0 is in group 0, and is never split.
fn Course.fill_rubric(self) {
  longest = "a".repeat(500)
  for _ in 0..100 {
    _ = @revise(json.object().put("type", "add_group").put("name", longest).finish())
  }

  _ = @revise(`{"type":"add_item","description":"Kept","points":1,"group":0}`)
  _ = @revise(`{"type":"add_item","description":"Split","points":1}`)
  for at in 0..chained_splits { @split(2 * at + 1, 2, longest) }

  used = 2 + 2 * chained_splits
  @split(used - 1, items - 1 - used, "Part")
}

fn Course.mark(self, student: Int) -> Int {
  body = json.object().put("marks", List.filled_by(items - 1, id => id)).finish()
  request = web.Request { method: "PUT", body: :json(body) }
  @api.send("/assignments/{@id}/submissions/{student}", request).status() else panic("no response")
}

fn Course.count(self, list: Str) -> Int {
  var count = 0, from = ""
  loop {
    page = @api.get_json<json.Tree>("/assignments/{@id}/{list}?limit=500&from={from}")
    count += page.at("results").items().count()
    from = page.at("next").opt_text() else return count
  }
}

fn main() {
  var server = start()
  course = Course.open(settings.url("URL") else panic("URL isn't set"))
  course.fill_rubric()
  _ = tasks.map_index(10, first => {
    for student in first..submissions by 10 {
      check("a submission is marked", course.mark(student) == 200)
    }
  })

  check("one submission too many is refused", course.mark(submissions) == 409)

  check(
    "a reweighting moves every score",
    course.revise(`{"type":"reweight","item":0,"points":2}`) == submissions,
  )
  _ = course.revise(`{"type":"merge","items":[0,2],"description":"Merged"}`)

  _ = exec.stop(server, :kill, 0s)
  server = start()
  page = course.api.get_json<json.Tree>("/assignments/{course.id}/second-look?limit=500")
  check("the flags are kept", page.at("results").item(0).at("needs_second_look").bool())
  check("every edit is kept", course.count("edits") == 100 + 2 + chained_splits + 1 + 2)
  check("the server stops cleanly", exec.stop(server, :term, 10s) is :exited(0))
}
