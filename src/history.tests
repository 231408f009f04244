import server/saved_state
import ./state { Seat }

fn instructor_of(edit state: State, id: Str) -> Viewer {
  state.seats.put((id, "ines"), Private(id, Seat { name: "ines", role: :instructor }))
  access.writer_for(state, saved_state.fake_tx("ines", Moment.epoch()), id)
}

// slow/longest_history.stet tries the real limit, on the built server.
test "a history stops at its limit, which its students share and other assignments don't" {
  var state = State {}
  (lists, other) = (instructor_of(edit state, "lists"), instructor_of(edit state, "lists2"))
  change = ScoreChange { from: 20, to: 18, cause: :edited }
  for student in ["sam", "tia"] { record(edit state, lists, student, 1, change, limit: 2) }
  expect record(edit state, lists, "uma", 1, change, limit: 2) fails error.Error {
    status: 409,
    reason: "An assignment may have at most 2 entries in its students' histories.",
    ..,
  }

  expect state.score_changes.size() == 2
  expect record(edit state, other, "uma", 1, change, limit: 2) succeeds
}
