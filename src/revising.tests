import error
import server/saved_state
import ./model { Model, Person, Step, opening, tangled_steps }
import ./rubric { Rubric }
import ./state { Role, Seat }

fn viewer_named(state: State, name: Str) -> Viewer {
  access.writer_for(state, saved_state.fake_tx(name, Moment.epoch()), "lists")
}

fn new_assignment() -> State {
  var state = State {}
  state.rubrics.put("lists", Private("lists", Rubric(20)))
  for person in Person.all {
    role: Role = if person is :ines { :instructor } else { :grader }
    state.seats.put(("lists", person.name), Private("lists", Seat { name: person.name, role }))
  }

  state
}

fn send(edit state: State, by: Str, change: Str) {
  _ = make_edit(edit state, viewer_named(state, by), json.decode<SentEdit>(change), Moment.epoch())
}

// Makes the edits, and then asks for everyone's undo of each of them.
fn compare_refusals(steps: [Step]) {
  var plain = Model(), state = new_assignment()
  for step in opening + steps {
    :revise(by, change) = plain.take_step(step) else continue
    send(edit state, by, change)
  }

  for version in 0..=plain.version + 1 {
    for person in Person.all {
      due = plain.undo_refusal(person.name, version)
      _ = undoing.reversal_for(state, viewer_named(state, person.name), version) catch refusal {
        expect due == refusal.code
        if due == "edited_since" and plain.latest_in_the_way(version) is some(latest) {
          expect refusal.reason.starts_with("Edit {latest} ")
        }

        continue
      }

      expect due is none
    }
  }
}

type Steps = List<Step> where it.size <= 60

test "an undo is refused just as the plain model says" (steps: Steps, seed: u64) {
  compare_refusals(steps)
  compare_refusals(tangled_steps(seed))
}

test "an edit that was stored with no reversal can't be undone, but a later one can" {
  var state = new_assignment()
  send(edit state, "ann", `{"type":"add_item","description":"Slip","points":3}`)
  send(edit state, "ann", `{"type":"reweight","item":0,"points":4}`)
  ann = viewer_named(state, "ann")
  older = EditRecord { ..ann.edit_record(state, 2), reversal: none }
  state.edits.put(("lists", 2), Private("lists", older))
  before = ann.rubric(state)

  send(edit state, "ann", `{"type":"reweight","item":0,"points":5}`)
  expect send(edit state, "ann", `{"type":"undo","edit":2}`) fails error.Error {
    code: "cannot_undo",
    ..,
  }

  send(edit state, "ann", `{"type":"undo","edit":3}`)
  expect ann.rubric(state) == before
}

test "a rewording is in the way of an earlier edit to its item, until it's undone" {
  var state = new_assignment()
  send(edit state, "ann", `{"type":"add_item","description":"Slip","points":3}`)
  send(edit state, "ann", `{"type":"reweight","item":0,"points":4}`)
  send(edit state, "bo", `{"type":"reword","item":0,"description":"Blunder"}`)
  expect send(edit state, "ann", `{"type":"undo","edit":2}`) fails error.Error {
    code: "edited_since",
    ..,
  }

  send(edit state, "bo", `{"type":"undo","edit":3}`)
  expect send(edit state, "ann", `{"type":"undo","edit":2}`) succeeds
}
