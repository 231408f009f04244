import server/saved_state
import ./model { Model, Person, Step, opening, tangled_steps }
import ./rubric { Rubric }
import ./state { Role, Seat }

fn viewer_named(state: State, name: Str) -> Viewer {
  access.writer_for(state, saved_state.fake_tx(name, Moment.epoch()), "lists")
}

// Makes the edits, and then asks for everyone's undo of each of them.
fn compare_refusals(steps: [Step]) {
  var plain = Model(), state = State {}
  state.rubrics.put("lists", Private("lists", Rubric(20)))
  for person in Person.all {
    role: Role = if person is :ines { :instructor } else { :grader }
    state.seats.put(("lists", person.name), Private("lists", Seat { name: person.name, role }))
  }

  for step in opening + steps {
    :revise(by, change) = plain.take_step(step) else continue
    _ = make_edit(
      edit state,
      viewer_named(state, by),
      json.decode<SentEdit>(change),
      Moment.epoch(),
    )
  }

  for version in 0..=plain.version + 1 {
    for person in Person.all {
      due = plain.undo_refusal(person.name, version)
      _ = undoing.reversal_for(state, viewer_named(state, person.name), version) catch refusal {
        expect due == refusal.code
        if due == "edited_since" and plain.latest_in_the_way(version) is some(latest) {
          expect refusal.reason.starts_with("Edit {latest} ")
        }

        continue
      }

      expect due is none
    }
  }
}

type Steps = List<Step> where it.size <= 60

test "an undo is refused just as the plain model says" (steps: Steps, seed: u64) {
  compare_refusals(steps)
  compare_refusals(tangled_steps(seed))
}
