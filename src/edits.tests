import json
import ./model { Model, Person, Step, opening, students }

type Steps = List<Step> where it.size <= 200

fn meanings(real: Rubric, mark: ItemId) -> List<Int> {
  id = real.translate(mark)
  :split(split) = real.items[id].fate else return [id]
  split.candidates.map(candidate => Int(candidate)).sorted()
}

fn compare_with_model(steps: List<Step>) {
  var plain = Model(), real = Rubric(20), given = Map<Text, List<ItemId>>()
  for step in opening + steps {
    match plain.take_step(step) else continue {
      :revise(by, change) => real = json.decode<Edit>(change).applied_to(real, by, "ines")
      :overfill(change) =>
        expect json.decode<Edit>(change).applied_to(real, "ann", "ines") fails :too_many_groups
      :mark(student, marks) => given[student] = marks.map(id => ItemId(id))
    }

    for student, marks in given {
      assessment = real.assess(marks)
      expect assessment.score.units == plain.score(student) * 100
      expect assessment.needs_second_look() == plain.needs_second_look(student)
      expect assessment.carried.map(id => Int(id)) == plain.carried(student)
    }

    expect real.disputed().map(id => Int(id)) == plain.disputed()
    for id, item in real.items {
      expect item.price.points.units == plain.points(id) * 100
      expect item.price.proposals.map(each => (each.by, each.points.units / 100)).sorted()
        == plain.proposals(id)
      expect item.group.map(group => Int(group)) == plain.group(id)
      expect meanings(real, id) == plain.meanings(id)
    }
  }
}

test "a rubric agrees with the plain model" (steps: Steps) { compare_with_model(steps) }

// Generated runs seldom take back a split that several people have valued.
test "they agree on every short run that ends by taking back a split" {
  (splitter, merger) = (each(Person.all), each(Person.all))
  between: List<Step> = [
    :reweight(:ines, 4, 1),
    :reweight(:ann, 4, 1),
    :reweight(:bo, 4, 1),
    :settle(4, 1),
    :settle_split(0, 1),
    :split(:ann, 4, 0, 0),
    :split(:bo, 0, 1, 1),
    :merge(:ann, 0, 4, 4),
    :merge(:bo, 1, 3, 3),
  ]

  for first in between {
    for second in between {
      compare_with_model([:split(splitter, 1, 0, 6), first, second, :take_back(merger, 0)])
    }
  }
}

test "they agree when there are too many groups" {
  compare_with_model(List.filled(100, Step.add_group(0)))
}

test "no split moves a score, whatever came before" (steps: Steps) {
  var plain = Model(), real = Rubric(10_000)
  for step in opening + steps {
    :revise(by, change) = plain.take_step(step) else continue
    after = json.decode<Edit>(change).applied_to(real, by, "ines")
    if step is :split(..) {
      for stride in 1..=3 {
        marks = List.filled_by(real.items.size / stride, at => ItemId(at * stride))
        expect after.assess(marks).score == real.assess(marks).score
      }
    }

    real = after
  }
}

fn Rubric.revised(self, by: Str, change: Str) -> Rubric {
  json.decode<Edit>(change).applied_to(self, by, "ines")
}

const undo: Edit = :undo(Undoing { target: 1 })

test "an undo puts back a wording, a price, a group or a cap" {
  before = Rubric(20)
    .revised("ann", `{"type":"add_group","name":"Style","cap":4}`)
    .revised("ann", `{"type":"add_item","description":"Slip","points":3,"group":0}`)
    .revised("bo", `{"type":"reweight","item":0,"points":4}`)

  change = json.decode<Edit>(
    each(
      `{"type":"reword","item":0,"description":"Long lines"}`,
      `{"type":"reweight","item":0,"points":4}`,
      `{"type":"settle","item":0,"points":5}`,
      `{"type":"regroup","item":0}`,
      `{"type":"set_cap","group":0}`,
    )
  )

  after = change.applied_to(before, "ann", "ines")
  expect after != before
  expect undo.applied_to(after, "ines", "ines", change.reversal(before)) == before
}

expect json.decode<Edit>(`{"type":"undo","edit":1}`) == undo
