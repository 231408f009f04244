import json
import ./model { Model, Person, Step, opening, students, tangled_steps }

type Steps = List<Step> where it.size <= 200

fn meanings(real: Rubric, mark: ItemId) -> List<Int> {
  id = real.translate(mark)
  :split(split) = real.items[id].fate else return [id]
  split.candidates.map(candidate => Int(candidate))
}

// Each edit's reversal, in the order that they were made.
type Reversals { all: List<Reversal?> = [] }

fn Reversals.apply(edit self, before: Rubric, by: Str, sent: Str) -> Rubric {
  change = json.decode<Edit>(sent)
  undone = if change is :undo(new) { copy @all[new.target - 1] } else { none }
  after = change.applied_to(before, by, "ines", undone)
  @all.push(change.reversal(before))
  after
}

fn compare_with_model(steps: List<Step>) {
  var plain = Model(), real = Rubric(20), given = Map<Text, List<ItemId>>(), past = Reversals {}
  for step in opening + steps {
    match plain.take_step(step) else continue {
      :revise(by, change) => real = past.apply(real, by, change)
      :overfill(change) =>
        expect json.decode<Edit>(change).applied_to(real, "ann", "ines") fails :too_many_groups
      :mark(student, marks) => given[student] = marks.map(id => ItemId(id))
    }

    for student, marks in given {
      assessment = real.assess(marks)
      expect assessment.score.units == plain.score(student) * 100
      expect assessment.needs_second_look() == plain.needs_second_look(student)
      expect assessment.carried.map(id => Int(id)) == plain.carried(student)
    }

    expect real.disputed().map(id => Int(id)) == plain.disputed()
    for id, item in real.items {
      expect item.price.points.units == plain.points(id) * 100
      expect item.price.proposals.map(each => (each.by, each.points.units / 100)).sorted()
        == plain.proposals(id)
      expect item.group.map(group => Int(group)) == plain.group(id)
      expect meanings(real, id) == plain.meanings(id)
    }
  }
}

test "a rubric agrees with the plain model" (steps: Steps) { compare_with_model(steps) }

test "they agree on tangles of merges, splits and undos" (seed: u64) {
  compare_with_model(tangled_steps(seed))
}

// Generated runs seldom take back a split that several people have valued.
test "they agree on every short run that ends by taking back a split" {
  (splitter, merger) = (each(Person.all), each(Person.all))
  between: List<Step> = [
    :reweight(:ines, 4, 1),
    :reweight(:ann, 4, 1),
    :reweight(:bo, 4, 1),
    :settle(4, 1),
    :settle_split(0, 1),
    :split(:ann, 4, 0, 0),
    :split(:bo, 0, 1, 1),
    :merge(:ann, 0, 4, 4),
    :merge(:bo, 1, 3, 3),
    :merge_at(:ines, 0, 4, 1),
  ]

  last: Step = each(:take_back(merger, 0), :take_back_at(merger, 0, 1), :take_back_at(merger, 0, 5))

  for first in between {
    for second in between {
      compare_with_model([:split(splitter, 1, 0, 6), first, second, last])
    }
  }
}

test "they agree when there are too many groups" {
  compare_with_model(List.filled(100, Step.add_group(0)))
}

test "no split moves a score, whatever came before" (steps: Steps) {
  var plain = Model(), real = Rubric(10_000), past = Reversals {}
  for step in opening + steps {
    :revise(by, change) = plain.take_step(step) else continue
    after = past.apply(real, by, change)
    if step is :split(..) {
      for stride in 1..=3 {
        marks = List.filled_by(real.items.size / stride, at => ItemId(at * stride))
        expect after.assess(marks).score == real.assess(marks).score
      }
    }

    real = after
  }
}

fn Rubric.revised(self, by: Str, change: Str) -> Rubric {
  json.decode<Edit>(change).applied_to(self, by, "ines")
}

const undo: Edit = :undo(Undoing { target: 1 })

test "an undo puts back a wording, a price, a group or a cap" {
  before = Rubric(20)
    .revised("ann", `{"type":"add_group","name":"Style","cap":4}`)
    .revised("ann", `{"type":"add_item","description":"Slip","points":3,"group":0}`)
    .revised("bo", `{"type":"reweight","item":0,"points":4}`)

  change = json.decode<Edit>(
    each(
      `{"type":"reword","item":0,"description":"Long lines"}`,
      `{"type":"reweight","item":0,"points":4}`,
      `{"type":"settle","item":0,"points":5}`,
      `{"type":"regroup","item":0}`,
      `{"type":"set_cap","group":0}`,
    )
  )

  after = change.applied_to(before, "ann", "ines")
  expect after != before
  expect undo.applied_to(after, "ines", "ines", change.reversal(before)) == before
}

expect json.decode<Edit>(`{"type":"undo","edit":1}`) == undo

test "whatever came before, an edit that's undone at once leaves the old items as they were" (
  seed: u64,
) {
  var plain = Model(), real = Rubric(20), past = Reversals {}
  for step in opening + tangled_steps(seed) {
    :revise(by, change) = plain.take_step(step) else continue
    after = past.apply(real, by, change)
    if past.all[plain.version - 1] is some(reversal) {
      restored = undo.applied_to(after, by, "ines", reversal)
      expect restored.items[..real.items.size] == real.items
      expect restored.items[real.items.size..].all(item => item.fate is not :current)
      expect restored.disputed() == real.disputed()
    }

    real = after
  }
}

fn Rubric.proposals_by_other_than(self, person: Str) -> Set<(Text, Int)> {
  standing =
    @items.filter(item => item.fate is not :merged(_)).flat_map(item => copy item.price.proposals)
  Set.of(
    standing.filter(value => value.by != person).map(value => (copy value.by, value.points.units))
  )
}

test "an undo loses no proposal but its author's, whatever came in between" (seed: u64) {
  var plain = Model(), real = Rubric(20), past = Reversals {}
  for step in opening + tangled_steps(seed) {
    :revise(author, change) = plain.take_step(step) else continue
    after = past.apply(real, author, change)
    if step is :undo(_) {
      expect after.proposals_by_other_than(author).has_all(real.proposals_by_other_than(author))
    }

    real = after
  }
}
