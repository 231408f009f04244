import json
import ./model { Model, Person, Step, opening, tangled_steps }

type Steps = List<Step> where it.size <= 200

const undo: Edit = :undo(Undoing { target: 1 })

fn Rubric.revised(self, by: Str, change: Str) -> Rubric {
  json.decode<Edit>(change).applied_to(self, by, "ines")
}

fn Rubric.proposals_by_other_than(self, person: Str) -> Set<(Text, Int)> {
  standing =
    @items.filter(item => item.fate is not :merged(_)).flat_map(item => copy item.price.proposals)
  Set.of(
    standing.filter(value => value.by != person).map(value => (copy value.by, value.points.units))
  )
}

fn meanings(real: Rubric, mark: ItemId) -> List<Int> {
  id = real.translate(mark)
  :split(split) = real.items[id].fate else return [id]
  split.candidates.map(candidate => Int(candidate))
}

// The plain model and a real rubric, which take the same steps.
type Replay {
  plain: Model = Model(),
  real: Rubric,
  marks: Map<Text, List<ItemId>> = Map(),  // by student
  reversals: List<Reversal?> = [],         // in the order that their edits were made
}

data MadeEdit { by: Text, change: Edit, before: Rubric, after: Rubric }

// Returns the edit that the step made, if it made one.
fn Replay.take_step(edit self, step: Step) -> MadeEdit? {
  match try @plain.take_step(step) {
    :revise(by, sent) => return @revise(by, json.decode<Edit>(sent))
    :overfill(sent) => expect @real.revised("ann", sent) fails :too_many_groups
    :mark(student, marks) => @marks[student] = marks.map(id => ItemId(id))
  }

  none
}

fn Replay.revise(edit self, by: Str, change: Edit) -> MadeEdit {
  before = @real
  undone = if change is :undo(new) { copy @reversals[new.target - 1] } else { none }
  @real = change.applied_to(before, by, "ines", undone)
  @reversals.push(change.reversal(before))
  MadeEdit { by, change, before, after: @real }
}

fn Replay.expect_agreement(self) {
  Replay { plain, real, .. } = self
  for student, marks in @marks {
    assessment = real.assess(marks)
    expect assessment.score.units == plain.score(student) * 100
    expect assessment.needs_second_look() == plain.needs_second_look(student)
    expect assessment.carried.map(id => Int(id)) == plain.carried(student)
  }

  expect real.disputed().map(id => Int(id)) == plain.disputed()
  for id, item in real.items {
    expect item.price.points.units == plain.points(id) * 100
    expect item.price.proposals.map(each => (each.by, each.points.units / 100)).sorted()
      == plain.proposals(id)
    expect item.group.map(group => Int(group)) == plain.group(id)
    expect meanings(real, id) == plain.meanings(id)
  }
}

fn compare_with_model(steps: List<Step>) {
  var replay = Replay { real: Rubric(20) }
  for step in opening + steps {
    _ = replay.take_step(step)
    replay.expect_agreement()
  }
}

fn edits_made_by(steps: List<Step>, maximum: Points = 20) -> List<MadeEdit> {
  var replay = Replay { real: Rubric(maximum) }
  (opening + steps).filter_map(step => replay.take_step(step))
}

test "a rubric agrees with the plain model" (steps: Steps) { compare_with_model(steps) }

test "they agree on tangles of merges, splits and undos" (seed: u64) {
  compare_with_model(tangled_steps(seed))
}

// Generated runs seldom take back a split that several people have valued.
test "they agree on every short run that ends by taking back a split" {
  (splitter, merger) = (each(Person.all), each(Person.all))
  between: List<Step> = [
    :reweight(:ines, 4, 1),
    :reweight(:ann, 4, 1),
    :reweight(:bo, 4, 1),
    :settle(4, 1),
    :settle_split(0, 1),
    :split(:ann, 4, 0, 0),
    :split(:bo, 0, 1, 1),
    :merge(:ann, 0, 4, 4),
    :merge(:bo, 1, 3, 3),
    :merge_at(:ines, 0, 4, 1),
  ]

  last: Step = each(:take_back(merger, 0), :take_back_at(merger, 0, 1), :take_back_at(merger, 0, 5))

  for first in between {
    for second in between {
      compare_with_model([:split(splitter, 1, 0, 6), first, second, last])
    }
  }
}

test "they agree when there are too many groups" {
  compare_with_model(List.filled(100, Step.add_group(0)))
}

test "no split moves a score, whatever came before" (steps: Steps) {
  for made in edits_made_by(steps, maximum: 10_000) {
    if made.change is not :split(_) { continue }
    for stride in 1..=3 {
      marks = List.filled_by(made.before.items.size / stride, at => ItemId(at * stride))
      expect made.after.assess(marks).score == made.before.assess(marks).score
    }
  }
}

test "an undo puts back a wording, a price, a group or a cap" {
  before = Rubric(20)
    .revised("ann", `{"type":"add_group","name":"Style","cap":4}`)
    .revised("ann", `{"type":"add_item","description":"Slip","points":3,"group":0}`)
    .revised("bo", `{"type":"reweight","item":0,"points":4}`)

  change = json.decode<Edit>(
    each(
      `{"type":"reword","item":0,"description":"Long lines"}`,
      `{"type":"reweight","item":0,"points":4}`,
      `{"type":"settle","item":0,"points":5}`,
      `{"type":"regroup","item":0}`,
      `{"type":"set_cap","group":0}`,
    )
  )

  after = change.applied_to(before, "ann", "ines")
  expect after != before
  expect undo.applied_to(after, "ines", "ines", change.reversal(before)) == before
}

expect json.decode<Edit>(`{"type":"undo","edit":1}`) == undo

test "whatever came before, an edit that's undone at once leaves the old items as they were" (
  seed: u64,
) {
  for made in edits_made_by(tangled_steps(seed)) {
    MadeEdit { by, change, before, after } = made
    reversal = change.reversal(before) else continue
    restored = undo.applied_to(after, by, "ines", reversal)
    expect restored.items[..before.items.size] == before.items
    expect restored.items[before.items.size..].all(item => item.fate is not :current)
    expect restored.disputed() == before.disputed()
  }
}

test "an undo loses no proposal but its author's, whatever came in between" (seed: u64) {
  for made in edits_made_by(tangled_steps(seed)) {
    // The model has each edit undone by its author.
    MadeEdit { by: author, change, before, after } = made
    if change is :undo(_) {
      expect after.proposals_by_other_than(author).has_all(before.proposals_by_other_than(author))
    }
  }
}
