import json
import ./model { Model, Step, opening, students }

type Steps = List<Step> where it.size <= 200

fn compare_with_model(steps: List<Step>) {
  var plain = Model(), real = Rubric(20), given = Map<Text, List<ItemId>>()
  for step in opening + steps {
    match plain.take_step(step) else continue {
      :revise(by, change) => real = json.decode<Edit>(change).applied_to(real, by)
      :overfill(change) =>
        expect json.decode<Edit>(change).applied_to(real, "ann") fails :too_many_groups
      :mark(student, marks) => given[student] = marks.map(id => ItemId(id))
    }

    for student, marks in given {
      assessment = real.assess(marks)
      expect assessment.score.units == plain.score(student) * 100
      expect assessment.needs_second_look() == plain.needs_second_look(student)
      expect assessment.carried.map(id => Int(id)) == plain.carried(student)
    }

    for id, item in real.items {
      expect (item.fate is :current and item.price.is_disputed()) == plain.disputed().has(id)
    }
  }
}

test "a rubric agrees with the plain model" (steps: Steps) { compare_with_model(steps) }

test "they agree when there are too many groups" {
  compare_with_model(List.filled(100, Step.add_group(0)))
}

test "no split moves a score, whatever came before" (steps: Steps) {
  var plain = Model(), real = Rubric(10_000)
  for step in opening + steps {
    :revise(by, change) = plain.take_step(step) else continue
    after = json.decode<Edit>(change).applied_to(real, by)
    if step is :split(..) {
      for stride in 1..=3 {
        marks = List.filled_by(real.items.size / stride, at => ItemId(at * stride))
        expect after.assess(marks).score == real.assess(marks).score
      }
    }

    real = after
  }
}
