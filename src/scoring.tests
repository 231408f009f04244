const groups: List<Group> = [Group { name: "Style", cap: 3 }, Group { name: "Logic", cap: none }]

fn style(points: Points) -> Deduction { Deduction { group: 0, points } }

fn logic(points: Points) -> Deduction { Deduction { group: 1, points } }

fn ungrouped(points: Points) -> Deduction { Deduction { group: none, points } }

test "a score is the maximum minus the deductions" {
  expect score(20, groups, []) == 20
  expect score(20, groups, [style(0.25), logic(4), ungrouped(1.5)]) == 14.25
}

test "a cap limits only its own group" {
  expect score(20, groups, [style(2), style(1)]) == 17
  expect score(20, groups, [style(2), logic(5), style(2), ungrouped(4)]) == 8
  expect score(20, [Group { name: "Forgiven", cap: 0 }], [style(2)]) == 20
}

test "a score stops at zero" {
  expect score(5, groups, [logic(4), ungrouped(4)]) == 0
  expect score(0, groups, [logic(10_000), ungrouped(10_000)]) == 0
}
