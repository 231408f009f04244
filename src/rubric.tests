fn Rubric.add(edit self, points: Points, group: GroupId? = none) -> ItemId {
  @add_item("A mistake", group, Price("ann", points))
  @items.size - 1
}

fn Rubric.merged(edit self, sources: [ItemId]) -> ItemId {
  @merge(sources, "The same mistake")
  @items.size - 1
}

test "a mark that's given twice is charged once" {
  var rubric = Rubric(20)
  (a, b) = (rubric.add(2), rubric.add(3))
  expect rubric.assess([b, a, b]) == Assessment { charged: [a, b], score: 15 }
}

test "scores follow groups and their caps" {
  var rubric = Rubric(20)
  rubric.add_group(Group { name: "Style", cap: 4 })
  (a, b) = (rubric.add(2, group: 0), rubric.add(3))
  expect rubric.assess([a, b]).score == 15

  rubric.regroup(b, 0)
  expect rubric.assess([a, b]).score == 16

  rubric.set_cap(0, none)
  expect rubric.assess([a, b]).score == 15
}

test "scores follow the value in force, and a settled one stays" {
  var rubric = Rubric(20)
  a = rubric.add(2)
  rubric.reweight(a, "ann", 3)
  rubric.reweight(a, "bo", 5)
  expect rubric.assess([a]).score == 17

  rubric.settle(a, "ines", 4)
  expect not rubric.items[a].price.is_disputed()
  for grader in ["ann", "bo"] { rubric.reweight(a, grader, 9) }
  expect rubric.assess([a]).score == 16
}

test "an edit can't name an item or a group that doesn't exist" {
  var rubric = Rubric(20)
  a = rubric.add(2)
  expect rubric.reword(a + 1, "Off by one") fails :unknown_item
  expect rubric.regroup(a, 0) fails :unknown_group
  expect rubric.set_cap(0, 1) fails :unknown_group
  expect rubric.add(1, group: 0) fails :unknown_group
}

test "a rubric holds 500 items and 100 groups" {
  var rubric = Rubric(20)
  for _ in 0..500 { _ = rubric.add(1) }
  expect rubric.add(1) fails :too_many_items

  for _ in 0..100 { rubric.add_group(Group { name: "Style", cap: none }) }
  expect rubric.add_group(Group { name: "Style", cap: none }) fails :too_many_groups
}

test "a merged mistake is charged once, at the lower value" {
  var rubric = Rubric(20)
  (a, b, other) = (rubric.add(5), rubric.add(3), rubric.add(1))
  both = rubric.merged([a, b])
  expect rubric.assess([a, b, other]).charged == [other, both]
  for marks in [[a, a], [b, b], [a, b], [a, both]] { expect rubric.assess(marks).score == 17 }
  expect rubric.items[both].price.is_disputed()
}

test "marks follow a chain of merges" {
  var rubric = Rubric(20)
  (a, b, c) = (rubric.add(2), rubric.add(2), rubric.add(2))
  all = rubric.merged([rubric.merged([a, b]), c])
  rubric.reweight(all, "ann", 7)
  expect rubric.assess([a, c]).charged == [all]
  expect rubric.assess([b]).score == 13
}

test "a merged item joins the group of its first source" {
  var rubric = Rubric(20)
  rubric.add_group(Group { name: "Style", cap: 1 })
  (a, b) = (rubric.add(2), rubric.add(2, group: 0))
  _ = rubric.merged([b, a])
  expect rubric.assess([a]).score == 19
}

test "a merge needs two different items that are both current" {
  var rubric = Rubric(20)
  (a, b, c) = (rubric.add(2), rubric.add(2), rubric.add(2))
  expect rubric.merged([]) fails :too_few_items
  expect rubric.merged([a, a]) fails :too_few_items
  expect rubric.merged([a, 9]) fails :unknown_item

  _ = rubric.merged([a, b])
  expect rubric.merged([c, a]) fails :replaced_item
  expect rubric.reweight(b, "ann", 1) fails :replaced_item
}
