fn Rubric.add(edit self, points: Points, group: GroupId? = none) -> ItemId {
  @add_item("A mistake", group, Price("ann", points))
  @items.size - 1
}

fn Rubric.merged(edit self, sources: [ItemId], by: Str = "ann", points: Points? = none) -> ItemId {
  @merge(sources, "The same mistake", points, by, "ines")
  @items.size - 1
}

fn Rubric.halved(edit self, source: ItemId, first: Points, second: Points) -> (ItemId, ItemId) {
  parts = [
    Part { description: "Mild", points: first },
    Part { description: "Grave", points: second },
  ]
  @split(source, parts, "ann")
  (@items.size - 2, @items.size - 1)
}

test "a mark that's given twice is charged once" {
  var rubric = Rubric(20)
  (a, b) = (rubric.add(2), rubric.add(3))
  expect rubric.assess([b, a, b])
    == Assessment { carried: [a, b], undecided: [], charged: [a, b], score: 15 }
}

test "scores follow groups and their caps" {
  var rubric = Rubric(20)
  rubric.add_group(Group { name: "Style", cap: 4 })
  (a, b) = (rubric.add(2, group: 0), rubric.add(3))
  expect rubric.assess([a, b]).score == 15

  rubric.regroup(b, 0)
  expect rubric.assess([a, b]).score == 16

  rubric.set_cap(0, none)
  expect rubric.assess([a, b]).score == 15
}

test "scores follow the value in force, and a settled one stays" {
  var rubric = Rubric(20)
  a = rubric.add(2)
  rubric.reweight(a, "ann", 3)
  rubric.reweight(a, "bo", 5)
  expect rubric.assess([a]).score == 17

  rubric.settle(a, "ines", 4)
  expect not rubric.items[a].price.is_disputed()
  for grader in ["ann", "bo"] { rubric.reweight(a, grader, 9) }
  expect rubric.assess([a]).score == 16
}

test "an edit can't name an item or a group that doesn't exist" {
  var rubric = Rubric(20)
  a = rubric.add(2)
  expect rubric.reword(a + 1, "Off by one") fails :unknown_item
  expect rubric.regroup(a, 0) fails :unknown_group
  expect rubric.set_cap(0, 1) fails :unknown_group
  expect rubric.add(1, group: 0) fails :unknown_group
}

test "a rubric holds 500 items and 100 groups" {
  var rubric = Rubric(20)
  for _ in 0..500 { _ = rubric.add(1) }
  expect rubric.add(1) fails :too_many_items

  for _ in 0..100 { rubric.add_group(Group { name: "Style", cap: none }) }
  expect rubric.add_group(Group { name: "Style", cap: none }) fails :too_many_groups
}

test "a merged mistake is charged once, at the lower value" {
  var rubric = Rubric(20)
  (a, b, other) = (rubric.add(5), rubric.add(3), rubric.add(1))
  both = rubric.merged([a, b])
  expect rubric.assess([a, b, other]).charged == [other, both]
  for marks in [[a, a], [b, b], [a, b], [a, both]] { expect rubric.assess(marks).score == 17 }
  expect rubric.items[both].price.is_disputed()
}

fn price_of_merging(first: Price, second: Price) -> Price {
  var rubric = Rubric(20)
  for price in [first, second] { rubric.add_item("A mistake", none, price) }
  both = rubric.merged([0, 1])
  rubric.items[both].price
}

test "a merge of graders' items takes the lower value, and keeps both in dispute" {
  price = price_of_merging(Price("ann", 5), Price("bo", 3))
  expect price.points == 3 and price.is_disputed()
  expect price.proposals == [Proposal { by: "ann", points: 5 }, Proposal { by: "bo", points: 3 }]
}

test "a merge of equal values starts no dispute" {
  expect not price_of_merging(Price("ann", 3), Price("bo", 3)).is_disputed()
  expect price_of_merging(Price("ann", 3), Price("ann", 3)) == Price("ann", 3)
}

test "marks follow a chain of merges" {
  var rubric = Rubric(20)
  (a, b, c) = (rubric.add(2), rubric.add(2), rubric.add(2))
  all = rubric.merged([rubric.merged([a, b]), c])
  rubric.reweight(all, "ann", 7)
  expect rubric.assess([a, c]).charged == [all]
  expect rubric.assess([b]).score == 13
}

test "a merged item joins the group of its first source" {
  var rubric = Rubric(20)
  rubric.add_group(Group { name: "Style", cap: 1 })
  (a, b) = (rubric.add(2), rubric.add(2, group: 0))
  _ = rubric.merged([b, a])
  expect rubric.assess([a]).score == 19
}

test "a merge needs two different items that are both current" {
  var rubric = Rubric(20)
  (a, b, c) = (rubric.add(2), rubric.add(2), rubric.add(2))
  expect rubric.merged([]) fails :too_few_items
  expect rubric.merged([a, a]) fails :too_few_items
  expect rubric.merged([a, 9]) fails :unknown_item

  _ = rubric.merged([a, b])
  expect rubric.merged([c, a]) fails :replaced_item
  expect rubric.reweight(b, "ann", 1) fails :replaced_item
  expect rubric.settle(b, "ines", 1) fails :replaced_item
}

test "a split flags the mark, charges neither half, and moves no score" {
  var rubric = Rubric(20)
  (whole, other) = (rubric.add(4), rubric.add(1))
  (mild, grave) = rubric.halved(whole, 1, 9)
  expect rubric.assess([whole])
    == Assessment { carried: [whole], undecided: [whole], charged: [whole], score: 16 }
  expect rubric.split_of(whole).candidates == [mild, grave]
  expect not rubric.assess([other, mild]).needs_second_look()
}

test "a split item stays under its group's cap, and its parts join that group" {
  var rubric = Rubric(20)
  rubric.add_group(Group { name: "Style", cap: 3 })
  whole = rubric.add(4, group: 0)
  (mild, grave) = rubric.halved(whole, 1, 9)
  expect rubric.assess([whole]).score == 17 and rubric.assess([mild, grave]).score == 17
}

test "splitting a merged item flags the marks of its sources" {
  var rubric = Rubric(20)
  (a, b) = (rubric.add(2), rubric.add(2))
  both = rubric.merged([a, b])
  _ = rubric.halved(both, 1, 3)
  expect rubric.assess([a]).undecided == [both]
  expect rubric.assess([a, b]).score == 18
}

test "the candidates follow later splits and merges" {
  var rubric = Rubric(20)
  (whole, other) = (rubric.add(4), rubric.add(1))
  (mild, grave) = rubric.halved(whole, 1, 9)
  (bad, worse) = rubric.halved(grave, 5, 6)
  slip = rubric.merged([mild, other])
  expect rubric.split_of(whole).candidates == [bad, worse, slip]
}

test "merging the halves again leaves nothing to decide" {
  var rubric = Rubric(20)
  (a, b) = (rubric.add(4), rubric.add(4))
  whole = rubric.merged([a, b])
  (mild, grave) = rubric.halved(whole, 3, 3)
  again = rubric.merged([mild, grave])
  expect rubric.assess([a, whole])
    == Assessment { carried: [again], undecided: [], charged: [again], score: 17 }
}

// Its item 0 has been settled at 5.
fn settled_rubric() -> Rubric {
  var rubric = Rubric(20)
  rubric.settle(rubric.add(2), "ines", 5)
  rubric
}

// Its item 0 costs 5, which is the value of Cy, a grader.
fn graders_rubric() -> Rubric {
  var rubric = Rubric(20)
  rubric.add_item("A mistake", none, Price("cy", 5))
  rubric
}

test "a grader who splits an item and merges the parts has only proposed a value" {
  points: Points = each(0, 9)
  var rubric = each(settled_rubric(), graders_rubric())
  (mild, grave) = rubric.halved(0, points, points)
  again = rubric.merged([mild, grave])
  expect rubric.assess([0])
    == Assessment { carried: [again], undecided: [], charged: [again], score: 15 }
  expect rubric.items[again].price.is_disputed()

  // She can end the dispute by giving way, and the split is then undone.
  rubric.reweight(again, "ann", 5)
  expect rubric.assess([0]).score == 15 and not rubric.items[again].price.is_disputed()
}

test "it's no different if she splits a part as well, and merges in steps" {
  var rubric = each(settled_rubric(), graders_rubric())
  (mild, grave) = rubric.halved(0, 0, 0)
  (bad, worse) = rubric.halved(grave, 0, 0)
  sources: List<ItemId> = if each(true, false) {
    [mild, bad, worse]
  } else {
    [rubric.merged([mild, bad]), worse]
  }

  again = rubric.merged(sources)
  expect rubric.assess([0]).score == 15 and rubric.items[again].price.is_disputed()
}

test "parts that someone else has valued are merged at the least value, in dispute" {
  var rubric = graders_rubric()
  (mild, grave) = rubric.halved(0, 3, 7)
  again = rubric.merged([mild, grave], by: "bo")
  expect rubric.assess([0]).score == 17
  expect rubric.items[again].price.proposals.map(proposal => proposal.points) == [5, 3, 7]
}

test "a merge isn't a settlement, even if the instructor sends it" {
  var rubric = Rubric(20)
  both = rubric.merged([rubric.add(5), rubric.add(3)], by: "ines")
  expect rubric.items[both].price.proposals.map(proposal => proposal.by) == ["ann", "ann"]
  expect rubric.assess([both]).score == 17 and rubric.disputed() == [both]
}

test "the instructor's value may be one that she agreed to, and lasts through a chain of merges" {
  var rubric = Rubric(20)
  agreed = rubric.add(5)
  rubric.reweight(agreed, "ines", 5)
  rubric.reweight(agreed, "ann", 1)
  for by in ["ann", "bo", "ines"] {
    _ = rubric.merged([rubric.add(0), rubric.translate(agreed)], by)
    expect rubric.assess([agreed]).score == 15
  }
}

test "a split item's value has no part in a merge of only some of its candidates" {
  var rubric = settled_rubric()
  (mild, _) = rubric.halved(0, 2, 3)
  expect rubric.assess([rubric.merged([mild, rubric.add(1)])]).score == 19
}

test "taking back a split doesn't raise a value that was settled for a part" {
  var rubric = settled_rubric()
  (mild, grave) = rubric.halved(0, 0, 0)
  rubric.settle(mild, "ines", 1)
  again = rubric.merged([mild, grave])
  expect rubric.assess([mild]).score == 19 and rubric.items[again].price.is_disputed()
}

test "a grader's points in a merge only compete with someone else's value" {
  points: Points = each(0, 4, 6, 9)
  var rubric = each(settled_rubric(), graders_rubric())
  theirs = rubric.items[0].price.proposals
  sources: List<ItemId> = if each(true, false) {
    [rubric.add(8), 0]
  } else {
    (mild, grave) = rubric.halved(0, 1, 1)
    [mild, grave]
  }

  both = rubric.merged(sources, points: points)
  expect rubric.assess([0]).score == 15 and rubric.disputed() == [both]
  expect rubric.items[both].price.proposals == theirs + [Proposal { by: "ann", points }]
}

test "a grader's points take effect if they're what everyone else has proposed" {
  var rubric = each(settled_rubric(), graders_rubric())
  both = rubric.merged([0, rubric.add(1)], points: 5)
  expect rubric.assess([both]).score == 15 and rubric.disputed() == []
}

test "a grader's points can't choose between someone else's values" {
  var rubric = Rubric(20)
  owner = each("cy", "ines")
  rubric.add_item("A mistake", none, Price(owner, 5))
  rubric.add_item("Another", none, Price(owner, 3))
  both = rubric.merged([0, 1], points: 5)
  expect rubric.assess([both]).score == 17 and rubric.disputed() == [both]
}

test "a proposal that isn't in force holds a grader's points back too" {
  var rubric = Rubric(20)
  (a, b) = (rubric.add(8), rubric.add(3))
  rubric.reweight(a, "bo", 6)
  points: Points = each(3, 8, 9)
  both = rubric.merged([a, b], points: points)
  expect rubric.assess([both]).score == 12 and rubric.disputed() == [both]
}

test "the instructor's points take effect and replace her values, but settle nothing" {
  points: Points = each(0, 4, 9)
  var rubric = each(settled_rubric(), graders_rubric())
  both = rubric.merged([0, rubric.add(3)], by: "ines", points: points)
  price = rubric.items[both].price
  expect price.points == points and rubric.disputed() == [both]
  expect price.proposals.filter(value => value.by == "ines") == [Proposal { by: "ines", points }]
  expect price.proposals.has(Proposal { by: "ann", points: 3 })
}

test "a dispute comes back with the item that was split" {
  var rubric = Rubric(20)
  whole = rubric.add(4)
  rubric.reweight(whole, "bo", 6)
  (mild, grave) = rubric.halved(whole, 4, 4)
  expect rubric.items[rubric.merged([mild, grave])].price == rubric.items[whole].price
}

test "an undecided mark isn't charged beside a merged item that it might be" {
  var rubric = Rubric(20)
  (whole, other) = (rubric.add(4), rubric.add(1))
  (mild, _) = rubric.halved(whole, 1, 9)
  expect rubric.assess([whole, other]).score == 15

  slip = rubric.merged([mild, other])
  expect rubric.assess([whole, other])
    == Assessment { carried: [whole, slip], undecided: [whole], charged: [slip], score: 19 }

  // Splitting that one too doesn't change which of them is charged.
  _ = rubric.halved(slip, 2, 2)
  expect rubric.assess([whole, other]).score == 19
}

test "two undecided marks that might be one merged mistake are charged once" {
  var rubric = Rubric(20)
  (a, b) = (rubric.add(4), rubric.add(3))
  (half_of_a, half_of_b) = (rubric.halved(a, 1, 1).0, rubric.halved(b, 1, 1).0)
  _ = rubric.merged([half_of_a, half_of_b])
  expect rubric.assess([a, b])
    == Assessment { carried: [a, b], undecided: [a, b], charged: [b], score: 17 }
}

test "a split needs a current item, two parts and room for them" {
  var rubric = Rubric(20)
  (a, b) = (rubric.add(4), rubric.add(4))
  expect rubric.split(a, [Part { description: "All", points: 4 }], "ann") fails :too_few_parts

  _ = rubric.halved(a, 1, 1)
  expect rubric.halved(a, 1, 1) fails :replaced_item

  while rubric.items.size < 499 { _ = rubric.add(1) }
  expect rubric.halved(b, 1, 1) fails :too_many_items
}

test "undoing a split charges once for any of its parts, and forgets their values" {
  var rubric = Rubric(20)
  whole = rubric.add(5)
  was = rubric.items[whole]
  (mild, grave) = rubric.halved(whole, 2, 4)
  rubric.undo_split(whole, [mild, grave])
  expect rubric.items[whole] == was and rubric.disputed() == []
  for marks in [[whole, whole], [mild, grave], [whole, grave]] {
    expect rubric.assess(marks)
      == Assessment { carried: [whole], undecided: [], charged: [whole], score: 15 }
  }
}

test "nested splits are undone from the inside, and the candidates follow" {
  var rubric = Rubric(20)
  whole = rubric.add(5)
  (mild, grave) = rubric.halved(whole, 2, 4)
  (slight, slighter) = rubric.halved(mild, 1, 1)
  rubric.undo_split(mild, [slight, slighter])
  expect rubric.split_of(whole).candidates == [mild, grave]

  rubric.undo_split(whole, [mild, grave])
  expect rubric.translate(slighter) == whole
}

// Merges the sources and undoes that, and returns the item that the merge made.
fn Rubric.merged_by_mistake(edit self, sources: [ItemId]) -> ItemId {
  merger = @merger_of(sources)
  _ = @merged(sources)
  @undo_merge(merger)
  merger.merged
}

test "undoing a merge charges for each source again, and flags the merged item's own marks" {
  var rubric = Rubric(20)
  (a, b) = (rubric.add(8), rubric.add(3))
  was = rubric.items
  both = rubric.merged_by_mistake([b, a, b])
  expect rubric.items[..2] == was and rubric.disputed() == []
  expect rubric.assess([a, b]).score == 9
  expect rubric.assess([both])
    == Assessment { carried: [both], undecided: [both], charged: [both], score: 17 }
  expect rubric.split_of(both).candidates == [a, b]
  expect rubric.settle(both, "ines", 1) fails :replaced_item
}

test "an undone merge's item has no say in what a later merge costs" {
  var rubric = Rubric(20)
  (a, b) = (rubric.add(8), rubric.add(3))
  both = rubric.merged_by_mistake([a, b])
  rubric.reweight(b, "ann", 6)
  again = rubric.merged([a, b])
  expect rubric.assess([both])
    == Assessment { carried: [again], undecided: [], charged: [again], score: 14 }
}

test "an undone merge's item counts as split at the time of the merge" {
  var rubric = Rubric(20)
  (a, b, whole) = (rubric.add(8), rubric.add(3), rubric.add(5))
  merger = rubric.merger_of([a, b])
  both = rubric.merged([a, b])
  (mild, _) = rubric.halved(whole, 1, 1)
  rubric.undo_merge(merger)
  _ = rubric.merged([a, mild])
  expect rubric.assess([both, whole]).charged == [whole]
}

test "undoing a merge gives an older split its own candidates, and a newer one all the sources" {
  var rubric = Rubric(20)
  (whole, other, third) = (rubric.add(4), rubric.add(1), rubric.add(1))
  (mild, grave) = rubric.halved(whole, 1, 9)
  merger = rubric.merger_of([mild, other])
  slip = rubric.merged([mild, other])
  (bad, worse) = rubric.halved(grave, 5, 6)
  newer = rubric.merged_by_mistake([slip, third])

  rubric.undo_merge(merger)
  expect rubric.split_of(whole).candidates == [mild, bad, worse]
  expect rubric.split_of(newer).candidates == [other, third, mild]
}

test "an undone merge of a split's parts becomes the whole when the split is undone" {
  var rubric = Rubric(20)
  whole = rubric.add(4)
  (mild, grave) = rubric.halved(whole, 1, 9)
  both = rubric.merged_by_mistake([mild, grave])
  expect rubric.split_of(whole).candidates == [mild, grave]

  rubric.undo_split(whole, [mild, grave])
  expect rubric.assess([both])
    == Assessment { carried: [whole], undecided: [], charged: [whole], score: 16 }
}
