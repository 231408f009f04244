// Which of a submission's marks are charged, and which need a second look.
part of rubric

fn Rubric.translate_all(self, marks: [ItemId]) -> List<ItemId> {
  require every mark in marks { mark < @items.size }
  claim every mark in marks { result.has(@translate(mark)) }
  claim every id in result {
    any mark in marks { @translate(mark) == id }
  }

  claim every i in 0..result.size {
    every j in 0..i { result[j] < result[i] }
  }

  var ids = marks.map(mark => @translate(mark)).sorted()
  ids.dedup()
  ids
}

// What a rubric makes of a submission's marks.
pub data Assessment {
  carried: List<ItemId>,    // The marks, translated, once each and in the order of their ids.
  undecided: List<ItemId>,  // Those of them that were split, and so need a second look.
  charged: List<ItemId>,    // Those of them that count toward the score.
  score: Points,
}

pub fn Assessment.needs_second_look(self) -> Bool { not @undecided.is_empty() }

// Whether a mark of item `id` may be a mark of the current item `mistake`.
pub spec fn Rubric.could_be(self, id: Int, mistake: Int) -> Bool {
  if @items.get(id)?.fate is some(:split(split)) {
    any candidate in split.candidates { candidate == mistake }
  } else {
    id == mistake
  }
}

spec fn Rubric.could_be_the_same(self, a: Int, b: Int) -> Bool {
  any mistake in 0..@items.size { @could_be(a, mistake) and @could_be(b, mistake) }
}

// Whether no two of these items could be the same mistake.
pub spec fn Rubric.are_apart(self, ids: [ItemId]) -> Bool {
  every i in 0..ids.size {
    every j in 0..i {
      every mistake in 0..@items.size {
        not (@could_be(ids[i], mistake) and @could_be(ids[j], mistake))
      }
    }
  }
}

spec fn Rubric.carries(self, marks: [ItemId], id: Int) -> Bool {
  any mark in marks {
    if @items.get(mark)?.fate is some(:merged(into)) { into == id } else { mark == id }
  }
}

// A current item outranks any that was split, and a later split outranks an earlier one.
spec fn Rubric.rank(self, id: Int) -> Int {
  if @items.get(id)?.fate is some(:split(split)) { split.order } else { @items.size }
}

// An item that's carried is charged, unless it could be the same mistake as one that outranks it.
spec fn Rubric.charges(self, marks: [ItemId], id: Int) -> Bool {
  opaque
  @carries(marks, id) and not any other in 0..@items.size {
    @carries(marks, other) and @rank(other) > @rank(id) and @could_be_the_same(id, other)
  }
}

spec fn Rubric.deduction_for(self, id: Int) -> Deduction {
  item = @items.get(id) else return Deduction { group: none, points: 0 }
  Deduction { group: item.group, points: item.price.points }
}

spec fn Rubric.due_charges(self, marks: [ItemId]) -> [Int] {
  range_list(0, @items.size).filter(id => @charges(marks, id))
}

// The score for these marks, in hundredths of a point.
pub spec fn Rubric.due_score(self, marks: [ItemId]) -> Int {
  opaque
  scoring.due_score(@maximum, @groups, @due_charges(marks).map(id => @deduction_for(id)))
}

pub fn Rubric.assess(self, marks: [ItemId]) -> Assessment {
  require every mark in marks { mark < @items.size }

  // A student is charged only for what they were marked with, and for all of that which is current.
  claim every id in result.charged {
    any mark in marks { @translate(mark) == id }
  }

  claim every mark in marks {
    if @items[@translate(mark)].fate is :current { result.charged.has(@translate(mark)) }
  }

  claim every id: ItemId { result.charged.has(id) == @charges(marks, id) }

  claim every id: ItemId {
    result.carried.has(id) == any mark in marks { @translate(mark) == id }
  }

  claim every id: ItemId {
    result.undecided.has(id) == (result.carried.has(id) and @items[id].fate is :split(_))
  }

  // Nothing is charged twice, and no two charges could be for the same mistake.
  claim every i in 0..result.charged.size {
    every j in 0..i { result.charged[j] != result.charged[i] }
  }

  claim @are_apart(result.charged)
  claim result.needs_second_look()
    == any mark in marks { @items[@translate(mark)].fate is :split(_) }
  claim result.score.units == scoring.due_score(@maximum, @groups, result.charged.map(id => {
    Deduction { group: @items[id].group, points: @items[id].price.points }
  }))

  claim result.score.units == @due_score(marks)
  claim 0 <= result.score <= @maximum

  carried = @translate_all(marks)
  decided = carried.filter(id => @items[id].fate is :current)
  undecided = carried.filter(id => @items[id].fate is :split(_))
  charged = @charged_among(decided, undecided)
  prove every id: ItemId { carried.has(id) == @carries(marks, id) }
  prove every id: ItemId { charged.has(id) == @charges(marks, id) }
  proof score_ignores_order(self, marks, charged)
  score = scoring.score(@maximum, @groups, charged.map(id => @items[id].deduction()))
  Assessment { carried, undecided, charged, score }
}

// A split item goes on costing what it did, unless it might be the same mistake as another of the
// submission's marks. Between two such items the later split is charged, since it was the one being
// charged before it was split.
fn Rubric.charged_among(self, decided: [ItemId], undecided: [ItemId]) -> List<ItemId> {
  proved require every id in decided { id < @items.size and @items[id].fate is :current }
  proved require @are_apart(decided)
  proved require every i in 0..decided.size {
    every j in 0..i { decided[j] != decided[i] }
  }

  proved require every i in 0..undecided.size {
    every j in 0..i { undecided[j] != undecided[i] }
  }

  proved require every id in undecided { id < @items.size and @items[id].fate is :split(_) }
  claim every id in decided { result.has(id) }
  claim every id in result { decided.has(id) or undecided.has(id) }
  claim @are_apart(result)
  claim every id in undecided {
    result.has(id) == not any other in decided + undecided {
      @rank(other) > @rank(id) and @could_be_the_same(id, other)
    }
  }

  claim every i in 0..result.size {
    every j in 0..i { result[j] != result[i] }
  }

  var is_covered = List.filled(@items.size, false), charged = copy decided
  cover(edit is_covered, decided)
  latest_first = undecided.sorted_by(each => -@split_of(each).order)
  prove every i in 0..latest_first.size {
    every j in 0..i { latest_first[j] != latest_first[i] }
  }

  prove every i in 0..latest_first.size {
    every j in 0..i { @rank(latest_first[j]) > @rank(latest_first[i]) }
  }

  for at, id in latest_first {
    invariant every mistake in 0..@items.size {
      is_covered[mistake]
        == (decided.has(mistake) or any each in latest_first[..at] { @could_be(each, mistake) })
    }

    invariant every each in charged { decided.has(each) or latest_first[..at].has(each) }

    invariant every each in latest_first[..at] {
      charged.has(each) == not any other in decided + undecided {
        @rank(other) > @rank(each) and @could_be_the_same(each, other)
      }
    }

    // An item with no covered candidate can't be the same mistake as one that's charged.
    invariant every each in charged {
      every mistake in 0..@items.size {
        if @could_be(each, mistake) { is_covered[mistake] }
      }
    }

    candidates = @split_of(id).candidates
    prove every mistake in candidates {
      is_covered[mistake] == any other in decided + undecided {
        @rank(other) > @rank(id) and @could_be(other, mistake)
      }
    }

    prove candidates.any(candidate => is_covered[candidate]) == any other in decided + undecided {
      @rank(other) > @rank(id) and @could_be_the_same(id, other)
    }

    if not candidates.any(candidate => is_covered[candidate]) { charged.push(id) }
    cover(edit is_covered, candidates)
  }

  charged
}

fn cover(edit is_covered: [Bool], ids: [ItemId]) {
  claim every id in 0..is_covered.size { is_covered[id] == ((old is_covered)[id] or ids.has(id)) }

  for id in ids { is_covered[id] = true }
}

pub fn Rubric.split_of(self, id: ItemId) -> read Split {
  :split(split) = @items[id].fate else panic("an undecided item was split")
  split
}

fn Item.deduction(self) -> Deduction { Deduction { group: @group, points: @price.points } }

// `assess` charges the same items as `due_score` does, but in another order.
proof fn score_ignores_order(rubric: Rubric, marks: [ItemId], charged: [ItemId]) {
  require every id: ItemId { charged.has(id) == rubric.charges(marks, id) }
  require every id in charged { id < rubric.items.size }
  require charged.size <= Size.max_items()
  require every i in 0..charged.size {
    every j in 0..i { charged[j] != charged[i] }
  }

  claim rubric.due_score(marks)
    == scoring.due_score(rubric.maximum, rubric.groups, charged.map(id => rubric.deduction_for(id)))

  ids = charged.map(id => Int(id))
  due = rubric.due_charges(marks)
  prove every id in 0..rubric.items.size { due.has(id) == rubric.charges(marks, id) }
  prove due.strictly_sorted((a, b) => a < b)
  same_members_sorted(ids.sorted(), due, (a, b) => a < b)
  scoring.order_is_ignored(
    rubric.maximum,
    rubric.groups,
    charged.map(id => rubric.deduction_for(id)),
    due.map(id => rubric.deduction_for(id)),
  )
}

proof fn same_charges_keep_score(before: Rubric, after: Rubric, marks: [ItemId]) {
  require after.only_changes_fates_of(before)
  require every id in 0..before.items.size { after.charges(marks, id) == before.charges(marks, id) }
  require every id in before.items.size..after.items.size { not after.charges(marks, id) }
  claim after.due_score(marks) == before.due_score(marks)

  size = before.items.size
  range_list_join(0, size, after.items.size)
  filter_same(range_list(0, size), id => after.charges(marks, id), id => before.charges(marks, id))
  filter_none(range_list(size, after.items.size), id => after.charges(marks, id))
  map_same(before.due_charges(marks), id => after.deduction_for(id), id => before.deduction_for(id))
}
