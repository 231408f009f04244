// Which of a submission's marks are charged, and which need a second look.
part of rubric

fn Rubric.translate_all(self, marks: [ItemId]) -> List<ItemId> {
  require every mark in marks { mark < @items.size }
  claim every mark in marks { result.has(@translate(mark)) }
  claim every id in result {
    any mark in marks { @translate(mark) == id }
  }

  claim every i in 0..result.size {
    every j in 0..i { result[j] < result[i] }
  }

  var ids = marks.map(mark => @translate(mark)).sorted()
  ids.dedup()
  ids
}

// What a rubric makes of a submission's marks.
pub data Assessment {
  carried: List<ItemId>,    // The marks, translated, once each and in the order of their ids.
  undecided: List<ItemId>,  // Those of them that were split, and so need a second look.
  charged: List<ItemId>,    // Those of them that count toward the score.
  score: Points,
}

pub fn Assessment.needs_second_look(self) -> Bool { not @undecided.is_empty() }

// Whether a mark of item `id` may be a mark of the current item `mistake`.
pub spec fn Rubric.could_be(self, id: Int, mistake: Int) -> Bool {
  if @items.get(id)?.fate is some(:split(split)) {
    any candidate in split.candidates { candidate == mistake }
  } else {
    id == mistake
  }
}

spec fn Rubric.could_be_the_same(self, a: Int, b: Int) -> Bool {
  any mistake in 0..@items.size { @could_be(a, mistake) and @could_be(b, mistake) }
}

// Whether no two of these items could be the same mistake.
pub spec fn Rubric.are_apart(self, ids: [ItemId]) -> Bool {
  every i in 0..ids.size {
    every j in 0..i {
      every mistake in 0..@items.size {
        not (@could_be(ids[i], mistake) and @could_be(ids[j], mistake))
      }
    }
  }
}

pub fn Rubric.assess(self, marks: [ItemId]) -> Assessment {
  require every mark in marks { mark < @items.size }

  // A student is charged only for what they were marked with, and for all of that which is current.
  claim every id in result.charged {
    any mark in marks { @translate(mark) == id }
  }

  claim every mark in marks {
    if @items[@translate(mark)].fate is :current { result.charged.has(@translate(mark)) }
  }

  // An undecided mark is charged too, unless it could be the same mistake as another of the marks.
  claim every id in result.undecided {
    result.charged.has(id)
      or any other in result.carried { other != id and @could_be_the_same(id, other) }
  }

  claim every id: ItemId {
    result.carried.has(id) == any mark in marks { @translate(mark) == id }
  }

  claim every id: ItemId {
    result.undecided.has(id) == (result.carried.has(id) and @items[id].fate is :split(_))
  }

  // Nothing is charged twice, and no two charges could be for the same mistake.
  claim every i in 0..result.charged.size {
    every j in 0..i { result.charged[j] != result.charged[i] }
  }

  claim @are_apart(result.charged)
  claim result.needs_second_look()
    == any mark in marks { @items[@translate(mark)].fate is :split(_) }
  claim result.score.units == scoring.due_score(@maximum, @groups, result.charged.map(id => {
    Deduction { group: @items[id].group, points: @items[id].price.points }
  }))

  claim 0 <= result.score <= @maximum

  carried = @translate_all(marks)
  decided = carried.filter(id => @items[id].fate is :current)
  undecided = carried.filter(id => @items[id].fate is :split(_))
  charged = @charged_among(decided, undecided)
  prove every id in undecided { @could_be(id, @split_of(id).candidates[0]) }
  prove every id in decided { @could_be(id, id) }
  prove every id in charged { @could_be_the_same(id, id) }
  score = scoring.score(@maximum, @groups, charged.map(id => @items[id].deduction()))
  Assessment { carried, undecided, charged, score }
}

// A split item goes on costing what it did, unless it might be the same mistake as another of the
// submission's marks. Between two such items the later split is charged, since it was the one being
// charged before it was split.
fn Rubric.charged_among(self, decided: [ItemId], undecided: [ItemId]) -> List<ItemId> {
  proved require every id in decided { id < @items.size and @items[id].fate is :current }
  proved require @are_apart(decided)
  proved require every i in 0..undecided.size {
    every j in 0..i { undecided[j] != undecided[i] }
  }

  proved require every id in undecided { id < @items.size and @items[id].fate is :split(_) }
  claim every id in decided { result.has(id) }
  claim every id in result { decided.has(id) or undecided.has(id) }
  claim @are_apart(result)
  claim every id in undecided {
    result.has(id)
      or any other in decided + undecided { other != id and @could_be_the_same(id, other) }
  }

  var is_covered = List.filled(@items.size, false), charged = copy decided
  cover(edit is_covered, decided)
  latest_first = undecided.sorted_by(each => -@split_of(each).order)
  prove every i in 0..latest_first.size {
    every j in 0..i { latest_first[j] != latest_first[i] }
  }

  for at, id in latest_first {
    invariant every mistake in 0..@items.size {
      if is_covered[mistake] {
        decided.has(mistake) or any each in latest_first[..at] { @could_be(each, mistake) }
      }
    }

    invariant every each in latest_first[..at] {
      charged.has(each)
        or any other in decided + undecided { other != each and @could_be_the_same(each, other) }
    }

    invariant every each in charged {
      every mistake in 0..@items.size {
        if @could_be(each, mistake) { is_covered[mistake] }
      }
    }

    candidates = @split_of(id).candidates
    prove every mistake in candidates {
      if is_covered[mistake] {
        any other in decided + undecided { other != id and @could_be(other, mistake) }
      }
    }

    if not candidates.any(candidate => is_covered[candidate]) { charged.push(id) }
    cover(edit is_covered, candidates)
  }

  charged
}

fn cover(edit is_covered: [Bool], ids: [ItemId]) {
  claim every id in 0..is_covered.size { is_covered[id] == ((old is_covered)[id] or ids.has(id)) }

  for id in ids { is_covered[id] = true }
}

pub fn Rubric.split_of(self, id: ItemId) -> read Split {
  :split(split) = @items[id].fate else panic("an undecided item was split")
  split
}

fn Item.deduction(self) -> Deduction { Deduction { group: @group, points: @price.points } }
