// What a merged item costs, and which proposals it has. The code comes first. The spec functions
// after it say the same in their own way, so that a slip in either fails the proof.
part of rubric

// `named` are the points that `by`, the merge's author, gave for it.
fn Rubric.merged_price(self, sources: [ItemId], by: Str, named: Points?, instructor: Str) -> Price {
  proved require not sources.is_empty() and every id in sources { @is_current(id) }
  claim @is_due_value(sources, by, named, instructor, result.points)
  claim @pools_proposals(sources, by, named, result)

  joining = @joining_items(sources, by)
  points = @merged_value(joining, by, named, instructor)
  Price.with_proposals(points, @merged_proposals(joining, by, named))
}

// The items whose prices have a part in a merge, in the order that their proposals are listed.
fn Rubric.joining_items(self, sources: [ItemId], by: Str) -> List<ItemId> {
  claim every id: ItemId { result.has(id) == @joins(id, sources) }

  taken_back = @taken_back_by(sources).filter(id => not @items[id].is_undone_merge())

  // Someone else's value for a split item is listed before the values that compete with it.
  match taken_back.first_where(id => @items[id].price.has_proposal_by_other_than(by)) {
    some(first) => [first] + sources + taken_back.filter(id => id != first)
    none => sources + taken_back
  }
}

// The merged item's value in force. The first of these four rules that applies decides it.
fn Rubric.merged_value(
  self,
  joining: [ItemId],
  by: Str,
  named: Points?,
  instructor: Str,
) -> Points {
  proved require not joining.is_empty() and every id in joining { id < @items.size }

  // The named points, unless they're a grader's and compete with someone else's proposal.
  if named is some(points)
      and (by == instructor or joining.all(id => @items[id].price.others_agree(by, points))) {
    return points
  }

  // The least of the instructor's values, whoever sends the merge.
  with_her_value = joining.filter(id => @items[id].price.value_of(instructor) is not none)
  if not with_her_value.is_empty() { return @least_value(with_her_value) }

  // The least of the items that someone else has valued, if the author's own don't count. Naming
  // points withdraws those. Nor do they count against a split item that someone else has valued, or
  // a grader could set any item's value by splitting it and merging the parts.
  valued_by_others = joining.filter(id => @items[id].price.has_proposal_by_other_than(by))
  if named is not none or valued_by_others.any(id => @items[id].fate is :split(_)) {
    return @least_value(valued_by_others)
  }

  // The least of them all.
  @least_value(joining)
}

fn Rubric.least_value(self, ids: [ItemId]) -> Points {
  proved require not ids.is_empty() and every id in ids { id < @items.size }
  claim every id in ids { result <= @items[id].price.points }
  claim any id in ids { result == @items[id].price.points }

  ids.map(id => @items[id].price.points).min() else panic("there's at least one item")
}

// Every joining item's proposals still stand, except that named points replace their author's.
fn Rubric.merged_proposals(self, joining: [ItemId], by: Str, named: Points?) -> List<Proposal> {
  proved require every id in joining { id < @items.size }
  claim every proposal: Proposal {
    result.has(proposal)
      == if named is some(points) and proposal.by == by {
        proposal.points == points
      } else {
        any id in joining { @items[id].price.proposals.has(proposal) }
      }
  }

  var proposals = List<Proposal>()
  for at, id in joining {
    invariant every each in joining[..at] {
      every proposal in @items[each].price.proposals { proposals.has(proposal) }
    }

    invariant every proposal in proposals {
      any each in joining { @items[each].price.proposals.has(proposal) }
    }

    for proposal in @items[id].price.proposals { proposals.push_unique(proposal) }
  }

  if named is some(points) {
    proposals.retain(proposal => proposal.by != by)
    proposals.push(Proposal { by, points })
  }

  proposals
}

// Whether this item's price has a part in a merge of the sources. An undone merge's has none.
pub spec fn Rubric.joins(self, id: Int, sources: [ItemId]) -> Bool {
  (@is_taken_back(id, sources) and not @items[id].is_undone_merge())
    or any source in sources { source == id }
}

// Whether the price has the proposals of every item that joins the merge, and no others, except
// that any `named` points take the place of `by`'s.
pub spec fn Rubric.pools_proposals(
  self,
  sources: [ItemId],
  by: Str,
  named: Points?,
  price: Price,
) -> Bool {
  keeps_all = every id, item in @items {
    if @joins(id, sources) {
      every proposal in item.price.proposals {
        (named is not none and proposal.by == by) or price.proposals.has(proposal)
      }
    }
  }

  has_named = if named is some(points) {
    price.proposals.has(Proposal { by, points })
  } else {
    true
  }

  keeps_all and has_named and every proposal in price.proposals {
    if named is some(points) and proposal.by == by {
      proposal.points == points
    } else {
      any id, item in @items { @joins(id, sources) and item.price.proposals.has(proposal) }
    }
  }
}

// Whether this is what a merge by `by` has to cost.
pub spec fn Rubric.is_due_value(
  self,
  sources: [ItemId],
  by: Str,
  named: Points?,
  instructor: Str,
  points: Points,
) -> Bool {
  if named is some(wanted) and (by == instructor or not @is_against(sources, by, wanted)) {
    points == wanted
  } else if @joins_value_of(instructor, sources) {
    @is_least_value_of(instructor, sources, points)
  } else if named is not none or @takes_back_item_valued_by_others(sources, by) {
    @is_least_valued_by_others(sources, by, points)
  } else {
    @is_least_value(sources, points)
  }
}

// Whether anyone but `by` has proposed other points for an item that joins the merge.
spec fn Rubric.is_against(self, sources: [ItemId], by: Str, points: Points) -> Bool {
  any id, item in @items { @joins(id, sources) and item.price.is_against(by, points) }
}

// Whether an item that joins the merge has this person's value.
pub spec fn Rubric.joins_value_of(self, person: Str, sources: [ItemId]) -> Bool {
  any id, item in @items { @joins(id, sources) and item.price.has_value_of(person) }
}

spec fn Rubric.takes_back_item_valued_by_others(self, sources: [ItemId], by: Str) -> Bool {
  any id, item in @items {
    @is_taken_back(id, sources) and item.price.has_proposal_by_other_than(by)
  }
}

// Whether this is the least that a joining item with this person's value costs.
spec fn Rubric.is_least_value_of(self, person: Str, sources: [ItemId], points: Points) -> Bool {
  none_is_less = every id, item in @items {
    if @joins(id, sources) and item.price.has_value_of(person) { points <= item.price.points }
  }

  none_is_less and any id, item in @items {
    @joins(id, sources) and item.price.has_value_of(person) and points == item.price.points
  }
}

// Whether this is the least that a joining item costs, of those that anyone but `by` has valued.
spec fn Rubric.is_least_valued_by_others(self, sources: [ItemId], by: Str, points: Points) -> Bool {
  none_is_less = every id, item in @items {
    if @joins(id, sources) and item.price.has_proposal_by_other_than(by) {
      points <= item.price.points
    }
  }

  none_is_less and any id, item in @items {
    @joins(id, sources)
      and item.price.has_proposal_by_other_than(by)
      and points == item.price.points
  }
}

// Whether this is the least that any joining item costs.
spec fn Rubric.is_least_value(self, sources: [ItemId], points: Points) -> Bool {
  none_is_less = every id, item in @items {
    if @joins(id, sources) { points <= item.price.points }
  }

  none_is_less and any id, item in @items { @joins(id, sources) and points == item.price.points }
}
