// Merging and splitting, the two edits that replace items.
part of rubric

// Whether the maximum, the groups, and each earlier item's wording, group and price are the same.
spec fn Rubric.only_changes_fates_of(self, before: Rubric) -> Bool {
  @maximum == before.maximum
    and @groups == before.groups
    and @items.size >= before.items.size
    and every id, item in before.items {
      @items[id].description == item.description
        and @items[id].group == item.group
        and @items[id].price == item.price
    }
}

// Replaces the sources by one new item, in the group of the first. Any `named` points replace
// `by`'s earlier values for it.
pub fn Rubric.merge(
  edit self,
  sources: [ItemId],
  take description: Label,
  named: Points?,
  by: Str,
  instructor: Str,
) {
  spec are_current = every id in sources { (old self).is_current(id) }
  claim succeeds == (are_current and has_several(sources) and old @items.size < max_items)

  // The new item is the last, and marks of the sources now stand for it.
  claim if succeeds {
    @items.size == old @items.size + 1 and @items[old @items.size].fate is :current
  }

  claim if succeeds {
    every mark in 0..old @items.size {
      if sources.has((old self).translate(mark)) { @translate(mark) == old @items.size }
    }
  }

  claim if succeeds {
    every id in sources { id < old @items.size and @items[id].fate is :merged(_) }
  }

  // A mark goes wherever the item that it stood for does.
  claim if succeeds {
    every mark in 0..old @items.size { @translate(mark) == @translate((old self).translate(mark)) }
  }

  // Marks of the other current items stay as they are.
  claim if succeeds {
    every mark in 0..old @items.size {
      was = (old self).translate(mark)
      if (old self).items[was].fate is :current and not sources.has(was) { @translate(mark) == was }
    }
  }

  // A split item is merged if all of its candidates are. Otherwise it stays split, with the new
  // item in place of any sources among its candidates.
  claim if succeeds {
    every id, item in old @items {
      if item.fate is :split(was) {
        if was.candidates.all(candidate => sources.has(candidate)) {
          @items[id].fate == :merged(old @items.size)
        } else {
          @items[id].fate is :split(now) and now.follows(was, sources, [old @items.size])
        }
      }
    }
  }

  // It's in the first source's group, and has the price that's due.
  claim if succeeds {
    @items.last() is some(new)
      and new.description == old description
      and new.group == old @items[sources[0]].group
  }

  claim if succeeds {
    (old self).pools_proposals(sources, by, named, @items[old @items.size].price)
  }

  claim if succeeds {
    (old self).is_due_value(sources, by, named, instructor, @items[old @items.size].price.points)
  }

  // No mark loses a proposal, except those that the named points replace. None costs more if
  // someone else has a value for it, unless it's raised to that value or the instructor's.
  claim if succeeds {
    every mark in 0..old @items.size {
      every proposal in (old self).price_of(mark).proposals {
        is_replaced = proposal.by == by
          and named is not none
          and (old self).joins((old self).translate(mark), sources)
        (is_replaced or @price_of(mark).proposals.has(proposal))
          and (proposal.by == by
            or @price_of(mark).points <= (old self).price_of(mark).points
            or (named == proposal.points and @price_of(mark).points == proposal.points)
            or @price_of(mark).has_value_of(instructor))
      }
    }
  }

  // A mark that had the instructor's value still has one of hers. It costs no more, unless she
  // names the points.
  claim if succeeds {
    every mark in 0..old @items.size {
      if (old self).price_of(mark).has_value_of(instructor) {
        @price_of(mark).has_value_of(instructor)
          and (@price_of(mark).points <= (old self).price_of(mark).points
            or (by == instructor
              and named is not none
              and (old self).joins((old self).translate(mark), sources)))
      }
    }
  }

  // Nothing else changes.
  claim if succeeds { @only_changes_fates_of(old self) }
  claim if succeeds {
    every id, item in old @items {
      if item.fate is :current and not sources.has(id) { @items[id].fate is :current }
    }
  }

  for id in sources { @check_current(id) }
  if sources.all(id => id == sources[0]) { fail Refusal.too_few_items }
  @check_room(1)

  price = @due_price(sources, by, named, instructor)
  merged = @items.size
  fates = List.filled_by(@items.size, id => @fate_after_merge(id, sources, merged))
  for id, edit item in @items { item.fate = fates[id] }
  @items.push(Item { description, group: @items[sources[0]].group, price })
}

// Whether this is `before`, as it is once the sources have been merged into the item that it lacks.
pub spec fn Rubric.is_merge_of(self, before: Rubric, sources: [ItemId]) -> Bool {
  merged = before.items.size
  @only_changes_fates_of(before) and @items.size == merged + 1 and every id, item in before.items {
    fate = @items[id].fate
    match item.fate {
      :current => if sources.has(id) { fate == :merged(merged) } else { fate is :current }
      :merged(into) => fate == :merged(@translate(into))
      :split(_) if before.is_taken_back(id, sources) => fate == :merged(merged)
      :split(was) => fate is :split(now) and now.follows(was, sources, [merged])
    }
  }
}

pub spec fn Rubric.is_taken_back(self, id: Int, sources: [ItemId]) -> Bool {
  @items.get(id)?.fate is some(:split(split))
    and every candidate in split.candidates { sources.has(candidate) }
}

// Whether this item's price has a part in a merge of the sources. An undone merge's has none.
pub spec fn Rubric.joins(self, id: Int, sources: [ItemId]) -> Bool {
  (@is_taken_back(id, sources) and not @items[id].price.is_abandoned())
    or any source in sources { source == id }
}

// Whether the price has the proposals of every item that joins the merge, and no others, except
// that any `named` points take the place of `by`'s.
pub spec fn Rubric.pools_proposals(
  self,
  sources: [ItemId],
  by: Str,
  named: Points?,
  price: Price,
) -> Bool {
  keeps_all = every id, item in @items {
    if @joins(id, sources) {
      every proposal in item.price.proposals {
        (named is not none and proposal.by == by) or price.proposals.has(proposal)
      }
    }
  }

  has_named = if named is some(points) {
    price.proposals.has(Proposal { by, points })
  } else {
    true
  }

  keeps_all and has_named and every proposal in price.proposals {
    if named is some(points) and proposal.by == by {
      proposal.points == points
    } else {
      any id, item in @items { @joins(id, sources) and item.price.proposals.has(proposal) }
    }
  }
}

// Whether anyone but `by` has proposed other points for an item that joins the merge.
spec fn Rubric.is_against(self, sources: [ItemId], by: Str, points: Points) -> Bool {
  any id, item in @items { @joins(id, sources) and item.price.is_against(by, points) }
}

// Whether an item that joins the merge has this person's value.
pub spec fn Rubric.joins_value_of(self, person: Str, sources: [ItemId]) -> Bool {
  any id, item in @items { @joins(id, sources) and item.price.has_value_of(person) }
}

// Whether this is what a merge by `by` has to cost. The `named` points come first, unless they're a
// grader's and compete with someone else's. After that, if the instructor's value joins it, then
// only hers count, whoever sends it.
pub spec fn Rubric.is_due_value(
  self,
  sources: [ItemId],
  by: Str,
  named: Points?,
  instructor: Str,
  points: Points,
) -> Bool {
  if named is some(wanted) and (by == instructor or not @is_against(sources, by, wanted)) {
    points == wanted
  } else if @joins_value_of(instructor, sources) {
    @is_least_value_of(instructor, sources, points)
  } else {
    @is_least_value(sources, by, named is not none, points)
  }
}

// Whether this is the least that a joining item with this person's value costs.
spec fn Rubric.is_least_value_of(self, person: Str, sources: [ItemId], points: Points) -> Bool {
  none_is_less = every id, item in @items {
    if @joins(id, sources) and item.price.has_value_of(person) { points <= item.price.points }
  }

  none_is_less and any id, item in @items {
    @joins(id, sources) and item.price.has_value_of(person) and points == item.price.points
  }
}

// Whether this is the least of the values that count in a merge by `by`, where none is the
// instructor's.
spec fn Rubric.is_least_value(
  self,
  sources: [ItemId],
  by: Str,
  names_points: Bool,
  points: Points,
) -> Bool {
  is_contested = any id, item in @items {
    (@is_taken_back(id, sources) or (names_points and @joins(id, sources)))
      and item.price.has_proposal_by_other_than(by)
  }

  none_is_less = every id, item in @items {
    counts = not is_contested or item.price.has_proposal_by_other_than(by)
    if @joins(id, sources) and counts { points <= item.price.points }
  }

  none_is_less and any id, item in @items {
    counts = not is_contested or item.price.has_proposal_by_other_than(by)
    @joins(id, sources) and counts and points == item.price.points
  }
}

// The merged item's price. A grader's `named` points compete with other people's values, as a
// reweighting would, while the instructor's take effect at once.
fn Rubric.due_price(self, sources: [ItemId], by: Str, named: Points?, instructor: Str) -> Price {
  require not sources.is_empty() and every id in sources { id < @items.size }
  claim @pools_proposals(sources, by, named, result)
  claim @is_due_value(sources, by, named, instructor, result.points)

  var price = @merged_price(sources, by, names_points: named is not none)
  if @least_value_of(instructor, sources) is some(points) { price.put_in_force(points) }
  if named is some(points) {
    price.propose(by, points)
    if by == instructor { price.put_in_force(points) }
  }

  price
}

// Every proposal stands, and the least value is in force, unless `due_price` then puts another
// in its place. A split item whose candidates are all among the sources is being taken back, so it
// counts as a source too. If anyone but `by` had a value for it, then values that only `by` has
// named compete with theirs, as a reweighting would. Otherwise a grader could set any item's value,
// by splitting it and merging the parts. If `by` names the points, they've withdrawn those values,
// so the same goes if anyone else has valued a source.
fn Rubric.merged_price(self, sources: [ItemId], by: Str, names_points: Bool) -> Price {
  require not sources.is_empty() and every id in sources { id < @items.size }
  claim @pools_proposals(sources, by, none, result)
  claim @is_least_value(sources, by, names_points, result.points)

  taken_back = @taken_back_by(sources).filter(id => not @items[id].price.is_abandoned())
  rivals = if names_points { taken_back + sources } else { taken_back }
  contested = rivals.first_where(id => @items[id].price.has_proposal_by_other_than(by))

  var price = @items[contested else sources[0]].price
  joined = sources + taken_back

  for at, id in joined {
    invariant every each in joined[..at] {
      every proposal in @items[each].price.proposals { price.proposals.has(proposal) }
    }

    invariant every each in joined[..at] {
      counts = contested is none or @items[each].price.has_proposal_by_other_than(by)
      if counts { price.points <= @items[each].price.points }
    }

    other = @items[id].price
    if contested is none or other.has_proposal_by_other_than(by) {
      price.merge(other)
    } else {
      price.add_proposals(other)
    }
  }

  price
}

// The least of this person's values among the items that join a merge of the sources.
fn Rubric.least_value_of(self, person: Str, sources: [ItemId]) -> Points? {
  require every id in sources { id < @items.size }
  claim (result is not none) == @joins_value_of(person, sources)
  claim if result is some(points) { @is_least_value_of(person, sources, points) }

  (sources + @taken_back_by(sources)).filter_map(id => @items[id].price.value_of(person)).min()
}

// The split items that a merge of these sources would leave with one candidate.
fn Rubric.taken_back_by(self, sources: [ItemId]) -> List<ItemId> {
  claim every id: ItemId { result.has(id) == @is_taken_back(id, sources) }

  @ids().filter(id => @items[id].fate is :split(_) and @is_among(id, sources))
}

fn Rubric.fate_after_merge(self, id: ItemId, sources: [ItemId], merged: ItemId) -> Fate {
  if @is_among(@translate(id), sources) { return :merged(merged) }
  @items[id].fate.replacing(sources, [merged])
}

// Whether a mark of this item can only mean some of the sources. If a split item's candidates are
// all merged, there's nothing left to decide, so it's merged with them.
fn Rubric.is_among(self, id: ItemId, sources: [ItemId]) -> Bool {
  match @items[id].fate {
    :split(split) => split.candidates.all(candidate => sources.has(candidate))
    else => sources.has(id)
  }
}

// Replaces the source by new items in its group, whose values `by` proposes. Marks of the source
// stay as they are, since only a grader can tell which of the parts apply.
pub fn Rubric.split(edit self, source: ItemId, parts: [Part], by: Str) {
  spec has_room = old @items.size + parts.size <= max_items
  claim succeeds == ((old self).is_current(source) and parts.size >= 2 and has_room)
  claim if succeeds {
    source < old @items.size <= @items.size and @items[source].fate is :split(_)
  }

  // No mark moves to a part, or to anything else.
  claim if succeeds {
    every mark in 0..old @items.size { @translate(mark) == (old self).translate(mark) }
  }

  // The source's candidates are the parts, which also take its place as a candidate of other items.
  spec part_ids = range_list(old @items.size, old @items.size + parts.size)
  claim if succeeds {
    @items[source].fate is :split(now)
      and now.order == old @items.size
      and now.candidates == part_ids
  }

  claim if succeeds {
    every id, item in old @items {
      if item.fate is :split(was) {
        @items[id].fate is :split(now) and now.follows(was, [source], part_ids)
      }
    }
  }

  claim if succeeds { @only_changes_fates_of(old self) }

  // Each part is as it was sent, in the source's group.
  claim if succeeds {
    @items.size == old @items.size + parts.size and every at, part in parts {
      @items[old @items.size + at] == Item {
        description: part.description,
        group: old @items[source].group,
        price: Price(by, part.points),
      }
    }
  }

  claim if succeeds {
    every id, item in old @items {
      if item.fate is not :split(_) and id != source { @items[id].fate == item.fate }
    }
  }

  @check_current(source)
  if parts.size < 2 { fail Refusal.too_few_parts }
  @check_room(parts.size)

  order = @items.size
  group = @items[source].group
  candidates: List<ItemId> = List.filled_by(parts.size, at => order + at)
  for edit item in @items { item.fate = item.fate.replacing([source], candidates) }
  @items[source].fate = :split(Split { order, candidates })
  @items.append(parts.map(part => Item {
    description: part.description,
    group,
    price: Price(by, part.points),
  }))
}

// Whether this is `was` with the successors in place of any candidates that were replaced.
spec fn Split.follows(self, was: Split, replaced: [ItemId], successors: [ItemId]) -> Bool {
  is_affected = any id in was.candidates { replaced.has(id) }
  @order == was.order and every id: ItemId {
    @candidates.has(id)
      == ((was.candidates.has(id) and not replaced.has(id)) or (is_affected and successors.has(id)))
  }
}

// Puts the successors in place of a split item's candidates that are being replaced.
fn Fate.replacing(self, replaced: [ItemId], successors: [ItemId]) -> Fate {
  claim if self is :split(was) {
    result is :split(now) and now.follows(was, replaced, successors)
  } else {
    result == self
  }

  :split(split) = self else return self
  if not split.candidates.any(id => replaced.has(id)) { return self }
  :split(Split {
    ..split,
    candidates: (split.candidates.filter(id => not replaced.has(id)) + successors).sorted(),
  })
}
