// Merging and splitting, the two edits that replace items.
part of rubric

// Whether the maximum, the groups, and each earlier item's wording, group and price are the same.
spec fn Rubric.only_changes_fates_of(self, before: Rubric) -> Bool {
  @maximum == before.maximum
    and @groups == before.groups
    and @items.size >= before.items.size
    and every id, item in before.items {
      @items[id].description == item.description
        and @items[id].group == item.group
        and @items[id].price == item.price
    }
}

// Replaces the sources by one new item, in the group of the first. Any `named` points replace
// `by`'s earlier values for it.
pub fn Rubric.merge(
  edit self,
  sources: [ItemId],
  take description: Label,
  named: Points?,
  by: Str,
  instructor: Str,
) {
  spec are_current = every id in sources { (old self).is_current(id) }
  claim succeeds == (are_current and has_several(sources) and old @items.size < max_items)

  // This is all that happens to the items that were there.
  claim if succeeds { @is_merge_of(old self, sources) }

  // The new item is in the first source's group, and has the price that's due.
  claim if succeeds {
    @items.last() is some(new)
      and new.fate is :current
      and new.description == old description
      and new.group == old @items[sources[0]].group
  }

  claim if succeeds {
    (old self).pools_proposals(sources, by, named, @items[old @items.size].price)
  }

  claim if succeeds {
    (old self).is_due_value(sources, by, named, instructor, @items[old @items.size].price.points)
  }

  // The last two claims follow from those. They say what promises.stet needs to know of each mark.
  //
  // No mark loses a proposal, except those that the named points replace. None costs more if
  // someone else has a value for it, unless it's raised to that value or the instructor's.
  claim if succeeds {
    every mark in 0..old @items.size {
      every proposal in (old self).price_of(mark).proposals {
        is_replaced = proposal.by == by
          and named is not none
          and (old self).joins((old self).translate(mark), sources)
        (is_replaced or @price_of(mark).proposals.has(proposal))
          and (proposal.by == by
            or @price_of(mark).points <= (old self).price_of(mark).points
            or (named == proposal.points and @price_of(mark).points == proposal.points)
            or @price_of(mark).has_value_of(instructor))
      }
    }
  }

  // A mark that had the instructor's value still has one of hers. It costs no more, unless she
  // names the points.
  claim if succeeds {
    every mark in 0..old @items.size {
      if (old self).price_of(mark).has_value_of(instructor) {
        @price_of(mark).has_value_of(instructor)
          and (@price_of(mark).points <= (old self).price_of(mark).points
            or (by == instructor
              and named is not none
              and (old self).joins((old self).translate(mark), sources)))
      }
    }
  }

  for id in sources { @check_current(id) }
  if sources.all(id => id == sources[0]) { fail Refusal.too_few_items }
  @check_room(1)

  price = @merged_price(sources, by, named, instructor)
  merged = @items.size
  fates = List.filled_by(@items.size, id => @fate_after_merge(id, sources, merged))
  for id, edit item in @items { item.fate = fates[id] }
  @items.push(Item { description, group: @items[sources[0]].group, price })
}

// Whether this is `before`, as it is once the sources have been merged into the item that it lacks.
// A split item is merged too if all of its candidates are. Otherwise it has the new item in place
// of any sources among them.
pub spec fn Rubric.is_merge_of(self, before: Rubric, sources: [ItemId]) -> Bool {
  merged = before.items.size
  @only_changes_fates_of(before) and @items.size == merged + 1 and every id, item in before.items {
    fate = @items[id].fate
    match item.fate {
      :current => if sources.has(id) { fate == :merged(merged) } else { fate is :current }
      :merged(into) => fate == :merged(@translate(into))
      :split(_) if before.is_taken_back(id, sources) => fate == :merged(merged)
      :split(was) => fate is :split(now) and now.follows(was, sources, [merged])
    }
  }
}

pub spec fn Rubric.is_taken_back(self, id: Int, sources: [ItemId]) -> Bool {
  @items.get(id)?.fate is some(:split(split))
    and every candidate in split.candidates { sources.has(candidate) }
}

// The split items that a merge of these sources would leave with one candidate.
fn Rubric.taken_back_by(self, sources: [ItemId]) -> List<ItemId> {
  claim every id: ItemId { result.has(id) == @is_taken_back(id, sources) }

  @ids().filter(id => @items[id].fate is :split(_) and @is_among(id, sources))
}

fn Rubric.fate_after_merge(self, id: ItemId, sources: [ItemId], merged: ItemId) -> Fate {
  if @is_among(@translate(id), sources) { return :merged(merged) }
  @items[id].fate.replacing(sources, [merged])
}

// Whether a mark of this item can only mean some of the sources. If a split item's candidates are
// all merged, there's nothing left to decide, so it's merged with them.
fn Rubric.is_among(self, id: ItemId, sources: [ItemId]) -> Bool {
  match @items[id].fate {
    :split(split) => split.candidates.all(candidate => sources.has(candidate))
    else => sources.has(id)
  }
}

// Replaces the source by new items in its group, whose values `by` proposes. Marks of the source
// stay as they are, since only a grader can tell which of the parts apply.
pub fn Rubric.split(edit self, source: ItemId, parts: [Part], by: Str) {
  spec has_room = old @items.size + parts.size <= max_items
  claim succeeds == ((old self).is_current(source) and parts.size >= 2 and has_room)

  // This is all that happens to the items that were there.
  claim if succeeds { @is_split_of(old self, source) }

  // Each part is as it was sent, in the source's group.
  claim if succeeds {
    @items.size == old @items.size + parts.size and every at, part in parts {
      @items[old @items.size + at] == Item {
        description: part.description,
        group: old @items[source].group,
        price: Price(by, part.points),
      }
    }
  }

  @check_current(source)
  if parts.size < 2 { fail Refusal.too_few_parts }
  @check_room(parts.size)

  order = @items.size
  group = @items[source].group
  candidates: List<ItemId> = List.filled_by(parts.size, at => order + at)
  for edit item in @items { item.fate = item.fate.replacing([source], candidates) }
  @items[source].fate = :split(Split { order, candidates })
  @items.append(parts.map(part => Item {
    description: part.description,
    group,
    price: Price(by, part.points),
  }))
}

// Whether this is `before`, as it is once `source` has been split into the items that it lacks.
// Those are the source's candidates, and take its place as a candidate of other items.
pub spec fn Rubric.is_split_of(self, before: Rubric, source: ItemId) -> Bool {
  parts = range_list(before.items.size, @items.size)
  @only_changes_fates_of(before) and before.is_current(source) and every id, item in before.items {
    match item.fate {
      :split(was) => @items[id].fate is :split(now) and now.follows(was, [source], parts)
      :current if id == source => @items[id].fate is :split(now)
        and now.order == before.items.size
        and now.candidates == parts
      else => @items[id].fate == item.fate
    }
  }
}

// Whether this is `was` with the successors in place of any candidates that were replaced.
spec fn Split.follows(self, was: Split, replaced: [ItemId], successors: [ItemId]) -> Bool {
  is_affected = any id in was.candidates { replaced.has(id) }
  @order == was.order and every id: ItemId {
    @candidates.has(id)
      == ((was.candidates.has(id) and not replaced.has(id)) or (is_affected and successors.has(id)))
  }
}

// Puts the successors in place of a split item's candidates that are being replaced.
fn Fate.replacing(self, replaced: [ItemId], successors: [ItemId]) -> Fate {
  claim if self is :split(was) {
    result is :split(now) and now.follows(was, replaced, successors)
  } else {
    result == self
  }

  :split(split) = self else return self
  if not split.candidates.any(id => replaced.has(id)) { return self }
  :split(Split {
    ..split,
    candidates: (split.candidates.filter(id => not replaced.has(id)) + successors).sorted(),
  })
}

pub proof fn split_keeps_score(before: Rubric, after: Rubric, source: ItemId, marks: [ItemId]) {
  require after.is_split_of(before, source)
  require every mark in marks { mark < before.items.size }
  claim after.due_score(marks) == before.due_score(marks)

  size = before.items.size
  prove size < after.items.size
  parts = range_list(size, after.items.size)
  prove every part in size..after.items.size { parts[part - size] == part and parts.has(part) }
  prove every id in 0..after.items.size { after.carries(marks, id) == before.carries(marks, id) }
  prove every id in size..after.items.size { not before.carries(marks, id) }
  prove every id in 0..size {
    every mistake in 0..size {
      after.could_be(id, mistake) == (mistake != source and before.could_be(id, mistake))
    }
  }

  prove every id in 0..size {
    every mistake in size..after.items.size {
      after.could_be(id, mistake) == before.could_be(id, source)
    }
  }

  prove every a in 0..size {
    every b in 0..size {
      after.could_be_the_same(a, b) == before.could_be_the_same(a, b)
    }
  } by {
    prove after.could_be(a, size) == before.could_be(a, source)
    prove after.could_be(b, size) == before.could_be(b, source)
  }

  prove every a in 0..size {
    every b in 0..size {
      if before.could_be_the_same(a, b) {
        (after.rank(a) > after.rank(b)) == (before.rank(a) > before.rank(b))
      }
    }
  }

  prove every id in 0..size { after.charges(marks, id) == before.charges(marks, id) }
  prove every id in size..after.items.size { not after.charges(marks, id) }
  same_charges_keep_score(before, after, marks)
}
