// Merging and splitting, the two edits that replace items.
part of rubric

// Whether the maximum, the groups, and each earlier item's wording, group and price are the same.
spec fn Rubric.only_changes_fates_of(self, before: Rubric) -> Bool {
  @maximum == before.maximum
    and @groups == before.groups
    and @items.size >= before.items.size
    and every id, item in before.items {
      @items[id].description == item.description
        and @items[id].group == item.group
        and @items[id].price == item.price
    }
}

// Replaces the sources by one new item, in the group of the first. Any `named` points replace
// `by`'s earlier values for it.
pub fn Rubric.merge(
  edit self,
  sources: [ItemId],
  take description: Label,
  named: Points?,
  by: Str,
  instructor: Str,
) {
  spec are_current = every id in sources { (old self).is_current(id) }
  claim succeeds == (are_current and has_several(sources) and old @items.size < max_items)

  // The new item is the last, and marks of the sources now stand for it.
  claim if succeeds {
    @items.size == old @items.size + 1 and @items[old @items.size].fate is :current
  }

  claim if succeeds {
    every mark in 0..old @items.size {
      if sources.has((old self).translate(mark)) { @translate(mark) == old @items.size }
    }
  }

  claim if succeeds {
    every id in sources { id < old @items.size and @items[id].fate is :merged(_) }
  }

  // A mark goes wherever the item that it stood for does.
  claim if succeeds {
    every mark in 0..old @items.size { @translate(mark) == @translate((old self).translate(mark)) }
  }

  // Marks of the other current items stay as they are.
  claim if succeeds {
    every mark in 0..old @items.size {
      was = (old self).translate(mark)
      if (old self).items[was].fate is :current and not sources.has(was) { @translate(mark) == was }
    }
  }

  // A split item is merged if all of its candidates are. Otherwise it stays split, with the new
  // item in place of any sources among its candidates.
  claim if succeeds {
    every id, item in old @items {
      if item.fate is :split(was) {
        if was.candidates.all(candidate => sources.has(candidate)) {
          @items[id].fate == :merged(old @items.size)
        } else {
          @items[id].fate is :split(now) and now.follows(was, sources, [old @items.size])
        }
      }
    }
  }

  // It's in the first source's group, and has the price that's due.
  claim if succeeds {
    @items.last() is some(new)
      and new.description == old description
      and new.group == old @items[sources[0]].group
  }

  claim if succeeds {
    (old self).pools_proposals(sources, by, named, @items[old @items.size].price)
  }

  claim if succeeds {
    (old self).is_due_value(sources, by, named, instructor, @items[old @items.size].price.points)
  }

  // No mark loses a proposal, except those that the named points replace. None costs more if
  // someone else has a value for it, unless it's raised to that value or the instructor's.
  claim if succeeds {
    every mark in 0..old @items.size {
      every proposal in (old self).price_of(mark).proposals {
        is_replaced = proposal.by == by
          and named is not none
          and (old self).joins((old self).translate(mark), sources)
        (is_replaced or @price_of(mark).proposals.has(proposal))
          and (proposal.by == by
            or @price_of(mark).points <= (old self).price_of(mark).points
            or (named == proposal.points and @price_of(mark).points == proposal.points)
            or @price_of(mark).has_value_of(instructor))
      }
    }
  }

  // A mark that had the instructor's value still has one of hers. It costs no more, unless she
  // names the points.
  claim if succeeds {
    every mark in 0..old @items.size {
      if (old self).price_of(mark).has_value_of(instructor) {
        @price_of(mark).has_value_of(instructor)
          and (@price_of(mark).points <= (old self).price_of(mark).points
            or (by == instructor
              and named is not none
              and (old self).joins((old self).translate(mark), sources)))
      }
    }
  }

  // Nothing else changes.
  claim if succeeds { @only_changes_fates_of(old self) }
  claim if succeeds {
    every id, item in old @items {
      if item.fate is :current and not sources.has(id) { @items[id].fate is :current }
    }
  }

  for id in sources { @check_current(id) }
  if sources.all(id => id == sources[0]) { fail Refusal.too_few_items }
  @check_room(1)

  price = @merged_price(sources, by, named, instructor)
  merged = @items.size
  fates = List.filled_by(@items.size, id => @fate_after_merge(id, sources, merged))
  for id, edit item in @items { item.fate = fates[id] }
  @items.push(Item { description, group: @items[sources[0]].group, price })
}

// Whether this is `before`, as it is once the sources have been merged into the item that it lacks.
pub spec fn Rubric.is_merge_of(self, before: Rubric, sources: [ItemId]) -> Bool {
  merged = before.items.size
  @only_changes_fates_of(before) and @items.size == merged + 1 and every id, item in before.items {
    fate = @items[id].fate
    match item.fate {
      :current => if sources.has(id) { fate == :merged(merged) } else { fate is :current }
      :merged(into) => fate == :merged(@translate(into))
      :split(_) if before.is_taken_back(id, sources) => fate == :merged(merged)
      :split(was) => fate is :split(now) and now.follows(was, sources, [merged])
    }
  }
}

pub spec fn Rubric.is_taken_back(self, id: Int, sources: [ItemId]) -> Bool {
  @items.get(id)?.fate is some(:split(split))
    and every candidate in split.candidates { sources.has(candidate) }
}

// The split items that a merge of these sources would leave with one candidate.
fn Rubric.taken_back_by(self, sources: [ItemId]) -> List<ItemId> {
  claim every id: ItemId { result.has(id) == @is_taken_back(id, sources) }

  @ids().filter(id => @items[id].fate is :split(_) and @is_among(id, sources))
}

fn Rubric.fate_after_merge(self, id: ItemId, sources: [ItemId], merged: ItemId) -> Fate {
  if @is_among(@translate(id), sources) { return :merged(merged) }
  @items[id].fate.replacing(sources, [merged])
}

// Whether a mark of this item can only mean some of the sources. If a split item's candidates are
// all merged, there's nothing left to decide, so it's merged with them.
fn Rubric.is_among(self, id: ItemId, sources: [ItemId]) -> Bool {
  match @items[id].fate {
    :split(split) => split.candidates.all(candidate => sources.has(candidate))
    else => sources.has(id)
  }
}

// Replaces the source by new items in its group, whose values `by` proposes. Marks of the source
// stay as they are, since only a grader can tell which of the parts apply.
pub fn Rubric.split(edit self, source: ItemId, parts: [Part], by: Str) {
  spec has_room = old @items.size + parts.size <= max_items
  claim succeeds == ((old self).is_current(source) and parts.size >= 2 and has_room)
  claim if succeeds {
    source < old @items.size <= @items.size and @items[source].fate is :split(_)
  }

  // No mark moves to a part, or to anything else.
  claim if succeeds {
    every mark in 0..old @items.size { @translate(mark) == (old self).translate(mark) }
  }

  // The source's candidates are the parts, which also take its place as a candidate of other items.
  spec part_ids = range_list(old @items.size, old @items.size + parts.size)
  claim if succeeds {
    @items[source].fate is :split(now)
      and now.order == old @items.size
      and now.candidates == part_ids
  }

  claim if succeeds {
    every id, item in old @items {
      if item.fate is :split(was) {
        @items[id].fate is :split(now) and now.follows(was, [source], part_ids)
      }
    }
  }

  claim if succeeds { @only_changes_fates_of(old self) }

  // Each part is as it was sent, in the source's group.
  claim if succeeds {
    @items.size == old @items.size + parts.size and every at, part in parts {
      @items[old @items.size + at] == Item {
        description: part.description,
        group: old @items[source].group,
        price: Price(by, part.points),
      }
    }
  }

  claim if succeeds {
    every id, item in old @items {
      if item.fate is not :split(_) and id != source { @items[id].fate == item.fate }
    }
  }

  @check_current(source)
  if parts.size < 2 { fail Refusal.too_few_parts }
  @check_room(parts.size)

  order = @items.size
  group = @items[source].group
  candidates: List<ItemId> = List.filled_by(parts.size, at => order + at)
  for edit item in @items { item.fate = item.fate.replacing([source], candidates) }
  @items[source].fate = :split(Split { order, candidates })
  @items.append(parts.map(part => Item {
    description: part.description,
    group,
    price: Price(by, part.points),
  }))
}

// Whether this is `was` with the successors in place of any candidates that were replaced.
spec fn Split.follows(self, was: Split, replaced: [ItemId], successors: [ItemId]) -> Bool {
  is_affected = any id in was.candidates { replaced.has(id) }
  @order == was.order and every id: ItemId {
    @candidates.has(id)
      == ((was.candidates.has(id) and not replaced.has(id)) or (is_affected and successors.has(id)))
  }
}

// Puts the successors in place of a split item's candidates that are being replaced.
fn Fate.replacing(self, replaced: [ItemId], successors: [ItemId]) -> Fate {
  claim if self is :split(was) {
    result is :split(now) and now.follows(was, replaced, successors)
  } else {
    result == self
  }

  :split(split) = self else return self
  if not split.candidates.any(id => replaced.has(id)) { return self }
  :split(Split {
    ..split,
    candidates: (split.candidates.filter(id => not replaced.has(id)) + successors).sorted(),
  })
}
