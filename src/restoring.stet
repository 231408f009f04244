// Putting back what an edit replaced.
part of rubric

// What it takes to undo an edit. It puts back only what that edit concerned, so unrelated later
// edits stay in force.
pub type Reversal =
  | wording(item: ItemId, description: Label)
  | price(item: ItemId, price: Price)
  | group(item: ItemId, group: GroupId?)
  | cap(group: GroupId, cap: Points?)
  | split(whole: ItemId, parts: List<ItemId>)
  | merge(Merger)

// `fates` are those of all the items that there were before the merge.
pub data Merger {
  merged: ItemId,
  sources: List<ItemId>,
  taken_back: List<ItemId>,
  fates: List<Fate>,
}

spec fn Merger.is_from(self, before: Rubric, sources: [ItemId]) -> Bool {
  @merged == before.items.size
    and @fates.size == @merged
    and (every id, item in before.items { @fates[id] == item.fate })
    and every id: ItemId {
      @sources.has(id) == (id < @merged and sources.has(id))
        and @taken_back.has(id) == before.is_taken_back(id, sources)
    }
}

// What it will take to undo a merge of these items.
pub fn Rubric.merger_of(self, sources: [ItemId]) -> Merger {
  claim result.is_from(self, sources)

  Merger {
    merged: @items.size,
    sources: @ids().filter(id => sources.has(id)),
    taken_back: @taken_back_by(sources),
    fates: @items.map(item => copy item.fate),
  }
}

// The items that its edit named, made or took back.
pub fn Reversal.items(self) -> List<ItemId> {
  match self {
    :wording(id, _) | :price(id, _) | :group(id, _) => [id]
    :cap(..) => []
    :split(whole, parts) => parts + [whole]
    :merge(merger) => merger.sources + merger.taken_back + [merger.merged]
  }
}

// Whether their edits concern one of the same items, or the same group's cap.
pub fn Reversal.overlaps(self, other: Reversal) -> Bool {
  if self is :cap(group, _) and other is :cap(other_group, _) { return group == other_group }
  others = other.items()
  @items().any(id => others.has(id))
}

// Whether an item that it rewords or regroups is current, and a group that it names exists.
pub spec fn Reversal.suits(self, rubric: Rubric) -> Bool {
  match self {
    :wording(id, _) | :group(id, none) => rubric.is_current(id)
    :group(id, some(group)) => rubric.is_current(id) and group < rubric.groups.size
    :cap(group, _) => group < rubric.groups.size
    :price(..) | :split(..) | :merge(_) => true
  }
}

// Whether `now` is what undoing its edit makes of item `id`, leaving aside its fate.
spec fn Reversal.turns(self, id: Int, was: Item, now: Item) -> Bool {
  description = if self is :wording(item, earlier) and item == id {
    earlier
  } else {
    was.description
  }

  group = if self is :group(item, earlier) and item == id { earlier } else { was.group }
  now.description == description and now.group == group and match self {
    :price(item, earlier) if item == id => now.price == earlier
    :merge(merger) if merger.merged == id =>
      now.price.points == was.price.points and now.price.proposals.is_empty()
    else => now.price == was.price
  }
}

// Whether this is `before`, as it is once the reversal's edit has been undone.
pub spec fn Rubric.is_restored_from(self, before: Rubric, reversal: Reversal) -> Bool {
  groups = if reversal is :cap(id, cap) and id < before.groups.size {
    before.groups.with_item_at(id, Group { ..before.groups[id], cap })
  } else {
    before.groups
  }

  @maximum == before.maximum
    and @groups == groups
    and @items.size == before.items.size
    and (every id, was in before.items { reversal.turns(id, was, @items[id]) })
    and match reversal {
      :split(whole, parts) => @undoes_split(before, whole, parts)
      :merge(merger) => @undoes_merge(before, merger)
      else => every id, was in before.items { @items[id].fate == was.fate }
    }
}

spec fn Rubric.undoes_split(self, before: Rubric, whole: ItemId, parts: [ItemId]) -> Bool {
  @items.size == before.items.size and whole < @items.size and every id, item in before.items {
    fate = @items[id].fate
    match item.fate {
      :current => id != whole
        and if parts.has(id) { fate == :merged(whole) } else { fate is :current }
      :merged(into) => id != whole and fate == :merged(@translate(into))
      :split(_) if id == whole => fate is :current
      :split(_) if before.is_taken_back(id, parts) =>
        fate == :merged(whole) and item.is_undone_merge()
      :split(was) => fate is :split(now) and now.follows(was, parts, [whole])
    }
  }
}

spec fn Rubric.undoes_merge(self, before: Rubric, merger: Merger) -> Bool {
  @items.size == before.items.size
    and before.is_current(merger.merged)
    and every id, item in before.items {
      fate = @items[id].fate
      match item.fate {
        :current if id == merger.merged =>
          fate is :split(now) and now.order == id and now.candidates == merger.sources
        :merged(into) if into == merger.merged and id < merger.fates.size =>
          fate == merger.fates[id]
        :split(was) =>
          fate is :split(now) and now.follows(was, [merger.merged], merger.sources_meant_by(id))
        else => fate == item.fate
      }
    }
}

// The caller has to see that no later edit that's still in force concerns the same items or cap.
pub fn Rubric.restore(edit self, reversal: Reversal) {
  claim succeeds == reversal.suits(old self)
  claim if succeeds { @is_restored_from(old self, reversal) }

  match reversal {
    :wording(id, description) => @reword(id, description)
    :price(id, price) => @items[id].price = price
    :group(id, group) => @regroup(id, group)
    :cap(id, cap) => @set_cap(id, cap)
    :split(whole, parts) => @undo_split(whole, parts)
    :merge(merger) => @undo_merge(merger)
  }
}

// The parts are merged into the whole, so other items' fates follow as they do in any merge.
// allow(slow-guard): Only the order of undos keeps the second `require` true, so it has to be
// tested. That's one more pass over items that this goes through anyway.
fn Rubric.undo_split(edit self, whole: ItemId, parts: [ItemId]) {
  require whole < @items.size and @items[whole].fate is :split(_)

  // Only an undone merge's item can be left with one candidate, so that loses nobody's proposal.
  require every id, item in @items {
    if id != whole and item.fate is :split(_) and @is_among(id, parts) { item.is_undone_merge() }
  }

  claim @only_changes_fates_of(old self) and @undoes_split(old self, whole, parts)

  @set_fates(List.filled_by(@items.size, id => {
    if id == whole { Fate.current } else { @fate_after_merge(id, parts, whole) }
  }))
}

// Ids are never reused, and marks may name the merged item, so it stays. Those marks could mean any
// of the sources, which makes it a split item. Having no proposals is what `is_undone_merge` tests.
fn Rubric.undo_merge(edit self, merger: Merger) {
  require merger.merged < @items.size and @items[merger.merged].fate is :current
  claim @is_restored_from(old self, :merge(merger))

  @set_fates(List.filled_by(@items.size, id => merger.fate_after_undo(id, @items[id].fate)))
  @items[merger.merged].price.drop_proposals()
}

fn Merger.fate_after_undo(self, id: ItemId, fate: Fate) -> Fate {
  // A split's order is the id of the first item that it made, so this counts from the merge.
  if id == @merged {
    return :split(Split { order: @merged, candidates: @sources })
  }

  match fate {
    // A newer item, such as a part of an undone split, stays with the merged one.
    :merged(into) if into == @merged and id < @fates.size => @fates[id]
    :split(split) if split.candidates.has(@merged) =>
      fate.replacing([@merged], @sources_meant_by(id))
    else => fate
  }
}

// A split item that's older than the merge may have had just some of the sources as candidates.
fn Merger.sources_meant_by(self, id: ItemId) -> List<ItemId> {
  some(:split(was)) = @fates.get(id) else return @sources
  @sources.filter(source => was.candidates.has(source))
}

// A reversal is stored apart from its rubric, so no proof knows that they belong together. If they
// didn't, these would stop the request before it saved a rubric that breaks its type's claims.
fn Rubric.set_fates(edit self, fates: [Fate]) {
  require fates.size == @items.size
  require every fate in fates {
    if fate is :merged(into) { into < fates.size and fates[into] is not :merged(_) }
  }

  require every fate in fates {
    if fate is :split(split) {
      split.candidates.any(id => id != split.candidates[0])
        and every id in split.candidates { id < fates.size and fates[id] is :current }
    }
  }

  require every id, fate in fates {
    if fate is :split(split) {
      split.order < fates.size and every earlier in fates[..id] {
        if earlier is :split(other) { other.order != split.order }
      }
    }
  }

  claim @only_changes_fates_of(old self) and @items.size == fates.size
  claim every id, item in @items { item.fate == fates[id] }

  for id, edit item in @items { item.fate = fates[id] }
}

// Whether it has the caps and items of `before`, and no other item that's current or has a value.
pub spec fn Rubric.is_back_to(self, before: Rubric) -> Bool {
  @only_changes_fates_of(before) and every id, item in @items {
    match before.items.get(id)?.fate {
      some(:split(was)) => item.fate is :split(now)
        and now.order == was.order
        and every candidate: ItemId {
          now.candidates.has(candidate) == was.candidates.has(candidate)
        }
      some(was) => item.fate == was
      none => item.fate is :merged(_) or (item.fate is :split(_) and item.is_undone_merge())
    }
  }
}

pub proof fn going_back_keeps_score(before: Rubric, after: Rubric, marks: [ItemId]) {
  require after.is_back_to(before)
  require every mark in marks { mark < before.items.size }
  claim after.due_score(marks) == before.due_score(marks)

  size = before.items.size
  prove every id in 0..after.items.size { after.carries(marks, id) == before.carries(marks, id) }
  prove every id in 0..size {
    every mistake in 0..after.items.size {
      after.could_be(id, mistake) == (mistake < size and before.could_be(id, mistake))
    }
  }

  same_charges_keep_score(before, after, marks)
}

pub proof fn undone_merge_goes_back(
  before: Rubric,
  edited: Rubric,
  after: Rubric,
  sources: [ItemId],
  merger: Merger,
) {
  require edited.is_merge_of(before, sources) and merger.is_from(before, sources)
  require after.is_restored_from(edited, :merge(merger))
  claim after.is_back_to(before)

  prove every id, item in before.items {
    if item.fate is :split(was) {
      every candidate in was.candidates {
        merger.sources_meant_by(id).has(candidate) == sources.has(candidate)
      }
    }
  }
}

pub proof fn undone_split_goes_back(
  before: Rubric,
  edited: Rubric,
  after: Rubric,
  whole: ItemId,
  parts: [ItemId],
) {
  require edited.is_split_of(before, whole)
  require parts == range_list(before.items.size, edited.items.size)
  require after.only_changes_fates_of(edited) and after.undoes_split(edited, whole, parts)
  claim after.is_back_to(before)

  prove every part in before.items.size..edited.items.size {
    parts[part - before.items.size] == part and parts.has(part)
  }

  prove every id, item in before.items {
    if item.fate is :split(_) { not edited.is_taken_back(id, parts) }
  }
}
