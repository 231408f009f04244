// Putting back what an edit replaced.
part of rubric

// What it takes to undo an edit. It puts back only what that edit concerned, so unrelated later
// edits stay in force.
pub type Reversal =
  | wording(item: ItemId, description: Label)
  | price(item: ItemId, price: Price)
  | group(item: ItemId, group: GroupId?)
  | cap(group: GroupId, cap: Points?)
  | split(whole: ItemId, parts: List<ItemId>)
  | merge(Merger)

// `fates` are those of all the items that there were before the merge.
pub data Merger {
  merged: ItemId,
  sources: List<ItemId>,
  taken_back: List<ItemId>,
  fates: List<Fate>,
}

// What it will take to undo a merge of these items.
pub fn Rubric.merger_of(self, sources: [ItemId]) -> Merger {
  Merger {
    merged: @items.size,
    sources: @ids().filter(id => sources.has(id)),
    taken_back: @taken_back_by(sources),
    fates: @items.map(item => copy item.fate),
  }
}

// The items that its edit named, made or took back.
pub fn Reversal.items(self) -> List<ItemId> {
  match self {
    :wording(id, _) | :price(id, _) | :group(id, _) => [id]
    :cap(..) => []
    :split(whole, parts) => parts + [whole]
    :merge(merger) => merger.sources + merger.taken_back + [merger.merged]
  }
}

// Whether their edits concern one of the same items, or the same group's cap.
pub fn Reversal.overlaps(self, other: Reversal) -> Bool {
  if self is :cap(group, _) and other is :cap(other_group, _) { return group == other_group }
  others = other.items()
  @items().any(id => others.has(id))
}

// The caller has to see that no later edit that's still in force concerns the same items or cap.
pub fn Rubric.restore(edit self, reversal: Reversal) {
  match reversal {
    :wording(id, description) => @reword(id, description)
    :price(id, price) => @items[id].price = price
    :group(id, group) => @regroup(id, group)
    :cap(id, cap) => @set_cap(id, cap)
    :split(whole, parts) => @undo_split(whole, parts)
    :merge(merger) => @undo_merge(merger)
  }
}

// The parts are merged into the whole, so other items' fates follow as they do in any merge.
fn Rubric.undo_split(edit self, whole: ItemId, parts: [ItemId]) {
  @set_fates(List.filled_by(@items.size, id => {
    if id == whole { Fate.current } else { @fate_after_merge(id, parts, whole) }
  }))
}

fn Rubric.undo_merge(edit self, merger: Merger) {
  @set_fates(List.filled_by(@items.size, id => merger.fate_after_undo(id, @items[id].fate)))
  @items[merger.merged].price.drop_proposals()
}

fn Merger.fate_after_undo(self, id: ItemId, fate: Fate) -> Fate {
  // A split's order is the id of the first item that it made, so this counts from the merge.
  if id == @merged {
    return :split(Split { order: @merged, candidates: @sources })
  }

  match fate {
    // A newer item, such as a part of an undone split, stays with the merged one.
    :merged(into) if into == @merged and id < @fates.size => @fates[id]
    :split(split) if split.candidates.has(@merged) =>
      fate.replacing([@merged], @sources_meant_by(id))
    else => fate
  }
}

// A split item that's older than the merge may have had just some of the sources as candidates.
fn Merger.sources_meant_by(self, id: ItemId) -> List<ItemId> {
  some(:split(was)) = @fates.get(id) else return @sources
  @sources.filter(source => was.candidates.has(source))
}

// A reversal is stored apart from its rubric, so no proof knows that they belong together. If they
// didn't, these would stop the request before it saved a rubric that breaks its type's claims.
fn Rubric.set_fates(edit self, fates: [Fate]) {
  require fates.size == @items.size
  require every fate in fates {
    if fate is :merged(into) { into < fates.size and fates[into] is not :merged(_) }
  }

  require every fate in fates {
    if fate is :split(split) {
      split.candidates.any(id => id != split.candidates[0])
        and every id in split.candidates { id < fates.size and fates[id] is :current }
    }
  }

  require every id, fate in fates {
    if fate is :split(split) {
      split.order < fates.size and every earlier in fates[..id] {
        if earlier is :split(other) { other.order != split.order }
      }
    }
  }

  for id, edit item in @items { item.fate = fates[id] }
}
