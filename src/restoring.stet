// Putting back what an edit replaced.
part of rubric

// What it takes to undo an edit. It has only what that edit concerned, so undoing it leaves
// unrelated later edits in force.
pub type Reversal =
  | wording(item: ItemId, description: Label)
  | price(item: ItemId, price: Price)
  | group(item: ItemId, group: GroupId?)
  | cap(group: GroupId, cap: Points?)
  | split(whole: ItemId, parts: List<ItemId>)

// The caller has to see that no later edit that's still in force concerns the same items or cap.
pub fn Rubric.restore(edit self, reversal: Reversal) {
  match reversal {
    :wording(id, description) => @reword(id, description)
    :price(id, price) => @items[id].price = price
    :group(id, group) => @regroup(id, group)
    :cap(id, cap) => @set_cap(id, cap)
    :split(whole, parts) => @undo_split(whole, parts)
  }
}

// The parts are merged into the whole, so other items' fates follow as they do in any merge.
fn Rubric.undo_split(edit self, whole: ItemId, parts: [ItemId]) {
  @set_fates(List.filled_by(@items.size, id => {
    if id == whole { Fate.current } else { @fate_after_merge(id, parts, whole) }
  }))
}

// A reversal is stored apart from its rubric, so no proof knows that they belong together. If they
// didn't, these would stop the request before it saved a rubric that breaks its type's claims.
fn Rubric.set_fates(edit self, fates: [Fate]) {
  require fates.size == @items.size
  require every fate in fates {
    if fate is :merged(into) { into < fates.size and fates[into] is not :merged(_) }
  }

  require every fate in fates {
    if fate is :split(split) {
      split.candidates.any(id => id != split.candidates[0])
        and every id in split.candidates { id < fates.size and fates[id] is :current }
    }
  }

  require every id, fate in fates {
    if fate is :split(split) {
      split.order < fates.size and every earlier in fates[..id] {
        if earlier is :split(other) { other.order != split.order }
      }
    }
  }

  for id, edit item in @items { item.fate = fates[id] }
}
