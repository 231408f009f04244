// Putting back what an edit replaced.
part of rubric

// What it takes to undo an edit. It has only what that edit concerned, so undoing it leaves
// unrelated later edits in force.
pub type Reversal =
  | wording(item: ItemId, description: Label)
  | price(item: ItemId, price: Price)
  | group(item: ItemId, group: GroupId?)
  | cap(group: GroupId, cap: Points?)

// The caller has to see that no later edit that's still in force concerns the same items or cap.
pub fn Rubric.restore(edit self, reversal: Reversal) {
  match reversal {
    :wording(id, description) => @reword(id, description)
    :price(id, price) => @items[id].price = price
    :group(id, group) => @regroup(id, group)
    :cap(id, cap) => @set_cap(id, cap)
  }
}
