// The edits that people make to a rubric, as they're sent and as they're kept on record.
import json { Json }
import ./price { Price }
import ./rubric {
  has_several, Item, ItemId, max_groups, max_items, Part, Refusal, Reversal, Rubric,
}
import ./scoring { Group, GroupId, Label, Points }

pub type Edit =
  | add_item(NewItem)
  | reword(Rewording)
  | reweight(Valuation)
  | settle(Valuation)
  | merge(Merging)
  | split(Splitting)
  | regroup(Regrouping)
  | add_group(NewGroup)
  | set_cap(Capping)
  | undo(Undoing)

pub Edit is Json { tag = :member("type") }

pub data NewItem { description: Label, points: Points, group: GroupId? }
pub data Rewording { item: ItemId, description: Label }
pub data Valuation { item: ItemId, points: Points }
pub data Merging { items: List<ItemId>, description: Label, points: Points? }
pub data Splitting { item: ItemId, parts: List<Part> }
pub data Regrouping { item: ItemId, group: GroupId? }
pub data NewGroup { name: Label, cap: Points? }
pub data Capping { group: GroupId, cap: Points? }

// `target` is the version that was made by the edit to undo.
pub data Undoing { target: Int }
pub Undoing is Json { target as "edit" }

spec fn has_group(rubric: Rubric, group: GroupId?) -> Bool {
  if group is some(id) { id < rubric.groups.size } else { true }
}

spec fn Edit.new_item_count(self) -> Int {
  match self {
    :add_item(_) | :merge(_) => 1
    :split(new) => new.parts.size
    else => 0
  }
}

// Whether it names only current items and existing groups, and the rubric has room for it. A
// settlement may also name a split item, unless it's an undone merge's.
spec fn Edit.suits(self, rubric: Rubric, undone: Reversal?) -> Bool {
  has_room = rubric.items.size + @new_item_count() <= max_items
  match self {
    :add_item(new) => has_group(rubric, new.group) and has_room
    :reword(new) => rubric.is_current(new.item)
    :reweight(new) => rubric.is_current(new.item)
    :settle(new) => rubric.has_own_price(new.item) and not rubric.items[new.item].is_undone_merge()
    :merge(new) => has_several(new.items)
      and has_room
      and every id in new.items { rubric.is_current(id) }
    :split(new) => rubric.is_current(new.item) and new.parts.size >= 2 and has_room
    :regroup(new) => rubric.is_current(new.item) and has_group(rubric, new.group)
    :add_group(_) => rubric.groups.size < max_groups
    :set_cap(new) => has_group(rubric, new.group)
    :undo(_) => undone is some(reversal) and reversal.suits(rubric)
  }
}

spec fn Edit.groups_after(self, groups: [Group]) -> [Group] {
  match self {
    :add_group(new) => groups + [Group { name: new.name, cap: new.cap }]
    :set_cap(new) if new.group < groups.size =>
      groups.with_item_at(new.group, Group { ..groups[new.group], cap: new.cap })
    else => groups
  }
}

// Whether `now` is what `by` makes of item `id` with this edit, leaving aside its fate.
spec fn Edit.turns(self, by: Str, id: Int, was: Item, now: Item) -> Bool {
  description = if self is :reword(new) and new.item == id {
    new.description
  } else {
    was.description
  }

  group = if self is :regroup(new) and new.item == id { new.group } else { was.group }
  now.description == description and now.group == group and match self {
    :reweight(new) if new.item == id => now.price.follows_proposal(was.price, by, new.points)
    :settle(new) if new.item == id => now.price.is_only(by, new.points)
    else => now.price == was.price
  }
}

// Returns the rubric as it is after `by` makes this edit, or fails with a `rubric.Refusal`. An
// undo needs `undone`, the reversal of the edit that it names.
pub fn Edit.applied_to(
  self,
  take rubric: Rubric,
  by: Str,
  instructor: Str,
  undone: Reversal? = none,
) -> Rubric {
  spec before = old rubric
  claim succeeds == @suits(before, undone)

  // An edit does what it says, and changes no other wording, group, cap or price.
  claim if succeeds {
    result.maximum == before.maximum and result.items.size == before.items.size + @new_item_count()
  }

  claim if succeeds and self is not :undo(_) {
    result.groups == @groups_after(before.groups)
      and every id, was in before.items { @turns(by, id, was, result.items[id]) }
  }

  claim if succeeds and self is :add_item(new) {
    result.items.last() is some(item)
      and item.description == new.description
      and item.group == new.group
      and item.price.is_only(by, new.points)
      and item.fate is :current
  }

  claim if succeeds and self is :merge(new) { result.is_merge_of(before, new.items) }
  claim if succeeds and self is :merge(new) {
    result.items.last() is some(item)
      and item.description == new.description
      and item.group == before.items[new.items[0]].group
      and before.pools_proposals(new.items, by, new.points, item.price)
      and before.is_due_value(new.items, by, new.points, instructor, item.price.points)
      and item.fate is :current
  }

  claim if succeeds and self is :split(new) { result.is_split_of(before, new.item) }
  claim if succeeds and self is :split(new) {
    every at, part in new.parts {
      item = result.items[before.items.size + at]
      item.description == part.description
        and item.group == before.items[new.item].group
        and item.price.is_only(by, part.points)
        and item.fate is :current
    }
  }

  // Only a merge, a split or an undo changes what marks stand for.
  claim if succeeds and self is not :merge(_) and self is not :split(_) and self is not :undo(_) {
    every id, was in before.items { result.items[id].fate == was.fate }
  }

  claim if succeeds and self is :undo(_) {
    undone is some(reversal) and result.is_restored_from(before, reversal)
  }

  match self {
    :add_item(new) => rubric.add_item(new.description, new.group, Price(by, new.points))
    :reword(new) => rubric.reword(new.item, new.description)
    :reweight(new) => rubric.reweight(new.item, by, new.points)
    :settle(new) => rubric.settle(new.item, by, new.points)
    :merge(new) => rubric.merge(new.items, new.description, new.points, by, instructor)
    :split(new) => rubric.split(new.item, new.parts, by)
    :regroup(new) => rubric.regroup(new.item, new.group)
    :add_group(new) => rubric.add_group(Group { name: new.name, cap: new.cap })
    :set_cap(new) => rubric.set_cap(new.group, new.cap)
    :undo(_) => rubric.restore(undone else fail Refusal.cannot_undo)
  }

  rubric
}

// What it will take to undo this edit, which `before` has accepted, or none if nothing can.
pub fn Edit.reversal(self, before: Rubric) -> Reversal? {
  match self {
    :reword(new) => :wording(item: new.item, description: before.items[new.item].description)
    :reweight(new) | :settle(new) => :price(item: new.item, price: before.items[new.item].price)
    :regroup(new) => :group(item: new.item, group: before.items[new.item].group)
    :set_cap(new) => :cap(group: new.group, cap: before.groups[new.group].cap)
    :split(new) =>
      :split(whole: new.item, parts: List.filled_by(new.parts.size, at => before.items.size + at))
    :merge(new) => :merge(before.merger_of(new.items))
    :add_item(_) | :add_group(_) | :undo(_) => none
  }
}
