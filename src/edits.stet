// The edits that people make to a rubric, as they're sent and as they're kept on record.
import json { Json }
import ./price { Price }
import ./rubric { ItemId, Part, Rubric }
import ./scoring { Group, GroupId, Label, Points }

pub type Edit =
  | add_item(NewItem)
  | reword(Rewording)
  | reweight(Valuation)
  | settle(Valuation)
  | merge(Merging)
  | split(Splitting)
  | regroup(Regrouping)
  | add_group(NewGroup)
  | set_cap(Capping)

pub Edit is Json { tag = :member("type") }

pub data NewItem { description: Label, points: Points, group: GroupId? }
pub data Rewording { item: ItemId, description: Label }
pub data Valuation { item: ItemId, points: Points }
pub data Merging { items: List<ItemId>, description: Label }
pub data Splitting { item: ItemId, parts: List<Part> }
pub data Regrouping { item: ItemId, group: GroupId? }
pub data NewGroup { name: Label, cap: Points? }
pub data Capping { group: GroupId, cap: Points? }

// Returns the rubric as it is after `by` makes this edit, or fails with a `rubric.Refusal`.
pub fn Edit.applied_to(self, take rubric: Rubric, by: Str) -> Rubric {
  match self {
    :add_item(new) => rubric.add_item(new.description, new.group, Price(by, new.points))
    :reword(new) => rubric.reword(new.item, new.description)
    :reweight(new) => rubric.reweight(new.item, by, new.points)
    :settle(new) => rubric.settle(new.item, by, new.points)
    :merge(new) => rubric.merge(new.items, new.description, by)
    :split(new) => rubric.split(new.item, new.parts, by)
    :regroup(new) => rubric.regroup(new.item, new.group)
    :add_group(new) => rubric.add_group(Group { name: new.name, cap: new.cap })
    :set_cap(new) => rubric.set_cap(new.group, new.cap)
  }

  rubric
}
