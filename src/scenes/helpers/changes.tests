// Edits to a rubric, in the JSON that a client sends.
import json

pub fn reweighting(item: Int, points: Int) -> Text {
  json.object().put("type", "reweight").put("item", item).put("points", points).finish()
}

pub fn settling(item: Int, points: Int) -> Text {
  json.object().put("type", "settle").put("item", item).put("points", points).finish()
}

data Half is json.Json { description: Text, points: Int }

// Splits an item into halves with these values.
pub fn halving(item: Int, mild: Int = 1, grave: Int = 6) -> Text {
  parts = [Half { description: "Mild", points: mild }, Half { description: "Grave", points: grave }]
  json.object().put("type", "split").put("item", item).put("parts", parts).finish()
}

pub fn merging(items: [Int]) -> Text {
  json.object().put("type", "merge").put("items", items).put("description", "Merged").finish()
}

// `points` is in JSON, so that it can be malformed.
pub fn merging_at(items: [Int], points: Str) -> Text {
  "{merging(items).trim_suffix("}")},\"points\":{points}}"
}

pub fn undoing(version: Int) -> Text {
  json.object().put("type", "undo").put("edit", version).finish()
}

// The same edit, from someone who read this version of the rubric.
pub fn at_version(version: Int, change: Str) -> Text {
  "{change.trim_suffix("}")},\"version\":{version}}"
}

// One edit of each kind, for a new rubric with five items. They leave a dispute and a split item,
// and items 0 and 1 stay current, so that the access test can send most of them again.
pub fn every_kind_of_edit() -> List<Text> {
  [
    `{"type":"add_item","description":"Slip","points":1}`,
    `{"type":"add_group","name":"Style"}`,
    `{"type":"set_cap","group":0,"cap":3}`,
    `{"type":"regroup","item":0,"group":0}`,
    `{"type":"reword","item":0,"description":"Long lines"}`,
    reweighting(0, 5),
    settling(1, 1),
    merging([2, 3]),
    halving(4),
    undoing(12),  // the settlement
  ]
}
