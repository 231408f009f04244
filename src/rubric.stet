// A rubric, the ways to revise it, and what it makes of a submission's marks.
import error
import server/store
import ./price { Price }
import ./scoring { Deduction, Group, GroupId, Label, Points }

pub const max_items = 500
pub const max_groups = 100

// An item's id is its position among a rubric's items. Items that were replaced stay in the list,
// so an id means the same in every version, and marks never have to be rewritten.
pub type ItemId = Size

// What has become of an item. A merged one always names an item that isn't itself merged.
pub type Fate = current | merged(ItemId) | split(Split)

// `candidates` are the current items that a mark of the split item may have meant. They follow
// later merges and splits. `order` is higher for an item that was split later.
pub data Split { order: Size, candidates: List<ItemId> }

pub data Part { description: Label, points: Points }

pub data Item { description: Label, group: GroupId?, price: Price, fate: Fate = :current }

pub type Rubric {
  pub readonly maximum: Points,
  pub readonly groups: List<Group> = [],
  pub readonly items: List<Item> = [],
}

pub Rubric is store.Row, Equal

pub table Refusal | status: u16 | message: Literal {
  unknown_item    | 400         | "The rubric has no such item."
  unknown_group   | 400         | "The rubric has no such group."
  too_few_items   | 400         | "A merge needs two or more different items."
  too_few_parts   | 400         | "A split needs two or more parts."
  replaced_item   | 409         | "That item has been merged or split. Read the rubric again."
  too_many_items  | 409         | "The rubric has as many items as it can hold."
  too_many_groups | 409         | "The rubric has as many groups as it can hold."
}

pub fn Refusal.error(self) -> error.Error { error.new(@status, "{@message}", code: "{self}") }

pub fn Rubric.new(maximum: Points) -> Rubric { Rubric { maximum } }

pub fn Rubric.check_known(self, id: ItemId) {
  if id >= @items.size { fail Refusal.unknown_item }
}

fn Rubric.check_current(self, id: ItemId) {
  @check_known(id)
  if @items[id].fate is not :current { fail Refusal.replaced_item }
}

fn Rubric.check_group(self, group: GroupId?) {
  if group is some(id) and id >= @groups.size { fail Refusal.unknown_group }
}

fn Rubric.check_room(self, new_items: Size) {
  if new_items > max_items - @items.size { fail Refusal.too_many_items }
}

pub fn Rubric.add_group(edit self, take group: Group) {
  if @groups.size >= max_groups { fail Refusal.too_many_groups }
  @groups.push(group)
}

pub fn Rubric.set_cap(edit self, id: GroupId, cap: Points?) {
  @check_group(id)
  @groups[id].cap = cap
}

pub fn Rubric.add_item(edit self, take description: Label, group: GroupId?, take price: Price) {
  @check_group(group)
  @check_room(1)
  @items.push(Item { description, group, price })
}

pub fn Rubric.reword(edit self, id: ItemId, take description: Label) {
  @check_current(id)
  @items[id].description = description
}

pub fn Rubric.regroup(edit self, id: ItemId, group: GroupId?) {
  @check_current(id)
  @check_group(group)
  @items[id].group = group
}

pub fn Rubric.reweight(edit self, id: ItemId, by: Str, points: Points) {
  @check_current(id)
  @items[id].price.propose(by, points)
}

// The instructor's value is then the only proposal, so no grader's can take effect against it.
pub fn Rubric.settle(edit self, id: ItemId, instructor: Str, points: Points) {
  @check_current(id)
  @items[id].price = Price(instructor, points)
}

// Replaces the sources by one new item, in the group of the first.
pub fn Rubric.merge(edit self, sources: [ItemId], take description: Label) {
  for id in sources { @check_current(id) }
  if Set.of(sources).size < 2 { fail Refusal.too_few_items }
  @check_room(1)

  var price = @items[sources[0]].price
  for id in sources[1..] { price.merge(@items[id].price) }

  merged = @items.size
  fates = List.filled_by(@items.size, id => @fate_after_merge(id, sources, merged))
  for id, edit item in @items { item.fate = fates[id] }
  @items.push(Item { description, group: @items[sources[0]].group, price })
}

fn Rubric.fate_after_merge(self, id: ItemId, sources: [ItemId], merged: ItemId) -> Fate {
  if @is_among(@translate(id), sources) { return :merged(merged) }

  match @items[id].fate {
    :split(split) => :split(split.replacing(sources, [merged]))
    else => @items[id].fate
  }
}

// Whether a mark of this item can only mean some of the sources. If a split item's candidates are
// all merged, there's nothing left to decide, so it's merged with them.
fn Rubric.is_among(self, id: ItemId, sources: [ItemId]) -> Bool {
  match @items[id].fate {
    :split(split) => split.candidates.all(candidate => sources.has(candidate))
    else => sources.has(id)
  }
}

// Replaces the source by new items in its group, whose values `by` proposes. Marks of the source
// stay as they are, since only a grader can tell which of the parts apply.
pub fn Rubric.split(edit self, source: ItemId, parts: [Part], by: Str) {
  @check_current(source)
  if parts.size < 2 { fail Refusal.too_few_parts }
  @check_room(parts.size)

  order = @items.size
  candidates: List<ItemId> = List.filled_by(parts.size, at => order + at)
  for edit item in @items {
    if item.fate is :split(split) { item.fate = :split(split.replacing([source], candidates)) }
  }

  @items[source].fate = :split(Split { order, candidates })
  group = @items[source].group
  for part in parts {
    @items.push(Item { description: part.description, group, price: Price(by, part.points) })
  }
}

fn Split.replacing(self, replaced: [ItemId], successors: [ItemId]) -> Split {
  if not @candidates.any(id => replaced.has(id)) { return self }
  Split { ..self, candidates: @candidates.filter(id => not replaced.has(id)) + successors }
}

// The item that a mark stands for today, whichever version of the rubric it was made under.
pub fn Rubric.translate(self, mark: ItemId) -> ItemId {
  if @items[mark].fate is :merged(into) { into } else { mark }
}

// What a rubric makes of a submission's marks.
pub data Assessment {
  carried: List<ItemId>,    // The marks, translated, once each and in the order of their ids.
  undecided: List<ItemId>,  // Those of them that were split, and so need a second look.
  charged: List<ItemId>,    // Those of them that count toward the score.
  score: Points,
}

pub fn Assessment.needs_second_look(self) -> Bool { not @undecided.is_empty() }

pub fn Rubric.assess(self, marks: [ItemId]) -> Assessment {
  var carried = marks.map(mark => @translate(mark)).sorted()
  carried.dedup()
  decided = carried.filter(id => @items[id].fate is :current)
  undecided = carried.filter(id => @items[id].fate is :split(_))
  charged = decided + @still_charged(undecided, decided)
  score = scoring.score(@maximum, @groups, charged.map(id => @items[id].deduction()))
  Assessment { carried, undecided, charged, score }
}

// A split item goes on costing what it did, unless it might be the same mistake as another of the
// submission's marks. Between two such items the later split is charged, since it was the one being
// charged before it was split.
fn Rubric.still_charged(self, undecided: [ItemId], decided: [ItemId]) -> List<ItemId> {
  var is_covered = List.filled(@items.size, false), charged = List<ItemId>()
  for id in decided { is_covered[id] = true }

  for id in undecided.sorted_by(each => -@split_of(each).order) {
    candidates = @split_of(id).candidates
    if not candidates.any(candidate => is_covered[candidate]) { charged.push(id) }
    for candidate in candidates { is_covered[candidate] = true }
  }

  charged
}

pub fn Rubric.split_of(self, id: ItemId) -> read Split {
  :split(split) = @items[id].fate else panic("an undecided item was split")
  split
}

fn Item.deduction(self) -> Deduction { Deduction { group: @group, points: @price.points } }
