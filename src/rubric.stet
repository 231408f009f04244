// A rubric, the ways to revise it, and what it makes of a submission's marks.
part assessing, merged_price, replacing, restoring

import error
import server/store
import ./price { Price, Proposal }
import ./refusing
import ./scoring { Deduction, Group, GroupId, Label, Points }

pub const max_items = 500
pub const max_groups = 100

// An item's id is its position among a rubric's items. Items that were replaced stay in the list,
// so an id means the same in every version, and marks never have to be rewritten.
pub type ItemId = Size

// What has become of an item.
pub type Fate = current | merged(ItemId) | split(Split)

// `candidates` are the current items that a mark of the split item may have meant. They follow
// later merges and splits. `order` is higher for an item that was split later.
pub data Split { order: Size, candidates: List<ItemId> }

pub data Part { description: Label, points: Points }

pub data Item { description: Label, group: GroupId?, price: Price, fate: Fate = :current }

// Whether this item was made by a merge that has since been undone. Its fate can't tell, since the
// undo leaves it as a split item. But the undo also drops its proposals, which still stand on the
// items that they came from, and every other item always has at least one.
pub fn Item.is_undone_merge(self) -> Bool { @price.proposals.is_empty() }

pub type Rubric {
  pub readonly maximum: Points,
  pub readonly groups: List<Group> = [],
  pub readonly items: List<Item> = [],
}
  // A merged item leads in one step to one that isn't, and a split item's candidates are current.
  claim every item in @items {
    if item.fate is :merged(into) { into < @items.size and @items[into].fate is not :merged(_) }
  }
  claim every item in @items {
    if item.fate is :split(split) {
      every id in split.candidates { id < @items.size and @items[id].fate is :current }
    }
  }
  // A split item always leaves something to decide.
  claim every item in @items {
    if item.fate is :split(split) { has_several(split.candidates) }
  }
  // Each split has its own place in the order, and the next will come after them all.
  // allow(slow-guard): A rubric has at most `max_items` items.
  claim every id, item in @items {
    if item.fate is :split(split) {
      split.order < @items.size and every earlier in @items[..id] {
        if earlier.fate is :split(other) { other.order != split.order }
      }
    }
  }
  // An item's group exists.
  claim every item in @items {
    if item.group is some(group) { group < @groups.size }
  }

pub Rubric is store.Row, Equal

pub spec fn has_several(ids: [ItemId]) -> Bool {
  any a in ids {
    any b in ids { a != b }
  }
}

pub table Refusal | status: u16 | message: Literal {
  unknown_item    | 400         | "The rubric has no such item."
  unknown_group   | 400         | "The rubric has no such group."
  too_few_items   | 400         | "A merge needs two or more different items."
  too_few_parts   | 400         | "A split needs two or more parts."
  replaced_item   | 409         | "That item has been merged or split. Read the rubric again."
  too_many_items  | 409         | "The rubric has as many items as it can hold."
  too_many_groups | 409         | "The rubric has as many groups as it can hold."
  cannot_undo     | 409         | "That edit can't be undone."
}

pub fn Refusal.error(self) -> error.Error {
  refusing.refusal(@status, "{@message}", code: "{self}")
}

pub fn Rubric.new(maximum: Points) -> Rubric { Rubric { maximum } }

fn Rubric.ids(self) -> List<ItemId> { List.filled_by(@items.size, id => id) }

pub fn Rubric.check_known(self, id: ItemId) {
  if id >= @items.size { fail Refusal.unknown_item }
}

pub spec fn Rubric.is_current(self, id: ItemId) -> Bool {
  id < @items.size and @items[id].fate is :current
}

// Whether marks are charged this item's own price. A split item's are, until their second look.
pub spec fn Rubric.has_own_price(self, id: ItemId) -> Bool {
  id < @items.size and @items[id].fate is not :merged(_)
}

fn Rubric.check_current(self, id: ItemId) {
  @check_known(id)
  if @items[id].fate is not :current { fail Refusal.replaced_item }
}

fn Rubric.check_group(self, group: GroupId?) {
  if group is some(id) and id >= @groups.size { fail Refusal.unknown_group }
}

fn Rubric.check_room(self, new_items: Size) {
  if new_items > max_items - @items.size { fail Refusal.too_many_items }
}

pub fn Rubric.add_group(edit self, take group: Group) {
  if @groups.size >= max_groups { fail Refusal.too_many_groups }
  @groups.push(group)
}

pub fn Rubric.set_cap(edit self, id: GroupId, cap: Points?) {
  @check_group(id)
  @groups[id].cap = cap
}

pub fn Rubric.add_item(edit self, take description: Label, group: GroupId?, take price: Price) {
  @check_group(group)
  @check_room(1)
  @items.push(Item { description, group, price })
}

pub fn Rubric.reword(edit self, id: ItemId, take description: Label) {
  @check_current(id)
  @items[id].description = description
}

pub fn Rubric.regroup(edit self, id: ItemId, group: GroupId?) {
  @check_current(id)
  @check_group(group)
  @items[id].group = group
}

pub fn Rubric.reweight(edit self, id: ItemId, by: Str, points: Points) {
  @check_current(id)
  @items[id].price.propose(by, points)
}

// The instructor's value is then the only proposal, so no grader's can take effect against it. She
// can settle a split item too, since its marks are still charged, unless it's an undone merge's.
pub fn Rubric.settle(edit self, id: ItemId, instructor: Str, points: Points) {
  @check_known(id)
  if @items[id].fate is :merged(_) or @items[id].is_undone_merge() { fail Refusal.replaced_item }
  @items[id].price = Price(instructor, points)
}

// The item that a mark stands for today, whichever version of the rubric it was made under.
pub fn Rubric.translate(self, mark: ItemId) -> ItemId {
  require mark < @items.size
  claim result < @items.size and @items[result].fate is not :merged(_)
  claim if @items[mark].fate is not :merged(_) { result == mark }

  if @items[mark].fate is :merged(into) { into } else { mark }
}

pub fn Rubric.price_of(self, mark: ItemId) -> read Price {
  require mark < @items.size

  @items[@translate(mark)].price
}

// The current and split items with a proposal that isn't in force.
pub fn Rubric.disputed(self) -> List<ItemId> {
  claim every id: ItemId {
    result.has(id)
      == (@has_own_price(id) and any proposal in @items[id].price.proposals {
        proposal.points != @items[id].price.points
      })
  }

  @ids().filter(id => @items[id].fate is not :merged(_) and @items[id].price.is_disputed())
}
