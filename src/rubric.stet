// A rubric, the ways to revise it, and what it makes of a submission's marks.
import server/store
import ./price { Price }
import ./scoring { Deduction, Group, GroupId, Label, Points }

pub const max_items = 500
pub const max_groups = 100

// An item's id is its position among a rubric's items.
pub type ItemId = Size

pub data Item { description: Label, group: GroupId?, price: Price }

pub type Rubric {
  pub readonly maximum: Points,
  pub readonly groups: List<Group> = [],
  pub readonly items: List<Item> = [],
}

pub Rubric is store.Row, Equal

pub table Refusal | status: u16 | message: Literal {
  unknown_item    | 400         | "The rubric has no such item."
  unknown_group   | 400         | "The rubric has no such group."
  too_many_items  | 409         | "The rubric has as many items as it can hold."
  too_many_groups | 409         | "The rubric has as many groups as it can hold."
}

pub fn Rubric.new(maximum: Points) -> Rubric { Rubric { maximum } }

pub fn Rubric.check_known(self, id: ItemId) {
  if id >= @items.size { fail Refusal.unknown_item }
}

fn Rubric.check_group(self, group: GroupId?) {
  if group is some(id) and id >= @groups.size { fail Refusal.unknown_group }
}

fn Rubric.check_room(self, new_items: Size) {
  if new_items > max_items - @items.size { fail Refusal.too_many_items }
}

pub fn Rubric.add_group(edit self, take group: Group) {
  if @groups.size >= max_groups { fail Refusal.too_many_groups }
  @groups.push(group)
}

pub fn Rubric.set_cap(edit self, id: GroupId, cap: Points?) {
  @check_group(id)
  @groups[id].cap = cap
}

pub fn Rubric.add_item(edit self, take item: Item) {
  @check_group(item.group)
  @check_room(1)
  @items.push(item)
}

pub fn Rubric.reword(edit self, id: ItemId, take description: Label) {
  @check_known(id)
  @items[id].description = description
}

pub fn Rubric.regroup(edit self, id: ItemId, group: GroupId?) {
  @check_known(id)
  @check_group(group)
  @items[id].group = group
}

pub fn Rubric.reweight(edit self, id: ItemId, by: Str, points: Points) {
  @check_known(id)
  @items[id].price.propose(by, points)
}

// The instructor's value is then the only proposal, so no grader's can take effect against it.
pub fn Rubric.settle(edit self, id: ItemId, instructor: Str, points: Points) {
  @check_known(id)
  @items[id].price = Price(instructor, points)
}

// What a rubric makes of a submission's marks. Each list is in the order of the ids.
pub data Assessment { charged: List<ItemId>, score: Points }

pub fn Rubric.assess(self, marks: [ItemId]) -> Assessment {
  var charged = marks.sorted()
  charged.dedup()
  deductions =
    charged.map(id => Deduction { group: @items[id].group, points: @items[id].price.points })
  Assessment { charged, score: scoring.score(@maximum, @groups, deductions) }
}
