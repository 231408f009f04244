// A rubric, the ways to revise it, and what it makes of a submission's marks.
import error
import server/store
import ./price { Price }
import ./scoring { Deduction, Group, GroupId, Label, Points }

pub const max_items = 500
pub const max_groups = 100

// An item's id is its position among a rubric's items. Items that were replaced stay in the list,
// so an id means the same in every version, and marks never have to be rewritten.
pub type ItemId = Size

// What has become of an item.
pub type Fate = current | merged(ItemId) | split(Split)

// `candidates` are the current items that a mark of the split item may have meant. They follow
// later merges and splits. `order` is higher for an item that was split later.
pub data Split { order: Size, candidates: List<ItemId> }

pub data Part { description: Label, points: Points }

pub data Item { description: Label, group: GroupId?, price: Price, fate: Fate = :current }

pub type Rubric {
  pub readonly maximum: Points,
  pub readonly groups: List<Group> = [],
  pub readonly items: List<Item> = [],
}
  // A merged item leads in one step to one that isn't, and a split item's candidates are current.
  claim every item in @items {
    if item.fate is :merged(into) { into < @items.size and @items[into].fate is not :merged(_) }
  }
  claim every item in @items {
    if item.fate is :split(split) {
      every id in split.candidates { id < @items.size and @items[id].fate is :current }
    }
  }
  // A split item always leaves something to decide.
  claim every item in @items {
    if item.fate is :split(split) { has_several(split.candidates) }
  }
  // An item's group exists.
  claim every item in @items {
    if item.group is some(group) { group < @groups.size }
  }

pub Rubric is store.Row, Equal

pub spec fn has_several(ids: [ItemId]) -> Bool {
  any a in ids {
    any b in ids { a != b }
  }
}

pub table Refusal | status: u16 | message: Literal {
  unknown_item    | 400         | "The rubric has no such item."
  unknown_group   | 400         | "The rubric has no such group."
  too_few_items   | 400         | "A merge needs two or more different items."
  too_few_parts   | 400         | "A split needs two or more parts."
  replaced_item   | 409         | "That item has been merged or split. Read the rubric again."
  too_many_items  | 409         | "The rubric has as many items as it can hold."
  too_many_groups | 409         | "The rubric has as many groups as it can hold."
}

pub fn Refusal.error(self) -> error.Error { error.new(@status, "{@message}", code: "{self}") }

pub fn Rubric.new(maximum: Points) -> Rubric { Rubric { maximum } }

fn Rubric.ids(self) -> List<ItemId> { List.filled_by(@items.size, id => id) }

pub fn Rubric.check_known(self, id: ItemId) {
  if id >= @items.size { fail Refusal.unknown_item }
}

pub spec fn Rubric.is_current(self, id: ItemId) -> Bool {
  id < @items.size and @items[id].fate is :current
}

fn Rubric.check_current(self, id: ItemId) {
  @check_known(id)
  if @items[id].fate is not :current { fail Refusal.replaced_item }
}

fn Rubric.check_group(self, group: GroupId?) {
  if group is some(id) and id >= @groups.size { fail Refusal.unknown_group }
}

fn Rubric.check_room(self, new_items: Size) {
  if new_items > max_items - @items.size { fail Refusal.too_many_items }
}

pub fn Rubric.add_group(edit self, take group: Group) {
  if @groups.size >= max_groups { fail Refusal.too_many_groups }
  @groups.push(group)
}

pub fn Rubric.set_cap(edit self, id: GroupId, cap: Points?) {
  @check_group(id)
  @groups[id].cap = cap
}

pub fn Rubric.add_item(edit self, take description: Label, group: GroupId?, take price: Price) {
  @check_group(group)
  @check_room(1)
  @items.push(Item { description, group, price })
}

pub fn Rubric.reword(edit self, id: ItemId, take description: Label) {
  @check_current(id)
  @items[id].description = description
}

pub fn Rubric.regroup(edit self, id: ItemId, group: GroupId?) {
  @check_current(id)
  @check_group(group)
  @items[id].group = group
}

pub fn Rubric.reweight(edit self, id: ItemId, by: Str, points: Points) {
  @check_current(id)
  @items[id].price.propose(by, points)
}

// The instructor's value is then the only proposal, so no grader's can take effect against it.
pub fn Rubric.settle(edit self, id: ItemId, instructor: Str, points: Points) {
  @check_current(id)
  @items[id].price = Price(instructor, points)
}

// Whether the maximum, the groups, and each earlier item's wording, group and price are the same.
spec fn Rubric.only_changes_fates_of(self, before: Rubric) -> Bool {
  @maximum == before.maximum
    and @groups == before.groups
    and @items.size >= before.items.size
    and every id, item in before.items {
      @items[id].description == item.description
        and @items[id].group == item.group
        and @items[id].price == item.price
    }
}

// Replaces the sources by one new item, in the group of the first.
pub fn Rubric.merge(edit self, sources: [ItemId], take description: Label, by: Str) {
  spec are_current = every id in sources { (old self).is_current(id) }
  claim succeeds == (are_current and has_several(sources) and old @items.size < max_items)

  // The new item is the last, and marks of the sources now stand for it.
  claim if succeeds {
    @items.size == old @items.size + 1 and @items[old @items.size].fate is :current
  }

  claim if succeeds {
    every mark in 0..old @items.size {
      if sources.has((old self).translate(mark)) { @translate(mark) == old @items.size }
    }
  }

  claim if succeeds {
    every id in sources { id < old @items.size and @items[id].fate is :merged(_) }
  }

  // A mark goes wherever the item that it stood for does.
  claim if succeeds {
    every mark in 0..old @items.size { @translate(mark) == @translate((old self).translate(mark)) }
  }

  // Marks of the other current items stay as they are.
  claim if succeeds {
    every mark in 0..old @items.size {
      was = (old self).translate(mark)
      if (old self).items[was].fate is :current and not sources.has(was) { @translate(mark) == was }
    }
  }

  // A split item is merged if all of its candidates are. Otherwise it stays split, with the new
  // item in place of any sources among its candidates.
  claim if succeeds {
    every id, item in old @items {
      if item.fate is :split(was) {
        if was.candidates.all(candidate => sources.has(candidate)) {
          @items[id].fate == :merged(old @items.size)
        } else {
          @items[id].fate is :split(now) and now.follows(was, sources, [old @items.size])
        }
      }
    }
  }

  // It's in the first source's group, and has the price that's due.
  claim if succeeds {
    @items.last() is some(new)
      and new.description == old description
      and new.group == old @items[sources[0]].group
  }

  claim if succeeds {
    (old self).pools_proposals(sources, @items[old @items.size].price)
  }

  claim if succeeds {
    (old self).is_least_value(sources, by, @items[old @items.size].price.points)
  }

  // No mark loses a proposal, and none costs more if someone else has a value for it.
  claim if succeeds {
    every mark in 0..old @items.size {
      every proposal in (old self).price_of(mark).proposals {
        @price_of(mark).proposals.has(proposal)
          and (proposal.by == by or @price_of(mark).points <= (old self).price_of(mark).points)
      }
    }
  }

  // Nothing else changes.
  claim if succeeds { @only_changes_fates_of(old self) }
  claim if succeeds {
    every id, item in old @items {
      if item.fate is :current and not sources.has(id) { @items[id].fate is :current }
    }
  }

  for id in sources { @check_current(id) }
  if sources.all(id => id == sources[0]) { fail Refusal.too_few_items }
  @check_room(1)

  price = @merged_price(sources, by)
  merged = @items.size
  fates = List.filled_by(@items.size, id => @fate_after_merge(id, sources, merged))
  for id, edit item in @items { item.fate = fates[id] }
  @items.push(Item { description, group: @items[sources[0]].group, price })
}

pub spec fn Rubric.is_taken_back(self, id: Int, sources: [ItemId]) -> Bool {
  @items.get(id)?.fate is some(:split(split))
    and every candidate in split.candidates { sources.has(candidate) }
}

// Whether this item's price has a part in a merge of the sources.
pub spec fn Rubric.joins(self, id: Int, sources: [ItemId]) -> Bool {
  @is_taken_back(id, sources) or any source in sources { source == id }
}

// Whether the price has the proposals of every item that joins the merge, and no others.
spec fn Rubric.pools_proposals(self, sources: [ItemId], price: Price) -> Bool {
  keeps_all = every id, item in @items {
    if @joins(id, sources) {
      every proposal in item.price.proposals { price.proposals.has(proposal) }
    }
  }

  keeps_all and every proposal in price.proposals {
    any id, item in @items { @joins(id, sources) and item.price.proposals.has(proposal) }
  }
}

// Whether this is the least of the values that count in a merge by `by`.
spec fn Rubric.is_least_value(self, sources: [ItemId], by: Str, points: Points) -> Bool {
  is_contested = any id, item in @items {
    @is_taken_back(id, sources) and item.price.has_proposal_by_other_than(by)
  }

  none_is_less = every id, item in @items {
    counts = not is_contested or item.price.has_proposal_by_other_than(by)
    if @joins(id, sources) and counts { points <= item.price.points }
  }

  none_is_less and any id, item in @items {
    counts = not is_contested or item.price.has_proposal_by_other_than(by)
    @joins(id, sources) and counts and points == item.price.points
  }
}

// The least value is in force, and every proposal stands. A split item whose candidates are all
// among the sources is being taken back, so it counts as a source too. If anyone but `by` had a
// value for it, then values that only `by` has named compete with theirs, as a reweighting would.
// Otherwise a grader could set any item's value, by splitting it and merging the parts.
fn Rubric.merged_price(self, sources: [ItemId], by: Str) -> Price {
  require not sources.is_empty() and every id in sources { id < @items.size }
  claim @pools_proposals(sources, result)
  claim @is_least_value(sources, by, result.points)

  taken_back = @taken_back_by(sources)
  contested = taken_back.first_where(id => @items[id].price.has_proposal_by_other_than(by))

  var price = @items[contested else sources[0]].price
  joined = sources + taken_back
  prove every id, _ in @items {
    if @joins(id, sources) {
      any each in joined { each == id }
    }
  }

  for at, id in joined {
    invariant every each in joined[..at] {
      every proposal in @items[each].price.proposals { price.proposals.has(proposal) }
    }

    invariant every each in joined[..at] {
      counts = contested is none or @items[each].price.has_proposal_by_other_than(by)
      if counts { price.points <= @items[each].price.points }
    }

    other = @items[id].price
    if contested is none or other.has_proposal_by_other_than(by) {
      price.merge(other)
    } else {
      price.add_proposals(other)
    }
  }

  price
}

// The split items that a merge of these sources would leave with one candidate.
fn Rubric.taken_back_by(self, sources: [ItemId]) -> List<ItemId> {
  claim every id: ItemId { result.has(id) == @is_taken_back(id, sources) }

  @ids().filter(id => @items[id].fate is :split(_) and @is_among(id, sources))
}

fn Rubric.fate_after_merge(self, id: ItemId, sources: [ItemId], merged: ItemId) -> Fate {
  if @is_among(@translate(id), sources) { return :merged(merged) }
  @items[id].fate.replacing(sources, [merged])
}

// Whether a mark of this item can only mean some of the sources. If a split item's candidates are
// all merged, there's nothing left to decide, so it's merged with them.
fn Rubric.is_among(self, id: ItemId, sources: [ItemId]) -> Bool {
  match @items[id].fate {
    :split(split) => split.candidates.all(candidate => sources.has(candidate))
    else => sources.has(id)
  }
}

// Replaces the source by new items in its group, whose values `by` proposes. Marks of the source
// stay as they are, since only a grader can tell which of the parts apply.
pub fn Rubric.split(edit self, source: ItemId, parts: [Part], by: Str) {
  spec has_room = old @items.size + parts.size <= max_items
  claim succeeds == ((old self).is_current(source) and parts.size >= 2 and has_room)
  claim if succeeds {
    source < old @items.size <= @items.size and @items[source].fate is :split(_)
  }

  // No mark moves to a part, or to anything else.
  claim if succeeds {
    every mark in 0..old @items.size { @translate(mark) == (old self).translate(mark) }
  }

  // The source's candidates are the parts, which also take its place as a candidate of other items.
  spec part_ids = range_list(old @items.size, old @items.size + parts.size)
  claim if succeeds {
    @items[source].fate is :split(now) and now.candidates == part_ids
  }

  claim if succeeds {
    every id, item in old @items {
      if item.fate is :split(was) {
        @items[id].fate is :split(now) and now.follows(was, [source], part_ids)
      }
    }
  }

  claim if succeeds { @only_changes_fates_of(old self) }

  // Each part is as it was sent, in the source's group.
  claim if succeeds {
    @items.size == old @items.size + parts.size and every at, part in parts {
      @items[old @items.size + at] == Item {
        description: part.description,
        group: old @items[source].group,
        price: Price(by, part.points),
      }
    }
  }

  claim if succeeds {
    every id, item in old @items {
      if item.fate is not :split(_) and id != source { @items[id].fate == item.fate }
    }
  }

  @check_current(source)
  if parts.size < 2 { fail Refusal.too_few_parts }
  @check_room(parts.size)

  order = @items.size
  group = @items[source].group
  candidates: List<ItemId> = List.filled_by(parts.size, at => order + at)
  for edit item in @items { item.fate = item.fate.replacing([source], candidates) }
  @items[source].fate = :split(Split { order, candidates })
  @items.append(parts.map(part => Item {
    description: part.description,
    group,
    price: Price(by, part.points),
  }))
}

// Whether this is `was` with the successors in place of any candidates that were replaced.
spec fn Split.follows(self, was: Split, replaced: [ItemId], successors: [ItemId]) -> Bool {
  is_affected = any id in was.candidates { replaced.has(id) }
  @order == was.order and every id: ItemId {
    @candidates.has(id)
      == ((was.candidates.has(id) and not replaced.has(id)) or (is_affected and successors.has(id)))
  }
}

// Puts the successors in place of a split item's candidates that are being replaced.
fn Fate.replacing(self, replaced: [ItemId], successors: [ItemId]) -> Fate {
  claim if self is :split(was) {
    result is :split(now) and now.follows(was, replaced, successors)
  } else {
    result == self
  }

  :split(split) = self else return self
  if not split.candidates.any(id => replaced.has(id)) { return self }
  :split(Split {
    ..split,
    candidates: split.candidates.filter(id => not replaced.has(id)) + successors,
  })
}

// The item that a mark stands for today, whichever version of the rubric it was made under.
pub fn Rubric.translate(self, mark: ItemId) -> ItemId {
  require mark < @items.size
  claim result < @items.size and @items[result].fate is not :merged(_)
  claim if @items[mark].fate is not :merged(_) { result == mark }

  if @items[mark].fate is :merged(into) { into } else { mark }
}

pub fn Rubric.price_of(self, mark: ItemId) -> read Price {
  require mark < @items.size

  @items[@translate(mark)].price
}

fn Rubric.translate_all(self, marks: [ItemId]) -> List<ItemId> {
  require every mark in marks { mark < @items.size }
  claim every mark in marks { result.has(@translate(mark)) }
  claim every id in result {
    any mark in marks { @translate(mark) == id }
  }

  claim every i in 0..result.size {
    every j in 0..i { result[j] < result[i] }
  }

  var ids = marks.map(mark => @translate(mark)).sorted()
  ids.dedup()
  ids
}

// The current items with a proposal that isn't in force.
pub fn Rubric.disputed(self) -> List<ItemId> {
  claim every id: ItemId {
    result.has(id)
      == (@is_current(id) and any proposal in @items[id].price.proposals {
        proposal.points != @items[id].price.points
      })
  }

  @ids().filter(id => @items[id].fate is :current and @items[id].price.is_disputed())
}

// What a rubric makes of a submission's marks.
pub data Assessment {
  carried: List<ItemId>,    // The marks, translated, once each and in the order of their ids.
  undecided: List<ItemId>,  // Those of them that were split, and so need a second look.
  charged: List<ItemId>,    // Those of them that count toward the score.
  score: Points,
}

pub fn Assessment.needs_second_look(self) -> Bool { not @undecided.is_empty() }

// Whether a mark of item `id` may be a mark of the current item `mistake`.
pub spec fn Rubric.could_be(self, id: Int, mistake: Int) -> Bool {
  if @items.get(id)?.fate is some(:split(split)) {
    any candidate in split.candidates { candidate == mistake }
  } else {
    id == mistake
  }
}

spec fn Rubric.could_be_the_same(self, a: Int, b: Int) -> Bool {
  any mistake in 0..@items.size { @could_be(a, mistake) and @could_be(b, mistake) }
}

// Whether no two of these items could be the same mistake.
pub spec fn Rubric.are_apart(self, ids: [ItemId]) -> Bool {
  every i in 0..ids.size {
    every j in 0..i {
      every mistake in 0..@items.size {
        not (@could_be(ids[i], mistake) and @could_be(ids[j], mistake))
      }
    }
  }
}

pub fn Rubric.assess(self, marks: [ItemId]) -> Assessment {
  require every mark in marks { mark < @items.size }

  // A student is charged only for what they were marked with, and for all of that which is current.
  claim every id in result.charged {
    any mark in marks { @translate(mark) == id }
  }

  claim every mark in marks {
    if @items[@translate(mark)].fate is :current { result.charged.has(@translate(mark)) }
  }

  // An undecided mark is charged too, unless it could be the same mistake as another of the marks.
  claim every id in result.undecided {
    result.charged.has(id)
      or any other in result.carried { other != id and @could_be_the_same(id, other) }
  }

  claim every id: ItemId {
    result.carried.has(id) == any mark in marks { @translate(mark) == id }
  }

  claim every id: ItemId {
    result.undecided.has(id) == (result.carried.has(id) and @items[id].fate is :split(_))
  }

  // Nothing is charged twice, and no two charges could be for the same mistake.
  claim every i in 0..result.charged.size {
    every j in 0..i { result.charged[j] != result.charged[i] }
  }

  claim @are_apart(result.charged)
  claim result.needs_second_look()
    == any mark in marks { @items[@translate(mark)].fate is :split(_) }
  claim result.score.units == scoring.due_score(@maximum, @groups, result.charged.map(id => {
    Deduction { group: @items[id].group, points: @items[id].price.points }
  }))

  claim 0 <= result.score <= @maximum

  carried = @translate_all(marks)
  decided = carried.filter(id => @items[id].fate is :current)
  undecided = carried.filter(id => @items[id].fate is :split(_))
  charged = @charged_among(decided, undecided)
  prove every id in undecided { @could_be(id, @split_of(id).candidates[0]) }
  prove every id in decided { @could_be(id, id) }
  prove every id in charged { @could_be_the_same(id, id) }
  score = scoring.score(@maximum, @groups, charged.map(id => @items[id].deduction()))
  Assessment { carried, undecided, charged, score }
}

// A split item goes on costing what it did, unless it might be the same mistake as another of the
// submission's marks. Between two such items the later split is charged, since it was the one being
// charged before it was split.
fn Rubric.charged_among(self, decided: [ItemId], undecided: [ItemId]) -> List<ItemId> {
  proved require every id in decided { id < @items.size and @items[id].fate is :current }
  proved require @are_apart(decided)
  proved require every i in 0..undecided.size {
    every j in 0..i { undecided[j] != undecided[i] }
  }

  proved require every id in undecided { id < @items.size and @items[id].fate is :split(_) }
  claim every id in decided { result.has(id) }
  claim every id in result { decided.has(id) or undecided.has(id) }
  claim @are_apart(result)
  claim every id in undecided {
    result.has(id)
      or any other in decided + undecided { other != id and @could_be_the_same(id, other) }
  }

  var is_covered = List.filled(@items.size, false), charged = copy decided
  cover(edit is_covered, decided)
  latest_first = undecided.sorted_by(each => -@split_of(each).order)
  prove every i in 0..latest_first.size {
    every j in 0..i { latest_first[j] != latest_first[i] }
  }

  for at, id in latest_first {
    invariant every mistake in 0..@items.size {
      if is_covered[mistake] {
        decided.has(mistake) or any each in latest_first[..at] { @could_be(each, mistake) }
      }
    }

    invariant every each in latest_first[..at] {
      charged.has(each)
        or any other in decided + undecided { other != each and @could_be_the_same(each, other) }
    }

    invariant every each in charged {
      every mistake in 0..@items.size {
        if @could_be(each, mistake) { is_covered[mistake] }
      }
    }

    candidates = @split_of(id).candidates
    prove every mistake in candidates {
      if is_covered[mistake] {
        any other in decided + undecided { other != id and @could_be(other, mistake) }
      }
    }

    if not candidates.any(candidate => is_covered[candidate]) { charged.push(id) }
    cover(edit is_covered, candidates)
  }

  charged
}

fn cover(edit is_covered: [Bool], ids: [ItemId]) {
  claim every id in 0..is_covered.size { is_covered[id] == ((old is_covered)[id] or ids.has(id)) }

  for id in ids { is_covered[id] = true }
}

pub fn Rubric.split_of(self, id: ItemId) -> read Split {
  :split(split) = @items[id].fate else panic("an undecided item was split")
  split
}

fn Item.deduction(self) -> Deduction { Deduction { group: @group, points: @price.points } }
