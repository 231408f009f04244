// The promises in NOTES.md, from an edit or a run of edits through to what a student is charged.
// Nothing calls these functions. They're here to be proved, for every rubric and any marks.
import ./edits { Edit, Merging, Splitting, Valuation }
import ./price { Proposal }
import ./rubric { Item, ItemId, Reversal, Rubric, split_keeps_score }
import ./scoring { Points }

// However many of the sources a submission carried, it's charged for the merged item exactly once,
// and for none of the sources.
pub fn merging_charges_once(
  rubric: Rubric,
  merging: Merging,
  by: Str,
  instructor: Str,
  marks: [ItemId],
) -> Bool {
  require every mark in marks { mark < rubric.items.size }
  require any mark in marks { merging.items.has(rubric.translate(mark)) }
  claim if succeeds { result }

  merged = rubric.items.size
  after = Edit.merge(merging).applied_to(rubric, by, instructor)
  charged = after.assess(marks).charged
  prove charged.has(merged)
  times = charged.count(id => id == merged)
  times == 1 and not charged.any(id => merging.items.has(id))
}

// A submission that carried the source needs a second look, and isn't charged for any of the parts.
pub fn splitting_flags_without_guessing(
  rubric: Rubric,
  splitting: Splitting,
  by: Str,
  instructor: Str,
  marks: [ItemId],
) -> Bool {
  require every mark in marks { mark < rubric.items.size }
  require any mark in marks { rubric.translate(mark) == splitting.item }
  claim if succeeds { result }

  first_part = rubric.items.size
  assessment = Edit.split(splitting).applied_to(rubric, by, instructor).assess(marks)
  assessment.needs_second_look() and assessment.charged.all(id => id < first_part)
}

// A split leaves every score as it was.
pub fn splitting_moves_no_score(
  before: Rubric,
  splitting: Splitting,
  by: Str,
  instructor: Str,
  marks: [ItemId],
) -> Bool {
  require every mark in marks { mark < before.items.size }
  claim if succeeds { result }

  after = Edit.split(splitting).applied_to(before, by, instructor)
  proof split_keeps_score(before, after, splitting.item, marks)
  after.assess(marks).score == before.assess(marks).score
}

// An edit that someone sends. If it's refused, the run goes on without it. An undo may have any
// reversal at all.
pub data Attempt { by: Text, change: Edit, undone: Reversal? }

fn Attempt.reversal(self) -> Reversal? {
  if @change is :undo(_) { @undone } else { none }
}

fn Attempt.undoes_merge_into(self, item: ItemId) -> Bool {
  @reversal() is some(:merge(merger)) and merger.merged == item
}

fn Attempt.made_on(self, take rubric: Rubric, instructor: Str) -> Rubric {
  spec before = old rubric
  claim result.items.size >= before.items.size
  claim every mark in 0..before.items.size {
    @undoes_merge_into(before.translate(mark))
      or result.translate(mark) == result.translate(before.translate(mark))
  }

  claim every id, was in before.items {
    if was.fate is :split(_) and not @takes_back(id, was) {
      now = result.items[id]
      now.fate is :split(_)
        and now.group == was.group
        and (now.price == was.price or @resets_price(id))
    }
  }

  claim every mark in 0..before.items.size {
    every value in before.price_of(mark).proposals {
      @may_replace_value(before, before.translate(mark), value.by)
        or result.price_of(mark).proposals.has(value)
    }
  }

  claim every mark in 0..before.items.size {
    every value in before.price_of(mark).proposals {
      if @by != value.by and not @may_replace_value(before, before.translate(mark), value.by) {
        result.price_of(mark).points <= max(before.price_of(mark).points, value.points)
          or (@change is :merge(_) and result.price_of(mark).has_value_of(instructor))
      }
    }
  }

  claim every mark in 0..before.items.size {
    was = before.price_of(mark)
    if was.has_value_of(instructor)
        and not @may_replace_value(before, before.translate(mark), instructor) {
      result.price_of(mark).has_value_of(instructor) and result.price_of(mark).points <= was.points
    }
  }

  @change.applied_to(rubric, @by, instructor, @undone) catch _ { rubric }
}

// Two marks that have been merged stand for one item through any later edits, until the merge that
// made that item is undone. `Rubric.assess` charges no item twice.
pub fn merged_marks_stay_one(
  take rubric: Rubric,
  a: ItemId,
  b: ItemId,
  instructor: Str,
  run: [Attempt],
) -> Bool {
  require a < rubric.items.size and b < rubric.items.size
  require rubric.translate(a) == rubric.translate(b)
  claim result

  for attempt in run {
    // Each edit takes a mark wherever it takes the item that the mark stood for.
    invariant rubric.translate(a) == rubric.translate(b)

    if attempt.undoes_merge_into(rubric.translate(a)) { return true }
    rubric = attempt.made_on(rubric, instructor)
  }

  rubric.translate(a) == rubric.translate(b)
}

// Whether this merges all of a split item's candidates, or undoes its split or one that made them
// all.
fn Attempt.takes_back(self, id: Int, item: Item) -> Bool {
  :split(split) = item.fate else return false
  if @reversal() is some(:split(whole, parts)) {
    return whole == id or split.candidates.all(candidate => parts.has(candidate))
  }

  @change is :merge(new) and split.candidates.all(candidate => new.items.has(candidate))
}

// Whether this settles the item, or undoes a settlement or a reweighting of it.
fn Attempt.resets_price(self, item: Int) -> Bool {
  (@change is :settle(new) and new.item == item)
    or (@reversal() is some(:price(id, _)) and id == item)
}

// A submission stays flagged through any run of edits, until its split is taken back. Meanwhile
// the split item keeps its group, and only a settlement or its undo changes its price.
pub fn a_flag_outlasts_edits(
  take rubric: Rubric,
  marks: [ItemId],
  mark: ItemId,
  instructor: Str,
  run: [Attempt],
) -> Bool {
  require every each in marks { each < rubric.items.size }
  require marks.has(mark) and rubric.items[rubric.translate(mark)].fate is :split(_)
  claim result

  id = rubric.translate(mark)
  group = rubric.items[id].group
  var price = copy rubric.items[id].price
  for attempt in run {
    invariant rubric.translate(mark) == id and rubric.items[id].fate is :split(_)

    if attempt.takes_back(id, rubric.items[id]) { return true }
    rubric = attempt.made_on(rubric, instructor)
    if attempt.resets_price(id) { price = rubric.items[id].price }
  }

  now = rubric.items[id]
  rubric.assess(marks).needs_second_look() and now.price == price and now.group == group
}

// Whether this reweights the item, or names the points in a merge that it joins.
fn Attempt.names_value(self, rubric: Rubric, item: ItemId) -> Bool {
  match @change {
    :reweight(new) => new.item == item
    :merge(new) => new.points is not none
      and (new.items.has(item) or rubric.merger_of(new.items).taken_back.has(item))
    else => false
  }
}

// Whether this settles the item, is `person`'s own new value for it, or undoes an edit that made it
// or valued it.
fn Attempt.may_replace_value(self, rubric: Rubric, item: ItemId, person: Str) -> Bool {
  @resets_price(item)
    or (@by == person and @names_value(rubric, item))
    or @undoes_merge_into(item)
    or (@reversal() is some(:split(_, parts)) and parts.has(item))
}

// Someone's value for an item follows its marks through any run of edits, until one of those
// replaces it. If it's not in force, the item is listed as disputed.
pub fn no_value_is_overruled_unseen(
  take rubric: Rubric,
  mark: ItemId,
  value: Proposal,
  instructor: Str,
  run: [Attempt],
) -> Bool {
  require mark < rubric.items.size and rubric.price_of(mark).proposals.has(value)
  claim result

  for attempt in run {
    // A merge pools the proposals of every item whose marks it takes over, even a split one.
    invariant mark < rubric.items.size and rubric.price_of(mark).proposals.has(value)

    if attempt.may_replace_value(rubric, rubric.translate(mark), value.by) { return true }
    rubric = attempt.made_on(rubric, instructor)
  }

  price = rubric.price_of(mark)
  is_listed = rubric.disputed().has(rubric.translate(mark))
  price.proposals.has(value) and (price.points == value.points or is_listed)
}

// Whatever graders have done to the rubric, the instructor can settle what any mark costs, unless
// nobody has a value for it. Her value is then in force, and the dispute is over.
pub fn any_mark_can_be_settled(
  rubric: Rubric,
  mark: ItemId,
  instructor: Str,
  points: Points,
) -> Bool {
  require mark < rubric.items.size and not rubric.price_of(mark).proposals.is_empty()
  claim succeeds and result

  item = rubric.translate(mark)
  after = Edit.settle(Valuation { item, points }).applied_to(rubric, instructor, instructor)
  after.price_of(mark).points == points and not after.disputed().has(item)
}

// If an item with the instructor's value joins a merge, the merged item has her value too.
pub fn merging_keeps_the_instructors_value(
  rubric: Rubric,
  merging: Merging,
  by: Str,
  instructor: Str,
) -> Rubric {
  proved require any id, item in rubric.items {
    rubric.joins(id, merging.items) and item.price.has_value_of(instructor)
  }

  claim if succeeds {
    result.items[rubric.items.size].price.has_value_of(instructor)
  }

  Edit.merge(merging).applied_to(rubric, by, instructor)
}

// If nobody else has a value for the items that join a merge, its points are the merged item's only
// value, whatever those items cost.
pub fn merging_ones_own_items_costs_the_points(
  rubric: Rubric,
  merging: Merging,
  points: Points,
  by: Str,
  instructor: Str,
) -> Bool {
  require merging.points == points
  proved require every id, item in rubric.items {
    if rubric.joins(id, merging.items) {
      every proposal in item.price.proposals { proposal.by == by }
    }
  }

  claim if succeeds { result }

  merged = rubric.items.size
  after = Edit.merge(merging).applied_to(rubric, by, instructor)
  price = after.items[merged].price
  price.points == points
    and price.proposals.all(proposal => proposal == Proposal { by, points })
    and not after.disputed().has(merged)
}

// If someone else has another value for an item that joins a merge, a grader's points can't lower
// what the merged item costs, or raise it above what that item cost. It's listed as disputed.
pub fn a_graders_points_overrule_nobody(
  rubric: Rubric,
  merging: Merging,
  points: Points,
  item: ItemId,
  value: Proposal,
  by: Str,
  instructor: Str,
) -> Bool {
  require merging.points == points and by != instructor
  require item < rubric.items.size and rubric.items[item].price.proposals.has(value)
  require value.by != by and value.points != points
  proved require rubric.joins(item, merging.items)
  claim if succeeds { result }

  merged = rubric.items.size
  named = Edit.merge(merging).applied_to(rubric, by, instructor)
  unnamed = Edit.merge(Merging { ..merging, points: none }).applied_to(rubric, by, instructor)
  (price, usual) = (named.items[merged].price, unnamed.items[merged].price.points)
  usual <= price.points <= max(usual, rubric.items[item].price.points)
    and price.proposals.has(value)
    and named.disputed().has(merged)
}

// If a grader's points are only a proposal, the merged item costs what a joining item did that
// someone else has valued.
pub fn a_contested_merge_costs_someone_elses_item(
  rubric: Rubric,
  merging: Merging,
  points: Points,
  by: Str,
  instructor: Str,
) -> Rubric {
  require merging.points == points and by != instructor
  proved require any id, item in rubric.items {
    rubric.joins(id, merging.items) and item.price.is_against(by, points)
  }

  claim if succeeds {
    any id, item in rubric.items {
      rubric.joins(id, merging.items)
        and result.items[rubric.items.size].price.points == item.price.points
        and any proposal in item.price.proposals { proposal.by != by }
    }
  }

  Edit.merge(merging).applied_to(rubric, by, instructor)
}

// Once the instructor's value is in force for a mark, then whatever anyone does to the rubric, the
// mark costs a value that she has named, and no more than it did, until she decides otherwise or an
// edit that made or valued its item is undone.
pub fn the_instructors_value_outlasts_edits(
  take rubric: Rubric,
  mark: ItemId,
  instructor: Str,
  run: [Attempt],
) -> Bool {
  proved require mark < rubric.items.size and rubric.price_of(mark).has_value_of(instructor)
  claim result

  points = rubric.price_of(mark).points
  for attempt in run {
    invariant mark < rubric.items.size and rubric.price_of(mark).has_value_of(instructor)

    // Only her own points in a merge could raise it, and those end the promise.
    invariant rubric.price_of(mark).points <= points

    if attempt.may_replace_value(rubric, rubric.translate(mark), instructor) { return true }
    rubric = attempt.made_on(rubric, instructor)
  }

  price = rubric.price_of(mark)
  price.proposals.has(Proposal { by: instructor, points: price.points }) and price.points <= points
}

// Once someone's value is in force, no run of other people's edits makes the item cost more, unless
// one of them settles it, or undoes an edit that made or valued it. The one exception is a merge
// that raises it to the instructor's value, which is then the most that it can cost.
pub fn no_value_is_raised_by_others(
  take rubric: Rubric,
  mark: ItemId,
  value: Proposal,
  instructor: Str,
  run: [Attempt],
) -> Bool {
  require mark < rubric.items.size and rubric.price_of(mark).proposals.has(value)
  require rubric.price_of(mark).points == value.points
  require every attempt in run { attempt.by != value.by }
  claim result

  var most = value.points
  for attempt in run {
    invariant mark < rubric.items.size and rubric.price_of(mark).proposals.has(value)
    invariant rubric.price_of(mark).points <= most and value.points <= most

    if attempt.may_replace_value(rubric, rubric.translate(mark), value.by) { return true }
    rubric = attempt.made_on(rubric, instructor)
    if attempt.change is :merge(_) and rubric.price_of(mark).value_of(instructor) is some(hers) {
      most = max(most, hers)
    }
  }

  rubric.price_of(mark).points <= most
}

// If someone else has a value for an item, a grader who splits it and merges the parts leaves it
// at the value that it had, unless they name the points that everyone else has proposed. Its marks
// need no second look.
pub fn taking_back_a_split_keeps_its_value(
  rubric: Rubric,
  splitting: Splitting,
  merging: Merging,
  by: Str,
  instructor: Str,
) -> Bool {
  require by != instructor
  require splitting.item < rubric.items.size
  require any proposal in rubric.price_of(splitting.item).proposals { proposal.by != by }
  require merging.items.size == splitting.parts.size
  require every at, id in merging.items { id == rubric.items.size + at }
  claim if succeeds { result }

  divided = Edit.split(splitting).applied_to(rubric, by, instructor)
  rejoined = Edit.merge(merging).applied_to(copy divided, by, instructor)
  prove divided.is_taken_back(splitting.item, merging.items)
  prove every item in rubric.items {
    if item.fate is :split(split) {
      any candidate in split.candidates {
        candidate != splitting.item and not merging.items.has(candidate)
      }
    }
  }

  // Any other split item still has a candidate that isn't a part, so only this one is taken back.
  prove every id in merging.items { id >= rubric.items.size }
  prove every id, item in rubric.items {
    if item.fate is :split(was) {
      every candidate in was.candidates {
        candidate == splitting.item
          or (divided.items[id].fate is :split(now) and now.candidates.has(candidate))
      }
    }
  }

  prove every id, item in rubric.items {
    if item.fate is :split(_) { not divided.is_taken_back(id, merging.items) }
  }

  (was, now) = (rubric.price_of(splitting.item), rejoined.price_of(splitting.item))
  is_agreed = was.proposals.all(proposal => proposal.by == by or merging.points == proposal.points)
  (now.points == was.points or (is_agreed and merging.points == now.points))
    and not rejoined.assess([splitting.item]).needs_second_look()
}
