// The promises in NOTES.md about an undo. Like those in promises.stet, they're here to be proved.
import ./edits { Edit, Merging, Undoing }
import ./price { Proposal }
import ./rubric {
  going_back_keeps_score, Item, ItemId, Rubric, undone_merge_goes_back, undone_split_goes_back,
}

// An edit that was accepted can be undone at once, and the rubric then has the items and caps that
// it had.
pub fn undoing_at_once_restores_the_rubric(
  before: Rubric,
  change: Edit,
  by: Str,
  undoing: Undoing,
  undoer: Str,
  instructor: Str,
) -> Rubric {
  require change is not :add_item(_) and change is not :add_group(_) and change is not :undo(_)
  claim succeeds and result.is_back_to(before)

  edited = change.applied_to(before, by, instructor) catch _ { return before }
  reversal = change.reversal(before)
  after = Edit.undo(undoing).applied_to(copy edited, undoer, instructor, reversal)
  if change is :merge(new) and reversal is some(:merge(merger)) {
    proof undone_merge_goes_back(before, edited, after, new.items, merger)
  } else if reversal is some(:split(whole, parts)) {
    proof undone_split_goes_back(before, edited, after, whole, parts)
  }

  after
}

// Such a rubric also has the same disputes, and gives any marks the same score and second look.
pub fn a_restored_rubric_grades_as_before(
  before: Rubric,
  after: Rubric,
  marks: [ItemId],
  id: ItemId,
) -> Bool {
  proved require after.is_back_to(before)
  require every mark in marks { mark < before.items.size }
  claim result

  proof going_back_keeps_score(before, after, marks)
  (was, now) = (before.assess(marks), after.assess(marks))
  now.score == was.score
    and now.undecided.has(id) == was.undecided.has(id)
    and after.disputed().has(id) == before.disputed().has(id)
}

// Whatever has happened since a merge, undoing it gives its marks what they stood for before. So a
// student is charged for a source exactly when they have a mark that stood for it.
pub fn undoing_a_merge_charges_only_chosen_sources(
  before: Rubric,
  merging: Merging,
  later: Rubric,
  undoing: Undoing,
  by: Str,
  instructor: Str,
  marks: [ItemId],
  source: ItemId,
) -> Bool {
  require every mark in marks { mark < later.items.size }
  require source < before.items.size < later.items.size and before.items[source].fate is :current

  // The source's marks still stand for the merged item.
  require every mark in 0..before.items.size {
    if before.translate(mark) == source { later.translate(mark) == before.items.size }
  }

  claim if succeeds { result }

  after = Edit.undo(undoing).applied_to(later, by, instructor, Edit.merge(merging).reversal(before))
  prove after.is_current(source)
  prove every mark in 0..later.items.size {
    (after.translate(mark) == source)
      == (mark < before.items.size and before.translate(mark) == source)
  }

  after.assess(marks).charged.has(source)
    == marks.any(mark => mark < before.items.size and before.translate(mark) == source)
}

// If the items that an edit concerns are as it left them, then undoing it loses nobody else's
// proposal, whatever has happened to the other items.
pub fn undoing_loses_only_its_authors_proposals(
  before: Rubric,
  change: Edit,
  author: Str,
  later: Rubric,
  undoing: Undoing,
  undoer: Str,
  instructor: Str,
  item: ItemId,
  value: Proposal,
) -> Bool {
  require item < later.items.size and holds(later.items[item], value) and value.by != author
  claim if succeeds { result }

  edited = change.applied_to(before, author, instructor)
  reversal = change.reversal(before) else return true
  is_as_left = later.items.size >= edited.items.size and reversal.items().all(id => {
    later.items[id].price == edited.items[id].price and later.translate(id) == edited.translate(id)
  })

  if not is_as_left { return true }

  after = Edit.undo(undoing).applied_to(later, undoer, instructor, reversal)
  if change is :merge(new) {
    // The merged item's proposals all came from the items that joined it, and those come back.
    prove every id in 0..before.items.size {
      if before.joins(id, new.items) { reversal.items().has(id) }
    }

    prove every id, was in before.items {
      if before.joins(id, new.items) {
        after.items[id].fate == was.fate and after.items[id].price == was.price
      }
    }

    prove item != before.items.size or any id in 0..before.items.size {
      reversal.items().has(id) and holds(after.items[id], value)
    }
  } else {
    prove holds(after.items[item], value)
  }

  holds(after.items[item], value) or reversal.items().any(id => holds(after.items[id], value))
}

fn holds(item: Item, value: Proposal) -> Bool {
  item.fate is not :merged(_) and item.price.proposals.has(value)
}
