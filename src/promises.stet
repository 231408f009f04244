// The spec's promises about merging and splitting, from an edit through to what a student is
// charged. Nothing calls these functions. They're here to be proved, for every rubric and any
// marks.
import ./edits { Merging, Splitting, Edit }
import ./rubric { ItemId, Rubric }

// However many of the sources a submission carried, it's charged for the merged item exactly once,
// and for none of the sources.
pub fn merging_charges_once(rubric: Rubric, merging: Merging, by: Str, marks: [ItemId]) -> Bool {
  require every mark in marks { mark < rubric.items.size }
  require any mark in marks { merging.items.has(rubric.translate(mark)) }
  claim if succeeds { result }

  merged = rubric.items.size
  after = Edit.merge(merging).applied_to(rubric, by)
  charged = after.assess(marks).charged
  prove charged.has(merged)
  prove after.could_be(merged, merged)
  prove every i in 0..charged.size {
    every j in 0..i { not (charged[i] == merged and charged[j] == merged) }
  }

  prove charged.count(id => id == merged) == 1
  charged.count(id => id == merged) == 1 and not charged.any(id => merging.items.has(id))
}

// A submission that carried the source needs a second look, and isn't charged for any of the parts.
pub fn splitting_flags_without_guessing(
  rubric: Rubric,
  splitting: Splitting,
  by: Str,
  marks: [ItemId],
) -> Bool {
  require every mark in marks { mark < rubric.items.size }
  require any mark in marks { rubric.translate(mark) == splitting.item }
  claim if succeeds { result }

  first_part = rubric.items.size
  assessment = Edit.split(splitting).applied_to(rubric, by).assess(marks)
  assessment.needs_second_look() and assessment.charged.all(id => id < first_part)
}
