// The spec's promises about merging and splitting, from an edit through to what a student is
// charged. Nothing calls these functions. They're here to be proved, for every rubric and any
// marks.
import ./rubric { ItemId, Part, Rubric }
import ./scoring { Label }

// However many of the sources a submission carried, it's charged for the merged item exactly once,
// and for none of the sources.
pub fn merging_charges_once(
  take rubric: Rubric,
  sources: [ItemId],
  description: Label,
  by: Str,
  marks: [ItemId],
) -> Bool {
  require every mark in marks { mark < rubric.items.size }
  require any mark in marks { sources.has(rubric.translate(mark)) }
  claim if succeeds { result }

  merged = rubric.items.size
  rubric.merge(sources, description, by)
  charged = rubric.assess(marks).charged
  charged.count(id => id == merged) == 1 and not charged.any(id => sources.has(id))
}

// A submission that carried the source needs a second look, and isn't charged for any of the parts.
pub fn splitting_flags_without_guessing(
  take rubric: Rubric,
  source: ItemId,
  parts: [Part],
  by: Str,
  marks: [ItemId],
) -> Bool {
  require every mark in marks { mark < rubric.items.size }
  require any mark in marks { rubric.translate(mark) == source }
  claim if succeeds { result }

  first_part = rubric.items.size
  rubric.split(source, parts, by)
  assessment = rubric.assess(marks)
  assessment.needs_second_look() and assessment.charged.all(id => id < first_part)
}
