// The two rules that tie each score to its history. `State.rules` has them proved of every write.
part of state

// Whether every score that has moved since `before` has a new entry in its student's history.
pub spec fn State.records_every_move(self, before: State) -> Bool {
  every key: ChangeKey {
    (id, student, _, _) = key
    has_moved = @due_score(id, student) != before.due_score(id, student)
    if before.rubrics.row(id) is not none and has_moved and @is_latest(key) {
      @has_new_entry(before, key)
    }
  }
}

// Whether each new entry has the scores from before and after. One that's put down to an edit needs
// a new edit and a score that moved, and any other needs a new marking.
pub spec fn State.records_only_what_happened(self, before: State) -> Bool {
  every key: ChangeKey {
    (id, student, _, _) = key
    if @has_new_entry(before, key) {
      @is_latest(key)
        and opened(@score_changes.row(key), id) is some(entry)
        and entry.from?.units == before.due_score(id, student)
        and entry.to.units == @due_score(id, student)
        and if entry.cause is :edited {
          entry.from != entry.to and @edit_count(id) > before.edit_count(id)
        } else {
          @submissions.row((id, student)) != before.submissions.row((id, student))
        }
    }
  }
}

// The student's score in hundredths of a point, if they've been marked.
spec fn State.due_score(self, id: Str, student: Str) -> Int? {
  rubric = try opened(@rubrics.row(id), id)
  submission = try opened(@submissions.row((id, student)), id)
  rubric.due_score(submission.marks)
}

// Whether the key has today's version of the rubric, and today's revision of the submission.
spec fn State.is_latest(self, key: ChangeKey) -> Bool {
  (id, student, version, revision) = key
  version == @edit_count(id)
    and revision == (opened(@submissions.row((id, student)), id)?.revision else 0)
}

spec fn State.has_new_entry(self, before: State, key: ChangeKey) -> Bool {
  @score_changes.row(key) is not none and before.score_changes.row(key) is none
}
