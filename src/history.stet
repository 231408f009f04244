// The record of what changed each student's score, and the routes that show it.
import error
import json { Json }
import server/http { Request, SignedIn }
import server/private_rows { Private }
import server/verbs { Verbs }
import ./access { Viewer }
import ./edits { Edit }
import ./paging { Page, PageSize, Wanted }
import ./refusing
import ./rubric { ItemId, Rubric }
import ./scoring { GroupId, Points }
import ./state { ChangeKey, database, EditRecord, opened, ScoreChange, State }
import ./students { student_named }

const max_score_changes = 1_000_000  // for one assignment

pub fn add_routes(edit router: http.Router<Text>) {
  router.read("GET /assignments/:id/edits", list_edits)
  router.read("GET /assignments/:id/edits/:version/scores", list_scores_changed)
  router.read("GET /assignments/:id/submissions/:student*/history", list_changes)
}

// Records a change to the score of the submission with this revision, under the rubric's latest
// version.
pub fn record(
  edit state: State,
  viewer: Viewer,
  student: Str,
  revision: Int,
  take change: ScoreChange,
  limit: Int = max_score_changes,
) {
  id = viewer.assignment()
  if state.score_changes.count_under(id) >= limit {
    fail refusing.refusal(
      409,
      "An assignment may have at most {limit} entries in its students' histories.",
      code: "history_is_full",
    )
  }

  state.score_changes.insert((id, student, state.version(id), revision), Private(id, change))
}

// Whether the edit that turned the rubric `before` into `after` is owed an entry under this key.
spec fn is_owed(state: State, id: Str, before: Rubric, after: Rubric, key: ChangeKey) -> Bool {
  key.0 == id
    and key.2 == state.edit_count(id)
    and opened(state.submissions.row((key.0, key.1)), id) is some(submission)
    and key.3 == submission.revision
    and before.due_score(submission.marks) != after.due_score(submission.marks)
}

// Whether this entry says what that edit did to the score of the submission that `key` names.
spec fn is_true_entry(
  stored: Private<ScoreChange>?,
  state: State,
  before: Rubric,
  after: Rubric,
  key: ChangeKey,
) -> Bool {
  opened(state.submissions.row((key.0, key.1)), key.0) is some(submission)
    and opened(stored, key.0) is some(entry)
    and entry.cause is :edited
    and entry.from?.units == before.due_score(submission.marks)
    and entry.to.units == after.due_score(submission.marks)
}

// Records each score that the latest edit changed, by turning the rubric `before` into `after`.
pub fn record_edit(edit state: State, viewer: Viewer, before: Rubric, after: Rubric) {
  spec was = old state
  spec id = viewer.assignment()
  claim if succeeds {
    every key: ChangeKey {
      if is_owed(was, id, before, after, key) {
        was.score_changes.row(key) is none
          and is_true_entry(state.score_changes.row(key), was, before, after, key)
      } else {
        identical(state.score_changes.row(key), was.score_changes.row(key))
      }
    }
  }

  rows = state.submissions.all().under(viewer.assignment()).to_list()
  prove every i in 0..rows.size {
    rows[i].0.0 == id and identical(was.submissions.row(rows[i].0), some(rows[i].1))
  }

  prove every name: Text {
    if was.submissions.row((id, name)) is not none {
      any i in 0..rows.size { rows[i].0.1 == name }
    }
  }

  for at, ((_, student), stored) in rows {
    invariant identical(state.edits, was.edits)
    invariant every key: ChangeKey {
      identical(state.score_changes.row(key), was.score_changes.row(key))
        or (is_owed(was, id, before, after, key)
          and was.score_changes.row(key) is none
          and is_true_entry(state.score_changes.row(key), was, before, after, key))
    }

    invariant every i in 0..at {
      every key: ChangeKey {
        if key.1 == rows[i].0.1 and is_owed(was, id, before, after, key) {
          was.score_changes.row(key) is none and state.score_changes.row(key) is not none
        }
      }
    }

    submission = viewer.open(stored)
    (from, to) = (before.assess(submission.marks).score, after.assess(submission.marks).score)
    if from != to {
      record(edit state, viewer, student, submission.revision, ScoreChange {
        from,
        to,
        cause: :edited,
      })
    }
  }
}

pub data EditView is Json {
  version: Int,
  by: Text,
  at: Moment,
  change: Edit,
  new_items: List<ItemId>,
  new_group: GroupId?,
  scores_changed: Int,
  undone_by: Int?,
}

pub fn edit_view(state: State, viewer: Viewer, version: Int) -> EditView {
  id = viewer.assignment()
  EditRecord { by, at, change, new_items, new_group, .. } = viewer.edit_record(state, version)
  scores_changed = state.score_changes.count_by(it => it.by_edit, (id, version))
  undone_by = state.undone_by(id, version)
  EditView { version, by, at, change, new_items, new_group, scores_changed, undone_by }
}

fn instructor_for(state: State, caller: SignedIn<Text>, id: Str) -> Viewer {
  viewer = access.viewer_for(state, caller, id)
  viewer.permit(:see_history)
  viewer
}

data WantedEdits is http.Query { from: Text = "", limit: PageSize = 100, changed_scores: Bool? }

fn list_edits(
  caller: SignedIn<Text>,
  request: Request,
  id: Str,
  wanted: WantedEdits,
) -> Page<EditView> {
  database.read(request, state => {
    viewer = access.viewer_for(state, caller, id)
    rows = state.edits.all().under(id)
    Page(rows.page<EditView>(wanted.from, wanted.limit, ((_, version), stored) => {
      if not viewer.oversees(viewer.open(stored)) { return none }

      view = edit_view(state, viewer, version)
      if wanted.changed_scores is some(changed) and changed != (view.scores_changed > 0) {
        return none
      }

      view
    }))
  })
}

data StudentChange is Json { student: Text, from: Points?, to: Points }

fn list_scores_changed(
  caller: SignedIn<Text>,
  request: Request,
  id: Str,
  version: Int,
  wanted: Wanted,
) -> Page<StudentChange> {
  database.read(request, state => {
    viewer = instructor_for(state, caller, id)
    if not state.edits.has((id, version)) { fail error.not_found() }

    rows = state.score_changes.all_with_key(it => it.by_edit, (id, version))
    Page(rows.page(wanted.from, wanted.limit, ((_, student, _, _), stored) => {
      change = viewer.open(stored)
      StudentChange { student, from: change.from, to: change.to }
    }))
  })
}

data MarkingView is Json { revision: Int, by: Text, at: Moment, marks: List<ItemId> }

// It has either `edited` or `marked`.
data ChangeView is Json {
  from: Points?,
  to: Points,
  edited: EditView? = none,
  marked: MarkingView? = none,
}

fn list_changes(
  caller: SignedIn<Text>,
  request: Request,
  id: Str,
  student: http.WithSlashes,
  wanted: Wanted,
) -> Page<ChangeView> {
  name = student_named(student, :lookup)
  database.read(request, state => {
    viewer = instructor_for(state, caller, id)
    if not state.submissions.has((id, name)) { fail error.not_found() }

    rows = state.score_changes.all().under((id, name))
    Page(rows.page(wanted.from, wanted.limit, ((_, _, version, revision), stored) => {
      ScoreChange { from, to, cause } = viewer.open(stored)
      match cause {
        :edited => ChangeView { from, to, edited: edit_view(state, viewer, version) }
        :marked(by, at, marks) => ChangeView {
          from,
          to,
          marked: MarkingView { revision, by, at, marks },
        }
      }
    }))
  })
}
