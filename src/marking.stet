// The routes that mark submissions and show their scores. A score isn't stored. It's worked out
// from the marks and today's rubric, so it can't be out of date.
import error
import json { Json }
import server/http { Request, Response, SignedIn }
import server/private_rows { Private }
import server/verbs { Verbs }
import ./access { Viewer }
import ./history
import ./paging { Page, Wanted }
import ./refusing
import ./rubric { ItemId, max_items, Refusal, Rubric }
import ./scoring { GroupId, Points }
import ./state { database, ScoreChange, State, Submission }
import ./students { student_named }

const max_submissions = 5_000

pub fn add_routes(edit router: http.Router<Text>) {
  router.write("PUT /assignments/:id/submissions/:student*", mark)
  router.read("GET /assignments/:id/submissions/:student*", show)
  router.read("GET /assignments/:id/submissions", list_all)
  router.read("GET /assignments/:id/second-look", list_flagged)
}

data DeductionView is Json { item: ItemId, group: GroupId?, points: Points }
data UndecidedView is Json { item: ItemId, candidates: List<ItemId> }

data SubmissionView is Json {
  student: Text,
  revision: Int,
  marked_by: Text,
  marks: List<ItemId>,
  deductions: List<DeductionView>,
  undecided: List<UndecidedView>,
  needs_second_look: Bool,
  score: Points,
}

fn view(current: Rubric, student: Str, submission: Submission) -> SubmissionView {
  assessment = current.assess(submission.marks)
  SubmissionView {
    student,
    revision: submission.revision,
    marked_by: submission.by,
    marks: assessment.carried,
    deductions: assessment.charged.map(item => DeductionView {
      item,
      group: current.items[item].group,
      points: current.items[item].price.points,
    }),
    undecided: assessment.undecided.map(item => UndecidedView {
      item,
      candidates: current.split_of(item).candidates,
    }),
    needs_second_look: assessment.needs_second_look(),
    score: assessment.score,
  }
}

type Marks = List<ItemId> where it.size <= max_items

// `revision` is that of the marks that these replace, or 0 if the submission is new.
data Marking is Json { marks: Marks, revision: Size = 0 }

fn mark(
  caller: SignedIn<Text>,
  request: Request,
  id: Str,
  student: http.WithSlashes,
  new: Marking,
) -> Response {
  access.write(request, caller, id, (state, tx, viewer) => {
    name = student_named(student, :marking)
    http.json_of(200, make_marking(edit state, viewer, name, new, tx.now))
  })
}

// Saves the marks and records them, and returns the submission as it now is.
fn make_marking(
  edit state: State,
  viewer: Viewer,
  student: Str,
  new: Marking,
  now: Moment,
) -> SubmissionView {
  id = viewer.assignment()
  current = viewer.rubric(state)
  earlier = viewer.submission(state, student)
  check_marking(new, current, earlier)
  if earlier is none { check_room(state, id) }

  submission = Submission { marks: new.marks, revision: new.revision + 1, by: viewer.name() }
  state.submissions.put((id, student), Private(id, submission))

  shown = view(current, student, submission)
  change = ScoreChange {
    from: earlier.map(replaced => current.assess(replaced.marks).score),
    to: shown.score,
    cause: :marked(by: viewer.name(), at: now, marks: new.marks),
  }

  history.record(edit state, viewer, student, submission.revision, change)
  shown
}

fn check_marking(new: Marking, current: Rubric, earlier: Submission?) {
  for item in new.marks {
    current.check_known(item) catch Refusal(refusal) { fail refusal.error() }
  }

  if new.revision != (earlier?.revision else 0) {
    fail refusing.refusal(409, "These marks have changed. Read them again.", code: "stale_revision")
  }
}

fn check_room(state: State, assignment: Str) {
  if state.submissions.count_under(assignment) >= max_submissions {
    fail refusing.refusal(
      409,
      "An assignment may have at most {max_submissions} submissions.",
      code: "too_many_submissions",
    )
  }
}

fn show(
  caller: SignedIn<Text>,
  request: Request,
  id: Str,
  student: http.WithSlashes,
) -> SubmissionView {
  name = student_named(student, :lookup)
  database.read(request, state => {
    viewer = access.viewer_for(state, caller, id)
    view(viewer.rubric(state), name, error.found(viewer.submission(state, name)))
  })
}

fn list_all(
  caller: SignedIn<Text>,
  request: Request,
  id: Str,
  wanted: Wanted,
) -> Page<SubmissionView> {
  list(caller, request, id, wanted, only_flagged: false)
}

fn list_flagged(
  caller: SignedIn<Text>,
  request: Request,
  id: Str,
  wanted: Wanted,
) -> Page<SubmissionView> {
  list(caller, request, id, wanted, only_flagged: true)
}

fn list(
  caller: SignedIn<Text>,
  request: Request,
  id: Str,
  wanted: Wanted,
  only_flagged: Bool,
) -> Page<SubmissionView> {
  database.read(request, state => {
    viewer = access.viewer_for(state, caller, id)
    current = viewer.rubric(state)
    rows = state.submissions.all().under(id)
    Page(rows.page<SubmissionView>(wanted.from, wanted.limit, ((_, student), stored) => {
      shown = view(current, student, viewer.open(stored))
      if shown.needs_second_look or not only_flagged { shown } else { none }
    }))
  })
}
