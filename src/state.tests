// These tests break each rule in `State.rules` on purpose. The routes never do, so nothing else
// would notice if a rule were weakened.
import ./edits { Valuation }
import ./scoring { Points }

fn seat(edit state: State, name: Str, role: Role) {
  state.seats.put(("lists", name), Private("lists", Seat { name, role }))
}

const reweighting: Edit = :reweight(Valuation { item: 0, points: 1 })

fn record(edit state: State, version: Int, change: Edit) {
  row = EditRecord { by: "ann", at: Moment.epoch(), change, new_items: [], new_group: none }
  state.edits.put(("lists", version), Private("lists", row))
}

fn set_rubric(edit state: State, maximum: Points) {
  state.rubrics.put("lists", Private("lists", Rubric(maximum)))
}

fn mark(edit state: State, revision: Size, is_recorded: Bool = true) {
  state.submissions.put(("lists", "sam"), Private("lists", Submission {
    marks: [],
    revision,
    by: "ann",
  }))

  if is_recorded {
    change = ScoreChange { from: none, to: 20, cause: :marked("ann", Moment.epoch(), []) }
    state.score_changes.put(("lists", "sam", 1, revision), Private("lists", change))
  }
}

// Returns whether the rules let `member` make this change to an assignment whose instructor is Ines
// and whose grader is Ann.
fn is_allowed(member: Str, change: fn(edit State)) -> Bool {
  var before = State {}
  before.assignments.put("lists", Private("lists", Assignment { title: "Lists" }))
  seat(edit before, "ines", :instructor)
  seat(edit before, "ann", :grader)
  set_rubric(edit before, 20)
  record(edit before, 1, reweighting)
  mark(edit before, 1)

  var after = copy before, tx = saved_state.fake_tx(member, Moment.epoch())
  change(edit after)
  saved_state.run_rules(before, after, edit tx)
  tx.broken_rule is none
}

test "an assignment is kept" {
  expect not is_allowed("ines", state => state.assignments.remove("lists"))
}

test "only the instructor chooses the staff" {
  expect is_allowed("ines", state => seat(edit state, "bo", :grader))
  expect not is_allowed("ann", state => seat(edit state, "ann", :instructor))
  expect not is_allowed("bo", state => seat(edit state, "bo", :grader))
}

test "only staff edit a rubric, and only the instructor settles" {
  expect is_allowed("ann", state => record(edit state, 2, reweighting))
  expect not is_allowed("bo", state => record(edit state, 2, reweighting))

  settlement: Edit = :settle(Valuation { item: 0, points: 1 })
  expect is_allowed("ines", state => record(edit state, 2, settlement))
  expect not is_allowed("ann", state => record(edit state, 2, settlement))
}

test "each change to a rubric is on record" {
  expect not is_allowed("ines", state => set_rubric(edit state, 10))
  expect is_allowed("ines", state => {
    set_rubric(edit state, 10)
    record(edit state, 2, reweighting)
  })
}

test "the record is never rewritten" {
  expect not is_allowed("ines", state => state.edits.remove(("lists", 1)))
  expect not is_allowed("ines", state => state.score_changes.remove(("lists", "sam", 1, 1)))
}

test "only staff mark a submission" {
  expect is_allowed("ann", state => mark(edit state, 2))
  expect not is_allowed("bo", state => mark(edit state, 2))
}

test "each marking is on record" {
  expect not is_allowed("ann", state => mark(edit state, 2, is_recorded: false))
  expect not is_allowed("ann", state => state.submissions.remove(("lists", "sam")))
}
