// These tests break each rule in `State.rules` on purpose. The routes never do, so nothing else
// would notice if a rule were weakened.
import ./edits { NewItem, Undoing, Valuation }
import ./price { Price }

fn seat(edit state: State, name: Str, role: Role) {
  state.seats.put(("lists", name), Private("lists", Seat { name, role }))
}

const reweighting: Edit = :reweight(Valuation { item: 0, points: 1 })
const settlement: Edit = :settle(Valuation { item: 0, points: 1 })

fn record(edit state: State, version: Int, change: Edit, by: Str, reversal: Reversal? = none) {
  row = EditRecord { by, at: Moment.epoch(), change, new_items: [], new_group: none, reversal }
  state.edits.put(("lists", version), Private("lists", row))
}

// Returns the edit's reversal.
fn apply(edit state: State, change: Edit, by: Str) -> Reversal? {
  rubric = state.rubric("lists") else panic("the assignment has a rubric")
  undone = state.target_of("lists", change)?.reversal
  state.rubrics.put("lists", Private("lists", change.applied_to(rubric, by, "ines", undone)))
  change.reversal(rubric)
}

fn revise(edit state: State, change: Edit, by: Str) {
  reversal = apply(edit state, change, by)
  record(edit state, state.version("lists") + 1, change, by, reversal)
}

fn set_marks(edit state: State, revision: Size, by: Str) {
  state.submissions.put(("lists", "sam"), Private("lists", Submission { marks: [0], revision, by }))
}

fn record_marks(edit state: State, revision: Size, by: Str, marks: List<ItemId> = [0]) {
  change = ScoreChange { from: none, to: 18, cause: :marked(by, Moment.epoch(), marks) }
  state.score_changes.put(("lists", "sam", 1, revision), Private("lists", change))
}

fn mark(edit state: State, revision: Size, by: Str) {
  set_marks(edit state, revision, by)
  record_marks(edit state, revision, by)
}

// Returns the first rule that `member` breaks with this change, or "" if there's none. The
// assignment's instructor is Ines, and its grader is Ann, who has added an item and marked Sam.
fn broken_rule(member: Str, change: fn(edit State)) -> Text {
  broken_rule_after(_ => {}, member, change)
}

fn broken_rule_after(earlier: fn(edit State), member: Str, change: fn(edit State)) -> Text {
  var before = State {}
  before.assignments.put("lists", Private("lists", Assignment { title: "Lists" }))
  seat(edit before, "ines", :instructor)
  seat(edit before, "ann", :grader)
  before.rubrics.put("lists", Private("lists", Rubric(20)))
  revise(edit before, :add_item(NewItem { description: "Slip", points: 2, group: none }), "ann")
  mark(edit before, 1, "ann")
  earlier(edit before)

  var after = copy before, tx = saved_state.fake_tx(member, Moment.epoch())
  change(edit after)
  saved_state.run_rules(before, after, edit tx)
  broken = tx.broken_rule else return ""
  "{broken.text()}"
}

test "an assignment is kept" {
  expect broken_rule("ines", state => state.assignments.remove("lists")) == "an assignment is kept"
}

test "only the instructor chooses the staff" {
  rule = "only the instructor chooses the staff"
  expect broken_rule("ines", state => seat(edit state, "bo", :grader)) == ""
  expect broken_rule("ann", state => seat(edit state, "ann", :instructor)) == rule
  expect broken_rule("bo", state => seat(edit state, "bo", :grader)) == rule
}

test "an assignment keeps its one instructor" {
  rule = "an assignment keeps its one instructor"
  expect broken_rule("ines", state => state.seats.remove(("lists", "ann"))) == ""
  expect broken_rule("ines", state => state.seats.remove(("lists", "ines"))) == rule
  expect broken_rule("ines", state => seat(edit state, "ann", :instructor)) == rule
}

test "only staff edit a rubric, and only the instructor settles" {
  rule = "only staff edit a rubric, and only the instructor settles"
  expect broken_rule("ann", state => revise(edit state, reweighting, "ann")) == ""
  expect broken_rule("bo", state => revise(edit state, reweighting, "bo")) == rule
  expect broken_rule("ines", state => revise(edit state, settlement, "ines")) == ""
  expect broken_rule("ann", state => revise(edit state, settlement, "ann")) == rule
}

test "each change to a rubric is on record" {
  rule = "each change to a rubric is on record"
  expect broken_rule("ines", state => { _ = apply(edit state, settlement, "ines") }) == rule
  expect broken_rule("ines", state => state.rubrics.remove("lists")) == rule
}

test "a rubric changes as its record says, in its author's name" {
  rule = "a rubric changes as its record says, in its author's name"
  expect broken_rule("ann", state => record(edit state, 2, reweighting, "ann")) == rule
  expect broken_rule("ann", state => revise(edit state, reweighting, "ines")) == rule

  impossible: Edit = :reweight(Valuation { item: 9, points: 1 })
  expect broken_rule("ann", state => record(edit state, 2, impossible, "ann")) == rule

  // Ann settles a value, and records that as something that she may do.
  disguised = broken_rule("ann", state => {
    reversal = apply(edit state, :settle(Valuation { item: 0, points: 0 }), "ann")
    record(edit state, 2, reweighting, "ann", reversal)
  })

  expect disguised == rule

  out_of_turn = broken_rule("ann", state => {
    reversal = apply(edit state, reweighting, "ann")
    record(edit state, 3, reweighting, "ann", reversal)
  })

  expect out_of_turn == rule
}

test "an edit's record has what it replaced" {
  // An undo would then put a value in Ines's name.
  false_past = broken_rule("ann", state => {
    _ = apply(edit state, reweighting, "ann")
    record(edit state, 2, reweighting, "ann", Reversal.price(item: 0, price: Price("ines", 0)))
  })

  expect false_past == "an edit's record has what it replaced"
}

test "only its author or the instructor undoes an edit" {
  (author, member) = (each("ann", "ines"), each("ann", "ines"))
  broken = broken_rule_after(
    state => revise(edit state, reweighting, author),
    member,
    state => revise(edit state, :undo(Undoing { target: 2 }), member),
  )

  is_refused = author == "ines" and member == "ann"
  expect broken == if is_refused { "only its author or the instructor undoes an edit" } else { "" }
}

test "the record is never rewritten" {
  rule = "the record is never rewritten"
  expect broken_rule("ines", state => state.edits.remove(("lists", 1))) == rule
  expect broken_rule("ines", state => state.score_changes.remove(("lists", "sam", 1, 1))) == rule
  expect broken_rule("ines", state => record_marks(edit state, 1, "ines")) == rule
}

test "only staff mark a submission" {
  expect broken_rule("ann", state => mark(edit state, 2, "ann")) == ""
  expect broken_rule("bo", state => mark(edit state, 2, "bo")) == "only staff mark a submission"
}

test "each marking makes the next revision" {
  rule = "each marking makes the next revision"
  expect broken_rule("ines", state => mark(edit state, each(0, 3), "ines")) == rule
  expect broken_rule("ines", state => set_marks(edit state, 1, "ines")) == rule
  expect broken_rule("ann", state => state.submissions.remove(("lists", "sam"))) == rule
}

test "each marking is on record" {
  rule = "each marking is on record"
  expect broken_rule("ann", state => set_marks(edit state, 2, "ann")) == rule
  expect broken_rule("ann", state => mark(edit state, 2, "ines")) == rule

  other_marks = broken_rule("ann", state => {
    set_marks(edit state, 2, "ann")
    record_marks(edit state, 2, "ann", marks: [])
  })

  expect other_marks == rule
}
