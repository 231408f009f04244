// These tests break each rule in `State.rules` on purpose. The routes never do, so nothing else
// would notice if a rule were weakened.

fn seat(edit state: State, name: Str, role: Role) {
  state.seats.put(("lists", name), Private("lists", Seat { name, role }))
}

// Returns whether the rules let `member` make this change to an assignment whose instructor is Ines
// and whose grader is Ann.
fn is_allowed(member: Str, change: fn(edit State)) -> Bool {
  var before = State {}
  before.assignments.put("lists", Private("lists", Assignment { title: "Lists" }))
  seat(edit before, "ines", :instructor)
  seat(edit before, "ann", :grader)

  var after = copy before, tx = saved_state.fake_tx(member, Moment.epoch())
  change(edit after)
  saved_state.run_rules(before, after, edit tx)
  tx.broken_rule is none
}

test "an assignment is kept" {
  expect not is_allowed("ines", state => state.assignments.remove("lists"))
}

test "only the instructor chooses the staff" {
  expect is_allowed("ines", state => seat(edit state, "bo", :grader))
  expect not is_allowed("ann", state => seat(edit state, "ann", :instructor))
  expect not is_allowed("bo", state => seat(edit state, "bo", :grader))
}
