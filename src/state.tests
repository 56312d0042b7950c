// These tests break each rule in `State.rules` on purpose. The routes never do, so nothing else
// would notice if a rule were weakened or removed.

fn is_allowed(before: State, user_id: Str, role: Int, make_edit: fn(edit State)) -> Bool {
  var after = copy before, tx = saved_state.fake_tx(user_id, Moment.epoch(), role: role)
  make_edit(edit after)
  saved_state.run_rules(before, after, edit tx)
  tx.broken_rule is none
}

test "only an administrator adds a record" {
  expect is_allowed(State {}, "root", 2, state => {
    _ = state.catalog.add("a", "kettle", Moment.epoch())
  })

  expect not is_allowed(State {}, "sue", 1, state => {
    _ = state.catalog.add("a", "kettle", Moment.epoch())
  })
}

fn State.say(edit self, id: Str, reviewer: Str, verdict: Verdict) {
  _ = @give_answer(id, reviewer, Pair { a: "a", b: "b" }, verdict, Moment.epoch())
}

test "nobody answers in another's name" {
  expect is_allowed(State {}, "ann", 0, state => state.say("1", "ann", :same))
  expect not is_allowed(State {}, "root", 2, state => state.say("1", "ann", :same))
}

test "only its author or a senior withdraws an answer" {
  var before = State {}
  before.say("1", "ann", :same)
  for (member, role, expected) in [("ann", 0, true), ("sue", 1, true), ("bo", 0, false)] {
    expect is_allowed(before, member, role, state => { _ = state.withdraw("1", member) })
      == expected
  }
}

test "an answer isn't rewritten, removed or brought back" {
  tx = saved_state.fake_tx("ann", Moment.epoch(), role: 2)
  var state = State {}
  state.say("1", "ann", :same)
  given = state.answers.answer("1")
  gone = Answer { ..given, status: :withdrawn, decided_by: "ann" }
  expect may_change_answer(tx, given, gone)
  expect not may_change_answer(tx, given, Answer { ..gone, verdict: :different })
  expect not may_change_answer(tx, given, none)
  expect not may_change_answer(tx, gone, Answer { ..gone, status: :accepted })
}

test "only a senior decides a dispute" {
  var before = State {}
  before.say("1", "ann", :same)
  before.say("2", "bo", :different)
  expect before.withdraw("1", "ann")
  ruling = each(Ruling.all)
  expect is_allowed(before, "sue", 1, state => { _ = state.decide("2", ruling, "sue") })
  expect not is_allowed(before, "bo", 0, state => { _ = state.decide("2", ruling, "bo") })
}
