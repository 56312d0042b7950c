import server/members
import ./answers { forge_answer, Status }
import ./inventory { forge_record, remove_catalog }
import ./questions { forge_question, Question }
import ./record { Record }

// These tests break each rule that `State.rules` checks at run time, on purpose. The routes never
// do, so nothing else would notice if a rule were weakened or removed.

fn is_allowed(before: State, user_id: Str, role: Int, make_edit: fn(edit State)) -> Bool {
  var after = copy before, tx = saved_state.fake_tx(user_id, Moment.epoch(), role: role)
  make_edit(edit after)
  saved_state.run_rules(before, after, edit tx)
  tx.broken_rule is none
}

test "only an administrator adds a record" {
  expect is_allowed(State {}, "root", 2, state => {
    _ = state.inventory.add("a", "kettle", Moment.epoch())
  })

  expect not is_allowed(State {}, "sue", 1, state => {
    _ = state.inventory.add("a", "kettle", Moment.epoch())
  })
}

test "an administrator can't end their own access" {
  var signing_up = saved_state.fake_tx("", Moment.epoch())
  id = members.add_account(edit signing_up, "ada", members.no_password(), database).id
  var tx = saved_state.fake_tx(id, Moment.epoch(), role: 2)
  tx.members = signing_up.members
  (role, is_disabled) = (each(0..=2), each(false, true))
  members.set_role(edit tx, id, role, members.allowed_by_app(), database)
  if is_disabled {
    members.disable(edit tx, id, members.allowed_by_app(), database)
  }

  saved_state.run_rules(State {}, State {}, edit tx)
  expect (tx.broken_rule is none) == (role == 2 and not is_disabled)
}

test "nobody changes a record's text or removes a record, even while it waits" {
  var before = State {}
  _ = before.inventory.add("a", "kettle", Moment.epoch())
  expect is_allowed(before, "", 0, state => state.find_pairs("a"))
  if each(false, true) { before.find_pairs("a") }

  // A job's changes are made by "".
  (member, role) = each(("", 0), ("ann", 0), ("sue", 1), ("root", 2))
  reworded = Record { ..before.inventory.record("a"), text: "Kettle" }
  expect not is_allowed(
    before,
    member,
    role,
    state => forge_record(edit state.inventory, "a", reworded),
  )
  expect not is_allowed(
    before,
    member,
    role,
    state => forge_record(edit state.inventory, "a", none),
  )
}

test "only an administrator adds or changes a catalog, and nobody removes one" {
  for (role, expected) in [(2, true), (1, false)] {
    expect is_allowed(State {}, "root", role, state => {
      _ = state.inventory.add_catalog("north", true)
    }) == expected
  }

  var before = State {}
  _ = before.inventory.add_catalog("north", true)
  for (role, expected) in [(2, true), (1, false)] {
    expect is_allowed(before, "root", role, state => {
      _ = state.set_clean("north", false, Moment.epoch())
    }) == expected
  }

  expect not is_allowed(before, "root", 2, state => remove_catalog(edit state.inventory, "north"))
}

test "only an administrator moves a record, and never back to no catalog" {
  catalogs: List<Text?> = [none, "north", "south"]
  (was, now) = (each(catalogs), each(catalogs))
  var before = State {}
  _ = before.inventory.add("a", "kettle", Moment.epoch(), was)
  moved = Record { ..before.inventory.record("a"), catalog: now }
  (member, role) = each(("", 0), ("ann", 0), ("sue", 1), ("root", 2))
  expect is_allowed(before, member, role, state => forge_record(edit state.inventory, "a", moved))
    == (was == now or (member == "root" and now is not none))
}

fn may_replace_question(was: Question, now: Question?) -> Bool {
  var before = State {}
  pair = Pair { a: "a", b: "b" }
  forge_question(edit before.questions, pair, was)
  is_allowed(before, "root", 2, state => forge_question(edit state.questions, pair, now))
}

test "nobody removes a likely pair, or changes its similarity" {
  was = Question { similarity: 500 }
  expect may_replace_question(was, Question { similarity: 500, is_settled: true })
  expect not may_replace_question(was, Question { similarity: 499 })
  expect not may_replace_question(was, none)
}

fn State.say(edit self, id: Str, reviewer: Str, verdict: Verdict) {
  _ = @give_answer(id, reviewer, Pair { a: "a", b: "b" }, verdict, Moment.epoch())
}

test "nobody answers in another's name" {
  expect is_allowed(State {}, "ann", 0, state => state.say("1", "ann", :same))
  expect not is_allowed(State {}, "root", 2, state => state.say("1", "ann", :same))
}

test "only its author or a senior withdraws an answer" {
  var before = State {}
  before.say("1", "ann", :same)
  for (member, role, expected) in [("ann", 0, true), ("sue", 1, true), ("bo", 0, false)] {
    expect is_allowed(before, member, role, state => {
      _ = state.withdraw("1", member, Moment.epoch())
    }) == expected
  }
}

fn answer_by_ann(status: Status) -> Answer {
  pair = Pair { a: "a", b: "b" }
  Answer { pair, verdict: :same, reviewer: "ann", given_at: Moment.epoch(), status }
}

fn may_replace(member: Str, role: Int, was: Answer?, now: Answer?) -> Bool {
  var before = State {}
  forge_answer(edit before.answers, "1", was)
  is_allowed(before, member, role, state => forge_answer(edit state.answers, "1", now))
}

test "an answer isn't rewritten, removed or brought back" {
  given = answer_by_ann(:accepted)
  gone = Answer { ..given, status: :withdrawn, decided_by: "ann" }
  expect may_replace("ann", 2, given, gone)
  expect not may_replace("ann", 2, given, none)
  expect not may_replace("ann", 2, gone, Answer { ..gone, status: :accepted })
  for forged in [
    Answer { ..gone, pair: Pair { a: "a", b: "c" } },
    Answer { ..gone, verdict: :different },
    Answer { ..gone, reviewer: "bo" },
    Answer { ..gone, given_at: Moment.epoch() + 1s },
    Answer { ..gone, decided_by: "bo" },
    Answer { ..gone, decided_by: none },
  ] {
    expect not may_replace("ann", 2, given, forged)
  }
}

test "every change of status is refused, but for withdrawals and a senior's rulings" {
  withdrawals = ["accepted to withdrawn", "disputed to withdrawn"]
  rulings = ["disputed to accepted", "disputed to rejected"]
  (was, now) = (each(Status.all), each(Status.all))
  change = "{was.name} to {now.name}"
  for (member, role, expected) in [
    ("bo", 0, false),
    ("ann", 0, withdrawals.has(change)),
    ("sue", 1, withdrawals.has(change) or rulings.has(change)),
  ] {
    changed = Answer { ..answer_by_ann(now), decided_by: member }
    expect may_replace(member, role, answer_by_ann(was), changed) == expected
  }
}

test "a new answer is accepted or disputed" {
  expect Status.all.filter(status => may_replace("ann", 2, none, answer_by_ann(status)))
    == [:accepted, :disputed]
}

test "only a senior decides a dispute" {
  var before = State {}
  before.say("1", "ann", :same)
  before.say("2", "bo", :different)
  expect before.withdraw("1", "ann", Moment.epoch())
  ruling = each(Ruling.all)
  expect is_allowed(before, "sue", 1, state => {
    _ = state.decide("2", ruling, "sue", Moment.epoch())
  })

  expect not is_allowed(before, "bo", 0, state => {
    _ = state.decide("2", ruling, "bo", Moment.epoch())
  })
}
