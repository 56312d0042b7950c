// A request's time, memory and writes are limited, however many answers and pairs there are.
import runtime
import tasks
import ./answers { Answer, Answers, forge_answer, Status, Verdict }
import ./chains
import ./inventory { Inventory }
import ./pair { Pair, pair_of }
import ./questions { forge_question, Question }
import ./state { State }

// A request's memory is limited, and answers are never removed. So one that needed memory for every
// answer would fail for good once the review was large enough.
test "no lookup needs memory for the answers about other records, whatever became of them" {
  var answers = Answers()
  _ = answers.add(Inventory(), "0", "ann", pair_of("ab"), :same, Moment.epoch())
  (verdict, status) = (each(Verdict.all), each(Status.all))
  if verdict is :same and status is :accepted { return }  // The export has to show those.
  for n in 0..5_000 {
    pair = Pair { a: "x{n}", b: "y{n}" }
    other = Answer { pair, verdict, reviewer: "bo", given_at: Moment.epoch(), status }
    forge_answer(edit answers, "other {n}", other)
  }

  tasks.isolated(limits: tasks.Limits { memory: 200_000 }, () => {
    expect answers.groups() == [["a", "b"]]
    expect not answers.is_in_dispute(["a", "b"])
    expect answers.verdict_on(Inventory(), pair_of("ab")) == :same
    expect not answers.has_answered("bo", pair_of("ab"))
    expect chains.settling(answers, pair_of("ab")) == ["0"]
  })
}

test "a reviewer isn't kept waiting by a queue that begins with thousands of settled pairs" {
  var state = State {}
  _ = state.inventory.add_catalog("north", false)
  for n in 0..300 {
    _ = state.inventory.add("{n}", "red kettle", Moment.epoch(), "north")
    state.find_pairs("{n}")
  }

  _ = state.inventory.add("x", "red kettle 2L", Moment.epoch())
  state.find_pairs("x")
  expect state.set_clean("north", true, Moment.epoch()) is :done
  expect state.questions.hand_out(state.answers, state.inventory, "ann", Moment.epoch()) is none
  expect state.records_waiting() == 301

  state.questions.recheck_next(state.answers, state.inventory, 2_000)
  expect state.records_waiting() > 0
  expect state.questions.hand_out(state.answers, state.inventory, "ann", Moment.epoch())?.pair
    == Pair { a: "0", b: "x" }
}

// Returns a State where the group of d0 and d1 has `count` likely pairs with the clean catalog
// south, and none with its record s.
fn with_many_pairs(count: Int) -> State {
  var state = State {}
  _ = state.add_catalog("south", true)
  for id in ["d0", "d1", "x"] { _ = state.add_record(id, "item", Moment.epoch(), none) }
  _ = state.add_record("s", "item", Moment.epoch(), "south")
  _ = state.say_of_d0("copy", "ann", "d1", :same)
  for n in 0..count {
    _ = state.add_record("s{n}", "item", Moment.epoch(), "south")
    pair = Pair { a: "d{n % 2}", b: "s{n}" }
    forge_question(edit state.questions, pair, Question { similarity: 500 })
  }

  state
}

fn State.say_of_d0(edit self, id: Str, reviewer: Str, other: Str, verdict: Verdict) -> Status {
  @give_answer(id, reviewer, Pair { a: "d0", b: other }, verdict, Moment.epoch()).status
}

fn State.catch_up(edit self) {
  while @questions.recheck() is not none { @questions.recheck_next(@answers, @inventory, 1_000) }
}

fn State.open_count(self) -> Int { @questions.pairs.all_by(it => it.open).count() }

fn State.pairs_written(self, before: State) -> Int {
  var count = 0
  _ = @questions.pairs.all_changes(before.questions.pairs, (_, _, _) => {
    count += 1
    true
  })

  count
}

// The ways to join d0 to another record, or to part them.
type Way = answer | acceptance | withdrawal | overruling

// Gives the answers that have to come first.
fn State.prepare(edit self, way: Way, other: Str) {
  if way is :answer { return }
  (first, second) = if way is :acceptance {
    (Verdict.different, Verdict.same)
  } else {
    (:same, :different)
  }

  expect @say_of_d0("first", "ann", other, first) == :accepted
  expect @say_of_d0("second", "bo", other, second) == :disputed
  if way is :acceptance { expect @withdraw("first", "ann", Moment.epoch()) }
  @catch_up()
}

fn State.go(edit self, way: Way, other: Str) {
  match way {
    :answer => expect @say_of_d0("first", "ann", other, :same) == :accepted
    :acceptance => expect @decide("second", :accept, "sue", Moment.epoch()) == :done
    :withdrawal => expect @withdraw("first", "ann", Moment.epoch())
    :overruling => expect @decide("second", :accept, "sue", Moment.epoch(), ["first"]) == :done
  }
}

// A request may only write so much, so one that wrote every such pair would be refused for good.
test "up to 10,000 pairs are settled or reopened at once, and more are left to the background" {
  set_time_limit(120s)
  (way, count) = (each(Way.all), each(10_000, 10_001))
  var state = with_many_pairs(count)
  state.prepare(way, "s")
  before = copy state
  state.go(way, "s")
  expect state.pairs_written(before) <= 10_000
  expect (state.questions.recheck() is none) == (count == 10_000)

  is_joined = way is :answer | :acceptance
  expect (state.answers.verdict_on(state.inventory, Pair { a: "d1", b: "s7" }) is none) != is_joined
  if is_joined {
    expect state.questions.hand_out(state.answers, state.inventory, "cy", Moment.epoch()) is none
  }

  state.catch_up()
  expect state.open_count() == if is_joined { 0 } else { count }
}

test "while the queue catches up, a small answer counts at once, and doesn't set it back" {
  set_time_limit(120s)
  var state = with_many_pairs(24_000)
  state.prepare(:withdrawal, "s")
  state.go(:withdrawal, "s")
  state.questions.recheck_next(state.answers, state.inventory, 1_000)
  recheck = state.questions.recheck()

  // The recheck has passed s10, and has most of the group's pairs ahead of it.
  expect state.say_of_d0("small", "ann", "s10", :different) == :accepted
  expect state.questions.pairs.get(Pair { a: "d0", b: "s10" })?.is_settled == true
  expect state.questions.recheck() == recheck

  // One that settles many of those that it has passed does start it again.
  state.questions.recheck_next(state.answers, state.inventory, 20_000)
  expect state.say_of_d0("large", "ann", "s", :same) == :accepted
  state.catch_up()
  expect state.open_count() == 0
}

test "no change to the answers needs memory for the pairs that it leaves as they are" {
  set_time_limit(120s)
  way = each(Way.all)
  var state = with_many_pairs(12_000)
  if each(false, true) { _ = state.say_of_d0("match", "ann", "s", :same) }
  state.prepare(way, "x")
  state.catch_up()
  tasks.isolated(limits: tasks.Limits { memory: 20_000_000 }, () => {
    // The copy needs memory for the edits that were never saved. This takes all but 200 KB more.
    var after = copy state
    left = runtime.read(:memory_left) else panic("there's a limit")
    ballast = List.filled(left - 200_000, u8(0))
    after.go(way, "x")
    expect after.questions.recheck() is none and after.open_count() == state.open_count()
    expect not ballast.is_empty()
  })
}
