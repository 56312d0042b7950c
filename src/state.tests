import ./answers { Status }
import ./chains

// These tests break each rule in `State.rules` on purpose. The routes never do, so nothing else
// would notice if a rule were weakened or removed.

fn is_allowed(before: State, user_id: Str, role: Int, make_edit: fn(edit State)) -> Bool {
  var after = copy before, tx = saved_state.fake_tx(user_id, Moment.epoch(), role: role)
  make_edit(edit after)
  saved_state.run_rules(before, after, edit tx)
  tx.broken_rule is none
}

test "only an administrator adds a record" {
  expect is_allowed(State {}, "root", 2, state => {
    _ = state.catalog.add("a", "kettle", Moment.epoch())
  })

  expect not is_allowed(State {}, "sue", 1, state => {
    _ = state.catalog.add("a", "kettle", Moment.epoch())
  })
}

fn State.say(edit self, id: Str, reviewer: Str, verdict: Verdict) {
  _ = @give_answer(id, reviewer, Pair { a: "a", b: "b" }, verdict, Moment.epoch())
}

test "nobody answers in another's name" {
  expect is_allowed(State {}, "ann", 0, state => state.say("1", "ann", :same))
  expect not is_allowed(State {}, "root", 2, state => state.say("1", "ann", :same))
}

test "only its author or a senior withdraws an answer" {
  var before = State {}
  before.say("1", "ann", :same)
  for (member, role, expected) in [("ann", 0, true), ("sue", 1, true), ("bo", 0, false)] {
    expect is_allowed(before, member, role, state => { _ = state.withdraw("1", member) })
      == expected
  }
}

test "an answer isn't rewritten, removed or brought back" {
  tx = saved_state.fake_tx("ann", Moment.epoch(), role: 2)
  var state = State {}
  state.say("1", "ann", :same)
  given = state.answers.answer("1")
  gone = Answer { ..given, status: :withdrawn, decided_by: "ann" }
  expect may_change_answer(tx, given, gone)
  expect not may_change_answer(tx, given, Answer { ..gone, verdict: :different })
  expect not may_change_answer(tx, given, none)
  expect not may_change_answer(tx, gone, Answer { ..gone, status: :accepted })
}

test "only a senior decides a dispute" {
  var before = State {}
  before.say("1", "ann", :same)
  before.say("2", "bo", :different)
  expect before.withdraw("1", "ann")
  ruling = each(Ruling.all)
  expect is_allowed(before, "sue", 1, state => { _ = state.decide("2", ruling, "sue") })
  expect not is_allowed(before, "bo", 0, state => { _ = state.decide("2", ruling, "bo") })
}

// The rest compares the State with a model that's written from the spec. The model keeps a plain
// list of answers, and applies the two rules of inference until nothing more follows.

type Item = Int where 0 <= it < 6
type Person = Int where 0 <= it < 3

type Step =
  | upload(Item)
  | say(Person, Item, Item, Verdict)
  | ask(Person)
  | ask_and_say(Person, Verdict)
  | withdraw(u8)
  | decide(u8, Ruling)
  | wait_five_minutes

data Said { who: Int, x: Int, y: Int, verdict: Verdict, status: Status }
data Lent { who: Int, x: Int, y: Int, minutes_left: Int }
data Model { items: Set<Int> = Set(), said: List<Said> = [], lent: List<Lent> = [] }

// Item n has the words 0 to n + 1, so two items share the smaller one's words.
fn text_of(item: Int) -> Text { List.filled_by(item + 2, n => "w{n}").join(" ") }
fn pair_of(x: Int, y: Int) -> Pair { Pair { a: "{x}", b: "{y}" } }

// Returns the likely pairs, most similar first.
fn Model.pairs(self) -> List<(Int, Int)> {
  var pairs = List<(Int, Int)>()
  for x in 0..6 {
    for y in x + 1..6 {
      if @items.has(x) and @items.has(y) and (x + 2) * 10 >= (y + 2) * 3 { pairs.push((x, y)) }
    }
  }

  pairs.sorted_by(((x, y)) => -F64(x + 2) / F64(y + 2))
}

fn Model.facts(self) -> Set<(Int, Int, Verdict)> {
  var facts = Set<(Int, Int, Verdict)>(), size = -1
  for said in @said {
    if said.status is :accepted and said.verdict is not :unsure {
      facts.extend([(said.x, said.y, said.verdict), (said.y, said.x, said.verdict)])
    }
  }

  while facts.size != size {
    size = facts.size
    for (x, y, verdict) in facts.keys() {
      for z in 0..6 {
        if facts.has((y, z, :same)) { facts.extend([(x, z, verdict), (z, x, verdict)]) }
      }
    }
  }

  facts
}

fn Model.verdict(self, x: Int, y: Int) -> Verdict? {
  facts = @facts()
  if facts.has((x, y, :same)) { return :same }
  if facts.has((x, y, :different)) { :different } else { none }
}

// Whether accepting `said` would make some record differ from itself.
fn Model.is_absurd_with(self, said: Said) -> Bool {
  facts = Model { said: @said + [Said { ..said, status: :accepted }] }.facts()
  facts.any(((x, y, verdict)) => x == y and verdict is :different)
}

fn Model.has_said(self, who: Int, x: Int, y: Int) -> Bool {
  @said.any(
    said => (said.who, said.x, said.y) == (who, x, y) and said.status is :accepted | :disputed
  )
}

fn Model.ask(edit self, who: Int) -> (Int, Int)? {
  askable = @pairs().filter(((x, y)) => @verdict(x, y) is none and not @has_said(who, x, y))
  if @lent.first_where(lent => lent.who == who) is some(own) and askable.has((own.x, own.y)) {
    return (own.x, own.y)
  }

  @lent.retain(lent => lent.who != who)
  (x, y) = try askable.first_where(pair => not @lent.any(lent => (lent.x, lent.y) == pair))
  @lent.push(Lent { who, x, y, minutes_left: 15 })
  (x, y)
}

// An answer's id is its position in the model's list.
data Both { state: State = State {}, model: Model = Model {}, now: Moment = Moment.epoch() }

fn Both.upload(edit self, item: Int) {
  if @model.items.add(item) {
    expect @state.catalog.add("{item}", text_of(item), @now) == :added
    @state.find_pairs("{item}")
  }
}

fn Both.say(edit self, who: Int, x: Int, y: Int, verdict: Verdict) {
  expect @state.answers.has_answered("{who}", pair_of(x, y)) == @model.has_said(who, x, y)
  if @model.has_said(who, x, y) { return }
  var said = Said { who, x, y, verdict, status: :accepted }
  if @model.is_absurd_with(said) { said.status = :disputed }
  _ = @state.give_answer("{@model.said.size}", "{who}", pair_of(x, y), verdict, @now)
  @model.said.push(said)
  @model.lent.retain(lent => (lent.who, lent.x, lent.y) != (who, x, y))
}

fn Both.ask(edit self, who: Int) -> (Int, Int)? {
  expected = @model.ask(who)
  handed = @state.questions.hand_out(@state.answers, "{who}", @now)
  expect handed?.pair == expected.map(((x, y)) => pair_of(x, y))
  expected
}

fn Both.withdraw(edit self, at: Int) {
  stood = @model.said[at].status is :accepted | :disputed
  expect @state.withdraw("{at}", "sue") == stood
  if stood { @model.said[at].status = :withdrawn }
}

fn Both.decide(edit self, at: Int, ruling: Ruling) {
  said = @model.said[at]
  is_done = said.status is :disputed and (ruling is :reject or not @model.is_absurd_with(said))
  expect (@state.decide("{at}", ruling, "sue") == :done) == is_done
  if is_done {
    @model.said[at].status = if ruling is :accept { :accepted } else { :rejected }
  }
}

fn Both.take_step(edit self, step: Step) {
  count = @model.said.size
  match step {
    :upload(item) => @upload(item)
    :say(who, x, y, verdict) => if x != y { @say(who, min(x, y), max(x, y), verdict) }
    :ask(who) => _ = @ask(who)
    :ask_and_say(who, verdict) => if @ask(who) is some((x, y)) { @say(who, x, y, verdict) }
    :withdraw(n) => if count > 0 { @withdraw(Int(n) % count) }
    :decide(n, ruling) => if count > 0 {
      // Few answers are disputed, so this goes on to the next one that is.
      at = Int(n) % count
      @decide(at + (@model.said[at..].find_where(said => said.status is :disputed) else 0), ruling)
    }
    :wait_five_minutes => {
      @now += 5m
      for edit lent in @model.lent { lent.minutes_left -= 5 }
      @model.lent.retain(lent => lent.minutes_left > 0)
    }
  }
}

// The chain has to lead from x to y, and support the verdict by itself.
fn Both.check_chain(self, x: Int, y: Int, verdict: Verdict?) {
  links = chains.settling(@state.answers, pair_of(x, y))
    .map(id => @model.said[id.to_int() else panic("an id is a position")])
  expect Model { said: links }.verdict(x, y) == verdict
  var at = x
  for link in links {
    expect at == link.x or at == link.y
    at = link.x + link.y - at
  }

  expect at == if verdict is none { x } else { y }
}

fn Both.check(self) {
  for at, said in @model.said { expect @state.answers.answer("{at}").status == said.status }

  open = @model.pairs().filter(((x, y)) => @model.verdict(x, y) is none)
  expect @state.questions.pairs.all_by(it => it.open).keys() == open.map(((x, y)) => pair_of(x, y))

  facts = @model.facts()
  var groups = List<List<Text>>()
  for x in 0..6 {
    group = [0, 1, 2, 3, 4, 5].filter(y => facts.has((x, y, :same)))
    if group.first() == x { groups.push(group.map(y => "{y}")) }
    for y in x + 1..6 {
      verdict = @model.verdict(x, y)
      expect @state.answers.verdict_on(pair_of(x, y)) == verdict
      @check_chain(x, y, verdict)
    }
  }

  expect @state.answers.groups() == groups
}

test "the State agrees with the model after every step" (steps: [Step; 30]) {
  set_time_limit(120s)
  var both = Both {}
  for item in [4, 0, 2, 3] { both.upload(item) }
  for step in steps {
    both.take_step(step)
    both.check()
  }
}
