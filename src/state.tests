import server/members
import ./answers { forge_answer, Status }
import ./inventory { forge_record, Record, remove_catalog }
import ./chains
import ./questions { forge_question, Question }
import ./reasons
import ./unsure

// These tests break each rule that `State.rules` checks at run time, on purpose. The routes never
// do, so nothing else would notice if a rule were weakened or removed.

fn is_allowed(before: State, user_id: Str, role: Int, make_edit: fn(edit State)) -> Bool {
  var after = copy before, tx = saved_state.fake_tx(user_id, Moment.epoch(), role: role)
  make_edit(edit after)
  saved_state.run_rules(before, after, edit tx)
  tx.broken_rule is none
}

test "only an administrator adds a record" {
  expect is_allowed(State {}, "root", 2, state => {
    _ = state.inventory.add("a", "kettle", Moment.epoch())
  })

  expect not is_allowed(State {}, "sue", 1, state => {
    _ = state.inventory.add("a", "kettle", Moment.epoch())
  })
}

test "an administrator can't end their own access" {
  var signing_up = saved_state.fake_tx("", Moment.epoch())
  id = members.add_account(edit signing_up, "ada", members.no_password(), database).id
  var tx = saved_state.fake_tx(id, Moment.epoch(), role: 2)
  tx.members = signing_up.members
  (role, is_disabled) = (each(0..=2), each(false, true))
  members.set_role(edit tx, id, role, members.allowed_by_app(), database)
  if is_disabled {
    members.disable(edit tx, id, members.allowed_by_app(), database)
  }

  saved_state.run_rules(State {}, State {}, edit tx)
  expect (tx.broken_rule is none) == (role == 2 and not is_disabled)
}

test "nobody changes a record's text or removes a record, even while it waits" {
  var before = State {}
  _ = before.inventory.add("a", "kettle", Moment.epoch())
  expect is_allowed(before, "", 0, state => state.find_pairs("a"))
  if each(false, true) { before.find_pairs("a") }

  // A job's changes are made by "".
  (member, role) = each(("", 0), ("ann", 0), ("sue", 1), ("root", 2))
  reworded = Record { ..before.inventory.record("a"), text: "Kettle" }
  expect not is_allowed(
    before,
    member,
    role,
    state => forge_record(edit state.inventory, "a", reworded),
  )
  expect not is_allowed(
    before,
    member,
    role,
    state => forge_record(edit state.inventory, "a", none),
  )
}

test "only an administrator adds or changes a catalog, and nobody removes one" {
  for (role, expected) in [(2, true), (1, false)] {
    expect is_allowed(State {}, "root", role, state => {
      _ = state.inventory.add_catalog("north", true)
    }) == expected
  }

  var before = State {}
  _ = before.inventory.add_catalog("north", true)
  for (role, expected) in [(2, true), (1, false)] {
    expect is_allowed(before, "root", role, state => {
      _ = state.set_clean("north", false, Moment.epoch())
    }) == expected
  }

  expect not is_allowed(before, "root", 2, state => remove_catalog(edit state.inventory, "north"))
}

test "only an administrator moves a record, and never back to no catalog" {
  catalogs: List<Text?> = [none, "north", "south"]
  (was, now) = (each(catalogs), each(catalogs))
  var before = State {}
  _ = before.inventory.add("a", "kettle", Moment.epoch(), was)
  moved = Record { ..before.inventory.record("a"), catalog: now }
  (member, role) = each(("", 0), ("ann", 0), ("sue", 1), ("root", 2))
  expect is_allowed(before, member, role, state => forge_record(edit state.inventory, "a", moved))
    == (was == now or (member == "root" and now is not none))
}

fn may_replace_question(was: Question, now: Question?) -> Bool {
  var before = State {}
  pair = Pair { a: "a", b: "b" }
  forge_question(edit before.questions, pair, was)
  is_allowed(before, "root", 2, state => forge_question(edit state.questions, pair, now))
}

test "nobody removes a likely pair, or changes its similarity" {
  was = Question { similarity: 500 }
  expect may_replace_question(was, Question { similarity: 500, is_settled: true })
  expect not may_replace_question(was, Question { similarity: 499 })
  expect not may_replace_question(was, none)
}

fn State.say(edit self, id: Str, reviewer: Str, verdict: Verdict) {
  _ = @give_answer(id, reviewer, Pair { a: "a", b: "b" }, verdict, Moment.epoch())
}

test "nobody answers in another's name" {
  expect is_allowed(State {}, "ann", 0, state => state.say("1", "ann", :same))
  expect not is_allowed(State {}, "root", 2, state => state.say("1", "ann", :same))
}

test "only its author or a senior withdraws an answer" {
  var before = State {}
  before.say("1", "ann", :same)
  for (member, role, expected) in [("ann", 0, true), ("sue", 1, true), ("bo", 0, false)] {
    expect is_allowed(before, member, role, state => {
      _ = state.withdraw("1", member, Moment.epoch())
    }) == expected
  }
}

fn answer_by_ann(status: Status) -> Answer {
  pair = Pair { a: "a", b: "b" }
  Answer { pair, verdict: :same, reviewer: "ann", given_at: Moment.epoch(), status }
}

fn may_replace(member: Str, role: Int, was: Answer?, now: Answer?) -> Bool {
  var before = State {}
  forge_answer(edit before.answers, "1", was)
  is_allowed(before, member, role, state => forge_answer(edit state.answers, "1", now))
}

test "an answer isn't rewritten, removed or brought back" {
  given = answer_by_ann(:accepted)
  gone = Answer { ..given, status: :withdrawn, decided_by: "ann" }
  expect may_replace("ann", 2, given, gone)
  expect not may_replace("ann", 2, given, none)
  expect not may_replace("ann", 2, gone, Answer { ..gone, status: :accepted })
  for forged in [
    Answer { ..gone, pair: Pair { a: "a", b: "c" } },
    Answer { ..gone, verdict: :different },
    Answer { ..gone, reviewer: "bo" },
    Answer { ..gone, given_at: Moment.epoch() + 1s },
    Answer { ..gone, decided_by: "bo" },
    Answer { ..gone, decided_by: none },
  ] {
    expect not may_replace("ann", 2, given, forged)
  }
}

test "every change of status is refused, but for withdrawals and a senior's rulings" {
  withdrawals = ["accepted to withdrawn", "disputed to withdrawn"]
  rulings = ["disputed to accepted", "disputed to rejected"]
  (was, now) = (each(Status.all), each(Status.all))
  change = "{was.name} to {now.name}"
  for (member, role, expected) in [
    ("bo", 0, false),
    ("ann", 0, withdrawals.has(change)),
    ("sue", 1, withdrawals.has(change) or rulings.has(change)),
  ] {
    changed = Answer { ..answer_by_ann(now), decided_by: member }
    expect may_replace(member, role, answer_by_ann(was), changed) == expected
  }
}

test "a new answer is accepted or disputed" {
  expect Status.all.filter(status => may_replace("ann", 2, none, answer_by_ann(status)))
    == [:accepted, :disputed]
}

test "only a senior decides a dispute" {
  var before = State {}
  before.say("1", "ann", :same)
  before.say("2", "bo", :different)
  expect before.withdraw("1", "ann", Moment.epoch())
  ruling = each(Ruling.all)
  expect is_allowed(before, "sue", 1, state => {
    _ = state.decide("2", ruling, "sue", Moment.epoch())
  })

  expect not is_allowed(before, "bo", 0, state => {
    _ = state.decide("2", ruling, "bo", Moment.epoch())
  })
}

// The rest compares the State with a model that's written from the spec. The model keeps a plain
// list of answers, and applies the rules of inference until nothing more follows.

type Item = Int where 0 <= it < 6
type Person = Int where 0 <= it < 3

type Step =
  | upload(Item)
  | find_pairs(Item)
  | say(Person, Item, Item, Verdict)
  | ask(Person)
  | ask_and_say(Person, Verdict)
  | withdraw(u8)
  | decide(u8, Ruling)
  | overrule(u8, [u8; 2])
  | wait_five_minutes

data Said { who: Int, x: Int, y: Int, verdict: Verdict, status: Status }
data Lent { who: Int, x: Int, y: Int, minutes_left: Int }

// An item that has been uploaded is in no likely pair until it's `paired`. `catalogs` says where
// each item comes from. A paired item that has `moved` waits again, until it's searched for.
data Model {
  catalogs: List<Text?> = List.filled(6, none),
  clean: Set<Text> = Set(),
  uploaded: Set<Int> = Set(),
  paired: Set<Int> = Set(),
  moved: Set<Int> = Set(),
  said: List<Said> = [],
  lent: List<Lent> = [],
}

// Item n has the words 0 to n + 1, so two items share the smaller one's words.
fn text_of(item: Int) -> Text { List.filled_by(item + 2, n => "w{n}").join(" ") }
fn pair_of(x: Int, y: Int) -> Pair { Pair { a: "{x}", b: "{y}" } }

// Returns the likely pairs, most similar first.
fn Model.pairs(self) -> List<(Int, Int)> {
  var pairs = List<(Int, Int)>()
  for x in 0..6 {
    for y in x + 1..6 {
      if @paired.has(x) and @paired.has(y) and (x + 2) * 10 >= (y + 2) * 3 { pairs.push((x, y)) }
    }
  }

  pairs.sorted_by(((x, y)) => -F64(x + 2) / F64(y + 2))
}

fn Model.are_in_one_clean_catalog(self, x: Int, y: Int) -> Bool {
  name = @catalogs[x] else return false
  x != y and @uploaded.has(x) and @uploaded.has(y) and @catalogs[y] == name and @clean.has(name)
}

fn Model.facts(self) -> Set<(Int, Int, Verdict)> {
  var facts = Set<(Int, Int, Verdict)>(), size = -1
  for said in @said {
    if said.status is :accepted and said.verdict is not :unsure {
      facts.extend([(said.x, said.y, said.verdict), (said.y, said.x, said.verdict)])
    }
  }

  for x in 0..6 {
    for y in 0..6 {
      if @are_in_one_clean_catalog(x, y) { _ = facts.add((x, y, :different)) }
    }
  }

  while facts.size != size {
    size = facts.size
    for (x, y, verdict) in facts.keys() {
      for z in 0..6 {
        if facts.has((y, z, :same)) { facts.extend([(x, z, verdict), (z, x, verdict)]) }
      }
    }
  }

  facts
}

fn Model.verdict(self, x: Int, y: Int) -> Verdict? {
  facts = @facts()
  if facts.has((x, y, :same)) { return :same }
  if facts.has((x, y, :different)) { :different } else { none }
}

// Whether accepting `said` would make some record differ from itself.
fn Model.is_absurd_with(self, said: Said) -> Bool {
  facts = Model { ..self, said: @said + [Said { ..said, status: :accepted }] }.facts()
  facts.any(((x, y, verdict)) => x == y and verdict is :different)
}

fn Model.has_said(self, who: Int, x: Int, y: Int) -> Bool {
  @said.any(
    said => (said.who, said.x, said.y) == (who, x, y) and said.status is :accepted | :disputed
  )
}

fn Model.has_accepted(self, x: Int, y: Int, verdict: Verdict) -> Bool {
  @said.any(said => (said.x, said.y, said.verdict, said.status) == (x, y, verdict, :accepted))
}

fn Model.ask(edit self, who: Int) -> (Int, Int)? {
  askable = @pairs().filter(((x, y)) => @verdict(x, y) is none and not @has_said(who, x, y))
  if @lent.first_where(lent => lent.who == who) is some(own) and askable.has((own.x, own.y)) {
    return (own.x, own.y)
  }

  @lent.retain(lent => lent.who != who)
  (x, y) = try askable.first_where(pair => not @lent.any(lent => (lent.x, lent.y) == pair))
  @lent.push(Lent { who, x, y, minutes_left: 15 })
  (x, y)
}

// An answer's id is its position in the model's list.
data Both { state: State = State {}, model: Model = Model {}, now: Moment = Moment.epoch() }

fn Both.upload(edit self, item: Int) {
  is_new = @model.uploaded.add(item)
  expect @state.add_record("{item}", text_of(item), @now, @model.catalogs[item])
    == if is_new { :added } else { :unchanged }
}

fn Both.find_pairs(edit self, item: Int) {
  @state.inventory.refile_next(6)
  @upload(item)
  if @model.paired.add(item) or @model.moved.swap_remove(item) { @state.find_pairs("{item}") }
}

// An item that's new here is answered about while it waits to be paired.
fn Both.say(edit self, who: Int, x: Int, y: Int, verdict: Verdict) {
  for item in [x, y] { @upload(item) }
  expect @state.answers.has_answered("{who}", pair_of(x, y)) == @model.has_said(who, x, y)
  if @model.has_said(who, x, y) { return }
  var said = Said { who, x, y, verdict, status: :accepted }
  if @model.is_absurd_with(said) { said.status = :disputed }
  _ = @state.give_answer("{@model.said.size}", "{who}", pair_of(x, y), verdict, @now)
  @model.said.push(said)
  @model.lent.retain(lent => (lent.who, lent.x, lent.y) != (who, x, y))
}

fn Both.is_catching_up(self) -> Bool { @state.questions.recheck() is not none }

fn Both.catch_up(edit self) {
  while @is_catching_up() {
    @state.questions.recheck_next(@state.answers, @state.inventory, 4)
  }
}

// The model has no queue that could lag, so it only says that what's handed out isn't settled.
fn Both.ask_meanwhile(self, who: Int) {
  var questions = copy @state.questions
  hold = questions.hand_out(@state.answers, @state.inventory, "{who}", @now) else return
  expect @model.pairs().any(((x, y)) => pair_of(x, y) == hold.pair and @model.verdict(x, y) is none)
}

// Returns every two of the catalog's items that are in one group.
fn Model.listed_twice(self, name: Str) -> List<Pair> {
  var twice = List<Pair>()
  for (x, y, verdict) in @facts() {
    if x < y and verdict is :same and @catalogs[x] == name and @catalogs[y] == name {
      twice.push(pair_of(x, y))
    }
  }

  twice
}

fn Both.set_clean(edit self, name: Str, is_clean: Bool) {
  twice = @model.listed_twice(name)
  outcome = @state.set_clean(name, is_clean, @now)
  if is_clean and not twice.is_empty() {
    expect outcome is :not_clean(pair) and twice.has(pair)
  } else {
    expect outcome is :done
    if is_clean { _ = @model.clean.add(name) } else { _ = @model.clean.swap_remove(name) }
  }
}

// Some of these items may not have been uploaded.
fn Both.move(edit self, items: [Int], name: Str) {
  var model = copy @model, count = 0
  for item in items {
    if model.catalogs[item] == name { continue }
    model.catalogs[item] = name
    if model.paired.has(item) { _ = model.moved.add(item) }
    count += 1
  }

  outcome = @state.move_records(items.map(item => "{item}"), name, @now)
  twice = model.listed_twice(name)
  if items.find_where(item => not @model.uploaded.has(item)) is some(at) {
    expect outcome == :no_record(at)
  } else if @model.clean.has(name) and not twice.is_empty() {
    expect outcome is :not_clean(pair) and twice.has(pair)
  } else {
    expect outcome == :done(count)
    @model = model
  }
}

fn Both.ask(edit self, who: Int) -> (Int, Int)? {
  @catch_up()
  expected = @model.ask(who)
  handed = @state.questions.hand_out(@state.answers, @state.inventory, "{who}", @now)
  expect handed?.pair == expected.map(((x, y)) => pair_of(x, y))
  expected
}

fn Both.withdraw(edit self, at: Int) {
  stood = @model.said[at].status is :accepted | :disputed
  expect @state.withdraw("{at}", "sue", @now) == stood
  if stood { @model.said[at].status = :withdrawn }
}

fn Both.decide(edit self, at: Int, ruling: Ruling) {
  said = @model.said[at]
  is_done = said.status is :disputed and (ruling is :reject or not @model.is_absurd_with(said))
  expect (@state.decide("{at}", ruling, "sue", @now) == :done) == is_done
  if is_done {
    @model.said[at].status = if ruling is :accept { :accepted } else { :rejected }
  }
}

// The ids in `wrong` may be unknown.
fn Both.overrule(edit self, at: Int, wrong: [Int]) {
  var model = copy @model
  for n in wrong {
    if n < model.said.size { model.said[n].status = :withdrawn }
  }

  expected: Outcome = if @model.said[at].status is not :disputed {
    :not_disputed
  } else if wrong.any(n => n >= @model.said.size) {
    :missing
  } else if wrong.any(n => @model.said[n].status is not :accepted) {
    :not_accepted
  } else if model.is_absurd_with(model.said[at]) {
    :contradicted
  } else {
    :done
  }

  expect @state.decide("{at}", :accept, "sue", @now, wrong.map(n => "{n}")) == expected
  if expected is :done {
    model.said[at].status = :accepted
    @model = model
  }
}

// Few answers are disputed, so this goes on from the drawn one to the next that is.
fn Model.dispute_from(self, n: u8) -> Int {
  at = Int(n) % @said.size
  at + (@said[at..].find_where(said => said.status is :disputed) else 0)
}

fn Both.take_step(edit self, step: Step) {
  count = @model.said.size
  match step {
    :upload(item) => @upload(item)
    :find_pairs(item) => @find_pairs(item)
    :say(who, x, y, verdict) => if x != y { @say(who, min(x, y), max(x, y), verdict) }
    :ask(who) => _ = @ask(who)
    :ask_and_say(who, verdict) => if @ask(who) is some((x, y)) { @say(who, x, y, verdict) }
    :withdraw(n) => if count > 0 { @withdraw(Int(n) % count) }
    :decide(n, ruling) => if count > 0 { @decide(@model.dispute_from(n), ruling) }
    :overrule(n, wrong) => if count > 0 {
      @overrule(@model.dispute_from(n), wrong.map(other => Int(other) % (count + 1)))
    }
    :wait_five_minutes => {
      @now += 5m
      for edit lent in @model.lent { lent.minutes_left -= 5 }
      @model.lent.retain(lent => lent.minutes_left > 0)
    }
  }
}

// The chain has to lead from x to y, and support the verdict by itself.
fn Both.check_chain(self, x: Int, y: Int, verdict: Verdict?) {
  links = chains.settling(@state.answers, pair_of(x, y))
    .map(id => @model.said[id.to_int() else panic("an id is a position")])
  expect Model { said: links }.verdict(x, y) == verdict
  var at = x
  for link in links {
    expect at == link.x or at == link.y
    at = link.x + link.y - at
  }

  expect at == if verdict is none { x } else { y }
}

// Returns the fewest accepted answers of same that lead from each item to each other, or 100.
fn Model.distances(self) -> List<List<Int>> {
  var steps = List.filled_by(6, x => List.filled_by(6, y => if x == y { 0 } else { 100 }))
  for said in @said {
    if said.status is :accepted and said.verdict is :same {
      steps[said.x][said.y] = 1
      steps[said.y][said.x] = 1
    }
  }

  for via in 0..6 {
    for x in 0..6 {
      for y in 0..6 {
        steps[x][y] = min(steps[x][y], steps[x][via] + steps[via][y])
      }
    }
  }

  steps
}

// The reason has to support the verdict by itself, and no other may have fewer answers.
fn Both.check_reason(self, x: Int, y: Int, verdict: Verdict?) {
  reason = reasons.shortest(@state.answers, @state.inventory, pair_of(x, y))
  var alone = Model { ..@model, uploaded: Set() }
  alone.said = reason.chain.map(id => @model.said[id.to_int() else panic("an id is a position")])
  if reason.clean is some(clean) {
    items = [clean.a, clean.b].filter_map(id => id.to_int())
    expect items[0] < items[1] and @model.catalogs[items[0]] == clean.name
    expect verdict == :different and alone.said.all(said => said.verdict is :same)
    alone.uploaded = Set.of(items)
  }

  expect alone.verdict(x, y) == verdict

  steps = @model.distances()
  var fewest = steps[x][y]
  for p in 0..6 {
    for q in 0..6 {
      between = steps[x][p] + steps[q][y]
      if @model.are_in_one_clean_catalog(p, q) { fewest = min(fewest, between) }
      if @model.has_accepted(min(p, q), max(p, q), :different) { fewest = min(fewest, between + 1) }
    }
  }

  expect reason.chain.size == if verdict is none { 0 } else { fewest }
}

fn Both.check(self) {
  for at, said in @model.said { expect @state.answers.answer("{at}").status == said.status }

  for item in @model.uploaded {
    record = @state.inventory.record("{item}")
    expect record.text == text_of(item) and record.catalog == @model.catalogs[item]
  }

  waiting = @state.inventory.records.all_by(it => it.waiting.index).keys()
  expect waiting.sorted()
    == @model.uploaded.difference(@model.paired).union(@model.moved).map(item => "{item}").sorted()

  open = @model.pairs().filter(((x, y)) => @model.verdict(x, y) is none)
  queue = @state.questions.pairs.all_by(it => it.open).keys()
  if @is_catching_up() {
    expect max(waiting.size, 1) <= @state.records_waiting() <= @model.uploaded.size
  } else {
    expect queue == open.map(((x, y)) => pair_of(x, y))
    expect @state.records_waiting() == waiting.size
  }

  facts = @model.facts()
  var groups = List<List<Text>>(), in_doubt = List<Pair>()
  for x in 0..6 {
    group = [0, 1, 2, 3, 4, 5].filter(y => facts.has((x, y, :same)))
    if group.first() == x {
      ids = group.map(y => "{y}")
      expect @state.answers.is_in_dispute(ids) == @model.said.any(
        said => said.status is :disputed and (group.has(said.x) or group.has(said.y))
      )
      groups.push(ids)
    }

    for y in x + 1..6 {
      verdict = @model.verdict(x, y)
      expect @state.answers.verdict_on(@state.inventory, pair_of(x, y)) == verdict
      @check_chain(x, y, Model { said: @model.said }.verdict(x, y))
      @check_reason(x, y, verdict)
      if verdict is none and @model.has_accepted(x, y, :unsure) { in_doubt.push(pair_of(x, y)) }
    }
  }

  expect @state.answers.groups() == groups
  expect unsure.open_pairs(@state, none, 100) == in_doubt
  for at, pair in in_doubt {
    expect unsure.open_pairs(@state, pair, 2) == in_doubt[at + 1..].first_items(2)
  }
}

test "the State agrees with the model after every step" (steps: [Step; 30]) {
  set_time_limit(120s)
  var both = Both {}
  for item in [4, 0, 2, 3] { both.find_pairs(item) }
  for step in steps {
    both.take_step(step)
    both.check()
  }
}

type Source = Int where 0 <= it < 4

// Each item comes from the clean catalog north or south, from west, or from none.
fn with_catalogs(sources: [Source]) -> Both {
  names: List<Text?> = ["north", "south", "west", none]
  var both = Both {}
  both.model.catalogs = sources.map(source => names[source])
  both.model.clean = Set.of(["north", "south"])
  for name in ["north", "south", "west"] {
    expect both.state.add_catalog(name, both.model.clean.has(name))
  }

  both
}

test "the State agrees with the model after every step, with catalogs" (
  sources: [Source; 6],
  steps: [Step; 30],
) {
  set_time_limit(120s)
  var both = with_catalogs(sources)
  for item in [4, 0, 2, 3] { both.find_pairs(item) }
  for step in steps {
    both.take_step(step)
    both.check()
  }
}

type Turn = step(Step) | same(Item, Item) | set_clean(Source, Bool) | recheck(Person)

fn Both.take_turn(edit self, turn: Turn) {
  match turn {
    :step(step) => @take_step(step)
    :same(x, y) => @take_step(:say(0, x, y, :same))
    :set_clean(source, is_clean) => @set_clean(["north", "south", "west"][source % 3], is_clean)
    :recheck(n) => @state.questions.recheck_next(@state.answers, @state.inventory, n + 1)
  }

  @check()
  @ask_meanwhile(1)
}

test "the State agrees with the model while catalogs change, and the queue catches up" (
  sources: [Source; 6],
  turns: [Turn; 30],
) {
  set_time_limit(120s)
  var both = with_catalogs(sources)
  for item in [4, 0, 2, 3] { both.find_pairs(item) }
  for turn in turns { both.take_turn(turn) }
  both.catch_up()
  both.check()
}

test "the State agrees with the model while records move" (
  sources: [Source; 6],
  rounds: [(List<Item>, Source, [Turn; 2]); 10],
) {
  set_time_limit(120s)
  var both = with_catalogs(sources)
  for item in [4, 0, 2, 3] { both.find_pairs(item) }
  both.upload(1)
  for (items, source, turns) in rounds {
    both.move(items.first_items(3), ["north", "south", "west"][source % 3])
    both.check()
    both.ask_meanwhile(1)
    for turn in turns { both.take_turn(turn) }
  }

  both.catch_up()
  both.check()
}

// The groups are 0, 1 and 2, of which only 0 is in north, and 3 and 4, which are in no catalog.
test "the State agrees with the model after any move of records that are in groups" {
  set_time_limit(120s)
  var both = with_catalogs([0, 3, 1, 3, 3, 0])
  for item in 0..6 { both.find_pairs(item) }
  for (x, y) in [(0, 1), (1, 2), (3, 4)] { both.say(0, x, y, :same) }
  both.move([0, 1, 2, 3, 4, 5].filter(_ => each(false, true)), each("north", "south", "west"))
  both.catch_up()
  both.check()
}

test "a withdrawal reopens a pair at once, even one that a recheck hasn't reached" {
  var both = with_catalogs([3, 3, 3, 3, 3, 3])
  for item in [0, 1] { both.find_pairs(item) }
  both.say(0, 0, 1, :same)
  both.set_clean("west", true)
  both.withdraw(0)
  expect both.is_catching_up() and both.state.questions.pairs.all_by(it => it.open).count() == 1
}

// Drawn steps seldom make two groups of several records.
test "the State agrees with the model when most answers are same" (
  sources: [Source; 6],
  said: [(Item, Item); 8],
  withdrawn: u8,
) {
  set_time_limit(120s)
  var both = with_catalogs(sources)
  for item in 0..6 { both.find_pairs(item) }
  both.say(0, 0, 5, :unsure)
  for n, (x, y) in said {
    both.take_step(:say(1, x, y, if n == 2 { :different } else { :same }))
    both.check()
  }

  both.take_step(:overrule(0, [withdrawn, withdrawn]))
  both.check()
}

// Drawn steps seldom reach an overruling that goes through, so this tries every list.
test "the State agrees with the model after any overruling" {
  set_time_limit(120s)
  var both = Both {}
  for item in 0..6 { both.find_pairs(item) }
  for (x, y) in [(0, 1), (1, 2), (0, 2), (4, 5)] { both.say(0, x, y, :same) }
  both.say(0, 2, 3, :different)
  both.say(1, 0, 1, :different)
  both.say(1, 0, 3, :same)
  both.overrule(each(5, 6), [0, 1, 2, 3, 4, 5, 7].filter(_ => each(false, true)))
  both.check()
}

test "the State agrees with the model when every pair has an unsure answer" (
  said: [(Item, Item, Verdict); 6],
  paired: List<Item>,
) {
  var both = Both {}
  for item in paired.first_items(3) { both.find_pairs(item) }
  for x in 0..6 {
    for y in x + 1..6 { both.say(0, x, y, :unsure) }
  }

  for (x, y, verdict) in said {
    both.take_step(:say(1, x, y, verdict))
    both.check()
  }
}

test "answers about waiting records settle the pairs that are found later, until they're withdrawn" {
  var both = Both {}
  for x in 0..3 { both.say(0, x, x + 1, each(Verdict.same, Verdict.different)) }
  for item in each([0, 1, 2, 3], [3, 2, 1, 0], [1, 3, 0, 2]) {
    both.find_pairs(item)
    both.check()
    _ = both.ask(1)
  }

  both.withdraw(each(0..3))
  both.check()
  expect both.ask(1) is not none
}

test "answers that lead through a waiting record settle a pair that's already in the queue" {
  var both = Both {}
  for item in [0, 1] { both.find_pairs(item) }
  both.say(0, 0, 2, :same)
  both.say(0, 1, 2, each(Verdict.same, Verdict.different))
  both.check()
  expect both.ask(1) is none

  both.withdraw(each(0, 1))
  both.check()
  expect both.ask(1) == (0, 1)
}
