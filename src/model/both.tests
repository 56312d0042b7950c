// Takes each step in both the State and the plain model, and expects them to agree.
import ../answers { Outcome, Ruling, Verdict }
import ../chains
import ../pair { Pair }
import ../reasons
import ../state { State }
import ../unsure
import ./plain { Model, pair_of, Said, text_of }

pub type Item = Int where 0 <= it < 6
pub type Person = Int where 0 <= it < 3

pub type Step =
  | upload(Item)
  | find_pairs(Item)
  | say(Person, Item, Item, Verdict)
  | ask(Person)
  | ask_and_say(Person, Verdict)
  | withdraw(u8)
  | decide(u8, Ruling)
  | overrule(u8, [u8; 2])
  | wait_five_minutes

// An answer's id is its position in the model's list.
pub data Both { state: State = State {}, model: Model = Model {}, now: Moment = Moment.epoch() }

pub fn Both.upload(edit self, item: Int) {
  is_new = @model.uploaded.add(item)
  expect @state.add_record("{item}", text_of(item), @now, @model.catalogs[item])
    == if is_new { :added } else { :unchanged }
}

pub fn Both.find_pairs(edit self, item: Int) {
  @state.inventory.refile_next(6)
  @upload(item)
  if @model.paired.add(item) or @model.moved.swap_remove(item) { @state.find_pairs("{item}") }
}

// An item that's new here is answered about while it waits to be paired.
pub fn Both.say(edit self, who: Int, x: Int, y: Int, verdict: Verdict) {
  for item in [x, y] { @upload(item) }
  expect @state.answers.has_answered("{who}", pair_of(x, y)) == @model.has_said(who, x, y)
  if @model.has_said(who, x, y) { return }
  var said = Said { who, x, y, verdict, status: :accepted }
  if @model.is_absurd_with(said) { said.status = :disputed }
  _ = @state.give_answer("{@model.said.size}", "{who}", pair_of(x, y), verdict, @now)
  @model.said.push(said)
  @model.lent.retain(lent => (lent.who, lent.x, lent.y) != (who, x, y))
}

pub fn Both.is_catching_up(self) -> Bool { @state.questions.recheck() is not none }

pub fn Both.catch_up(edit self) {
  while @is_catching_up() {
    @state.questions.recheck_next(@state.answers, @state.inventory, 4)
  }
}

// The model has no queue that could lag, so it only says that what's handed out isn't settled.
pub fn Both.ask_meanwhile(self, who: Int) {
  var questions = copy @state.questions
  hold = questions.hand_out(@state.answers, @state.inventory, "{who}", @now) else return
  expect @model.pairs().any(((x, y)) => pair_of(x, y) == hold.pair and @model.verdict(x, y) is none)
}

pub fn Both.set_clean(edit self, name: Str, is_clean: Bool) {
  twice = @model.listed_twice(name)
  outcome = @state.set_clean(name, is_clean, @now)
  if is_clean and not twice.is_empty() {
    expect outcome is :not_clean(pair) and twice.has(pair)
  } else {
    expect outcome is :done
    if is_clean { _ = @model.clean.add(name) } else { _ = @model.clean.swap_remove(name) }
  }
}

// Some of these items may not have been uploaded.
pub fn Both.move(edit self, items: [Int], name: Str) {
  var model = copy @model, count = 0
  for item in items {
    if model.catalogs[item] == name { continue }
    model.catalogs[item] = name
    if model.paired.has(item) { _ = model.moved.add(item) }
    count += 1
  }

  outcome = @state.move_records(items.map(item => "{item}"), name, @now)
  twice = model.listed_twice(name)
  if items.find_where(item => not @model.uploaded.has(item)) is some(at) {
    expect outcome == :no_record(at)
  } else if @model.clean.has(name) and not twice.is_empty() {
    expect outcome is :not_clean(pair) and twice.has(pair)
  } else {
    expect outcome == :done(count)
    @model = model
  }
}

pub fn Both.ask(edit self, who: Int) -> (Int, Int)? {
  @catch_up()
  expected = @model.ask(who)
  handed = @state.questions.hand_out(@state.answers, @state.inventory, "{who}", @now)
  expect handed?.pair == expected.map(((x, y)) => pair_of(x, y))
  expected
}

pub fn Both.withdraw(edit self, at: Int) {
  stood = @model.said[at].status is :accepted | :disputed
  expect @state.withdraw("{at}", "sue", @now) == stood
  if stood { @model.said[at].status = :withdrawn }
}

fn Both.decide(edit self, at: Int, ruling: Ruling) {
  said = @model.said[at]
  is_done = said.status is :disputed and (ruling is :reject or not @model.is_absurd_with(said))
  expect (@state.decide("{at}", ruling, "sue", @now) == :done) == is_done
  if is_done {
    @model.said[at].status = if ruling is :accept { :accepted } else { :rejected }
  }
}

// The ids in `wrong` may be unknown.
pub fn Both.overrule(edit self, at: Int, wrong: [Int]) {
  var model = copy @model
  for n in wrong {
    if n < model.said.size { model.said[n].status = :withdrawn }
  }

  expected: Outcome = if @model.said[at].status is not :disputed {
    :not_disputed
  } else if wrong.any(n => n >= @model.said.size) {
    :missing
  } else if wrong.any(n => @model.said[n].status is not :accepted) {
    :not_accepted
  } else if model.is_absurd_with(model.said[at]) {
    :contradicted
  } else {
    :done
  }

  expect @state.decide("{at}", :accept, "sue", @now, wrong.map(n => "{n}")) == expected
  if expected is :done {
    model.said[at].status = :accepted
    @model = model
  }
}

pub fn Both.take_step(edit self, step: Step) {
  count = @model.said.size
  match step {
    :upload(item) => @upload(item)
    :find_pairs(item) => @find_pairs(item)
    :say(who, x, y, verdict) => if x != y { @say(who, min(x, y), max(x, y), verdict) }
    :ask(who) => _ = @ask(who)
    :ask_and_say(who, verdict) => if @ask(who) is some((x, y)) { @say(who, x, y, verdict) }
    :withdraw(n) => if count > 0 { @withdraw(Int(n) % count) }
    :decide(n, ruling) => if count > 0 { @decide(@model.dispute_from(n), ruling) }
    :overrule(n, wrong) => if count > 0 {
      @overrule(@model.dispute_from(n), wrong.map(other => Int(other) % (count + 1)))
    }
    :wait_five_minutes => {
      @now += 5m
      for edit lent in @model.lent { lent.minutes_left -= 5 }
      @model.lent.retain(lent => lent.minutes_left > 0)
    }
  }
}

// The chain has to lead from x to y, and support the verdict by itself.
fn Both.check_chain(self, x: Int, y: Int, verdict: Verdict?) {
  links = chains.settling(@state.answers, pair_of(x, y))
    .map(id => @model.said[id.to_int() else panic("an id is a position")])
  expect Model { said: links }.verdict(x, y) == verdict
  var at = x
  for link in links {
    expect at == link.x or at == link.y
    at = link.x + link.y - at
  }

  expect at == if verdict is none { x } else { y }
}

// The reason has to support the verdict by itself, and no other may have fewer answers.
fn Both.check_reason(self, x: Int, y: Int, verdict: Verdict?) {
  reason = reasons.shortest(@state.answers, @state.inventory, pair_of(x, y))
  var alone = Model { ..@model, uploaded: Set() }
  alone.said = reason.chain.map(id => @model.said[id.to_int() else panic("an id is a position")])
  if reason.clean is some(clean) {
    items = [clean.a, clean.b].filter_map(id => id.to_int())
    expect items[0] < items[1] and @model.catalogs[items[0]] == clean.name
    expect verdict == :different and alone.said.all(said => said.verdict is :same)
    alone.uploaded = Set.of(items)
  }

  expect alone.verdict(x, y) == verdict

  steps = @model.distances()
  var fewest = steps[x][y]
  for p in 0..6 {
    for q in 0..6 {
      between = steps[x][p] + steps[q][y]
      if @model.are_in_one_clean_catalog(p, q) { fewest = min(fewest, between) }
      if @model.has_accepted(min(p, q), max(p, q), :different) { fewest = min(fewest, between + 1) }
    }
  }

  expect reason.chain.size == if verdict is none { 0 } else { fewest }
}

pub fn Both.check(self) {
  for at, said in @model.said { expect @state.answers.answer("{at}").status == said.status }

  for item in @model.uploaded {
    record = @state.inventory.record("{item}")
    expect record.text == text_of(item) and record.catalog == @model.catalogs[item]
  }

  waiting = @state.inventory.records.all_by(it => it.waiting.index).keys()
  expect waiting.sorted()
    == @model.uploaded.difference(@model.paired).union(@model.moved).map(item => "{item}").sorted()

  open = @model.pairs().filter(((x, y)) => @model.verdict(x, y) is none)
  queue = @state.questions.pairs.all_by(it => it.open).keys()
  if @is_catching_up() {
    expect max(waiting.size, 1) <= @state.records_waiting() <= @model.uploaded.size
  } else {
    expect queue == open.map(((x, y)) => pair_of(x, y))
    expect @state.records_waiting() == waiting.size
  }

  facts = @model.facts()
  var groups = List<List<Text>>(), in_doubt = List<Pair>()
  for x in 0..6 {
    group = [0, 1, 2, 3, 4, 5].filter(y => facts.has((x, y, :same)))
    if group.first() == x {
      ids = group.map(y => "{y}")
      expect @state.answers.is_in_dispute(ids) == @model.said.any(
        said => said.status is :disputed and (group.has(said.x) or group.has(said.y))
      )
      groups.push(ids)
    }

    for y in x + 1..6 {
      verdict = @model.verdict(x, y)
      expect @state.answers.verdict_on(@state.inventory, pair_of(x, y)) == verdict
      @check_chain(x, y, Model { said: @model.said }.verdict(x, y))
      @check_reason(x, y, verdict)
      if verdict is none and @model.has_accepted(x, y, :unsure) { in_doubt.push(pair_of(x, y)) }
    }
  }

  expect @state.answers.groups() == groups
  expect unsure.open_pairs(@state, none, 100) == in_doubt
  for at, pair in in_doubt {
    expect unsure.open_pairs(@state, pair, 2) == in_doubt[at + 1..].first_items(2)
  }
}
