// The reviewers' answers, and what follows from them and the clean catalogs.
//
// Groups aren't stored. They're worked out from the accepted answers whenever they're needed, so
// that nothing has to be undone when an answer is withdrawn.
import json { Json }
import server/store
import ./inventory { Inventory }
import ./pair { Pair }

part answers/terms, answers/groups, lemmas/answers

pub type Verdict = same | different | unsure
pub Verdict is Json

// Only an accepted answer counts. A disputed one contradicted those when it was given.
pub type Status = accepted | disputed | rejected | withdrawn
pub Status is Json

// Whether the answer is still its reviewer's word on the pair.
pub fn Status.stands(self) -> Bool { self is :accepted | :disputed }

// `decided_by` is the member who last changed the status.
pub data Answer {
  pair: Pair,
  verdict: Verdict,
  reviewer: Text,
  given_at: Moment,
  status: Status,
  decided_by: Text? = none,
}

fn Answer.counts_as(self, verdict: Verdict) -> Bool { @status is :accepted and @verdict == verdict }

// `same` and `different` find the accepted answers about a record, and `disputed` the disputed
// ones.
pub data AnswerIndexes {
  same: store.Index<Text>,
  different: store.Index<Text>,
  disputed: store.Index<Text>,
  unsure: store.Index<Pair>,
  standing: store.Index<(Text, Pair)>,
  reviewer: store.Index<Text>,
  status: store.Index<Text>,
}

pub AnswerIndexes is store.Indexes<Text, Answer> {
  fn add_keys(edit self, _id: Text, answer: Answer) {
    @reviewer.add(answer.reviewer)
    @status.add(answer.status.name)
    if answer.status.stands() { @standing.add_unique((answer.reviewer, answer.pair)) }
    if answer.counts_as(:same) {
      @same.add(answer.pair.a)
      @same.add(answer.pair.b)
    }

    if answer.counts_as(:different) {
      @different.add(answer.pair.a)
      @different.add(answer.pair.b)
    }

    if answer.counts_as(:unsure) { @unsure.add(answer.pair) }
    if answer.status is :disputed {
      @disputed.add(answer.pair.a)
      @disputed.add(answer.pair.b)
    }
  }
}

pub type Answers {
  pub readonly rows: store.Table<Text, Answer, store.InMemory, AnswerIndexes> = store.Table(),
}

pub Answers is store.Tables { may edit }

pub fn Answers.new() -> Answers {
  claim result.is_consistent()

  Answers {}
}

pub fn Answers.answer(self, id: Str) -> Answer {
  @rows.get(id) else panic("an answer is never removed")
}

// These are the clean catalogs that the record's group has a record of.
spec fn Answers.reach_catalogs(self, inventory: Inventory, record: Text, names: Set<Text>) -> Bool {
  every name: Text {
    names.has(name) == any p: Text { @are_same(record, p) and inventory.is_in_clean(p, name) }
  }
}

// All that's known about one record. `same` is its group, itself included, and `different` is what
// answers set apart from that. A clean catalog sets too many apart to list, so `clean` has its
// name.
pub data Known { record: Text, same: Set<Text>, different: Set<Text>, clean: Set<Text> }

pub spec fn Known.is_true_to(self, answers: Answers, inventory: Inventory) -> Bool {
  (every other: Text { @same.has(other) == answers.are_same(@record, other) })
    and (every other: Text {
      @different.has(other) == answers.are_called_different(@record, other)
    })
    and answers.reach_catalogs(inventory, @record, @clean)
}

pub fn Answers.known_about(self, inventory: Inventory, record: Text) -> Known {
  claim result.record == record and result.is_true_to(self, inventory)

  same = @spread([record])
  Known {
    record,
    same,
    different: @spread(@opposed_to(same)),
    clean: inventory.clean_catalogs_of(same),
  }
}

fn Answers.called_different(self, record: Text) -> List<Text> {
  claim every other: Text { result.has(other) == @says(:different, record, other) }

  @rows.all_with_key(it => it.different, record).values().map(answer => answer.pair.other(record))
}

// Returns the records that an accepted answer calls different from one of these.
fn Answers.opposed_to(self, group: Set<Text>) -> List<Text> {
  claim every q: Text {
    result.has(q) == any p: Text { group.has(p) and @says(:different, p, q) }
  }

  var opposed = List<Text>()
  members = group.keys()
  for at, member in members {
    invariant every q: Text {
      opposed.has(q) == any i in 0..at { @says(:different, members[i], q) }
    }

    opposed += @called_different(member)
  }

  opposed
}

pub fn Known.verdict_on(
  self,
  answers: Answers,
  inventory: Inventory,
  edit groups: GroupCache,
  other: Text,
) -> Verdict? {
  proved require @is_true_to(answers, inventory), groups.is_true_to(answers, inventory)
  claim groups.is_true_to(answers, inventory)
  claim (result == :same) == answers.are_same(@record, other)
  claim (result is not none) == answers.settles(inventory, @record, other) and result != :unsure

  if @same.has(other) { return :same }
  if @different.has(other) { return :different }
  if @clean.is_empty() { return none }

  // A group may be paired with any number of single records, so those stay out of the cache.
  if answers.is_single(other) {
    return if inventory.is_from_any(other, @clean) { :different } else { none }
  }

  clean = groups.group_of(answers, inventory, other).clean
  proof shared_catalog_parts(answers, inventory, @record, @clean, other, clean)
  if @clean.has_any(clean) { :different } else { none }
}

// Returns none unless the accepted answers and the clean catalogs settle the pair.
pub fn Answers.verdict_on(self, inventory: Inventory, pair: Pair) -> Verdict? {
  claim if @are_same(pair.a, pair.b) {
    result == :same
  } else if @are_different(inventory, pair.a, pair.b) {
    result == :different
  } else {
    result is none
  }

  var groups = GroupCache()
  @known_about(inventory, pair.a).verdict_on(self, inventory, edit groups, pair.b)
}

data Group { members: Set<Text>, opposed: Set<Text>, clean: Set<Text> }

spec fn Group.is_of(self, answers: Answers, inventory: Inventory, record: Text) -> Bool {
  (every x: Text { @members.has(x) == answers.are_same(record, x) })
    and answers.reach_catalogs(inventory, record, @clean)
    and every q: Text {
      @opposed.has(q) == any p: Text { @members.has(p) and answers.says(:different, p, q) }
    }
}

// For asking about many pairs. `verdict_on` would work a large group out again for each of them.
pub type GroupCache { groups: Map<Text, Frozen<Group>> = Map() }

pub spec fn GroupCache.is_true_to(self, answers: Answers, inventory: Inventory) -> Bool {
  every record: Text {
    if @groups.get(record) is some(group) { group.is_of(answers, inventory, record) }
  }
}

pub fn GroupCache.new() -> GroupCache { GroupCache {} }

fn GroupCache.group_of(
  edit self,
  answers: Answers,
  inventory: Inventory,
  record: Text,
) -> Frozen<Group> {
  proved require @is_true_to(answers, inventory)
  claim @is_true_to(answers, inventory) and result.is_of(answers, inventory, record)

  if @groups.get(record) is some(group) { return group }
  members = answers.spread([record])
  opposed = Set.of(answers.opposed_to(members))
  group = Frozen.of(Group { members, opposed, clean: inventory.clean_catalogs_of(members) })
  for member in group.members {
    proof group_is_shared(answers, inventory, group, record, member)
    @groups[member] = group
  }

  group
}

pub fn GroupCache.settles(edit self, answers: Answers, inventory: Inventory, pair: Pair) -> Bool {
  proved require @is_true_to(answers, inventory)
  claim @is_true_to(answers, inventory) and result == answers.settles(inventory, pair.a, pair.b)

  first = @group_of(answers, inventory, pair.a)
  second = @group_of(answers, inventory, pair.b)
  proof groups_settle(answers, inventory, first, second, pair.a, pair.b)
  proof shared_catalog_parts(answers, inventory, pair.a, first.clean, pair.b, second.clean)
  first.members.has(pair.b)
    or first.opposed.has_any(second.members)
    or first.clean.has_any(second.clean)
}

pub fn Answers.contradicts(self, inventory: Inventory, pair: Pair, verdict: Verdict) -> Bool {
  claim result == @rules_out(inventory, pair, verdict)

  verdict != :unsure and @verdict_on(inventory, pair) is some(settled) and settled != verdict
}

pub fn Answers.has_answered(self, reviewer: Str, pair: Pair) -> Bool {
  claim result == @has_standing_answer(reviewer, pair)

  @rows.count_by(it => it.standing, (reviewer, pair)) > 0
}

// Records an answer under a new id. It's accepted unless it contradicts what's settled.
pub fn Answers.add(
  edit self,
  inventory: Inventory,
  id: Str,
  reviewer: Str,
  pair: Pair,
  verdict: Verdict,
  now: Moment,
) -> Answer {
  claim if (old self).is_consistent() { @is_consistent() }
  claim if (old self).keep_clean(inventory) { @keep_clean(inventory) }
  claim result.status
    == if (old self).rules_out(inventory, pair, verdict) { :disputed } else { :accepted }
  claim result.pair == pair and result.verdict == verdict and result.reviewer == reviewer
  claim result.given_at == now and result.decided_by is none
  claim (old @rows).row(id) is none
  claim @rows.row(id) == result and @rows.differs_only_at(old @rows, id)

  status: Status = if @contradicts(inventory, pair, verdict) { :disputed } else { :accepted }
  answer = Answer { pair, verdict, reviewer, given_at: now, status }
  @rows.insert(id, answer)
  proof stays_consistent(old self, self, inventory, id)
  answer
}

// Returns false unless there's such an answer, and it stands.
pub fn Answers.withdraw(edit self, id: Str, member: Str) -> Bool {
  claim if (old self).is_consistent() { @is_consistent() }
  claim @join_no_more_than(old self)
  claim result == ((old @rows).row(id) is some(was) and was.status is :accepted | :disputed)
  claim if result {
    @has_new_status(old self, id, :withdrawn, member)
  } else {
    identical(self, old self)
  }

  answer = @rows.get(id) else return false
  if not answer.status.stands() { return false }
  @rows.put(id, Answer { ..answer, status: :withdrawn, decided_by: member })
  proof groups_only_split(old self, self)
  true
}

// Returns the answers as they'd be once `member` had withdrawn these. Copying a table is cheap.
pub fn Answers.without(self, ids: [Text], member: Str) -> Answers {
  claim if @is_consistent() { result.is_consistent() }
  claim result.join_no_more_than(self)
  claim if ids.is_empty() { identical(result, self) }
  claim every id: Text {
    if ids.has(id) and @rows.row(id) is some(was) and was.status is :accepted | :disputed {
      result.rows.row(id) == Answer { ..was, status: :withdrawn, decided_by: member }
    } else {
      result.rows.row(id) == @rows.row(id)
    }
  }

  var rest = copy self
  for id in ids { _ = rest.withdraw(id, member) }
  rest
}

pub type Ruling = accept | reject
pub type Outcome = done | missing | not_disputed | not_accepted | contradicted

// Ends a dispute and withdraws the `wrong` answers, or else changes nothing.
pub fn Answers.decide(
  edit self,
  inventory: Inventory,
  id: Str,
  ruling: Ruling,
  senior: Str,
  wrong: [Text] = [],
) -> Outcome {
  claim if (old self).is_consistent() { @is_consistent() }
  claim if (old self).keep_clean(inventory) { @keep_clean(inventory) }
  claim (result == :done)
    == ((old @rows).row(id) is some(was)
      and was.status is :disputed
      and (old self).are_accepted(wrong)
      and (ruling is :reject
        or not (old self).without(wrong, senior).rules_out(inventory, was.pair, was.verdict)))
  claim if result == :done {
    @has_ruling(old self, id, if ruling is :accept { :accepted } else { :rejected }, wrong, senior)
  } else {
    identical(self, old self)
  }

  answer = @rows.get(id) else return :missing
  if answer.status is not :disputed { return :not_disputed }
  if not wrong.all(other => @rows.has(other)) { return :missing }
  if not wrong.all(other => @answer(other).status is :accepted) { return :not_accepted }
  rest = @without(wrong, senior)
  if ruling is :accept and rest.contradicts(inventory, answer.pair, answer.verdict) {
    return :contradicted
  }

  self = rest
  spec before = self
  status: Status = if ruling is :accept { :accepted } else { :rejected }
  @rows.put(id, Answer { ..answer, status, decided_by: senior })
  proof stays_consistent(before, self, inventory, id)
  :done
}

// Returns the records that these answers are about.
pub fn Answers.records_in(self, ids: [Text]) -> List<Text> {
  claim every id in ids {
    @rows.row(id) is some(answer) and result.has(answer.pair.a) and result.has(answer.pair.b)
  }

  var records = List<Text>()
  for id in ids {
    pair = @answer(id).pair
    records.extend([pair.a, pair.b])
  }

  records
}
