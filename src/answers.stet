// The reviewers' answers, and what follows from them and the clean catalogs.
//
// Groups aren't stored. They're worked out from the accepted answers whenever they're needed, so
// that nothing has to be undone when an answer is withdrawn.
import json { Json }
import server/store
import ./inventory { Inventory }
import ./pair { Pair }

part lemmas/answers

pub type Verdict = same | different | unsure
pub Verdict is Json

// Only an accepted answer counts. A disputed one contradicted those when it was given.
pub type Status = accepted | disputed | rejected | withdrawn
pub Status is Json

// Whether the answer is still its reviewer's word on the pair.
pub fn Status.stands(self) -> Bool { self is :accepted | :disputed }

// `decided_by` is the member who last changed the status.
pub data Answer {
  pair: Pair,
  verdict: Verdict,
  reviewer: Text,
  given_at: Moment,
  status: Status,
  decided_by: Text? = none,
}

fn Answer.counts_as(self, verdict: Verdict) -> Bool { @status is :accepted and @verdict == verdict }

// `same` and `different` find the accepted answers about a record, and `disputed` the disputed
// ones.
pub data AnswerIndexes {
  same: store.Index<Text>,
  different: store.Index<Text>,
  disputed: store.Index<Text>,
  unsure: store.Index<Pair>,
  standing: store.Index<(Text, Pair)>,
  reviewer: store.Index<Text>,
  status: store.Index<Text>,
}

pub AnswerIndexes is store.Indexes<Text, Answer> {
  fn add_keys(edit self, _id: Text, answer: Answer) {
    @reviewer.add(answer.reviewer)
    @status.add(answer.status.name)
    if answer.status.stands() { @standing.add_unique((answer.reviewer, answer.pair)) }
    if answer.counts_as(:same) {
      @same.add(answer.pair.a)
      @same.add(answer.pair.b)
    }

    if answer.counts_as(:different) {
      @different.add(answer.pair.a)
      @different.add(answer.pair.b)
    }

    if answer.counts_as(:unsure) { @unsure.add(answer.pair) }
    if answer.status is :disputed {
      @disputed.add(answer.pair.a)
      @disputed.add(answer.pair.b)
    }
  }
}

pub type Answers {
  pub readonly rows: store.Table<Text, Answer, store.InMemory, AnswerIndexes> = store.Table(),
}

pub Answers is store.Tables { may edit }

pub fn Answers.new() -> Answers {
  claim result.is_consistent()

  Answers {}
}

pub fn Answers.answer(self, id: Str) -> Answer {
  @rows.get(id) else panic("an answer is never removed")
}

// The claims' terms. They read only the stored rows, and use none of the code's indexes or helpers.

// An accepted answer gives this verdict on x and y.
pub spec fn Answers.says(self, verdict: Verdict, x: Text, y: Text) -> Bool {
  any id: Text {
    @rows.row(id) is some(answer)
      and answer.status is :accepted
      and answer.verdict == verdict
      and ((answer.pair.a == x and answer.pair.b == y)
        or (answer.pair.a == y and answer.pair.b == x))
  }
}

// At most `steps` accepted answers of same lead from x to y.
pub spec fn Answers.leads(self, steps: Int, x: Text, y: Text) -> Bool {
  decreases steps

  x == y or (steps > 0 and any via: Text { @leads(steps - 1, x, via) and @says(:same, via, y) })
}

pub spec data Steps { count: Int }

pub spec fn Answers.are_same(self, x: Text, y: Text) -> Bool {
  any steps: Steps { @leads(steps.count, x, y) }
}

pub spec fn Answers.are_called_different(self, x: Text, y: Text) -> Bool {
  any p: Text {
    any q: Text {
      @are_same(x, p) and @says(:different, p, q) and @are_same(q, y)
    }
  }
}

// Their groups hold two records of one clean catalog.
pub spec fn Answers.are_listed_apart(self, inventory: Inventory, x: Text, y: Text) -> Bool {
  any p: Text {
    any q: Text {
      @are_same(x, p) and inventory.keeps_apart(p, q) and @are_same(q, y)
    }
  }
}

pub spec fn Answers.are_different(self, inventory: Inventory, x: Text, y: Text) -> Bool {
  @are_called_different(x, y) or @are_listed_apart(inventory, x, y)
}

pub spec fn Answers.settles(self, inventory: Inventory, x: Text, y: Text) -> Bool {
  @are_same(x, y) or @are_different(inventory, x, y)
}

// The answers settle it, whichever catalogs are clean.
pub spec fn Answers.settle_alone(self, x: Text, y: Text) -> Bool {
  @are_same(x, y) or @are_called_different(x, y)
}

// x is in the group of one of these records.
pub spec fn Answers.is_near(self, records: [Text], x: Text) -> Bool {
  any record in records { @are_same(record, x) }
}

// The list has all that's the same as any of its records, and nothing else.
pub spec fn Answers.is_whole_group(self, group: [Text]) -> Bool {
  every x in group {
    every y: Text { group.has(y) == @are_same(x, y) }
  }
}

// The records are in order, and none is there twice.
spec fn is_ascending(group: [Text]) -> Bool {
  every j in 0..group.size {
    every i in 0..j { group[i] < group[j] }
  }
}

spec fn are_apart(group: [Text], other: [Text]) -> Bool {
  every x: Text { not (group.has(x) and other.has(x)) }
}

// No two records of one group have an accepted answer of different.
pub spec fn Answers.is_consistent(self) -> Bool {
  every x: Text {
    every y: Text {
      if @says(:different, x, y) { not @are_same(x, y) }
    }
  }
}

// Each answer is about two records that have been uploaded.
pub spec fn Answers.are_about(self, inventory: Inventory) -> Bool {
  every id: Text {
    if @rows.row(id) is some(answer) { inventory.has_both(answer.pair) }
  }
}

// No group holds two records of one clean catalog.
pub spec fn Answers.keep_clean(self, inventory: Inventory) -> Bool {
  every x: Text {
    every y: Text {
      if inventory.keeps_apart(x, y) { not @are_same(x, y) }
    }
  }
}

// The pair's records are in one group, and are both from this catalog.
pub spec fn Answers.is_listed_twice(self, inventory: Inventory, name: Text, pair: Pair) -> Bool {
  @are_same(pair.a, pair.b)
    and inventory.records.row(pair.a)?.catalog == name
    and inventory.records.row(pair.b)?.catalog == name
}

// Any two records that are in one group were so in `before`.
pub spec fn Answers.join_no_more_than(self, before: Answers) -> Bool {
  every x: Text {
    every y: Text {
      if @are_same(x, y) { before.are_same(x, y) }
    }
  }
}

pub spec fn Answers.rules_out(self, inventory: Inventory, pair: Pair, verdict: Verdict) -> Bool {
  match verdict {
    :same => not @are_same(pair.a, pair.b) and @are_different(inventory, pair.a, pair.b)
    :different => @are_same(pair.a, pair.b)
    :unsure => false
  }
}

pub spec fn Answers.has_standing_answer(self, reviewer: Text, pair: Pair) -> Bool {
  any id: Text {
    @rows.row(id) is some(answer)
      and answer.reviewer == reviewer
      and answer.pair == pair
      and answer.status is :accepted | :disputed
  }
}

// The record is one of the two of a disputed answer.
pub spec fn Answers.has_dispute_about(self, record: Text) -> Bool {
  any id: Text {
    @rows.row(id) is some(answer) and answer.status is :disputed and answer.pair.has(record)
  }
}

// The one change since `before` is that `member` has given this answer this status.
pub spec fn Answers.has_new_status(
  self,
  before: Answers,
  id: Text,
  status: Status,
  member: Text,
) -> Bool {
  @rows.differs_only_at(before.rows, id)
    and before.rows.row(id) is some(was)
    and @rows.row(id) == Answer { ..was, status, decided_by: member }
}

pub spec fn Answers.are_accepted(self, ids: [Text]) -> Bool {
  every id in ids { @rows.row(id)?.status == :accepted }
}

// The only changes since `before` are that `senior` has given this answer this status, and has
// withdrawn the `wrong` ones.
pub spec fn Answers.has_ruling(
  self,
  before: Answers,
  id: Text,
  status: Status,
  wrong: [Text],
  senior: Text,
) -> Bool {
  every other: Text {
    if before.rows.row(other) is some(was) and (other == id or wrong.has(other)) {
      @rows.row(other) == Answer {
        ..was,
        status: if other == id { status } else { :withdrawn },
        decided_by: senior,
      }
    } else {
      @rows.row(other) == before.rows.row(other)
    }
  }
}

// Returns the records that an accepted answer calls the same as this one.
fn Answers.called_same(self, record: Text) -> List<Text> {
  claim every other: Text { result.has(other) == @says(:same, record, other) }

  @rows.all_with_key(it => it.same, record).values().map(answer => answer.pair.other(record))
}

// The record is in a group of its own.
fn Answers.is_single(self, record: Text) -> Bool {
  claim if result {
    every other: Text { @are_same(other, record) == (other == record) }
  }

  prove every other: Text {
    if @are_same(other, record) and other != record {
      any via: Text { @says(:same, via, record) }
    }
  } by {
    group_has_links(self, other, record)
  }

  @rows.count_by(it => it.same, record) == 0
}

fn Answers.called_different(self, record: Text) -> List<Text> {
  claim every other: Text { result.has(other) == @says(:different, record, other) }

  @rows.all_with_key(it => it.different, record).values().map(answer => answer.pair.other(record))
}

// Returns these records, and all that are in a group with one of them.
pub fn Answers.spread(self, records: [Text]) -> Set<Text> {
  claim every y: Text {
    result.has(y) == any x in records { @are_same(x, y) }
  }

  var found = Set.of(records), pending = copy records
  while pending.pop() is some(record) {
    invariant every x in pending { found.has(x) }
    invariant every y: Text {
      if found.has(y) { @is_near(records, y) }
    }

    invariant every x: Text {
      if found.has(x) and not pending.has(x) { has_neighbors(self, found, x) }
    }

    neighbors = @called_same(record)
    prove every y in neighbors { @is_near(records, y) } by {
      reach_further(self, records, record, y)
    }

    add_new(edit found, edit pending, neighbors)
  }

  proof search_is_complete(self, records, found)
  found
}

// Adds the records to `found`, and those that weren't there yet to `pending` too.
fn add_new(edit found: Set<Text>, edit pending: List<Text>, records: [Text]) {
  claim every x: Text { found.has(x) == ((old found).has(x) or records.has(x)) }
  claim every x: Text {
    pending.has(x) == ((old pending).has(x) or (found.has(x) and not (old found).has(x)))
  }

  for record in records {
    if found.add(record) { pending.push(record) }
  }
}

// Returns every group of two or more records. Each is sorted, and so is the list.
pub fn Answers.groups(self) -> List<List<Text>> {
  claim every group in result { @is_whole_group(group) }
  claim every group in result { group.size >= 2 and is_ascending(group) }
  claim every j in 0..result.size {
    every i in 0..j { are_apart(result[i], result[j]) }
  }

  claim every x: Text {
    every y: Text {
      if @says(:same, x, y) {
        any group in result { group.has(x) and group.has(y) }
      }
    }
  }

  claim every group in result {
    every x in group {
      every y in group { not (@is_consistent() and @says(:different, x, y)) }
    }
  }

  var groups = List<List<Text>>(), seen = Set<Text>()
  for row in @rows.all_by(it => it.same) {
    invariant every group in groups { @is_whole_group(group) }
    invariant every group in groups { group.size >= 2 and is_ascending(group) }
    invariant every j in 0..groups.size {
      every i in 0..j { are_apart(groups[i], groups[j]) }
    }

    invariant every group in groups {
      every x in group { seen.has(x) }
    }

    invariant every x: Text {
      if seen.has(x) {
        any group in groups { group.has(x) }
      }
    }

    invariant every id: Text {
      if @rows.row(id) is some(answer) and answer.counts_as(:same) {
        seen.has(answer.pair.a) or _rest.rows_left().has(id)
      }
    }

    answer = row.value()
    prove @says(:same, answer.pair.a, answer.pair.b)
    if not seen.has(answer.pair.a) {
      group = @group_of(answer.pair.a)
      proof has_two_records(self, group, answer.pair)
      prove every earlier in groups { are_apart(earlier, group) } by {
        groups_are_apart(self, earlier, group, answer.pair.a)
      }

      seen.extend(group)
      groups.push(group)
    }
  }

  prove every x: Text {
    every y: Text {
      if @says(:same, x, y) { seen.has(x) or seen.has(y) }
    }
  }

  prove every x: Text {
    every y: Text {
      if @says(:same, x, y) { @are_same(x, y) and @are_same(y, x) }
    }
  } by {
    one_more_step(self, x, x, y)
  }

  groups.sort()
  groups
}

fn Answers.group_of(self, record: Text) -> List<Text> {
  claim result.has(record) and @is_whole_group(result)
  claim is_ascending(result)

  group = @spread([record]).keys().sorted()
  proof same_as_itself(self, record)
  prove every x in group {
    every y: Text { group.has(y) == @are_same(x, y) }
  } by {
    same_is_symmetric(self, record, x)
    same_is_transitive(self, record, x, y)
  }

  group
}

// Returns two records of this catalog that are in one group, if there are any.
pub fn Answers.listed_twice(self, inventory: Inventory, name: Str) -> Pair? {
  claim if result is some(pair) { @is_listed_twice(inventory, name, pair) }
  claim every pair: Pair {
    if @is_listed_twice(inventory, name, pair) { result is not none }
  }

  groups = @groups()
  for at, group in groups {
    invariant every i in 0..at { has_one_at_most(groups[i], inventory, name) }

    if two_from(group, inventory, name) is some(pair) { return pair }
  }

  prove every pair: Pair { not @is_listed_twice(inventory, name, pair) } by {
    group_has_links(self, pair.a, pair.b)
    same_is_symmetric(self, pair.a, pair.b)

    prove every group in groups {
      if group.has(pair.b) and @are_same(pair.b, pair.a) { group.has(pair.a) }
    }
  }

  none
}

fn two_from(group: [Text], inventory: Inventory, name: Str) -> Pair? {
  claim if result is some(pair) {
    every record in [pair.a, pair.b] {
      group.has(record) and inventory.records.row(record)?.catalog == name
    }
  } else {
    has_one_at_most(group, inventory, name)
  }

  listed = group.filter(record => inventory.is_from(record, name))
  first = try listed.first()
  Pair.between(first, try listed.first_where(record => record != first))
}

pub fn Answers.is_in_dispute(self, group: [Text]) -> Bool {
  claim result == any record in group { @has_dispute_about(record) }

  group.any(record => @rows.count_by(it => it.disputed, record) > 0)
}

// These are the clean catalogs that the record's group has a record of.
spec fn Answers.reach_catalogs(self, inventory: Inventory, record: Text, names: Set<Text>) -> Bool {
  every name: Text {
    names.has(name) == any p: Text { @are_same(record, p) and inventory.is_in_clean(p, name) }
  }
}

// All that's known about one record. `same` is its group, itself included, and `different` is what
// answers set apart from that. A clean catalog sets too many apart to list, so `clean` has its
// name.
pub data Known { record: Text, same: Set<Text>, different: Set<Text>, clean: Set<Text> }

pub spec fn Known.is_true_to(self, answers: Answers, inventory: Inventory) -> Bool {
  (every other: Text { @same.has(other) == answers.are_same(@record, other) })
    and (every other: Text {
      @different.has(other) == answers.are_called_different(@record, other)
    })
    and answers.reach_catalogs(inventory, @record, @clean)
}

pub fn Answers.known_about(self, inventory: Inventory, record: Text) -> Known {
  claim result.record == record and result.is_true_to(self, inventory)

  same = @spread([record])
  Known {
    record,
    same,
    different: @spread(@opposed_to(same)),
    clean: inventory.clean_catalogs_of(same),
  }
}

// Returns the records that an accepted answer calls different from one of these.
fn Answers.opposed_to(self, group: Set<Text>) -> List<Text> {
  claim every q: Text {
    result.has(q) == any p: Text { group.has(p) and @says(:different, p, q) }
  }

  var opposed = List<Text>()
  members = group.keys()
  for at, member in members {
    invariant every q: Text {
      opposed.has(q) == any i in 0..at { @says(:different, members[i], q) }
    }

    opposed += @called_different(member)
  }

  opposed
}

pub fn Known.verdict_on(
  self,
  answers: Answers,
  inventory: Inventory,
  edit groups: GroupCache,
  other: Text,
) -> Verdict? {
  proved require @is_true_to(answers, inventory), groups.is_true_to(answers, inventory)
  claim groups.is_true_to(answers, inventory)
  claim (result == :same) == answers.are_same(@record, other)
  claim (result is not none) == answers.settles(inventory, @record, other) and result != :unsure

  if @same.has(other) { return :same }
  if @different.has(other) { return :different }
  if @clean.is_empty() { return none }

  // A group may be paired with any number of single records, so those stay out of the cache.
  if answers.is_single(other) {
    return if inventory.is_from_any(other, @clean) { :different } else { none }
  }

  clean = groups.group_of(answers, inventory, other).clean
  proof shared_catalog_parts(answers, inventory, @record, @clean, other, clean)
  if @clean.has_any(clean) { :different } else { none }
}

// Returns none unless the accepted answers and the clean catalogs settle the pair.
pub fn Answers.verdict_on(self, inventory: Inventory, pair: Pair) -> Verdict? {
  claim if @are_same(pair.a, pair.b) {
    result == :same
  } else if @are_different(inventory, pair.a, pair.b) {
    result == :different
  } else {
    result is none
  }

  var groups = GroupCache()
  @known_about(inventory, pair.a).verdict_on(self, inventory, edit groups, pair.b)
}

data Group { members: Set<Text>, opposed: Set<Text>, clean: Set<Text> }

spec fn Group.is_of(self, answers: Answers, inventory: Inventory, record: Text) -> Bool {
  (every x: Text { @members.has(x) == answers.are_same(record, x) })
    and answers.reach_catalogs(inventory, record, @clean)
    and every q: Text {
      @opposed.has(q) == any p: Text { @members.has(p) and answers.says(:different, p, q) }
    }
}

// For asking about many pairs. `verdict_on` would work a large group out again for each of them.
pub type GroupCache { groups: Map<Text, Frozen<Group>> = Map() }

pub spec fn GroupCache.is_true_to(self, answers: Answers, inventory: Inventory) -> Bool {
  every record: Text {
    if @groups.get(record) is some(group) { group.is_of(answers, inventory, record) }
  }
}

pub fn GroupCache.new() -> GroupCache { GroupCache {} }

fn GroupCache.group_of(
  edit self,
  answers: Answers,
  inventory: Inventory,
  record: Text,
) -> Frozen<Group> {
  proved require @is_true_to(answers, inventory)
  claim @is_true_to(answers, inventory) and result.is_of(answers, inventory, record)

  if @groups.get(record) is some(group) { return group }
  members = answers.spread([record])
  opposed = Set.of(answers.opposed_to(members))
  group = Frozen.of(Group { members, opposed, clean: inventory.clean_catalogs_of(members) })
  for member in group.members {
    proof group_is_shared(answers, inventory, group, record, member)
    @groups[member] = group
  }

  group
}

pub fn GroupCache.settles(edit self, answers: Answers, inventory: Inventory, pair: Pair) -> Bool {
  proved require @is_true_to(answers, inventory)
  claim @is_true_to(answers, inventory) and result == answers.settles(inventory, pair.a, pair.b)

  first = @group_of(answers, inventory, pair.a)
  second = @group_of(answers, inventory, pair.b)
  proof groups_settle(answers, inventory, first, second, pair.a, pair.b)
  proof shared_catalog_parts(answers, inventory, pair.a, first.clean, pair.b, second.clean)
  first.members.has(pair.b)
    or first.opposed.has_any(second.members)
    or first.clean.has_any(second.clean)
}

pub fn Answers.contradicts(self, inventory: Inventory, pair: Pair, verdict: Verdict) -> Bool {
  claim result == @rules_out(inventory, pair, verdict)

  verdict != :unsure and @verdict_on(inventory, pair) is some(settled) and settled != verdict
}

pub fn Answers.has_answered(self, reviewer: Str, pair: Pair) -> Bool {
  claim result == @has_standing_answer(reviewer, pair)

  @rows.count_by(it => it.standing, (reviewer, pair)) > 0
}

// Records an answer under a new id. It's accepted unless it contradicts what's settled.
pub fn Answers.add(
  edit self,
  inventory: Inventory,
  id: Str,
  reviewer: Str,
  pair: Pair,
  verdict: Verdict,
  now: Moment,
) -> Answer {
  claim if (old self).is_consistent() { @is_consistent() }
  claim if (old self).keep_clean(inventory) { @keep_clean(inventory) }
  claim result.status
    == if (old self).rules_out(inventory, pair, verdict) { :disputed } else { :accepted }
  claim result.pair == pair and result.verdict == verdict and result.reviewer == reviewer
  claim result.given_at == now and result.decided_by is none
  claim (old @rows).row(id) is none
  claim @rows.row(id) == result and @rows.differs_only_at(old @rows, id)

  status: Status = if @contradicts(inventory, pair, verdict) { :disputed } else { :accepted }
  answer = Answer { pair, verdict, reviewer, given_at: now, status }
  @rows.insert(id, answer)
  proof stays_consistent(old self, self, inventory, id)
  answer
}

// Returns false unless there's such an answer, and it stands.
pub fn Answers.withdraw(edit self, id: Str, member: Str) -> Bool {
  claim if (old self).is_consistent() { @is_consistent() }
  claim @join_no_more_than(old self)
  claim result == ((old @rows).row(id) is some(was) and was.status is :accepted | :disputed)
  claim if result {
    @has_new_status(old self, id, :withdrawn, member)
  } else {
    identical(self, old self)
  }

  answer = @rows.get(id) else return false
  if not answer.status.stands() { return false }
  @rows.put(id, Answer { ..answer, status: :withdrawn, decided_by: member })
  proof groups_only_split(old self, self)
  true
}

// Returns the answers as they'd be once `member` had withdrawn these. Copying a table is cheap.
pub fn Answers.without(self, ids: [Text], member: Str) -> Answers {
  claim if @is_consistent() { result.is_consistent() }
  claim result.join_no_more_than(self)
  claim if ids.is_empty() { identical(result, self) }
  claim every id: Text {
    if ids.has(id) and @rows.row(id) is some(was) and was.status is :accepted | :disputed {
      result.rows.row(id) == Answer { ..was, status: :withdrawn, decided_by: member }
    } else {
      result.rows.row(id) == @rows.row(id)
    }
  }

  var rest = copy self
  for id in ids { _ = rest.withdraw(id, member) }
  rest
}

pub type Ruling = accept | reject
pub type Outcome = done | missing | not_disputed | not_accepted | contradicted

// Ends a dispute and withdraws the `wrong` answers, or else changes nothing.
pub fn Answers.decide(
  edit self,
  inventory: Inventory,
  id: Str,
  ruling: Ruling,
  senior: Str,
  wrong: [Text] = [],
) -> Outcome {
  claim if (old self).is_consistent() { @is_consistent() }
  claim if (old self).keep_clean(inventory) { @keep_clean(inventory) }
  claim (result == :done)
    == ((old @rows).row(id) is some(was)
      and was.status is :disputed
      and (old self).are_accepted(wrong)
      and (ruling is :reject
        or not (old self).without(wrong, senior).rules_out(inventory, was.pair, was.verdict)))
  claim if result == :done {
    @has_ruling(old self, id, if ruling is :accept { :accepted } else { :rejected }, wrong, senior)
  } else {
    identical(self, old self)
  }

  answer = @rows.get(id) else return :missing
  if answer.status is not :disputed { return :not_disputed }
  if not wrong.all(other => @rows.has(other)) { return :missing }
  if not wrong.all(other => @answer(other).status is :accepted) { return :not_accepted }
  rest = @without(wrong, senior)
  if ruling is :accept and rest.contradicts(inventory, answer.pair, answer.verdict) {
    return :contradicted
  }

  self = rest
  spec before = self
  status: Status = if ruling is :accept { :accepted } else { :rejected }
  @rows.put(id, Answer { ..answer, status, decided_by: senior })
  proof stays_consistent(before, self, inventory, id)
  :done
}

// Returns the records that these answers are about.
pub fn Answers.records_in(self, ids: [Text]) -> List<Text> {
  claim every id in ids {
    @rows.row(id) is some(answer) and result.has(answer.pair.a) and result.has(answer.pair.b)
  }

  var records = List<Text>()
  for id in ids {
    pair = @answer(id).pair
    records.extend([pair.a, pair.b])
  }

  records
}
