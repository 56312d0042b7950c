// The reviewers' answers, and what follows from them and the clean catalogs.
//
// Groups aren't stored. They're worked out from the accepted answers whenever they're needed, so
// that nothing has to be undone when an answer is withdrawn.
import json { Json }
import server/store
import ./inventory { Inventory }
import ./pair { Pair }

part answers/terms, answers/groups, answers/inference, lemmas/answers

pub type Verdict = same | different | unsure
pub Verdict is Json

// Only an accepted answer counts. A disputed one contradicted those when it was given.
pub type Status = accepted | disputed | rejected | withdrawn
pub Status is Json

// Whether the answer is still its reviewer's word on the pair.
pub fn Status.stands(self) -> Bool { self is :accepted | :disputed }

// `decided_by` is the member who last changed the status.
pub data Answer {
  pair: Pair,
  verdict: Verdict,
  reviewer: Text,
  given_at: Moment,
  status: Status,
  decided_by: Text? = none,
}

fn Answer.counts_as(self, verdict: Verdict) -> Bool { @status is :accepted and @verdict == verdict }

// `same` and `different` find the accepted answers about a record, and `disputed` the disputed
// ones.
pub data AnswerIndexes {
  same: store.Index<Text>,
  different: store.Index<Text>,
  disputed: store.Index<Text>,
  unsure: store.Index<Pair>,
  standing: store.Index<(Text, Pair)>,
  reviewer: store.Index<Text>,
  status: store.Index<Text>,
}

pub AnswerIndexes is store.Indexes<Text, Answer> {
  fn add_keys(edit self, _id: Text, answer: Answer) {
    @reviewer.add(answer.reviewer)
    @status.add(answer.status.name)
    if answer.status.stands() { @standing.add_unique((answer.reviewer, answer.pair)) }
    if answer.counts_as(:same) {
      @same.add(answer.pair.a)
      @same.add(answer.pair.b)
    }

    if answer.counts_as(:different) {
      @different.add(answer.pair.a)
      @different.add(answer.pair.b)
    }

    if answer.counts_as(:unsure) { @unsure.add(answer.pair) }
    if answer.status is :disputed {
      @disputed.add(answer.pair.a)
      @disputed.add(answer.pair.b)
    }
  }
}

pub type Answers {
  pub readonly rows: store.Table<Text, Answer, store.InMemory, AnswerIndexes> = store.Table(),
}

pub Answers is store.Tables { may edit }

pub fn Answers.new() -> Answers {
  claim result.is_consistent()

  Answers {}
}

pub fn Answers.answer(self, id: Str) -> Answer {
  @rows.get(id) else panic("an answer is never removed")
}

pub fn Answers.contradicts(self, inventory: Inventory, pair: Pair, verdict: Verdict) -> Bool {
  claim result == @rules_out(inventory, pair, verdict)

  verdict != :unsure and @verdict_on(inventory, pair) is some(settled) and settled != verdict
}

pub fn Answers.has_answered(self, reviewer: Str, pair: Pair) -> Bool {
  claim result == @has_standing_answer(reviewer, pair)

  @rows.count_by(it => it.standing, (reviewer, pair)) > 0
}

// Records an answer under a new id. It's accepted unless it contradicts what's settled.
pub fn Answers.add(
  edit self,
  inventory: Inventory,
  id: Str,
  reviewer: Str,
  pair: Pair,
  verdict: Verdict,
  now: Moment,
) -> Answer {
  claim if (old self).is_consistent() { @is_consistent() }
  claim if (old self).keep_clean(inventory) { @keep_clean(inventory) }
  claim result.status
    == if (old self).rules_out(inventory, pair, verdict) { :disputed } else { :accepted }
  claim result.pair == pair and result.verdict == verdict and result.reviewer == reviewer
  claim result.given_at == now and result.decided_by is none
  claim (old @rows).row(id) is none
  claim @rows.row(id) == result and @rows.differs_only_at(old @rows, id)

  status: Status = if @contradicts(inventory, pair, verdict) { :disputed } else { :accepted }
  answer = Answer { pair, verdict, reviewer, given_at: now, status }
  @rows.insert(id, answer)
  proof stays_consistent(old self, self, inventory, id)
  answer
}

// Returns false unless there's such an answer, and it stands.
pub fn Answers.withdraw(edit self, id: Str, member: Str) -> Bool {
  claim if (old self).is_consistent() { @is_consistent() }
  claim @join_no_more_than(old self)
  claim result == ((old @rows).row(id) is some(was) and was.status is :accepted | :disputed)
  claim if result {
    @has_new_status(old self, id, :withdrawn, member)
  } else {
    identical(self, old self)
  }

  answer = @rows.get(id) else return false
  if not answer.status.stands() { return false }
  @rows.put(id, Answer { ..answer, status: :withdrawn, decided_by: member })
  proof groups_only_split(old self, self)
  true
}

// Returns the answers as they'd be once `member` had withdrawn these. Copying a table is cheap.
pub fn Answers.without(self, ids: [Text], member: Str) -> Answers {
  claim if @is_consistent() { result.is_consistent() }
  claim result.join_no_more_than(self)
  claim if ids.is_empty() { identical(result, self) }
  claim every id: Text {
    if ids.has(id) and @rows.row(id) is some(was) and was.status is :accepted | :disputed {
      result.rows.row(id) == Answer { ..was, status: :withdrawn, decided_by: member }
    } else {
      result.rows.row(id) == @rows.row(id)
    }
  }

  var rest = copy self
  for id in ids { _ = rest.withdraw(id, member) }
  rest
}

pub type Ruling = accept | reject
pub type Outcome = done | missing | not_disputed | not_accepted | contradicted

// Ends a dispute and withdraws the `wrong` answers, or else changes nothing.
pub fn Answers.decide(
  edit self,
  inventory: Inventory,
  id: Str,
  ruling: Ruling,
  senior: Str,
  wrong: [Text] = [],
) -> Outcome {
  claim if (old self).is_consistent() { @is_consistent() }
  claim if (old self).keep_clean(inventory) { @keep_clean(inventory) }
  claim (result == :done)
    == ((old @rows).row(id) is some(was)
      and was.status is :disputed
      and (old self).are_accepted(wrong)
      and (ruling is :reject
        or not (old self).without(wrong, senior).rules_out(inventory, was.pair, was.verdict)))
  claim if result == :done {
    @has_ruling(old self, id, if ruling is :accept { :accepted } else { :rejected }, wrong, senior)
  } else {
    identical(self, old self)
  }

  answer = @rows.get(id) else return :missing
  if answer.status is not :disputed { return :not_disputed }
  if not wrong.all(other => @rows.has(other)) { return :missing }
  if not wrong.all(other => @answer(other).status is :accepted) { return :not_accepted }
  rest = @without(wrong, senior)
  if ruling is :accept and rest.contradicts(inventory, answer.pair, answer.verdict) {
    return :contradicted
  }

  self = rest
  spec before = self
  status: Status = if ruling is :accept { :accepted } else { :rejected }
  @rows.put(id, Answer { ..answer, status, decided_by: senior })
  proof stays_consistent(before, self, inventory, id)
  :done
}

// Returns the records that these answers are about.
pub fn Answers.records_in(self, ids: [Text]) -> List<Text> {
  claim every id in ids {
    @rows.row(id) is some(answer) and result.has(answer.pair.a) and result.has(answer.pair.b)
  }

  var records = List<Text>()
  for id in ids {
    pair = @answer(id).pair
    records.extend([pair.a, pair.b])
  }

  records
}
