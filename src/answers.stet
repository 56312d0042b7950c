// The reviewers' answers, and what follows from them.
//
// Groups aren't stored. They're worked out from the accepted answers whenever they're needed, so
// that nothing has to be undone when an answer is withdrawn.
import graph
import json { Json }
import server/store
import ./pair { Pair }

pub type Verdict = same | different | unsure
pub Verdict is Json

// Only an accepted answer counts. A disputed one contradicted those when it was given.
pub type Status = accepted | disputed | rejected | withdrawn
pub Status is Json

// Whether the answer is still its reviewer's word on the pair.
pub fn Status.stands(self) -> Bool { self is :accepted | :disputed }

// `decided_by` is the member who last changed the status.
pub data Answer {
  pair: Pair,
  verdict: Verdict,
  reviewer: Text,
  given_at: Moment,
  status: Status,
  decided_by: Text? = none,
}

fn Answer.counts_as(self, verdict: Verdict) -> Bool { @status is :accepted and @verdict == verdict }

// `same` and `different` find the accepted answers about a record.
pub data AnswerIndexes {
  same: store.Index<Text>,
  different: store.Index<Text>,
  standing: store.Index<(Text, Pair)>,
  reviewer: store.Index<Text>,
  status: store.Index<Text>,
}

pub AnswerIndexes is store.Indexes<Text, Answer> {
  fn add_keys(edit self, _id: Text, answer: Answer) {
    @reviewer.add(answer.reviewer)
    @status.add(answer.status.name)
    if answer.status.stands() { @standing.add_unique((answer.reviewer, answer.pair)) }
    if answer.counts_as(:same) {
      @same.add(answer.pair.a)
      @same.add(answer.pair.b)
    }

    if answer.counts_as(:different) {
      @different.add(answer.pair.a)
      @different.add(answer.pair.b)
    }
  }
}

pub type Answers {
  pub readonly rows: store.Table<Text, Answer, store.InMemory, AnswerIndexes> = store.Table(),
}

pub Answers is store.Tables { may edit }

pub fn Answers.new() -> Answers { Answers {} }

pub fn Answers.answer(self, id: Str) -> Answer {
  @rows.get(id) else panic("an answer is never removed")
}

// Returns the records that an accepted answer calls the same as this one.
fn Answers.called_same(self, record: Str) -> List<Text> {
  @rows.all_with_key(it => it.same, record).values().map(answer => answer.pair.other(record))
}

fn Answers.called_different(self, record: Str) -> List<Text> {
  @rows.all_with_key(it => it.different, record).values().map(answer => answer.pair.other(record))
}

// Returns these records, and all that are in a group with one of them.
fn Answers.spread(self, records: [Text]) -> Set<Text> {
  graph.reachable(records, record => @called_same(record))
}

// Returns every group of two or more records. Each is sorted, and so is the list.
pub fn Answers.groups(self) -> List<List<Text>> {
  var groups = List<List<Text>>(), seen = Set<Text>()
  for row in @rows.all() {
    answer = row.value()
    if answer.counts_as(:same) and not seen.has(answer.pair.a) {
      group = @spread([answer.pair.a])
      seen.add_all(group)
      groups.push(group.keys().sorted())
    }
  }

  groups.sort()
  groups
}

// All that the accepted answers say about one record. `same` is its group, itself included.
pub data Known { same: Set<Text>, different: Set<Text> }

pub fn Answers.known_about(self, record: Text) -> Known {
  same = @spread([record])
  Known { same, different: @spread(same.keys().flat_map(member => @called_different(member))) }
}

pub fn Known.verdict_on(self, other: Str) -> Verdict? {
  if @same.has(other) { :same } else if @different.has(other) { :different } else { none }
}

// Returns none unless the accepted answers settle the pair.
pub fn Answers.verdict_on(self, pair: Pair) -> Verdict? { @known_about(pair.a).verdict_on(pair.b) }

pub fn Answers.contradicts(self, pair: Pair, verdict: Verdict) -> Bool {
  verdict != :unsure and @verdict_on(pair) is some(settled) and settled != verdict
}

pub fn Answers.has_answered(self, reviewer: Str, pair: Pair) -> Bool {
  @rows.count_by(it => it.standing, (reviewer, pair)) > 0
}

// Records an answer under a new id. It's accepted unless it contradicts the accepted ones.
pub fn Answers.add(
  edit self,
  id: Str,
  reviewer: Str,
  pair: Pair,
  verdict: Verdict,
  now: Moment,
) -> Answer {
  status: Status = if @contradicts(pair, verdict) { :disputed } else { :accepted }
  answer = Answer { pair, verdict, reviewer, given_at: now, status }
  @rows.insert(id, answer)
  answer
}

// Returns false unless there's such an answer, and it stands.
pub fn Answers.withdraw(edit self, id: Str, member: Str) -> Bool {
  answer = @rows.get(id) else return false
  if not answer.status.stands() { return false }
  @rows.put(id, Answer { ..answer, status: :withdrawn, decided_by: member })
  true
}

pub type Ruling = accept | reject
pub type Outcome = done | missing | not_disputed | contradicted

// Ends a dispute. To accept the answer, first withdraw the ones that contradict it.
pub fn Answers.decide(edit self, id: Str, ruling: Ruling, senior: Str) -> Outcome {
  answer = @rows.get(id) else return :missing
  if answer.status is not :disputed { return :not_disputed }
  if ruling is :accept and @contradicts(answer.pair, answer.verdict) { return :contradicted }
  status: Status = if ruling is :accept { :accepted } else { :rejected }
  @rows.put(id, Answer { ..answer, status, decided_by: senior })
  :done
}
