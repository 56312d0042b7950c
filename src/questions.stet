// The likely pairs, and which of them each reviewer is asked about.
import server/store
import ./answers { Answers, Known }
import ./catalog { Match }
import ./pair { Pair }
import ./words { Similarity }

const hold_time = 15m

// `is_settled` keeps a pair out of the queue, so that finding the next one stays quick. Call
// `Questions.refresh` whenever the accepted answers change.
pub data Question { similarity: Similarity, is_settled: Bool = false }

// `open` is the queue, with the most similar pair first.
pub data QuestionIndexes { open: store.Index<Int>, record: store.Index<Text> }

pub QuestionIndexes is store.Indexes<Pair, Question> {
  fn add_keys(edit self, pair: Pair, question: Question) {
    if not question.is_settled { @open.add(-question.similarity) }
    @record.add(pair.a)
    @record.add(pair.b)
  }
}

// A pair that was handed out is kept from the other reviewers for a while.
pub data Hold { pair: Pair, until: Moment }
pub data HoldIndexes { pair: store.Index<Pair> }

pub HoldIndexes is store.Indexes<Text, Hold> {
  fn add_keys(edit self, _reviewer: Text, hold: Hold) { @pair.add(hold.pair) }
}

pub type Questions {
  pub readonly pairs: store.Table<Pair, Question, store.InMemory, QuestionIndexes> = store.Table(),
  pub readonly holds: store.Table<Text, Hold, store.InMemory, HoldIndexes> = store.Table(),
}

pub Questions is store.Tables { may edit }

pub fn Questions.new() -> Questions { Questions {} }

// Every pair of `before` is still here, with its similarity.
pub spec fn Questions.keeps_pairs_of(self, before: Questions) -> Bool {
  every pair: Pair {
    if before.pairs.row(pair) is some(was) { @pairs.row(pair)?.similarity == was.similarity }
  }
}

pub fn Questions.add(edit self, answers: Answers, record: Str, matches: [Match]) {
  claim @keeps_pairs_of(old self)

  known = answers.known_about(record)  // A record can be answered about while it waits.
  for found in matches {
    invariant @keeps_pairs_of(old self)

    pair = Pair.between(record, found.id) else panic("a record is only compared with earlier ones")
    is_settled = known.verdict_on(found.id) is not none
    @pairs.insert(pair, Question { similarity: found.similarity, is_settled })
  }
}

// Brings the queue up to date after an answer about `changed` began or ceased to count. That can
// only affect a pair that has a record in the group of one of those two.
pub fn Questions.refresh(edit self, answers: Answers, changed: Pair) {
  claim @keeps_pairs_of(old self)

  known = answers.known_about(changed.a)
  @refresh_group(known)
  if not known.same.has(changed.b) { @refresh_group(answers.known_about(changed.b)) }
}

fn Questions.refresh_group(edit self, known: Known) {
  claim @keeps_pairs_of(old self)

  for member in known.same {
    invariant @keeps_pairs_of(old self)

    @refresh_record(known, member)
  }
}

fn Questions.refresh_record(edit self, known: Known, record: Text) {
  claim @keeps_pairs_of(old self)

  for (pair, question) in @pairs.all_with_key(it => it.record, record).to_list() {
    invariant @keeps_pairs_of(old self)

    is_settled = known.verdict_on(pair.other(record)) is not none
    if is_settled != question.is_settled { @pairs.put(pair, Question { ..question, is_settled }) }
  }
}

// Returns the pair that the reviewer holds, or else gives them the most similar one that's free.
pub fn Questions.hand_out(edit self, answers: Answers, reviewer: Str, now: Moment) -> Hold? {
  claim if result is some(hold) {
    not answers.are_same(hold.pair.a, hold.pair.b)
      and not answers.are_different(hold.pair.a, hold.pair.b)
  }

  if @holds.get(reviewer) is some(held)
      and now < held.until
      and can_ask(answers, reviewer, held.pair) {
    return held
  }

  @holds.remove(reviewer)
  hold = Hold { pair: try @first_free(answers, reviewer, now), until: now + hold_time }
  @holds.insert(reviewer, hold)
  hold
}

fn Questions.first_free(self, answers: Answers, reviewer: Str, now: Moment) -> Pair? {
  for row in @pairs.all_by(it => it.open) {
    pair = row.key()
    if not @is_held(pair, now) and can_ask(answers, reviewer, pair) { return pair }
  }

  none
}

fn Questions.is_held(self, pair: Pair, now: Moment) -> Bool {
  @holds.all_with_key(it => it.pair, pair).values().any(hold => now < hold.until)
}

fn can_ask(answers: Answers, reviewer: Str, pair: Pair) -> Bool {
  not answers.has_answered(reviewer, pair) and answers.verdict_on(pair) is none
}

pub fn Questions.release(edit self, reviewer: Str, pair: Pair) {
  if @holds.get(reviewer)?.pair == pair { @holds.remove(reviewer) }
}
