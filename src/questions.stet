// The likely pairs, and which of them each reviewer is asked about.
import server/store
import ./answers { Answers, Inference, same_is_transitive }
import ./due
import ./inventory { Inventory }
import ./pair { Pair }
import ./search { Match }
import ./words { Similarity }

part questions/holds

// An answer, withdrawal or ruling that settles or reopens more pairs leaves them to a recheck.
const max_refreshed = 10_000

// `is_settled` keeps a pair out of the queue, so that finding the next one stays quick. Call
// `Questions.refresh` whenever the accepted answers change, and `Questions.recheck_all` when a
// catalog does or a record moves, or `State.rules` won't be proved.
pub data Question { similarity: Similarity, is_settled: Bool = false }

// `open` is the queue, with the most similar pair first.
pub data QuestionIndexes { open: store.Index<Int>, record: store.Index<Text> }

pub QuestionIndexes is store.Indexes<Pair, Question> {
  fn add_keys(edit self, pair: Pair, question: Question) {
    if not question.is_settled { @open.add(-question.similarity) }
    @record.add(pair.a)
    @record.add(pair.b)
  }
}

// A move, or a change to a catalog or to the answers, may settle or reopen more pairs than one
// change can write. So a job checks them all again, in order, and `last` is how far it has come.
pub data Recheck { last: Pair?, due: Moment }
pub data RecheckIndexes { due: store.Due }

pub RecheckIndexes is store.Indexes<Int, Recheck> {
  fn add_keys(edit self, _key: Int, recheck: Recheck) { @due.add(recheck.due) }
}

// There's one recheck at most, which has this key.
const only = 0

pub type Questions {
  pub readonly pairs: store.Table<Pair, Question, store.InMemory, QuestionIndexes> = store.Table(),
  pub readonly holds: store.Table<Text, Hold, store.InMemory, HoldIndexes> = store.Table(),
  pub readonly rechecks: store.Table<Int, Recheck, store.InMemory, RecheckIndexes> = store.Table(),
}

pub Questions is store.Tables { may edit }

pub fn Questions.new() -> Questions { Questions {} }

// Every pair of `before` is still here, with its similarity.
pub spec fn Questions.keeps_pairs_of(self, before: Questions) -> Bool {
  every pair: Pair {
    if before.pairs.row(pair) is some(was) { @pairs.row(pair)?.similarity == was.similarity }
  }
}

pub spec fn Questions.awaits_recheck(self, pair: Pair) -> Bool {
  @rechecks.row(only) is some(recheck) and not (recheck.last is some(last) and pair <= last)
}

// It has the pairs of `before`, and no others.
pub spec fn Questions.has_pairs_of(self, before: Questions) -> Bool {
  every pair: Pair {
    @pairs.row(pair)?.similarity == before.pairs.row(pair)?.similarity
  }
}

// If this is a likely pair, it's marked as settled exactly when it is, or awaits its recheck.
pub spec fn Questions.is_right_about(
  self,
  answers: Answers,
  inventory: Inventory,
  pair: Pair,
) -> Bool {
  question = @pairs.row(pair) else return true
  @awaits_recheck(pair) or question.is_settled == answers.settles(inventory, pair.a, pair.b)
}

pub spec fn Questions.is_current(self, answers: Answers, inventory: Inventory) -> Bool {
  every pair: Pair { @is_right_about(answers, inventory, pair) }
}

// Each likely pair is of two records that have been uploaded.
pub spec fn Questions.are_about(self, inventory: Inventory) -> Bool {
  every pair: Pair { @pairs.row(pair) is none or inventory.has_both(pair) }
}

pub spec fn Questions.has_caught_up(self) -> Bool {
  every pair: Pair { @pairs.row(pair) is none or not @awaits_recheck(pair) }
}

spec fn Questions.has_match(self, record: Text, found: Match) -> Bool {
  any pair: Pair {
    pair.has(record) and pair.has(found.id) and @pairs.row(pair) is not none
  }
}

fn pair_with(record: Str, found: Match) -> Pair {
  Pair.between(record, found.id) else panic("a record is only compared with others")
}

// A moved record may be paired with some of its matches already.
pub fn Questions.add(
  edit self,
  answers: Answers,
  inventory: Inventory,
  record: Str,
  matches: [Match],
) {
  require inventory.records.has(record), every found in matches { inventory.records.has(found.id) }
  claim @keeps_pairs_of(old self)
  claim if (old self).are_about(inventory) { @are_about(inventory) }
  claim if (old self).is_current(answers, inventory) { @is_current(answers, inventory) }
  claim every found in matches { @has_match(record, found) }

  // Each new pair is a match, and has its similarity.
  claim every pair: Pair {
    if (old @pairs).row(pair) is none and @pairs.row(pair) is some(new) {
      pair.has(record) and matches.has(Match { id: pair.other(record), similarity: new.similarity })
    }
  }

  // A large group is slow to work out, and a move may take thousands of its records.
  if matches.all(found => @pairs.has(pair_with(record, found))) { return }

  var inference = Inference()  // A record can be answered about while it waits.
  _ = inference.focus_on(answers, inventory, record)
  for found in matches {
    pair = pair_with(record, found)
    if @pairs.has(pair) { continue }
    is_settled = inference.settles(answers, inventory, pair)
    @pairs.insert(pair, Question { similarity: found.similarity, is_settled })
  }
}

// It's a likely pair that's marked as settled though it isn't, or the other way round.
spec fn Questions.is_wrong_about(self, answers: Answers, inventory: Inventory, pair: Pair) -> Bool {
  @pairs.row(pair) is some(question)
    and question.is_settled != answers.settles(inventory, pair.a, pair.b)
}

// No recheck has started since `before`, unless more than 10,000 of its pairs are wrong now.
pub spec fn Questions.keeps_up(
  self,
  before: Questions,
  answers: Answers,
  inventory: Inventory,
) -> Bool {
  identical(@rechecks, before.rechecks) or any wrong: Set<Pair> {
    wrong.size > 10_000 and every pair in wrong { before.is_wrong_about(answers, inventory, pair) }
  }
}

// Brings the queue up to date after answers about the `changed` records began or ceased to count,
// or starts a recheck if too many pairs would have to be written.
pub fn Questions.refresh(
  edit self,
  answers: Answers,
  inventory: Inventory,
  changed: [Text],
  now: Moment,
) {
  claim @has_pairs_of(old self)
  claim every pair: Pair {
    if answers.is_near(changed, pair.a)
        or answers.is_near(changed, pair.b)
        or (old self).is_right_about(answers, inventory, pair) {
      @is_right_about(answers, inventory, pair)
    }
  }

  claim @keeps_up(old self, answers, inventory)

  wrong = @wrong_near(answers, inventory, changed)
  if wrong.are_too_many() { return @recheck_all(now) }
  for pair in wrong.pairs {
    _ = @pairs.update(pair, question => { question.is_settled = not question.is_settled })
  }
}

// Pairs that are marked wrongly. `urgent` counts those that no recheck is going to reach.
data WrongPairs { pairs: Set<Pair> = Set(), urgent: Int = 0 }

fn WrongPairs.are_too_many(self) -> Bool { @urgent > max_refreshed }

// A recheck may have any number of wrong pairs ahead of it. Those don't start it again, or it might
// never end while reviewers are at work.
fn WrongPairs.add(edit self, pair: Pair, can_wait: Bool) {
  if can_wait and @pairs.size >= max_refreshed { return }
  if @pairs.add(pair) and not can_wait { @urgent += 1 }
}

spec fn WrongPairs.is_true_to(
  self,
  questions: Questions,
  answers: Answers,
  inventory: Inventory,
) -> Bool {
  @urgent <= @pairs.size and every pair: Pair {
    if @pairs.has(pair) { questions.is_wrong_about(answers, inventory, pair) }
  }
}

// The pair will be right once these have been dealt with.
spec fn WrongPairs.cover(
  self,
  questions: Questions,
  answers: Answers,
  inventory: Inventory,
  pair: Pair,
) -> Bool {
  @urgent > max_refreshed or @pairs.has(pair) or questions.is_right_about(answers, inventory, pair)
}

// Answers about the `changed` records can only affect a pair that has a record in the group of one
// of those.
fn Questions.wrong_near(
  self,
  answers: Answers,
  inventory: Inventory,
  changed: [Text],
) -> WrongPairs {
  claim result.is_true_to(self, answers, inventory)
  claim every pair: Pair {
    if answers.is_near(changed, pair.a) or answers.is_near(changed, pair.b) {
      result.cover(self, answers, inventory, pair)
    }
  }

  var wrong = WrongPairs {}, done = Set<Text>(), inference = Inference()
  for at, record in changed {
    invariant inference.is_true_to(answers, inventory)
      and wrong.is_true_to(self, answers, inventory)
    invariant every i in 0..at { done.has(changed[i]) }
    invariant every x: Text {
      every y: Text {
        if done.has(x) and answers.are_same(x, y) { done.has(y) }
      }
    }

    invariant every pair: Pair {
      if done.has(pair.a) or done.has(pair.b) { wrong.cover(self, answers, inventory, pair) }
    }

    if wrong.are_too_many() { return wrong }
    if not done.has(record) {
      done.add_all(@check_group(answers, inventory, edit inference, edit wrong, record))
    }

    prove every x: Text {
      every y: Text {
        if answers.are_same(record, x) and answers.are_same(x, y) { answers.are_same(record, y) }
      }
    } by {
      same_is_transitive(answers, record, x, y)
    }
  }

  wrong
}

// Adds the wrong pairs of the record's group to `wrong`, and returns that group.
fn Questions.check_group(
  self,
  answers: Answers,
  inventory: Inventory,
  edit inference: Inference,
  edit wrong: WrongPairs,
  record: Text,
) -> Set<Text> {
  proved require inference.is_true_to(answers, inventory),
    wrong.is_true_to(self, answers, inventory)
  claim inference.is_true_to(answers, inventory) and wrong.is_true_to(self, answers, inventory)
  claim every x: Text { result.has(x) == answers.are_same(record, x) }
  claim every pair: Pair {
    if result.has(pair.a)
        or result.has(pair.b)
        or (old wrong).cover(self, answers, inventory, pair) {
      wrong.cover(self, answers, inventory, pair)
    }
  }

  group = inference.focus_on(answers, inventory, record)
  for member in group.members {
    invariant inference.is_true_to(answers, inventory)
      and wrong.is_true_to(self, answers, inventory)
    invariant every pair: Pair {
      if (group.members.has(pair.a) and not _rest.has(pair.a))
          or (group.members.has(pair.b) and not _rest.has(pair.b))
          or (old wrong).cover(self, answers, inventory, pair) {
        wrong.cover(self, answers, inventory, pair)
      }
    }

    @check_record(answers, inventory, edit inference, edit wrong, member)
  }

  group.members
}

// A record may have any number of pairs, so this reads them one at a time.
fn Questions.check_record(
  self,
  answers: Answers,
  inventory: Inventory,
  edit inference: Inference,
  edit wrong: WrongPairs,
  record: Text,
) {
  proved require inference.is_true_to(answers, inventory)
  proved require wrong.is_true_to(self, answers, inventory)
  claim inference.is_true_to(answers, inventory) and wrong.is_true_to(self, answers, inventory)
  claim every pair: Pair {
    if pair.has(record) or (old wrong).cover(self, answers, inventory, pair) {
      wrong.cover(self, answers, inventory, pair)
    }
  }

  for row in @pairs.all_with_key(it => it.record, record) {
    invariant inference.is_true_to(answers, inventory)
      and wrong.is_true_to(self, answers, inventory)
    invariant every pair: Pair {
      if (pair.has(record) and not _rest.rows_left().has(pair))
          or (old wrong).cover(self, answers, inventory, pair) {
        wrong.cover(self, answers, inventory, pair)
      }
    }

    if wrong.are_too_many() { return }
    pair = row.key()
    is_settled = inference.settles(answers, inventory, pair)
    if is_settled != row.value().is_settled { wrong.add(pair, @will_recheck(pair)) }
  }
}

fn Questions.will_recheck(self, pair: Pair) -> Bool {
  claim result == @awaits_recheck(pair)

  recheck = @recheck() else return false
  last = recheck.last else return true
  last < pair
}

// Starts a recheck from the first pair, even if one is under way.
pub fn Questions.recheck_all(edit self, now: Moment) {
  @rechecks.put(only, Recheck { last: none, due: now })
}

pub fn Questions.recheck(self) -> Recheck? { @rechecks.get(only) }

// Checks the next `count` pairs of the recheck that's under way.
pub fn Questions.recheck_next(edit self, answers: Answers, inventory: Inventory, count: Int) {
  require count > 0
  claim @has_pairs_of(old self)
  claim if (old self).is_current(answers, inventory) { @is_current(answers, inventory) }

  recheck = @recheck() else return
  last = @pairs.all().after(recheck.last).limit(count).keys().get(count - 1)
  if last is some(end) {
    @refresh_pairs(answers, inventory, @pairs.all().after(recheck.last).through(end).keys())
    @rechecks.put(only, Recheck { last, due: due.without_pause(recheck.due) })
  } else {
    @refresh_pairs(answers, inventory, @pairs.all().after(recheck.last).keys())
    @rechecks.remove(only)
  }
}

fn Questions.refresh_pairs(edit self, answers: Answers, inventory: Inventory, pairs: [Pair]) {
  claim @has_pairs_of(old self)
  claim every pair: Pair {
    if pairs.has(pair) {
      @pairs.row(pair)?.is_settled == answers.settles(inventory, pair.a, pair.b)
    } else {
      @pairs.row(pair) == (old @pairs).row(pair)
    }
  }

  var inference = Inference()
  for pair in pairs {
    question = @pairs.get(pair) else panic("a pair is never removed")
    is_settled = inference.settles(answers, inventory, pair)
    if is_settled != question.is_settled { @pairs.put(pair, Question { ..question, is_settled }) }
  }
}

// Returns whether the pair is settled, if it's a likely one and the queue is sure to know.
pub fn Questions.is_settled(self, pair: Pair) -> Bool? {
  if @rechecks.has(only) { none } else { @pairs.get(pair)?.is_settled }
}
