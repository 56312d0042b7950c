// Keeping the queue right. Pairs are audited, and then `correct` writes the marks that were wrong.
// An answer does that at once for the pairs near it, and a recheck does it for all, in steps.
part of questions

// An answer, withdrawal or ruling that settles or reopens more pairs leaves them to a recheck.
const max_corrected = 10_000

// A move, or a change to a catalog or to the answers, may settle or reopen more pairs than one
// change can write. So a job checks them all again, in order, and `last` is how far it has come.
pub data Recheck { last: Pair?, due: Moment }
pub data RecheckIndexes { due: store.Due }

pub RecheckIndexes is store.Indexes<Int, Recheck> {
  fn add_keys(edit self, _key: Int, recheck: Recheck) { @due.add(recheck.due) }
}

// There's one recheck at most, which has this key.
const only = 0

// It's a likely pair that's marked as settled though it isn't, or the other way round.
spec fn Questions.is_wrong_about(self, answers: Answers, inventory: Inventory, pair: Pair) -> Bool {
  @pairs.row(pair) is some(question)
    and question.is_settled != answers.settles(inventory, pair.a, pair.b)
}

// `corrections` says whether each pair that was found to be marked wrongly is settled. `urgent`
// counts those that no recheck is going to reach.
data Audit {
  inference: Inference = Inference(),
  corrections: Map<Pair, Bool> = Map(),
  urgent: Int = 0,
}

fn Audit.has_too_many(self) -> Bool { @urgent > max_corrected }

spec fn Audit.is_true_to(
  self,
  questions: Questions,
  answers: Answers,
  inventory: Inventory,
) -> Bool {
  @inference.is_true_to(answers, inventory) and @urgent <= @corrections.size and every pair: Pair {
    if @corrections.get(pair) is some(is_settled) {
      is_settled == answers.settles(inventory, pair.a, pair.b)
        and questions.is_wrong_about(answers, inventory, pair)
    }
  }
}

// Once the corrections are written, the pair will be right or await a recheck.
spec fn Audit.covers(
  self,
  questions: Questions,
  answers: Answers,
  inventory: Inventory,
  pair: Pair,
) -> Bool {
  @corrections.has(pair) or questions.is_right_if_checked(answers, inventory, pair)
}

fn Questions.audit_pair(
  self,
  answers: Answers,
  inventory: Inventory,
  edit audit: Audit,
  pair: Pair,
  question: Question,
) {
  proved require audit.is_true_to(self, answers, inventory), @pairs.row(pair) == question
  claim audit.is_true_to(self, answers, inventory) and audit.covers(self, answers, inventory, pair)
  claim every other: Pair {
    if (old audit).corrections.has(other) { audit.corrections.has(other) }
  }

  is_settled = audit.inference.settles(answers, inventory, pair)
  if is_settled == question.is_settled or audit.corrections.has(pair) { return }

  // A recheck may have any number of wrong pairs ahead of it. Those don't start it again, or it
  // might never end while reviewers are at work.
  if not @will_recheck(pair) {
    audit.urgent += 1
  } else if audit.corrections.size >= max_corrected {
    return
  }

  audit.corrections[pair] = is_settled
}

fn Questions.will_recheck(self, pair: Pair) -> Bool {
  claim result == @awaits_recheck(pair)

  recheck = @recheck() else return false
  last = recheck.last else return true
  last < pair
}

fn Questions.correct(edit self, corrections: Map<Pair, Bool>) {
  claim @has_pairs_of(old self) and identical(@rechecks, old @rechecks)
  claim every pair: Pair {
    if @pairs.row(pair) is some(question) and (old @pairs).row(pair) is some(was) {
      question.is_settled == (corrections.get(pair) else was.is_settled)
    }
  }

  for pair, is_settled in corrections {
    _ = @pairs.update(pair, question => { question.is_settled = is_settled })
  }
}

// No recheck has started since `before`, unless more than 10,000 of its pairs are wrong now.
pub spec fn Questions.keeps_up(
  self,
  before: Questions,
  answers: Answers,
  inventory: Inventory,
) -> Bool {
  identical(@rechecks, before.rechecks) or any corrections: Map<Pair, Bool> {
    corrections.size > 10_000 and every pair: Pair {
      if corrections.has(pair) { before.is_wrong_about(answers, inventory, pair) }
    }
  }
}

// Brings the queue up to date after answers about the `changed` records began or ceased to count,
// or starts a recheck if too many pairs would have to be written. Those answers can only affect a
// pair that has a record in the group of one of those.
pub fn Questions.correct_near(
  edit self,
  answers: Answers,
  inventory: Inventory,
  changed: [Text],
  now: Moment,
) {
  claim @has_pairs_of(old self)
  claim every pair: Pair {
    if answers.is_near(changed, pair.a)
        or answers.is_near(changed, pair.b)
        or (old self).is_right_if_checked(answers, inventory, pair) {
      @is_right_if_checked(answers, inventory, pair)
    }
  }

  claim @keeps_up(old self, answers, inventory)

  var audit = Audit {}, done = Set<Text>()
  for at, record in changed {
    invariant audit.is_true_to(self, answers, inventory)
    invariant every i in 0..at { done.has(changed[i]) }
    invariant every x: Text {
      every y: Text {
        if done.has(x) and answers.are_same(x, y) { done.has(y) }
      }
    }

    invariant every pair: Pair {
      if done.has(pair.a) or done.has(pair.b) { audit.covers(self, answers, inventory, pair) }
    }

    if not done.has(record) {
      group = audit.inference.focus_on(answers, inventory, record)
      @audit_records(answers, inventory, edit audit, group.members)
      if audit.has_too_many() { return @recheck_all(now) }
      done.add_all(group.members)
    }

    prove every x: Text {
      every y: Text {
        if answers.are_same(record, x) and answers.are_same(x, y) { answers.are_same(record, y) }
      }
    } by {
      same_is_transitive(answers, record, x, y)
    }
  }

  @correct(audit.corrections)
}

// Audits these records' pairs, until too many are wrong. A record may have any number of pairs, so
// this reads them one at a time.
fn Questions.audit_records(
  self,
  answers: Answers,
  inventory: Inventory,
  edit audit: Audit,
  records: Set<Text>,
) {
  proved require audit.is_true_to(self, answers, inventory)
  claim audit.is_true_to(self, answers, inventory)
  claim audit.urgent > max_corrected or every pair: Pair {
    if records.has(pair.a) or records.has(pair.b) or (old audit).corrections.has(pair) {
      audit.covers(self, answers, inventory, pair)
    }
  }

  for record in records {
    invariant every pair: Pair {
      if (records.has(pair.a) and not _rest.has(pair.a))
          or (records.has(pair.b) and not _rest.has(pair.b))
          or (old audit).corrections.has(pair) {
        audit.covers(self, answers, inventory, pair)
      }
    }

    spec before = audit
    for row in @pairs.all_with_key(it => it.record, record) {
      invariant every pair: Pair {
        if (pair.has(record) and not _rest.rows_left().has(pair)) or before.corrections.has(pair) {
          audit.covers(self, answers, inventory, pair)
        }
      }

      if audit.has_too_many() { return }
      @audit_pair(answers, inventory, edit audit, row.key(), row.value())
    }
  }
}

// Starts a recheck from the first pair, even if one is under way.
pub fn Questions.recheck_all(edit self, now: Moment) {
  @rechecks.put(only, Recheck { last: none, due: now })
}

pub fn Questions.recheck(self) -> Recheck? { @rechecks.get(only) }

// Checks the next `count` pairs of the recheck that's under way.
pub fn Questions.recheck_next(edit self, answers: Answers, inventory: Inventory, count: Int) {
  require count > 0
  claim @has_pairs_of(old self)
  claim if (old self).is_right_where_checked(answers, inventory) {
    @is_right_where_checked(answers, inventory)
  }

  passed = @advance_recheck(count)
  var audit = Audit {}
  for at, (pair, question) in passed {
    invariant audit.is_true_to(self, answers, inventory)
    invariant every i in 0..at { audit.covers(self, answers, inventory, passed[i].0) }

    @audit_pair(answers, inventory, edit audit, pair, question)
  }

  @correct(audit.corrections)
}

// Moves the recheck past its next `count` pairs, or ends it, and returns the pairs that it passed.
fn Questions.advance_recheck(edit self, count: Int) -> List<(Pair, Question)> {
  require count > 0
  claim identical(@pairs, old @pairs)
  claim every row in result { @pairs.row(row.0) == row.1 }
  claim every pair: Pair {
    if @pairs.row(pair) is some(question) and (old self).awaits_recheck(pair) {
      @awaits_recheck(pair) or result.has((pair, question))
    }
  }

  recheck = @recheck() else return []
  last = @pairs.all().after(recheck.last).limit(count).keys().get(count - 1)
  if last is some(end) {
    @rechecks.put(only, Recheck { last, due: due.without_pause(recheck.due) })
    @pairs.all().after(recheck.last).through(end).to_list()
  } else {
    @rechecks.remove(only)
    @pairs.all().after(recheck.last).to_list()
  }
}
