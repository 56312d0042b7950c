// The likely pairs, and which of them each reviewer is asked about.
import server/store
import ./answers { Answers, Inference, same_is_transitive }
import ./due
import ./inventory { Inventory }
import ./pair { Pair }
import ./search { Match }
import ./words { Similarity }

part questions/corrections, questions/holds

// `is_settled` keeps a pair out of the queue, so that finding the next one stays quick. Call
// `Questions.correct_near` whenever the accepted answers change, and `Questions.recheck_all` when a
// catalog does or a record moves, or `State.rules` won't be proved.
pub data Question { similarity: Similarity, is_settled: Bool = false }

// `open` is the queue, with the most similar pair first.
pub data QuestionIndexes { open: store.Index<Int>, record: store.Index<Text> }

pub QuestionIndexes is store.Indexes<Pair, Question> {
  fn add_keys(edit self, pair: Pair, question: Question) {
    if not question.is_settled { @open.add(-question.similarity) }
    @record.add(pair.a)
    @record.add(pair.b)
  }
}

pub type Questions {
  pub readonly pairs: store.Table<Pair, Question, store.InMemory, QuestionIndexes> = store.Table(),
  pub readonly holds: store.Table<Text, Hold, store.InMemory, HoldIndexes> = store.Table(),
  pub readonly rechecks: store.Table<Int, Recheck, store.InMemory, RecheckIndexes> = store.Table(),
}

pub Questions is store.Tables { may edit }

pub fn Questions.new() -> Questions { Questions {} }

// Every pair of `before` is still here, with its similarity.
pub spec fn Questions.keeps_pairs_of(self, before: Questions) -> Bool {
  every pair: Pair {
    if before.pairs.row(pair) is some(was) { @pairs.row(pair)?.similarity == was.similarity }
  }
}

pub spec fn Questions.awaits_recheck(self, pair: Pair) -> Bool {
  @rechecks.row(only) is some(recheck) and not (recheck.last is some(last) and pair <= last)
}

// It has the pairs of `before`, and no others.
pub spec fn Questions.has_pairs_of(self, before: Questions) -> Bool {
  every pair: Pair {
    @pairs.row(pair)?.similarity == before.pairs.row(pair)?.similarity
  }
}

// If this is a likely pair, it's marked as settled exactly when it is, or awaits its recheck.
pub spec fn Questions.is_right_if_checked(
  self,
  answers: Answers,
  inventory: Inventory,
  pair: Pair,
) -> Bool {
  question = @pairs.row(pair) else return true
  @awaits_recheck(pair) or question.is_settled == answers.settles(inventory, pair.a, pair.b)
}

// This holds while the queue lags too. It says that every mark is right once `has_caught_up` does.
pub spec fn Questions.is_right_where_checked(self, answers: Answers, inventory: Inventory) -> Bool {
  every pair: Pair { @is_right_if_checked(answers, inventory, pair) }
}

// Each likely pair is of two records that have been uploaded.
pub spec fn Questions.are_about(self, inventory: Inventory) -> Bool {
  every pair: Pair { @pairs.row(pair) is none or inventory.has_both(pair) }
}

pub spec fn Questions.has_caught_up(self) -> Bool {
  every pair: Pair { @pairs.row(pair) is none or not @awaits_recheck(pair) }
}

spec fn Questions.has_match(self, record: Text, found: Match) -> Bool {
  any pair: Pair {
    pair.has(record) and pair.has(found.id) and @pairs.row(pair) is not none
  }
}

fn pair_with(record: Str, found: Match) -> Pair {
  Pair.between(record, found.id) else panic("a record is only compared with others")
}

// A moved record may be paired with some of its matches already.
pub fn Questions.add(
  edit self,
  answers: Answers,
  inventory: Inventory,
  record: Str,
  matches: [Match],
) {
  require inventory.records.has(record), every found in matches { inventory.records.has(found.id) }
  claim @keeps_pairs_of(old self)
  claim if (old self).are_about(inventory) { @are_about(inventory) }
  claim if (old self).is_right_where_checked(answers, inventory) {
    @is_right_where_checked(answers, inventory)
  }

  claim every found in matches { @has_match(record, found) }

  // Each new pair is a match, and has its similarity.
  claim every pair: Pair {
    if (old @pairs).row(pair) is none and @pairs.row(pair) is some(new) {
      pair.has(record) and matches.has(Match { id: pair.other(record), similarity: new.similarity })
    }
  }

  // A large group is slow to work out, and a move may take thousands of its records.
  if matches.all(found => @pairs.has(pair_with(record, found))) { return }

  var inference = Inference()  // A record can be answered about while it waits.
  _ = inference.focus_on(answers, inventory, record)
  for found in matches {
    pair = pair_with(record, found)
    if @pairs.has(pair) { continue }
    is_settled = inference.settles(answers, inventory, pair)
    @pairs.insert(pair, Question { similarity: found.similarity, is_settled })
  }
}

// Returns whether the pair is settled, if it's a likely one and the queue is sure to know.
pub fn Questions.is_settled_if_known(self, pair: Pair) -> Bool? {
  if @rechecks.has(only) { none } else { @pairs.get(pair)?.is_settled }
}
