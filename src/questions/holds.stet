// Handing a pair out to a reviewer, who then holds it.
part of questions

const hold_time = 15m

// While the queue catches up, it may begin with any number of settled pairs. Other writers wait for
// a reviewer's request, so that gives up after this many.
const max_skipped = 2_000

// A pair that was handed out is kept from the other reviewers for a while.
pub data Hold { pair: Pair, until: Moment }
pub data HoldIndexes { pair: store.Index<Pair> }

pub HoldIndexes is store.Indexes<Text, Hold> {
  fn add_keys(edit self, _reviewer: Text, hold: Hold) { @pair.add(hold.pair) }
}

// Nothing settles the pair, and the reviewer hasn't answered it.
spec fn is_open_to(answers: Answers, inventory: Inventory, reviewer: Text, pair: Pair) -> Bool {
  not answers.settles(inventory, pair.a, pair.b) and not answers.has_standing_answer(reviewer, pair)
}

spec fn Questions.is_held_by(self, reviewer: Text, pair: Pair, now: Moment) -> Bool {
  @holds.row(reviewer) is some(hold) and hold.pair == pair and now < hold.until
}

// It's a likely pair that's open to the reviewer, and nobody else holds it.
spec fn Questions.is_free_for(
  self,
  answers: Answers,
  inventory: Inventory,
  reviewer: Text,
  pair: Pair,
  now: Moment,
) -> Bool {
  @pairs.row(pair) is not none
    and is_open_to(answers, inventory, reviewer, pair)
    and every other: Text { other == reviewer or not @is_held_by(other, pair, now) }
}

// Returns the pair that the reviewer holds, or else gives them the most similar one that's free.
pub fn Questions.hand_out(
  edit self,
  answers: Answers,
  inventory: Inventory,
  reviewer: Str,
  now: Moment,
) -> Hold? {
  claim if result is some(hold) {
    not answers.are_same(hold.pair.a, hold.pair.b)
      and not answers.are_different(inventory, hold.pair.a, hold.pair.b)
  }

  // Once the queue has caught up, a reviewer only gets nothing if no pair is free for them.
  claim every pair: Pair {
    if (old self).is_right_where_checked(answers, inventory)
        and (old self).has_caught_up()
        and (old self).is_free_for(answers, inventory, reviewer, pair, now) {
      result is not none
    }
  }

  // A hold lasts until it ends or its pair needs no answer. A new one is on a free pair.
  claim if (old @holds).row(reviewer) is some(held)
      and now < held.until
      and is_open_to(answers, inventory, reviewer, held.pair) {
    result == held
  } else if result is some(hold) {
    (old self).is_free_for(answers, inventory, reviewer, hold.pair, now) and hold.until == now + 15m
  }

  claim @holds.row(reviewer) == result
  claim every other: Text {
    other == reviewer or @holds.row(other) == (old @holds).row(other)
  }

  if @holds.get(reviewer) is some(held)
      and now < held.until
      and can_ask(answers, inventory, reviewer, held.pair) {
    return held
  }

  @holds.remove(reviewer)
  hold = Hold { pair: try @first_free(answers, inventory, reviewer, now), until: now + hold_time }
  @holds.insert(reviewer, hold)
  hold
}

fn Questions.first_free(
  self,
  answers: Answers,
  inventory: Inventory,
  reviewer: Str,
  now: Moment,
) -> Pair? {
  proved require @holds.row(reviewer) is none
  claim if result is some(pair) { @is_free_for(answers, inventory, reviewer, pair, now) }
  claim every pair: Pair {
    if @is_right_where_checked(answers, inventory)
        and @has_caught_up()
        and @is_free_for(answers, inventory, reviewer, pair, now) {
      result is not none
    }
  }

  var inference = Inference(), skipped = 0
  for row in @pairs.all_by(it => it.open) {
    invariant every free: Pair {
      if @is_right_where_checked(answers, inventory)
          and @has_caught_up()
          and @is_free_for(answers, inventory, reviewer, free, now) {
        _rest.rows_left().has(free)
      }
    }

    pair = row.key()
    if @rechecks.has(only) and inference.settles(answers, inventory, pair) {
      skipped += 1
      if skipped == max_skipped { break }
    } else if not @is_held(pair, now) and can_ask(answers, inventory, reviewer, pair) {
      return pair
    }
  }

  none
}

fn Questions.is_held(self, pair: Pair, now: Moment) -> Bool {
  claim result == any reviewer: Text { @is_held_by(reviewer, pair, now) }

  @holds.all_with_key(it => it.pair, pair).values().any(hold => now < hold.until)
}

fn can_ask(answers: Answers, inventory: Inventory, reviewer: Str, pair: Pair) -> Bool {
  claim result == is_open_to(answers, inventory, reviewer, pair)

  not answers.has_answered(reviewer, pair) and answers.verdict_on(inventory, pair) is none
}

// A reviewer who answers about some other pair keeps the one that they hold.
pub fn Questions.end_hold_on(edit self, reviewer: Str, pair: Pair) {
  if @holds.get(reviewer)?.pair == pair { @holds.remove(reviewer) }
}

pub fn Questions.end_any_hold(edit self, reviewer: Str) { @holds.remove(reviewer) }
