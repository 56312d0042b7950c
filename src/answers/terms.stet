// The claims' terms. They read only the stored rows, and use none of the code's indexes or helpers.
part of answers

// An accepted answer gives this verdict on x and y.
pub spec fn Answers.says(self, verdict: Verdict, x: Text, y: Text) -> Bool {
  any id: Text {
    @rows.row(id) is some(answer)
      and answer.status is :accepted
      and answer.verdict == verdict
      and ((answer.pair.a == x and answer.pair.b == y)
        or (answer.pair.a == y and answer.pair.b == x))
  }
}

// At most `steps` accepted answers of same lead from x to y.
pub spec fn Answers.leads(self, steps: Int, x: Text, y: Text) -> Bool {
  decreases steps

  x == y or (steps > 0 and any via: Text { @leads(steps - 1, x, via) and @says(:same, via, y) })
}

pub spec data Steps { count: Int }

pub spec fn Answers.are_same(self, x: Text, y: Text) -> Bool {
  any steps: Steps { @leads(steps.count, x, y) }
}

pub spec fn Answers.are_called_different(self, x: Text, y: Text) -> Bool {
  any p: Text {
    any q: Text {
      @are_same(x, p) and @says(:different, p, q) and @are_same(q, y)
    }
  }
}

// Their groups hold two records of one clean catalog.
pub spec fn Answers.are_listed_apart(self, inventory: Inventory, x: Text, y: Text) -> Bool {
  any p: Text {
    any q: Text {
      @are_same(x, p) and inventory.keeps_apart(p, q) and @are_same(q, y)
    }
  }
}

pub spec fn Answers.are_different(self, inventory: Inventory, x: Text, y: Text) -> Bool {
  @are_called_different(x, y) or @are_listed_apart(inventory, x, y)
}

pub spec fn Answers.settles(self, inventory: Inventory, x: Text, y: Text) -> Bool {
  @are_same(x, y) or @are_different(inventory, x, y)
}

// The answers settle it, whichever catalogs are clean.
pub spec fn Answers.settle_alone(self, x: Text, y: Text) -> Bool {
  @are_same(x, y) or @are_called_different(x, y)
}

// x is in the group of one of these records.
pub spec fn Answers.is_near(self, records: [Text], x: Text) -> Bool {
  any record in records { @are_same(record, x) }
}

// The list has all that's the same as any of its records, and nothing else.
pub spec fn Answers.is_whole_group(self, group: [Text]) -> Bool {
  every x in group {
    every y: Text { group.has(y) == @are_same(x, y) }
  }
}

// The records are in order, and none is there twice.
spec fn is_ascending(group: [Text]) -> Bool {
  every j in 0..group.size {
    every i in 0..j { group[i] < group[j] }
  }
}

spec fn are_apart(group: [Text], other: [Text]) -> Bool {
  every x: Text { not (group.has(x) and other.has(x)) }
}

// No two records of one group have an accepted answer of different.
pub spec fn Answers.is_consistent(self) -> Bool {
  every x: Text {
    every y: Text {
      if @says(:different, x, y) { not @are_same(x, y) }
    }
  }
}

// Each answer is about two records that have been uploaded.
pub spec fn Answers.are_about(self, inventory: Inventory) -> Bool {
  every id: Text {
    if @rows.row(id) is some(answer) { inventory.has_both(answer.pair) }
  }
}

// No group holds two records of one clean catalog.
pub spec fn Answers.keep_clean(self, inventory: Inventory) -> Bool {
  every x: Text {
    every y: Text {
      if inventory.keeps_apart(x, y) { not @are_same(x, y) }
    }
  }
}

// The pair's records are in one group, and are both from this catalog.
pub spec fn Answers.is_listed_twice(self, inventory: Inventory, name: Text, pair: Pair) -> Bool {
  @are_same(pair.a, pair.b)
    and inventory.records.row(pair.a)?.catalog == name
    and inventory.records.row(pair.b)?.catalog == name
}

// Any two records that are in one group were so in `before`.
pub spec fn Answers.join_no_more_than(self, before: Answers) -> Bool {
  every x: Text {
    every y: Text {
      if @are_same(x, y) { before.are_same(x, y) }
    }
  }
}

pub spec fn Answers.rules_out(self, inventory: Inventory, pair: Pair, verdict: Verdict) -> Bool {
  match verdict {
    :same => not @are_same(pair.a, pair.b) and @are_different(inventory, pair.a, pair.b)
    :different => @are_same(pair.a, pair.b)
    :unsure => false
  }
}

pub spec fn Answers.has_standing_answer(self, reviewer: Text, pair: Pair) -> Bool {
  any id: Text {
    @rows.row(id) is some(answer)
      and answer.reviewer == reviewer
      and answer.pair == pair
      and answer.status is :accepted | :disputed
  }
}

// The record is one of the two of a disputed answer.
pub spec fn Answers.has_dispute_about(self, record: Text) -> Bool {
  any id: Text {
    @rows.row(id) is some(answer) and answer.status is :disputed and answer.pair.has(record)
  }
}

// The one change since `before` is that `member` has given this answer this status.
pub spec fn Answers.has_new_status(
  self,
  before: Answers,
  id: Text,
  status: Status,
  member: Text,
) -> Bool {
  @rows.differs_only_at(before.rows, id)
    and before.rows.row(id) is some(was)
    and @rows.row(id) == Answer { ..was, status, decided_by: member }
}

pub spec fn Answers.are_accepted(self, ids: [Text]) -> Bool {
  every id in ids { @rows.row(id)?.status == :accepted }
}

// The only changes since `before` are that `senior` has given this answer this status, and has
// withdrawn the `wrong` ones.
pub spec fn Answers.has_ruling(
  self,
  before: Answers,
  id: Text,
  status: Status,
  wrong: [Text],
  senior: Text,
) -> Bool {
  every other: Text {
    if before.rows.row(other) is some(was) and (other == id or wrong.has(other)) {
      @rows.row(other) == Answer {
        ..was,
        status: if other == id { status } else { :withdrawn },
        decided_by: senior,
      }
    } else {
      @rows.row(other) == before.rows.row(other)
    }
  }
}
