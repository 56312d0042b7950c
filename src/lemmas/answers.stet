// The lemmas behind the claims in answers.stet.
part of answers

spec fn has_neighbors(answers: Answers, found: Set<Text>, x: Text) -> Bool {
  every y: Text {
    if answers.says(:same, x, y) { found.has(y) }
  }
}

spec fn is_closed(answers: Answers, found: Set<Text>) -> Bool {
  every x: Text {
    if found.has(x) { has_neighbors(answers, found, x) }
  }
}

proof fn same_as_itself(answers: Answers, x: Text) { claim answers.are_same(x, x) }

proof fn same_by(answers: Answers, steps: Steps, x: Text, y: Text) {
  require answers.leads(steps.count, x, y)
  claim answers.are_same(x, y)
}

pub proof fn one_more_step(answers: Answers, x: Text, via: Text, y: Text) {
  require answers.are_same(x, via), answers.says(:same, via, y)
  claim answers.are_same(x, y)
  prove every steps: Steps {
    if answers.leads(steps.count, x, via) { answers.are_same(x, y) }
  } by {
    count = max(steps.count, 0)
    prove answers.leads(count, x, via)
    same_by(answers, Steps { count: count + 1 }, x, y)
  }
}

proof fn stays_inside(answers: Answers, found: Set<Text>, steps: Int, x: Text, y: Text) {
  require is_closed(answers, found), found.has(x), answers.leads(steps, x, y)
  claim found.has(y)
  decreases steps

  if steps > 0 {
    prove every via: Text {
      if answers.leads(steps - 1, x, via) { found.has(via) }
    } by {
      stays_inside(answers, found, steps - 1, x, via)
    }
  }
}

proof fn reach_further(answers: Answers, starts: [Text], via: Text, y: Text) {
  require answers.is_near(starts, via), answers.says(:same, via, y)
  claim answers.is_near(starts, y)
  prove every x in starts {
    if answers.are_same(x, via) { answers.are_same(x, y) }
  } by {
    one_more_step(answers, x, via, y)
  }
}

proof fn search_is_complete(answers: Answers, starts: [Text], found: Set<Text>) {
  require is_closed(answers, found), every x in starts { found.has(x) }
  claim every y: Text {
    if answers.is_near(starts, y) { found.has(y) }
  }

  prove every x in starts {
    every y: Text {
      every steps: Steps {
        if answers.leads(steps.count, x, y) { found.has(y) }
      }
    }
  } by {
    stays_inside(answers, found, steps.count, x, y)
  }
}

proof fn chains_join(answers: Answers, steps: Int, x: Text, y: Text, z: Text) {
  require answers.are_same(x, y), answers.leads(steps, y, z)
  claim answers.are_same(x, z)
  decreases steps

  if steps > 0 {
    prove every via: Text {
      if answers.leads(steps - 1, y, via) and answers.says(:same, via, z) { answers.are_same(x, z) }
    } by {
      chains_join(answers, steps - 1, x, y, via)
      one_more_step(answers, x, via, z)
    }
  }
}

pub proof fn same_is_transitive(answers: Answers, x: Text, y: Text, z: Text) {
  claim if answers.are_same(x, y) and answers.are_same(y, z) { answers.are_same(x, z) }
  prove every steps: Steps {
    if answers.are_same(x, y) and answers.leads(steps.count, y, z) { answers.are_same(x, z) }
  } by {
    chains_join(answers, steps.count, x, y, z)
  }
}

proof fn chain_reverses(answers: Answers, steps: Int, x: Text, y: Text) {
  require answers.leads(steps, x, y)
  claim answers.are_same(y, x)
  decreases steps

  if steps > 0 {
    prove every via: Text {
      if answers.leads(steps - 1, x, via) and answers.says(:same, via, y) { answers.are_same(y, x) }
    } by {
      chain_reverses(answers, steps - 1, x, via)
      one_more_step(answers, y, y, via)
      same_is_transitive(answers, y, via, x)
    }
  }
}

pub proof fn same_is_symmetric(answers: Answers, x: Text, y: Text) {
  claim if answers.are_same(x, y) { answers.are_same(y, x) }
  prove every steps: Steps {
    if answers.leads(steps.count, x, y) { answers.are_same(y, x) }
  } by {
    chain_reverses(answers, steps.count, x, y)
  }
}

proof fn has_two_records(answers: Answers, group: [Text], pair: Pair) {
  require answers.is_whole_group(group), group.has(pair.a), answers.says(:same, pair.a, pair.b)
  claim group.size >= 2

  one_more_step(answers, pair.a, pair.a, pair.b)
}

proof fn groups_are_apart(answers: Answers, group: [Text], other: [Text], record: Text) {
  require answers.is_whole_group(group), answers.is_whole_group(other)
  require other.has(record), not group.has(record)
  claim are_apart(group, other)

  // A record that was in both would bring `record` into the first group.
  prove every x: Text {
    if other.has(x) { answers.are_same(x, record) }
  }

  // as above
  prove every x: Text {
    if group.has(x) { not answers.are_same(x, record) }
  }
}

// `after` gives this verdict on no pair that `before` doesn't, except perhaps on a and b.
spec fn adds_only(before: Answers, after: Answers, verdict: Verdict, a: Text, b: Text) -> Bool {
  every x: Text {
    every y: Text {
      if after.says(verdict, x, y) {
        before.says(verdict, x, y) or (x == a and y == b) or (x == b and y == a)
      }
    }
  }
}

// x and y would be in one group if a and b were.
spec fn meet_through(answers: Answers, a: Text, b: Text, x: Text, y: Text) -> Bool {
  answers.are_same(x, y)
    or (answers.are_same(x, a) and answers.are_same(b, y))
    or (answers.are_same(x, b) and answers.are_same(a, y))
}

proof fn new_chain_meets(
  before: Answers,
  after: Answers,
  a: Text,
  b: Text,
  steps: Int,
  x: Text,
  y: Text,
) {
  require adds_only(before, after, :same, a, b), after.leads(steps, x, y)
  claim meet_through(before, a, b, x, y)
  decreases steps

  if steps > 0 {
    prove every via: Text {
      if after.leads(steps - 1, x, via) and after.says(:same, via, y) {
        meet_through(before, a, b, x, y)
      }
    } by {
      new_chain_meets(before, after, a, b, steps - 1, x, via)
      if before.says(:same, via, y) {
        // An old answer extends the chain's last part, whichever record that part began at.
        if before.are_same(x, via) { one_more_step(before, x, via, y) }
        if before.are_same(a, via) { one_more_step(before, a, via, y) }  // as above
        if before.are_same(b, via) { one_more_step(before, b, via, y) }  // as above
      }
    }
  }
}

// A change that adds no answer of same joins no records.
proof fn nothing_joins(before: Answers, after: Answers, x: Text, y: Text) {
  require adds_only(before, after, :same, x, x)
  claim if after.are_same(x, y) { before.are_same(x, y) }
  prove every steps: Steps {
    if after.leads(steps.count, x, y) { before.are_same(x, y) }
  } by {
    new_chain_meets(before, after, x, x, steps.count, x, y)
  }
}

proof fn groups_only_split(before: Answers, after: Answers) {
  require every verdict: Verdict {
    every x: Text {
      every y: Text {
        if after.says(verdict, x, y) { before.says(verdict, x, y) }
      }
    }
  }

  claim after.join_no_more_than(before)
  claim if before.is_consistent() { after.is_consistent() }
  prove every x: Text {
    every y: Text {
      if after.are_same(x, y) { before.are_same(x, y) }
    }
  } by {
    nothing_joins(before, after, x, y)
  }
}

// Joining a and b can't join two different records, unless a and b are different themselves.
proof fn join_is_safe(
  before: Answers,
  after: Answers,
  inventory: Inventory,
  pair: Pair,
  x: Text,
  y: Text,
) {
  require adds_only(before, after, :same, pair.a, pair.b)
  require not before.rules_out(inventory, pair, :same)
  require before.says(:different, x, y) or inventory.keeps_apart(x, y), not before.are_same(x, y)
  claim not after.are_same(x, y)

  (a, b) = (pair.a, pair.b)
  prove every steps: Steps {
    if after.leads(steps.count, x, y) { meet_through(before, a, b, x, y) }
  } by {
    new_chain_meets(before, after, a, b, steps.count, x, y)
  }

  same_is_symmetric(before, x, a)
  same_is_symmetric(before, b, y)
  same_is_symmetric(before, a, b)
  same_is_transitive(before, x, a, b)
}

proof fn stays_consistent(before: Answers, after: Answers, inventory: Inventory, id: Text) {
  require after.rows.differs_only_at(before.rows, id)
  require after.rows.row(id) is some(answer)
    and (answer.status is not :accepted
      or not before.rules_out(inventory, answer.pair, answer.verdict))
  claim if before.is_consistent() { after.is_consistent() }
  claim if before.keep_clean(inventory) { after.keep_clean(inventory) }

  changed = after.rows.row(id) else return
  pair = changed.pair

  prove every x: Text {
    every y: Text {
      if before.is_consistent() and after.says(:different, x, y) { not after.are_same(x, y) }
    }
  } by {
    if changed.status is :accepted and changed.verdict is :same {
      join_is_safe(before, after, inventory, pair, x, y)
    } else {
      nothing_joins(before, after, x, y)
      same_is_symmetric(before, x, y)
    }
  }

  prove every x: Text {
    every y: Text {
      if before.keep_clean(inventory) and inventory.keeps_apart(x, y) { not after.are_same(x, y) }
    }
  } by {
    if changed.status is :accepted and changed.verdict is :same {
      join_is_safe(before, after, inventory, pair, x, y)
    } else {
      nothing_joins(before, after, x, y)
    }
  }
}

proof fn different_is_symmetric(answers: Answers, x: Text, y: Text) {
  claim if answers.are_called_different(x, y) { answers.are_called_different(y, x) }
  prove every p: Text {
    every q: Text {
      if answers.are_same(x, p) and answers.says(:different, p, q) and answers.are_same(q, y) {
        answers.are_called_different(y, x)
      }
    }
  } by {
    // The same chain, read backward, leads from y to q, across to p, and on to x.
    same_is_symmetric(answers, q, y)
    same_is_symmetric(answers, x, p)
  }
}

proof fn listed_apart_is_symmetric(answers: Answers, inventory: Inventory, x: Text, y: Text) {
  claim if answers.are_listed_apart(inventory, x, y) { answers.are_listed_apart(inventory, y, x) }
  prove every p: Text {
    every q: Text {
      if answers.are_same(x, p) and inventory.keeps_apart(p, q) and answers.are_same(q, y) {
        answers.are_listed_apart(inventory, y, x)
      }
    }
  } by {
    same_is_symmetric(answers, q, y)
  }
}

pub proof fn never_both(answers: Answers, x: Text, y: Text) {
  claim not (answers.is_consistent()
    and answers.are_same(x, y)
    and answers.are_called_different(x, y))
  prove every p: Text {
    every q: Text {
      if answers.are_same(x, y) and answers.are_same(x, p) and answers.are_same(q, y) {
        answers.are_same(p, q)
      }
    }
  } by {
    same_is_symmetric(answers, x, p)      // p to x
    same_is_transitive(answers, p, x, y)  // and on to y
    same_is_symmetric(answers, q, y)
    same_is_transitive(answers, p, y, q)  // and on to q
  }
}

proof fn settles_is_symmetric(answers: Answers, inventory: Inventory, x: Text, y: Text) {
  claim answers.settles(inventory, x, y) == answers.settles(inventory, y, x)

  same_is_symmetric(answers, x, y)
  different_is_symmetric(answers, x, y)
  listed_apart_is_symmetric(answers, inventory, x, y)
}

proof fn group_is_shared(
  answers: Answers,
  inventory: Inventory,
  group: Group,
  record: Text,
  member: Text,
) {
  require group.is_of(answers, inventory, record), group.members.has(member)
  claim group.is_of(answers, inventory, member)

  same_is_symmetric(answers, record, member)
  prove every x: Text { answers.are_same(member, x) == answers.are_same(record, x) } by {
    same_is_transitive(answers, record, member, x)
  }
}

// A group lists only records that are different from it, even if it isn't complete.
proof fn listed_is_different(
  answers: Answers,
  inventory: Inventory,
  group: Group,
  x: Text,
  y: Text,
) {
  require group.is_of(answers, inventory, x)
  claim if group.different.has(y) { answers.are_called_different(x, y) }

  same_as_itself(answers, y)
}

proof fn groups_settle(
  answers: Answers,
  inventory: Inventory,
  first: Group,
  second: Group,
  x: Text,
  y: Text,
) {
  require first.is_of(answers, inventory, x), second.is_of(answers, inventory, y)
  claim first.is_complete
    or answers.are_called_different(x, y)
      == any q: Text { first.different.has(q) and second.members.has(q) }

  prove every q: Text { second.members.has(q) == answers.are_same(q, y) } by {
    same_is_symmetric(answers, q, y)
  }
}

// Two groups hold two records of one clean catalog exactly when they share its name.
proof fn shared_catalog_parts(
  answers: Answers,
  inventory: Inventory,
  x: Text,
  of_x: Set<Text>,
  y: Text,
  of_y: Set<Text>,
) {
  require answers.reach_catalogs(inventory, x, of_x), answers.reach_catalogs(inventory, y, of_y)
  claim answers.are_same(x, y)
    or answers.are_listed_apart(inventory, x, y)
      == any name: Text { of_x.has(name) and of_y.has(name) }

  prove every q: Text { answers.are_same(y, q) == answers.are_same(q, y) } by {
    same_is_symmetric(answers, q, y)
  }

  prove every p: Text {
    if answers.are_same(x, p) and answers.are_same(p, y) { answers.are_same(x, y) }
  } by {
    same_is_transitive(answers, x, p, y)
  }
}

// The two give the same verdicts on every pair that isn't made of these records.
spec fn agree_outside(one: Answers, other: Answers, records: [Text]) -> Bool {
  every verdict: Verdict {
    every x: Text {
      every y: Text {
        (records.has(x) and records.has(y)) or one.says(verdict, x, y) == other.says(verdict, x, y)
      }
    }
  }
}

proof fn far_chain_stays(
  before: Answers,
  after: Answers,
  records: [Text],
  steps: Int,
  x: Text,
  y: Text,
) {
  require agree_outside(before, after, records), not after.is_near(records, x)
  claim before.leads(steps, x, y) == after.leads(steps, x, y)
  decreases steps

  if steps > 0 {
    prove every via: Text {
      before.leads(steps - 1, x, via) == after.leads(steps - 1, x, via)
    } by {
      far_chain_stays(before, after, records, steps - 1, x, via)
    }

    prove every via: Text {
      if after.leads(steps - 1, x, via) { not records.has(via) }
    } by {
      chain_reverses(after, steps - 1, x, via)
    }
  }
}

proof fn far_group_stays(before: Answers, after: Answers, records: [Text], x: Text) {
  require agree_outside(before, after, records), not after.is_near(records, x)
  claim every y: Text {
    before.are_same(x, y) == after.are_same(x, y)
      and before.are_same(y, x) == after.are_same(y, x)
      and not (after.are_same(x, y) and records.has(y))
  } by {
    prove every steps: Steps {
      before.leads(steps.count, x, y) == after.leads(steps.count, x, y)
    } by {
      far_chain_stays(before, after, records, steps.count, x, y)
    }
  }
}

// A change to the answers about some records can only settle or reopen a pair that's near them.
pub proof fn change_is_local(
  before: Answers,
  after: Answers,
  inventory: Inventory,
  records: [Text],
) {
  require every id: Text {
    after.rows.row(id) == before.rows.row(id)
      or (after.rows.row(id) is some(now)
        and records.has(now.pair.a)
        and records.has(now.pair.b)
        and (before.rows.row(id) is none or before.rows.row(id)?.pair == now.pair))
  }

  claim every pair: Pair {
    if not after.is_near(records, pair.a) and not after.is_near(records, pair.b) {
      after.settles(inventory, pair.a, pair.b) == before.settles(inventory, pair.a, pair.b)
    }
  } by {
    far_group_stays(before, after, records, pair.a)
    far_group_stays(before, after, records, pair.b)
  }
}

spec fn has_one_at_most(group: [Text], inventory: Inventory, name: Text) -> Bool {
  every x in group {
    every y in group {
      if inventory.records.row(x)?.catalog == name and inventory.records.row(y)?.catalog == name {
        x == y
      }
    }
  }
}

// A record is in a group of its own, unless an answer of same is about it.
proof fn group_has_links(answers: Answers, x: Text, y: Text) {
  claim if answers.are_same(x, y) and x != y {
    any via: Text { answers.says(:same, via, y) }
  }
}

// New records and catalogs are in no old group, and so change nothing about the old records.
pub proof fn additions_settle_nothing(answers: Answers, before: Inventory, after: Inventory) {
  require after.extends(before), before.has_every_catalog(), answers.are_about(before)
  claim if answers.keep_clean(before) { answers.keep_clean(after) }
  claim every pair: Pair {
    if before.has_both(pair) {
      answers.settles(after, pair.a, pair.b) == answers.settles(before, pair.a, pair.b)
    }
  }

  prove every x: Text {
    every y: Text {
      if answers.are_same(x, y) and x != y {
        before.records.row(x) is not none and before.records.row(y) is not none
      }
    }
  } by {
    same_is_symmetric(answers, x, y)
  }

  prove every x: Text {
    every y: Text {
      if before.records.row(x) is not none and before.records.row(y) is not none {
        after.keeps_apart(x, y) == before.keeps_apart(x, y)
      }
    }
  }
}

// Only the two records of a catalog that has just become clean could be in one group.
pub proof fn cleaning_is_safe(answers: Answers, before: Inventory, after: Inventory, name: Text) {
  require identical(after.records, before.records),
    after.catalogs.differs_only_at(before.catalogs, name)
  require if after.catalogs.row(name)?.is_clean == true {
    every pair: Pair { not answers.is_listed_twice(before, name, pair) }
  }

  claim if answers.keep_clean(before) { answers.keep_clean(after) }
  prove every x: Text {
    every y: Text {
      if x != y and after.is_in_clean(x, name) and after.is_in_clean(y, name) {
        not answers.are_same(x, y)
      }
    }
  } by {
    same_is_symmetric(answers, x, y)
  }
}

// After a move, only two records of the catalog that they went to could be in one group.
pub proof fn moving_is_safe(
  answers: Answers,
  before: Inventory,
  after: Inventory,
  ids: [Text],
  name: Text,
) {
  require after.has_moved(before, ids, name)
  require if after.catalogs.row(name)?.is_clean == true {
    every pair: Pair { not answers.is_listed_twice(after, name, pair) }
  }

  claim if answers.keep_clean(before) { answers.keep_clean(after) }
  prove every x: Text {
    every y: Text {
      if x != y and after.is_in_clean(x, name) and after.is_in_clean(y, name) {
        not answers.are_same(x, y)
      }
    }
  } by {
    same_is_symmetric(answers, x, y)
  }
}
