// The groups of records that accepted answers of same link.
part of answers

// Returns the records that an accepted answer calls the same as this one.
fn Answers.called_same(self, record: Text) -> List<Text> {
  claim every other: Text { result.has(other) == @says(:same, record, other) }

  @rows.all_with_key(it => it.same, record).values().map(answer => answer.pair.other(record))
}

// The record is in a group of its own.
fn Answers.is_single(self, record: Text) -> Bool {
  claim if result {
    every other: Text { @are_same(other, record) == (other == record) }
  }

  prove every other: Text {
    if @are_same(other, record) and other != record {
      any via: Text { @says(:same, via, record) }
    }
  } by {
    group_has_links(self, other, record)
  }

  @rows.count_by(it => it.same, record) == 0
}

// Returns these records, and all that are in a group with one of them.
pub fn Answers.spread(self, records: [Text]) -> Set<Text> {
  claim every y: Text {
    result.has(y) == any x in records { @are_same(x, y) }
  }

  var found = Set.of(records), pending = copy records
  while pending.pop() is some(record) {
    invariant every x in pending { found.has(x) }
    invariant every y: Text {
      if found.has(y) { @is_near(records, y) }
    }

    invariant every x: Text {
      if found.has(x) and not pending.has(x) { has_neighbors(self, found, x) }
    }

    neighbors = @called_same(record)
    prove every y in neighbors { @is_near(records, y) } by {
      reach_further(self, records, record, y)
    }

    add_new(edit found, edit pending, neighbors)
  }

  proof search_is_complete(self, records, found)
  found
}

// Adds the records to `found`, and those that weren't there yet to `pending` too.
fn add_new(edit found: Set<Text>, edit pending: List<Text>, records: [Text]) {
  claim every x: Text { found.has(x) == ((old found).has(x) or records.has(x)) }
  claim every x: Text {
    pending.has(x) == ((old pending).has(x) or (found.has(x) and not (old found).has(x)))
  }

  for record in records {
    if found.add(record) { pending.push(record) }
  }
}

// Returns every group of two or more records. Each is sorted, and so is the list.
pub fn Answers.groups(self) -> List<List<Text>> {
  claim every group in result { @is_whole_group(group) }
  claim every group in result { group.size >= 2 and is_ascending(group) }
  claim every j in 0..result.size {
    every i in 0..j { are_apart(result[i], result[j]) }
  }

  claim every x: Text {
    every y: Text {
      if @says(:same, x, y) {
        any group in result { group.has(x) and group.has(y) }
      }
    }
  }

  claim every group in result {
    every x in group {
      every y in group { not (@is_consistent() and @says(:different, x, y)) }
    }
  }

  var groups = List<List<Text>>(), seen = Set<Text>()
  for row in @rows.all_by(it => it.same) {
    invariant every group in groups { @is_whole_group(group) }
    invariant every group in groups { group.size >= 2 and is_ascending(group) }
    invariant every j in 0..groups.size {
      every i in 0..j { are_apart(groups[i], groups[j]) }
    }

    invariant every group in groups {
      every x in group { seen.has(x) }
    }

    invariant every x: Text {
      if seen.has(x) {
        any group in groups { group.has(x) }
      }
    }

    invariant every id: Text {
      if @rows.row(id) is some(answer) and answer.counts_as(:same) {
        seen.has(answer.pair.a) or _rest.rows_left().has(id)
      }
    }

    answer = row.value()
    prove @says(:same, answer.pair.a, answer.pair.b)
    if not seen.has(answer.pair.a) {
      group = @group_of(answer.pair.a)
      proof has_two_records(self, group, answer.pair)
      prove every earlier in groups { are_apart(earlier, group) } by {
        groups_are_apart(self, earlier, group, answer.pair.a)
      }

      seen.extend(group)
      groups.push(group)
    }
  }

  prove every x: Text {
    every y: Text {
      if @says(:same, x, y) { seen.has(x) or seen.has(y) }
    }
  }

  prove every x: Text {
    every y: Text {
      if @says(:same, x, y) { @are_same(x, y) and @are_same(y, x) }
    }
  } by {
    one_more_step(self, x, x, y)
  }

  groups.sort()
  groups
}

fn Answers.group_of(self, record: Text) -> List<Text> {
  claim result.has(record) and @is_whole_group(result)
  claim is_ascending(result)

  group = @spread([record]).keys().sorted()
  proof same_as_itself(self, record)
  prove every x in group {
    every y: Text { group.has(y) == @are_same(x, y) }
  } by {
    same_is_symmetric(self, record, x)
    same_is_transitive(self, record, x, y)
  }

  group
}

// Returns two records of this catalog that are in one group, if there are any.
pub fn Answers.listed_twice(self, inventory: Inventory, name: Str) -> Pair? {
  claim if result is some(pair) { @is_listed_twice(inventory, name, pair) }
  claim every pair: Pair {
    if @is_listed_twice(inventory, name, pair) { result is not none }
  }

  groups = @groups()
  for at, group in groups {
    invariant every i in 0..at { has_one_at_most(groups[i], inventory, name) }

    if two_from(group, inventory, name) is some(pair) { return pair }
  }

  prove every pair: Pair { not @is_listed_twice(inventory, name, pair) } by {
    group_has_links(self, pair.a, pair.b)
    same_is_symmetric(self, pair.a, pair.b)

    prove every group in groups {
      if group.has(pair.b) and @are_same(pair.b, pair.a) { group.has(pair.a) }
    }
  }

  none
}

fn two_from(group: [Text], inventory: Inventory, name: Str) -> Pair? {
  claim if result is some(pair) {
    every record in [pair.a, pair.b] {
      group.has(record) and inventory.records.row(record)?.catalog == name
    }
  } else {
    has_one_at_most(group, inventory, name)
  }

  listed = group.filter(record => inventory.is_from(record, name))
  first = try listed.first()
  Pair.between(first, try listed.first_where(record => record != first))
}

pub fn Answers.is_in_dispute(self, group: [Text]) -> Bool {
  claim result == any record in group { @has_dispute_about(record) }

  group.any(record => @rows.count_by(it => it.disputed, record) > 0)
}
