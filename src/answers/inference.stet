// What follows about a pair from the accepted answers and the clean catalogs. To ask about one
// pair, call `Answers.verdict_on`. To ask about many, keep an `Inference`.
part of answers

// Returns none unless the accepted answers and the clean catalogs settle the pair.
pub fn Answers.verdict_on(self, inventory: Inventory, pair: Pair) -> Verdict? {
  claim if @are_same(pair.a, pair.b) {
    result == :same
  } else if @are_different(inventory, pair.a, pair.b) {
    result == :different
  } else {
    result is none
  }

  var known = KnownGroups {}
  group = Group.of(self, inventory, pair.a, is_complete: true)
  group.verdict_on(self, inventory, edit known, pair.a, pair.b)
}

// A group, and what sets it apart. `different` has the records that an accepted answer calls
// different from a member, and if it `is_complete`, the rest of their groups too. A clean catalog
// sets too many records apart to list, so `clean` has its name.
pub type Group {
  pub readonly members: Set<Text>,
  different: Set<Text>,
  is_complete: Bool,
  clean: Set<Text>,
}

// These are the clean catalogs that the record's group has a record of.
spec fn Answers.reach_catalogs(self, inventory: Inventory, record: Text, names: Set<Text>) -> Bool {
  every name: Text {
    names.has(name) == any p: Text { @are_same(record, p) and inventory.is_in_clean(p, name) }
  }
}

spec fn Group.is_of(self, answers: Answers, inventory: Inventory, record: Text) -> Bool {
  (every x: Text { @members.has(x) == answers.are_same(record, x) })
    and answers.reach_catalogs(inventory, record, @clean)
    and if @is_complete {
      every q: Text { @different.has(q) == answers.are_called_different(record, q) }
    } else {
      every q: Text {
        @different.has(q) == any p: Text { @members.has(p) and answers.says(:different, p, q) }
      }
    }
}

fn Group.of(answers: Answers, inventory: Inventory, record: Text, is_complete: Bool) -> Group {
  claim result.is_of(answers, inventory, record)

  members = answers.spread([record])
  opposed = answers.opposed_to(members)
  different = if is_complete { answers.spread(opposed) } else { Set.of(opposed) }
  clean = inventory.clean_catalogs_of(members)
  Group { members, different, is_complete, clean }
}

fn Answers.called_different(self, record: Text) -> List<Text> {
  claim every other: Text { result.has(other) == @says(:different, record, other) }

  @rows.all_with_key(it => it.different, record).values().map(answer => answer.pair.other(record))
}

// Returns the records that an accepted answer calls different from one of these.
fn Answers.opposed_to(self, group: Set<Text>) -> List<Text> {
  claim every q: Text {
    result.has(q) == any p: Text { group.has(p) and @says(:different, p, q) }
  }

  var opposed = List<Text>()
  members = group.keys()
  for at, member in members {
    invariant every q: Text {
      opposed.has(q) == any i in 0..at { @says(:different, members[i], q) }
    }

    opposed += @called_different(member)
  }

  opposed
}

// Every verdict is decided here. `record` is one of this group's members.
fn Group.verdict_on(
  self,
  answers: Answers,
  inventory: Inventory,
  edit known: KnownGroups,
  record: Text,
  other: Text,
) -> Verdict? {
  proved require @is_of(answers, inventory, record), known.are_true_to(answers, inventory)
  claim known.are_true_to(answers, inventory)
  claim (result == :same) == answers.are_same(record, other)
  claim (result is not none) == answers.settles(inventory, record, other) and result != :unsure

  proof listed_is_different(answers, inventory, self, record, other)
  if @members.has(other) { return :same }
  if @different.has(other) { return :different }
  if @clean.is_empty() and (@is_complete or @different.is_empty()) { return none }

  // What's left depends on the other record's group. A complete group may be asked about any number
  // of single records, so those are looked up, and not remembered.
  is_different = if @is_complete and answers.is_single(other) {
    inventory.is_from_any(other, @clean)
  } else {
    theirs = known.group_of(answers, inventory, other)
    proof groups_settle(answers, inventory, self, theirs, record, other)
    proof shared_catalog_parts(answers, inventory, record, @clean, other, theirs.clean)
    @clean.has_any(theirs.clean) or (not @is_complete and @different.has_any(theirs.members))
  }

  if is_different { :different } else { none }
}

// The groups that have been worked out, by each of their members, since a large one is slow.
data KnownGroups { groups: Map<Text, Frozen<Group>> = Map() }

spec fn KnownGroups.are_true_to(self, answers: Answers, inventory: Inventory) -> Bool {
  every record: Text {
    if @groups.get(record) is some(group) { group.is_of(answers, inventory, record) }
  }
}

fn KnownGroups.group_of(
  edit self,
  answers: Answers,
  inventory: Inventory,
  record: Text,
) -> Frozen<Group> {
  proved require @are_true_to(answers, inventory)
  claim @are_true_to(answers, inventory) and result.is_of(answers, inventory, record)

  if @groups.get(record) is some(group) { return group }
  group = Frozen.of(Group.of(answers, inventory, record, is_complete: false))
  for member in group.members {
    proof group_is_shared(answers, inventory, group, record, member)
    @groups[member] = group
  }

  group
}

// It remembers groups between pairs, so it's only good until the answers or the catalogs change.
pub type Inference { known: KnownGroups = KnownGroups {}, focus: Frozen<Group>? = none }

pub fn Inference.new() -> Inference { Inference {} }

pub spec fn Inference.is_true_to(self, answers: Answers, inventory: Inventory) -> Bool {
  @known.are_true_to(answers, inventory) and every record: Text {
    if @focus is some(group) and group.members.has(record) {
      group.is_of(answers, inventory, record)
    }
  }
}

// Call this before asking about many pairs of the record's group, which it returns. It changes no
// verdict. It lists all that answers set apart from the group, so that the groups at the pairs'
// other ends seldom have to be worked out.
pub fn Inference.focus_on(
  edit self,
  answers: Answers,
  inventory: Inventory,
  record: Text,
) -> Frozen<Group> {
  proved require @is_true_to(answers, inventory)
  claim @is_true_to(answers, inventory)
  claim every x: Text { result.members.has(x) == answers.are_same(record, x) }

  group = Frozen.of(Group.of(answers, inventory, record, is_complete: true))
  prove every member: Text {
    if group.members.has(member) { group.is_of(answers, inventory, member) }
  } by {
    group_is_shared(answers, inventory, group, record, member)
  }

  @focus = group
  group
}

pub fn Inference.settles(edit self, answers: Answers, inventory: Inventory, pair: Pair) -> Bool {
  proved require @is_true_to(answers, inventory)
  claim @is_true_to(answers, inventory) and result == answers.settles(inventory, pair.a, pair.b)

  proof settles_is_symmetric(answers, inventory, pair.a, pair.b)
  verdict = if @focus is some(group) and group.members.has(pair.a) {
    group.verdict_on(answers, inventory, edit @known, pair.a, pair.b)
  } else if @focus is some(group) and group.members.has(pair.b) {
    group.verdict_on(answers, inventory, edit @known, pair.b, pair.a)
  } else {
    group = @known.group_of(answers, inventory, pair.a)
    group.verdict_on(answers, inventory, edit @known, pair.a, pair.b)
  }

  verdict is not none
}
