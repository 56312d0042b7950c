// The stored data, and the rules that every change to it has to pass.
import server/saved_state { Tx }
import server/store
import ./access
import ./answers {
  additions_settle_nothing, Answer, Answers, change_is_local, cleaning_is_safe, moving_is_safe,
  Outcome, Ruling, Verdict,
}
import ./inventory { Addition, CatalogName, Inventory }
import ./pair { Pair }
import ./questions { Questions }
import ./record { RecordId, RecordText }
import ./search

pub type State {
  pub inventory: Inventory = Inventory(),
  pub questions: Questions = Questions(),
  pub answers: Answers = Answers(),
}

// The inventory is still saved under its first name.
pub State is store.Tables { inventory as "catalog" }

pub const database = saved_state.Database<State>.new()

pub proof fn new_state_is_consistent() { claim State {}.answers.is_consistent() }

// The queue has exactly the likely pairs that the accepted answers and clean catalogs don't settle,
// but for those that await a recheck.
pub spec fn State.queue_is_right_where_checked(self) -> Bool {
  @questions.is_right_where_checked(@answers, @inventory)
}

// Nothing names a record or a catalog that isn't there. So adding one can't settle an old pair.
pub spec fn State.has_no_loose_ends(self) -> Bool {
  @inventory.has_every_catalog()
    and @answers.are_about(@inventory)
    and @questions.are_about(@inventory)
}

pub spec fn State.is_sound(self) -> Bool {
  @has_no_loose_ends() and @queue_is_right_where_checked() and @answers.keep_clean(@inventory)
}

pub proof fn new_state_is_sound() { claim State {}.is_sound() }

proof fn growth_is_sound(before: State, after: State) {
  require identical(after, State { ..before, inventory: after.inventory })
  require after.inventory.extends(before.inventory)
  claim if before.is_sound() and after.inventory.has_every_catalog() { after.is_sound() }

  if before.is_sound() {
    additions_settle_nothing(before.answers, before.inventory, after.inventory)
  }
}

// Returns false if the name is taken.
pub fn State.add_catalog(edit self, name: CatalogName, is_clean: Bool) -> Bool {
  claim if (old self).is_sound() { @is_sound() }

  @inventory.add_catalog(name, is_clean)
}

pub fn State.add_record(
  edit self,
  id: RecordId,
  text: RecordText,
  now: Moment,
  catalog: Text?,
) -> Addition {
  proved require if catalog is some(name) { @inventory.catalogs.row(name) is not none }
  claim if (old self).is_sound() { @is_sound() }

  addition = @inventory.add(id, text, now, catalog)
  proof growth_is_sound(old self, self)
  addition
}

pub fn State.mark_copies(edit self, ids: [Text]) {
  claim if (old self).is_sound() { @is_sound() }

  @inventory.mark_copies(ids)
}

// Refiles the next `count` moved records, while `due` keeps its turn.
pub fn State.refile_next(edit self, count: Int, due: Str) {
  claim if (old self).is_sound() { @is_sound() }

  @inventory.refile_next(count)
  @inventory.keep_turn(due)
  proof growth_is_sound(old self, self)
}

// Pairs a new or moved record with the earlier ones that are like it.
pub fn State.find_pairs(edit self, record: Str) {
  claim if (old self).is_sound() { @is_sound() }

  matches = search.find_matches(@inventory, record)
  @inventory.end_wait(record)
  proof growth_is_sound(old self, self)
  @questions.add(@answers, @inventory, record, matches)
}

// Counts the records that wait to be paired, for the first time or after a move, or whose pairs
// with higher ids await a recheck.
pub fn State.records_waiting(self) -> Int {
  claim if @has_no_loose_ends() and result == 0 { @questions.has_caught_up() }

  unpaired = @inventory.records.all_by(it => it.waiting.index)
  recheck = @questions.recheck() else return unpaired.count()
  from = recheck.last?.a else ""
  @inventory.records.all().from(from).count() + unpaired.keys().count(id => id < from)
}

// `not_clean` has two of the catalog's records that are in one group.
pub type Cleaning = done | missing | not_clean(Pair)

pub fn State.set_clean(edit self, name: Str, is_clean: Bool, now: Moment) -> Cleaning {
  claim if (old self).is_sound() { @is_sound() }
  claim if (old self).queue_is_right_where_checked() { @queue_is_right_where_checked() }
  claim (result is :missing) == ((old @inventory).catalogs.row(name) is none)
  claim if result is :not_clean(pair) {
    is_clean and @answers.is_listed_twice(@inventory, name, pair)
  }

  claim if result is :done {
    @inventory.catalogs.row(name)?.is_clean == is_clean
  } else {
    identical(self, old self)
  }

  catalog = @inventory.catalogs.get(name) else return :missing
  if catalog.is_clean == is_clean { return :done }
  if is_clean and @answers.listed_twice(@inventory, name) is some(pair) { return :not_clean(pair) }
  @inventory.set_clean(name, is_clean)
  proof cleaning_is_safe(@answers, old @inventory, @inventory, name)
  @questions.recheck_all(now)
  :done
}

// `no_record` has the id's place in the list. `not_clean` has two records of one group that would
// both be in the catalog.
pub type Move = done(moved: Int) | no_catalog | no_record(at: Int) | not_clean(Pair)

// Puts all of these records in the catalog, or else changes nothing.
pub fn State.move_records(edit self, ids: [Text], name: Str, now: Moment) -> Move {
  claim if (old self).is_sound() { @is_sound() }
  claim identical(@answers, old @answers) and @questions.has_pairs_of(old @questions)
  claim if result is :done(_) {
    @inventory.has_moved(old @inventory, ids, name)
      and every id in ids { @inventory.records.row(id)?.catalog == name }
  } else {
    identical(self, old self)
  }

  // Each refusal is true.
  claim (result is :no_catalog) == (@inventory.catalogs.row(name) is none)
  claim if result is :no_record(at) {
    ids.get(at) is some(id) and @inventory.records.row(id) is none
  }

  claim if result is :not_clean(pair) {
    @inventory.catalogs.row(name)?.is_clean == true
      and @answers.are_same(pair.a, pair.b)
      and every id in [pair.a, pair.b] { ids.has(id) or @inventory.is_in_clean(id, name) }
  }

  catalog = @inventory.catalogs.get(name) else return :no_catalog
  if ids.find_where(id => not @inventory.records.has(id)) is some(at) { return :no_record(at) }
  var after = copy @inventory
  moved = after.move_all(ids, name, now)
  if moved == 0 { return :done(0) }
  if catalog.is_clean and @answers.listed_twice(after, name) is some(pair) {
    return :not_clean(pair)
  }

  proof moving_is_safe(@answers, @inventory, after, ids, name)
  @inventory = after
  @questions.recheck_all(now)
  :done(moved)
}

pub fn State.give_answer(
  edit self,
  id: Str,
  reviewer: Str,
  pair: Pair,
  verdict: Verdict,
  now: Moment,
) -> Answer {
  claim if (old self).is_sound() and @inventory.has_both(pair) { @is_sound() }
  claim if (old self).queue_is_right_where_checked() { @queue_is_right_where_checked() }
  claim @questions.keeps_up(old @questions, @answers, @inventory)
  claim result.status
    == if (old @answers).rules_out(@inventory, pair, verdict) { :disputed } else { :accepted }
  claim result.pair == pair and result.verdict == verdict and result.reviewer == reviewer
  claim @answers.rows.row(id) == result and @answers.rows.differs_only_at(old @answers.rows, id)

  answer = @answers.add(@inventory, id, reviewer, pair, verdict, now)
  changed = @answers.records_in([id])
  proof change_is_local(old @answers, @answers, @inventory, changed)
  @questions.end_hold_on(reviewer, pair)
  @questions.correct_near(@answers, @inventory, changed, now)
  answer
}

// Returns false unless there's such an answer, and it stands.
pub fn State.withdraw(edit self, id: Str, member: Str, now: Moment) -> Bool {
  claim if (old self).is_sound() { @is_sound() }
  claim if (old self).queue_is_right_where_checked() { @queue_is_right_where_checked() }
  claim @questions.keeps_up(old @questions, @answers, @inventory)
  claim result == ((old @answers).rows.row(id) is some(was) and was.status is :accepted | :disputed)
  claim if result {
    @answers.has_new_status(old @answers, id, :withdrawn, member)
  }

  if not @answers.withdraw(id, member) { return false }
  changed = @answers.records_in([id])
  proof change_is_local(old @answers, @answers, @inventory, changed)
  @questions.correct_near(@answers, @inventory, changed, now)
  true
}

// Ends a dispute and withdraws the `wrong` answers, or else changes nothing.
pub fn State.decide(
  edit self,
  id: Str,
  ruling: Ruling,
  senior: Str,
  now: Moment,
  wrong: [Text] = [],
) -> Outcome {
  claim if (old self).is_sound() { @is_sound() }
  claim if (old self).queue_is_right_where_checked() { @queue_is_right_where_checked() }
  claim @questions.keeps_up(old @questions, @answers, @inventory)
  claim (result == :done)
    == ((old @answers).rows.row(id) is some(was)
      and was.status is :disputed
      and (old @answers).are_accepted(wrong)
      and (ruling is :reject
        or not (old @answers).without(wrong, senior).rules_out(@inventory, was.pair, was.verdict)))
  claim if result == :done {
    @answers.has_ruling(
      old @answers,
      id,
      if ruling is :accept { :accepted } else { :rejected },
      wrong,
      senior,
    )
  } else {
    identical(self, old self)
  }

  outcome = @answers.decide(@inventory, id, ruling, senior, wrong)
  if outcome is :done {
    changed = @answers.records_in([id]) + @answers.records_in(wrong)
    proof change_is_local(old @answers, @answers, @inventory, changed)
    @questions.correct_near(@answers, @inventory, changed, now)
  }

  outcome
}

// This doesn't call `access.may_withdraw`, since a slip there would then loosen the rule too.
fn may_change_answer(tx: Tx, was: Answer?, now: Answer?) -> Bool {
  answer = now else return false
  earlier = was else return answer.reviewer == tx.user_id and answer.status.stands()
  answer == Answer { ..earlier, status: answer.status, decided_by: tx.user_id }
    and match (earlier.status, answer.status) {
      (:accepted | :disputed, :withdrawn) =>
        tx.user_id == earlier.reviewer or tx.role >= access.senior_rank
      (:disputed, :accepted | :rejected) => true  // Another rule says who may.
      else => false
    }
}

pub State is saved_state.Stored {
  keeps_members = true

  // The routes refuse bad requests themselves. These rules are for the day that one has a bug.
  fn rules(before: State, after: State, edit tx: Tx) {
    // A new table won't compile until it's listed here.
    State { inventory, questions, answers } = after

    records_last = inventory.records.all_changes(before.inventory.records, (_, was, now) => {
      was is none or (now?.text == was?.text and (was?.catalog is none or now?.catalog is not none))
    })

    kept_records = tx.keeps_rule(
      "a record stays, with its text, and in some catalog if it had one",
      records_last,
    )
    proved require kept_records

    catalogs_last =
      inventory.catalogs.all_changes(before.inventory.catalogs, (_, _, now) => now is not none)
    kept_catalogs = tx.keeps_rule("a catalog stays", catalogs_last)
    proved require kept_catalogs

    pairs_last = questions.pairs.all_changes(before.questions.pairs, (_, was, now) => {
      was is none or now?.similarity == was?.similarity
    })

    kept_pairs = tx.keeps_rule("a likely pair stays, with its similarity", pairs_last)
    proved require kept_pairs

    answers_last = answers.rows.all_changes(
      before.answers.rows,
      (_, was, now) => may_change_answer(tx, was, now),
    )
    kept_answers =
      tx.keeps_rule("an answer stays as it was given, and few may withdraw it", answers_last)
    proved require kept_answers

    // The router checks these roles before the change begins, where a proof can't see it.
    by_admin = tx.role >= access.admin_rank
      or inventory.records.all_changes(before.inventory.records, (_, was, now) => {
        was is not none and now?.catalog == was?.catalog
      })

    tx.guard_rule("only an administrator adds or moves a record", by_admin)

    catalogs_by_admin = tx.role >= access.admin_rank
      or inventory.catalogs.all_changes(before.inventory.catalogs, (_, _, _) => false)
    tx.guard_rule("only an administrator adds or changes a catalog", catalogs_by_admin)

    by_senior = tx.role >= access.senior_rank
      or answers.rows.all_changes(before.answers.rows, (_, was, now) => {
        was is none or now?.status == :withdrawn
      })

    tx.guard_rule("only a senior decides a dispute", by_senior)

    // Only administrators change members, so this leaves one whatever they do.
    stays_admin = tx.role < access.admin_rank
      or not (tx.members.get(tx.user_id) is some(member)
        and (member.disabled or member.role < access.admin_rank))
    tx.guard_rule("an administrator is still one after their own change", stays_admin)

    if not tx.skips_proof {
      // No route or job can put two records that were answered as different in one group.
      proved require if before.answers.is_consistent() { answers.is_consistent() }

      // Nor two of a clean catalog. Nor can one leave an unsettled pair out of the queue, or a
      // settled one in it, unless that awaits a recheck.
      proved require if before.is_sound() { after.is_sound() }
    }
  }
}
