// Finds the likely pairs in the background, since a large upload would hold up every other write.
// For the same reason, this is where the queue catches up with a change that affects many pairs.
import server/http
import server/jobs
import server/saved_state { Tx }
import ./inventory { Inventory }
import ./state { database, State }

// Other writers wait for a step, so it's kept short.
const records_per_step = 5
const pairs_per_step = 1_000

pub fn add_jobs(edit router: http.Router<Text>) {
  router.background(
    () => jobs.when_due(
      database,
      state => state.inventory.records.times(it => it.waiting),
      pair_next,
    )
  )

  router.background(
    () => jobs.when_due(database, state => state.questions.rechecks.times(it => it.due), recheck)
  )
}

// Returns the records that have waited longest. The job may call a step out of order, and only
// saves one that ends or changes the wait of `due`, so that record is always among them.
fn next_batch(inventory: Inventory, due: Str) -> List<Text> {
  var ids = inventory.records.all_by(it => it.waiting.index).limit(records_per_step).keys()
  ids.push_unique(due)
  ids
}

fn pair_next(edit state: State, edit _tx: Tx, due: Str) {
  // A search has to find each record in its new catalog, so moved records are refiled first.
  if state.inventory.has_misfiled() {
    state.refile_next(records_per_step, due)
    if state.inventory.has_misfiled() { return }
  }

  for id in next_batch(state.inventory, due) {
    // `State.rules` needs both of these.
    invariant state.questions.keeps_pairs_of(old state.questions)
    invariant if (old state).is_sound() { state.is_sound() }

    state.find_pairs(id)
  }
}

fn recheck(edit state: State, edit _tx: Tx, _due: Int) {
  state.questions.recheck_next(state.answers, state.inventory, pairs_per_step)
}
