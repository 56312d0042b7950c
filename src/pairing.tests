fn toasters(count: Int) -> List<Text> { List.filled_by(count, n => "c{n.zero_pad(2)}") }

// Runs the job until nothing waits. It only saves a step that changes its row's time.
fn run_job(edit state: State) {
  var tx = saved_state.fake_tx("", Moment.epoch())
  while state.inventory.records.all_by(it => it.waiting.index).keys().first() is some(due) {
    since = state.inventory.record(due).waiting_since
    step(edit state, edit tx, due)
    expect state.inventory.record(due).waiting_since != since
  }
}

// Returns 23 paired copies with no catalog, and the catalog north.
fn with_toasters() -> State {
  var state = State {}
  _ = state.add_catalog("north", false)
  for id in toasters(23) {
    _ = state.add_record(id, "Steel toaster", Moment.epoch(), none)
  }

  run_job(edit state)
  state
}

fn partners_of(state: State, id: Text) -> List<Text> {
  state.questions.pairs.all_with_key(it => it.record, id).keys().map(pair => pair.other(id))
}

test "a record that was waiting before a move finds the moved ones in their new catalog" {
  var state = with_toasters()
  _ = state.add_record("t", "Steel toaster large", Moment.epoch(), none)
  expect state.move_records(toasters(12), "north", Moment.epoch() + 1s) == :done(12)
  run_job(edit state)
  expect partners_of(state, "t") == toasters(10) + toasters(22)[12..]
}

test "a record that's moved while it waits is paired as one of its new catalog" {
  var state = with_toasters()
  _ = state.add_catalog("south", false)
  _ = state.move_records(toasters(12), "north", Moment.epoch())
  _ = state.add_record("t", "Steel toaster large", Moment.epoch(), "south")
  expect state.move_records(["t"], "north", Moment.epoch()) == :done(1)
  run_job(edit state)

  // In south, it would have had just the first ten of all the others.
  expect partners_of(state, "t") == toasters(10) + toasters(22)[12..]
}

test "a move doesn't change the order in which waiting records are paired" {
  var states = [with_toasters(), with_toasters()]
  for at in 0..2 {
    edit state = states[at]
    _ = state.move_records(toasters(23), "north", Moment.epoch() + 1s)
    if at == 0 { run_job(edit state) }
    for n in 0..15 {
      _ = state.add_record("m{n.zero_pad(2)}", "mug", Moment.epoch(), none)
    }

    run_job(edit state)
  }

  expect states[0].questions.pairs.all().keys() == states[1].questions.pairs.all().keys()
}
