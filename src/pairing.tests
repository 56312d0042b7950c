import ./answers { Verdict }
import ./inventory { forge_record }
import ./pair { Pair }
import ./record { Record }

fn toasters(count: Int) -> List<Text> { List.filled_by(count, n => "c{n.zero_pad(2)}") }

// Runs the job until nothing waits. It only saves a step that changes its row's time.
fn run_job(edit state: State) {
  var tx = saved_state.fake_tx("", Moment.epoch())
  while state.inventory.records.all_by(it => it.waiting.index).keys().first() is some(due) {
    since = state.inventory.record(due).waiting_since
    pair_next(edit state, edit tx, due)
    expect state.inventory.record(due).waiting_since != since
  }
}

// Returns 23 paired copies with no catalog, and the catalog north.
fn with_toasters() -> State {
  var state = State {}
  _ = state.add_catalog("north", false)
  for id in toasters(23) {
    _ = state.add_record(id, "Steel toaster", Moment.epoch(), none)
  }

  run_job(edit state)
  state
}

fn partners_of(state: State, id: Text) -> List<Text> {
  state.questions.pairs.all_with_key(it => it.record, id).keys().map(pair => pair.other(id))
}

test "a record that was waiting before a move finds the moved ones in their new catalog" {
  var state = with_toasters()
  _ = state.add_record("t", "Steel toaster large", Moment.epoch(), none)
  expect state.move_records(toasters(12), "north", Moment.epoch() + 1s) == :done(12)
  run_job(edit state)

  // It finds ten in each catalog, and then c10 and c11 find it.
  expect partners_of(state, "t") == toasters(22)
}

test "a record that's moved while it waits is paired as one of its new catalog" {
  var state = with_toasters()
  _ = state.add_catalog("south", false)
  _ = state.move_records(toasters(12), "north", Moment.epoch())
  _ = state.add_record("t", "Steel toaster large", Moment.epoch(), "south")
  expect state.move_records(["t"], "north", Moment.epoch()) == :done(1)
  run_job(edit state)

  // In south, it would have had just the first ten of all the others.
  expect partners_of(state, "t") == toasters(10) + toasters(22)[12..]
}

test "a move doesn't change the order in which waiting records are paired" {
  var states = [with_toasters(), with_toasters()]
  for at in 0..2 {
    edit state = states[at]
    _ = state.move_records(toasters(23), "north", Moment.epoch() + 1s)
    if at == 0 { run_job(edit state) }
    for n in 0..15 {
      _ = state.add_record("m{n.zero_pad(2)}", "mug", Moment.epoch(), none)
    }

    run_job(edit state)
  }

  expect states[0].questions.pairs.all().keys() == states[1].questions.pairs.all().keys()
}

test "a step that's called out of order pairs its own record too" {
  var state = State {}, tx = saved_state.fake_tx("", Moment.epoch())
  for id in toasters(8) {
    _ = state.add_record(id, "Steel toaster", Moment.epoch(), none)
  }

  pair_next(edit state, edit tx, "c07")
  expect state.inventory.records.all_by(it => it.waiting.index).keys() == ["c05", "c06"]
}

test "a move that an earlier release left unfinished ends with a search" {
  var state = with_toasters()
  saved = state.inventory.record("c00")
  for id in ["x", "y"] {
    forge_record(edit state.inventory, id, Record { ..saved, is_copy: id == "y", catalog: "north" })
  }

  unfinished = Record { ..saved, is_copy: true, catalog: "north", filed_under: "" }
  forge_record(edit state.inventory, "z", Record { ..unfinished, waiting_since: Moment.epoch() })
  run_job(edit state)
  expect partners_of(state, "z") == toasters(23) + ["x", "y"]
  expect partners_of(state, "x") == ["z"]
}

type Wording = Int where 1 <= it < 32
type Place = Int where 0 <= it < 3
type Item = Int where 0 <= it < 40
type StepCount = Int where 0 <= it < 5

data Listed { id: Text, text: Text, catalog: Text? }

const places: List<Text?> = ["north", "south", none]

// Returns a State with these records, once they have been paired in this order.
fn uploaded(records: [Listed]) -> State {
  var state = State {}
  for name in ["north", "south"] { _ = state.add_catalog(name, false) }
  for record in records {
    _ = state.add_record(record.id, record.text, Moment.epoch(), record.catalog)
    state.find_pairs(record.id)
  }

  state
}

fn pairs_of(state: State) -> Set<Pair> { Set.of(state.questions.pairs.all().keys()) }

// Returns the pairs that this one would get if it were uploaded after all the others.
fn pairs_as_upload(records: [Listed], at: Int) -> Set<Pair> {
  state = uploaded(records[..at] + records[at + 1..] + [records[at]])
  Set.of(state.questions.pairs.all_with_key(it => it.record, records[at].id).keys())
}

// Moves the items in both, and returns those that changed their catalog.
fn move_items(edit state: State, edit records: List<Listed>, items: [Int], name: Str) -> Set<Int> {
  moved = Set.of(items.filter(at => records[at].catalog != name))
  ids = items.map(at => records[at].id)
  expect state.move_records(ids, name, Moment.epoch()) == :done(moved.size)
  for at in items { records[at].catalog = name }
  moved
}

// The second move comes before, during or after the work on the first, and may take its records.
test "moved records get the pairs that uploads to their new catalogs would, and no others" (
  drawn: [(Wording, Place); 40],
  first: [Item; 7],
  steps: StepCount,
  second: [Item; 3],
  is_back: Bool,
) {
  set_time_limit(120s)
  var records = List.filled_by(40, n => Listed {
    id: "r{n * 17 % 40}",
    text: [0, 1, 2, 3, 4]
      .filter(bit => (drawn[n].0 >> bit) % 2 == 1)
      .map(bit => "w{bit}")
      .join(" "),
    catalog: places[drawn[n].1],
  })

  var state = uploaded(records), expected = pairs_of(state)
  var unsearched = move_items(edit state, edit records, first, "north")
  var tx = saved_state.fake_tx("", Moment.epoch())
  for _ in 0..steps {
    due = state.inventory.records.all_by(it => it.waiting.index).keys().first() else break
    pair_next(edit state, edit tx, due)
  }

  for at in unsearched.keys() {
    if state.inventory.record(records[at].id).waiting_since is none {
      expected.add_all(pairs_as_upload(records, at))
      _ = unsearched.swap_remove(at)
    }
  }

  items = if is_back { first[..3] } else { second[..] }
  unsearched.add_all(move_items(edit state, edit records, items, "south"))
  run_job(edit state)
  for at in unsearched { expected.add_all(pairs_as_upload(records, at)) }
  expect pairs_of(state) == expected
}

type Product = Int where 0 <= it < 8

test "whichever products 50 identical records are, a review finds their groups" (
  records: [(Product, Bool); 50],
) {
  set_time_limit(120s)
  var state = State {}, products = Map<Text, Int>()
  _ = state.add_catalog("west", false)
  for n, (product, is_west) in records {
    // The first twenty are all one product, so they can't stand in for the others.
    id = n.zero_pad(2)
    products[id] = if n < 20 { 0 } else { product }
    _ = state.add_record(id, "Acme red kettle", Moment.epoch(), if is_west { "west" } else { none })
    state.find_pairs(id)
  }

  while state.questions.hand_out(state.answers, state.inventory, "ann", Moment.epoch())
      is some(hold) {
    pair = hold.pair
    verdict: Verdict = if products.get(pair.a) == products.get(pair.b) { :same } else { :different }
    _ = state.give_answer(pair.a + pair.b, "ann", pair, verdict, Moment.epoch())
  }

  groups = List.filled_by(8, product => products.keys().filter(id => products.get(id) == product))
  expect state.answers.groups() == groups.filter(group => group.size > 1).sorted()
}
