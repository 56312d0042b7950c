// What a start does for an earlier release's data, once the store has given each record today's
// form by record_versions.stet. Today's data needs none of it, and a start that's cut short leaves
// the rest for the next.
import server/rules
import ../inventory { Inventory }
import ../state { database, State }

// One change may only write so much.
const repairs_per_change = 1_000

type Repair = end_hold(member: Text) | mark_copy(record: Text)

// Call this before the routes and the jobs start.
pub fn make_all() {
  needed = disabled_holders().map(id => Repair.end_hold(id))
    + unmarked_copies(database.state().inventory).map(id => Repair.mark_copy(id))
  for repairs in needed.chunks(repairs_per_change) {
    database.change(rules.no_caller(), (state, tx) => {
      tx.allow_when_full()  // A server that's short of memory still has to start.
      make(edit state, repairs)
    })
  }
}

fn make(edit state: State, repairs: [Repair]) {
  for repair in repairs {
    // `State.rules` needs this.
    invariant if (old state).is_sound() { state.is_sound() }

    match repair {
      :end_hold(member) => state.questions.end_any_hold(member)
      :mark_copy(record) => state.mark_copies([record])
    }
  }
}

// An earlier release let a disabled member keep their hold.
fn disabled_holders() -> List<Text> {
  holders = database.state().questions.holds.all().keys()
  holders.filter(id => database.members().get(id)?.disabled == true)
}

// A search counts on copies being marked, but a record's upgrade can't see the other records.
fn unmarked_copies(inventory: Inventory) -> List<Text> {
  var ids = List<Text>(), previous: (Text, Text)? = none
  for row in inventory.records.all_by(it => it.wording) {
    wording = row.walk_key()
    if wording == previous and not row.read(record => record.is_copy) { ids.push(row.key()) }
    previous = wording
  }

  ids
}
